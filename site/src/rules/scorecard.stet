// The summary's table, with a line for each finished round.
import fields
import ./contest { Contest }
import ./replay { Replay }
import ./round { Round }

pub data Line { round: Int, choice: Int, odds: F64, stake: Int, prize_door: Int, won: Int }
pub Line is fields.Fields

spec fn tells(line: Line, round: Round, contest: Contest) -> Bool {
  outcome = round.outcome else return false
  readings = Replay(contest.habits, round.footage, round.clock).readings
  line.choice == outcome.choice
    and round.hides_prize_at(outcome.prize_door)
    and line.prize_door == outcome.prize_door
    and line.stake == round.stage.prize()
    and line.won == round.winnings()
    and identical(line.odds, readings[readings.size - 1].odds.of(outcome.choice))
}

pub fn lines_of(contest: Contest) -> List<Line> {
  claim if contest.is_between_rounds() { result.size == contest.rounds.size }
  claim result.size <= contest.rounds.size

  // Each line tells its own round, with the odds that this match's habits give.
  claim every i, line in result {
    line.round == i + 1 and tells(line, contest.rounds[i], contest)
  }

  var lines = List<Line>()
  for index, round in contest.rounds {
    outcome = round.outcome else break
    lines.push(Line {
      round: index + 1,
      choice: outcome.choice,
      odds: round.replay().final_reading().odds.of(outcome.choice),
      stake: outcome.stake,
      prize_door: outcome.prize_door,
      won: outcome.winnings(),
    })
  }

  lines
}
