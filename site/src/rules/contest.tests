import ./doors { all_doors }
import ./odds { Odds }
import ./replay { Reading, Replay }
import ./stage { Move }

const an_hour = 3_600_000

test "a match is five rounds, and pays for the ones that were won" {
  var contest = Contest(:monty, 1)
  for i in 0..round_count {
    expect not contest.is_over()

    // The first two picks are right and the rest are wrong, and the player never presses.
    prize = contest.prize_doors[i]
    contest.pick(if i < 2 { prize } else { prize % door_count + 1 })
    contest.advance(an_hour)
  }

  expect contest.is_over() and contest.winnings() == 2 * 500
  contest.pick(1)
  expect contest.rounds.size == 5
}

test "a second pick doesn't start another round" {
  var contest = Contest(:monty, 1)
  contest.pick(4)
  contest.pick(5)
  expect contest.rounds.map(round => round.stage.pick) == [4]
}

test "a practice is dealt just as a real match is" (host: Host, seed: Int) {
  (real, practice) = (Contest(host, seed), Contest(host, seed, mode: :practice))
  expect practice.habits == real.habits
  expect practice.prize_doors == real.prize_doors and practice.seeds == real.seeds
}

test "every door is as likely as the next to hide a prize" {
  var placed = List<Door>()
  for seed in 0..2400 { placed.extend(Contest(:lou, seed).prize_doors) }

  for door in all_doors { expect 900 < placed.count(it => it == door) < 1100 }
}

// Whether something with this chance could fairly come up `count` times in `tries`. The margin is
// five standard deviations, and a little more for small counts.
fn is_fair(count: Int, tries: Int, chance: F64) -> Bool {
  mean = F64(tries) * chance
  (F64(count) - mean).abs() <= 5.0 * (mean * (1.0 - chance)).sqrt() + 2.0
}

test "against every host, one round's prize says nothing about another's" {
  set_time_limit(120s)
  host = each(Host.all)
  deals = List.filled_by(14_400, seed => Contest(host, seed).prize_doors)
  for later in 0..round_count {
    for earlier in 0..later {
      var pairs = List.filled(144, 0)
      for doors in deals { pairs[(doors[earlier] - 1) * 12 + doors[later] - 1] += 1 }

      expect pairs.all(count => is_fair(count, deals.size, 1.0 / 144.0))
    }
  }
}

test "the Stranger's habits say nothing about where a prize is" {
  set_time_limit(120s)
  var counts = Map<(Habits, Int, Door), Int>()
  for seed in 0..32_400 {
    contest = Contest(:stranger, seed)
    for i, door in contest.prize_doors { counts.get_or_insert((contest.habits, i, door), 0) += 1 }
  }

  expect counts.size == 27 * 5 * 12
  expect counts.all((_, count) => is_fair(count, 32_400, 1.0 / (27.0 * 12.0)))
}

// Plays five rounds from door 6, and presses after `ms` in any that's still going.
fn played_match(host: Host, seed: Int, ms: Int) -> Contest {
  var contest = Contest(host, seed)
  for _ in 0..round_count {
    contest.pick(6)
    contest.advance(ms)
    contest.press()
  }

  contest
}

fn moves_in(round: Round) -> List<Move> {
  round.footage.shots.filter(shot => shot.is_new_move).map(shot => shot.stage.move)
}

test "no host plays the same round twice, in one match or in two" {
  set_time_limit(120s)
  host = each(Host.all)
  var seen = Set<List<Move>>()
  for seed in 0..60 {
    for round in played_match(host, seed, an_hour).rounds { seen.add(moves_in(round)) }
  }

  expect seen.size == 60 * 5
}

// If the dice leaned on the prize, someone who knew a host's openings would beat the replay's odds.
test "among a host's rounds that begin alike, the prize is where the odds say" {
  set_time_limit(120s)
  host = each(Host.all)
  var alike = Map<(Habits, List<Move>), (Odds, List<Door>)>()
  for seed in 0..1000 {
    contest = played_match(host, seed, 3500)
    for i, round in contest.rounds {
      odds = Replay(contest.habits, round.footage, round.clock).final_reading().odds
      alike.get_or_insert((contest.habits, moves_in(round)), (odds, [])).1
        .push(contest.prize_doors[i])
    }
  }

  expect alike.any((_, group) => group.1.size > 50)
  for _, (odds, prizes) in alike {
    for door in all_doors {
      expect is_fair(prizes.count(prize => prize == door), prizes.size, odds.of(door))
    }
  }
}

test "the Stranger's habits change from match to match" {
  var seen = Set<Habits>()
  for seed in 0..400 { seen.add(Contest(:stranger, seed).habits) }

  expect seen.size == 3 * 3 * 3
}

test "the Stranger has a practice's habits in the real match after it about one time in 27" {
  var dice = random.new(1), repeats = 0
  for _ in 0..5400 {
    practice = Contest(:stranger, dice.below(Int.max_value()), mode: :practice)
    if Contest(:stranger, dice.below(Int.max_value())).habits == practice.habits { repeats += 1 }
  }

  expect is_fair(repeats, 5400, 1.0 / 27.0)
}

expect [0, 9999, 10_000, 29_999, 30_000, 60_000].map(it => stars_for(it)) == [0, 0, 1, 2, 3, 3]

// What a player would win on average, if they pressed at the first reading that they liked.
fn average_take(host: Host, should_press: fn(Reading) -> Bool) -> F64 {
  var total = 0.0
  for seed in 0..100 {
    var contest = Contest(host, seed)
    contest.pick(6)
    contest.advance(an_hour)
    replay = Replay(contest.habits, contest.rounds[0].footage, contest.rounds[0].clock)
    pressed = replay.readings.first_where(it => should_press(it)) else replay.final_reading()
    total += pressed.worth(pressed.stage.spotlight)
  }

  total / 100.0
}

test "against every host, reading him pays far better than guessing or waiting" {
  set_time_limit(120s)
  host = each(Host.all)
  reading = average_take(host, it => it.odds.of(it.stage.spotlight) > 0.45)
  guessing = average_take(host, it => it.at > 0)
  waiting = average_take(host, it => it.stage.is_last_call() and it.stage.spotlight != 6)
  expect reading > 3.0 * guessing and reading > 3.0 * waiting
}
