import ./doors { all_doors }
import ./replay { Reading, Replay }

const an_hour = 3_600_000

test "a match is five rounds, and pays for the ones that were won" {
  var contest = Contest(:monty, 1)
  for i in 0..round_count {
    expect not contest.is_over()

    // The first two picks are right and the rest are wrong, and the player never presses.
    prize = contest.prize_doors[i]
    contest.pick(if i < 2 { prize } else { prize % door_count + 1 })
    contest.advance(an_hour)
  }

  expect contest.is_over() and contest.winnings() == 2 * 500
  contest.pick(1)
  expect contest.rounds.size == 5
}

test "a second pick doesn't start another round" {
  var contest = Contest(:monty, 1)
  contest.pick(4)
  contest.pick(5)
  expect contest.rounds.map(round => round.stage.pick) == [4]
}

test "every door is as likely as the next to hide a prize" {
  var placed = List<Door>()
  for seed in 0..2400 { placed.extend(Contest(:lou, seed).prize_doors) }

  for door in all_doors { expect 900 < placed.count(it => it == door) < 1100 }
}

test "the Stranger's habits change from match to match" {
  var seen = Set<Habits>()
  for seed in 0..400 { seen.add(Contest(:stranger, seed).habits) }

  expect seen.size == 3 * 3 * 3
}

expect [0, 9999, 10_000, 29_999, 30_000, 60_000].map(it => stars_for(it)) == [0, 0, 1, 2, 3, 3]

// What a player would win on average, if they pressed at the first reading that they liked.
fn average_take(host: Host, should_press: fn(Reading) -> Bool) -> F64 {
  var total = 0.0
  for seed in 0..100 {
    var contest = Contest(host, seed)
    contest.pick(6)
    contest.advance(an_hour)
    replay = Replay(contest.habits, contest.rounds[0].footage, contest.rounds[0].clock)
    pressed = replay.readings.first_where(it => should_press(it)) else replay.final_reading()
    total += pressed.worth(pressed.stage.spotlight)
  }

  total / 100.0
}

test "against every host, reading him pays far better than guessing or waiting" {
  set_time_limit(120s)
  host = each(Host.all)
  reading = average_take(host, it => it.odds.of(it.stage.spotlight) > 0.45)
  guessing = average_take(host, it => it.at > 0)
  waiting = average_take(host, it => it.stage.is_last_call() and it.stage.spotlight != 6)
  expect reading > 3.0 * guessing and reading > 3.0 * waiting
}
