import random
import ./helpers { montys_habits, moves_of }

fn odds_after(habits: Habits, pick: Door, moves: [Move]) -> Odds {
  var stage = Stage(pick), odds = Odds.even()
  for move in moves {
    if move == :open and not stage.may_open() { panic("the host can't open that door") }
    odds = odds.after(habits, stage, move)
    stage.begin(move, 0)
  }

  odds
}

fn is_close(a: F64, b: F64) -> Bool { (a - b).abs() < 1e-12 }

test "one pause, worked by hand" {
  // A pause at door 1 has a chance of 74% with the prize there, 36% at door 2 and 10% elsewhere.
  odds = odds_after(montys_habits, 7, moves_of("p"))
  expect is_close(odds.of(1), 74.0 / 210.0) and is_close(odds.of(2), 36.0 / 210.0)
  expect is_close(odds.of(7), 10.0 / 210.0) and odds.favorite() == 1
}

test "walking past a door is evidence too" {
  // He'd pass the prize every time, and a goat 40 times in 100.
  odds = odds_after(Habits { pausing: :idle, opening: :closest, glancing: :steady }, 7, [:walk])
  expect is_close(odds.of(1), 100.0 / 540.0) and is_close(odds.of(2), 40.0 / 540.0)
}

test "an open door has no chance, and a glance splits the rest by side" {
  habits = Habits { pausing: :idle, opening: :whim, glancing: :toward }

  // He can't open door 1, which is the player's, so passing it says nothing.
  odds = odds_after(habits, 1, moves_of("wo<"))
  expect odds.of(2) == 0.0
  expect is_close(odds.of(1), 85.0 / 235.0) and is_close(odds.of(3), 15.0 / 235.0)
}

// Whether a host who rolls his own dice happens to make exactly these moves.
fn acts_out(habits: Habits, prize: Door, moves: [Move], edit dice: random.Rng) -> Bool {
  var stage = Stage(9)
  for move in moves {
    if habits.choose(stage, prize, dice.below(10_000)) != move { return false }
    stage.begin(move, 0)
  }

  true
}

// This counts instead of multiplying, so it shares none of the arithmetic that it checks.
test "the odds are how often the prize is there, among rounds that look the same" {
  set_time_limit(120s)
  habits = Habits { pausing: :slows, opening: :shy, glancing: :away }
  moves = moves_of("wo<w")
  var dice = random.new(1), found = List.filled(door_count, 0)
  for trial in 0..60_000 {
    prize = all_doors[trial % door_count]
    if acts_out(habits, prize, moves, edit dice) { found[prize - 1] += 1 }
  }

  odds = odds_after(habits, 9, moves)
  for door in all_doors {
    expect (F64(found[door - 1]) / F64(found.sum()) - odds.of(door)).abs() < 0.012
  }
}
