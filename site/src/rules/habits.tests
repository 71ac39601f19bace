import ./helpers { stage_after, whole_round }

const plain = Habits { pausing: :idle, opening: :whim, glancing: :steady }

// The chance of a move in whole percent, for each place that the prize could be.
fn percents(habits: Habits, stage: Stage, move: Move) -> List<Int> {
  doors.all_doors.map(prize => habits.chance(stage, prize, move) / 100)
}

test "each way of pausing does what its words say" {
  at_five = stage_after(12, "wwww")
  slows = Habits { ..plain, pausing: :slows }
  hurries = Habits { ..plain, pausing: :hurries }
  early = Habits { ..plain, pausing: :early }
  expect percents(slows, at_five, :pause) == [10, 10, 10, 36, 74, 36, 10, 10, 10, 10, 10, 10]
  expect percents(hurries, at_five, :pause) == [70, 70, 70, 24, 6, 24, 70, 70, 70, 70, 70, 70]
  expect percents(early, at_five, :pause) == [12, 12, 12, 12, 12, 74, 12, 12, 12, 12, 12, 12]
  expect percents(plain, at_five, :pause).all(percent => percent == 24)
}

test "stalling early follows the way he's walking, over any open door" {
  returning = stage_after(1, "wwwwwwwww ow ww")
  expect returning.host == 11 and returning.heading == :left
  expect percents(Habits { ..plain, pausing: :early }, returning, :pause).find(74) == 9 - 1
}

test "a pause turns into a long one half as often as it began" {
  slows = Habits { ..plain, pausing: :slows }
  expect percents(slows, stage_after(12, "wwww p"), :linger)[2..6] == [5, 18, 37, 18]
}

test "each way of opening does what its words say" {
  // He has left two doors shut on the way to door 3.
  lingering = stage_after(12, "ww pl")
  closest = Habits { ..plain, opening: :closest }
  shy = Habits { ..plain, opening: :shy }
  expect percents(plain, lingering, :open)[..7] == [28, 28, 0, 28, 28, 28, 28]
  expect percents(closest, lingering, :open)[..7] == [80, 80, 0, 80, 80, 80, 80]
  expect percents(shy, lingering, :open)[..7] == [12, 12, 0, 12, 12, 60, 60]
}

test "over whole rounds, a host who prefers the closest goat opens about two in three" {
  habits = Habits { ..plain, pausing: each(Pausing.all), opening: :closest }
  var opened = 0, passed = 0
  for seed in 0..144 {
    prize = doors.all_doors[seed % 12]
    footage = whole_round(habits, prize, doors.all_doors[seed / 12], seed).footage
    var before = footage.opening_stage
    for shot in footage.shots {
      if shot.is_new_move and before.may_open() and before.host != prize {
        if shot.stage.move == :open { opened += 1 }
        if shot.stage.move == :walk { passed += 1 }
      }

      before = shot.stage
    }
  }

  expect 62 <= opened * 100 / (opened + passed) <= 72
}

test "each way of glancing does what its words say" {
  opened_three = stage_after(12, "ww o")
  toward = Habits { ..plain, glancing: :toward }
  away = Habits { ..plain, glancing: :away }
  expect toward.chance(opened_three, 2, :glance_left) == 8500
  expect toward.chance(opened_three, 4, :glance_right) == 8500
  expect away.chance(opened_three, 2, :glance_left) == 1500
  expect away.chance(opened_three, 4, :glance_left) == 8500
  expect plain.chance(opened_three, 2, :walk) == certain
}

test "no roll opens the prize's door or the player's" (habits: Habits, roll: Roll) {
  expect habits.choose(stage_after(12, "wwwwwwww pl"), 9, roll) == :walk
  expect habits.choose(stage_after(9, "wwwwwwww pl"), 12, roll) == :walk
}
