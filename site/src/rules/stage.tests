import ./helpers { stage_after }

test "the host walks to the far end, and turns round" {
  var stage = Stage(5)
  var stops = List<Door>()
  for _ in 0..13 {
    stage.begin(:walk, 0)
    stops.push(stage.host)
  }

  expect stops == [2, 3, 4, 5, 6, 7, 8, 9, 10, 11, 12, 11, 10]
  expect stage.heading == :left and stage.passes == 13
}

test "he doesn't stop at open doors, and takes longer to pass them" {
  var stage = stage_after(5, "wwwwwwwww ow ow o")
  expect stage.opened == [10, 11, 12] and stage.prize() == 9000

  stage.begin(:walk, 0)
  expect stage.host == 9 and stage.heading == :left and stage.passes == 0
  expect stage.move_ms() == 560 + 2 * 260
}

test "the spotlight visits every closed door in turn, the player's too" {
  var stage = stage_after(5, "wow ow")
  var lit = List<Door>()
  for _ in 0..11 {
    stage.move_spotlight(0)
    lit.push(stage.spotlight)
  }

  expect lit == [4, 5, 6, 7, 8, 9, 10, 11, 12, 1, 4]
}

test "the spotlight leaves a door as it opens, and gives the next one its full time" {
  var stage = Stage(5)
  stage.begin(:open, 1700)
  expect stage.spotlight == 2 and stage.spotlight_since == 1700
}

test "the host may not open the player's door, an open door or the last door but one" {
  expect stage_after(2, "").may_open()
  expect not stage_after(2, "w").may_open()
  expect not stage_after(2, "o").may_open()

  last_call = stage_after(12, "ow ow ow ow ow ow ow ow ow ow")
  expect last_call.is_last_call() and last_call.host == 11 and not last_call.may_open()
}
