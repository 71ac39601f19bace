import ./helpers { footage_of }

test "each visit leaves its mark under the door where it happened" {
  footage = footage_of(9, "w pw plw o>w po<w")
  expect marks_at(footage, 1) == [:passed]
  expect marks_at(footage, 2) == [:paused]
  expect marks_at(footage, 3) == [:lingered]
  expect marks_at(footage, 4) == [:glanced_right]
  expect marks_at(footage, 5) == [:paused, :glanced_left]

  // He's still on his way to door 6.
  expect marks_at(footage, 6) == []
}

test "a second visit adds to the first" {
  expect marks_at(footage_of(9, "wwwwwwwwww pw w plw"), 11) == [:paused, :lingered]
}
