import ./habits { Habits }
import ./helpers { footage_of, whole_round }

test "each visit leaves its mark under the door where it happened" {
  footage = footage_of(9, "w pw plw o>w po<w")
  expect marks_at(footage, 1) == [:passed]
  expect marks_at(footage, 2) == [:paused]
  expect marks_at(footage, 3) == [:lingered]
  expect marks_at(footage, 4) == [:glanced_right]
  expect marks_at(footage, 5) == [:paused, :glanced_left]

  // He's still on his way to door 6.
  expect marks_at(footage, 6) == []
}

test "a second visit adds to the first" {
  expect marks_at(footage_of(9, "wwwwwwwwww pw w plw"), 11) == [:paused, :lingered]
}

test "all through a round, each pause and glance leaves one mark" (
  habits: Habits,
  prize: Door,
  pick: Door,
  seed: Int,
) {
  footage = whole_round(habits, prize, pick, seed).footage
  for door in doors.all_doors {
    marks = marks_at(footage, door)
    moves =
      footage.shots.filter(it => it.is_new_move and it.stage.host == door).map(it => it.stage.move)
    expect marks.count(it => it is :paused | :lingered) == moves.count(it => it == :pause)
    expect marks.count(it => it == :lingered) == moves.count(it => it == :linger)
    expect marks.count(it => it == :glanced_left) == moves.count(it => it == :glance_left)
    expect marks.count(it => it == :glanced_right) == moves.count(it => it == :glance_right)
  }
}
