import ../rules/doors { all_doors }
import ../rules/helpers { stage_after }

test "the host is drawn partway between the doors that he's walking between" {
  expect pose_during(stage_after(9, "ww"), 280) == Pose { x: 240.0, gesture: :walk, turn: 1 }
  returning = stage_after(9, "wwwwwwwwwww w")
  expect pose_during(returning, 140) == Pose { x: 1072.5, gesture: :walk, turn: -1 }
}

test "each tell is drawn at its door, and a glance goes the way that it should" {
  expect pose_during(stage_after(9, "wp"), 0) == Pose { x: 195.0, gesture: :ponder }
  expect pose_during(stage_after(9, "wpl"), 0) == Pose { x: 195.0, gesture: :sweat }
  expect pose_during(stage_after(9, "wo<"), 0) == Pose { x: 195.0, gesture: :look_left, turn: -1 }
  expect pose_during(stage_after(9, "wo>"), 0) == Pose { x: 195.0, gesture: :look_right, turn: 1 }
}

test "the host goes back to a near door at his usual pace, and hurries to a far one" {
  expect pose_going_back(195.0, 1, 280) == Pose { x: 150.0, gesture: :walk, turn: -1 }
  expect pose_going_back(195.0, 1, 560) == Pose { x: 105.0 }
  expect pose_going_back(105.0, 12, 750) == Pose { x: 600.0, gesture: :walk, turn: 1 }
  expect pose_going_back(645.0, 7, 0) == Pose { x: 645.0 }
}

test "from anywhere in the row, he sets off from where he is, and only ever gets nearer" {
  (start, door) = (105.0 + 22.5 * F64(each(0..=44)), each(all_doors))
  expect pose_going_back(start, door, 0).x == start
  gaps = List.filled_by(16, i => (pose_going_back(start, door, i * 100).x - door_x(door)).abs())
  expect gaps == gaps.sorted_by(gap => -gap) and gaps[15] == 0.0
}
