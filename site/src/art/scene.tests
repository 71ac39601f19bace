import ../rules/helpers { stage_after }

test "the host is drawn partway between the doors that he's walking between" {
  expect pose_during(stage_after(9, "ww"), 280) == Pose { x: 240.0, gesture: :walk, turn: 1 }
  returning = stage_after(9, "wwwwwwwwwww w")
  expect pose_during(returning, 140) == Pose { x: 1072.5, gesture: :walk, turn: -1 }
}

test "each tell is drawn at its door, and a glance goes the way that it should" {
  expect pose_during(stage_after(9, "wp"), 0) == Pose { x: 195.0, gesture: :ponder }
  expect pose_during(stage_after(9, "wpl"), 0) == Pose { x: 195.0, gesture: :sweat }
  expect pose_during(stage_after(9, "wo<"), 0) == Pose { x: 195.0, gesture: :look_left, turn: -1 }
  expect pose_during(stage_after(9, "wo>"), 0) == Pose { x: 195.0, gesture: :look_right, turn: 1 }
}
