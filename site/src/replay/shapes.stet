// The outlines in the replay's graph. Each door's column is under that door, and time runs down.
import ../art/scene { Scene, door_x }
import ../rules/doors { Door }
import ../rules/replay { Replay }

pub const height = 1000.0

// A certainty would be this wide. That's nearly two columns, but neighbors' odds can't add up to
// more than one, so their ribbons never touch.
pub const full_width = 170.0

pub fn time_y(replay: Replay, ms: Int) -> F64 { height * F64(ms) / F64(replay.length) }

fn point(x: F64, y: F64) -> Text { "{x.to_fixed(1)},{y.to_fixed(1)}" }

// A ribbon whose width at each moment is the door's odds. It goes down one edge and up the other.
pub fn ribbon(replay: Replay, door: Door) -> Text {
  steps = replay.readings.filter(reading => reading.at == 0 or reading.is_new_move)
  var left = List<Text>(), right = List<Text>()
  for i, step in steps {
    half = step.odds.of(door) * full_width / 2.0
    for ms in [step.at, steps.get(i + 1)?.at else replay.length] {
      left.push(point(door_x(door) - half, time_y(replay, ms)))
      right.push(point(door_x(door) + half, time_y(replay, ms)))
    }
  }

  (right + left.reversed()).join(" ")
}

// Where the host was at each moment.
pub fn trail(replay: Replay) -> Text {
  var points = List<Text>()
  for reading in replay.readings {
    if reading.is_new_move {
      points.push(point(Scene.during(reading.stage, reading.at).pose.x, time_y(replay, reading.at)))
    }
  }

  points.push(point(Scene.during(replay.final_reading().stage, replay.length).pose.x, height))
  points.join(" ")
}

// The seconds to label on a time axis, which are at most about seven.
pub fn tick_seconds(length: Int) -> List<Int> {
  gap = [1, 2, 5, 10, 20].first_where(it => it * 7000 >= length) else 60
  List.filled_by(length / 1000 / gap, i => (i + 1) * gap)
}
