// The notes that a careful player would take: what the host did each time that he came to a door.
import ./doors { Door }
import ./footage { Footage }
import ./stage { Move }

pub table Mark  | label: Str {
  passed        | "walked past"
  paused        | "pause"
  lingered      | "long pause"
  glanced_left  | "glanced left"
  glanced_right | "glanced right"
}

// Leaving a door is only worth a note if he didn't stop there, and a goat speaks for itself.
table mark_for(before: Move, move: Move) -> Mark? {
  :walk | :walk         => :passed
  _     | :pause        => :paused
  _     | :linger       => :lingered
  _     | :glance_left  => :glanced_left
  _     | :glance_right => :glanced_right
  _     | _             => none
}

// The marks for one door, oldest first.
pub fn marks_at(footage: Footage, door: Door) -> List<Mark> {
  var marks = List<Mark>()
  var host = footage.opening_stage.host, before = footage.opening_stage.move
  for shot in footage.shots {
    if not shot.is_new_move { continue }
    if host == door and mark_for(before, shot.stage.move) is some(mark) {
      // A long pause takes the place of the short one that it began as.
      if mark == :lingered { _ = marks.pop() }
      marks.push(mark)
    }

    (host, before) = (shot.stage.host, shot.stage.move)
  }

  marks
}
