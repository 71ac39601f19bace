// A recording of a round from the player's seat. It has no trace of where the prize is, and it's
// all that the replay's odds are worked out from.
import ./stage { Stage }

// The stage just after something changed. That's either the host beginning `stage.move`, or the
// spotlight moving on.
pub data Shot { at: Int, is_new_move: Bool, stage: Stage }

pub data Footage { opening_stage: Stage, shots: List<Shot> = [] }

pub spec fn Footage.is_clue(self, shot: Int) -> Bool {
  require 0 <= shot < @shots.size

  @shots[shot].is_new_move and @stage_after(shot).is_clue(@shots[shot].stage.move)
}

// The stage as it was after the first `count` shots.
pub spec fn Footage.stage_after(self, count: Int) -> Stage {
  require 0 <= count <= @shots.size

  if count == 0 { @opening_stage } else { @shots[count - 1].stage }
}
