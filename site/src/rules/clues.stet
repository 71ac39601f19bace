// The moments in a replay when the host did something that could be read.
import ./doors { Door, all_doors }
import ./replay { Reading, Replay }
import ./stage { Move }

// A door's odds just before a clue and just after it.
pub data Swing { door: Door, from: F64, to: F64 }

// `door` is where the host was, and `swing` is for the closed door whose odds changed most.
pub data Clue { at: Int, move: Move, door: Door, swing: Swing? }

// A change that's smaller than this is only the rounding of the arithmetic.
const least_swing = 1e-12

fn biggest_swing(before: Reading, after: Reading) -> Swing? {
  var biggest: Swing? = none, size = 0.0
  for door in all_doors {
    (from, to) = (before.odds.of(door), after.odds.of(door))
    if not after.stage.is_open(door) and (to - from).abs() > size + least_swing {
      (biggest, size) = (some(Swing { door, from, to }), (to - from).abs())
    }
  }

  biggest
}

pub fn clues_in(replay: Replay) -> List<Clue> {
  var clues = List<Clue>()
  for i in 1..replay.readings.size {
    (before, after) = (replay.readings[i - 1], replay.readings[i])
    (door, move) = (before.stage.host, after.stage.move)

    // He always walks on from an open door, so that's no clue.
    if not after.is_new_move or (move == :walk and before.stage.is_open(door)) { continue }
    clues.push(Clue { at: after.at, move, door, swing: biggest_swing(before, after) })
  }

  clues
}
