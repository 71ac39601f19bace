// The moments in a replay when the host did something that could be read.
import ./doors { Door, all_doors }
import ./habits { Habits, certain }
import ./replay { Reading, Replay }
import ./stage { Move }

// How likely the host's move was, from 0 to 1, if the prize is behind some door and if it isn't.
pub data Reason { if_there: F64, if_elsewhere: F64 }

// A door's odds just before a clue and just after it, and why they moved.
pub data Swing { door: Door, from: F64, to: F64, reason: Reason }

// `door` is where the host was, and `swing` is for the closed door whose odds changed most.
pub data Clue { at: Int, move: Move, door: Door, swing: Swing? }

// A change that's smaller than this is only the rounding of the arithmetic.
const least_swing = 1e-12

fn chance_of(move: Move, habits: Habits, before: Reading, prize: Door) -> F64 {
  F64(habits.chance(before.stage, prize, move)) / F64(certain)
}

fn reason_for(move: Move, habits: Habits, before: Reading, door: Door) -> Reason {
  others = all_doors.filter(other => other != door)
  joint = others.sum(other => before.odds.of(other) * chance_of(move, habits, before, other))
  Reason {
    if_there: chance_of(move, habits, before, door),
    if_elsewhere: joint / others.sum(other => before.odds.of(other)),
  }
}

fn biggest_swing(habits: Habits, before: Reading, after: Reading) -> Swing? {
  var biggest: Door? = none, size = 0.0
  for door in all_doors {
    change = (after.odds.of(door) - before.odds.of(door)).abs()
    if not after.stage.is_open(door) and change > size + least_swing {
      (biggest, size) = (some(door), change)
    }
  }

  biggest.map(door => Swing {
    door,
    from: before.odds.of(door),
    to: after.odds.of(door),
    reason: reason_for(after.stage.move, habits, before, door),
  })
}

pub fn clues_in(replay: Replay) -> List<Clue> {
  var clues = List<Clue>()
  for i in 1..replay.readings.size {
    (before, after) = (replay.readings[i - 1], replay.readings[i])
    (door, move) = (before.stage.host, after.stage.move)
    if not after.is_new_move or not before.stage.is_clue(move) { continue }
    clues.push(Clue {
      at: after.at,
      move,
      door,
      swing: biggest_swing(replay.habits, before, after),
    })
  }

  clues
}
