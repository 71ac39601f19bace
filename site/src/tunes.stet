// The show's sounds, written as notes.
import ./rules/stage { Move }

pub type Voice = soft | brass | bleat

// Times are in seconds, and a note slides from one pitch to the other, in hertz.
pub data Note { voice: Voice, from: F64, to: F64, at: F64 = 0.0, length: F64, volume: F64 }

pub const tick = [Note { voice: :soft, from: 1300.0, to: 900.0, length: 0.04, volume: 0.03 }]

const bleat = Note { voice: :bleat, from: 430.0, to: 350.0, at: 0.2, length: 0.6, volume: 0.05 }

pub fn for_move(move: Move) -> List<Note> {
  match move {
    :walk => []
    :pause => [Note { voice: :soft, from: 175.0, to: 215.0, length: 0.6, volume: 0.3 }]
    :linger => [Note { voice: :soft, from: 215.0, to: 330.0, length: 0.95, volume: 0.3 }]
    :open => [bleat]
    :glance_left => [Note { voice: :soft, from: 880.0, to: 590.0, length: 0.2, volume: 0.08 }]
    :glance_right => [Note { voice: :soft, from: 590.0, to: 880.0, length: 0.2, volume: 0.08 }]
  }
}

pub fn drumroll() -> List<Note> {
  List.filled_by(24, beat => {
    at = 0.06 * F64(beat)
    Note { voice: :soft, from: 190.0, to: 80.0, at, length: 0.06, volume: 0.12 + 0.2 * at }
  })
}

// Plays the pitches one after another, and holds the last.
fn phrase(pitches: [F64], gap: F64) -> List<Note> {
  List.filled_by(pitches.size, i => {
    length = if i == pitches.size - 1 { 0.9 } else { gap * 1.3 }
    Note { voice: :brass, from: pitches[i], to: pitches[i], at: gap * F64(i), length, volume: 0.06 }
  })
}

pub fn for_result(is_win: Bool) -> List<Note> {
  if is_win {
    return phrase([392.0, 523.3, 659.3, 784.0, 659.3, 1046.5], 0.11)
  }

  phrase([233.1, 220.0, 207.7, 196.0], 0.28) + [Note { ..bleat, at: 1.3 }]
}

// The browser fades a note out along a curve that can't start from zero or run backward.
test "every note can be played" {
  notes = Move.all.flat_map(move => for_move(move)) + drumroll() + for_result(each(true, false))
  expect notes.all(it => it.at >= 0.0 and it.length > 0.02 and 0.0 < it.volume <= 0.5)
}
