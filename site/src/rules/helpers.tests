import ./doors { Door }
import ./footage { Footage, Shot }
import ./habits { Habits }
import ./hosts { known_habits }
import ./round { Round }
import ./stage { Move, Stage }

pub const montys_habits = known_habits(:monty) else panic("his habits are no secret")

// Reads moves that are written a letter each: walk, pause, linger, open, and < or > for a glance.
pub fn moves_of(script: Str) -> List<Move> {
  script.bytes.filter_map(letter => match letter {
    'w' => some(Move.walk)
    'p' => some(Move.pause)
    'l' => some(Move.linger)
    'o' => some(Move.open)
    '<' => some(Move.glance_left)
    '>' => some(Move.glance_right)
    else => none
  })
}

// The host starts at door 1.
pub fn stage_after(pick: Door, script: Str) -> Stage {
  var stage = Stage(pick)
  for move in moves_of(script) { stage.begin(move, 0) }

  stage
}

// Each move begins as the one before it ends. The spotlight only moves if its door opens.
pub fn footage_of(pick: Door, script: Str) -> Footage {
  var stage = Stage(pick)
  var footage = Footage { opening_stage: stage }
  for move in moves_of(script) {
    at = stage.move_since + stage.move_ms()
    stage.begin(move, at)
    footage.shots.push(Shot { at, is_new_move: true, stage })
  }

  footage
}

// A round in which nobody pressed, so that the host opened all ten goats.
pub fn whole_round(habits: Habits, prize: Door, pick: Door, seed: Int) -> Round {
  var round = Round(habits, prize, pick, seed)
  round.advance(3_600_000)
  round
}
