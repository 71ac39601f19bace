import ./doors { Door }
import ./footage { Footage, Shot }
import ./habits { Habits }
import ./hosts { Host, known_habits }
import ./round { Round }
import ./stage { Move, Stage }

pub const montys_habits = known_habits(:monty) else panic("his habits are no secret")

// Reads moves that are written a letter each: walk, pause, linger, open, and < or > for a glance.
pub fn moves_of(script: Str) -> List<Move> {
  script.bytes.filter_map(letter => match letter {
    'w' => some(Move.walk)
    'p' => some(Move.pause)
    'l' => some(Move.linger)
    'o' => some(Move.open)
    '<' => some(Move.glance_left)
    '>' => some(Move.glance_right)
    else => none
  })
}

// The host starts at door 1.
pub fn stage_after(pick: Door, script: Str) -> Stage {
  var stage = Stage(pick)
  for move in moves_of(script) { stage.begin(move, 0) }

  stage
}

// Each move begins as the one before it ends. The spotlight only moves if its door opens.
pub fn footage_of(pick: Door, script: Str) -> Footage {
  var stage = Stage(pick)
  var footage = Footage { opening_stage: stage }
  for move in moves_of(script) {
    at = stage.move_since + stage.move_ms()
    stage.begin(move, at)
    footage.shots.push(Shot { at, is_new_move: true, stage })
  }

  footage
}

// A round in which nobody pressed, so that the host opened all ten goats.
pub fn whole_round(habits: Habits, prize: Door, pick: Door, seed: Int) -> Round {
  var round = Round(habits, prize, pick, seed)
  round.advance(3_600_000)
  round
}

// Finds a round from door 7 in which the host has done just this after `ms`, and presses then.
pub fn pressed_after(host: Host, prize: Door, script: Str, ms: Int) -> Round {
  habits = known_habits(host) else panic("his habits are secret")
  for seed in 0..100_000 {
    var round = Round(habits, prize, 7, seed)
    round.advance(ms)
    moves = round.footage.shots.filter(shot => shot.is_new_move).map(shot => shot.stage.move)
    if moves != moves_of(script) { continue }
    round.press()
    return round
  }

  panic("he never does that")
}
