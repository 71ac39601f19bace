import ./doors { Door }
import ./stage { Move, Stage }

// Reads moves that are written a letter each: walk, pause, linger, open, and < or > for a glance.
pub fn moves_of(script: Str) -> List<Move> {
  script.bytes.filter_map(letter => match letter {
    'w' => some(Move.walk)
    'p' => some(Move.pause)
    'l' => some(Move.linger)
    'o' => some(Move.open)
    '<' => some(Move.glance_left)
    '>' => some(Move.glance_right)
    else => none
  })
}

// The host starts at door 1.
pub fn stage_after(pick: Door, script: Str) -> Stage {
  var stage = Stage(pick)
  for move in moves_of(script) { stage.begin(move, 0) }

  stage
}
