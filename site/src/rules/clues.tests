import ./habits { Habits }
import ./helpers { footage_of }

fn clues_of(habits: Habits, pick: Door, script: Str) -> List<Clue> {
  clues_in(Replay(habits, footage_of(pick, script), 20_000))
}

test "each clue names the door where it happened, and the door that it says most about" {
  clues = clues_of(Habits { pausing: :early, opening: :whim, glancing: :steady }, 9, "w ow p")
  expect clues.map(clue => (clue.at, clue.move, Int(clue.door)))
    == [(1400, Move.walk, 1), (1960, Move.open, 2), (3620, Move.pause, 3)]

  // This host stalls one door early, so a pause at door 3 points to door 4.
  swing = clues[2].swing else panic("the pause changed nothing")
  expect swing.door == 4 and swing.to > 3.0 * swing.from
}

test "a pause that means nothing changes nothing" {
  clues = clues_of(Habits { pausing: :idle, opening: :whim, glancing: :steady }, 9, "wpl")
  expect clues.map(clue => clue.swing is none) == [false, true, true]
}
