import ./habits { Habits }
import ./helpers { footage_of, whole_round }

fn clues_of(habits: Habits, pick: Door, script: Str) -> List<Clue> {
  clues_in(Replay(habits, footage_of(pick, script), 20_000))
}

test "each clue names the door where it happened, and the door that it says most about" {
  clues = clues_of(Habits { pausing: :early, opening: :whim, glancing: :steady }, 9, "w ow p")
  expect clues.map(clue => (clue.at, clue.move, Int(clue.door)))
    == [(1400, Move.walk, 1), (1960, Move.open, 2), (3620, Move.pause, 3)]

  // This host stalls one door early, so a pause at door 3 points to door 4.
  swing = clues[2].swing else panic("the pause changed nothing")
  expect swing.door == 4 and swing.to > 3.0 * swing.from
}

test "a pause that means nothing changes nothing" {
  clues = clues_of(Habits { pausing: :idle, opening: :whim, glancing: :steady }, 9, "wpl")
  expect clues.map(clue => clue.swing is none) == [false, true, true]
}

test "all through a round, a clue tells of the biggest change that came at its own moment" (
  habits: Habits,
  prize: Door,
  pick: Door,
  seed: Int,
) {
  set_time_limit(120s)
  replay = whole_round(habits, prize, pick, seed).replay()
  clues = clues_in(replay)
  expect clues.filter(clue => clue.move == :open).map(clue => clue.door)
    == replay.final_reading().stage.opened
  for clue in clues {
    (before, after) = (replay.reading_at(clue.at - 1), replay.reading_at(clue.at))
    expect clue.door == before.stage.host and clue.move == after.stage.move
    if clue.swing is some(swing) {
      expect swing.from == before.odds.of(swing.door) and swing.to == after.odds.of(swing.door)
    }

    size = clue.swing.map(swing => (swing.to - swing.from).abs()) else 0.0
    for door in all_doors.filter(it => not after.stage.is_open(it)) {
      expect (after.odds.of(door) - before.odds.of(door)).abs() < size + 1e-9
    }
  }
}

// This is Bayes' rule in its other form, so it holds a reason against the odds that it explains.
test "all through a round, a reason's two figures account for the whole of its swing" (
  habits: Habits,
  prize: Door,
  pick: Door,
  seed: Int,
) {
  set_time_limit(120s)
  for swing in clues_in(whole_round(habits, prize, pick, seed).replay())
      .filter_map(it => it.swing) {
    Reason { if_there, if_elsewhere } = swing.reason
    expect 0.0 < if_there <= 1.0 and 0.0 < if_elsewhere <= 1.0
    expect (if_there > if_elsewhere) == (swing.to > swing.from)
    (there, elsewhere) = (swing.from * if_there, (1.0 - swing.from) * if_elsewhere)
    expect (swing.to - there / (there + elsewhere)).abs() < 1e-9
  }
}
