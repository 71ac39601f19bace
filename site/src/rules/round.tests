import ./clues { clues_in }
import ./helpers { montys_habits, whole_round }

const an_hour = 3_600_000

test "a press switches to the lit door, and only the first press counts" {
  var round = Round(montys_habits, 2, 7, 1)
  round.advance(entrance_ms + spotlight_ms)
  round.press()
  won = Outcome { ending: :switched, choice: 2, prize_door: 2, stake: 12_000 }
  expect round.outcome == won and won.winnings() == 12_000

  round.advance(spotlight_ms)
  round.press()
  expect round.outcome == won
}

test "a press on the player's own door stays with it" {
  var round = Round(montys_habits, 2, 1, 1)
  round.advance(entrance_ms)
  round.press()
  lost = Outcome { ending: :stayed, choice: 1, prize_door: 2, stake: 12_000 }
  expect round.outcome == lost and lost.winnings() == 0
}

test "a press does nothing until the spotlight is on" {
  var round = Round(montys_habits, 2, 7, 1)
  round.advance(entrance_ms - 1)
  round.press()
  expect not round.is_over()
}

test "a player who never presses keeps their door" (
  habits: Habits,
  prize: Door,
  pick: Door,
  seed: Int,
) {
  var round = Round(habits, prize, pick, seed)
  round.advance(an_hour)
  expect round.outcome
    == Outcome { ending: :timed_out, choice: pick, prize_door: prize, stake: 500 }
  expect round.clock == round.stage.move_since + last_call_ms
  expect round.stage.opened.size == 10
  expect not round.stage.opened.has(prize) and not round.stage.opened.has(pick)
}

test "the frame rate makes no difference" (habits: Habits, seed: Int, frames: List<u8>) {
  var in_frames = Round(habits, 3, 8, seed)
  var at_once = Round(habits, 3, 8, seed)
  for frame in frames { in_frames.advance(Int(frame) * 10) }

  at_once.advance(frames.sum(frame => Int(frame) * 10))
  expect in_frames.footage == at_once.footage and in_frames.clock == at_once.clock
}

test "the footage ends with what's on the stage" (habits: Habits, seed: Int, ms: u16) {
  var round = Round(habits, 3, 8, seed)
  round.advance(ms)
  expect round.stage == (round.footage.shots.last()?.stage else round.footage.opening_stage)
}

test "between any waits, a step lands on the next clue, and leaves the round as watching would" (
  habits: Habits,
  prize: Door,
  pick: Door,
  seed: Int,
  waits: List<u8>,
) {
  set_time_limit(120s)
  whole = whole_round(habits, prize, pick, seed)
  clues = clues_in(whole.replay())
  var stepped = Round(habits, prize, pick, seed)
  for turn in 0..=clues.size {
    stepped.advance(Int(waits.get(turn) else 0) * 4)
    next = clues.first_where(clue => clue.at > stepped.clock)?.at
    expect stepped.has_clue_to_come() == (next is not none)
    until = next else stepped.clock
    stepped.advance_to_clue()

    var watched = Round(habits, prize, pick, seed)
    watched.advance(until)
    expect stepped.clock == until and stepped.footage == watched.footage
    if next is none { break }
  }

  stepped.advance(an_hour)
  expect stepped.footage == whole.footage and stepped.outcome == whole.outcome
}
