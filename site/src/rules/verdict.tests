import ./helpers { footage_of, montys_habits, pressed_after }
import ./hosts { Host }

// The spotlight rests on door 1 throughout.
fn verdict_on(script: Str, choice: Door) -> Verdict {
  judge(Contest(:monty, 0), Replay(montys_habits, footage_of(12, script), 60_000), choice)
}

expect verdict_on("w", 1) == :hunch
expect verdict_on("pl", 1) == :well_read
expect verdict_on("pl", 5) == :wrong_door(1)

// Door 1 is still the favorite, but five goats have halved the prize since it became so.
expect verdict_on("plw ow ow ow ow o", 1) == :late

// The player presses at 7.7 s, when door 2 is lit.
fn replay_of(host: Host, prize: Door, script: Str) -> Replay {
  round = pressed_after(host, prize, script, 7700)
  expect round.outcome?.choice == 2
  round.replay()
}

test "a press isn't late for missing an offer that lasted 0.06 s" {
  replay = replay_of(:sal, 2, "plw w o<w o")
  last = replay.final_reading()
  expect last.stage.prize() == 10_000 and last.worth(2).round() == 5222.0
  expect judge(Contest(:sal, 0), replay, 2) == :well_read and replay.better_offer(2) is none
}

test "an offer that lasted exactly 0.2 s counts" {
  best = replay_of(:monty, 1, "plw plw w w w").better_offer(2) else panic("it didn't count")
  expect best.at == 7440 and best.stage.spotlight == 1
  expect best.stage.prize() == 12_000 and best.worth(1).round() == 6622.0
}
