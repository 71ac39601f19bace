import ./habits { Habits }
import ./helpers { whole_round }

test "at any moment, a practice shows what the whole round's replay gives for that moment" (
  habits: Habits,
  prize: Door,
  pick: Door,
  seed: Int,
  ms: u16,
) {
  set_time_limit(120s)
  var round = Round(habits, prize, pick, seed)
  round.advance(ms)
  (hints, replay) = (Hints(round), whole_round(habits, prize, pick, seed).replay())
  expect hints.reading == replay.reading_at(ms)
  expect hints.clue == clues_in(replay).last_where(clue => clue.at <= ms)
}
