// The terms that replay.stet's claims are stated in, and a proof that compares two replays.
// `gave_time_for` says again what `offer_counts` works out, with figures of its own, so that a slip
// in one can't change the other.
part of replay

// Whether a player had 0.2 s to take an offer: a press at any time in them would have got the same
// door, worth no less. A millionth of a dollar is only the rounding of the arithmetic.
pub spec fn Replay.gave_time_for(self, offer: Reading) -> Bool {
  door = offer.stage.spotlight
  offer.at + 200 <= @length and every ms in offer.at..offer.at + 200 {
    @reading_at(ms).stage.spotlight == door
      and @reading_at(ms).worth(door) >= offer.worth(door) - 1e-6
  }
}

// Two replays agree for as long as their footage does. `odds_in_play_are_the_replays` needs this.
pub proof fn same_shots_same_odds(
  habits: Habits,
  a: Footage,
  a_length: Int,
  b: Footage,
  b_length: Int,
  count: Int,
) {
  require 0 <= count <= min(a.shots.size, b.shots.size) and a.opening_stage == b.opening_stage
  require every i in 0..count { a.shots[i] == b.shots[i] }
  claim identical(
    Replay(habits, a, a_length).readings[count],
    Replay(habits, b, b_length).readings[count],
  )

  if count > 0 {
    same_shots_same_odds(habits, a, a_length, b, b_length, count - 1)
  }
}
