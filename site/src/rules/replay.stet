// The odds at every moment of a round. They're worked out from the footage and the host's habits,
// and neither this file nor any that it imports can reach the prize.
import ./doors { Door }
import ./footage { Footage, Shot }
import ./habits { Habits }
import ./odds { Odds }
import ./stage { Stage }

part replay_spec

// Nobody could be expected to take an offer that lasted less than this.
const shortest_offer_ms = 200

// A clue that says nothing can still change a worth in a float's last bits, and that's no drop.
const rounding_dollars = 1e-6

// What could be seen and what could be known, from the time `at` until the next reading.
pub data Reading { at: Int, is_new_move: Bool, stage: Stage, odds: Odds }

// What choosing a door now would pay on average, in dollars.
pub fn Reading.worth(self, door: Door) -> F64 { @odds.of(door) * F64(@stage.prize()) }

// What a press would pay on average, for the door that's lit.
pub fn Reading.lit_worth(self) -> F64 { @worth(@stage.spotlight) }

fn Reading.after(self, habits: Habits, shot: Shot) -> Reading {
  odds = if shot.is_new_move { @odds.after(habits, @stage, shot.stage.move) } else { @odds }
  Reading { at: shot.at, is_new_move: shot.is_new_move, stage: shot.stage, odds }
}

pub type Replay {
  pub readonly habits: Habits,
  pub readonly readings: List<Reading>,
  pub readonly length: Int,
}
  claim @readings.size > 0

pub fn Replay.new(habits: Habits, footage: Footage, length: Int) -> Replay {
  claim result.habits == habits

  // There's no hindsight. The odds start even, and each reading comes from the one before it and
  // from one more shot.
  claim result.readings.size == footage.shots.size + 1 and result.length == length
  claim identical(result.readings[0].odds, Odds.even()) and not result.readings[0].is_new_move
  claim result.readings[0].at == 0 and result.readings[0].stage == footage.opening_stage
  claim every i, shot in footage.shots {
    (before, after) = (result.readings[i], result.readings[i + 1])
    odds = if shot.is_new_move {
      before.odds.after(habits, before.stage, shot.stage.move)
    } else {
      before.odds
    }

    after.at == shot.at
      and after.is_new_move == shot.is_new_move
      and after.stage == shot.stage
      and identical(after.odds, odds)
  }

  first = Reading { at: 0, is_new_move: false, stage: footage.opening_stage, odds: Odds.even() }
  var readings: List<Reading> = [first]
  for i, shot in footage.shots { readings.push(readings[i].after(habits, shot)) }

  Replay { habits, readings, length }
}

pub fn Replay.reading_at(self, ms: Int) -> Reading {
  // It's the latest reading by then, and never one from the future.
  claim any i, reading in @readings {
    identical(result, reading)
      and (i == 0 or reading.at <= ms)
      and every later in i + 1..@readings.size { @readings[later].at > ms }
  }

  @readings.last_where(reading => reading.at <= ms) else @readings[0]
}

pub fn Replay.final_reading(self) -> Reading { @readings[@readings.size - 1] }

// Whether the round went on long enough after a reading, with its door lit and worth no less.
fn Replay.offer_counts(self, index: Int) -> Bool {
  claim if result { @gave_time_for(@readings[index]) }

  offer = @readings[index]
  until = offer.at + shortest_offer_ms
  until <= @length
    and @readings[index..].all(
      later => later.at >= until
        or (later.stage.spotlight == offer.stage.spotlight
          and later.lit_worth() >= offer.lit_worth() - rounding_dollars)
    )
}

// Of the offers that count, the one that would have paid most on average, or the latest of equals.
pub fn Replay.best_offer(self) -> Reading? {
  claim if result is some(offer) {
    @gave_time_for(offer) and any reading in @readings { identical(reading, offer) }
  }

  var best: Reading? = none

  // The spotlight is dark for the first reading.
  for i in reverse 1..@readings.size {
    reading = @readings[i]
    if best is some(so_far) and reading.lit_worth() <= so_far.lit_worth() { continue }
    if @offer_counts(i) { best = reading }
  }

  best
}

// The best offer, if it beat what the player chose in the end. Worths are shown in whole dollars,
// and equal ones can differ in a float's last bits, so a smaller gain doesn't count.
pub fn Replay.better_offer(self, choice: Door) -> Reading? {
  claim if result is some(offer) { @gave_time_for(offer) }

  best = try @best_offer()
  gain = best.lit_worth() - @final_reading().worth(choice)
  if gain >= 1.0 { best } else { none }
}
