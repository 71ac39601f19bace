// How good a choice was on the evidence, whichever way the luck went.
import ./contest { Contest }
import ./doors { Door }
import ./replay { Replay }

pub type Verdict = wrong_door(favorite: Door) | hunch | late | well_read | withheld

// Below these odds, even the likeliest door is little more than a guess.
const least_good_odds = 0.35

// A choice that comes this close to the best one is as good as it.
const close_enough = 0.8

pub fn judge(contest: Contest, replay: Replay, choice: Door) -> Verdict {
  // Nobody is judged by habits that they hadn't been told, and every other choice is judged.
  claim (result == :withheld) == (contest.host == :stranger and contest.mode == :real)

  // Nobody is called late unless they passed up a better offer that they had time to take.
  claim if result == :late {
    any offer in replay.readings {
      replay.gave_time_for(offer)
        and replay.final_reading().worth(choice) < close_enough * offer.lit_worth()
    }
  }

  if contest.has_secret_habits() { return :withheld }
  last = replay.final_reading()
  favorite = last.odds.favorite()
  if last.odds.of(favorite) < least_good_odds { return :hunch }
  if last.odds.of(choice) < close_enough * last.odds.of(favorite) { return :wrong_door(favorite) }
  best = replay.best_offer() else return :well_read
  if last.worth(choice) < close_enough * best.lit_worth() { return :late }
  :well_read
}
