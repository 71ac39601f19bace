// What the evidence says about each door, by Bayes' rule.
import ./doors { Door, all_doors, door_count }
import ./habits { Habits }
import ./stage { Move, Stage }

pub type Odds { shares: List<F64> }
  claim @shares.size == door_count

// Before the host has done anything, every door is as likely as the next.
pub fn Odds.even() -> Odds {
  claim every door: Door { result.of(door) == 1.0 / 12.0 }

  Odds { shares: List.filled(door_count, 1.0 / F64(door_count)) }
}

// The probability that the prize is behind a door, from 0 to 1.
pub fn Odds.of(self, door: Door) -> F64 { @shares[door - 1] }

// The likeliest door, or the leftmost of those that tie.
pub fn Odds.favorite(self) -> Door {
  var best: Door = 1
  for door in all_doors {
    if @of(door) > @of(best) { best = door }
  }

  best
}

// The odds once the host has been seen to make `move` from `stage`. Each door is weighed by how
// likely that move would have been with the prize behind it.
pub fn Odds.after(self, habits: Habits, stage: Stage, move: Move) -> Odds {
  spec joint = all_doors.map(door => @of(door) * F64(habits.chance(stage, door, move)))
  claim every door: Door { identical(result.of(door), joint[door - 1] / joint.sum()) }

  weights = all_doors.map(door => @of(door) * F64(habits.chance(stage, door, move)))
  total = weights.sum()
  Odds { shares: weights.map(weight => weight / total) }
}
