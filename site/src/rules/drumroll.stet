// The wait between the end of a round and its result. It's only for show, and changes no round.
import ./round { Round }

// A drumroll is one roll of the drum, or two after a switch. The pace doesn't change its length.
pub const roll_ms = 1500

pub fn follows_a_switch(round: Round) -> Bool { round.outcome?.ending == :switched }

pub fn length_ms(round: Round) -> Int {
  if follows_a_switch(round) { 2 * roll_ms } else { roll_ms }
}
