// The wait between the end of a round and its result. It's only for show, and changes no round.
import ./doors { Door }
import ./round { Round }

// A drumroll is one roll of the drum, or two after a switch. The pace doesn't change its length.
pub const roll_ms = 1500

pub fn follows_a_switch(round: Round) -> Bool { round.outcome?.ending == :switched }

pub fn length_ms(round: Round) -> Int {
  if follows_a_switch(round) { 2 * roll_ms } else { roll_ms }
}

// The door that the player gave up, once the host has thrown it open. If the prize is behind it, he
// leaves it shut.
pub fn door_thrown_open(round: Round, drumroll_clock: Int) -> Door? {
  spec pick = round.stage.pick
  spec gave_up_a_goat = (round.outcome?.choice else pick) != pick and not round.hides_prize_at(pick)
  claim result == if gave_up_a_goat and drumroll_clock >= 1500 { some(pick) } else { none }

  // The host never opens the prize's door, the one that the player holds, or one that's open.
  claim if result is some(door) {
    not round.hides_prize_at(door)
      and round.outcome?.choice != door
      and not round.stage.is_open(door)
  }

  if not follows_a_switch(round) or drumroll_clock < roll_ms { return none }
  if round.outcome?.prize_door == round.stage.pick { none } else { round.stage.pick }
}
