// A match, which is five rounds against one host. (`match` is a keyword, hence the name.)
import random
import ./doors { Door, door_count }
import ./habits { Habits }
import ./hosts { Host }
import ./round { Round }

pub const round_count = 5

// The winnings that earn one, two and three stars.
pub const star_winnings = [10_000, 20_000, 30_000]

pub fn stars_for(winnings: Int) -> Int { star_winnings.count(needed => winnings >= needed) }

// A practice is played by the same rules as a real match, but it counts for nothing.
pub type Mode = real | practice

pub type Contest {
  pub readonly host: Host,
  pub readonly mode: Mode,
  pub readonly habits: Habits,
  // Every prize is in place, and every round's dice are seeded, before the player picks a door.
  prize_doors: List<Door>,
  seeds: List<Int>,
  pub readonly rounds: List<Round> = [],
}
  claim @prize_doors.size == @seeds.size == round_count and @rounds.size <= round_count
  // A host keeps the same habits throughout a match, and they're the ones that he's known for.
  claim if hosts.known_habits(@host) is some(known) { @habits == known }
  claim every round in @rounds { round.habits == @habits }
  claim every method { @habits == old @habits and @host == old @host }
  // A match is practice or real from start to end.
  claim every method { @mode == old @mode }
  // Each round has the prize and the dice that it was dealt when the match began.
  claim every i, round in @rounds { round.hides_prize_at(@prize_doors[i]) }
  claim every i, round in @rounds { round.has_seed(@seeds[i]) }
  claim every method { @prize_doors == old @prize_doors and @seeds == old @seeds }
  // However its time has passed, a round has left nothing undone that was due.
  claim every round in @rounds { round.is_up_to_date() }
  // Rounds are played one at a time, and a finished one stays as it ended.
  claim every i in 0..@rounds.size - 1 { @rounds[i].outcome is not none }
  claim every method { @continues(old self) }

// Whether this is the same match as `earlier`, and has only gone on from there.
pub spec fn Contest.continues(self, earlier: Contest) -> Bool {
  @host == earlier.host
    and @mode == earlier.mode
    and @habits == earlier.habits
    and @prize_doors == earlier.prize_doors
    and @seeds == earlier.seeds
    and @rounds.size >= earlier.rounds.size
    and every i, round in earlier.rounds {
      @rounds[i].stage.pick == round.stage.pick
        and (round.outcome is none or identical(@rounds[i], round))
    }
}

pub fn Contest.new(host: Host, seed: Int, mode: Mode = :real) -> Contest {
  claim result.host == host and result.mode == mode and result.rounds.is_empty()
  claim if hosts.known_habits(host) is some(known) { result.habits == known }

  var dice = random.new(seed)
  habits = host.habits_for_match(edit dice)
  prize_doors: List<Door> = List.filled_by(round_count, _ => 1 + dice.below(door_count))
  seeds = List.filled_by(round_count, _ => dice.below(Int.max_value()))
  Contest { host, mode, habits, prize_doors, seeds }
}

// Whether the player has to play without being told the host's habits.
pub fn Contest.has_secret_habits(self) -> Bool {
  claim result == (@host == :stranger and @mode == :real)

  hosts.known_habits(@host) is none and @mode == :real
}

pub fn Contest.is_between_rounds(self) -> Bool { @rounds.last()?.is_over() else true }

pub fn Contest.is_over(self) -> Bool {
  claim result == (@rounds.size == 5 and every round in @rounds { round.outcome is not none })

  @rounds.size == round_count and @is_between_rounds()
}

pub fn Contest.winnings(self) -> Int { @rounds.sum(round => round.winnings()) }

// Begins the next round with the player's first pick. It does nothing while a round is under way.
pub fn Contest.pick(edit self, door: Door) {
  spec begins = old @is_between_rounds() and not old @is_over()
  claim if begins { @rounds.last()?.stage.pick == door } else { identical(self, old self) }
  claim if begins {
    @rounds.size == old @rounds.size + 1 and not @is_between_rounds()
  }

  if @is_over() or not @is_between_rounds() { return }
  @rounds.push(Round(@habits, @prize_doors[@rounds.size], door, @seeds[@rounds.size]))
}

pub fn Contest.advance(edit self, ms: Int) {
  require ms >= 0
  claim @rounds.size == old @rounds.size

  // The round that's under way gets all of that time, unless it times out first.
  claim if old @rounds.last() is some(before)
      and @rounds.last() is some(after)
      and not before.is_over() {
    if after.is_over() {
      after.outcome?.ending == :timed_out
    } else {
      after.clock == before.clock + ms
    }
  }

  if not @rounds.is_empty() { @rounds[@rounds.size - 1].advance(ms) }
}

pub fn Contest.advance_to_clue(edit self) {
  claim @rounds.size == old @rounds.size and @is_between_rounds() == old @is_between_rounds()
  claim if old @rounds.last() is some(before) and before.has_clue_to_come() {
    @rounds.last() is some(after) and after.is_at_first_clue_after(before)
  }

  if not @rounds.is_empty() { @rounds[@rounds.size - 1].advance_to_clue() }
}

pub fn Contest.press(edit self) {
  claim @rounds.size == old @rounds.size
  claim if old @rounds.last() is some(before) and before.can_press() {
    @rounds.last()?.outcome?.choice == before.stage.spotlight
  }

  if not @rounds.is_empty() { @rounds[@rounds.size - 1].press() }
}
