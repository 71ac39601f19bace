// A match, which is five rounds against one host. (`match` is a keyword, hence the name.)
import random
import ./doors { Door, door_count }
import ./habits { Habits }
import ./hosts { Host }
import ./round { Round }

pub const round_count = 5

// The winnings that earn one, two and three stars.
pub const star_winnings = [10_000, 20_000, 30_000]

pub fn stars_for(winnings: Int) -> Int { star_winnings.count(needed => winnings >= needed) }

pub type Contest {
  pub readonly host: Host,
  pub readonly habits: Habits,
  // Every prize is in place before the player picks a door.
  prize_doors: List<Door>,
  dice: random.Rng,
  pub readonly rounds: List<Round> = [],
}
  claim @prize_doors.size == round_count and @rounds.size <= round_count
  // A host keeps the same habits throughout a match.
  claim every round in @rounds { round.habits == @habits }
  claim every method { @habits == old @habits and @host == old @host }
  // Each round's prize is where it was put when the match began.
  claim every i, round in @rounds { round.hides_prize_at(@prize_doors[i]) }
  claim every method { @prize_doors == old @prize_doors }

pub fn Contest.new(host: Host, seed: Int) -> Contest {
  claim result.host == host and result.rounds.is_empty()
  claim if hosts.known_habits(host) is some(known) { result.habits == known }

  var dice = random.new(seed)
  habits = host.habits_for_match(edit dice)
  prize_doors: List<Door> = List.filled_by(round_count, _ => 1 + dice.below(door_count))
  Contest { host, habits, prize_doors, dice }
}

pub fn Contest.is_between_rounds(self) -> Bool { @rounds.last()?.is_over() else true }

pub fn Contest.is_over(self) -> Bool { @rounds.size == round_count and @is_between_rounds() }

pub fn Contest.winnings(self) -> Int { @rounds.sum(round => round.winnings()) }

// Begins the next round with the player's first pick. It does nothing while a round is under way.
pub fn Contest.pick(edit self, door: Door) {
  spec begins = old @is_between_rounds() and not old @is_over()
  claim if begins { @rounds.last()?.stage.pick == door } else { identical(self, old self) }

  if @is_over() or not @is_between_rounds() { return }
  seed = @dice.below(Int.max_value())
  @rounds.push(Round(@habits, @prize_doors[@rounds.size], door, seed))
}

pub fn Contest.advance(edit self, ms: Int) {
  require ms >= 0

  if not @rounds.is_empty() { @rounds[@rounds.size - 1].advance(ms) }
}

pub fn Contest.press(edit self) {
  if not @rounds.is_empty() { @rounds[@rounds.size - 1].press() }
}
