// A host's habits, as the chance of each move that he might make next. The host rolls dice against
// these chances, and the replay weighs the evidence by the same ones, so the two can't disagree.
import ./doors { Door, distance }
import ./stage { Move, Stage }

pub table Pausing | title: Str               | detail: Str {
  slows           | "Slows near the prize"   | "Pauses at the prize, and often next door to it."
  hurries         | "Hurries past the prize" | "Dawdles everywhere except around the prize."
  early           | "Stalls one door early"  | "Pauses when the prize is the next door ahead."
  idle            | "Pauses for effect"      | "His pauses mean nothing at all."
}

pub table Opening | title: Str                 | detail: Str {
  whim            | "Opens goats on a whim"    | "Any goat will do, once he's walked far enough."
  closest         | "Prefers the closest goat" | "Opens about two goats in three, so watch what he skips."
  shy             | "Keeps clear of the prize" | "Less likely to open a goat within two doors of it."
}

pub table Glancing | title: Str                  | detail: Str {
  steady           | "Never glances"             | "Keeps his eyes on the camera."
  toward           | "Glances toward the prize"  | "After a goat, he usually looks its way."
  away             | "Looks away from the prize" | "After a goat, he usually looks the other way."
}

pub data Habits { pausing: Pausing, opening: Opening, glancing: Glancing }

// Chances are counted in ten-thousandths, so that two percentages multiply exactly.
pub const certain = 10_000
pub type Roll = Int where 0 <= it < certain
type Percent = Int where 0 <= it <= 100

// The host grows restless: each door that he leaves shut makes him likelier to open the next.
const restlessness = 10
const most_eager = 90

table pause_percent(pausing: Pausing, doors_away: Int, is_prize_next: Bool) -> Percent {
  :slows   | 0 | _     => 74
  :slows   | 1 | _     => 36
  :slows   | _ | _     => 10
  :hurries | 0 | _     => 6
  :hurries | 1 | _     => 24
  :hurries | _ | _     => 70
  :early   | _ | true  => 74
  :early   | _ | false => 12
  :idle    | _ | _     => 24
}

table calm_open_percent(opening: Opening, doors_away: Int) -> Percent {
  :whim    | _     => 8
  :closest | _     => 60
  :shy     | 0..=2 => 2
  :shy     | _     => 40
}

fn open_percent(opening: Opening, stage: Stage, prize: Door) -> Percent {
  if stage.host == prize or not stage.may_open() { return 0 }
  doors_away = distance(stage.host, prize)
  calm = calm_open_percent(opening, doors_away)

  // A host who keeps clear of the prize holds out for longer near it.
  urge = if opening == :shy and doors_away <= 2 { restlessness / 2 } else { restlessness }
  min(calm + urge * min(stage.passes, most_eager), most_eager)
}

table glance_left_percent(glancing: Glancing, is_prize_left: Bool) -> Percent {
  :toward | true  => 85
  :away   | false => 85
  _       | _     => 15
}

// At a closed door, the host first decides whether to hold still, and then whether to open it.
table chance_at_door(move: Move, is_hold: Bool, hold: Percent, open: Percent) -> Int {
  _     | true | _ | _ => hold * 100
  :open | _    | _ | _ => (100 - hold) * open
  :walk | _    | _ | _ => (100 - hold) * (100 - open)
  _     | _    | _ | _ => 0
}

// The chance that `move` comes next, if the prize is behind the door `prize`.
pub fn Habits.chance(self, stage: Stage, prize: Door, move: Move) -> Int {
  claim 0 <= result <= certain
  claim if move == :open and result > 0 { stage.host != prize and stage.may_open() }

  pause = pause_percent(@pausing, distance(stage.host, prize), stage.next_stop() == prize)
  open = open_percent(@opening, stage, prize)
  left = glance_left_percent(@glancing, prize < stage.host)
  match stage.move {
    :walk => chance_at_door(move, move == :pause, pause, open)
    :pause => chance_at_door(move, move == :linger, pause / 2, open)
    :linger => chance_at_door(move, false, 0, open)
    :open if @glancing != :steady => match move {
      :glance_left => left * 100
      :glance_right => (100 - left) * 100
      else => 0
    }
    else => if move == :walk { certain } else { 0 }
  }
}

// The move that a roll of the dice picks.
pub fn Habits.choose(self, stage: Stage, prize: Door, roll: Roll) -> Move {
  // The moves share out the rolls in order, and each gets exactly as many as its chance.
  claim {
    first = Move.all[..Int(result)].sum(move => @chance(stage, prize, move))
    first <= roll < first + @chance(stage, prize, result)
  }

  var rolls_used = 0
  for at, move in Move.all {
    invariant rolls_used == Move.all[..at].sum(earlier => @chance(stage, prize, earlier))

    rolls_used += @chance(stage, prize, move)
    if roll < rolls_used { return move }
  }

  panic("the chances add up to a certainty")
}

pub proof fn chances_add_up(habits: Habits, stage: Stage, prize: Door) {
  claim Move.all.sum(move => habits.chance(stage, prize, move)) == certain
}

// No tell is a sure thing. Short of opening a door, whatever a host might do with the prize in one
// place, he might also do with it in any other.
pub proof fn no_tell_is_certain(habits: Habits, stage: Stage, move: Move, a: Door, b: Door) {
  require move != :open or b != stage.host
  claim if habits.chance(stage, a, move) > 0 { habits.chance(stage, b, move) > 0 }
}

// The next three say that each habit does what its words say on any stage, however late in a round.
// `a` and `b` are two places that the prize might be.
pub proof fn pauses_as_described(habits: Habits, stage: Stage, move: Move, a: Door, b: Door) {
  require (stage.move == :walk and move == :pause) or (stage.move == :pause and move == :linger)

  spec if_a = habits.chance(stage, a, move)
  spec if_b = habits.chance(stage, b, move)
  spec is_a_nearer = distance(stage.host, a) < min(distance(stage.host, b), 2)
  claim match habits.pausing {
    :slows => (if_a > if_b) == is_a_nearer
    :hurries => (if_a < if_b) == is_a_nearer
    :early => (if_a > if_b) == (stage.next_stop() == a and a != b)
    :idle => if_a == if_b
  }
}

// This is about the end of a long pause, when he can only open the door or walk on.
pub proof fn opens_as_described(habits: Habits, stage: Stage, a: Door, b: Door) {
  require stage.move == :linger and stage.may_open() and a != stage.host and b != stage.host

  spec if_a = habits.chance(stage, a, :open)
  spec if_b = habits.chance(stage, b, :open)
  claim if_a > 0
  claim match habits.opening {
    :whim => if_a == if_b
    :closest => if_a == if_b and if_a > certain / 2
    // He grows restless, and by the time he has left 18 doors shut, any goat will do.
    :shy => (if_a < if_b)
      == (distance(stage.host, a) <= 2 < distance(stage.host, b) and stage.passes < 18)
  }
}

pub proof fn glances_as_described(habits: Habits, stage: Stage, prize: Door) {
  require stage.move == :open and prize != stage.host

  spec left = habits.chance(stage, prize, :glance_left)
  spec right = habits.chance(stage, prize, :glance_right)
  claim match habits.glancing {
    :steady => left + right == 0
    :toward => (if prize < stage.host { left } else { right }) > certain / 2
    :away => (if prize < stage.host { right } else { left }) > certain / 2
  }
}

// A habit doesn't wear off. Whenever the host does the same thing at the same door, with the same
// door ahead and the same patience left, he has the same chances of doing each thing next.
pub proof fn habits_never_wear_off(
  habits: Habits,
  early: Stage,
  late: Stage,
  prize: Door,
  move: Move,
) {
  require early.host == late.host and early.move == late.move and early.passes == late.passes
  require early.next_stop() == late.next_stop() and early.may_open() == late.may_open()
  claim habits.chance(early, prize, move) == habits.chance(late, prize, move)
}
