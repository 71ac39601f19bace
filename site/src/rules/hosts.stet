// The cast.
import random
import ./habits { Glancing, Habits, Opening, Pausing }

pub table Host | full_name: Str      | first_name: Str | patter: Str {
  monty        | "Monty Jitters"     | "Monty"         | "Has never kept a secret in his life."
  lou          | "Lazy Lou"          | "Lou"           | "Why walk, when there's a goat right here?"
  dex          | "Dex Dasher"        | "Dex"           | "Acts casual. Far too casual."
  percy        | "Sir Percy Prudent" | "Percy"         | "Gives the prize a very wide berth."
  sal          | "Sly Sal"           | "Sal"           | "Knows you're watching, and lies."
  stranger     | "The Stranger"      | "The Stranger"  | "New habits every match. Work them out."
}

// The habits that everyone knows a host to have. The Stranger's are drawn afresh for each match.
pub table known_habits(host: Host) -> Habits? {
  :monty    => Habits { pausing: :slows, opening: :whim, glancing: :steady }
  :lou      => Habits { pausing: :slows, opening: :closest, glancing: :toward }
  :dex      => Habits { pausing: :hurries, opening: :whim, glancing: :steady }
  :percy    => Habits { pausing: :idle, opening: :shy, glancing: :toward }
  :sal      => Habits { pausing: :early, opening: :whim, glancing: :away }
  :stranger => none
}

pub fn Host.habits_for_match(self, edit dice: random.Rng) -> Habits {
  claim if known_habits(self) is some(known) { result == known }

  if known_habits(self) is some(known) { return known }

  // His pauses always mean something, so there's always something to learn.
  tells = [Pausing.slows, Pausing.hurries, Pausing.early]
  Habits {
    pausing: tells[dice.below(tells.size)],
    opening: Opening.all[dice.below(Opening.all.size)],
    glancing: Glancing.all[dice.below(Glancing.all.size)],
  }
}
