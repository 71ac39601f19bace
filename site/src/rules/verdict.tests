import ./habits { Habits }
import ./helpers { footage_of }

const nervous = Habits { pausing: :slows, opening: :whim, glancing: :steady }

// The spotlight rests on door 1 throughout.
fn verdict_on(script: Str, choice: Door) -> Verdict {
  judge(Contest(:monty, 0), Replay(nervous, footage_of(12, script), 60_000), choice)
}

expect verdict_on("w", 1) == :hunch
expect verdict_on("pl", 1) == :well_read
expect verdict_on("pl", 5) == :wrong_door(1)

// Door 1 is still the favorite, but five goats have halved the prize since it became so.
expect verdict_on("plw ow ow ow ow o", 1) == :late
