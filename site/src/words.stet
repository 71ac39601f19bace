// How figures are written.

pub fn dollars(amount: Int) -> Text { "${amount.with_commas()}" }

// An average, to the nearest dollar.
pub fn rough_dollars(amount: F64) -> Text {
  dollars(amount.round().to_int_clamped(0, Int.max_value()))
}

// A long shot is never rounded to nothing, nor a strong favorite to a certainty.
pub fn percent(share: F64) -> Text {
  if 0.0 < share < 0.005 { return "<1%" }
  if share >= 0.995 { return ">99%" }
  "{(share * 100.0).to_fixed(0)}%"
}

// Unlike a door's odds, the chance of a host's move can be a certainty.
pub fn chance(share: F64) -> Text {
  if share == 1.0 { "100%" } else { percent(share) }
}

pub fn seconds(ms: Int) -> Text { "{ms / 1000}.{ms % 1000 / 100} s" }

expect dollars(12_000) == "$12,000"
expect [0.0, 0.004, 0.126, 0.996].map(share => percent(share)) == ["0%", "<1%", "13%", ">99%"]
expect [0.004, 0.126, 0.9999, 1.0].map(share => chance(share)) == ["<1%", "13%", ">99%", "100%"]
expect seconds(14_280) == "14.2 s"
