// How figures are written.

pub fn dollars(amount: Int) -> Text { "${amount.with_commas()}" }

expect dollars(12_000) == "$12,000"
