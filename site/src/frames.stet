// Turns the browser's frames into the whole milliseconds that the rules count in.

// A hidden tab gets no frames, so a long gap counts as a short one.
const longest_frame_ms = 100.0

pub type Ticker { last_frame: F64? = none, spare_ms: F64 = 0.0 }

pub fn Ticker.new() -> Ticker { Ticker {} }

// How far the show should move on for a frame at the time `now`. Fractions are carried over.
pub fn Ticker.step(edit self, now: F64, speed: F64) -> Int {
  gap = now - (@last_frame else now)
  @last_frame = now
  @spare_ms += gap.clamp(0.0, longest_frame_ms) * speed
  whole = @spare_ms.floor()
  @spare_ms -= whole
  whole.to_int_clamped(0, Int.max_value())
}

test "fractions add up, and a long gap is cut short" {
  var ticker = Ticker()
  expect [0.0, 16.5, 33.0, 9000.0].map(now => ticker.step(now, 1.0)) == [0, 16, 17, 100]
}
