// When the first half of a double click puts another control under the pointer, Stet drops the
// second click, but not the pointer events before it. So a control that acts as the pointer comes
// down asks here first, and leaves a doubtful press to its on.click.

const double_click_ms = 500.0

var released_at: F64? = none

pub fn note_release(event: PointerEvent) { @released_at = event.time_stamp }

pub fn may_be_second_half(event: PointerEvent) -> Bool {
  @released_at is some(at) and event.time_stamp - at < double_click_ms
}
