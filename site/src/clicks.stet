// When the first half of a double click puts another control under the pointer, Stet drops the
// second click, but not the pointer events before it. So a control that acts as the pointer comes
// down asks here first.

const double_click_ms = 500.0

// How many pixels the pointer may slip between the two halves.
const mouse_slip = 8.0
const finger_slip = 30.0

data Release { at: F64, x: F64, y: F64 }

var last_release: Release? = none

pub fn note_release(event: PointerEvent) {
  @last_release = Release { at: event.time_stamp, x: event.client_x, y: event.client_y }
}

pub fn is_second_half(event: PointerEvent) -> Bool {
  first = @last_release else return false
  slip = (event.client_x - first.x).hypot(event.client_y - first.y)
  event.time_stamp - first.at < double_click_ms
    and slip < if event.touch or event.pen { finger_slip } else { mouse_slip }
}
