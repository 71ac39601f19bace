// What counts as a press. There are three ways to make one: a pointer on the big button, Space, and
// a click that no pointer made. Each counts as it comes down, and never as it's let go.
// `game.press` then ignores it unless the show is running and a door is lit.
import browser
import ./game

const big_button = ".buzzer"

// This is for the big button. Stet drops the second click of a double click that has put another
// control under the pointer, as one on Resume does, but not the pointer events before that click.
pub fn hear_pointer_down(event: PointerEvent) {
  if event.button == 0 and not is_second_half(event) { game.press() }
}

// This is for the big button too. A pointer's click comes as it's let go, so the only clicks that
// count are those from Enter or a screen reader.
pub fn hear_click(event: PointerEvent) {
  if event.click_count == 0 { game.press() }
}

// This is for the whole page.
pub fn hear_key(event: KeyEvent) {
  // A key that's held down would go on to press each button that takes the focus.
  if event.repeat and event.key is "Enter" | " " { return event.prevent_default() }
  if event.key != " " { return }

  effect = effect_of_space(focus(), held_with(event))
  if effect != :as_usual { event.prevent_default() }
  if effect == :press { game.press() }
}

type Focus = big_button | other_button | no_button
type HeldWith = nothing | shift_or_ctrl | alt_or_meta

// As usual, Space clicks the button that has the focus as it's let go, or else scrolls the page.
type SpaceEffect = press | ignored | as_usual

fn effect_of_space(focus: Focus, held: HeldWith) -> SpaceEffect {
  match (focus, held) {
    (:big_button, :alt_or_meta) => :ignored
    (:big_button, _) => :press
    (_, :nothing) if game.is_running => :press
    // Scrolling would take the doors out of sight.
    (:no_button, _) if game.phase is :playing | :drumroll => :ignored
    else => :as_usual
  }
}

fn has_focus(selector: Str) -> Bool {
  Window.find(selector, "").any(((_, is_focused)) => is_focused)
}

fn focus() -> Focus {
  if has_focus("{big_button}:enabled") { return :big_button }
  if has_focus("button:enabled") { :other_button } else { :no_button }
}

fn held_with(event: KeyEvent) -> HeldWith {
  if event.alt or event.meta { return :alt_or_meta }
  if event.shift or event.ctrl { :shift_or_ctrl } else { :nothing }
}

const double_click_ms = 500.0

// How many pixels the pointer may slip between the two halves of a double click.
const mouse_slip = 8.0
const finger_slip = 30.0

data Release { at: F64, x: F64, y: F64 }

var last_release: Release? = none

// This is for the whole page. A release on the big button begins no double click, so that a press
// that came too early can't spoil the next one.
pub fn hear_pointer_up(event: PointerEvent) {
  target = browser.event_of(event.handle)?.target_element
  if target?.matches(big_button) == true { return }
  @last_release = Release { at: event.time_stamp, x: event.client_x, y: event.client_y }
}

// Any control that acts as the pointer comes down should ask this first.
pub fn is_second_half(event: PointerEvent) -> Bool {
  first = @last_release else return false
  slip = (event.client_x - first.x).hypot(event.client_y - first.y)
  event.time_stamp - first.at < double_click_ms
    and slip < if event.touch or event.pen { finger_slip } else { mouse_slip }
}
