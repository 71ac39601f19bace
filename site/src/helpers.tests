import test_tabs { BrowserTab, css, open_tab, wait }
import ./rules/hosts { Host }

// Each frame is then the longest that the game allows, so the tests run as few as they can.
pub const frame = 100ms

// The sound is off, since it would move every test out of the simulated browser into Chromium.
pub fn open_game() -> BrowserTab {
  tab = open_tab("/")
  tab.click("Turn sound off")
  tab.set_frame_rate(10)
  tab
}

pub fn start_match(host: Host) -> BrowserTab {
  tab = open_game()
  tab.click(host.full_name)
  tab.click("Play against {host.first_name}")
  tab
}

pub fn start_practice(host: Host) -> BrowserTab {
  tab = open_game()
  tab.click(host.full_name)
  tab.click("Practice with {host.first_name}")
  tab
}

pub fn start_round(pick: Int) -> BrowserTab {
  tab = start_match(:monty)
  tab.click("Pick door {pick}")
  tab
}

pub fn text_of(tab: BrowserTab, selector: Str) -> Text { tab.texts(css(selector)).join("|") }

// The numbers of the doors that have a class, such as "open".
pub fn doors_with(tab: BrowserTab, class: Str) -> List<Int> {
  tab.texts(css(".doorway.{class} .door-number")).filter_map(number => number.to_int())
}

pub fn wait_until(condition: fn() -> Bool) {
  for _ in 0..3000 {
    if condition() { return }
    wait(frame)
  }

  panic("it didn't happen in five minutes")
}

pub fn is_moving(tab: BrowserTab) -> Bool {
  lit = doors_with(tab, "lit")
  wait(1s)
  doors_with(tab, "lit") != lit
}

// How long the drumroll that has just begun should last.
pub fn drumroll_time(tab: BrowserTab) -> Duration {
  if text_of(tab, ".controls h2").starts_with("You switch") { 3s } else { 1500ms }
}

pub fn wait_for_result(tab: BrowserTab) { wait(drumroll_time(tab) + frame) }

// Presses when the spotlight reaches a door.
pub fn press_on(tab: BrowserTab, door: Int) {
  wait_until(() => doors_with(tab, "lit") == [door])
  tab.press("space")
}

pub fn switch_to(tab: BrowserTab, door: Int) {
  press_on(tab, door)
  wait_for_result(tab)
}

// What the button that leaves a result or its replay should say.
pub fn onward_label(tab: BrowserTab) -> Str {
  if text_of(tab, ".round-number") == "Round 5 of 5" { "Final score" } else { "Next round" }
}

pub fn go_onward(tab: BrowserTab) { tab.click(onward_label(tab)) }

// The door that the host is standing at, or is nearest to.
pub fn host_door(tab: BrowserTab) -> Int {
  transform = tab.attribute(css(".host"), "transform") else panic("the host has no place")
  (x, _) = (transform.strip_prefix("translate(") else "").cut(' ')
  (((x.to_float() else panic("the host's place has another form")) - 15.0) / 90.0).round()
    .to_int_clamped(0, 12)
}

pub fn host_does(tab: BrowserTab, gesture: Str) -> Bool { tab.count(css(".does-{gesture}")) == 1 }

// The host's place and gesture, and which doors are open and lit.
pub fn stage_picture(tab: BrowserTab) -> Text {
  host = ["class", "transform"].map(name => tab.attribute(css(".host"), name) else "").join(" ")
  "{host} {text_of(tab, ".open .door-number")} lit {text_of(tab, ".lit .door-number")}"
}

// Presses on whichever door is lit, and goes on to the replay.
pub fn open_replay(tab: BrowserTab) {
  tab.press("space")
  wait_for_result(tab)
  tab.click("See the replay")
}

// Presses as soon as the spotlight is on, and returns where the prize turned out to be.
pub fn hurry_through_round(tab: BrowserTab) -> Int {
  tab.click("Pick door 7")
  wait(1500ms)
  tab.press("space")
  wait_for_result(tab)
  prize_door = doors_with(tab, "winner")[0]
  go_onward(tab)
  prize_door
}

// Plays a whole match, and stops as the last round's drumroll begins.
pub fn hurry_to_last_drumroll(tab: BrowserTab) {
  for _ in 0..4 { _ = hurry_through_round(tab) }

  tab.click("Pick door 7")
  wait(1500ms)
  tab.press("space")
}

pub fn hurry_through_match(tab: BrowserTab) -> List<Int> {
  List.filled_by(5, _ => hurry_through_round(tab))
}

// A test's tab always agrees to go, so each of these questions ends its match.
pub fn asks_before_reload(tab: BrowserTab) -> Bool {
  tab.reload()
  tab.browser_messages() == ["Leave site?"]
}
