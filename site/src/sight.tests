import test_tabs { BrowserTab, css, open_blank_tab, wait }
import ./helpers { doors_with, text_of, wait_until }

with test_tabs

data Screen { width: Int, height: Int }

fn open_on(screen: Screen, is_touch: Bool) -> BrowserTab {
  tab = open_blank_tab()
  if is_touch { tab.add_touch_screen() }
  tab.resize(screen.width, screen.height)
  tab.visit("/")
  tab.click("Turn sound off")
  tab.set_frame_rate(10)
  tab
}

// Whether all of everything that matches is in the window.
fn Screen.shows(self, tab: BrowserTab, selector: Str) -> Bool {
  tab.bounding_boxes(css(selector)).all(
    box => 0.0 <= box.x <= F64(@width) - box.width and 0.0 <= box.y <= F64(@height) - box.height
  )
}

fn stage_top(tab: BrowserTab) -> F64 { tab.bounding_box(css(".theater")).y }

const real_parts = ".doorway, .host, .notes, .controls :is(h2, p, button)"

test "on a phone on its side, the doors show with the controls from the pick through the result" {
  set_time_limit(5m)
  (width, height) = each((640, 360), (568, 320), (640, 400), (740, 360), (844, 340))
  screen = Screen { width, height }
  tab = open_on(screen, true)
  tab.click("Play against Monty")
  tab.tap("Pick door 7")
  top = stage_top(tab)
  for _ in 0..2 {
    wait(1s)
    expect screen.shows(tab, real_parts) and stage_top(tab) == top
  }

  tab.tap("Pause")
  expect tab.is_visible("Resume") and screen.shows(tab, real_parts)
  tab.tap("Resume")
  wait_until(() => doors_with(tab, "lit") == [4])
  tab.tap("Switch to door 4")
  for _ in 0..3 {
    expect screen.shows(tab, real_parts)
    wait(1050ms)
  }

  expect text_of(tab, ".controls :is(h2, button)") == "It's a goat.|See the replay|Next round"
  expect screen.shows(tab, real_parts) and stage_top(tab) == top
}

test "on the smallest phones, a practice's odds and clue show with the doors and the controls" {
  set_time_limit(5m)
  (width, height) = each((360, 550), (568, 320))
  screen = Screen { width, height }
  tab = open_on(screen, true)
  tab.click("Practice with Monty")
  tab.tap("Pick door 7")
  top = stage_top(tab)
  parts = "{real_parts}, .odds, .coaching"
  wait(2s)
  expect screen.shows(tab, parts) and stage_top(tab) == top
  tab.tap("Pause")
  expect text_of(tab, ".controls button") == "Resume|Next clue"
  expect screen.shows(tab, parts) and stage_top(tab) == top
}
