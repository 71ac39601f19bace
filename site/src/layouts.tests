// A round fits the window (layouts.css), and the page holds still while it does.
import test_tabs { BrowserTab, css, wait }
import ./helpers {
  doors_with, hurry_to_last_drumroll, open_game, open_replay, press_on, start_match, start_practice,
  text_of, wait_for_result, wait_until,
}
import ./helpers/screens { Screen, fits_across, open_on, real_parts, stage_top, windows }

with test_tabs

test "on a phone on its side, the doors show with the controls from the pick through the result" {
  set_time_limit(5m)
  (width, height) = each((640, 360), (568, 320), (640, 400), (740, 360), (844, 340))
  screen = Screen { width, height }
  tab = open_on(screen, true)
  tab.click("Play against Monty")
  tab.tap("Pick door 7")
  top = stage_top(tab)
  for _ in 0..2 {
    wait(1s)
    expect screen.shows(tab, real_parts) and stage_top(tab) == top
  }

  tab.tap("Pause")
  expect tab.is_visible("Resume") and screen.shows(tab, real_parts)
  tab.tap("Resume")
  wait_until(() => doors_with(tab, "lit") == [6])
  tab.tap("Switch to door 6")
  for _ in 0..3 {
    expect screen.shows(tab, real_parts)
    wait(1050ms)
  }

  expect text_of(tab, ".controls :is(h2, button)") == "It's a goat.|See the replay|Next round"
  expect screen.shows(tab, real_parts) and stage_top(tab) == top
}

test "on the smallest phones, a practice's odds and clue show with the doors and the controls" {
  set_time_limit(5m)
  (width, height) = each((360, 550), (568, 320))
  screen = Screen { width, height }
  tab = open_on(screen, true)
  tab.click("Practice with Monty")
  tab.tap("Pick door 7")
  top = stage_top(tab)
  parts = "{real_parts}, .odds, .hints"
  wait(2s)
  expect screen.shows(tab, parts) and stage_top(tab) == top
  tab.tap("Pause")
  expect text_of(tab, ".controls button") == "Resume|Next clue"
  expect screen.shows(tab, parts) and stage_top(tab) == top
}

// These are the least and the most of each layout's widths and heights, and some between.
const widths = [360, 567, 568, 640, 641, 780, 900, 901, 1920]
const heights = [320, 480, 481, 550, 639, 640, 720]

fn Screen.is_big_enough(self) -> Bool {
  (@width >= 568 and @height >= 320) or (@width >= 360 and @height >= 550)
}

fn screens_that_hide(tab: BrowserTab, parts: Str) -> List<Screen> {
  screens = widths.flat_map(width => heights.map(height => Screen { width, height }))
  screens.filter(screen => screen.is_big_enough()).filter(screen => {
    tab.resize(screen.width, screen.height)
    not screen.shows(tab, parts) or tab.overflows_horizontally(css("html"))
  })
}

// The Stranger's name and doors with two digits make the longest words.
test "in every window that's big enough, all that a round needs shows at each of its moments" {
  set_time_limit(5m)
  tab = open_on(Screen { width: 1280, height: 800 }, each(true, false))
  (button, hints) = each(("Play against", ""), ("Practice with", ", .odds, .hints"))
  parts = "{real_parts}, header button{hints}"
  tab.click("The Stranger")
  tab.click("{button} The Stranger")
  tab.click("Pick door 10")
  wait(2s)
  expect screens_that_hide(tab, parts) == []
  tab.press("p")
  expect screens_that_hide(tab, parts) == []
  tab.press("p")
  press_on(tab, 11)
  wait(2s)
  expect text_of(tab, ".controls h2") == "The Stranger opens door 10, which you gave up…"
  expect screens_that_hide(tab, parts) == []
  wait(1100ms)
  expect text_of(tab, ".controls h2") == "It's a goat."
  expect screens_that_hide(tab, parts) == []
}

test "the stage and the button fit a phone together, upright or on its side" {
  set_time_limit(120s)
  (width, height) = each((360, 640), (844, 390))
  tab = open_game()
  tab.resize(width, height)
  expect fits_across(tab)
  tab.click("Play against Monty")
  tab.click("Pick door 12")
  wait(2s)
  expect [".theater", ".buzzer"].all(part => Screen { width, height }.shows(tab, part))
  expect fits_across(tab)

  open_replay(tab)
  expect fits_across(tab)
  tab.click("Next round")
  expect stage_top(tab) >= 0.0
}

// Whether the clue and the price are inside their panel, and clear of each other.
fn holds_its_words(tab: BrowserTab) -> Bool {
  panel = tab.bounding_box(css(".hints"))
  lines = tab.bounding_boxes(css(".commentary *, .price"))
  every i, line in lines {
    panel.y <= line.y
      and line.y + line.height <= panel.y + panel.height
      and not lines[..i].any(earlier => earlier.overlaps(line))
  }
}

test "all through a practice round, the stage, odds, clue and a steady button show together" {
  set_time_limit(5m)
  (width, height) = each((360, 640), (844, 390), (1280, 720))
  screen = Screen { width, height }
  tab = start_practice(:stranger)
  tab.resize(width, height)
  tab.click("Pick door 7")
  parts = ".theater, .odds, .hints, .controls button"
  buzzer = tab.bounding_box(css(".buzzer"))
  tab.press("p")
  buttons = tab.bounding_boxes(css(".controls button"))
  while tab.is_enabled("Next clue") {
    tab.press("n")
    expect tab.bounding_boxes(css(".controls button")) == buttons
    expect screen.shows(tab, parts) and holds_its_words(tab) and fits_across(tab)
    tab.press("p")
    expect tab.bounding_box(css(".buzzer")) == buzzer and screen.shows(tab, parts)
    tab.press("p")
  }
}

test "in a window of any size, a clue with a reason fits the room that's kept for it" {
  set_time_limit(5m)
  tab = start_practice(:stranger)
  tab.click("Pick door 7")
  tab.press("p")
  while not text_of(tab, ".reason").contains("door 12") { tab.click("Next clue") }

  for (width, height) in windows {
    tab.resize(width, height)
    expect holds_its_words(tab) and fits_across(tab)
  }

  tab.press("p")
  open_replay(tab)
  end = tab.attribute("Time", "max") else panic("the slider has no end")
  for (width, height) in windows {
    tab.resize(width, height)
    tab.type("Time", "0")
    room = tab.bounding_box(css(".clue")).height
    tab.type("Time", end)
    expect tab.count(css(".reason")) == 1 and tab.bounding_box(css(".clue")).height == room
  }
}

test "the longest words about the door that was given up show whole in a practice" {
  set_time_limit(120s)
  tab = start_practice(:stranger)
  tab.click("Pick door 12")
  press_on(tab, 1)
  wait(2s)
  expect text_of(tab, ".controls h2") == "The Stranger opens door 12, which you gave up…"
  for (width, height) in [(360, 640), (844, 390), (1280, 720)] {
    tab.resize(width, height)
    expect [".theater", ".controls h2"].all(part => Screen { width, height }.shows(tab, part))
  }
}

// No control is in sight in these windows, so whatever scrolled to one would show here.
test "however small the window, the page holds still from the pick through the result" {
  set_time_limit(5m)
  (width, height, button) = each(
    (320, 256, "Play against Monty"),
    (320, 256, "Practice with Monty"),
    (700, 170, "Play against Monty"),
  )
  screen = Screen { width, height }
  tab = open_on(screen, false)
  tab.click(button)
  tab.click("Pick door 7")
  top = stage_top(tab)
  always(
    () => stage_top(tab) == top,
    () => {
      wait(2s)
      expect tab.is_focused(css(".buzzer"))
      for keys in ["p", "? escape"] {
        for key in keys.words() { tab.press(key) }

        expect tab.is_focused("Resume")
        tab.press("space")
      }

      tab.press("space")
      wait_for_result(tab)
    },
  )

  expect tab.is_focused("See the replay")
  expect screen.shows(tab, ".doorway") and not screen.shows(tab, ".controls button")
}

test "a pick that's made with the doors scrolled away brings them back" {
  set_time_limit(5m)
  screen = Screen { width: 360, height: 550 }
  tab = open_on(screen, false)
  tab.click("Play against Monty")
  tab.scroll_by(css(".controls"), 0.0, 300.0)
  expect not screen.shows(tab, ".doorway")
  tab.click("Pick for me")
  wait(2s)
  expect screen.shows(tab, real_parts)
}

test "in every dialog, in a window of any size, no words or buttons overlap" {
  set_time_limit(5m)
  (button, is_over) =
    each(("How to play", false), ("Back to the hosts", false), ("Back to the hosts", true))
  tab = start_match(:monty)
  if is_over { hurry_to_last_drumroll(tab) }
  tab.click(button)
  for (width, height) in [(390, 800)] + windows {
    tab.resize(width, height)
    parts = tab.bounding_boxes(css("dialog :is(h2, p, li, button, label)"))
    for i, part in parts { expect not parts[..i].any(earlier => earlier.overlaps(part)) }
  }
}
