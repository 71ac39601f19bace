import test_tabs { BrowserTab, css, wait }
import ./helpers { doors_with, press_on, start_round, text_of, wait_for_result, wait_until }
import ./helpers/screens { Screen, open_on, real_parts, stage_top }

with test_tabs

test "on a phone on its side, the doors show with the controls from the pick through the result" {
  set_time_limit(5m)
  (width, height) = each((640, 360), (568, 320), (640, 400), (740, 360), (844, 340))
  screen = Screen { width, height }
  tab = open_on(screen, true)
  tab.click("Play against Monty")
  tab.tap("Pick door 7")
  top = stage_top(tab)
  for _ in 0..2 {
    wait(1s)
    expect screen.shows(tab, real_parts) and stage_top(tab) == top
  }

  tab.tap("Pause")
  expect tab.is_visible("Resume") and screen.shows(tab, real_parts)
  tab.tap("Resume")
  wait_until(() => doors_with(tab, "lit") == [6])
  tab.tap("Switch to door 6")
  for _ in 0..3 {
    expect screen.shows(tab, real_parts)
    wait(1050ms)
  }

  expect text_of(tab, ".controls :is(h2, button)") == "It's a goat.|See the replay|Next round"
  expect screen.shows(tab, real_parts) and stage_top(tab) == top
}

test "on the smallest phones, a practice's odds and clue show with the doors and the controls" {
  set_time_limit(5m)
  (width, height) = each((360, 550), (568, 320))
  screen = Screen { width, height }
  tab = open_on(screen, true)
  tab.click("Practice with Monty")
  tab.tap("Pick door 7")
  top = stage_top(tab)
  parts = "{real_parts}, .odds, .coaching"
  wait(2s)
  expect screen.shows(tab, parts) and stage_top(tab) == top
  tab.tap("Pause")
  expect text_of(tab, ".controls button") == "Resume|Next clue"
  expect screen.shows(tab, parts) and stage_top(tab) == top
}

// These are the least and the most of each layout's widths and heights, and some between.
const widths = [360, 567, 568, 640, 641, 780, 900, 901, 1920]
const heights = [320, 480, 481, 550, 639, 640, 720]

fn Screen.is_big_enough(self) -> Bool {
  (@width >= 568 and @height >= 320) or (@width >= 360 and @height >= 550)
}

fn screens_that_hide(tab: BrowserTab, parts: Str) -> List<Screen> {
  screens = widths.flat_map(width => heights.map(height => Screen { width, height }))
  screens.filter(screen => screen.is_big_enough()).filter(screen => {
    tab.resize(screen.width, screen.height)
    not screen.shows(tab, parts) or tab.overflows_horizontally(css("html"))
  })
}

// The Stranger's name and doors with two digits make the longest words.
test "in every window that's big enough, all that a round needs shows at each of its moments" {
  set_time_limit(5m)
  tab = open_on(Screen { width: 1280, height: 800 }, each(true, false))
  (button, hints) = each(("Play against", ""), ("Practice with", ", .odds, .coaching"))
  parts = "{real_parts}, header button{hints}"
  tab.click("The Stranger")
  tab.click("{button} The Stranger")
  tab.click("Pick door 10")
  wait(2s)
  expect screens_that_hide(tab, parts) == []
  tab.press("p")
  expect screens_that_hide(tab, parts) == []
  tab.press("p")
  press_on(tab, 11)
  wait(2s)
  expect text_of(tab, ".controls h2") == "The Stranger opens door 10, which you gave up…"
  expect screens_that_hide(tab, parts) == []
  wait(1100ms)
  expect text_of(tab, ".controls h2") == "It's a goat."
  expect screens_that_hide(tab, parts) == []
}

// No control is in sight in these windows, so whatever scrolled to one would show here.
test "however small the window, the page holds still from the pick through the result" {
  set_time_limit(5m)
  (width, height, button) = each(
    (320, 256, "Play against Monty"),
    (320, 256, "Practice with Monty"),
    (700, 170, "Play against Monty"),
  )
  screen = Screen { width, height }
  tab = open_on(screen, false)
  tab.click(button)
  tab.click("Pick door 7")
  top = stage_top(tab)
  always(
    () => stage_top(tab) == top,
    () => {
      wait(2s)
      expect tab.is_focused(css(".buzzer"))
      for keys in ["p", "? escape"] {
        for key in keys.words() { tab.press(key) }

        expect tab.is_focused("Resume")
        tab.press("space")
      }

      tab.press("space")
      wait_for_result(tab)
    },
  )

  expect tab.is_focused("See the replay")
  expect screen.shows(tab, ".doorway") and not screen.shows(tab, ".controls button")
}

test "a pick that's made with the doors scrolled away brings them back" {
  set_time_limit(5m)
  screen = Screen { width: 360, height: 550 }
  tab = open_on(screen, false)
  tab.click("Play against Monty")
  tab.scroll_by(css(".controls"), 0.0, 300.0)
  expect not screen.shows(tab, ".doorway")
  tab.click("Pick for me")
  wait(2s)
  expect screen.shows(tab, real_parts)
}

test "Space in the drumroll doesn't move the page, and then it opens the replay" {
  set_time_limit(5m)
  (width, height) = each((900, 600), (360, 640))
  screen = Screen { width, height }
  tab = open_on(screen, false)
  tab.click("Play against Monty")
  tab.click("Pick door 7")
  top = stage_top(tab)
  wait(2s)
  for _ in 0..3 {
    tab.press("space")
    wait(990ms)
    expect stage_top(tab) == top and not tab.is_visible("See the replay")
  }

  wait(40ms)
  expect stage_top(tab) == top and screen.shows(tab, real_parts)
  tab.press("space")
  expect tab.count(css(".booth")) == 1
}

// The page is scrolled a little, so that it could move either way.
test "from the pick until the result, Space never scrolls, wherever the focus is" {
  set_time_limit(5m)
  tab = open_on(Screen { width: 900, height: 600 }, false)
  moment = each("entrance", "walk", "pause", "last clue", "drumroll", "help", "question")
  tab.click(if moment == "question" { "Play against Monty" } else { "Practice with Monty" })
  tab.click("Pick door 7")
  tab.scroll_by(css(".theater"), 0.0, 5.0)
  match moment {
    "entrance" => {}
    "walk" => {
      wait(2s)
      tab.click(css(".notes"))
    }
    "pause" => {
      tab.press("p")
      tab.click(css(".notes"))
    }
    "last clue" => {
      tab.press("p")
      while tab.is_enabled("Next clue") { tab.click("Next clue") }
    }
    "drumroll" => {
      wait(2s)
      tab.click(css(".buzzer"))
    }
    else => {
      tab.press_in(if moment == "help" { "How to play" } else { "Back to the hosts" }, "enter")
      tab.click(css("dialog h2"))
    }
  }

  top = stage_top(tab)
  for key in ["shift+space", "space", "space", "space"] {
    tab.press(key)
    wait(300ms)
    expect stage_top(tab) == top
  }
}

test "in the drumroll and in a pause, Space still works the button that has the focus" {
  tab = start_round(7)
  wait(2s)
  tab.press(each("space", "p"))
  tab.press_in("How to play", "space")
  expect tab.is_visible("Got it")
}
