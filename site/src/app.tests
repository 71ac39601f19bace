import test_tabs { BrowserTab, css, wait }
import ./helpers {
  doors_with, onward_label, open_game, open_replay, start_practice, start_round, text_of,
  wait_for_result,
}
import ./helpers/pointers { Pointer }
import ./helpers/screens { Screen, fits_across, stage_top, windows }

with test_tabs

test "the stage and the button fit a phone together, upright or on its side" {
  set_time_limit(120s)
  (width, height) = each((360, 640), (844, 390))
  tab = open_game()
  tab.resize(width, height)
  expect fits_across(tab)
  tab.click("Play against Monty")
  tab.click("Pick door 12")
  wait(2s)
  expect [".theater", ".buzzer"].all(part => Screen { width, height }.shows(tab, part))
  expect fits_across(tab)

  open_replay(tab)
  expect fits_across(tab)
  tab.click("Next round")
  expect stage_top(tab) >= 0.0
}

// Whether the clue and the price are inside their panel, and clear of each other.
fn holds_its_words(tab: BrowserTab) -> Bool {
  panel = tab.bounding_box(css(".coaching"))
  lines = tab.bounding_boxes(css(".commentary *, .price"))
  every i, line in lines {
    panel.y <= line.y
      and line.y + line.height <= panel.y + panel.height
      and not lines[..i].any(earlier => earlier.overlaps(line))
  }
}

test "all through a practice round, the stage, odds, clue and a steady button show together" {
  set_time_limit(5m)
  (width, height) = each((360, 640), (844, 390), (1280, 720))
  screen = Screen { width, height }
  tab = start_practice(:stranger)
  tab.resize(width, height)
  tab.click("Pick door 7")
  parts = ".theater, .odds, .coaching, .controls button"
  buzzer = tab.bounding_box(css(".buzzer"))
  tab.press("p")
  buttons = tab.bounding_boxes(css(".controls button"))
  while tab.is_enabled("Next clue") {
    tab.press("n")
    expect tab.bounding_boxes(css(".controls button")) == buttons
    expect screen.shows(tab, parts) and holds_its_words(tab) and fits_across(tab)
    tab.press("p")
    expect tab.bounding_box(css(".buzzer")) == buzzer and screen.shows(tab, parts)
    tab.press("p")
  }
}

test "in a window of any size, a clue with a reason fits the room that's kept for it" {
  set_time_limit(5m)
  tab = start_practice(:stranger)
  tab.click("Pick door 7")
  tab.press("p")
  while not text_of(tab, ".reason").contains("door 12") { tab.click("Next clue") }

  for (width, height) in windows {
    tab.resize(width, height)
    expect holds_its_words(tab) and fits_across(tab)
  }

  tab.press("p")
  open_replay(tab)
  end = tab.attribute("Time", "max") else panic("the slider has no end")
  for (width, height) in windows {
    tab.resize(width, height)
    tab.type("Time", "0")
    room = tab.bounding_box(css(".clue")).height
    tab.type("Time", end)
    expect tab.count(css(".reason")) == 1 and tab.bounding_box(css(".clue")).height == room
  }
}

test "once Next clue is disabled, pressing it once more doesn't resume, but P still does" {
  set_time_limit(5m)
  tab = start_practice(:lou)
  expect fits_across(tab)
  tab.click("Pick door 7")
  tab.click("Pause")
  while tab.is_enabled("Next clue") { tab.click("Next clue") }

  tab.press("space")
  expect tab.is_visible("Paused")
  tab.press("p")
  expect tab.is_visible("Last call! You keep door 7 in 6…")
}

test "each door's button lies over that door" {
  set_time_limit(120s)
  tab = open_game()
  tab.click("Play against Monty")
  for door in [1, 6, 12] {
    button = tab.bounding_box("Pick door {door}")
    number = tab.bounding_box(css(".door-number", text: "{door}"))
    expect button.x < number.x and number.x + number.width < button.x + button.width
    expect button.y < number.y < button.y + button.height
  }
}

test "the show waits for someone who goes to another tab" {
  tab = start_round(7)
  wait(2s)
  lit = doors_with(tab, "lit")
  tab.hide()
  wait(30s)
  tab.show()
  wait(1s)
  expect tab.is_visible("Paused") and doors_with(tab, "lit") == lit
}

test "for someone who asks for less motion, the replay opens at its end" {
  set_time_limit(120s)
  tab = start_round(7)
  tab.set_reduced_motion(true)
  wait(2s)
  open_replay(tab)
  expect tab.is_visible("Play") and doors_with(tab, "winner").size == 1
}

test "pressing things at random never breaks the page" {
  set_time_limit(5m)
  tab = start_round(7)
  wait(2s)
  if each(true, false) { open_replay(tab) }
  tab.run_random_steps(40)
  expect tab.is_visible("The Host Hesitates")
}

// The buttons that lead to a paused show.
const interruptions: List<List<Text>> = [
  ["Pause"],
  ["How to play", "Got it"],
  ["Back to the hosts", "Keep playing"],
]

// Whether the replay is playing by itself, and began at the beginning.
fn plays_from_the_start(tab: BrowserTab) -> Bool {
  tab.is_visible("Stop") and (tab.value("Time").to_int() else panic("no time")) < 2000
}

test "from the lobby to the next match, pressing a button twice does only what that button says" {
  set_time_limit(5m)
  (width, height, pointer) =
    each((1280, 800, Pointer.mouse), (360, 640, Pointer.finger), (844, 390, Pointer.finger))
  tab = open_game()
  tab.resize(width, height)

  // Asking about the layout moves the test to Chromium, which knows what's under the pointer.
  expect fits_across(tab)
  pointer.click_twice(tab, "Play against Monty")
  for number in 1..=5 {
    expect text_of(tab, ".round-number") == "Round {number} of 5" and tab.is_visible("Pick a door")
    pointer.click_twice(tab, if number == 1 { "Pick for me" } else { "Pick door 7" })
    wait(2s)
    if number == 1 {
      for labels in interruptions {
        for label in labels { pointer.click_twice(tab, label) }

        pointer.click_twice(tab, "Resume")
        expect tab.count(css(".buzzer")) == 1
      }
    }

    expect tab.count(css(".buzzer")) == 1
    tab.press("space")
    wait_for_result(tab)
    if number % 2 == 0 {
      pointer.click_twice(tab, "See the replay")
      expect plays_from_the_start(tab)
    }

    if number == 5 {
      for label in ["Back to the hosts", "Stay"] { pointer.click_twice(tab, label) }
    }

    pointer.click_twice(tab, onward_label(tab))
  }

  pointer.click_twice(tab, "Replay round 1")
  expect plays_from_the_start(tab)
  pointer.click_twice(tab, "Final score")
  pointer.click_twice(tab, "Play again")
  expect text_of(tab, ".round-number") == "Round 1 of 5" and tab.is_visible("Pick a door")
}
