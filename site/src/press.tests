// What counts as a press, by mouse, finger or key, and what a double click does.
import test_tabs { BrowserTab, css, wait }
import ./helpers {
  doors_with, is_moving, onward_label, open_game, press_on, start_round, text_of, wait_for_result,
  wait_until,
}
import ./helpers/pointers { Place, Pointer, middle_of }
import ./helpers/screens { Screen, fits_across, open_on, real_parts, stage_top }

with test_tabs

test "the button names the lit door, and a press takes it" {
  tab = start_round(7)
  expect doors_with(tab, "held") == [7]
  wait_until(() => doors_with(tab, "lit") == [3])
  tab.click("Switch to door 3")
  expect tab.is_visible("You switch to door 3…") and doors_with(tab, "held") == [3]

  // Nothing gives the answer away during the drumroll.
  expect doors_with(tab, "winner") == [] and not doors_with(tab, "open").has(3)
  wait_for_result(tab)
  expect doors_with(tab, "open").has(3) and tab.count(css(".winner .trophy")) == 1
}

test "a press on your own door stays with it" {
  tab = start_round(4)
  wait_until(() => doors_with(tab, "lit") == [4])
  tab.click("Stay with door 4")
  expect tab.is_visible("You stay with door 4…")
}

test "the switch happens as the finger comes down, however long it's held" {
  tab = start_round(7)
  wait_until(() => doors_with(tab, "lit") == [3])
  tab.point_at(css(".buzzer"), 20.0, 20.0)
  tab.pointer_down()
  wait(1s)
  tab.pointer_up()
  expect doors_with(tab, "held") == [3]
}

test "pressing too early or twice doesn't spend or change the switch" {
  tab = start_round(7)
  tab.press("space")
  expect tab.is_disabled("Here he comes…") and doors_with(tab, "lit") == []

  press_on(tab, 3)
  wait(600ms)
  tab.press("space")
  expect tab.is_visible("You switch to door 3…")
}

// The big button will be under this part of Resume.
fn top_of_resume(tab: BrowserTab) -> Place {
  Place { ..middle_of(tab, "Resume"), y: tab.bounding_box("Resume").y + 8.0 }
}

fn round_for(pointer: Pointer) -> BrowserTab {
  tab = start_round(7)
  tab.resize(if pointer == :finger { 390 } else { 1280 }, 800)
  tab.set_frame_rate(50)
  tab
}

test "a press soon after Resume takes the door that was lit as it came down" {
  set_time_limit(120s)
  pointer = each(Pointer.all)
  tab = round_for(pointer)
  wait(1420ms)
  tab.press("p")
  resume = top_of_resume(tab)
  pointer.click(tab, resume)
  wait(400ms)
  expect text_of(tab, ".buzzer") == "Switch to door 1"
  pointer.go_down(tab, Place { ..resume, x: resume.x + 120.0 })
  wait(100ms)
  pointer.come_up(tab)
  expect text_of(tab, ".controls h2") == "You switch to door 1…"
}

// What the pointer can click just before a press, other than Resume in the same place.
type Earlier = resume | door | dark_button

// Monty opens a goat at 1.96 s, so a press that's held across that could lose on the prize too.
test "whatever was clicked before, a press takes the door and the prize that it came down on" {
  set_time_limit(5m)
  (pointer, earlier) = (each(Pointer.all), each(Earlier.all))
  (gap, hold) = each((60ms, 600ms), (440ms, 200ms))
  tab = round_for(pointer)
  wait(if earlier == :dark_button { 1380ms } else { 1420ms })
  var place = middle_of(tab, css(".buzzer"))
  match earlier {
    :resume => {
      tab.press("p")
      place = top_of_resume(tab)
      pointer.click(tab, place)
      place.x -= if pointer == :finger { 35.0 } else { 12.0 }
    }
    :door => pointer.click(tab, middle_of(tab, css(".doorway.lit")))
    :dark_button => pointer.click(tab, place)
  }

  wait(gap)
  expect doors_with(tab, "lit") == [1] and text_of(tab, ".prize") == "$12,000"
  pointer.go_down(tab, place)
  wait(hold)
  pointer.come_up(tab)
  expect doors_with(tab, "held") == [1] and text_of(tab, ".prize") == "$12,000"
}

test "a press that comes down before any door is lit takes none" {
  set_time_limit(120s)
  pointer = each(Pointer.all)
  tab = round_for(pointer)
  wait(1300ms)
  pointer.go_down(tab, middle_of(tab, css(".buzzer")))
  wait(200ms)
  pointer.come_up(tab)
  expect text_of(tab, ".buzzer") == "Switch to door 1"
}

test "the second half of a double click on Resume does nothing, even if it slips or is held" {
  set_time_limit(5m)
  (pointer, slip) = each((Pointer.mouse, 3.0), (Pointer.finger, 25.0))
  (gap, hold) = each((100ms, 40ms), (400ms, 300ms))
  tab = round_for(pointer)
  wait(1420ms)
  tab.press("p")
  resume = top_of_resume(tab)
  pointer.click(tab, resume)
  wait(gap)
  pointer.go_down(tab, Place { ..resume, x: resume.x + slip })
  wait(hold)
  pointer.come_up(tab)
  expect doors_with(tab, "held") == [7] and tab.count(css(".buzzer")) == 1

  // Half a second after Resume, the same place is the big button again.
  wait(400ms)
  lit = doors_with(tab, "lit")
  pointer.go_down(tab, resume)
  expect doors_with(tab, "held") == lit and lit != [7]
}

test "a double click on Resume doesn't spend the switch" {
  set_time_limit(120s)
  tab = start_round(7)
  wait(2s)
  tab.click("Pause")
  tab.point_at("Resume", 20.0, 20.0)
  tab.double_click("Resume")
  expect doors_with(tab, "held") == [7] and is_moving(tab)
}

// The buttons that lead to a paused show.
const interruptions: List<List<Text>> = [
  ["Pause"],
  ["How to play", "Got it"],
  ["Back to the hosts", "Keep playing"],
]

// Whether the replay is playing by itself, and began at the beginning.
fn plays_from_the_start(tab: BrowserTab) -> Bool {
  tab.is_visible("Stop") and (tab.value("Time").to_int() else panic("no time")) < 2000
}

test "from the lobby to the next match, pressing a button twice does only what that button says" {
  set_time_limit(5m)
  (width, height, pointer) =
    each((1280, 800, Pointer.mouse), (360, 640, Pointer.finger), (844, 390, Pointer.finger))
  tab = open_game()
  tab.resize(width, height)

  // Asking about the layout moves the test to Chromium, which knows what's under the pointer.
  expect fits_across(tab)
  pointer.click_twice(tab, "Play against Monty")
  for number in 1..=5 {
    expect text_of(tab, ".round-number") == "Round {number} of 5" and tab.is_visible("Pick a door")
    pointer.click_twice(tab, if number == 1 { "Pick for me" } else { "Pick door 7" })
    wait(2s)
    if number == 1 {
      for labels in interruptions {
        for label in labels { pointer.click_twice(tab, label) }

        pointer.click_twice(tab, "Resume")
        expect tab.count(css(".buzzer")) == 1
      }
    }

    expect tab.count(css(".buzzer")) == 1
    tab.press("space")
    wait_for_result(tab)
    if number % 2 == 0 {
      pointer.click_twice(tab, "See the replay")
      expect plays_from_the_start(tab)
    }

    if number == 5 {
      for label in ["Back to the hosts", "Stay"] { pointer.click_twice(tab, label) }
    }

    pointer.click_twice(tab, onward_label(tab))
  }

  pointer.click_twice(tab, "Replay round 1")
  expect plays_from_the_start(tab)
  pointer.click_twice(tab, "Final score")
  pointer.click_twice(tab, "Play again")
  expect text_of(tab, ".round-number") == "Round 1 of 5" and tab.is_visible("Pick a door")
}

test "a key that's held on the big button takes the door that it came down on" {
  keys = each("enter", "space", "shift space").words().list()
  tab = start_round(7)
  wait(1500ms)
  for key in keys { tab.key_down(key) }

  wait(1s)
  for key in keys.reversed() { tab.key_up(key) }

  expect doors_with(tab, "held") == [1]
}

test "a right click on the big button is no press, and nor is Alt+Space" {
  set_time_limit(120s)
  tab = start_round(7)
  wait(2s)
  if each(true, false) { tab.right_click(css(".buzzer")) } else { tab.press("alt+space") }
  expect doors_with(tab, "held") == [7] and tab.count(css(".buzzer")) == 1 and is_moving(tab)
}

test "while the host walks, Space alone is the press wherever the focus is" {
  tab = start_round(7)
  wait(2s)
  if each(true, false) { tab.focus("How to play") } else { tab.click(css(".notes")) }
  tab.press("space")
  expect tab.is_visible("You switch to door 3…") and not tab.is_visible("Got it")
}

test "holding Enter down after picking doesn't spend the switch" {
  tab = open_game()
  tab.click("Play against Monty")
  tab.key_down("enter")
  wait(2s)
  tab.key_repeat("enter")
  expect tab.count(css(".buzzer")) == 1 and tab.is_focused(css(".buzzer"))
}

test "Space in the drumroll doesn't move the page, and then it opens the replay" {
  set_time_limit(5m)
  (width, height) = each((900, 600), (360, 640))
  screen = Screen { width, height }
  tab = open_on(screen, false)
  tab.click("Play against Monty")
  tab.click("Pick door 7")
  top = stage_top(tab)
  wait(2s)
  for _ in 0..3 {
    tab.press("space")
    wait(990ms)
    expect stage_top(tab) == top and not tab.is_visible("See the replay")
  }

  wait(40ms)
  expect stage_top(tab) == top and screen.shows(tab, real_parts)
  tab.press("space")
  expect tab.count(css(".booth")) == 1
}

// The page is scrolled a little, so that it could move either way.
test "from the pick until the result, Space never scrolls, wherever the focus is" {
  set_time_limit(5m)
  tab = open_on(Screen { width: 900, height: 600 }, false)
  moment = each("entrance", "walk", "pause", "last clue", "drumroll", "help", "question")
  tab.click(if moment == "question" { "Play against Monty" } else { "Practice with Monty" })
  tab.click("Pick door 7")
  tab.scroll_by(css(".theater"), 0.0, 5.0)
  match moment {
    "entrance" => {}
    "walk" => {
      wait(2s)
      tab.click(css(".notes"))
    }
    "pause" => {
      tab.press("p")
      tab.click(css(".notes"))
    }
    "last clue" => {
      tab.press("p")
      while tab.is_enabled("Next clue") { tab.click("Next clue") }
    }
    "drumroll" => {
      wait(2s)
      tab.click(css(".buzzer"))
    }
    else => {
      tab.press_in(if moment == "help" { "How to play" } else { "Back to the hosts" }, "enter")
      tab.click(css("dialog h2"))
    }
  }

  top = stage_top(tab)
  for key in ["shift+space", "space", "space", "space"] {
    tab.press(key)
    wait(300ms)
    expect stage_top(tab) == top
  }
}

test "in the drumroll and in a pause, Space still works the button that has the focus" {
  tab = start_round(7)
  wait(2s)
  tab.press(each("space", "p"))
  tab.press_in("How to play", "space")
  expect tab.is_visible("Got it")
}
