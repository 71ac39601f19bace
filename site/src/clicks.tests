import test_tabs { BrowserTab, css, wait }
import ./helpers { doors_with, start_round, text_of }
import ./helpers/pointers { Place, Pointer, middle_of }

with test_tabs

// The big button will be under this part of Resume.
fn top_of_resume(tab: BrowserTab) -> Place {
  Place { ..middle_of(tab, "Resume"), y: tab.bounding_box("Resume").y + 8.0 }
}

fn round_for(pointer: Pointer) -> BrowserTab {
  tab = start_round(7)
  tab.resize(if pointer == :finger { 390 } else { 1280 }, 800)
  tab.set_frame_rate(50)
  tab
}

test "a press soon after Resume takes the door that was lit as it came down" {
  set_time_limit(120s)
  pointer = each(Pointer.all)
  tab = round_for(pointer)
  wait(1420ms)
  tab.press("p")
  resume = top_of_resume(tab)
  pointer.click(tab, resume)
  wait(400ms)
  expect text_of(tab, ".buzzer") == "Switch to door 1"
  pointer.go_down(tab, Place { ..resume, x: resume.x + 120.0 })
  wait(100ms)
  pointer.come_up(tab)
  expect text_of(tab, ".controls h2") == "You switch to door 1…"
}

// What the pointer can click just before a press, other than Resume in the same place.
type Earlier = resume | door | dark_button

// Monty opens a goat at 1.96 s, so a press that's held across that could lose on the prize too.
test "whatever was clicked before, a press takes the door and the prize that it came down on" {
  set_time_limit(5m)
  (pointer, earlier) = (each(Pointer.all), each(Earlier.all))
  (gap, hold) = each((60ms, 600ms), (440ms, 200ms))
  tab = round_for(pointer)
  wait(if earlier == :dark_button { 1380ms } else { 1420ms })
  var place = middle_of(tab, css(".buzzer"))
  match earlier {
    :resume => {
      tab.press("p")
      place = top_of_resume(tab)
      pointer.click(tab, place)
      place.x -= if pointer == :finger { 35.0 } else { 12.0 }
    }
    :door => pointer.click(tab, middle_of(tab, css(".doorway.lit")))
    :dark_button => pointer.click(tab, place)
  }

  wait(gap)
  expect doors_with(tab, "lit") == [1] and text_of(tab, ".prize") == "$12,000"
  pointer.go_down(tab, place)
  wait(hold)
  pointer.come_up(tab)
  expect doors_with(tab, "held") == [1] and text_of(tab, ".prize") == "$12,000"
}

test "a press that comes down before any door is lit takes none" {
  set_time_limit(120s)
  pointer = each(Pointer.all)
  tab = round_for(pointer)
  wait(1300ms)
  pointer.go_down(tab, middle_of(tab, css(".buzzer")))
  wait(200ms)
  pointer.come_up(tab)
  expect text_of(tab, ".buzzer") == "Switch to door 1"
}

test "the second half of a double click on Resume does nothing, even if it slips or is held" {
  set_time_limit(5m)
  (pointer, slip) = each((Pointer.mouse, 3.0), (Pointer.finger, 25.0))
  (gap, hold) = each((100ms, 40ms), (400ms, 300ms))
  tab = round_for(pointer)
  wait(1420ms)
  tab.press("p")
  resume = top_of_resume(tab)
  pointer.click(tab, resume)
  wait(gap)
  pointer.go_down(tab, Place { ..resume, x: resume.x + slip })
  wait(hold)
  pointer.come_up(tab)
  expect doors_with(tab, "held") == [7] and tab.count(css(".buzzer")) == 1

  // Half a second after Resume, the same place is the big button again.
  wait(400ms)
  lit = doors_with(tab, "lit")
  pointer.go_down(tab, resume)
  expect doors_with(tab, "held") == lit and lit != [7]
}

test "a key that's held on the big button takes the door that it came down on" {
  keys = each("enter", "space", "shift space").words().list()
  tab = start_round(7)
  wait(1500ms)
  for key in keys { tab.key_down(key) }

  wait(1s)
  for key in keys.reversed() { tab.key_up(key) }

  expect doors_with(tab, "held") == [1]
}
