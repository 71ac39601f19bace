import test_tabs { BrowserTab, css, wait }
import ./helpers { doors_with, start_round, text_of }

with test_tabs

// Places are in the window, so that a pointer finds whatever is there by then.
data Place { x: F64, y: F64 }

type Pointer = mouse | finger

fn Pointer.go_down(self, tab: BrowserTab, place: Place) {
  page = tab.bounding_box(css("html"))
  (x, y) = (place.x - page.x, place.y - page.y)
  if self == :finger { return tab.finger_down(css("html"), x, y) }
  tab.point_at(css("html"), x, y)
  tab.pointer_down()
}

fn Pointer.come_up(self, tab: BrowserTab) {
  if self == :finger { tab.finger_up() } else { tab.pointer_up() }
}

fn Pointer.click(self, tab: BrowserTab, place: Place) {
  @go_down(tab, place)
  @come_up(tab)
}

fn middle_of(tab: BrowserTab, target: Str) -> Place {
  box = tab.bounding_box(target)
  Place { x: box.x + box.width / 2.0, y: box.y + box.height / 2.0 }
}

// The big button will be under this part of Resume.
fn top_of_resume(tab: BrowserTab) -> Place {
  Place { ..middle_of(tab, "Resume"), y: tab.bounding_box("Resume").y + 8.0 }
}

fn round_for(pointer: Pointer) -> BrowserTab {
  tab = start_round(7)
  tab.resize(if pointer == :finger { 390 } else { 1280 }, 800)
  tab.set_frame_rate(50)
  tab
}

test "a press soon after Resume takes the door that was lit as it came down" {
  set_time_limit(120s)
  pointer = each(Pointer.all)
  tab = round_for(pointer)
  wait(1420ms)
  tab.press("p")
  resume = top_of_resume(tab)
  pointer.click(tab, resume)
  wait(400ms)
  expect text_of(tab, ".buzzer") == "Switch to door 1"
  pointer.go_down(tab, Place { ..resume, x: resume.x + 120.0 })
  wait(100ms)
  pointer.come_up(tab)
  expect text_of(tab, ".controls h2") == "You switch to door 1…"
}
