// A mouse or a finger that goes to a place in the window, and finds whatever is there by then.
import test_tabs { BrowserTab, css, wait }

pub data Place { x: F64, y: F64 }

pub fn middle_of(tab: BrowserTab, target: Str) -> Place {
  box = tab.bounding_box(target)
  Place { x: box.x + box.width / 2.0, y: box.y + box.height / 2.0 }
}

pub type Pointer = mouse | finger

pub fn Pointer.go_down(self, tab: BrowserTab, place: Place) {
  // A tab's steps measure from an element, and nothing else may lie over it.
  surface = css(if tab.count(css("dialog")) > 0 { "dialog" } else { "html" })
  corner = tab.bounding_box(surface)
  (x, y) = (place.x - corner.x, place.y - corner.y)
  if self == :finger { return tab.finger_down(surface, x, y) }
  tab.point_at(surface, x, y)
  tab.pointer_down()
}

pub fn Pointer.come_up(self, tab: BrowserTab) {
  if self == :finger { tab.finger_up() } else { tab.pointer_up() }
}

pub fn Pointer.click(self, tab: BrowserTab, place: Place) {
  @go_down(tab, place)
  @come_up(tab)
}

// Double-clicks or double-taps a button, and waits until another click would be a new one.
pub fn Pointer.click_twice(self, tab: BrowserTab, label: Str) {
  if self == :mouse {
    tab.double_click(label)
  } else {
    // This scrolls the button into the window.
    tab.hover(label)
    place = middle_of(tab, label)
    for _ in 0..2 {
      @click(tab, place)
      wait(100ms)
    }
  }

  wait(500ms)
}
