// Windows of chosen sizes, and what shows in them. Asking about those moves a test to Chromium.
import test_tabs { BrowserTab, css, open_blank_tab }

// These are windows at the edges of the layouts (layouts.css), and some common ones.
pub const windows: List<(Int, Int)> = [
  (320, 568),
  (390, 844),
  (640, 900),
  (641, 900),
  (900, 700),
  (901, 700),
  (1280, 800),
  (2560, 1440),
  (360, 550),
  (568, 550),
  (568, 320),
  (667, 375),
  (844, 390),
  (1280, 480),
]

// All that a real round needs to show at once.
pub const real_parts = ".doorway, .host, .notes, .controls :is(h2, p, button)"

pub data Screen { width: Int, height: Int }

pub fn open_on(screen: Screen, is_touch: Bool) -> BrowserTab {
  tab = open_blank_tab()
  if is_touch { tab.add_touch_screen() }
  tab.resize(screen.width, screen.height)
  tab.visit("/")
  tab.click("Turn sound off")
  tab.set_frame_rate(10)
  tab
}

// Whether all of everything that matches is in the window.
pub fn Screen.shows(self, tab: BrowserTab, selector: Str) -> Bool {
  tab.bounding_boxes(css(selector)).all(
    box => 0.0 <= box.x <= F64(@width) - box.width and 0.0 <= box.y <= F64(@height) - box.height
  )
}

pub fn fits_across(tab: BrowserTab) -> Bool { not tab.overflows_horizontally(css("html")) }

pub fn stage_top(tab: BrowserTab) -> F64 { tab.bounding_box(css(".theater")).y }
