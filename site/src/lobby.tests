import test_tabs { css, open_blank_tab, open_tab, wait }
import ./helpers { doors_with, stage_picture }
import ./rules/doors

with test_tabs

test "the first screen shows a round in progress, with goats but no prize" {
  tab = open_tab("/")
  tab.set_frame_rate(10)
  expect tab.texts(css(".door-number")) == doors.all_doors.map(door => "{door}")
  wait(15s)
  expect tab.count(css(".goat")) == tab.count(css(".doorway.open")) > 0
  expect tab.count(css(".lit")) == 1 and tab.count(css(".trophy")) == 0
}

test "Lou's and Percy's choices of goat promise no more than they do" {
  tab = open_tab("/")
  tab.click("Lazy Lou")
  expect tab.texts(css(".dossier li:nth-child(2) div > *"))
    == ["Prefers the closest goat", "Opens about two goats in three, so watch what he skips."]

  tab.click("Sir Percy Prudent")
  expect tab.texts(css(".dossier li:nth-child(2) div > *"))
    == ["Keeps clear of the prize", "Less likely to open a goat within two doors of it."]
}

test "for someone who asks for less motion, the lobby's round stands still partway through" {
  set_time_limit(120s)
  tab = open_blank_tab()
  tab.set_reduced_motion(true)
  tab.visit("/")
  tab.set_frame_rate(10)
  before = stage_picture(tab)
  expect doors_with(tab, "lit").size == 1 and doors_with(tab, "open") != []
  wait(10s)
  expect stage_picture(tab) == before
}
