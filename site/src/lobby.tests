import test_tabs { css, open_tab, wait }
import ./rules/doors

with test_tabs

test "the first screen shows a round in progress, with goats but no prize" {
  tab = open_tab("/")
  tab.set_frame_rate(10)
  expect tab.texts(css(".door-number")) == doors.all_doors.map(door => "{door}")
  wait(15s)
  expect tab.count(css(".goat")) == tab.count(css(".doorway.open")) > 0
  expect tab.count(css(".lit")) == 1 and tab.count(css(".trophy")) == 0
}

test "choosing a host puts him on the stage, and lists his habits" {
  tab = open_tab("/")
  tab.click("Lazy Lou")
  expect tab.count(css(".host.as-lou")) == 1
  expect tab.texts(css(".dossier strong"))
    == ["Slows near the prize", "Prefers the closest goat", "Glances toward the prize"]

  tab.click("The Stranger")
  expect tab.is_visible("His pauses mean something")
}

test "Lou's and Percy's choices of goat promise no more than they do" {
  tab = open_tab("/")
  tab.click("Lazy Lou")
  expect tab.texts(css(".dossier li:nth-child(2) div > *"))
    == ["Prefers the closest goat", "Opens about two goats in three, so watch what he skips."]

  tab.click("Sir Percy Prudent")
  expect tab.texts(css(".dossier li:nth-child(2) div > *"))
    == ["Keeps clear of the prize", "Less likely to open a goat within two doors of it."]
}

test "the help explains practice, and lists its key" {
  tab = open_tab("/")
  tab.click("How to play")
  expect tab.has_text(css("dialog"), "Practice is a match with the odds showing as you play")
  expect tab.is_visible("Next clue, in a paused practice")
}
