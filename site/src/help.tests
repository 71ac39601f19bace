import test_tabs { css, open_tab }
import ./helpers { open_game }

with test_tabs

test "the help explains practice, and lists its key" {
  tab = open_tab("/")
  tab.click("How to play")
  expect tab.has_text(css("dialog"), "Practice is a match with the odds showing as you play")
  expect tab.is_visible("Next clue, in a paused practice")
}

test "the help lists Space with the shortcuts" {
  tab = open_game()
  tab.click("How to play")
  expect tab.texts(css("dialog dt")) == [
    "Switch to the lit door",
    "Pause or resume",
    "Next clue, in a paused practice",
    "Sound on or off",
    "How to play",
  ]
}

test "the help tells of the door that was given up" {
  tab = open_game()
  tab.click("How to play")
  expect tab.has_text(
    css("dialog"),
    "opens the door that you gave up, unless the prize is behind it",
  )
}
