// What pauses the show, and what sets it going again.
import test_tabs { css, wait }
import ./helpers { doors_with, is_moving, open_game, start_round }

with test_tabs

test "pausing stops the show, and Space then resumes it without spending the switch" {
  tab = start_round(7)
  wait(2s)
  expect is_moving(tab)
  tab.press("p")
  expect tab.is_visible("Paused") and not is_moving(tab)
  tab.press("space")
  expect is_moving(tab) and tab.count(css(".buzzer")) == 1
}

test "a pause between rounds doesn't hold up the next one" {
  tab = open_game()
  tab.click("Play against Monty")
  tab.press("p")
  tab.click("Pick door 7")
  wait(2s)
  expect is_moving(tab)
}

test "the help pauses the show, and takes no presses for it" {
  tab = start_round(7)
  wait(2s)
  tab.click("How to play")
  expect not is_moving(tab)
  tab.press("space")
  expect not tab.is_visible("Got it") and doors_with(tab, "held") == [7]
  tab.click("Resume")
  expect is_moving(tab)
}

test "no key sets the show going behind the help or the question about leaving" {
  tab = start_round(7)
  wait(2s)
  tab.click(each("How to play", "Back to the hosts"))
  tab.press("p")
  expect tab.count(css("dialog")) == 1 and not is_moving(tab)
}

test "the show waits for someone who goes to another tab" {
  tab = start_round(7)
  wait(2s)
  lit = doors_with(tab, "lit")
  tab.hide()
  wait(30s)
  tab.show()
  wait(1s)
  expect tab.is_visible("Paused") and doors_with(tab, "lit") == lit
}
