import test_tabs { css, wait }
import ./helpers { doors_with, open_game, open_replay, start_practice, start_round }
import ./helpers/screens { fits_across }

with test_tabs

test "once Next clue is disabled, pressing it once more doesn't resume, but P still does" {
  set_time_limit(5m)
  tab = start_practice(:lou)
  expect fits_across(tab)
  tab.click("Pick door 7")
  tab.click("Pause")
  while tab.is_enabled("Next clue") { tab.click("Next clue") }

  tab.press("space")
  expect tab.is_visible("Paused")
  tab.press("p")
  expect tab.is_visible("Last call! You keep door 7 in 6…")
}

test "each door's button lies over that door" {
  set_time_limit(120s)
  tab = open_game()
  tab.click("Play against Monty")
  for door in [1, 6, 12] {
    button = tab.bounding_box("Pick door {door}")
    number = tab.bounding_box(css(".door-number", text: "{door}"))
    expect button.x < number.x and number.x + number.width < button.x + button.width
    expect button.y < number.y < button.y + button.height
  }
}

test "the show waits for someone who goes to another tab" {
  tab = start_round(7)
  wait(2s)
  lit = doors_with(tab, "lit")
  tab.hide()
  wait(30s)
  tab.show()
  wait(1s)
  expect tab.is_visible("Paused") and doors_with(tab, "lit") == lit
}

test "for someone who asks for less motion, the replay opens at its end" {
  set_time_limit(120s)
  tab = start_round(7)
  tab.set_reduced_motion(true)
  wait(2s)
  open_replay(tab)
  expect tab.is_visible("Play") and doors_with(tab, "winner").size == 1
}

test "pressing things at random never breaks the page" {
  set_time_limit(5m)
  tab = start_round(7)
  wait(2s)
  if each(true, false) { open_replay(tab) }
  tab.run_random_steps(40)
  expect tab.is_visible("The Host Hesitates")
}
