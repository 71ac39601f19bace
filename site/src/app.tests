import test_tabs { BrowserTab, css, wait }
import ./helpers { doors_with, open_game, open_replay, start_round }

with test_tabs

fn fits_across(tab: BrowserTab) -> Bool { not tab.overflows_horizontally(css("html")) }

test "the stage and the button fit a phone together, upright or on its side" {
  set_time_limit(120s)
  (width, height) = each((360, 640), (844, 390))
  tab = open_game()
  tab.resize(width, height)
  expect fits_across(tab)
  tab.click("Play against Monty")
  tab.click("Pick door 12")
  wait(2s)
  button = tab.bounding_box(css(".buzzer"))
  expect tab.bounding_box(css(".theater")).y >= 0.0 and button.y + button.height <= F64(height)
  expect fits_across(tab)

  open_replay(tab)
  expect fits_across(tab)
  tab.click("Next round")
  expect tab.bounding_box(css(".theater")).y >= 0.0
}

test "each door's button lies over that door" {
  set_time_limit(120s)
  tab = open_game()
  tab.click("Play against Monty")
  for door in [1, 6, 12] {
    button = tab.bounding_box("Pick door {door}")
    number = tab.bounding_box(css(".door-number", text: "{door}"))
    expect button.x < number.x and number.x + number.width < button.x + button.width
    expect button.y < number.y < button.y + button.height
  }
}

test "the show waits for someone who goes to another tab" {
  tab = start_round(7)
  wait(2s)
  lit = doors_with(tab, "lit")
  tab.hide()
  wait(30s)
  tab.show()
  wait(1s)
  expect tab.is_visible("Paused") and doors_with(tab, "lit") == lit
}

test "for someone who asks for less motion, the replay opens at its end" {
  set_time_limit(120s)
  tab = start_round(7)
  tab.set_reduced_motion(true)
  wait(2s)
  open_replay(tab)
  expect tab.is_visible("Play") and doors_with(tab, "winner").size == 1
}

test "pressing things at random never breaks the page" {
  set_time_limit(5m)
  tab = start_round(7)
  wait(2s)
  if each(true, false) { open_replay(tab) }
  tab.run_random_steps(40)
  expect tab.is_visible("The Host Hesitates")
}
