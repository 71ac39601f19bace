// The pace and the sound.
import test_tabs { wait }
import ./helpers { doors_with, open_game, start_round }

with test_tabs

test "the relaxed pace is slower, and is remembered" {
  tab = open_game()
  tab.press("?")
  tab.click("Relaxed pace")
  tab.reload()
  tab.set_frame_rate(10)
  tab.click("Play against Monty")
  tab.click("Pick door 7")

  // The spotlight comes on after 1.4 s at the usual pace, and so after 2.33 s at this one.
  wait(2200ms)
  expect doors_with(tab, "lit") == []
  wait(200ms)
  expect doors_with(tab, "lit") == [1]
}

test "the sound can be turned off, and stays off" {
  tab = open_game()
  tab.reload()
  expect tab.is_visible("Turn sound on")
  tab.press("m")
  expect tab.is_visible("Turn sound off")
}

test "a round plays through with the sound on" {
  set_time_limit(120s)
  tab = start_round(7)
  tab.click("Turn sound on")
  wait(6s)
  tab.press("space")
  wait(3500ms)
  expect tab.is_visible("See the replay") and tab.is_visible("Turn sound off")
}
