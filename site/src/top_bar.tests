import test_tabs { BrowserTab, css, wait }
import ./helpers { doors_with, open_game, start_round, switch_to, text_of, wait_until }

with test_tabs

fn is_moving(tab: BrowserTab) -> Bool {
  lit = doors_with(tab, "lit")
  wait(1s)
  doors_with(tab, "lit") != lit
}

test "pausing stops the show, and Space then resumes it without spending the switch" {
  tab = start_round(7)
  wait(2s)
  expect is_moving(tab)
  tab.press("p")
  expect tab.is_visible("Paused") and not is_moving(tab)
  tab.press("space")
  expect is_moving(tab) and tab.count(css(".buzzer")) == 1
}

test "a double click on Resume doesn't spend the switch" {
  set_time_limit(120s)
  tab = start_round(7)
  wait(2s)
  tab.click("Pause")
  tab.point_at("Resume", 20.0, 20.0)
  tab.double_click("Resume")
  expect doors_with(tab, "held") == [7] and is_moving(tab)
}

test "a pause between rounds doesn't hold up the next one" {
  tab = open_game()
  tab.click("Play against Monty")
  tab.press("p")
  tab.click("Pick door 7")
  wait(2s)
  expect is_moving(tab)
}

test "the help pauses the show, and takes no presses for it" {
  tab = start_round(7)
  wait(2s)
  tab.click("How to play")
  expect not is_moving(tab)
  tab.press("space")
  expect not tab.is_visible("Got it") and doors_with(tab, "held") == [7]
  tab.click("Resume")
  expect is_moving(tab)
}

test "the relaxed pace is slower, and is remembered" {
  tab = open_game()
  tab.press("?")
  tab.click("Relaxed pace")
  tab.reload()
  tab.set_frame_rate(10)
  tab.click("Play against Monty")
  tab.click("Pick door 7")

  // The spotlight comes on after 1.4 s at the usual pace, and so after 2.33 s at this one.
  wait(2200ms)
  expect doors_with(tab, "lit") == []
  wait(200ms)
  expect doors_with(tab, "lit") == [1]
}

test "leaving a match asks first, and records nothing" {
  tab = start_round(7)
  wait(2s)
  tab.click("Back to the hosts")
  expect not is_moving(tab)
  tab.click("Keep playing")
  tab.click("Resume")
  tab.press("space")

  // The drumroll that was under way mustn't bring the round back.
  tab.click("Back to the hosts")
  tab.click("Leave")
  wait(3s)
  expect tab.texts(css(".best")).all(best => best == "Not played")
  tab.click("Play against Monty")
  expect text_of(tab, ".round-number") == "Round 1 of 5" and tab.is_visible("Pick a door")
}

test "the sound can be turned off, and stays off" {
  tab = open_game()
  tab.reload()
  expect tab.is_visible("Turn sound on")
  tab.press("m")
  expect tab.is_visible("Turn sound off")
}

test "a round plays through with the sound on" {
  set_time_limit(120s)
  tab = start_round(7)
  tab.click("Turn sound on")
  wait(6s)
  tab.press("space")
  wait(2s)
  expect tab.is_visible("See the replay") and tab.is_visible("Turn sound off")
}

test "leaving during the last drumroll asks nothing, and the match still counts" {
  tab = open_game()
  tab.click("Play against Monty")
  for round in 1..=5 {
    tab.click("Pick door 7")
    wait(1500ms)
    tab.press("space")
    if round == 5 { break }
    wait(1600ms)
    tab.click("Next round")
  }

  tab.click("Back to the hosts")
  expect tab.texts(css(".best"))[0].starts_with("Best $")
}

test "no key sets the show going behind the help or the question about leaving" {
  tab = start_round(7)
  wait(2s)
  tab.click(each("How to play", "Back to the hosts"))
  tab.press("p")
  expect tab.count(css("dialog")) == 1 and not is_moving(tab)
}

test "a player who thinks better of leaving has the same match to go on with" {
  tab = start_round(7)
  wait(2s)
  switch_to(tab, 5)
  tab.click("Next round")
  tab.click("Pick door 3")
  wait_until(() => doors_with(tab, "open").size == 2)
  open = doors_with(tab, "open")
  tab.click("Back to the hosts")
  if each(true, false) { tab.click("Keep playing") } else { tab.press("escape") }
  tab.click("Resume")
  expect text_of(tab, ".standing span") == "Round 2 of 5|Won $11,000"
  expect doors_with(tab, "held") == [3] and doors_with(tab, "open") == open
}
