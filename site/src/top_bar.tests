import test_tabs { css, wait }
import ./helpers {
  doors_with, hurry_through_match, hurry_through_round, hurry_to_last_drumroll, is_moving,
  open_game, start_match, start_round, switch_to, text_of, wait_for_result, wait_until,
}

with test_tabs

test "pausing stops the show, and Space then resumes it without spending the switch" {
  tab = start_round(7)
  wait(2s)
  expect is_moving(tab)
  tab.press("p")
  expect tab.is_visible("Paused") and not is_moving(tab)
  tab.press("space")
  expect is_moving(tab) and tab.count(css(".buzzer")) == 1
}

test "a pause between rounds doesn't hold up the next one" {
  tab = open_game()
  tab.click("Play against Monty")
  tab.press("p")
  tab.click("Pick door 7")
  wait(2s)
  expect is_moving(tab)
}

test "the help pauses the show, and takes no presses for it" {
  tab = start_round(7)
  wait(2s)
  tab.click("How to play")
  expect not is_moving(tab)
  tab.press("space")
  expect not tab.is_visible("Got it") and doors_with(tab, "held") == [7]
  tab.click("Resume")
  expect is_moving(tab)
}

test "the relaxed pace is slower, and is remembered" {
  tab = open_game()
  tab.press("?")
  tab.click("Relaxed pace")
  tab.reload()
  tab.set_frame_rate(10)
  tab.click("Play against Monty")
  tab.click("Pick door 7")

  // The spotlight comes on after 1.4 s at the usual pace, and so after 2.33 s at this one.
  wait(2200ms)
  expect doors_with(tab, "lit") == []
  wait(200ms)
  expect doors_with(tab, "lit") == [1]
}

test "leaving a match asks first, and records nothing" {
  tab = start_round(7)
  wait(2s)
  tab.click("Back to the hosts")
  expect not is_moving(tab)
  tab.click("Keep playing")
  tab.click("Resume")
  tab.press("space")

  // The drumroll that was under way mustn't bring the round back.
  tab.click("Back to the hosts")
  tab.click("Leave")
  wait(4s)
  expect tab.texts(css(".best")).all(best => best == "Not played")
  tab.click("Play against Monty")
  expect text_of(tab, ".round-number") == "Round 1 of 5" and tab.is_visible("Pick a door")
}

test "the sound can be turned off, and stays off" {
  tab = open_game()
  tab.reload()
  expect tab.is_visible("Turn sound on")
  tab.press("m")
  expect tab.is_visible("Turn sound off")
}

test "a round plays through with the sound on" {
  set_time_limit(120s)
  tab = start_round(7)
  tab.click("Turn sound on")
  wait(6s)
  tab.press("space")
  wait(3500ms)
  expect tab.is_visible("See the replay") and tab.is_visible("Turn sound off")
}

const last_question = "Leave without seeing your final score?"

test "leaving during the last drumroll asks first, and the match still counts" {
  set_time_limit(5m)
  tab = start_match(:monty)
  hurry_to_last_drumroll(tab)
  tab.click("Back to the hosts")
  expect tab.is_visible(last_question)
  tab.click("Leave")
  expect tab.texts(css(".best"))[0].starts_with("Best $")
}

test "the last drumroll can end behind the question, and staying then shows the result" {
  set_time_limit(5m)
  tab = start_match(:monty)
  hurry_to_last_drumroll(tab)
  tab.click("Back to the hosts")
  wait(4s)
  tab.click("Stay")
  tab.click("Final score")
  expect tab.is_visible("Play again")
}

test "until the fifth round ends, the question is still about losing the match" {
  set_time_limit(5m)
  tab = start_match(:monty)
  for _ in 0..4 { _ = hurry_through_round(tab) }

  tab.click("Pick door 7")
  wait(2s)
  tab.click("Back to the hosts")
  expect text_of(tab, "dialog :is(h2, p, button)")
    == "Leave this match?|Its winnings won't count.|Keep playing|Leave"
  tab.click("Leave")
  expect tab.texts(css(".best"))[0] == "Not played"
}

test "staying at the last result keeps the Stranger masked, and after the summary nothing is asked" {
  set_time_limit(5m)
  tab = start_match(:stranger)
  hurry_to_last_drumroll(tab)
  wait_for_result(tab)
  before = tab.screen()
  tab.click("Back to the hosts")
  expect text_of(tab, "dialog :is(h2, p, button)")
    == "{last_question}|Your winnings count either way.|Stay|Leave"
  if each(true, false) { tab.click("Stay") } else { tab.press("escape") }
  expect tab.screen() == before
  expect tab.is_visible("See the replay") and tab.is_visible("His pauses mean something")

  tab.click("Final score")
  expect tab.is_visible("The Stranger, unmasked")

  // The fifth round's replay looks just as it did before the summary.
  if each(some(2), some(5), none) is some(number) { tab.click("Replay round {number}") }
  tab.click("Back to the hosts")
  expect tab.count(css("dialog")) == 0 and tab.is_visible("Play against The Stranger")
}

test "leaving from the fifth round's own replay asks first, and the total is the best" {
  set_time_limit(5m)
  tab = start_match(:monty)
  for number in 1..=5 {
    if number > 1 { tab.click("Next round") }
    tab.click("Pick door 7")
    switch_to(tab, 5)
  }

  tab.click("See the replay")
  won = text_of(tab, ".winnings")
  tab.click("Back to the hosts")
  expect tab.is_visible(last_question)
  tab.click("Leave")
  expect won != "$0" and tab.texts(css(".best"))[0] == "Best {won}"
}

test "seeing one match's summary doesn't stop the next match from asking" {
  set_time_limit(5m)
  tab = start_match(:monty)
  _ = hurry_through_match(tab)
  if each(true, false) {
    tab.click("Play again")
  } else {
    tab.click("Choose another host")
    tab.click("Play against Monty")
  }

  hurry_to_last_drumroll(tab)
  tab.click("Back to the hosts")
  expect tab.is_visible(last_question)
}

test "no key sets the show going behind the help or the question about leaving" {
  tab = start_round(7)
  wait(2s)
  tab.click(each("How to play", "Back to the hosts"))
  tab.press("p")
  expect tab.count(css("dialog")) == 1 and not is_moving(tab)
}

test "a player who thinks better of leaving has the same match to go on with" {
  tab = start_round(7)
  wait(2s)
  switch_to(tab, 5)
  tab.click("Next round")
  tab.click("Pick door 3")
  wait_until(() => doors_with(tab, "open").size == 2)
  open = doors_with(tab, "open")
  tab.click("Back to the hosts")
  if each(true, false) { tab.click("Keep playing") } else { tab.press("escape") }
  tab.click("Resume")
  expect text_of(tab, ".standing span") == "Round 2 of 5|Won $11,000"
  expect doors_with(tab, "held") == [3] and doors_with(tab, "open") == open
}
