// Leaving a match, by "Back to the hosts", a reload or closing the tab.
import test_tabs { css, open_tab, wait }
import ./helpers {
  asks_before_reload, doors_with, hurry_through_match, hurry_through_round, hurry_to_last_drumroll,
  is_moving, open_game, start_match, start_practice, start_round, switch_to, text_of,
  wait_for_result, wait_until,
}

with test_tabs

test "leaving a match asks first, and records nothing" {
  tab = start_round(7)
  wait(2s)
  tab.click("Back to the hosts")
  expect not is_moving(tab)
  tab.click("Keep playing")
  tab.click("Resume")
  tab.press("space")

  // The drumroll that was under way mustn't bring the round back.
  tab.click("Back to the hosts")
  tab.click("Leave")
  wait(4s)
  expect tab.texts(css(".best")).all(best => best == "Not played")
  tab.click("Play against Monty")
  expect text_of(tab, ".round-number") == "Round 1 of 5" and tab.is_visible("Pick a door")
}

const last_question = "Leave without seeing your final score?"

test "leaving during the last drumroll asks first, and the match still counts" {
  set_time_limit(5m)
  tab = start_match(:monty)
  hurry_to_last_drumroll(tab)
  tab.click("Back to the hosts")
  expect tab.is_visible(last_question)
  tab.click("Leave")
  expect tab.texts(css(".best"))[0].starts_with("Best $")
}

test "the last drumroll can end behind the question, and staying then shows the result" {
  set_time_limit(5m)
  tab = start_match(:monty)
  hurry_to_last_drumroll(tab)
  tab.click("Back to the hosts")
  wait(4s)
  tab.click("Stay")
  tab.click("Final score")
  expect tab.is_visible("Play again")
}

test "until the fifth round ends, the question is still about losing the match" {
  set_time_limit(5m)
  tab = start_match(:monty)
  for _ in 0..4 { _ = hurry_through_round(tab) }

  tab.click("Pick door 7")
  wait(2s)
  tab.click("Back to the hosts")
  expect text_of(tab, "dialog :is(h2, p, button)")
    == "Leave this match?|Its winnings won't count.|Keep playing|Leave"
  tab.click("Leave")
  expect tab.texts(css(".best"))[0] == "Not played"
}

test "staying at the last result keeps the Stranger masked, and after the summary nothing is asked" {
  set_time_limit(5m)
  tab = start_match(:stranger)
  hurry_to_last_drumroll(tab)
  wait_for_result(tab)
  before = tab.screen()
  tab.click("Back to the hosts")
  expect text_of(tab, "dialog :is(h2, p, button)")
    == "{last_question}|Your winnings count either way.|Stay|Leave"
  if each(true, false) { tab.click("Stay") } else { tab.press("escape") }
  expect tab.screen() == before
  expect tab.is_visible("See the replay") and tab.is_visible("His pauses mean something")

  tab.click("Final score")
  expect tab.is_visible("The Stranger, unmasked")

  // The fifth round's replay looks just as it did before the summary.
  if each(some(2), some(5), none) is some(number) { tab.click("Replay round {number}") }
  tab.click("Back to the hosts")
  expect tab.count(css("dialog")) == 0 and tab.is_visible("Play against The Stranger")
}

test "leaving from the fifth round's own replay asks first, and the total is the best" {
  set_time_limit(5m)
  tab = start_match(:monty)
  for number in 1..=5 {
    if number > 1 { tab.click("Next round") }
    tab.click("Pick door 7")
    switch_to(tab, 5)
  }

  tab.click("See the replay")
  won = text_of(tab, ".winnings")
  tab.click("Back to the hosts")
  expect tab.is_visible(last_question)
  tab.click("Leave")
  expect won != "$0" and tab.texts(css(".best"))[0] == "Best {won}"
}

test "seeing one match's summary doesn't stop the next match from asking" {
  set_time_limit(5m)
  tab = start_match(:monty)
  _ = hurry_through_match(tab)
  if each(true, false) {
    tab.click("Play again")
  } else {
    tab.click("Choose another host")
    tab.click("Play against Monty")
  }

  hurry_to_last_drumroll(tab)
  tab.click("Back to the hosts")
  expect tab.is_visible(last_question)
}

test "a player who thinks better of leaving has the same match to go on with" {
  tab = start_round(7)
  wait(2s)
  switch_to(tab, 5)
  tab.click("Next round")
  tab.click("Pick door 3")
  wait_until(() => doors_with(tab, "open").size == 2)
  open = doors_with(tab, "open")
  tab.click("Back to the hosts")
  if each(true, false) { tab.click("Keep playing") } else { tab.press("escape") }
  tab.click("Resume")
  expect text_of(tab, ".standing span") == "Round 2 of 5|Won $11,000"
  expect doors_with(tab, "held") == [3] and doors_with(tab, "open") == open
}

test "the browser asks before a reload, from the start of a match to its last replay" {
  set_time_limit(5m)
  tab = start_match(:monty)
  match each("first pick", "round 2", "last drumroll", "last result", "last replay") {
    "first pick" => {}
    "round 2" => {
      _ = hurry_through_round(tab)
      tab.click("Pick door 3")
      wait(3s)
    }
    moment => {
      hurry_to_last_drumroll(tab)
      if moment != "last drumroll" { wait_for_result(tab) }
      if moment == "last replay" { tab.click("See the replay") }
    }
  }

  expect asks_before_reload(tab)
}

test "the browser asks before the tab closes on a match" {
  start_round(7).close()
  expect open_tab("/").browser_messages() == ["Leave site?"]
}

test "a reload asks nothing in the lobby, even after walking out of a match" {
  set_time_limit(5m)
  tab = open_game()
  expect not asks_before_reload(tab)
  tab.set_frame_rate(10)
  tab.click("Play against Monty")
  if each(true, false) { hurry_to_last_drumroll(tab) }
  tab.click("Back to the hosts")
  tab.click("Leave")
  expect not asks_before_reload(tab)
}

test "after the summary has been shown, a reload asks only if another match has begun" {
  set_time_limit(5m)
  tab = start_match(:monty)
  _ = hurry_through_match(tab)
  next = each(none, some("Replay round 2"), some("Replay round 5"), some("Play again"))
  if next is some(label) { tab.click(label) }
  expect asks_before_reload(tab) == (next == "Play again")
}

// For a page, staying is a `beforeunload` that nothing follows.
test "a player who stays when the browser asks has the same match, and their switch, to go on with" {
  tab = start_round(7)
  wait(2s)
  switch_to(tab, 5)
  tab.click("Next round")
  tab.click("Pick door 3")
  wait_until(() => doors_with(tab, "open").size == 2)
  (open, lit) = (doors_with(tab, "open"), doors_with(tab, "lit"))
  tab.fire_event(css("html"), "beforeunload")
  wait(30s)
  tab.click("Resume")
  expect text_of(tab, ".standing span") == "Round 2 of 5|Won $11,000"
  expect doors_with(tab, "held") == [3]
  expect doors_with(tab, "open") == open and doors_with(tab, "lit") == lit
  tab.press("space")
  expect tab.is_visible("You switch to door {lit[0]}…") and asks_before_reload(tab)
}

test "leaving, reloading or closing a practice asks nothing" {
  set_time_limit(5m)
  tab = start_practice(:monty)
  if each(true, false) {
    hurry_to_last_drumroll(tab)
  } else {
    _ = hurry_through_round(tab)
    tab.click("Pick door 3")
    wait(3s)
  }

  match each("leave", "reload", "close") {
    "leave" => {
      tab.click("Back to the hosts")
      wait(3s)
      expect tab.count(css("dialog")) == 0 and tab.is_visible("Practice with Monty")
    }
    "reload" => expect not asks_before_reload(tab)
    else => {
      tab.close()
      expect open_tab("/").browser_messages() == []
    }
  }
}
