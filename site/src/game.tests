import test_tabs { BrowserTab, css, open_tab, wait }
import ./helpers {
  doors_with, go_onward, hurry_through_match, hurry_through_round, hurry_to_last_drumroll,
  open_game, start_match, start_practice, start_round, switch_to, text_of, wait_for_result,
  wait_until,
}

with test_tabs

test "Play again keeps the host, and every match hides its prizes afresh" {
  set_time_limit(5m)
  tab = start_match(:dex)
  first = hurry_through_match(tab)
  tab.click("Play again")
  expect tab.is_visible("Dex is waiting") and tab.count(css(".host.as-dex")) == 1
  second = hurry_through_match(tab)
  expect text_of(tab, ".total h2").ends_with("from Dex")

  tab.click("Choose another host")
  tab.click("Play against Dex")
  third = hurry_through_match(tab)
  expect first != second and second != third and third != first
}

test "a match whose last round times out keeps the first pick, and is recorded for its host" {
  set_time_limit(5m)
  tab = start_match(:lou)
  for _ in 0..4 { _ = hurry_through_round(tab) }

  tab.click("Pick door 9")
  while not tab.is_visible("Final score") { wait(2s) }

  won = text_of(tab, ".winnings")
  tab.click("Final score")
  cells = tab.texts(css("tbody tr:last-child > *"))
  expect cells[1] == "9" and cells[3] == "$500"
  tab.reload()
  expect tab.texts(css(".best"))[..3] == ["Not played", "Best {won}", "Not played"]
}

// A test's tab always agrees to go, so each of these questions ends its match.
fn asks_before_reload(tab: BrowserTab) -> Bool {
  tab.reload()
  tab.browser_messages() == ["Leave site?"]
}

test "the browser asks before a reload, from the start of a match to its last replay" {
  set_time_limit(5m)
  tab = start_match(:monty)
  match each("first pick", "round 2", "last drumroll", "last result", "last replay") {
    "first pick" => {}
    "round 2" => {
      _ = hurry_through_round(tab)
      tab.click("Pick door 3")
      wait(3s)
    }
    moment => {
      hurry_to_last_drumroll(tab)
      if moment != "last drumroll" { wait_for_result(tab) }
      if moment == "last replay" { tab.click("See the replay") }
    }
  }

  expect asks_before_reload(tab)
}

test "the browser asks before the tab closes on a match" {
  start_round(7).close()
  expect open_tab("/").browser_messages() == ["Leave site?"]
}

test "a reload asks nothing in the lobby, even after walking out of a match" {
  set_time_limit(5m)
  tab = open_game()
  expect not asks_before_reload(tab)
  tab.set_frame_rate(10)
  tab.click("Play against Monty")
  if each(true, false) { hurry_to_last_drumroll(tab) }
  tab.click("Back to the hosts")
  tab.click("Leave")
  expect not asks_before_reload(tab)
}

test "after the summary has been shown, a reload asks only if another match has begun" {
  set_time_limit(5m)
  tab = start_match(:monty)
  _ = hurry_through_match(tab)
  next = each(none, some("Replay round 2"), some("Replay round 5"), some("Play again"))
  if next is some(label) { tab.click(label) }
  expect asks_before_reload(tab) == (next == "Play again")
}

// For a page, staying is a `beforeunload` that nothing follows.
test "a player who stays when the browser asks has the same match, and their switch, to go on with" {
  tab = start_round(7)
  wait(2s)
  switch_to(tab, 5)
  tab.click("Next round")
  tab.click("Pick door 3")
  wait_until(() => doors_with(tab, "open").size == 2)
  (open, lit) = (doors_with(tab, "open"), doors_with(tab, "lit"))
  tab.fire_event(css("html"), "beforeunload")
  wait(30s)
  tab.click("Resume")
  expect text_of(tab, ".standing span") == "Round 2 of 5|Won $11,000"
  expect doors_with(tab, "held") == [3]
  expect doors_with(tab, "open") == open and doors_with(tab, "lit") == lit
  tab.press("space")
  expect tab.is_visible("You switch to door {lit[0]}…") and asks_before_reload(tab)
}

fn says_practice(tab: BrowserTab) -> Bool { text_of(tab, ".practice-tag") == "Practice" }

test "every host can be practiced with, and every screen of a practice says what it is" {
  set_time_limit(5m)
  host = each(Host.all)
  tab = start_practice(host)
  expect tab.is_visible("{host.first_name} is waiting") and says_practice(tab)
  always(
    () => says_practice(tab),
    () => {
      tab.click("Pick door 7")
      tab.click("Pause")
      tab.click("Resume")
      switch_to(tab, 7)
      tab.click("See the replay")
      tab.click("Next round")
      for _ in 0..4 { _ = hurry_through_round(tab) }

      tab.click("Replay round 3")
      tab.click("Final score")
      tab.click("Practice again")
    },
  )

  expect tab.is_visible("{host.first_name} is waiting")
  tab.click("Back to the hosts")
  expect not says_practice(tab)
}

// Takes door 5 in every round. In a test's first match with Monty, that wins three of them.
fn take_door_five_throughout(tab: BrowserTab) {
  for _ in 0..5 {
    tab.click("Pick door 5")
    switch_to(tab, 5)
    go_onward(tab)
  }
}

test "a practice never counts as played, or as a best" {
  set_time_limit(5m)
  tab = open_game()
  (records, best) = each((none, "Not played"), (some(`{"best": {"monty": 500}}`), "Best $500"))
  if records is some(text) { tab.store(:local, "records", text) }
  tab.click("Practice with Monty")
  take_door_five_throughout(tab)
  expect text_of(tab, ".total h2") == "You'd have taken $35,000 from Monty"
  expect tab.count(css(".stars")) == 0 and not tab.has_text(css(".remarks"), "best")
  tab.reload()
  expect tab.texts(css(".best"))[0] == best and tab.count(css(".earned")) == 0
  expect tab.stored(:local, "records") == records
}

test "a practice whose last round times out isn't recorded either" {
  set_time_limit(5m)
  tab = start_practice(:lou)
  for _ in 0..4 { _ = hurry_through_round(tab) }

  tab.click("Pick door 9")
  while not tab.is_visible("Final score") { wait(2s) }

  expect tab.stored(:local, "records") is none
}

test "leaving, reloading or closing a practice asks nothing" {
  set_time_limit(5m)
  tab = start_practice(:monty)
  if each(true, false) {
    hurry_to_last_drumroll(tab)
  } else {
    _ = hurry_through_round(tab)
    tab.click("Pick door 3")
    wait(3s)
  }

  match each("leave", "reload", "close") {
    "leave" => {
      tab.click("Back to the hosts")
      wait(3s)
      expect tab.count(css("dialog")) == 0 and tab.is_visible("Practice with Monty")
    }
    "reload" => expect not asks_before_reload(tab)
    else => {
      tab.close()
      expect open_tab("/").browser_messages() == []
    }
  }
}

test "Play for real begins a match that asks before it's left, and counts as a best" {
  set_time_limit(5m)
  tab = start_practice(:monty)
  take_door_five_throughout(tab)
  tab.click("Play for real")
  expect text_of(tab, ".standing > *") == "Round 1 of 5|Won $0"
  expect tab.is_visible("Monty is waiting") and not tab.screen().contains("Practice")
  if each(true, false) {
    expect asks_before_reload(tab)
    return
  }

  tab.click("Back to the hosts")
  tab.click("Keep playing")
  _ = hurry_through_match(tab)
  won = text_of(tab, ".total h2 strong")
  expect text_of(tab, ".total h2") == "You took {won} from Monty"
  expect text_of(tab, ".total button") == "Play again|Choose another host"
  tab.reload()
  expect tab.texts(css(".best"))[0] == "Best {won}"
}

test "a practice is newly dealt, and so is each match that follows it" {
  set_time_limit(5m)
  tab = start_practice(:dex)
  var deals = [hurry_through_match(tab)].list()
  for label in ["Practice again", "Play for real"] {
    tab.click(label)
    deals.push(hurry_through_match(tab))
  }

  expect Set.of(deals).size == 3
}
