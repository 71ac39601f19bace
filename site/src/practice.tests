// A practice's hints, and how it's kept apart from a real match. Next clue is in stepping.tests.
import test_tabs { BrowserTab, css, wait }
import ./helpers {
  asks_before_reload, doors_with, frame, go_onward, hurry_through_match, hurry_through_round,
  open_game, open_replay, start_practice, switch_to, text_of, wait_until,
}
import ./rules/hosts { Host }

with test_tabs

fn says_practice(tab: BrowserTab) -> Bool { text_of(tab, ".practice-tag") == "Practice" }

test "every host can be practiced with, and every screen of a practice says what it is" {
  set_time_limit(5m)
  host = each(Host.all)
  tab = start_practice(host)
  expect tab.is_visible("{host.first_name} is waiting") and says_practice(tab)
  always(
    () => says_practice(tab),
    () => {
      tab.click("Pick door 7")
      tab.click("Pause")
      tab.click("Resume")
      switch_to(tab, 7)
      tab.click("See the replay")
      tab.click("Next round")
      for _ in 0..4 { _ = hurry_through_round(tab) }

      tab.click("Replay round 3")
      tab.click("Final score")
      tab.click("Practice again")
    },
  )

  expect tab.is_visible("{host.first_name} is waiting")
  tab.click("Back to the hosts")
  expect not says_practice(tab)
}

fn odds_and_clue(tab: BrowserTab) -> Text { text_of(tab, ".odds li, .commentary *") }

fn has_hints(tab: BrowserTab) -> Bool { tab.count(css(".odds, .commentary, .price")) > 0 }

// The odds are those that the booth's tests work out by hand for the same round.
test "a practice shows the odds from the pick on, and a price once the spotlight is on" {
  tab = start_practice(:monty)
  expect not has_hints(tab)
  tab.click("Pick door 7")
  wait(1300ms)
  expect odds_and_clue(tab)
    == "8%|8%|8%|8%|8%|8%|8%|8%|8%|8%|8%|8%|Monty comes on.|Every door starts at 1 in 12."
  expect tab.count(css(".price")) == 0

  wait(2700ms)
  expect text_of(tab, ".price") == "Door 7 is worth $1,201 now."
  wait(200ms)
  tab.click("Pause")
  wait(2s)
  expect text_of(tab, ".odds li") == "1%|goat|5%|31%|21%|6%|6%|6%|6%|6%|6%|6%"
  expect text_of(tab, ".commentary strong") == "Monty pauses at door 4."
  expect text_of(tab, ".price") == "Door 7 is worth $651 now."
}

test "with every host, a practice shows at each moment what its replay then gives for that moment" {
  set_time_limit(5m)
  tab = start_practice(each(Host.all))
  tab.click("Pick door 7")
  var shown = List<Text>()
  for _ in 0..90 {
    shown.push(odds_and_clue(tab))
    wait(frame)
  }

  open_replay(tab)
  for i, words in shown {
    tab.type("Time", "{i * 100}")
    expect odds_and_clue(tab) == words
  }
}

test "from the end of a practice round, the price goes and the odds give nothing away" {
  tab = start_practice(:monty)
  tab.click("Pick door 7")
  door = each(3, 5)
  wait_until(() => doors_with(tab, "lit") == [door])
  before = odds_and_clue(tab)
  tab.press("space")
  for _ in 0..35 {
    expect odds_and_clue(tab) == before
    expect tab.count(css(".price, .odds .prized, .odds .chosen")) == 0
    wait(frame)
  }

  expect doors_with(tab, "winner") == [5] and doors_with(tab, "open").has(door)
  tab.click("Next round")
  expect not has_hints(tab)
}

test "after a practice, another has the odds, and a real match has none until its replay" {
  set_time_limit(5m)
  tab = start_practice(:monty)
  _ = hurry_through_match(tab)
  label = each("Practice again", "Play for real")
  tab.click(label)
  tab.click("Pick door 7")
  always(
    () => has_hints(tab) == (label == "Practice again"),
    () => {
      wait(3s)
      tab.click("Pause")
      tab.click("Resume")
      switch_to(tab, 7)
    },
  )

  tab.click("See the replay")
  expect has_hints(tab)
}

// Takes door 5 in every round. In a test's first match with Monty, that wins three of them.
fn take_door_five_throughout(tab: BrowserTab) {
  for _ in 0..5 {
    tab.click("Pick door 5")
    switch_to(tab, 5)
    go_onward(tab)
  }
}

test "a practice never counts as played, or as a best" {
  set_time_limit(5m)
  tab = open_game()
  (records, best) = each((none, "Not played"), (some(`{"best": {"monty": 500}}`), "Best $500"))
  if records is some(text) { tab.store(:local, "records", text) }
  tab.click("Practice with Monty")
  take_door_five_throughout(tab)
  expect text_of(tab, ".total h2") == "You'd have taken $35,000 from Monty"
  expect tab.count(css(".stars")) == 0 and not tab.has_text(css(".remarks"), "best")
  tab.reload()
  expect tab.texts(css(".best"))[0] == best and tab.count(css(".earned")) == 0
  expect tab.stored(:local, "records") == records
}

test "a practice whose last round times out isn't recorded either" {
  set_time_limit(5m)
  tab = start_practice(:lou)
  for _ in 0..4 { _ = hurry_through_round(tab) }

  tab.click("Pick door 9")
  while not tab.is_visible("Final score") { wait(2s) }

  expect tab.stored(:local, "records") is none
}

test "Play for real begins a match that asks before it's left, and counts as a best" {
  set_time_limit(5m)
  tab = start_practice(:monty)
  take_door_five_throughout(tab)
  tab.click("Play for real")
  expect text_of(tab, ".standing > *") == "Round 1 of 5|Won $0"
  expect tab.is_visible("Monty is waiting") and not tab.screen().contains("Practice")
  if each(true, false) {
    expect asks_before_reload(tab)
    return
  }

  tab.click("Back to the hosts")
  tab.click("Keep playing")
  _ = hurry_through_match(tab)
  won = text_of(tab, ".total h2 strong")
  expect text_of(tab, ".total h2") == "You took {won} from Monty"
  expect text_of(tab, ".total button") == "Play again|Choose another host"
  tab.reload()
  expect tab.texts(css(".best"))[0] == "Best {won}"
}

test "a practice is newly dealt, and so is each match that follows it" {
  set_time_limit(5m)
  tab = start_practice(:dex)
  var deals = [hurry_through_match(tab)].list()
  for label in ["Practice again", "Play for real"] {
    tab.click(label)
    deals.push(hurry_through_match(tab))
  }

  expect Set.of(deals).size == 3
}
