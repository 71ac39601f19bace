import test_tabs { BrowserTab, css, wait }
import ./helpers {
  doors_with, frame, hurry_through_match, open_replay, start_practice, start_round, switch_to,
  text_of, wait_until,
}
import ./rules/hosts { Host }

with test_tabs

test "the prize falls with each goat, and a player who waits keeps their door" {
  set_time_limit(120s)
  tab = start_round(7)
  prizes = "12,000 11,000 10,000 9,000 7,500 6,000 4,500 3,000 2,000 1,000 500".words().list()
  for goats, prize in prizes {
    wait_until(() => tab.count(css(".goat")) == goats)
    expect text_of(tab, ".prize") == "${prize}"
    if prizes.get(goats + 1) is some(next) {
      expect text_of(tab, ".next-prize") == "The next goat cuts it to ${next}."
    }
  }

  opened_by_host = doors_with(tab, "open")
  expect tab.is_visible("Last call! You keep door 7 in 6…")
  wait(6100ms)
  expect tab.is_visible("Time's up! You keep door 7…")
  wait(1600ms)
  expect not opened_by_host.has(7) and not opened_by_host.has(doors_with(tab, "winner")[0])
  tab.click("See the replay")
  expect text_of(tab, ".timing h2") == "Out of time"
}

test "the result says where the prize was" {
  tab = start_round(7)
  switch_to(tab, 7)
  prize_door = doors_with(tab, "winner")[0]
  expect prize_door != 7
  expect tab.is_visible("You chose door 7, and the prize was behind door {prize_door}.")
  expect text_of(tab, ".winnings") == "$0"
  expect tab.count(css(".confetti")) == 0
  tab.click("Next round")
  expect text_of(tab, ".round-number") == "Round 2 of 5" and doors_with(tab, "open") == []
}

// A test's first prize is behind door 5 (helpers/deals.tests).
test "a win pays the prize as it stood at the press, with confetti" {
  tab = start_round(7)
  wait(2s)
  switch_to(tab, 5)
  expect tab.is_visible("You win $11,000!") and text_of(tab, ".winnings") == "$11,000"
  expect tab.is_visible("Locked in after 1 goat.") and tab.count(css(".confetti")) == 1
}

fn odds_and_clue(tab: BrowserTab) -> Text { text_of(tab, ".odds li, .commentary *") }

fn has_hints(tab: BrowserTab) -> Bool { tab.count(css(".odds, .commentary, .price")) > 0 }

// The odds are those that the booth's tests work out by hand for the same round.
test "a practice shows the odds from the pick on, and a price once the spotlight is on" {
  tab = start_practice(:monty)
  expect not has_hints(tab)
  tab.click("Pick door 7")
  wait(1300ms)
  expect odds_and_clue(tab)
    == "8%|8%|8%|8%|8%|8%|8%|8%|8%|8%|8%|8%|Monty comes on.|Every door starts at 1 in 12."
  expect tab.count(css(".price")) == 0

  wait(2700ms)
  expect text_of(tab, ".price") == "Door 7 is worth $1,201 now."
  wait(200ms)
  tab.click("Pause")
  wait(2s)
  expect text_of(tab, ".odds li") == "1%|goat|5%|31%|21%|6%|6%|6%|6%|6%|6%|6%"
  expect text_of(tab, ".commentary strong") == "Monty pauses at door 4."
  expect text_of(tab, ".price") == "Door 7 is worth $651 now."
}

test "with every host, a practice shows at each moment what its replay then gives for that moment" {
  set_time_limit(5m)
  tab = start_practice(each(Host.all))
  tab.click("Pick door 7")
  var shown = List<Text>()
  for _ in 0..90 {
    shown.push(odds_and_clue(tab))
    wait(frame)
  }

  open_replay(tab)
  for i, words in shown {
    tab.type("Time", "{i * 100}")
    expect odds_and_clue(tab) == words
  }
}

test "from the end of a practice round, the price goes and the odds give nothing away" {
  tab = start_practice(:monty)
  tab.click("Pick door 7")
  door = each(3, 5)
  wait_until(() => doors_with(tab, "lit") == [door])
  before = odds_and_clue(tab)
  tab.press("space")
  for _ in 0..35 {
    expect odds_and_clue(tab) == before
    expect tab.count(css(".price, .odds .prized, .odds .chosen")) == 0
    wait(frame)
  }

  expect doors_with(tab, "winner") == [5] and doors_with(tab, "open").has(door)
  tab.click("Next round")
  expect not has_hints(tab)
}

test "after a practice, another has the odds, and a real match has none until its replay" {
  set_time_limit(5m)
  tab = start_practice(:monty)
  _ = hurry_through_match(tab)
  label = each("Practice again", "Play for real")
  tab.click(label)
  tab.click("Pick door 7")
  always(
    () => has_hints(tab) == (label == "Practice again"),
    () => {
      wait(3s)
      tab.click("Pause")
      tab.click("Resume")
      switch_to(tab, 7)
    },
  )

  tab.click("See the replay")
  expect has_hints(tab)
}
