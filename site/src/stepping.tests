// Stepping through a paused practice, by Next clue or N.
import test_tabs { BrowserTab, css, wait }
import ./helpers { doors_with, start_practice, start_round, switch_to, text_of, wait_for_result }
import ./helpers/deals { Deal }
import ./helpers/screens { fits_across }
import ./rules/hosts { Host }

with test_tabs

// Picks door 7, and pauses before the host has come on.
fn pick_and_pause(tab: BrowserTab) {
  tab.click("Pick door 7")
  tab.click("Pause")
}

fn odds(tab: BrowserTab) -> Text { text_of(tab, ".odds li") }

fn words(tab: BrowserTab) -> List<Text> { tab.texts(css(".commentary *, .price")) }

// Doors 1 and 2 have their own odds, and the other ten are alike.
data Row { at: Int, first: Text, second: Text, others: Text, words: List<Text> }

fn Row.odds(self) -> Text { ([@first, @second] + List.filled(10, @others)).join("|") }

const rows = [
  Row {
    at: 1400,
    first: "35%",
    second: "17%",
    others: "5%",
    words: [
      "Monty pauses at door 1.",
      "Door 1 climbs from 8% to 35%.",
      "He does that 74% of the time if the prize is behind door 1, and 12% if it isn't.",
      "Door 1 is worth $4,229 now.",
    ],
  },
  Row {
    at: 2300,
    first: "70%",
    second: "17%",
    others: "1%",
    words: [
      "Monty lingers at door 1.",
      "Door 1 climbs from 35% to 70%.",
      "He does that 37% of the time if the prize is behind door 1, and 8% if it isn't.",
      "Door 2 is worth $2,001 now.",
    ],
  },
  Row {
    at: 3300,
    first: "72%",
    second: "16%",
    others: "1%",
    words: [
      "Monty leaves door 1 shut.",
      "Door 1 climbs from 70% to 72%.",
      "He does that 100% of the time if the prize is behind door 1, and 92% if it isn't.",
      "Door 4 is worth $145 now.",
    ],
  },
]

test "Next clue and N go from clue to clue and stay paused, and watching shows the same" {
  set_time_limit(5m)
  tab = Deal.monty_lingers_before_prize.start_practice()
  pick_and_pause(tab)
  expect tab.texts(css(".odds li")) == List.filled(12, "8%") and tab.count(css(".price")) == 0

  way = each("button", "key", "watch")
  if way == "watch" { tab.click("Resume") }
  for i, row in rows {
    match way {
      "button" => tab.click("Next clue")
      "key" => tab.press("n")
      else => wait(Duration.from_ms(row.at - if i == 0 { 0 } else { rows[i - 1].at }))
    }

    if way != "watch" { wait(2s) }
    expect odds(tab) == row.odds() and words(tab) == row.words
    expect tab.is_visible("Paused") == (way != "watch")
  }
}

test "a press after stepping holds the odds still, and its replay has the same clues" {
  set_time_limit(5m)
  tab = Deal.monty_lingers_before_prize.start_practice()
  pick_and_pause(tab)
  for _ in 0..2 { tab.click("Next clue") }

  tab.click("Resume")
  wait(300ms)
  tab.click("Switch to door 3")
  for _ in 0..3 {
    expect odds(tab) == rows[1].odds() and words(tab) == rows[1].words[..3]
    wait(1600ms)
  }

  tab.click("See the replay")
  expect text_of(tab, ".offer.yours *")
    == "Your choice: door 3 at 2.6 s|1% odds on $12,000, worth $154"
  tab.type("Time", "0")
  for row in rows[..2] {
    tab.click("Next clue")
    expect words(tab) == row.words[..3]
  }
}

test "Percy's goat has a reason, and the glance after it says nothing" {
  set_time_limit(5m)
  tab = Deal.percy_opens_first_door.start_practice()
  pick_and_pause(tab)
  tab.click("Next clue")
  expect odds(tab) == "goat|1%|1%|11%|11%|11%|11%|11%|11%|11%|11%|11%"
  expect words(tab) == [
    "Percy opens door 1.",
    "Door 2 drops from 8% to 1%.",
    "He does that 2% of the time if the prize is behind door 2, and 25% if it isn't.",
    "Door 2 is worth $60 now.",
  ]

  tab.click("Next clue")
  expect text_of(tab, ".commentary strong").starts_with("Percy glances ")
  expect text_of(tab, ".commentary span") == "That says nothing about the prize."
  tab.click("Resume")
  tab.press("space")
  wait_for_result(tab)
  tab.click("See the replay")
  expect text_of(tab, ".offer.yours strong").ends_with("at 2.5 s")
}

test "with every host, stepping stops at the last goat, and leaves the whole of the last call" {
  set_time_limit(5m)
  tab = start_practice(each(Host.all))
  pick_and_pause(tab)
  while tab.count(css(".goat")) < 10 {
    before = text_of(tab, ".commentary strong")
    tab.click("Next clue")
    expect text_of(tab, ".commentary strong") != before
  }

  last = tab.screen()
  tab.press("n")
  expect tab.is_disabled("Next clue") and tab.screen() == last
  tab.click("Resume")
  wait(5900ms)
  expect tab.is_visible("Last call! You keep door 7 in 1…")
  wait(100ms)
  expect tab.is_visible("Time's up! You keep door 7…")
}

test "after a step, Space resumes without spending the switch" {
  tab = start_practice(:monty)
  pick_and_pause(tab)
  tab.press("n")
  tab.press("space")
  expect tab.is_visible("Switch to door 1") and doors_with(tab, "held") == [7]
}

test "holding N down steps only once" {
  tab = start_practice(:monty)
  pick_and_pause(tab)
  tab.key_down("n")
  for _ in 0..3 { tab.key_repeat("n") }

  tab.key_up("n")
  expect text_of(tab, ".commentary strong") == "Monty leaves door 1 shut."
  tab.press("n")
  expect text_of(tab, ".commentary strong") == "Monty opens door 2."
}

fn ignores_n(tab: BrowserTab) -> Bool {
  before = tab.screen()
  tab.press("n")
  tab.screen() == before
}

test "N does nothing in a practice that's running, behind the help, or over" {
  tab = start_practice(:monty)
  pick_and_pause(tab)
  expect not ignores_n(tab)
  tab.click("How to play")
  lit = doors_with(tab, "lit")
  tab.press("n")
  tab.click("Got it")
  expect doors_with(tab, "lit") == lit
  tab.click("Resume")
  expect ignores_n(tab) and not tab.is_visible("Next clue")
  switch_to(tab, 7)
  tab.press("p")
  expect ignores_n(tab) and not tab.is_visible("Next clue")
}

test "a real match has no Next clue on the stage, and ignores N" {
  tab = start_round(7)
  wait(2s)
  expect ignores_n(tab)
  tab.click("Pause")
  lit = doors_with(tab, "lit")
  expect ignores_n(tab) and doors_with(tab, "lit") == lit
  expect text_of(tab, ".controls button") == "Resume"
}

test "once Next clue is disabled, pressing it once more doesn't resume, but P still does" {
  set_time_limit(5m)
  tab = start_practice(:lou)
  expect fits_across(tab)
  tab.click("Pick door 7")
  tab.click("Pause")
  while tab.is_enabled("Next clue") { tab.click("Next clue") }

  tab.press("space")
  expect tab.is_visible("Paused")
  tab.press("p")
  expect tab.is_visible("Last call! You keep door 7 in 6…")
}
