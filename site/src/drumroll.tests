import test_tabs { BrowserTab, css, wait }
import ./helpers {
  doors_with, host_does, host_door, hurry_through_round, press_on, start_match, start_practice,
  start_round, text_of, wait_until,
}
import ./helpers/deals { Deal }
import ./rules/hosts { Host }

with test_tabs

fn words(tab: BrowserTab) -> Text { text_of(tab, ".controls h2") }

fn has_result(tab: BrowserTab) -> Bool { tab.is_visible("See the replay") }

fn relax(tab: BrowserTab) {
  tab.click("How to play")
  tab.click("Relaxed pace")
  tab.click("Got it")
}

test "a drumroll lasts 3 s after a switch and 1.5 s after a stay, whatever the host, mode and pace" {
  set_time_limit(5m)
  host = each(Host.all)
  tab = if each(true, false) { start_match(host) } else { start_practice(host) }
  if each(true, false) { relax(tab) }
  for (is_switch, length) in [(true, 3s), (false, 1500ms), (true, 3s)] {
    tab.click("Pick door 7")
    wait_until(() => doors_with(tab, "lit").any(door => (door != 7) == is_switch))
    tab.press("space")
    wait(length - 10ms)
    expect not has_result(tab)
    wait(20ms)
    expect has_result(tab)
    tab.click("Next round")
  }
}

test "a drumroll keeps time behind the help, after P, and in a hidden tab" {
  tab = start_round(7)
  press_on(tab, 3)
  way = each("?", "p", "hide")
  if way == "hide" { tab.hide() } else { tab.press(way) }
  wait(2900ms)
  expect doors_with(tab, "winner") == [] and doors_with(tab, "open").has(7)
  wait(200ms)
  expect doors_with(tab, "winner") == [5] and host_door(tab) == 7
}

fn host_place(tab: BrowserTab) -> Text? { tab.attribute(css(".host"), "transform") }

test "after a switch, the host walks to the first pick, and cheers or shrugs there" {
  (choice, gesture) = each((5, "cheer"), (4, "shrug"))
  tab = start_round(12)
  wait_until(() => doors_with(tab, "lit") == [choice])
  (place, door) = (host_place(tab), host_door(tab))
  tab.press("space")
  expect host_place(tab) == place
  wait(750ms)
  expect host_does(tab, "walk") and door < host_door(tab) < 12
  wait(750ms)
  expect not host_does(tab, "walk") and host_door(tab) == 12
  wait(1600ms)
  expect host_does(tab, gesture) and host_door(tab) == 12
}

test "after a stay or a timeout, the host stands still, and nothing opens until the result at 1.5 s" {
  set_time_limit(120s)
  tab = start_round(7)
  said = each("You stay with door 7…", "Time's up! You keep door 7…")
  if said.starts_with("You") { press_on(tab, 7) }
  wait_until(() => words(tab) == said)
  (place, open) = (host_place(tab), doors_with(tab, "open"))
  always(
    () => words(tab) == said
      and host_does(tab, "stand")
      and host_place(tab) == place
      and doors_with(tab, "open") == open,
    () => wait(1400ms),
  )

  wait(200ms)
  expect has_result(tab) and host_place(tab) == place
}

fn opened_since(tab: BrowserTab, before: [Int]) -> List<Int> {
  doors_with(tab, "open").filter(door => not before.has(door))
}

test "the host opens the door that was given up, and the win is as it stood at the press" {
  set_time_limit(120s)
  tab = Deal.monty_hides_it_at_three.start_match()
  tab.click("Pick door 7")
  wait_until(() => tab.count(css(".goat")) == 1)
  press_on(tab, 3)
  before = doors_with(tab, "open")
  expect before.size == 1
  always(
    () => doors_with(tab, "held") == [3]
      and doors_with(tab, "lit") == [3]
      and text_of(tab, ".prize") == "$11,000",
    () => {
      wait(1s)
      expect words(tab) == "You switch to door 3…"
      wait(490ms)
      expect opened_since(tab, before) == []
      wait(20ms)
      expect opened_since(tab, before) == [7]
      wait(490ms)
      expect words(tab) == "Monty opens door 7, which you gave up…"
      expect host_door(tab) == 7 and host_does(tab, "present")
      expect opened_since(tab, before) == [7] and tab.count(css(".goat")) == 2
      expect text_of(tab, ".standing span") == "Round 1 of 5|Won $0"
      wait(1100ms)
    },
  )

  expect words(tab) == "You win $11,000!" and tab.is_visible("Locked in after 1 goat.")
  expect opened_since(tab, before) == [3, 7]
}

test "at the relaxed pace, a loss opens three doors, and the next round begins with all shut" {
  set_time_limit(120s)
  tab = Deal.lou_hides_it_at_three.start_match()
  relax(tab)
  tab.click("Pick door 7")
  press_on(tab, 5)
  before = doors_with(tab, "open")
  wait(2s)
  expect opened_since(tab, before) == [7] and words(tab) == "Lou opens door 7, which you gave up…"
  wait(1100ms)
  expect opened_since(tab, before) == [3, 5, 7] and words(tab) == "It's a goat."
  expect tab.is_visible("You chose door 5, and the prize was behind door 3.")
  tab.click("Next round")
  expect doors_with(tab, "open") == []
  tab.click("Pick door 7")
  wait(1300ms)
  expect doors_with(tab, "open") == []
}

test "the host never opens the prize's door, even if it's the one that was given up" {
  tab = if each(true, false) { start_match(:monty) } else { start_practice(:monty) }
  tab.click("Pick door 5")
  press_on(tab, 1)
  before = doors_with(tab, "open")
  always(
    () => opened_since(tab, before) == []
      and doors_with(tab, "winner") == []
      and words(tab) == "You switch to door 1…",
    () => wait(2900ms),
  )

  expect host_door(tab) == 5 and host_does(tab, "stand")
  wait(200ms)
  expect opened_since(tab, before) == [1, 5] and tab.count(css(".winner .trophy")) == 1
  expect tab.is_visible("You chose door 1, and the prize was behind door 5.")
  expect host_door(tab) == 5 and host_does(tab, "shrug")
}

test "the door that was given up is no clue, and is in neither the replay nor the summary" {
  set_time_limit(120s)
  tab = Deal.monty_lingers_at_prize.start_practice()
  tab.click("Pick door 7")
  wait(2600ms)
  tab.click("Switch to door 3")
  odds = "70%|17%|1%|1%|1%|1%|1%|1%|1%|1%|1%|1%"
  marks = tab.count(css(".notes li .mark"))
  always(
    () => text_of(tab, ".odds li") == odds
      and text_of(tab, ".commentary strong") == "Monty lingers at door 1."
      and tab.count(css(".notes li .mark")) == marks
      and tab.count(css(".notes-7 .mark")) == 0,
    () => {
      wait(2s)
      expect doors_with(tab, "open") == [7]
      wait(1100ms)
    },
  )

  expect doors_with(tab, "open") == [1, 3, 7] and marks > 0
  tab.click("See the replay")
  expect text_of(tab, ".offer.yours *")
    == "Your choice: door 3 at 2.6 s|1% odds on $12,000, worth $154"
  expect tab.attribute("Time", "max") == "2600"
  tab.type("Time", "2599")
  expect doors_with(tab, "open") == []

  // A replay's last instant shows the choice and the prize, with the host where the press found
  // him.
  tab.type("Time", "2600")
  expect doors_with(tab, "open") == [1, 3] and host_door(tab) == 1
  expect text_of(tab, ".odds li") == odds
  tab.click("Next round")
  for _ in 0..4 { _ = hurry_through_round(tab) }

  expect tab.texts(css("tbody tr:first-child > *"))[1..6] == ["3", "1%", "$12,000", "1", "$0"]
}

test "after a switch in the last call, the player's door is the only one left shut" {
  set_time_limit(120s)
  tab = Deal.monty_hides_it_at_three.start_match()
  tab.click("Pick door 7")
  while tab.count(css(".last-call")) == 0 { wait(2s) }

  press_on(tab, 3)
  wait(2s)
  expect doors_with(tab, "open") == [1, 2, 4, 5, 6, 7, 8, 9, 10, 11, 12]
  wait(1100ms)
  expect words(tab) == "You win $500!" and tab.is_visible("Locked in after 10 goats.")
}

test "once the host has opened the door, Space does nothing, and leaving keeps the last round's win" {
  set_time_limit(120s)
  tab = start_match(:monty)
  for _ in 0..4 { _ = hurry_through_round(tab) }

  tab.click("Pick door 7")
  press_on(tab, 5)
  expect doors_with(tab, "open") == []
  wait(2s)
  before = tab.screen()
  tab.press("space")
  expect tab.screen() == before and words(tab) == "Monty opens door 7, which you gave up…"
  expect text_of(tab, ".standing span") == "Round 5 of 5|Won $0"
  tab.click("Back to the hosts")
  tab.click("Leave")
  wait(2s)
  expect tab.texts(css(".best"))[0] == "Best $12,000"
}
