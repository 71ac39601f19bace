// Matches that are dealt to order, for tests that need the host to do something in particular.
//
// A test's random numbers are the same on every run, and so are its matches. If the first is with
// Monty, its prizes are behind doors 5, 5, 10, 4 and 5. He begins by walking past door 1, opening
// door 2, walking past door 3, and pausing and lingering at door 4. Most tests need no other deal.
import test_tabs { BrowserTab }
import ../helpers { doors_with, open_game, text_of, wait_for_result }
import ../rules/hosts { Host }

with test_tabs

// A match's first round: where the prize is, and the host's first clues if the player picks door 7.
// A test comes to it by passing over `deals_before` other matches.
//
// To find that figure, for a new row or because the page draws its random numbers differently,
// write 0 and run `stet test site/src/helpers/deals.tests`. The failure gives the right one.
pub table Deal               | host: Host | prize_door: Int | deals_before: Int | clues: Str {
  monty_pauses_at_prize      | :monty     | 1               | 12                | "pauses 1"
  monty_pauses_before_prize  | :monty     | 2               | 19                | "pauses 1"
  monty_lingers_at_prize     | :monty     | 1               | 76                | "pauses 1, lingers 1"
  monty_lingers_before_prize | :monty     | 2               | 39                | "pauses 1, lingers 1, leaves 1"
  monty_hides_it_at_three    | :monty     | 3               | 17                | "leaves 1, pauses 2, opens 2"
  lou_hides_it_at_three      | :lou       | 3               | 19                | "leaves 1, opens 2"
  percy_opens_first_door     | :percy     | 12              | 7                 | "opens 1"
  sal_lingers_before_prize   | :sal       | 2               | 37                | "pauses 1, lingers 1"
}

fn lobby_after(host: Host, deals: Int) -> BrowserTab {
  tab = open_game()
  tab.click(host.full_name)
  for _ in 0..deals {
    tab.click("Practice with {host.first_name}")
    tab.click("Back to the hosts")
  }

  tab
}

pub fn Deal.start_match(self) -> BrowserTab {
  tab = lobby_after(@host, @deals_before)
  tab.click("Play against {@host.first_name}")
  tab
}

pub fn Deal.start_practice(self) -> BrowserTab {
  tab = lobby_after(@host, @deals_before)
  tab.click("Practice with {@host.first_name}")
  tab
}

// "Monty leaves door 1 shut." is "leaves 1", and "Lou glances right from door 1." is "right 1".
fn latest_clue(tab: BrowserTab) -> Text {
  words = text_of(tab, ".commentary strong").replace(".", "").replace(" shut", "").words().list()
  "{words[if words[1] == "glances" { 2 } else { 1 }]} {words[words.size - 1]}"
}

// Begins a practice from the lobby, and plays it for as long as it's like this deal.
fn Deal.comes_next(self, tab: BrowserTab) -> Bool {
  tab.click("Practice with {@host.first_name}")
  tab.click("Pick door 7")
  tab.press("p")
  for clue in @clues.split_text(", ") {
    tab.press("n")
    if latest_clue(tab) != clue { return false }
  }

  tab.press("p")
  tab.press("space")
  wait_for_result(tab)
  doors_with(tab, "winner") == [@prize_door]
}

test "each deal comes where the table says" {
  set_time_limit(5m)
  deal = each(Deal.all)
  tab = lobby_after(deal.host, deal.deals_before)
  var found_at = deal.deals_before
  while not deal.comes_next(tab) {
    tab.click("Back to the hosts")
    found_at += 1
  }

  expect (deal, deal.deals_before) == (deal, found_at)
}
