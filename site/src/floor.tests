import test_tabs { css, wait }
import ./helpers { doors_with, open_game, start_round, switch_to, text_of, wait_until }

with test_tabs

test "the prize falls with each goat, and a player who waits keeps their door" {
  set_time_limit(120s)
  tab = start_round(7)
  prizes = "12,000 11,000 10,000 9,000 7,500 6,000 4,500 3,000 2,000 1,000 500".words().list()
  for goats, prize in prizes {
    wait_until(() => tab.count(css(".goat")) == goats)
    expect text_of(tab, ".prize") == "${prize}"
    if prizes.get(goats + 1) is some(next) {
      expect text_of(tab, ".next-prize") == "The next goat cuts it to ${next}."
    }
  }

  opened_by_host = doors_with(tab, "open")
  expect tab.is_visible("Last call! You keep door 7 in 6…")
  wait(6100ms)
  expect tab.is_visible("Time's up! You keep door 7…")
  wait(1600ms)
  expect not opened_by_host.has(7) and not opened_by_host.has(doors_with(tab, "winner")[0])
  tab.click("See the replay")
  expect text_of(tab, ".timing h2") == "Out of time"
}

test "the result says where the prize was" {
  tab = start_round(7)
  switch_to(tab, 7)
  prize_door = doors_with(tab, "winner")[0]
  expect prize_door != 7
  expect tab.is_visible("You chose door 7, and the prize was behind door {prize_door}.")
  expect text_of(tab, ".winnings") == "$0"
  expect tab.count(css(".confetti")) == 0
  tab.click("Next round")
  expect text_of(tab, ".round-number") == "Round 2 of 5" and doors_with(tab, "open") == []
}

// A test's first prize is behind door 5 (helpers/deals.tests).
test "a win pays the prize as it stood at the press, with confetti" {
  tab = start_round(7)
  wait(2s)
  switch_to(tab, 5)
  expect tab.is_visible("You win $11,000!") and text_of(tab, ".winnings") == "$11,000"
  expect tab.is_visible("Locked in after 1 goat.") and tab.count(css(".confetti")) == 1
}

test "each door's button lies over that door" {
  set_time_limit(120s)
  tab = open_game()
  tab.click("Play against Monty")
  for door in [1, 6, 12] {
    button = tab.bounding_box("Pick door {door}")
    number = tab.bounding_box(css(".door-number", text: "{door}"))
    expect button.x < number.x and number.x + number.width < button.x + button.width
    expect button.y < number.y < button.y + button.height
  }
}
