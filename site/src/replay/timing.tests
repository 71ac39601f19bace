import test_tabs { BrowserTab, css, wait }
import ../helpers {
  doors_with, hurry_through_round, open_replay, start_match, start_practice, start_round, text_of,
  wait_until,
}
import ../helpers/deals { Deal }
import ../rules/habits { Habits }
import ../rules/helpers as rules
import ../rules/hosts { Host }

test "the graph's lines step at each clue" {
  // He opens door 1 halfway through, which leaves eleven equal doors and a prize of $11,000.
  habits = Habits { pausing: :idle, opening: :whim, glancing: :steady }
  replay = Replay(habits, rules.footage_of(7, "o"), 2800)
  expect step_line(replay, it => F64(it.stage.prize()))
    == "M 0 150 H 0.0 V 0.0 H 140.0 V 12.5 H 280 V 150"
}

fn verdict_shown(tab: BrowserTab) -> Text { text_of(tab, ".timing hgroup *") }

// In this round Monty pauses at door 4 at 4.2 s, which gives it odds of 31.16%, and lingers there
// at 5.1 s, which gives it 62.79%. One goat is out. The spotlight is past door 4 by then, so its
// best was a far door just before the pause, at 10.92%.
test "a poor press is told which door the clues favored, and what was on offer" with test_tabs {
  tab = start_round(7)
  wait(5500ms)
  open_replay(tab)
  expect text_of(tab, ".timing hgroup *") == "Misread|The clues favored door 4."
  expect text_of(tab, ".offer.yours *")
    == "Your choice: door 10 at 5.5 s|2% odds on $11,000, worth $177"
  expect text_of(tab, ".offer.best *")
    == "Best press: door 7 at 3.8 s|11% odds on $11,000, worth $1,201"

  // The round is 280 wide and $12,000 is 150 high. Door 4 ends up worth $6,907.
  worth = tab.attribute(css("path.worth"), "d") else ""
  expect worth.ends_with("H 258.6 V 63.7 H 280 V 150")
  expect (tab.attribute(css("circle.best"), "cx") else "").starts_with("197.5")

  tab.click(css(".offer.best"))
  expect text_of(tab, ".time") == "3.8 s" and doors_with(tab, "lit") == [7]
}

test "the best press of the round is told so" with test_tabs {
  tab = start_round(7)
  wait(8s)
  wait_until(() => doors_with(tab, "lit") == [5])
  open_replay(tab)
  expect text_of(tab, ".timing h2") == "Well read" and tab.count(css(".offer.best")) == 0
  expect tab.is_visible("The spotlight never offered you anything better.")

  // Door 5's odds are 53%, so the dot is just under halfway up to $12,000.
  height = (tab.attribute(css("circle.yours"), "cy") else "").to_float() else 0.0
  expect 76.0 < height < 78.0
}

// In the third round, Percy leaves the player's door shut just before the press, which says
// nothing.
test "a press isn't beaten by an earlier one at the same door and odds" with test_tabs {
  set_time_limit(120s)
  tab = start_match(:percy)
  for number in 1..=3 {
    if number > 1 { tab.click("Next round") }
    tab.click("Pick door 7")
    wait(8s)
    open_replay(tab)
  }

  expect tab.texts(css(".offer"))
    == ["Your choice: door 4 at 8.0 s 44% odds on $11,000, worth $4,857"]
  expect tab.count(css("circle.best")) == 0
}

// A finer frame rate lets the press come between tenths of a second.
fn replay_of_press(deal: Deal, press_at: Duration) -> BrowserTab {
  tab = deal.start_match()
  tab.set_frame_rate(100)
  tab.click("Pick door 7")
  wait(press_at)
  tab.set_frame_rate(10)
  open_replay(tab)
  tab
}

// His linger makes door 2 worth $9,308 at 2.3 s, but the spotlight leaves it at 2.36.
test "an offer that lasted 0.06 s isn't the best press" with test_tabs {
  set_time_limit(120s)
  tab = replay_of_press(:sal_lingers_before_prize, 2600ms)
  expect text_of(tab, ".timing h2") == "Misread"
  expect text_of(tab, ".offer.best *")
    == "Best press: door 2 at 1.8 s|36% odds on $12,000, worth $4,311"

  // The dot is 1.88 of 2.6 seconds along a graph that's 280 wide.
  expect (tab.attribute(css("circle.best"), "cx") else "").starts_with("202.4")
}

test "a press that catches such an offer gets all of its worth" with test_tabs {
  set_time_limit(120s)
  tab = replay_of_press(:sal_lingers_before_prize, 2330ms)
  expect text_of(tab, ".winnings") == "$12,000" and text_of(tab, ".timing h2") == "Well read"
  expect text_of(tab, ".offer *")
    == "Your choice: door 2 at 2.3 s|78% odds on $12,000, worth $9,308"
  expect tab.is_visible("The spotlight never offered you anything better.")
}

test "with no good bet, a loss is a shot in the dark, and a win is a lucky guess" with test_tabs {
  (press_at, verdict, offer, won) = each(
    (1500ms, "A shot in the dark", "3% odds on $12,000, worth $342", "$0"),
    (3300ms, "A lucky guess", "10% odds on $11,000, worth $1,107", "$11,000"),
  )
  tab = start_round(7)
  wait(press_at)
  open_replay(tab)
  expect verdict_shown(tab) == "{verdict}|No door was a good bet when you chose."
  expect text_of(tab, ".offer.yours small") == offer and text_of(tab, ".winnings") == won
}

test "a press on the favorite that loses is a good call" with test_tabs {
  set_time_limit(120s)
  tab = replay_of_press(:monty_pauses_before_prize, 1500ms)
  expect verdict_shown(tab) == "Good call, bad luck|You followed the clues, and in good time."
  expect text_of(tab, ".offer.yours small") == "35% odds on $12,000, worth $4,229"
  expect text_of(tab, ".winnings") == "$0"
}

test "a win on a door that the clues didn't favor is against the odds" with test_tabs {
  set_time_limit(120s)
  tab = replay_of_press(:monty_pauses_before_prize, 2s)
  expect verdict_shown(tab) == "Against the odds|The clues favored door 1."
  expect text_of(tab, ".offer.yours small") == "17% odds on $12,000, worth $2,057"
  expect text_of(tab, ".offer.best strong") == "Best press: door 1 at 1.4 s"
  expect text_of(tab, ".winnings") == "$12,000"
}

fn offer_figures(reading: Reading, door: Door) -> List<Text> {
  [
    percent(reading.odds.of(door)),
    dollars(reading.stage.prize()),
    rough_dollars(reading.worth(door)),
  ]
}

// Lou opens door 1, glances right, pauses and lingers at door 2, walks past door 3 and pauses at
// door 4. Only one deal in 7,000 does that, which is too few to pass over the others on the page.
test "a press on the favorite after its odds have fallen is well read, but late" {
  round = rules.pressed_after(:lou, 2, "o>w plw w p", 7000)
  outcome = round.outcome else panic("the press did nothing")
  replay = round.replay()
  expect outcome.choice == 2
  expect remarks(judge(Contest(:lou, 0), replay, 2), outcome)
    == ("Well read, but late", "You could have had a better deal sooner.")
  expect offer_figures(replay.final_reading(), 2) == ["53%", "$11,000", "$5,857"]

  best = replay.better_offer(2) else panic("nothing was better")
  expect best.stage.spotlight == 2 and seconds(best.at) == "6.6 s"
  expect offer_figures(best, 2) == ["77%", "$11,000", "$8,422"]
}

const no_verdict = "If you'd known his habits|These odds use habits that you hadn't been told."

// The odds under the doors at the press, in whole percent.
fn last_odds(tab: BrowserTab) -> List<Int> {
  tab.click(css(".offer.yours"))
  tab.texts(css(".odds li")).map(shown => shown.replace("%", "").to_int() else 0)
}

test "no press against the Stranger gets a verdict, at once or from the summary" with test_tabs {
  set_time_limit(5m)
  tab = start_match(:stranger)
  _ = hurry_through_round(tab)

  // Against anyone else, this press would be a misreading.
  tab.click("Pick door 7")
  wait(10s)
  open_replay(tab)
  poor_offers = text_of(tab, ".offer *")
  expect verdict_shown(tab) == no_verdict and last_odds(tab).max() == 61
  expect poor_offers.starts_with("Your choice: door 8 at 10.0 s|2% odds on $10,000, worth $")
  expect poor_offers.contains("|Best press: ") and text_of(tab, ".winnings") == "$0"
  tab.click("Next round")

  // And this one, on the likeliest door, wins.
  tab.click("Pick door 7")
  wait(19s)
  wait_until(() => doors_with(tab, "lit") == [9])
  open_replay(tab)
  (good_offers, odds) = (text_of(tab, ".offer *"), last_odds(tab))
  expect verdict_shown(tab) == no_verdict and odds.max() == odds[9 - 1]
  expect doors_with(tab, "winner") == doors_with(tab, "held")
  expect good_offers == "Your choice: door 9 at 19.7 s|45% odds on $9,000, worth $4,017"
  tab.click("Next round")
  for _ in 0..2 { _ = hurry_through_round(tab) }

  for number in 1..=5 {
    tab.click("Replay round {number}")
    expect verdict_shown(tab) == no_verdict
    if number == 2 { expect text_of(tab, ".offer *") == poor_offers }
    if number == 3 { expect text_of(tab, ".offer *") == good_offers }
    tab.click("Final score")
  }
}

test "a round that times out against the Stranger still says so" with test_tabs {
  set_time_limit(5m)
  tab = start_match(:stranger)
  tab.click("Pick door 7")
  while not tab.is_visible("See the replay") { wait(2s) }

  tab.click("See the replay")
  expect verdict_shown(tab) == "Out of time|You kept your first pick."
}

test "each of the other hosts still gives a verdict" with test_tabs {
  tab = start_match(each(Host.all.filter(host => host != :stranger)))
  tab.click("Pick door 7")
  wait(1500ms)
  open_replay(tab)
  expect verdict_shown(tab).ends_with("|No door was a good bet when you chose.")
}

test "in practice, a press against the Stranger gets its verdict and its reasons" with test_tabs {
  set_time_limit(5m)
  tab = start_practice(:stranger)
  _ = hurry_through_round(tab)
  tab.click("Pick door 7")
  wait(10s)
  open_replay(tab)
  odds = last_odds(tab)
  expect odds[8 - 1] == 2 and odds.max() == 61 and doors_with(tab, "held") == [8]
  expect text_of(tab, ".timing h2") == "Misread" and doors_with(tab, "winner") != [8]
  tab.type("Time", "1400")
  expect text_of(tab, ".reason").starts_with("He does that ")
}
