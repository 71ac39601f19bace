import test_tabs { BrowserTab, css, wait }
import ./helpers {
  doors_with, drumroll_time, go_onward, hurry_through_match, open_game, start_match, switch_to,
  text_of, wait_until,
}

with test_tabs

// What the player saw at the end of a round.
data Seen { choice: Int, prize_door: Int, stake: Text }

// Plays a round by always taking the door with the most marks for pauses, after eleven seconds.
fn play_round(tab: BrowserTab) -> Seen {
  tab.click("Pick door 7")
  wait(11s)
  open = doors_with(tab, "open")
  closed = List.filled_by(12, i => i + 1).filter(door => not open.has(door))
  pauses = closed.max_by(door => tab.count(css(".notes-{door} :is(.paused, .lingered)")))
  wanted = pauses else panic("no door is closed")
  wait_until(() => doors_with(tab, "lit") == [wanted] or doors_with(tab, "open").has(wanted))

  // The total mustn't give the answer away during the drumroll.
  before = text_of(tab, ".winnings")
  tab.press("space")
  wait(drumroll_time(tab) - 100ms)
  expect text_of(tab, ".winnings") == before
  wait(200ms)
  Seen {
    choice: doors_with(tab, "held")[0],
    prize_door: doors_with(tab, "winner")[0],
    stake: text_of(tab, ".prize"),
  }
}

fn play_match(tab: BrowserTab) -> List<Seen> {
  var rounds = List<Seen>()
  for number in 1..=5 {
    expect text_of(tab, ".round-number") == "Round {number} of 5"
    rounds.push(play_round(tab))
    go_onward(tab)
  }

  rounds
}

fn amount(text: Str) -> Int {
  text.replace("$", "").replace(",", "").to_int() else panic("{text} isn't an amount")
}

fn total(rounds: [Seen]) -> Text {
  won = rounds.filter(it => it.choice == it.prize_door).sum(it => amount(it.stake))
  "${won.with_commas()}"
}

fn column(tab: BrowserTab, number: Int) -> List<Text> {
  tab.texts(css("tbody tr > :nth-child({number})"))
}

test "the summary tells each round as it happened, and adds up the wins" {
  set_time_limit(5m)
  tab = open_game()
  tab.click("Play against Monty")
  rounds = play_match(tab)
  expect 0 < rounds.count(it => it.choice == it.prize_door) < 5
  expect text_of(tab, ".total h2") == "You took {total(rounds)} from Monty"
  expect column(tab, 2) == rounds.map(it => "{it.choice}")
  expect column(tab, 4) == rounds.map(it => it.stake)
  expect column(tab, 5) == rounds.map(it => "{it.prize_door}")
  expect column(tab, 6)
    == rounds.map(it => if it.choice == it.prize_door { copy it.stake } else { Text("$0") })
  expect 20_000 <= amount(total(rounds)) < 30_000 and tab.count(css(".earned")) == 2
  expect text_of(tab, ".remarks").ends_with("The next star is at $30,000.")

  // Each replay is of its own round, and agrees with the table about the odds and their worth.
  (odds, remarks) = (column(tab, 3), text_of(tab, ".remarks"))
  var worth = 0
  for i, seen in rounds {
    tab.click("Replay round {i + 1}")
    expect text_of(tab, ".offer.yours strong").starts_with("Your choice: door {seen.choice} at")
    offer = text_of(tab, ".offer.yours small")
    worth += amount(offer.strip_prefix("{odds[i]} odds on {seen.stake}, worth ") else offer)
    tab.click("Final score")
  }

  // Each of the five figures was rounded to a dollar.
  expect any slack in -2..=2 { remarks.contains("worth ${(worth + slack).with_commas()},") }
}

test "the best match against a host outlasts a reload, and a worse one doesn't replace it" {
  set_time_limit(5m)
  tab = open_game()
  tab.store(:local, "records", `{"best": {"monty": 500, "lou": 60000}}`)
  tab.click("Play against Monty")
  won = total(play_match(tab))
  expect tab.has_text(css(".remarks"), "That's your best against him.")

  tab.click("Choose another host")
  tab.click("Lazy Lou")
  tab.click("Play against Lou")
  _ = play_match(tab)
  expect not tab.has_text(css(".remarks"), "That's your best against him.")

  tab.reload()
  expect tab.texts(css(".best"))[..3] == ["Best {won}", "Best $60,000", "Not played"]
}

test "a match with a pause, at the relaxed pace, counts as a best" {
  set_time_limit(5m)
  tab = open_game()
  tab.store(:local, "records", `{"best": {"monty": 500}}`)
  tab.click("Play against Monty")
  tab.click("How to play")
  tab.click("Relaxed pace")
  tab.click("Got it")
  for _ in 0..5 {
    tab.click("Pick door 7")
    tab.click("Pause")
    tab.click("Resume")
    switch_to(tab, 5)
    go_onward(tab)
  }

  won = text_of(tab, ".total h2 strong")
  tab.click("Choose another host")
  expect amount(won) > 500 and tab.texts(css(".best"))[0] == "Best {won}"
}

test "the Stranger's habits are kept back until the end, and Play again starts afresh" {
  set_time_limit(5m)
  tab = open_game()
  tab.click("The Stranger")
  tab.click("Play against The Stranger")
  expect tab.is_visible("His pauses mean something")
  _ = play_match(tab)
  expect tab.is_visible("The Stranger, unmasked")
    and not tab.is_visible("His pauses mean something")
  expect tab.has_text(css(".remarks"), "your choices were worth $")
  tab.click("Play again")
  expect text_of(tab, ".standing span") == "Round 1 of 5|Won $0"
}

test "a practice's summary has no stars and no word of a best, even just after a real best" {
  set_time_limit(5m)
  tab = open_game()
  tab.store(:local, "records", `{"best": {"monty": 500}}`)
  tab.click("Play against Monty")
  _ = play_match(tab)
  expect tab.count(css(".stars")) == 1
  expect tab.has_text(css(".remarks"), "best") and tab.has_text(css(".remarks"), "star")

  tab.click("Choose another host")
  tab.click("Practice with Monty")
  won = total(play_match(tab))
  expect text_of(tab, ".total h2") == "You'd have taken {won} from Monty"
  expect tab.count(css(".stars")) == 0
  expect not tab.has_text(css(".remarks"), "best") and not tab.has_text(css(".remarks"), "star")
  expect text_of(tab, ".total button") == "Practice again|Play for real|Choose another host"
  tab.click("Choose another host")
  expect tab.is_visible("Practice with Monty")
}

test "a first match that wins nothing is a best of $0, though its summary doesn't say so" {
  set_time_limit(5m)
  tab = start_match(:monty)
  _ = hurry_through_match(tab)
  expect text_of(tab, ".total h2") == "You took $0 from Monty"
  expect text_of(tab, ".remarks").ends_with("The next star is at $10,000.")
  expect not tab.has_text(css(".remarks"), "best")
  tab.click("Choose another host")
  expect tab.texts(css(".best"))[0] == "Best $0"
}

test "a match that only equals the best isn't called one, and three stars have no next" {
  set_time_limit(5m)
  tab = open_game()
  tab.store(:local, "records", `{"best": {"monty": 35000}}`)
  tab.click("Play against Monty")
  for _ in 0..5 {
    tab.click("Pick door 7")
    switch_to(tab, 5)
    go_onward(tab)
  }

  expect text_of(tab, ".total h2") == "You took $35,000 from Monty"
  expect tab.count(css(".earned")) == 3
  expect not tab.has_text(css(".remarks"), "best") and not tab.has_text(css(".remarks"), "star")
}

test "the rounds sort either way, ties stay in order, and each link is still to its own round" {
  set_time_limit(5m)
  tab = start_match(:monty)
  expect hurry_through_match(tab) == [5, 5, 10, 4, 5]
  for order in [[4, 1, 2, 5, 3], [3, 1, 2, 5, 4]] {
    tab.click("Prize door")
    expect column(tab, 1) == order.map(number => "Replay {number}")
  }

  tab.click(css("tbody tr:first-child button"))
  expect text_of(tab, ".round-number") == "Round 3 of 5" and tab.count(css(".booth")) == 1
}
