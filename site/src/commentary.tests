import test_tabs { BrowserTab, css, wait }
import ./helpers { go_onward, host_does, open_replay, start_match, text_of }
import ./rules/hosts { Host }

with test_tabs

// Steps through the replay that's open. Each clue is a list of its sentences.
fn clues_told(tab: BrowserTab) -> List<List<Text>> {
  var told = [tab.texts(css(".commentary *"))].list()
  loop {
    tab.click("Next clue")
    sentences = tab.texts(css(".commentary *"))
    if told.last() == sentences { return told }
    told.push(sentences)
  }
}

fn tells_of_swing(clue: [Text]) -> Bool {
  clue[1].contains(" climbs ") or clue[1].contains(" drops ")
}

// Some clues tell of a door that climbs or drops. Each of those has a reason, and no other has.
fn explains_each_swing(told: [List<Text>]) -> Bool {
  told.any(clue => tells_of_swing(clue))
    and told.all(clue => clue.size == if tells_of_swing(clue) { 3 } else { 2 })
}

test "a real round's replay says at once why Dex's pause counts against a door" {
  tab = start_match(:dex)
  loop {
    tab.click("Pick door 7")
    wait(1500ms)
    if host_does(tab, "ponder") { break }
    tab.click("Back to the hosts")
    tab.click("Leave")
    tab.click("Play against Dex")
  }

  open_replay(tab)
  expect clues_told(tab)[1] == [
    "Dex pauses at door 1.",
    "Door 1 drops from 8% to 1%.",
    "He does that 6% of the time if the prize is behind door 1, and 66% if it isn't.",
  ]
}

test "to the last goat, a clue has a reason just when it says that a door climbs or drops" {
  set_time_limit(5m)
  tab = start_match(each(Host.monty, Host.percy))
  tab.click("Pick door 7")
  while not tab.is_visible("See the replay") { wait(2s) }

  tab.click("See the replay")
  told = clues_told(tab)
  expect explains_each_swing(told) and told.any(clue => clue[1] == "The odds hardly move.")
}

test "the Stranger's replays give reasons only once that match's summary has been shown" {
  set_time_limit(5m)
  tab = start_match(:stranger)
  for _ in 0..2 {
    for _ in 0..5 {
      tab.click("Pick door 7")
      wait(4s)
      open_replay(tab)
      told = clues_told(tab)
      expect told.any(clue => tells_of_swing(clue)) and told.all(clue => clue.size == 2)
      go_onward(tab)
    }

    tab.click("Replay round 1")
    expect explains_each_swing(clues_told(tab))
    expect text_of(tab, ".timing h2") == "If you'd known his habits"
    tab.click("Final score")
    tab.click("Play again")
  }
}
