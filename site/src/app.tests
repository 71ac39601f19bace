import test_tabs { css, wait }
import ./helpers { open_replay, start_round, text_of }

with test_tabs

test "pressing things at random never breaks the page" {
  set_time_limit(5m)
  tab = start_round(7)
  wait(2s)
  if each(true, false) { open_replay(tab) }
  tab.run_random_steps(40)
  expect tab.is_visible("The Host Hesitates")
}

test "README.md's example plays as it says" {
  tab = start_round(7)
  wait(8500ms)
  open_replay(tab)
  expect tab.texts(css(".winnings, .timing h2, .offer small"))
    == ["$11,000", "Well read", "53% odds on $11,000, worth $5,795"]
  deeds = List.filled_by(8, _ => {
    tab.click("Next clue")
    text_of(tab, ".commentary strong").replace("Monty ", "")
  })

  expect deeds.join(" ")
    == "leaves door 1 shut. opens door 2. leaves door 3 shut. pauses at door 4. lingers at door 4. "
      + "leaves door 4 shut. pauses at door 5. lingers at door 5."
}
