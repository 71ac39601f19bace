import test_tabs { css, open_tab, wait }
import ./helpers {
  hurry_through_match, hurry_through_round, open_game, start_match, text_of, wait_for_result,
}

with test_tabs

test "two tabs that finish their matches at the same moment keep both scores" {
  set_time_limit(5m)
  tabs = [start_match(:monty), open_tab("/")]
  tabs[1].set_frame_rate(10)
  tabs[1].click("Dex Dasher")
  tabs[1].click("Play against Dex")
  for _ in 0..4 {
    for tab in tabs { _ = hurry_through_round(tab) }
  }

  for tab in tabs { tab.click("Pick door 7") }
  wait(1500ms)
  for tab in tabs { tab.press("space") }
  wait_for_result(tabs[0])
  won = tabs.map(tab => text_of(tab, ".winnings"))
  for tab in tabs {
    tab.reload()
    expect tab.texts(css(".best"))[..3] == ["Best {won[0]}", "Not played", "Best {won[1]}"]
  }
}

test "scores that can't be read count as none, and the next match is saved in their place" {
  set_time_limit(5m)
  tab = open_game()
  tab.store(:local, "records", "not json")
  tab.reload()
  tab.set_frame_rate(10)
  expect tab.texts(css(".best")) == List.filled(6, "Not played")

  tab.click("Play against Monty")
  _ = hurry_through_match(tab)
  won = text_of(tab, ".total h2 strong")
  tab.reload()
  expect tab.texts(css(".best"))[0] == "Best {won}"
}
