import test_tabs { css, open_tab, wait }
import ./helpers { hurry_through_round, start_match, text_of, wait_for_result }

with test_tabs

test "two tabs that finish their matches at the same moment keep both scores" {
  set_time_limit(5m)
  tabs = [start_match(:monty), open_tab("/")]
  tabs[1].set_frame_rate(10)
  tabs[1].click("Dex Dasher")
  tabs[1].click("Play against Dex")
  for _ in 0..4 {
    for tab in tabs { _ = hurry_through_round(tab) }
  }

  for tab in tabs { tab.click("Pick door 7") }
  wait(1500ms)
  for tab in tabs { tab.press("space") }
  wait_for_result(tabs[0])
  won = tabs.map(tab => text_of(tab, ".winnings"))
  for tab in tabs {
    tab.reload()
    expect tab.texts(css(".best"))[..3] == ["Best {won[0]}", "Not played", "Best {won[1]}"]
  }
}
