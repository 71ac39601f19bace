import test_tabs { css, wait }
import ./helpers { hurry_through_match, hurry_through_round, start_match, text_of }

with test_tabs

test "Play again keeps the host, and every match hides its prizes afresh" {
  set_time_limit(5m)
  tab = start_match(:dex)
  first = hurry_through_match(tab)
  tab.click("Play again")
  expect tab.is_visible("Dex is waiting") and tab.count(css(".host.as-dex")) == 1
  second = hurry_through_match(tab)
  expect text_of(tab, ".total h2").ends_with("from Dex")

  tab.click("Choose another host")
  tab.click("Play against Dex")
  third = hurry_through_match(tab)
  expect first != second and second != third and third != first
}

test "a match whose last round times out keeps the first pick, and is recorded for its host" {
  set_time_limit(5m)
  tab = start_match(:lou)
  for _ in 0..4 { _ = hurry_through_round(tab) }

  tab.click("Pick door 9")
  while not tab.is_visible("Final score") { wait(2s) }

  won = text_of(tab, ".winnings")
  tab.click("Final score")
  cells = tab.texts(css("tbody tr:last-child > *"))
  expect cells[1] == "9" and cells[3] == "$500"
  tab.reload()
  expect tab.texts(css(".best"))[..3] == ["Not played", "Best {won}", "Not played"]
}
