import test_tabs { css }
import ./helpers { host_does, host_door, start_round, wait_until }

with test_tabs

test "a pause is noted under the door where the host stands, and a long one replaces it" {
  tab = start_round(7)
  expect tab.count(css("li .mark")) == 0
  wait_until(() => host_does(tab, "ponder"))
  expect tab.is_visible("hmm…")
  expect tab.count(css("li .paused")) == tab.count(css(".notes-{host_door(tab)} .paused")) == 1
  expect tab.count(css(".notes-{host_door(tab)} .passed")) == 0

  wait_until(() => host_does(tab, "sweat"))
  expect tab.is_visible("HMMMM…")
  expect tab.count(css(".notes-{host_door(tab)} .lingered:last-child")) == 1
}
