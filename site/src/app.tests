import test_tabs { wait }
import ./helpers { open_replay, start_round }

with test_tabs

test "pressing things at random never breaks the page" {
  set_time_limit(5m)
  tab = start_round(7)
  wait(2s)
  if each(true, false) { open_replay(tab) }
  tab.run_random_steps(40)
  expect tab.is_visible("The Host Hesitates")
}
