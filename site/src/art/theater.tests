import test_tabs { css, wait }
import ../helpers { start_round }

with test_tabs

// `point_at` fails if anything lies over its target at that point.
test "on a phone, the curtain doesn't hide the start of door 1's tag" {
  set_time_limit(120s)
  tab = start_round(1)
  tab.resize(390, 800)
  wait(2s)
  tab.point_at(css(".tag"), 3.0, tab.bounding_box(css(".tag")).height / 3.0)
}
