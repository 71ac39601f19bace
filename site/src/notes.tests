import test_tabs { BrowserTab, css, wait }
import ./helpers { host_does, host_door, open_game, start_match, start_round, wait_until }
import ./helpers/screens { windows }

with test_tabs

test "a pause is noted under the door where the host stands, and a long one replaces it" {
  tab = start_round(7)
  expect tab.count(css("li .mark")) == 0
  wait_until(() => host_does(tab, "ponder"))
  expect tab.is_visible("hmm…")
  expect tab.count(css("li .paused")) == tab.count(css(".notes-{host_door(tab)} .paused")) == 1
  expect tab.count(css(".notes-{host_door(tab)} .passed")) == 0

  wait_until(() => host_does(tab, "sweat"))
  expect tab.is_visible("HMMMM…")
  expect tab.count(css(".notes-{host_door(tab)} .lingered:last-child")) == 1
}

// Whether all of every mark under a door is inside that door's box, which hides what spills out.
fn shows_whole_marks(tab: BrowserTab, door: Int) -> Bool {
  if tab.count(css(".notes-{door} .mark")) == 0 { return true }
  box = tab.bounding_box(css(".notes-{door}"))
  tab.bounding_boxes(css(".notes-{door} .mark")).all(
    mark => box.x <= mark.x
      and mark.x + mark.width <= box.x + box.width
      and box.y <= mark.y
      and mark.y + mark.height <= box.y + box.height
  )
}

test "on a phone, the newest marks under a busy door can be seen" {
  set_time_limit(120s)
  tab = start_round(7)
  tab.resize(360, 640)
  wait(55s)
  expect tab.count(css(".notes-5 .mark")) == 7 and shows_whole_marks(tab, 5)
}

test "when a door has all the marks that it keeps, each can be seen in a window of any size" {
  set_time_limit(5m)
  tab = start_match(:dex)
  tab.click("Pick door 1")
  while tab.count(css(".last-call")) == 0 { wait(2s) }

  tab.press("p")
  expect tab.count(css(".notes-5 .mark")) == most_marks and tab.count(css(".notes-5 .passed")) <= 1
  var cramped = List<(Int, Int)>()
  for (width, height) in windows {
    tab.resize(width, height)
    if not all_doors.all(door => shows_whole_marks(tab, door)) { cramped.push((width, height)) }
  }

  expect cramped == []
}

test "the help says how many marks a door keeps, and that the odds count them all" {
  tab = open_game()
  tab.click("How to play")
  expect most_marks == 8
  expect tab.has_text(
    css("dialog"),
    "A door keeps only its last eight marks, but the replay's odds count them all.",
  )
}
