import test_tabs { BoundingBox, BrowserTab, css, wait }
import ../helpers {
  doors_with, host_does, host_door, start_match, start_practice, start_round, switch_to, text_of,
  wait_until,
}
import ../helpers/deals { Deal }
import ../helpers/screens { Screen, windows }
import ../rules/doors { Door }

with test_tabs

// `point_at` fails if anything lies over its target at that point.
test "on a phone, the curtain doesn't hide the start of door 1's tag" {
  set_time_limit(120s)
  tab = start_round(1)
  tab.resize(390, 800)
  wait(2s)
  expect doors_with(tab, "held") == [1]
  tab.point_at(css(".tag"), 3.0, tab.bounding_box(css(".tag")).height / 3.0)
}

// The stage has three shapes: upright on a phone, on its side, and in a large window.
const shapes = [(390, 800), (844, 390), (1280, 800)]

// The tag's two top corners and its tip, as shares of its width and height.
const outline = [(0.03, 0.2), (0.97, 0.2), (0.5, 0.88)]

fn middle(box: BoundingBox) -> F64 { box.x + box.width / 2.0 }

fn expect_whole_tag(tab: BrowserTab, door: Door, sizes: [(Int, Int)]) {
  expect doors_with(tab, "held") == [door]
  for size in sizes {
    tab.resize(size.0, size.1)
    (tag, stage) = (tab.bounding_box(css(".tag")), tab.bounding_box(css(".theater")))
    expect stage.x <= tag.x and tag.x + tag.width <= stage.x + stage.width and stage.y <= tag.y

    // Its tip comes down on the top of its own door.
    frame = tab.bounding_box(css(".held .frame"))
    expect (middle(tag) - middle(frame)).abs() < 1.0
    expect (frame.y - (tag.y + tag.height)).abs() < tag.height / 4.0
    for (across, down) in outline {
      tab.point_at(css(".tag"), across * tag.width, down * tag.height)
    }
  }
}

// Picks a door and switches to its mirror image, looking at the tag on every screen.
fn follow_tag(pick: Door, sizes: [(Int, Int)]) {
  choice = 13 - pick
  tab = start_round(pick)
  expect_whole_tag(tab, pick, sizes)
  switch_to(tab, choice)
  expect_whole_tag(tab, choice, sizes)
  tab.click("See the replay")
  expect_whole_tag(tab, pick, sizes)
  tab.click(css(".offer.yours"))
  expect_whole_tag(tab, choice, sizes)
}

test "at every door, the whole tag shows and points at it, in the round and in its replay" {
  set_time_limit(5m)
  follow_tag(each(1..=6), shapes)
}

test "beside either curtain, the whole tag shows in a window of any size" {
  set_time_limit(5m)
  follow_tag(each(1, 12), [(360, 640)] + windows)
}

test "on a practice's lower stage, the whole tag still shows beside either curtain" {
  set_time_limit(5m)
  door = each(1, 12)
  tab = start_practice(:monty)
  tab.click("Pick door {door}")
  expect_whole_tag(tab, door, shapes)
}

test "on a phone, the arrow of a glance off the end of the row stays on the stage" {
  set_time_limit(120s)
  tab = start_match(:sal)
  tab.click("Pick door 2")
  wait(18s)
  wait_until(() => host_does(tab, "look_right"))
  tab.resize(390, 800)
  (arrow, stage) = (tab.bounding_box(css(".gaze")), tab.bounding_box(css(".theater")))
  expect host_door(tab) == 12 and arrow.x + arrow.width <= stage.x + stage.width
}

test "wherever the host glances, the arrow's point shows, and is on the side that he looks to" {
  set_time_limit(5m)
  tab = if each(true, false) { start_match(:sal) } else { start_practice(:sal) }
  tab.click("Pick door 2")
  var glances = List<(Int, Bool)>()
  for _ in 0..6 {
    wait_until(() => tab.count(css(".gaze")) == 1)
    is_left = host_does(tab, "look_left")
    glances.push((host_door(tab), is_left))
    for size in shapes {
      tab.resize(size.0, size.1)
      point = css(".gaze :last-child")
      box = tab.bounding_box(point)
      expect (middle(box) < middle(tab.bounding_box(css(".host .tie")))) == is_left
      tab.point_at(point, box.width * if is_left { 0.1 } else { 0.9 }, box.height / 2.0)
    }

    wait(1s)
  }

  // These are the ones that come closest to a curtain.
  expect glances.has((1, true)) and glances.has((11, false)) and glances.has((12, false))
}

fn expect_uncovered(tab: BrowserTab, selector: Str, across: F64, down: F64) {
  box = tab.bounding_box(css(selector))
  tab.point_at(css(selector), across * box.width, down * box.height)
}

test "on a phone, the host hurries the length of the row, and he and his words show whole" {
  set_time_limit(120s)
  tab = Deal.monty_pauses_at_prize.start_match()
  tab.click("Pick door 12")
  tab.resize(360, 640)
  wait(1500ms)
  expect host_does(tab, "ponder") and host_door(tab) == 1
  tab.click("Switch to door 1")
  wait(750ms)
  expect host_does(tab, "walk") and 1 < host_door(tab) < 12
  wait(1250ms)
  expect host_door(tab) == 12 and doors_with(tab, "open") == [12]
  expect text_of(tab, ".controls h2") == "Monty opens door 12, which you gave up…"
  expect Screen { width: 360, height: 640 }.shows(tab, ".host, .controls h2")

  // His raised elbow, and then the hand that cheers, reach as far as the curtain.
  expect_uncovered(tab, ".host g + .sleeve", 0.99, 0.6)
  wait(1100ms)
  expect text_of(tab, ".controls h2") == "You win $12,000!"
  expect_uncovered(tab, ".host .sleeve + .skin", 0.8, 0.5)
}
