import test_tabs { css, wait }
import ../helpers { doors_with, frame, open_replay, stage_picture, start_round, text_of }

with test_tabs

test "the replay shows just what was on the stage at each moment" {
  tab = start_round(7)
  var live_pictures = List<Text>()
  for _ in 0..90 {
    live_pictures.push(stage_picture(tab))
    wait(frame)
  }

  open_replay(tab)
  for i, picture in live_pictures {
    tab.type("Time", "{i * 100}")
    expect stage_picture(tab) == picture
  }
}

// Monty walks past door 1, opens door 2, walks past door 3 and pauses at door 4. The odds were
// worked out by hand from his habits.
test "the odds under the doors follow the clues" {
  tab = start_round(7)
  wait(9s)
  open_replay(tab)
  tab.type("Time", "1399")
  expect text_of(tab, ".odds li") == "8%|8%|8%|8%|8%|8%|8%|8%|8%|8%|8%|8%"
  tab.type("Time", "1400")
  expect text_of(tab, ".odds li") == "3%|6%|9%|9%|9%|9%|9%|9%|9%|9%|9%|9%"
  tab.type("Time", "1960")
  expect text_of(tab, ".odds li") == "2%|goat|7%|10%|10%|10%|10%|10%|10%|10%|10%|10%"
  tab.type("Time", "4200")
  expect text_of(tab, ".odds li") == "1%|goat|5%|31%|21%|6%|6%|6%|6%|6%|6%|6%"
}

test "each ribbon is under its door, and the prize's and the player's are picked out" {
  tab = start_round(7)
  wait(9s)
  open_replay(tab)
  wait(5s)
  (prize, choice) = (doors_with(tab, "winner")[0], doors_with(tab, "held")[0])
  expect prize != choice
  expect tab.count(css(".ribbon-{prize}.prized")) == tab.count(css(".ribbon.prized")) == 1
  expect tab.count(css(".ribbon-{choice}.chosen")) == tab.count(css(".ribbon.chosen")) == 1

  // Door 4 is at 375, and its odds are 31.2% after the pause, which is 53 of 170 wide.
  edges = (tab.attribute(css(".ribbon-4"), "points") else "").words().list()
  expect edges.any(it => it.starts_with("401.5,")) and edges.any(it => it.starts_with("348.5,"))
}

test "the replay runs by itself, stops when it's moved by hand, and can start again" {
  tab = start_round(7)
  wait(9s)
  open_replay(tab)
  wait(1s)
  expect text_of(tab, ".time") == "2.5 s"

  tab.type("Time", "8000")
  wait(1s)
  expect text_of(tab, ".time") == "8.0 s" and doors_with(tab, "winner") == []
  tab.click("Play")
  wait(1s)
  expect doors_with(tab, "winner").size == 1
  tab.click("Play")
  expect text_of(tab, ".time") == "0.0 s"
}

test "dragging down the graph moves through the round" {
  tab = start_round(7)
  wait(9s)
  open_replay(tab)
  wait(500ms)
  graph = tab.bounding_box(css(".evidence"))
  tab.point_at(css(".evidence"), 50.0, 2.0)
  tab.pointer_down()
  tab.point_at(css(".evidence"), 50.0, graph.height / 2.0)
  expect text_of(tab, ".time") == "4.5 s"

  // Letting go is a click, whose place is rounded down to a whole pixel.
  tab.pointer_up()
  tab.point_at(css(".evidence"), 50.0, 2.0)
  expect text_of(tab, ".time") == "4.4 s"
}

test "an arrow key on the slider moves the replay by a tenth of a second" {
  set_time_limit(120s)
  tab = start_round(7)
  wait(9s)
  open_replay(tab)
  tab.type("Time", "4000")
  tab.press_in("Time", "right")
  expect text_of(tab, ".time") == "4.1 s"
}

test "either way, the arrow keys go through a whole replay in steps that show, and miss no light" {
  set_time_limit(120s)
  (start, key, end) =
    each(("0", "right", "3000"), ("0", "up", "3000"), ("3000", "left", "0"), ("3000", "down", "0"))
  tab = start_round(7)
  wait(3s)
  open_replay(tab)
  tab.type("Time", start)
  var lit = Set<Int>()
  while tab.value("Time") != end {
    before = text_of(tab, ".time")
    tab.press_in("Time", key)
    expect text_of(tab, ".time") != before
    if doors_with(tab, "winner") == [] {
      for door in doors_with(tab, "lit") { lit.add(door) }
    }
  }

  expect lit.size == 4
  tab.press_in("Time", key)
  expect tab.value("Time") == end
}

test "the clues can be stepped through, and each is put into words" {
  tab = start_round(7)
  wait(9s)
  open_replay(tab)
  expect text_of(tab, ".commentary *") == "Monty comes on.|Every door starts at 1 in 12."
  tab.click("Next clue")
  expect tab.texts(css(".commentary *")) == [
    "Monty leaves door 1 shut.",
    "Door 1 drops from 8% to 3%.",
    "He does that 26% of the time if the prize is behind door 1, and 81% if it isn't.",
  ]
  for _ in 0..3 { tab.click("Next clue") }

  expect tab.texts(css(".commentary *")) == [
    "Monty pauses at door 4.",
    "Door 4 climbs from 8% to 31%.",
    "He does that 74% of the time if the prize is behind door 4, and 14% if it isn't.",
  ]
  tab.click("Previous clue")
  tab.click("Previous clue")
  expect tab.is_visible("Monty opens door 2.") and text_of(tab, ".time") == "1.9 s"
}

test "the graph marks each tell at its door and its time" {
  tab = start_round(7)
  wait(5s)
  open_replay(tab)

  // Of the five seconds, he opened door 2 at 1.96 and paused at door 4 at 4.18.
  expect tab.attribute(css(".evidence .opening"), "d") == "M 195 392 m -16 0 h 32"
  expect tab.attribute(css(".evidence .pause"), "d") == "M 375 836 h 0.01"
}

test "for someone who asks for less motion, the replay opens at its end" {
  set_time_limit(120s)
  tab = start_round(7)
  tab.set_reduced_motion(true)
  wait(2s)
  open_replay(tab)
  expect tab.is_visible("Play") and doors_with(tab, "winner").size == 1
}
