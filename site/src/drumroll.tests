import test_tabs { BrowserTab, css, wait }
import ./helpers {
  doors_with, host_does, host_door, start_match, start_practice, start_round, text_of, wait_until,
}
import ./rules/hosts { Host }

with test_tabs

fn press_on(tab: BrowserTab, door: Int) {
  wait_until(() => doors_with(tab, "lit") == [door])
  tab.press("space")
}

fn has_result(tab: BrowserTab) -> Bool { tab.is_visible("See the replay") }

fn relax(tab: BrowserTab) {
  tab.click("How to play")
  tab.click("Relaxed pace")
  tab.click("Got it")
}

test "a drumroll lasts 3 s after a switch and 1.5 s after a stay, whatever the host, mode and pace" {
  set_time_limit(5m)
  host = each(Host.all)
  tab = if each(true, false) { start_match(host) } else { start_practice(host) }
  if each(true, false) { relax(tab) }
  for (is_switch, length) in [(true, 3s), (false, 1500ms), (true, 3s)] {
    tab.click("Pick door 7")
    wait_until(() => doors_with(tab, "lit").any(door => (door != 7) == is_switch))
    tab.press("space")
    wait(length - 10ms)
    expect not has_result(tab)
    wait(20ms)
    expect has_result(tab)
    tab.click("Next round")
  }
}

test "a drumroll keeps time behind the help, after P, and in a hidden tab" {
  tab = start_round(7)
  press_on(tab, 3)
  way = each("?", "p", "hide")
  if way == "hide" { tab.hide() } else { tab.press(way) }
  wait(2900ms)
  expect doors_with(tab, "winner") == []
  wait(200ms)
  expect doors_with(tab, "winner") == [5] and host_door(tab) == 7
}

fn host_place(tab: BrowserTab) -> Text? { tab.attribute(css(".host"), "transform") }

test "after a switch, the host walks to the first pick, and cheers or shrugs there" {
  (choice, gesture) = each((5, "cheer"), (4, "shrug"))
  tab = start_round(12)
  wait_until(() => doors_with(tab, "lit") == [choice])
  (place, door) = (host_place(tab), host_door(tab))
  tab.press("space")
  expect host_place(tab) == place
  wait(750ms)
  expect host_does(tab, "walk") and door < host_door(tab) < 12
  wait(750ms)
  expect not host_does(tab, "walk") and host_door(tab) == 12
  wait(1600ms)
  expect host_does(tab, gesture) and host_door(tab) == 12
}

test "after a stay or a timeout, the host stands still, and nothing opens until the result at 1.5 s" {
  set_time_limit(120s)
  tab = start_round(7)
  words = each("You stay with door 7…", "Time's up! You keep door 7…")
  if words.starts_with("You") { press_on(tab, 7) }
  wait_until(() => text_of(tab, ".controls h2") == words)
  (place, open) = (host_place(tab), doors_with(tab, "open"))
  always(
    () => text_of(tab, ".controls h2") == words
      and host_does(tab, "stand")
      and host_place(tab) == place
      and doors_with(tab, "open") == open,
    () => wait(1400ms),
  )

  wait(200ms)
  expect has_result(tab) and host_place(tab) == place
}
