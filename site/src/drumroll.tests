import test_tabs { BrowserTab, css, wait }
import ./helpers { doors_with, start_match, start_practice, start_round, text_of, wait_until }
import ./rules/hosts { Host }

with test_tabs

fn press_on(tab: BrowserTab, door: Int) {
  wait_until(() => doors_with(tab, "lit") == [door])
  tab.press("space")
}

fn has_result(tab: BrowserTab) -> Bool { tab.is_visible("See the replay") }

fn relax(tab: BrowserTab) {
  tab.click("How to play")
  tab.click("Relaxed pace")
  tab.click("Got it")
}

test "a drumroll lasts 3 s after a switch and 1.5 s after a stay, whatever the host, mode and pace" {
  set_time_limit(5m)
  host = each(Host.all)
  tab = if each(true, false) { start_match(host) } else { start_practice(host) }
  if each(true, false) { relax(tab) }
  for (is_switch, length) in [(true, 3s), (false, 1500ms), (true, 3s)] {
    tab.click("Pick door 7")
    wait_until(() => doors_with(tab, "lit").any(door => (door != 7) == is_switch))
    tab.press("space")
    wait(length - 10ms)
    expect not has_result(tab)
    wait(20ms)
    expect has_result(tab)
    tab.click("Next round")
  }
}

test "a drumroll keeps time behind the help, after P, and in a hidden tab" {
  tab = start_round(7)
  press_on(tab, 3)
  way = each("?", "p", "hide")
  if way == "hide" { tab.hide() } else { tab.press(way) }
  wait(2900ms)
  expect doors_with(tab, "winner") == []
  wait(200ms)
  expect doors_with(tab, "winner") == [5]
}
