// These hold the habits that the page lists against the odds that it shows.
import test_tabs { BrowserTab, css, wait }
import ./helpers {
  go_onward, hurry_through_match, open_game, start_match, start_practice, text_of, wait_for_result,
}
import ./rules/doors { all_doors }
import ./rules/habits { Glancing, Opening, Pausing }
import ./rules/hosts { Host }
import ./rules/stage { Move, Stage }
import ./words { percent }

with test_tabs

const mask = "His pauses mean something|His choice of goat might|So might a glance"

table billing(host: Host) -> Str {
  :monty    => "Slows near the prize|Opens goats on a whim|Never glances"
  :lou      => "Slows near the prize|Prefers the closest goat|Glances toward the prize"
  :dex      => "Hurries past the prize|Opens goats on a whim|Never glances"
  :percy    => "Pauses for effect|Keeps clear of the prize|Glances toward the prize"
  :sal      => "Stalls one door early|Opens goats on a whim|Looks away from the prize"
  :stranger => mask
}

fn listed(tab: BrowserTab) -> Text { text_of(tab, ".dossier strong") }

fn listed_habits(tab: BrowserTab) -> Habits {
  titles = tab.texts(css(".dossier strong"))
  Habits {
    pausing: Pausing.all.first_where(it => it.title == titles[0]) else panic("no such pausing"),
    opening: Opening.all.first_where(it => it.title == titles[1]) else panic("no such opening"),
    glancing: Glancing.all.first_where(it => it.title == titles[2]) else panic("no such glancing"),
  }
}

// Picks door 2 in round 1, door 4 in round 2, and so on. The long round runs until it times out.
fn play_match(tab: BrowserTab, host: Host, long_round: Int?) {
  for number in 1..=5 {
    expect listed(tab) == billing(host)
    tab.click("Pick door {2 * number}")
    wait(6s)
    expect listed(tab) == billing(host) and tab.count(css(".host.as-{host.name}")) == 1
    if long_round != number { tab.press("space") }
    while tab.count(css(".controls .row")) == 0 { wait(2s) }

    expect listed(tab) == billing(host)
    go_onward(tab)
  }
}

fn move_told(tab: BrowserTab) -> Move {
  deeds = [
    (" leaves ", Move.walk),
    (" pauses ", Move.pause),
    (" lingers ", Move.linger),
    (" opens ", Move.open),
    (" left ", Move.glance_left),
    (" right ", Move.glance_right),
  ]
  told = text_of(tab, ".commentary strong")
  (deeds.first_where(deed => told.contains(deed.0)) else panic("{told} tells of no move")).1
}

// Odds of exactly 27.5% do come up, and the last bit of a float decides which way they're rounded.
fn rounds_to(share: F64, shown: Str) -> Bool {
  shown == percent(share * (1.0 - 1e-12)) or shown == percent(share * (1.0 + 1e-12))
}

// Steps through a replay as a player with a pencil would, multiplying each door's chances together.
// The odds on the screen have to agree at every clue. It returns the last ones.
fn follow_replay(tab: BrowserTab, habits: Habits, pick: Int) -> List<Text> {
  var stage = Stage(pick), weights = List.filled(12, 1.0), odds = List<Text>()
  var told = text_of(tab, ".commentary strong")
  loop {
    tab.click("Next clue")
    if text_of(tab, ".commentary strong") == told { return odds }
    told = text_of(tab, ".commentary strong")

    // The commentary leaves out his walking on from an open door.
    if not told.replace(" shut", "").ends_with("door {stage.host}.") {
      expect stage.is_open(stage.host)
      stage.begin(:walk, 0)
    }

    move = move_told(tab)
    for door in all_doors {
      weights[door - 1] *= F64(habits.chance(stage, door, move)) / 10_000.0
    }

    stage.begin(move, 0)
    odds = tab.texts(css(".odds li"))
    for door in all_doors {
      (shown, share) = (odds[door - 1], weights[door - 1] / weights.sum())
      expect if stage.is_open(door) { shown == "goat" } else { rounds_to(share, shown) }
    }
  }
}

// From the summary, checks each round's replay and its line of the table by the listed habits.
fn check_odds(tab: BrowserTab, host: Host) {
  habits = listed_habits(tab)
  for number in 1..=5 {
    cells = tab.texts(css("tbody tr:nth-child({number}) > *"))
    choice = cells[1].to_int() else panic("{cells[1]} isn't a door")
    tab.click("Replay round {number}")
    expect tab.count(css(".host.as-{host.name}")) == 1
    expect cells[2] == follow_replay(tab, habits, 2 * number)[choice - 1]
    tab.click("Final score")
  }
}

test "the lobby lists each host's own habits, and rehearses with him" {
  tab = open_game()
  for host in Host.all {
    tab.click(host.full_name)
    expect listed(tab) == billing(host) and tab.count(css(".host.as-{host.name}")) == 1
  }
}

test "every host's odds on the screen follow from his listed habits, to the last goat" {
  set_time_limit(5m)
  host = each(Host.all)
  tab = start_match(host)
  play_match(tab, host, long_round: 3)
  expect (listed(tab) == billing(host)) == (host != :stranger)
  check_odds(tab, host)
}

test "each time, the Stranger is masked again, and is unmasked as what he was in that match" {
  set_time_limit(5m)
  tab = start_match(:stranger)
  var unmasked = Set<Habits>()
  for _ in 0..3 {
    play_match(tab, :stranger, long_round: none)
    check_odds(tab, :stranger)
    unmasked.add(listed_habits(tab))
    tab.click("Play again")
  }

  expect unmasked.size > 1
}

test "in practice, the Stranger's habits are listed from the start, and the odds follow from them" {
  set_time_limit(5m)
  tab = start_practice(:stranger)
  habits = listed_habits(tab)
  for number in 1..=5 {
    tab.click("Pick door {2 * number}")
    wait(6s)
    expect listed_habits(tab) == habits
    tab.press("space")
    wait_for_result(tab)
    go_onward(tab)
  }

  expect listed_habits(tab) == habits and text_of(tab, ".habits h2") == "His habits"
  check_odds(tab, :stranger)
}

test "Play for real masks the Stranger again, and draws his habits afresh" {
  set_time_limit(5m)
  tab = start_practice(:stranger)
  var repeats = 0
  for _ in 0..4 {
    practiced = listed_habits(tab)
    _ = hurry_through_match(tab)
    tab.click("Play for real")
    play_match(tab, :stranger, long_round: none)
    if listed_habits(tab) == practiced { repeats += 1 }
    tab.click("Choose another host")
    expect listed(tab) == mask
    tab.click("Practice with The Stranger")
  }

  expect repeats <= 1
}
