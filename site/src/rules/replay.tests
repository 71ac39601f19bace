import ./doors { all_doors }
import ./helpers { footage_of, montys_habits }
import ./hosts
import ./round { Round }

fn played_out(habits: Habits, prize: Door, pick: Door, seed: Int, ms: Int) -> Replay {
  var round = Round(habits, prize, pick, seed)
  round.advance(ms)
  Replay(habits, round.footage, round.clock)
}

test "the odds add up to one, and rule out just the open doors" (
  habits: Habits,
  prize: Door,
  pick: Door,
  seed: Int,
) {
  set_time_limit(120s)
  for reading in played_out(habits, prize, pick, seed, 3_600_000).readings {
    expect (all_doors.sum(door => reading.odds.of(door)) - 1.0).abs() < 1e-9
    expect all_doors.all(door => (reading.odds.of(door) == 0.0) == reading.stage.is_open(door))
  }
}

test "what happens later never changes the odds of an earlier moment" (habits: Habits, ms: u16) {
  cut_short = played_out(habits, 4, 9, 1, ms)
  expect played_out(habits, 4, 9, 1, 70_000).reading_at(ms) == cut_short.final_reading()
}

test "rounds that look the same get the same odds, wherever their prizes are" {
  var alike = 0
  for seed in 0..100 {
    one = played_out(montys_habits, 7, 3, seed, 4000)
    other = played_out(montys_habits, 11, 3, seed, 4000)
    if one.readings.map(it => it.stage) != other.readings.map(it => it.stage) { continue }
    alike += 1
    expect one == other
  }

  expect alike > 50
}

test "a clue counts from the moment that it shows" {
  replay = Replay(montys_habits, footage_of(7, "p"), 2000)
  expect replay.reading_at(1399).odds == Odds.even()
  expect (replay.reading_at(1400).worth(1) - 12_000.0 * 74.0 / 210.0).abs() < 1e-6
}

test "the best offer is for the door that was lit, and not for the favorite" {
  // The long pause makes door 1 a strong favorite, but the spotlight has left it by then.
  var footage = footage_of(7, "pl")
  footage.shots[1].stage.move_spotlight(2300)
  best = Replay(montys_habits, footage, 3000).best_offer()
  expect best?.at == 1400 and best?.stage.spotlight == 1
}

test "an offer counts once the round has gone on for exactly 0.2 s" {
  footage = footage_of(7, "p")
  expect Replay(montys_habits, footage, 1599).best_offer() is none
  expect Replay(montys_habits, footage, 1600).best_offer()?.at == 1400
}

test "an offer doesn't count if its worth drops within 0.2 s, though its door stays lit" {
  // The pause makes door 1 a good offer, and walking on from it so soon takes some of that back.
  var footage = footage_of(7, "pw")
  (walks_at, best_at) = each((1599, 1599), (1600, 1400))
  footage.shots[1].at = walks_at
  expect Replay(montys_habits, footage, 3000).best_offer()?.at == best_at
}

test "a clue that says nothing doesn't cut an offer short" (prize: Door, seed: Int) {
  // This host's pauses and glances mean nothing, but they can change the odds' last bits.
  idle = Habits { pausing: :idle, opening: :whim, glancing: :steady }
  replay = played_out(idle, prize, 7, seed, 30_000)
  for i in 1..replay.readings.size - 2 {
    (offer, next) = (replay.readings[i], replay.readings[i + 1])
    if next.is_new_move
        and next.stage.move == :pause
        and replay.readings[i + 2].at >= offer.at + 200 {
      expect replay.offer_counts(i)
    }
  }
}

data Press { door: Door, worth: F64 }

// This presses at each moment of a round in turn, and keeps its own note of the best so far.
test "a press is beaten just when an offer that lasted 0.2 s was worth more in whole dollars" (
  habits: Habits,
  prize: Door,
  pick: Door,
  seed: Int,
) {
  set_time_limit(120s)
  var round = Round(habits, prize, pick, seed), presses = List<Press>(), most = 0.0
  round.advance(1400)

  // Every move and every turn of the spotlight lasts a multiple of 20 ms.
  while round.clock < 10_000 {
    var pressed = copy round
    pressed.press()
    choice = pressed.outcome?.choice else panic("the press did nothing")
    replay = pressed.replay()
    yours = replay.final_reading().worth(choice)
    if replay.better_offer(choice) is some(offer) {
      worth = offer.worth(offer.stage.spotlight)
      expect worth.round() > yours.round() and worth == most
    } else {
      expect most < yours + 1.0
    }

    presses.push(Press { door: choice, worth: yours })
    round.advance(20)

    // The round has now gone on for 0.2 s since the tenth press from the end.
    if presses.size < 10 { continue }
    recent = presses[presses.size - 10..]
    first = recent[0]
    if recent.all(it => it.door == first.door and it.worth > first.worth - 0.001) {
      most = max(most, first.worth)
    }
  }
}

// If the real host's dice and the replay's arithmetic ever parted ways, these would drift apart.
test "in real rounds, the favorite wins as often as its odds say" {
  set_time_limit(120s)
  habits = hosts.known_habits(each(hosts.Host.all)) else montys_habits
  var promised = 0.0, wins = 0
  for seed in 0..3000 {
    prize = all_doors[seed % 12]
    odds = played_out(habits, prize, 6, seed, 12_000).final_reading().odds
    promised += odds.of(odds.favorite())
    if odds.favorite() == prize { wins += 1 }
  }

  // Chance alone moves the count by about 25.
  expect (F64(wins) - promised).abs() < 75.0
}

test "at the last call, the favorite still wins as often as its odds say" {
  set_time_limit(120s)
  habits = hosts.known_habits(each(hosts.Host.all)) else return
  var promised = 0.0, variance = 0.0, wins = 0
  for seed in 0..1200 {
    prize = all_doors[seed % 12]
    odds = played_out(habits, prize, 6, seed, 3_600_000).final_reading().odds
    chance = odds.of(odds.favorite())
    promised += chance
    variance += chance * (1.0 - chance)
    if odds.favorite() == prize { wins += 1 }
  }

  expect (F64(wins) - promised).abs() < 4.0 * variance.sqrt() + 1.0
}
