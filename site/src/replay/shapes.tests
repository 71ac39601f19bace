import ../rules/habits { Habits }
import ../rules/helpers { footage_of, montys_habits, whole_round }

test "a ribbon is as wide as its door's odds, from the moment that they change" {
  // Door 1 is at 105. Its odds go from 1/12 to 74/210 when he pauses there, halfway through.
  expect ribbon(Replay(montys_habits, footage_of(7, "p"), 2800), 1)
    == "112.1,0.0 112.1,500.0 135.0,500.0 135.0,1000.0 75.0,1000.0 75.0,500.0 97.9,500.0 97.9,0.0"
}

test "all the way down a whole round, a ribbon is as wide as the odds were then" (
  habits: Habits,
  prize: Door,
  door: Door,
  seed: Int,
) {
  set_time_limit(120s)
  replay = whole_round(habits, prize, 6, seed).replay()
  corners = ribbon(replay, door).words().list().map(corner => {
    (x, y) = corner.cut(',')
    (x.to_float() else panic("no x"), y?.to_float() else panic("no y"))
  })

  // Every move lasts over half a second, so a fifth of a second into one is clear of any corner.
  for reading in replay.readings.filter(it => it.is_new_move) {
    y = 1000.0 * F64(reading.at + 200) / F64(replay.length)
    (right, _) = corners.first_where(it => it.1 > y) else panic("the ribbon stops short")
    (left, _) = corners.last_where(it => it.1 > y) else panic("the ribbon stops short")

    // Each edge is rounded to a tenth.
    expect (right - left - 170.0 * reading.odds.of(door)).abs() < 0.11
    expect ((right + left) / 2.0 - F64(15 + 90 * door)).abs() < 0.11
  }
}

test "the trail stands still for a pause, and ends where the host had got to" {
  // He pauses at 1400, walks on at 2300, and is halfway to door 2 at 2580.
  expect trail(Replay(montys_habits, footage_of(7, "pw"), 2580))
    == "105.0,542.6 105.0,891.5 150.0,1000.0"
}

expect tick_seconds(1400) == [1]
expect tick_seconds(23_000) == [5, 10, 15, 20]
