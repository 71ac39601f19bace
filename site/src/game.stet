// The show that's on the page, with its clock and its dice.
import router
import ./frames { Ticker }
import ./rules/contest { Mode }
import ./rules/doors { Door, door_count }
import ./rules/drumroll { door_thrown_open, follows_a_switch, roll_ms }
import ./rules/hosts { Host }
import ./rules/show { Show }
import ./saved

const relaxed_speed = 0.6

pub var show = Show()
pub var is_new_best = false
pub var is_paused = false

pub live phase = @show.phase
pub live round_number = @show.round_number
pub live round = @show.round()
pub live dossier = @show.dossier()
pub live winnings = @show.winnings()
pub live is_practice = @show.is_practice()
pub live has_match_to_lose = @show.has_match_to_lose()
pub live is_running = @phase == :playing and not @is_paused
pub live move_on_label = if @show.contest.is_over() { "Final score" } else { "Next round" }

pub live is_second_roll = @phase == :drumroll and @show.drumroll_clock >= roll_ms

pub live thrown_open = if @is_second_roll and @round is some(round) {
  door_thrown_open(round, @show.drumroll_clock)
} else {
  none
}

pub fn start(host: Host, mode: Mode) { @show.start(host, mode, Random.below(Int.max_value())) }

pub fn play_again(mode: Mode) { @show.play_again(mode, Random.below(Int.max_value())) }

pub fn leave() { @show.leave() }

pub fn walk_out() { @show.walk_out() }

pub fn pick(door: Door) {
  if @phase != :picking { return }
  @show.pick(door)
  @is_paused = false
}

pub fn pick_at_random() { pick(1 + Random.below(door_count)) }

pub fn pause() { @is_paused = true }

pub fn toggle_pause() { @is_paused = not @is_paused }

pub fn step() {
  if @is_paused { @show.step() }
}

pub fn press() {
  if not @is_running { return }
  @show.press()
  record_if_over()
}

// A real match is recorded before its last drumroll, so that leaving just then can't lose it.
fn record_if_over() {
  if @show.score() is some(score) { @is_new_best = saved.record(@show.contest.host, score) }
}

pub fn show_replay(number: Int) { @show.replay(number) }

pub fn move_on() { @show.move_on() }

task play {
  run while @is_running

  var ticker = Ticker()
  while @phase == :playing {
    now = await Window.next_frame()
    @show.advance(ticker.step(now, if saved.is_relaxed { relaxed_speed } else { 1.0 }))
  }

  record_if_over()
}

// A match isn't saved, so the browser asks before it reloads or closes the page on a real one.
task guard_the_match {
  run while @has_match_to_lose

  await router.ask_before_leaving("Leave this match?")
}

// The show waits for someone who has gone to another window, or is being asked whether to leave.
task pause_when_away {
  loop {
    await Window.wait_for(["blur", "beforeunload"])
    pause()
  }
}

// Timers keep the drumroll on time, since a hidden tab gets no frames.
task build_suspense {
  run while @phase == :drumroll

  var played_ms = 0
  while @phase == :drumroll {
    await sleep(Duration.from_ms(roll_ms))
    played_ms += roll_ms
    @show.drum_until(played_ms)
  }
}

// Frames fill in the first roll, so that the host is seen walking to the door that was given up.
task walk_back {
  run while @phase == :drumroll
    and not @is_second_roll
    and (@round.map(follows_a_switch) else false)

  var ticker = Ticker(), walked_ms = 0
  loop {
    now = await Window.next_frame()
    walked_ms += ticker.step(now, 1.0)
    @show.drum_until(walked_ms)
  }
}
