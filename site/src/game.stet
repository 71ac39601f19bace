// The match that's being played, and which part of it is on the screen.
import ./frames { Ticker }
import ./rules/contest { Contest }
import ./rules/doors { Door, door_count }
import ./rules/hosts { Host }
import ./saved

pub type Phase = lobby | picking | playing | drumroll | result | replay | summary

const drumroll_time = 1500ms
const relaxed_speed = 0.6

pub var phase = Phase.lobby

// In the lobby this is only a stand-in, which `start` replaces.
pub var contest = Contest(:monty, 0)

// The round that's on the screen, counting from 1. After a match, any of them can be replayed.
pub var round_number = 1
pub var is_new_best = false
pub var is_paused = false

pub live is_running = @phase == :playing and not @is_paused

// This is none until the player has picked a door.
pub live round = @contest.rounds.get(@round_number - 1)
pub live move_on_label = if @contest.is_over() { "Final score" } else { "Next round" }

// A win isn't counted until the door opens, or the total would give it away.
pub live winnings = @contest.winnings()
  - if @phase == :drumroll { @round?.winnings() else 0 } else { 0 }

pub fn start(host: Host) {
  @contest = Contest(host, Random.below(Int.max_value()))
  @round_number = 1
  @phase = :picking
}

pub fn leave() { @phase = :lobby }

pub fn pick(door: Door) {
  if @phase != :picking { return }
  @contest.pick(door)
  @is_paused = false
  @phase = :playing
}

pub fn pick_at_random() { pick(1 + Random.below(door_count)) }

pub fn pause() { @is_paused = true }

pub fn toggle_pause() { @is_paused = not @is_paused }

pub fn press() {
  if not @is_running { return }
  @contest.press()
  if @contest.is_between_rounds() { end_round() }
}

// A match is recorded before its last drumroll, so that leaving just then can't lose it.
fn end_round() {
  @phase = :drumroll
  if @contest.is_over() {
    @is_new_best = saved.record(@contest.host, @contest.winnings())
  }
}

pub fn show_replay(number: Int) {
  if @phase is not (:result | :summary) { return }
  @round_number = number
  @phase = :replay
}

pub fn move_on() {
  if @phase is not (:result | :replay) { return }
  if @contest.is_over() {
    @phase = :summary
  } else {
    @round_number += 1
    @phase = :picking
  }
}

task play {
  run while @is_running

  var ticker = Ticker()
  while not @contest.is_between_rounds() {
    now = await Window.next_frame()
    @contest.advance(ticker.step(now, if saved.is_relaxed { relaxed_speed } else { 1.0 }))
  }

  end_round()
}

// The show waits for someone who has gone to another window.
task pause_when_away {
  loop {
    await Window.wait_for(["blur"])
    pause()
  }
}

task build_suspense {
  run while @phase == :drumroll

  await sleep(drumroll_time)
  @phase = :result
}
