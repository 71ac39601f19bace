// The match that's being played, and which part of it is on the screen.
import ./frames { Ticker }
import ./rules/contest { Contest }
import ./rules/doors { Door, door_count }
import ./rules/hosts { Host }

pub type Phase = lobby | picking | playing | drumroll | result | replay

const drumroll_time = 1500ms

pub var phase = Phase.lobby

// In the lobby this is only a stand-in, which `start` replaces.
pub var contest = Contest(:monty, 0)

pub live round_number = @contest.rounds.size + if @phase == :picking { 1 } else { 0 }

// A win isn't counted until the door opens, or the total would give it away.
pub live winnings = @contest.winnings()
  - if @phase == :drumroll { @contest.rounds.last()?.winnings() else 0 } else { 0 }

pub fn start(host: Host) {
  @contest = Contest(host, Random.below(Int.max_value()))
  @phase = :picking
}

pub fn pick(door: Door) {
  if @phase != :picking { return }
  @contest.pick(door)
  @phase = :playing
}

pub fn pick_at_random() { pick(1 + Random.below(door_count)) }

pub fn press() {
  if @phase != :playing { return }
  @contest.press()
  if @contest.is_between_rounds() { @phase = :drumroll }
}

pub fn show_replay() {
  if @phase == :result { @phase = :replay }
}

pub fn move_on() {
  if @phase is not (:result | :replay) { return }
  @phase = if @contest.is_over() { :lobby } else { :picking }
}

task play {
  run while @phase == :playing

  var ticker = Ticker()
  while not @contest.is_between_rounds() {
    now = await Window.next_frame()
    @contest.advance(ticker.step(now, 1.0))
  }

  @phase = :drumroll
}

task build_suspense {
  run while @phase == :drumroll

  await sleep(drumroll_time)
  @phase = :result
}
