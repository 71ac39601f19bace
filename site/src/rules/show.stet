// The match that's being played, and which part of it is on the screen.
import ./contest { Contest, Mode, round_count }
import ./doors { Door }
import ./drumroll
import ./habits { Habits }
import ./hints { Hints }
import ./hosts { Host }
import ./round { Round }

pub type Phase = lobby | picking | playing | drumroll | result | replay | summary

pub type Show {
  pub readonly phase: Phase,
  // In the lobby this is only a stand-in, which `start` replaces.
  pub readonly contest: Contest,
  // The round that's on the screen, counting from 1. After a match, any of them can be replayed.
  pub readonly round_number: Int = 1,
  // How much of the latest round's drumroll has been played, in milliseconds.
  pub readonly drumroll_clock: Int = 0,
  has_shown_summary: Bool = false,
}
  claim 1 <= @round_number <= round_count
  // Each screen has the round that it's about, so none is skipped, and none is shown up early.
  claim {
    (played, is_between) = (@contest.rounds.size, @contest.is_between_rounds())
    match @phase {
      :lobby => true
      :picking => @round_number == played + 1 and is_between
      :playing => @round_number == played and not is_between
      :drumroll | :result => @round_number == played and is_between
      :replay => (@round_number == played or played == round_count) and is_between
      :summary => played == round_count and is_between
    }
  }
  // Every drumroll starts from the beginning.
  claim if @phase == :playing { @drumroll_clock == 0 }
  // What's won is settled when the round ends, and nothing in its drumroll changes the match.
  claim every method {
    if old @phase == :drumroll { identical(@contest, old @contest) }
  }
  // It's one match until the next is dealt. Only these two deal one, and their own claims say that
  // they do so only from the lobby and the summary.
  claim every method except [start, play_again] { @contest.continues(old @contest) }
  // The only ways back to the lobby are to leave and to walk out.
  claim every method except [leave, walk_out] {
    if @phase == :lobby { old @phase == :lobby }
  }
  // The summary counts as shown from when it comes up, through any replays, until the next match.
  claim if @has_shown_summary {
    @phase is :summary | :replay | :lobby and @contest.is_over()
  } else {
    @phase != :summary
  }
  claim every method except [start, play_again] {
    @has_shown_summary == (old @has_shown_summary or @phase == :summary)
  }
  // Nothing but walking out can take a real match from a player who hasn't seen its summary.
  claim every method except [walk_out] {
    if old @has_match_to_lose() { @has_match_to_lose() or @phase == :summary }
  }
  // A match that has been left can't be taken up again.
  claim every method except [start] {
    if old @phase == :lobby { @phase == :lobby }
  }

spec fn Show.is_at_start_of(self, contest: Contest) -> Bool {
  @phase == :picking and identical(@contest, contest)
}

pub fn Show.new() -> Show { Show { phase: :lobby, contest: Contest(:monty, 0) } }

pub fn Show.is_practice(self) -> Bool { @phase != :lobby and @contest.mode == :practice }

// Whether there's a real match whose summary the player hasn't seen. A practice is nothing to lose.
pub fn Show.has_match_to_lose(self) -> Bool {
  spec is_real = @contest.mode == :real
  claim if @phase is :picking | :playing | :drumroll | :result { result == is_real }
  claim if @phase is :lobby | :summary { not result }
  claim if @phase == :replay { result == (is_real and not @has_shown_summary) }

  @phase != :lobby and not @has_shown_summary and not @is_practice()
}

// This is none until the player has picked a door.
pub fn Show.round(self) -> read Round? {
  claim if @phase is :playing | :drumroll | :result | :replay {
    result is some(round) and identical(round, @contest.rounds[@round_number - 1])
  }

  claim if @phase == :picking { result is none }

  @contest.rounds.get(@round_number - 1)
}

// The habits that the player is told of.
pub fn Show.dossier(self) -> Habits? {
  claim result is none or result == @contest.habits
  claim (result is none)
    == (@contest.host == :stranger and @contest.mode == :real and @phase != :summary)

  if @phase == :summary or not @contest.has_secret_habits() { @contest.habits } else { none }
}

// The odds that go with the round on the stage.
pub fn Show.hints(self) -> Hints? {
  // A practice has them from the pick on, and a real match never does.
  claim (result is not none)
    == (@contest.mode == :practice and @phase is :playing | :drumroll | :result)
  claim if result is some(hints) { identical(hints, Hints(@contest.rounds[@round_number - 1])) }

  if not @is_practice() or @phase is not (:playing | :drumroll | :result) { return none }
  Hints(try @round())
}

// Whether a clue may say why it moved the odds.
pub fn Show.gives_reasons(self) -> Bool {
  // Reasons would give the Stranger away, and they're kept back for nothing else.
  claim result == (@contest.host != :stranger or @contest.mode == :practice or @has_shown_summary)

  not @contest.has_secret_habits() or @has_shown_summary
}

// A win isn't counted until the door opens, or the total would give it away.
pub fn Show.winnings(self) -> Int {
  spec told = @contest.rounds.size - if @phase == :drumroll { 1 } else { 0 }
  claim result == @contest.rounds[..told].sum(round => round.winnings())

  @contest.winnings() - if @phase == :drumroll { @round()?.winnings() else 0 } else { 0 }
}

// The total to be saved, once there is one.
pub fn Show.score(self) -> Int? {
  claim (result is not none) == (@contest.mode == :real and @contest.is_over())
  claim result is none or result == @contest.rounds.sum(round => round.winnings())

  if @contest.mode == :real and @contest.is_over() { @contest.winnings() } else { none }
}

pub fn Show.start(edit self, host: Host, mode: Mode, seed: Int) {
  claim if old @phase == :lobby {
    @is_at_start_of(Contest(host, seed, mode: mode))
  } else {
    identical(self, old self)
  }

  if @phase == :lobby {
    self = Show { phase: :picking, contest: Contest(host, seed, mode: mode) }
  }
}

pub fn Show.play_again(edit self, mode: Mode, seed: Int) {
  claim @contest.host == old @contest.host
  claim if old @phase == :summary {
    @is_at_start_of(Contest(@contest.host, seed, mode: mode))
  } else {
    identical(self, old self)
  }

  if @phase == :summary {
    self = Show { phase: :picking, contest: Contest(@contest.host, seed, mode: mode) }
  }
}

// Goes back to the lobby, unless that would lose a real match or skip its summary.
pub fn Show.leave(edit self) {
  claim if old @has_match_to_lose() { identical(self, old self) } else { @phase == :lobby }

  if not @has_match_to_lose() { @phase = :lobby }
}

// Gives the match up. A claim in app.stet says that the player is asked first.
pub fn Show.walk_out(edit self) {
  claim @phase == :lobby

  @phase = :lobby
}

pub fn Show.pick(edit self, door: Door) {
  claim if old @phase == :picking {
    @phase == :playing and @round()?.stage.pick == door
  } else {
    identical(self, old self)
  }

  if @phase != :picking { return }
  @contest.pick(door)
  @drumroll_clock = 0
  @phase = :playing
}

pub fn Show.advance(edit self, ms: Int) {
  require ms >= 0
  claim if @phase != old @phase { @round()?.outcome?.ending == :timed_out }
  claim if old @phase == :playing {
    @phase is :playing | :drumroll
  } else {
    identical(self, old self)
  }

  // The round on the screen gets all of that time, unless it times out first.
  claim if @phase == :playing and old @round() is some(before) {
    @round() is some(after) and after.clock == before.clock + ms
  }

  if @phase != :playing { return }
  @contest.advance(ms)
  if @contest.is_between_rounds() { @phase = :drumroll }
}

pub fn Show.can_step(self) -> Bool {
  claim result
    == (@contest.mode == :practice
      and @phase == :playing
      and @contest.rounds[@round_number - 1].stage.opened.size < 10)

  @is_practice() and @phase == :playing and (@round()?.has_clue_to_come() else false)
}

// Takes a practice round on to the host's next clue.
pub fn Show.step(edit self) {
  claim @phase == old @phase
  claim if old @can_step() {
    @contest.rounds[@round_number - 1].is_at_first_clue_after(
      old @contest.rounds[@round_number - 1]
    )
  } else {
    identical(self, old self)
  }

  if @can_step() { @contest.advance_to_clue() }
}

pub fn Show.press(edit self) {
  claim if old @phase == :playing and old @round() is some(before) and before.can_press() {
    @phase == :drumroll and @round()?.outcome?.choice == before.stage.spotlight
  }

  if @phase != :playing { return }
  @contest.press()
  if @contest.is_between_rounds() { @phase = :drumroll }
}

// Takes the drumroll on to `ms` after the round's end, and brings up the result if that's due.
pub fn Show.drum_until(edit self, ms: Int) {
  claim if old @phase == :drumroll and @round() is some(round) {
    length = if round.outcome?.choice == round.stage.pick { 1500 } else { 3000 }
    @drumroll_clock == max(old @drumroll_clock, ms)
      and @phase == if @drumroll_clock >= length { Phase.result } else { Phase.drumroll }
  } else {
    identical(self, old self)
  }

  if @phase != :drumroll { return }
  length_ms = drumroll.length_ms(@round() else panic("a drumroll follows a round"))
  @drumroll_clock = max(@drumroll_clock, ms)
  if @drumroll_clock >= length_ms { @phase = :result }
}

// Until the summary, the only replay is of the round that has just been played.
pub fn Show.replay(edit self, number: Int) {
  is_offered = match @phase {
    :result => number == @round_number
    :summary => 1 <= number <= round_count
    else => false
  }

  if not is_offered { return }
  @round_number = number
  @phase = :replay
}

pub fn Show.move_on(edit self) {
  claim if old @phase is :result | :replay {
    @phase is :picking | :summary
  } else {
    identical(self, old self)
  }

  if @phase is not (:result | :replay) { return }
  if @contest.is_over() {
    @phase = :summary
    @has_shown_summary = true
  } else {
    @round_number += 1
    @phase = :picking
  }
}
