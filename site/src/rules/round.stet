// One round, from the player's first pick to their one press. Only this module can read where the
// prize is, and it tells nobody but the host's dice until the round is over.
import random
import ./doors { Door, last_reveal }
import ./footage { Footage, Shot }
import ./habits { Habits, Roll, certain }
import ./replay { Replay, same_shots_same_odds }
import ./stage { Move, Stage, entrance_ms, spotlight_ms }

part round_spec, round_proofs

// How long the player has to decide once there are only two doors.
pub const last_call_ms = 6000

pub type Ending = switched | stayed | timed_out

pub data Outcome { ending: Ending, choice: Door, prize_door: Door, stake: Int }

pub fn Outcome.is_win(self) -> Bool { @choice == @prize_door }

pub fn Outcome.winnings(self) -> Int {
  if @is_win() { @stake } else { 0 }
}

pub type Round {
  prize_door: Door,
  dice: random.Rng,
  // For proofs: the dice as they were at the start, and then after each shot.
  dice_history: ProofOnly<List<random.Rng>>,
  pub readonly habits: Habits,
  pub readonly stage: Stage,
  pub readonly footage: Footage,
  pub readonly clock: Int = 0,
  pub readonly outcome: Outcome? = none,
}
  // The host never opens the prize's door. A Stage's own claims say the same of the player's.
  claim not @stage.opened.has(@prize_door)
  // The footage runs from the bare stage to the one that's showing.
  claim @footage.opening_stage == Stage(@stage.pick)
  claim @footage.stage_after(@footage.shots.size) == @stage
  // Its shots are in order, and none is from the future.
  claim every later, shot in @footage.shots {
    shot.at <= @clock and every earlier in 0..later { @footage.shots[earlier].at <= shot.at }
  }
  claim @clock <= min(move_ends(@stage), light_ends(@stage))
  // The host acts by his habits from first to last, with a new roll of the dice for each move.
  claim @dice_history.size == @footage.shots.size + 1
  claim identical(@dice_history[@footage.shots.size], @dice)
  claim every i, shot in @footage.shots {
    follows(
      shot,
      @footage.stage_after(i),
      @habits,
      @prize_door,
      @dice_history[i],
      @dice_history[i + 1],
    )
  }
  // A round ends on a closed door, and is judged by the real prize at its value just then.
  claim if @outcome is some(outcome) {
    not @stage.opened.has(outcome.choice)
      and outcome.prize_door == @prize_door
      and outcome.stake == @stage.prize()
  }
  // Only a switch takes the player off their first pick.
  claim if @outcome is some(outcome) {
    (outcome.ending == :switched) == (outcome.choice != @stage.pick)
  }
  // Time runs out only when the last goat has been out for the whole of the last call.
  claim if @outcome?.ending == :timed_out { @is_out_of_time() }
  // The prize never moves, and nor do the host's habits or the player's first pick.
  claim every method { @prize_door == old @prize_door }
  claim every method { @habits == old @habits and @stage.pick == old @stage.pick }
  // What has been filmed is never rewritten.
  claim every method {
    @footage.shots.size >= old @footage.shots.size
      and every i, shot in old @footage.shots { @footage.shots[i] == shot }
  }
  claim every method { identical(@dice_history[0], old @dice_history[0]) }
  claim every pub method {
    if old @is_up_to_date() { @is_up_to_date() }
  }
  // There's only one switch, since nothing changes a round that's over.
  claim every method {
    if old @outcome is not none { identical(self, old self) }
  }

pub fn Round.new(habits: Habits, prize_door: Door, pick: Door, seed: Int) -> Round {
  claim result.habits == habits and result.hides_prize_at(prize_door) and result.has_seed(seed)
  claim result.stage.pick == pick and not result.is_over() and result.is_up_to_date()

  stage = Stage(pick)
  footage = Footage { opening_stage: stage }
  dice = random.new(seed)
  Round { prize_door, dice, dice_history: proof_only([dice]), habits, stage, footage }
}

// The spotlight is dark while the host comes on, so a double click on a door can't spend the
// switch.
pub fn Round.can_press(self) -> Bool { not @is_over() and @clock >= entrance_ms }

// Switches to the door in the spotlight, and ends the round at the prize's present value.
pub fn Round.press(edit self) {
  claim @is_over() == (old @is_over() or old @clock >= entrance_ms)
  claim if old @can_press() { @outcome?.choice == old @stage.spotlight }
  claim identical(@stage, old @stage) and @clock == old @clock

  if not @can_press() { return }
  @finish(if @stage.spotlight == @stage.pick { :stayed } else { :switched }, @stage.spotlight)
}

// Plays out everything that's due in the next `ms` milliseconds.
pub fn Round.advance(edit self, ms: Int) {
  require ms >= 0

  // Waiting never spends the switch.
  claim if old @outcome is none and @outcome is some(outcome) {
    outcome.ending == :timed_out and outcome.choice == old @stage.pick
  }

  // The show keeps time, and leaves nothing undone that was due.
  claim @is_over() or @clock == old @clock + ms
  claim @is_over() or @clock < min(move_ends(@stage), light_ends(@stage))

  // This claim and the invariant are only aids to the proof of `advance_to_clue`. If the time ends
  // just as the host's move does, he begins one more.
  claim if old @has_clue_to_come() and old @clock + ms == move_ends(old @stage) {
    @is_one_move_on_from(old self)
  }

  until = @clock + ms
  while not @is_over() {
    invariant if old @has_clue_to_come() and until == move_ends(old @stage) {
      @is_in_same_move_as(old self) or (@is_one_move_on_from(old self) and @clock == until)
    }

    due = min(@host_due(), @spotlight_due())
    @clock = min(due, until)
    if due > until { return }
    if due == @host_due() { @cue_host() } else { @cue_spotlight() }
  }
}

pub fn Round.has_clue_to_come(self) -> Bool { not @is_over() and not @stage.is_last_call() }

// Lets time pass until the host's next clue.
pub fn Round.advance_to_clue(edit self) {
  claim @outcome == old @outcome
  claim if old @has_clue_to_come() {
    @is_at_first_clue_after(old self)
  } else {
    identical(self, old self)
  }

  while @has_clue_to_come() {
    invariant if old @has_clue_to_come() { @has_clue_to_come() } else { identical(self, old self) }
    invariant every i in old @footage.shots.size..@footage.shots.size { not @footage.is_clue(i) }

    before = copy @stage
    @advance(@host_due() - @clock)
    if before.is_clue(@stage.move) { return }
  }
}

pub fn Round.is_over(self) -> Bool { @outcome is not none }

pub fn Round.winnings(self) -> Int {
  // The prize's door pays the prize, and nothing else pays anything.
  claim result == if @outcome?.choice == @prize_door { @stage.prize() } else { 0 }

  @outcome?.winnings() else 0
}

// The page has no other way to make a replay (package.stet), so it can't use the wrong habits.
pub fn Round.replay(self) -> Replay {
  claim identical(result, Replay(@habits, @footage, @clock))

  Replay(@habits, @footage, @clock)
}

// The time that's left to decide, once the host has opened all that he can.
pub fn Round.last_call_left(self) -> Int? {
  if @stage.is_last_call() { @host_due() - @clock } else { none }
}

fn Round.host_due(self) -> Int {
  @stage.move_since + if @stage.is_last_call() { last_call_ms } else { @stage.move_ms() }
}

fn Round.spotlight_due(self) -> Int { @stage.spotlight_since + spotlight_ms }

fn Round.cue_host(edit self) {
  proved require not @is_over() and @clock == move_ends(@stage) <= light_ends(@stage)

  if @stage.is_last_call() { return @finish(:timed_out, @stage.pick) }
  move = @habits.choose(@stage, @prize_door, @dice.below(certain))
  @stage.begin(move, @clock)
  @footage.shots.push(Shot { at: @clock, is_new_move: true, stage: @stage })
  @dice_history = proof_only(@dice_history + [@dice])
}

fn Round.cue_spotlight(edit self) {
  proved require not @is_over() and @clock == light_ends(@stage) < move_ends(@stage)

  @stage.move_spotlight(@clock)
  @footage.shots.push(Shot { at: @clock, is_new_move: false, stage: @stage })
  @dice_history = proof_only(@dice_history + [@dice])
}

fn Round.finish(edit self, ending: Ending, choice: Door) {
  proved require not @is_over() and not @stage.is_open(choice)
  proved require (ending == :switched) == (choice != @stage.pick)
  proved require ending != :timed_out or @is_out_of_time()

  @outcome = Outcome { ending, choice, prize_door: @prize_door, stake: @stage.prize() }
}
