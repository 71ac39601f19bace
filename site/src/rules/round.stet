// One round, from the player's first pick to their one press. Only this file can read where the
// prize is, and it tells nobody but the host's dice until the round is over.
import random
import ./doors { Door, last_reveal }
import ./footage { Footage, Shot }
import ./habits { Habits, Roll, certain }
import ./replay { Replay, same_shots_same_odds }
import ./stage { Move, Stage, entrance_ms, spotlight_ms }

// How long the player has to decide once there are only two doors.
pub const last_call_ms = 6000

pub type Ending = switched | stayed | timed_out

pub data Outcome { ending: Ending, choice: Door, prize_door: Door, stake: Int }

pub fn Outcome.is_win(self) -> Bool { @choice == @prize_door }

pub fn Outcome.winnings(self) -> Int {
  if @is_win() { @stake } else { 0 }
}

pub type Round {
  prize_door: Door,
  dice: random.Rng,
  // For proofs: the dice as they were at the start, and then after each shot.
  dice_history: ProofOnly<List<random.Rng>>,
  pub readonly habits: Habits,
  pub readonly stage: Stage,
  pub readonly footage: Footage,
  pub readonly clock: Int = 0,
  pub readonly outcome: Outcome? = none,
}
  // The host never opens the prize's door. A Stage's own claims say the same of the player's.
  claim not @stage.opened.has(@prize_door)
  // The footage runs from the bare stage to the one that's showing.
  claim @footage.opening_stage == Stage(@stage.pick)
  claim @footage.stage_after(@footage.shots.size) == @stage
  // Its shots are in order, and none is from the future.
  claim every later, shot in @footage.shots {
    shot.at <= @clock and every earlier in 0..later { @footage.shots[earlier].at <= shot.at }
  }
  claim @clock <= min(move_ends(@stage), light_ends(@stage))
  // The host acts by his habits from first to last, with a new roll of the dice for each move.
  claim @dice_history.size == @footage.shots.size + 1
  claim identical(@dice_history[@footage.shots.size], @dice)
  claim every i, shot in @footage.shots {
    follows(
      shot,
      @footage.stage_after(i),
      @habits,
      @prize_door,
      @dice_history[i],
      @dice_history[i + 1],
    )
  }
  // A round ends on a closed door, and is judged by the real prize at its value just then.
  claim if @outcome is some(outcome) {
    not @stage.opened.has(outcome.choice)
      and outcome.prize_door == @prize_door
      and outcome.stake == @stage.prize()
  }
  // Only a switch takes the player off their first pick.
  claim if @outcome is some(outcome) {
    (outcome.ending == :switched) == (outcome.choice != @stage.pick)
  }
  // Time runs out only when the last goat has been out for the whole of the last call.
  claim if @outcome?.ending == :timed_out { @is_out_of_time() }
  // The prize never moves, and nor do the host's habits or the player's first pick.
  claim every method { @prize_door == old @prize_door }
  claim every method { @habits == old @habits and @stage.pick == old @stage.pick }
  // What has been filmed is never rewritten.
  claim every method {
    @footage.shots.size >= old @footage.shots.size
      and every i, shot in old @footage.shots { @footage.shots[i] == shot }
  }
  claim every method { identical(@dice_history[0], old @dice_history[0]) }
  claim every pub method {
    if old @is_up_to_date() { @is_up_to_date() }
  }
  // There's only one switch, since nothing changes a round that's over.
  claim every method {
    if old @outcome is not none { identical(self, old self) }
  }

pub spec fn Round.hides_prize_at(self, door: Door) -> Bool { @prize_door == door }

pub spec fn Round.has_seed(self, seed: Int) -> Bool {
  identical(@dice_history[0], random.new(seed))
}

// When the host's move is over, and when the spotlight's turn on its door is.
spec fn move_ends(stage: Stage) -> Int {
  stage.move_since + if stage.opened.size == last_reveal { last_call_ms } else { stage.move_ms() }
}

spec fn light_ends(stage: Stage) -> Int { stage.spotlight_since + spotlight_ms }

// Whether everything that was due by now has happened.
pub spec fn Round.is_up_to_date(self) -> Bool {
  @outcome?.ending == :timed_out or @clock < min(move_ends(@stage), light_ends(@stage))
}

// These three let a claim speak of what an edit would leave.
fn with_move(take stage: Stage, move: Move, now: Int) -> Stage? {
  if move == :open and not stage.may_open() { return none }
  stage.begin(move, now)
  stage
}

fn with_next_light(take stage: Stage, now: Int) -> Stage {
  stage.move_spotlight(now)
  stage
}

fn rolled(take dice: random.Rng) -> (Roll, random.Rng) {
  roll = dice.below(certain)
  (roll, dice)
}

// Whether `shot` is what comes next after `stage`. Its time depends only on what could be seen, and
// the prize has a say in nothing but which move the habits choose.
spec fn follows(
  shot: Shot,
  stage: Stage,
  habits: Habits,
  prize_door: Door,
  dice: random.Rng,
  dice_after: random.Rng,
) -> Bool {
  shot.at == min(move_ends(stage), light_ends(stage))
    and shot.is_new_move == (shot.at == move_ends(stage))
    and if shot.is_new_move {
      with_move(stage, habits.choose(stage, prize_door, rolled(dice).0), shot.at) == shot.stage
        and identical(dice_after, rolled(dice).1)
    } else {
      with_next_light(stage, shot.at) == shot.stage and identical(dice_after, dice)
    }
}

spec fn Round.is_out_of_time(self) -> Bool {
  @stage.opened.size == last_reveal and @clock == @stage.move_since + last_call_ms
}

pub fn Round.new(habits: Habits, prize_door: Door, pick: Door, seed: Int) -> Round {
  claim result.habits == habits and result.hides_prize_at(prize_door) and result.has_seed(seed)
  claim result.stage.pick == pick and not result.is_over() and result.is_up_to_date()

  stage = Stage(pick)
  footage = Footage { opening_stage: stage }
  dice = random.new(seed)
  Round { prize_door, dice, dice_history: proof_only([dice]), habits, stage, footage }
}

pub fn Round.is_over(self) -> Bool { @outcome is not none }

pub fn Round.winnings(self) -> Int {
  // The prize's door pays the prize, and nothing else pays anything.
  claim result == if @outcome?.choice == @prize_door { @stage.prize() } else { 0 }

  @outcome?.winnings() else 0
}

// The page has no other way to make a replay (package.stet), so it can't use the wrong habits.
pub fn Round.replay(self) -> Replay {
  claim identical(result, Replay(@habits, @footage, @clock))

  Replay(@habits, @footage, @clock)
}

// The spotlight is dark while the host comes on, so a double click on a door can't spend the
// switch.
pub fn Round.can_press(self) -> Bool { not @is_over() and @clock >= entrance_ms }

// Switches to the door in the spotlight, and ends the round at the prize's present value.
pub fn Round.press(edit self) {
  claim @is_over() == (old @is_over() or old @clock >= entrance_ms)
  claim if old @can_press() { @outcome?.choice == old @stage.spotlight }
  claim identical(@stage, old @stage) and @clock == old @clock

  if not @can_press() { return }
  @finish(if @stage.spotlight == @stage.pick { :stayed } else { :switched }, @stage.spotlight)
}

spec fn Round.is_in_same_move_as(self, earlier: Round) -> Bool {
  not @is_over()
    and @stage.opened == earlier.stage.opened
    and @stage.host == earlier.stage.host
    and move_ends(@stage) == move_ends(earlier.stage)
    and every i in earlier.footage.shots.size..@footage.shots.size {
      not @footage.shots[i].is_new_move
    }
}

spec fn Round.is_one_move_on_from(self, earlier: Round) -> Bool {
  (first, end) = (earlier.footage.shots.size, @footage.shots.size)
  not @is_over()
    and @stage.move_since == @clock
    and (@stage.move == :open or @stage.opened == earlier.stage.opened)
    and (any i in first..end { @footage.shots[i].is_new_move })
    and every i in first..end {
      if @footage.shots[i].is_new_move {
        @footage.shots[i].at == @clock and @footage.is_clue(i) == earlier.stage.is_clue(@stage.move)
      }
    }
}

// Plays out everything that's due in the next `ms` milliseconds.
pub fn Round.advance(edit self, ms: Int) {
  require ms >= 0

  // Waiting never spends the switch.
  claim if old @outcome is none and @outcome is some(outcome) {
    outcome.ending == :timed_out and outcome.choice == old @stage.pick
  }

  // The show keeps time, and leaves nothing undone that was due.
  claim @is_over() or @clock == old @clock + ms
  claim @is_over() or @clock < min(move_ends(@stage), light_ends(@stage))

  // If the time ends just as the host's move does, he begins one more.
  claim if old @has_clue_to_come() and old @clock + ms == move_ends(old @stage) {
    @is_one_move_on_from(old self)
  }

  until = @clock + ms
  while not @is_over() {
    invariant if old @has_clue_to_come() and until == move_ends(old @stage) {
      @is_in_same_move_as(old self) or (@is_one_move_on_from(old self) and @clock == until)
    }

    due = min(@host_due(), @spotlight_due())
    @clock = min(due, until)
    if due > until { return }
    if due == @host_due() { @cue_host() } else { @cue_spotlight() }
  }
}

pub fn Round.has_clue_to_come(self) -> Bool { not @is_over() and not @stage.is_last_call() }

// Whether there has been a clue since `earlier`, and no time has passed since the first such one.
pub spec fn Round.is_at_first_clue_after(self, earlier: Round) -> Bool {
  (first, end) = (earlier.footage.shots.size, @footage.shots.size)
  (any i in first..end { @footage.is_clue(i) })
    and every i in first..end { not @footage.is_clue(i) or @footage.shots[i].at == @clock }
}

// Lets time pass until the host's next clue.
pub fn Round.advance_to_clue(edit self) {
  claim @outcome == old @outcome
  claim if old @has_clue_to_come() {
    @is_at_first_clue_after(old self)
  } else {
    identical(self, old self)
  }

  while @has_clue_to_come() {
    invariant if old @has_clue_to_come() { @has_clue_to_come() } else { identical(self, old self) }
    invariant every i in old @footage.shots.size..@footage.shots.size { not @footage.is_clue(i) }

    before = copy @stage
    @advance(@host_due() - @clock)
    if before.is_clue(@stage.move) { return }
  }
}

// The time that's left to decide, once the host has opened all that he can.
pub fn Round.last_call_left(self) -> Int? {
  if @stage.is_last_call() { @host_due() - @clock } else { none }
}

fn Round.host_due(self) -> Int {
  @stage.move_since + if @stage.is_last_call() { last_call_ms } else { @stage.move_ms() }
}

fn Round.spotlight_due(self) -> Int { @stage.spotlight_since + spotlight_ms }

fn Round.cue_host(edit self) {
  proved require not @is_over() and @clock == move_ends(@stage) <= light_ends(@stage)

  if @stage.is_last_call() { return @finish(:timed_out, @stage.pick) }
  move = @habits.choose(@stage, @prize_door, @dice.below(certain))
  @stage.begin(move, @clock)
  @footage.shots.push(Shot { at: @clock, is_new_move: true, stage: @stage })
  @dice_history = proof_only(@dice_history + [@dice])
}

fn Round.cue_spotlight(edit self) {
  proved require not @is_over() and @clock == light_ends(@stage) < move_ends(@stage)

  @stage.move_spotlight(@clock)
  @footage.shots.push(Shot { at: @clock, is_new_move: false, stage: @stage })
  @dice_history = proof_only(@dice_history + [@dice])
}

fn Round.finish(edit self, ending: Ending, choice: Door) {
  proved require not @is_over() and not @stage.is_open(choice)
  proved require (ending == :switched) == (choice != @stage.pick)
  proved require ending != :timed_out or @is_out_of_time()

  @outcome = Outcome { ending, choice, prize_door: @prize_door, stake: @stage.prize() }
}

// Whether two rounds were dealt and picked alike. Their time may have passed in any way.
pub spec fn Round.has_same_deal(self, other: Round) -> Bool {
  @habits == other.habits
    and @prize_door == other.prize_door
    and @stage.pick == other.stage.pick
    and identical(@dice_history[0], other.dice_history[0])
}

pub proof fn same_deal_same_shots(a: Round, b: Round, count: Int) {
  require a.has_same_deal(b) and 0 <= count <= min(a.footage.shots.size, b.footage.shots.size)
  claim every i in 0..count { a.footage.shots[i] == b.footage.shots[i] }
  claim identical(a.dice_history[count], b.dice_history[count])

  if count > 0 { same_deal_same_shots(a, b, count - 1) }
}

// At any given time, the same things have happened in a round that was stepped as in one that was
// watched, at whatever pace.
pub proof fn stepping_changes_nothing(stepped: Round, watched: Round) {
  require stepped.has_same_deal(watched) and stepped.clock == watched.clock
  require stepped.is_up_to_date() and watched.is_up_to_date()
  require not stepped.is_over() and not watched.is_over()
  claim stepped.footage == watched.footage and stepped.stage == watched.stage

  same_deal_same_shots(
    stepped,
    watched,
    min(stepped.footage.shots.size, watched.footage.shots.size),
  )
}

// The odds of a round in play are the ones that its replay gives for that moment, whatever comes
// next.
pub proof fn odds_in_play_are_the_replays(now: Round, later: Round) {
  require now.has_same_deal(later) and now.footage.shots.size <= later.footage.shots.size
  require now.is_up_to_date() and not now.is_over()
  claim identical(now.replay().reading_at(now.clock), later.replay().reading_at(now.clock))

  spec count = now.footage.shots.size
  same_deal_same_shots(now, later, count)
  same_shots_same_odds(now.habits, now.footage, now.clock, later.footage, later.clock, count)
}
