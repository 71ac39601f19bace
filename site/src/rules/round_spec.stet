// The terms that round.stet's claims are stated in. Some say again what its code works out, and
// that's on purpose. If the code called them, or they called it, one slip would change both, and
// the proof would still pass.
part of round

pub spec fn Round.hides_prize_at(self, door: Door) -> Bool { @prize_door == door }

pub spec fn Round.has_seed(self, seed: Int) -> Bool {
  identical(@dice_history[0], random.new(seed))
}

// When the host's move is over, and when the spotlight's turn on its door is.
spec fn move_ends(stage: Stage) -> Int {
  stage.move_since + if stage.opened.size == last_reveal { last_call_ms } else { stage.move_ms() }
}

spec fn light_ends(stage: Stage) -> Int { stage.spotlight_since + spotlight_ms }

// Whether everything that was due by now has happened.
pub spec fn Round.is_up_to_date(self) -> Bool {
  @outcome?.ending == :timed_out or @clock < min(move_ends(@stage), light_ends(@stage))
}

spec fn Round.is_out_of_time(self) -> Bool {
  @stage.opened.size == last_reveal and @clock == @stage.move_since + last_call_ms
}

// Whether there has been a clue since `earlier`, and no time has passed since the first such one.
pub spec fn Round.is_at_first_clue_after(self, earlier: Round) -> Bool {
  (first, end) = (earlier.footage.shots.size, @footage.shots.size)
  (any i in first..end { @footage.is_clue(i) })
    and every i in first..end { not @footage.is_clue(i) or @footage.shots[i].at == @clock }
}

// Whether `shot` is what comes next after `stage`. Its time depends only on what could be seen, and
// the prize has a say in nothing but which move the habits choose.
spec fn follows(
  shot: Shot,
  stage: Stage,
  habits: Habits,
  prize_door: Door,
  dice: random.Rng,
  dice_after: random.Rng,
) -> Bool {
  shot.at == min(move_ends(stage), light_ends(stage))
    and shot.is_new_move == (shot.at == move_ends(stage))
    and if shot.is_new_move {
      with_move(stage, habits.choose(stage, prize_door, rolled(dice).0), shot.at) == shot.stage
        and identical(dice_after, rolled(dice).1)
    } else {
      with_next_light(stage, shot.at) == shot.stage and identical(dice_after, dice)
    }
}

// These three let `follows` speak of what an edit would leave.
fn with_move(take stage: Stage, move: Move, now: Int) -> Stage? {
  if move == :open and not stage.may_open() { return none }
  stage.begin(move, now)
  stage
}

fn with_next_light(take stage: Stage, now: Int) -> Stage {
  stage.move_spotlight(now)
  stage
}

fn rolled(take dice: random.Rng) -> (Roll, random.Rng) {
  roll = dice.below(certain)
  (roll, dice)
}
