// What's proved by comparing two rounds, and the aids to the proofs in round.stet.
part of round

// At any given time, the same things have happened in a round that was stepped as in one that was
// watched, at whatever pace.
pub proof fn stepping_changes_nothing(stepped: Round, watched: Round) {
  require stepped.has_same_deal(watched) and stepped.clock == watched.clock
  require stepped.is_up_to_date() and watched.is_up_to_date()
  require not stepped.is_over() and not watched.is_over()
  claim stepped.footage == watched.footage and stepped.stage == watched.stage

  same_deal_same_shots(
    stepped,
    watched,
    min(stepped.footage.shots.size, watched.footage.shots.size),
  )
}

// The odds of a round in play are the ones that its replay gives for that moment, whatever comes
// next.
pub proof fn odds_in_play_are_the_replays(now: Round, later: Round) {
  require now.has_same_deal(later) and now.footage.shots.size <= later.footage.shots.size
  require now.is_up_to_date() and not now.is_over()
  claim identical(now.replay().reading_at(now.clock), later.replay().reading_at(now.clock))

  spec count = now.footage.shots.size
  same_deal_same_shots(now, later, count)
  same_shots_same_odds(now.habits, now.footage, now.clock, later.footage, later.clock, count)
}

// Whether two rounds were dealt and picked alike. Their time may have passed in any way.
pub spec fn Round.has_same_deal(self, other: Round) -> Bool {
  @habits == other.habits
    and @prize_door == other.prize_door
    and @stage.pick == other.stage.pick
    and identical(@dice_history[0], other.dice_history[0])
}

// This is the induction that the first two proofs rest on.
pub proof fn same_deal_same_shots(a: Round, b: Round, count: Int) {
  require a.has_same_deal(b) and 0 <= count <= min(a.footage.shots.size, b.footage.shots.size)
  claim every i in 0..count { a.footage.shots[i] == b.footage.shots[i] }
  claim identical(a.dice_history[count], b.dice_history[count])

  if count > 0 { same_deal_same_shots(a, b, count - 1) }
}

// This is an aid to the proof of `advance_to_clue`, which waits out one of the host's moves at a
// time. `advance` promises it that such a wait begins exactly one new move, at its very end.
spec fn Round.is_one_move_on_from(self, earlier: Round) -> Bool {
  (first, end) = (earlier.footage.shots.size, @footage.shots.size)
  not @is_over()
    and @stage.move_since == @clock
    and (@stage.move == :open or @stage.opened == earlier.stage.opened)
    and (any i in first..end { @footage.shots[i].is_new_move })
    and every i in first..end {
      if @footage.shots[i].is_new_move {
        @footage.shots[i].at == @clock and @footage.is_clue(i) == earlier.stage.is_clue(@stage.move)
      }
    }
}

// This is an aid to the proof of that promise. It's true in the loop of `advance` until the new
// move begins, since only the spotlight moves before then.
spec fn Round.is_in_same_move_as(self, earlier: Round) -> Bool {
  not @is_over()
    and @stage.opened == earlier.stage.opened
    and @stage.host == earlier.stage.host
    and move_ends(@stage) == move_ends(earlier.stage)
    and every i in earlier.footage.shots.size..@footage.shots.size {
      not @footage.shots[i].is_new_move
    }
}
