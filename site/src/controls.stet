// The middle of the console: what the player is asked to do next.
import browser
import ./game
import ./press
import ./rules/round { Outcome, Round }
import ./words { dollars }

// `autofocus` would scroll to the button, which in a small window takes the doors out of sight.
fn focus_in_place(button: HTMLElement) { button.focus(prevent_scroll: true) }

pub view Controls(round: Round?) {
  <section class="controls">
    match round {
      none => <Pick/>
      some(current) => match current.outcome {
        none if game.is_paused => <Paused/>
        none => <Buzzer round={current}/>
        some(outcome) if game.phase == :drumroll => <Drumroll outcome={outcome}/>
        some(outcome) => <Result outcome={outcome}/>
      }
    }
  </section>
}

view Pick() {
  <h2>"{game.show.contest.host.first_name} is waiting"</h2>
  <p>"Any door will do for now. You'll get one switch."</p>
  <button class="large" on.mount={focus_in_place(element)} on.click={game.pick_at_random()}>
    "Pick for me"
  </button>
}

view Paused() {
  <h2>"Paused"</h2>
  <div class="row">
    <button class="primary large" on.mount={focus_in_place(element)} on.click={game.toggle_pause()}>
      "Resume"
    </button>
    if game.is_practice {
      <button class="large" disabled={not game.show.can_step()} on.click={game.step()}>
        "Next clue"
      </button>
    }
  </div>
}

// The big button. What counts as a press on it is in press.stet.
view Buzzer(round: Round) {
  live lit = round.stage.spotlight

  // `key` draws the button afresh as the spotlight comes on, when it can take the focus.
  <button
    class="plain buzzer"
    class.stay={@lit == round.stage.pick}
    disabled={not round.can_press()}
    key={round.can_press()}
    on.mount={focus_in_place(element)}
    on.pointerdown={press.hear_pointer_down(event)}
    on.click={press.hear_click(event)}
  >
    if not round.can_press() {
      "Here he comes…"
    } else if @lit == round.stage.pick {
      "Stay with door {@lit}"
    } else {
      "Switch to door {@lit}"
    }
  </button>
  if round.last_call_left() is some(ms) {
    <p class="last-call">"Last call! You keep door {round.stage.pick} in {ms.ceil_div(1000)}…"</p>
  } else {
    <p>
      "One press" <span class="wide-only">", or " <kbd>"Space"</kbd> ","</span>
      " locks in the lit door."
    </p>
  }
}

view Drumroll(outcome: Outcome) {
  <h2 role="status">
    if game.thrown_open is some(door) {
      "{game.show.contest.host.first_name} opens door {door}, which you gave up…"
    } else {
      match outcome.ending {
        :switched => "You switch to door {outcome.choice}…"
        :stayed => "You stay with door {outcome.choice}…"
        :timed_out => "Time's up! You keep door {outcome.choice}…"
      }
    }
  </h2>
}

view Result(outcome: Outcome) {
  <div role="status">
    if outcome.is_win() {
      <h2 class="won">"You win {dollars(outcome.stake)}!"</h2>
      <p>"The prize was behind door {outcome.prize_door}."</p>
    } else {
      <h2>"It's a goat."</h2>
      <p>"You chose door {outcome.choice}, and the prize was behind door {outcome.prize_door}."</p>
    }
  </div>
  <div class="row">
    <button
      class="primary large"
      on.mount={focus_in_place(element)}
      on.click={game.show_replay(game.round_number)}
    >
      "See the replay"
    </button>
    <button class="large" on.click={game.move_on()}>{game.move_on_label}</button>
  </div>
}
