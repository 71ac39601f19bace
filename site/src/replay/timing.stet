// The verdict on the player's press, with a graph of what pressing was worth at each moment.
import ../rules/contest { Contest }
import ../rules/doors { Door, prize_after }
import ../rules/replay { Reading, Replay }
import ../rules/round { Outcome }
import ../rules/verdict { Verdict, judge }
import ../words { dollars, percent, rough_dollars, seconds }

const graph_width = 280.0
const graph_height = 150.0

fn time_x(replay: Replay, ms: Int) -> F64 { graph_width * F64(ms) / F64(replay.length) }

fn dollars_y(amount: F64) -> F64 { graph_height * (1.0 - amount / F64(prize_after(0))) }

// A line that holds each reading's amount until the next reading.
fn step_line(replay: Replay, amount: fn(Reading) -> F64) -> Text {
  var path = "M 0 {graph_height}"
  for reading in replay.readings {
    if reading.at > 0 and not reading.is_new_move { continue }
    path.add(
      " H {time_x(replay, reading.at).to_fixed(1)} V {dollars_y(amount(reading)).to_fixed(1)}"
    )
  }

  "{path} H {graph_width} V {graph_height}"
}

fn remarks(verdict: Verdict, outcome: Outcome) -> (Text, Text) {
  if outcome.ending == :timed_out { return ("Out of time", "You kept your first pick.") }
  is_win = outcome.is_win()
  match verdict {
    :hunch if is_win => ("A lucky guess", "No door was a good bet when you chose.")
    :hunch => ("A shot in the dark", "No door was a good bet when you chose.")
    :wrong_door(door) if is_win => ("Against the odds", "The clues favored door {door}.")
    :wrong_door(door) => ("Misread", "The clues favored door {door}.")
    :late => ("Well read, but late", "You could have had a better deal sooner.")
    :well_read if is_win => ("Well read", "You followed the clues, and in good time.")
    :well_read => ("Good call, bad luck", "You followed the clues, and in good time.")
    :withheld => ("If you'd known his habits", "These odds use habits that you hadn't been told.")
  }
}

pub view Timing(contest: Contest, replay: Replay, outcome: Outcome, at: Int, on.seek: Int) {
  live remark = remarks(judge(contest, replay, outcome.choice), outcome)
  live last = replay.final_reading()
  live better = replay.better_offer(outcome.choice)

  <section class="panel timing">
    <hgroup><h2>{@remark.0}</h2><p>{@remark.1}</p></hgroup>
    <WorthGraph replay={replay} choice={outcome.choice} better={@better} at={at}/>
    <button class="plain offer yours" on.click={on.seek(replay.length)}>
      <Offer title="Your choice" reading={@last} door={outcome.choice} at={replay.length}/>
    </button>
    if @better is some(best) {
      <button class="plain offer best" on.click={on.seek(best.at)}>
        <Offer title="Best press" reading={best} door={best.stage.spotlight} at={best.at}/>
      </button>
    } else {
      <small>"The spotlight never offered you anything better."</small>
    }
  </section>
}

view WorthGraph(replay: Replay, choice: Door, better: Reading?, at: Int) {
  live your_y = dollars_y(replay.final_reading().worth(choice))

  <figure>
    <svg viewBox="-6 -18 292 186" role="img" aria-label="What a press was worth at each moment">
      <path class="stake" d={step_line(replay, it => F64(it.stage.prize()))}/>
      <path class="worth" d={step_line(replay, it => it.worth(it.odds.favorite()))}/>
      <text y="-6">{dollars(prize_after(0))}</text>
      <text y="164">"0 s"</text>
      <text x={graph_width} y="164" text-anchor="end">{seconds(replay.length)}</text>
      <path class="now" d="M {time_x(replay, at)} 0 V {graph_height}"/>
      if better is some(best) {
        best_y = dollars_y(best.lit_worth())
        <circle class="best" cx={time_x(replay, best.at)} cy={best_y} r="5"/>
      }
      <circle class="yours" cx={graph_width} cy={@your_y} r="5"/>
    </svg>
    <figcaption>
      "The dashed line is the prize. The shaded part is what the likeliest door was worth: "
      "its odds times the prize."
    </figcaption>
  </figure>
}

view Offer(title: Str, reading: Reading, door: Door, at: Int) {
  live odds = percent(reading.odds.of(door))
  live worth = rough_dollars(reading.worth(door))

  <strong>"{title}: door {door} at {seconds(at)}"</strong>
  <small>"{@odds} odds on {dollars(reading.stage.prize())}, worth {@worth}"</small>
}
