// A round that plays itself, so that people can watch a host before they take him on.
import ./art/scene { Scene }
import ./art/theater { Theater }
import ./frames { Ticker }
import ./rules/contest { Contest }
import ./rules/hosts { Host }

// It starts partway through, so that there's something to see at once.
const head_start_ms = 9000

fn new_rehearsal(host: Host) -> Contest {
  var contest = Contest(host, Random.below(Int.max_value()))
  contest.pick(1 + Random.below(12))
  contest.advance(head_start_ms)
  contest
}

pub view Rehearsal(host: Host) {
  var contest = new_rehearsal(host)

  task play {
    if Window.matches_media("(prefers-reduced-motion: reduce)") { return }
    var ticker = Ticker()
    loop {
      now = await Window.next_frame()
      @contest.advance(ticker.step(now, 1.0))
      if @contest.is_between_rounds() { @contest = new_rehearsal(host) }
    }
  }

  if @contest.rounds.last() is some(round) {
    <Theater host={@contest.host} scene={Scene.during(round.stage, round.clock)}/>
  }
}
