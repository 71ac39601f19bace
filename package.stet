stet 56 sha384:658c0ceddce032c2ec93ad0d6c2df790ca35b82e3f3ce2910de0543e517042ed50e513aa28f6096ac7d51be6bb79e9c1

// The sites that the page may load from or send to. It checks each address against this as it runs (stet doc NEEDS, Pages).
limits site
  may connect to self
  // A round comes only from a match, and its odds only from that round, so no screen can work
  // anything out from habits of its own choosing.
  only site/src/rules/contest may use site/src/rules/round.Round.new
  only site/src/rules/round may use site/src/rules/replay.Replay.new
  only site/src/rules/replay may use site/src/rules/odds.Odds.after
  // The odds of a round in play come only through the show, which gives them only in practice. The
  // booth and the scorecard are for rounds that are over.
  only site/src/rules/hints, site/src/rules/scorecard, site/src/replay/booth may use site/src/rules/round.Round.replay
  only site/src/rules/show may use site/src/rules/hints.Hints.new
  // There's one show, and the only other matches are the rehearsals in the lobby.
  only site/src/game may use site/src/rules/show.Show.new
  only site/src/rules/show, site/src/rehearsal may use site/src/rules/contest.Contest.new
  // A round tells where its prize is once it's over, so no screen may play a copy to its end.
  only site/src/rules/contest may use site/src/rules/round.Round.press, site/src/rules/round.Round.advance, site/src/rules/round.Round.advance_to_clue
  only site/src/rules/show may use site/src/rules/contest.Contest.press, site/src/rules/contest.Contest.advance_to_clue
  only site/src/rules/show, site/src/rehearsal may use site/src/rules/contest.Contest.advance
  only site/src/game may use site/src/rules/show.Show.press, site/src/rules/show.Show.advance, site/src/rules/show.Show.step

ui site/
