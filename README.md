# The Host Hesitates

A game show in a web page. One of twelve doors hides a prize, and the host, who knows which, strolls
along the row opening goats. He can't help giving things away. You get one switch, and every goat
shrinks the prize.

    stet run --watch    # serves it at http://127.0.0.1:8080
    stet test           # runs the tests, some of them in Chromium (--scripts adds test/)
    stet prove          # proves the rules below
    stet release        # writes the site to site/dist

It's written in Stet, and needs Node 22.15 or later. Stet's pages are experimental, and this one has
only been tried in Chromium.

## How to play

1. **Choose a host.** Each has three habits: when he pauses, which goats he opens, and where he
   glances. The Stranger's are drawn afresh for each match, and are kept secret until it ends.
2. **Pick a door, and watch.** The marks under each door record the last eight things he did there.
3. **Press the button, or Space,** when the spotlight is on the door that you want.
4. **Study the replay.** Under each door is a ribbon that's as wide as its odds, with time running
   down. Step through the clues, and compare your press with the best that the spotlight offered.

P pauses, M turns the sound off, and ? opens the help, which has a slower pace. A match is five
rounds, and earns a star at $10,000, $20,000 and $30,000. The browser keeps your settings and your
best match against each host, but not a match in progress.

P needs a Latin keyboard layout, as do the other letters. A tune that has begun plays out after the
sound is turned off.

Where the brief was silent, these were decided for a real match. A practice differs as told below.

- A press ends the round, and locks in the prize at its present value. Your door then opens, and so
  does the prize's. The host opens neither, but after a switch he shows the goat that you gave up.
- A press takes the door and the prize as they were when it came down, whatever you clicked before.
  So a swipe that starts on the big button is a press. One that comes down before a door is lit takes
  nothing, and nor does the second half of a double click or tap on Resume. That's a press within half
  a second of the first, and within 8 pixels of it by mouse or 30 by finger.
- The spotlight visits your own door too, and a press there stays with it.
- The host stops when two doors are left. If you haven't pressed six seconds later, you keep yours.
- While the host is walking, Space is the press, whichever button has the focus. So after a pause,
  one Space resumes and a second one switches. From your pick until the result, it never scrolls.
- An offer counts only if, for the next 0.2 seconds by the replay's clock, the round went on, its door
  stayed lit, and its worth didn't drop. "Best press", its dot and the verdict use only those that
  count. Your own choice is worth what it was at your press, however brief that offer was.
- The replay names a better press than yours only if it was worth at least a dollar more.
- The replay ends at your press, since you saw nothing after it. It colors the prize's ribbon in
  hindsight, but that plays no part in the odds.
- A habit's words promise no more than its chances. A host who prefers the closest goat opens "about
  two goats in three", and one who keeps clear of the prize is only "less likely" to open near it.
- A door keeps only its last eight marks, but the replay's odds count them all. The help says so.
- A match with pauses, or at the relaxed pace, still counts as a best.
- "Back to the hosts" asks first until the summary has been shown, and never after that. Once the
  fifth round has ended, which includes its drumroll, the winnings count whatever the answer.
- A match isn't saved. From its start until its summary has been shown, the browser asks before a
  reload or before the tab closes, and the show pauses for a player who stays. **Some browsers won't
  ask,** above all on phones, and none can if it crashes or discards the tab. The match is then lost.
- The Stranger's replays come after each round, with their odds and best press, since that's how you
  learn him. But they give no verdict on a press, even from the summary, because the odds use habits
  that you hadn't been told. A round that timed out still says "Out of time". His summary still says
  what your choices were worth, and his replays when the spotlight never offered anything better.
- When a clue makes a door climb or drop, it says why: how often he does that if the prize is behind
  that door, and how often if it isn't. The second figure averages the other eleven doors, weighted
  by their odds just before the clue. In a real match, the Stranger's replays give no reasons until
  the summary has been shown, since they'd give him away.

## The window

In any window of at least **568 by 320, or 360 by 550,** the doors, host, marks and controls show
together from your pick through the result, and so do a practice's odds and clue. The stage is drawn
lower where that's needed. In a smaller window you scroll for yourself.

In a window of any size, the page never moves the doors out of sight by itself during that time. If
you've scrolled the stage away before you pick, the pick brings it back.

In high contrast (forced colors), the stage, odds, marks, ladder and graphs keep their own colors, on
their own dark ground, and so do their legends. The rest of the page takes your theme's.

## The drumroll

After a switch it lasts three seconds, at either pace, in a real match or a practice. The tag and the
spotlight go to your new door, and the host goes back to the one that you first picked, hurrying if
it's far. At 1.5 seconds he opens it, and it stays open through the result. If you stay, or time runs
out, the drumroll lasts 1.5 seconds, and he neither walks nor opens anything.

- **If you gave up the prize, he leaves its door shut,** since he never opens the prize's door. He
  walks there just the same, and stands by it. The words stay "You switch to door 3…", and the door
  opens with the result, at three seconds. So a player who knows this can tell at 1.5 that they've lost.
- What you win is settled at your press, and nothing in the drumroll changes it or the prize's value.
- It's only for show. That door isn't one of the round's goats, leaves no mark and is no clue, and in
  practice it keeps the odds that it had. The odds, replay and summary are what they'd be without it.
- Like any drumroll, it can't be paused, and goes on behind a dialog or in a hidden tab.

## Practice

"Practice with Monty", or with any other host, deals a match under the usual rules with the odds
showing. From your pick on, each door shows its odds, with the latest clue and its reason, and once
the spotlight is on, a line says what the lit door is worth. Pause, and **Next clue**, or N, takes
the show to the host's next clue and stays paused, until his last goat is out. To press, resume.

- A match is practice or real from start to end, and a practice says "Practice" on every screen.
- Its odds are the ones that the replay gives for the same moment, so they use only what you could
  have seen. They stand still from the round's end. A real round shows none until it's over.
- Stepping changes nothing: the host and the spotlight do just what they'd have done had you watched.
- It earns no stars, and never changes your saved scores. Leaving, reloading or closing asks nothing.
- The Stranger's habits are drawn as usual, but are listed from the start, and presses get verdicts.
- "Practice again" and "Play for real" deal a new match with the same host, so the Stranger's habits
  are drawn again.
- Decided here: a door that the host opened before the round's end says "goat", as in the replay. A
  clue that says "The odds hardly move" has no reason. Holding N steps once. On a wide screen the
  stage is a little lower, and on a phone the button is, to make room for the clue.

## The rules that it keeps

The rules are in site/src/rules, which has no vars or views. Below, the *scene* is the description
that the stage is drawn from, and the *footage* is a round's record of what the player could see.

**Proved,** for every host, seed and timing:

*The prize and the switch*

- The prize never moves. All five are placed when the match begins, before any pick.
- The host never opens the prize's door or the one that the player holds, even in the drumroll, and
  no door is opened twice.
- While a round is in play, the spotlight is on a closed door, and skips none. Once it has come on,
  a press takes the lit door.
- There's one switch, since nothing changes a round that's over.
- A round times out only after the whole of the last call, which is the wait after the last goat.
  The player then keeps their first pick.
- The prize shrinks with every reveal. Its door pays what it's worth when the round ends, and other
  doors pay nothing. The total is the sum of the rounds, and a round counts once its result is shown.
- The scene doesn't show the prize until the result. The drumroll can still give it away, when the
  host leaves shut the door that you gave up.

*The drumroll*

- Nothing in it changes the match. So the winnings, the prize's value, and the footage that the
  odds, marks, replay and summary come from, all stay as they were when the round ended.
- By its own clock, it lasts 3 seconds after a switch, and 1.5 otherwise.
- At 1.5 seconds, the host opens the door that you gave up, if it hides a goat, and no other. In the
  scene he's at that door, and it stays open through the result.

*The host*

- A host keeps the same habits throughout a match, and acts by them. They give each move a chance,
  and a roll of the dice picks one. Each round's dice are seeded before any pick.
- Those chances add up to one, and each move gets exactly its share of the possible rolls.
- His pauses and glances lean the way that his habits say, however late in a round.
- No tell is a sure thing: whatever he does, short of opening a door, he might do wherever the
  prize is. When he moves depends only on what could be seen.
- The habits that a match lists are the ones that he has. In a real match, the Stranger's are listed
  only at its end. In practice, everyone's are listed throughout.

*The odds*

- The footage is what happened on the stage, in order, with nothing added or left out.
- The replay's odds have no hindsight. They start even, and change only when the host moves. Bayes'
  formula then updates them from the footage so far and that host's habits.
- An offer that's found as the best press lasted at least 0.2 seconds: the round went on, its door
  stayed lit, and its worth didn't drop by more than a millionth of a dollar, which is rounding. A
  choice is called late only if such an offer beat it. That none is overlooked is only tested.
- Each line of the summary has its own round's doors, prize, winnings and last odds.
- The verdict on a choice is withheld in a real match against the Stranger, and in no other. So are
  the clues' reasons, until that match's summary has been shown.

*The match*

- A match is five rounds, one at a time, and a finished round stays as it ended.
- It's one match from the first pick to the summary. While the page stays open, a real one whose
  summary hasn't been shown is left only after a yes in a dialog. A match that has been left
  can't be taken up again.
- Playing again from a summary keeps the host.
- A new random number is drawn for every match, in practice or for real. That the match's prizes and
  dice come from that number is only tested.

*Practice*

- A match is practice or real from start to end.
- Only the total of a finished real match is ever offered as a best. That it's then saved, under the
  right host, and never in place of a better one, is only tested.
- The stage is given odds in a practice, from the pick through the result, and never in a real match.
- Those odds are the ones that the round's replay gives for that moment, whatever happens later.
- From when the spotlight comes on until the round ends, and at no other time, the lit door has a
  price: its odds times the prize.
- "Next clue" works only in a practice round with a goat still to come. It stops at the moment of
  the host's next clue, and never ends the round.
- At any time in a round, the host and the spotlight have done the same things, whether that time
  was stepped through or watched.

**Where the proofs stop:**

- No claim says what the screen draws, how a habit is worded, or what a button or key does. That's
  only tested, and so is the scene's showing each of the host's moves with its own gesture.
- The proofs take the prize's amounts, the spotlight's pace and the last call's six seconds from the
  code. That those figures are right is only tested.
- The match's rules are proved of every change to the show in progress. That the page never swaps
  that show for another is only tested.
- The odds are proved to follow the formula in floating point, with no bound on its rounding.
- Nothing is proved about how random the dice are, or how a match's prizes and seeds are drawn.
- A claim says nothing of a call that panics or never ends. Those in app.stet, about the dialog and
  the random number, also rely on Stet's experimental model of a page.

**Kept by the compiler:** no screen can read the prize's door until the round is over, or play a
copy of the round to find it. By package.stet, only game.stet and the lobby's rehearsal can run a
round, only a match can make one, and only a round can make a replay. Only the replay's screen, the
summary's table and a practice's hints can ask for a replay.

**Checked at run time:** the range of a door, a roll or a count of goats, and that no step of the
clock is negative, wherever the compiler hasn't proved it.

**Only tested:**

- That the dice are fair, by counting over many matches against every host. One round's prize says
  nothing of another's, no round repeats, and his opening moves tell no more than the odds say. The
  Stranger's habits say nothing of the prizes.
- That the odds come out right. They're compared with sums done by hand, with counts of simulated
  rounds that look alike, and with how often the favorite really wins.
- That the odds on the screen follow from the habits on the screen, clue by clue, for every host and
  for the Stranger as he's unmasked.
- A reason's two figures, which are compared with sums done by hand and, through whole rounds, with
  the swing that they explain. That a practice's clue is the one that its replay gives.
- That the drumroll's clock keeps real time, at either pace. The host's walk back and the words, and
  that the door he opens then shows in no odds, mark, replay or summary.
- Which of the host's moves count as clues. That a step needs a pause, and leaves the show paused.
- That the button stays put through a whole practice round.
- How strong each habit is, and that his choice of goat fits its words. That last is proved only for
  the end of a long pause. It also fades as he grows restless: each door that he leaves shut makes
  him likelier to open the next, and after 18 in a row, any goat will do.
- That reading a host pays better than guessing or waiting.
- That a round ends if nobody presses. It's left to chance, so there's no fixed limit on how long.
- That the best press in a replay is the best of all the offers that count in that round.
- That the browser is told to ask before a reload just while there's a real match to lose, and that a
  player who stays has the same match to go on with.
- That a press counts as it comes down, by mouse, finger or key, and that a double click or tap does
  only what its button says.
- That every mark can be seen, and so can the whole YOURS tag and the point of a glance's arrow.
  Nothing in a dialog overlaps.
- That a round fits the window, at the edges of every layout, by mouse and by touch, with text of the
  usual size. That the page holds still in windows that are too small, and under Space.
- That the marks, ladder and graphs look the same in high contrast, light or dark, as Chromium
  emulates it. A page test can't turn that on, so test/high_contrast.mjs does.
- The host's route, the verdicts, commentary, marks and graphs, and the controls.

The sound is played in a test, but nobody has listened to it.

## The code

| In site/src | |
|-|-|
| rules/ | The stage, habits, round, drumroll, match and order of screens, and the odds, hints and scorecard |
| game.stet | The show in progress, and its clock |
| art/ | The SVG of the set, the doors and the hosts |
| replay/ | The replay and its two graphs |
| lobby.stet, floor.stet, summary.stet | The other screens |

It uses Stet's look, icons, dialog, shortcuts, tooltips and data table. Stet has no part for charts
here, so the graphs are drawn by hand.
