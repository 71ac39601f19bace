# The Host Hesitates

This is a game show in a web page, about reading the clues in what someone does. One of twelve doors
hides a prize, and the host, who knows which, strolls along the row opening goats. He can't help
giving things away. You get one switch, and every goat shrinks the prize, so you have to decide when
you know enough. Afterward, a replay shows what the evidence really said.

## Start it

You need Stet, and Node 22.15 or later. Run this, and open http://127.0.0.1:8080.

    stet run

## Play a round

1. **Choose a host.** Each has three habits: when he pauses, which goats he opens, and where he
   glances. The Stranger's are drawn afresh for each match, and are secret until it ends.
2. **Pick a door, and watch him.** The marks under each door record what he did there.
3. **Press the big button, or Space,** when the spotlight is on the door that you want. That may be
   your own. If you haven't pressed six seconds after the tenth goat, you keep your first pick.
4. **Study the replay.** Under each door is a ribbon that's as wide as its odds, with time running
   down. Step through the clues, and compare your press with the best that the spotlight offered.

The right door pays the prize as it stood at your press, and any other pays nothing.

| Goats | 0 | 1 | 2 | 3 | 4 | 5 | 6 | 7 | 8 | 9 | 10 |
|-|-|-|-|-|-|-|-|-|-|-|-|
| Prize | $12,000 | $11,000 | $10,000 | $9,000 | $7,500 | $6,000 | $4,500 | $3,000 | $2,000 | $1,000 | $500 |

A match is five rounds, and earns a star at $10,000, $20,000 and $30,000. The browser keeps your
settings and your best match against each host. P pauses, M turns the sound off or on, and ? opens
the help, which has a slower pace.

To learn a host, choose **Practice**. That's a match with the odds showing as you play, along with
the latest clue and its reason. Pause it, and **Next clue**, or N, takes you to his next clue.

### An example

Monty slows near the prize. You pick door 7. He walks past door 1, opens door 2 and walks past door
3, and then takes a long pause at door 4, and another at door 5. You press at 8.5 seconds, when door
5 is lit, and win $11,000. Every real game is dealt afresh, but this command always plays that round:

    stet eval site/src/app.stet <<'END'
    fn play() -> List<Text> {
      tab = open_tab("/")
      tab.click("Play against Monty")
      tab.click("Pick door 7")
      wait(8500ms)
      tab.press("space")
      wait(3s)
      tab.click("See the replay")
      tab.texts(css(".winnings, .timing h2, .offer small"))
    }
    play()
    END

It needs Chromium. It prints this line, and then the rest of the screen:

    play() => ["$11,000", "Well read", "53% odds on $11,000, worth $5,795"]

### The verdicts

A door is *worth* its odds times the prize. The replay judges your press by that, whichever way the
luck went, and gives the first verdict that fits.

| When | The verdict |
|-|-|
| You never pressed. | "Out of time" |
| It's a real match against the Stranger, which withholds it. | "If you'd known his habits" |
| Even the likeliest door had odds under 35%. | "A lucky guess", or if you lost, "A shot in the dark" |
| Your door had under four fifths of the likeliest one's odds. | "Against the odds", or if you lost, "Misread" |
| Your choice was worth under four fifths of the best press. | "Well read, but late" |
| You followed the clues in good time. | "Well read", or if you lost, "Good call, bad luck" |

## Limits

- Stet's pages are experimental, and this one has only been tried in Chromium.
- A match in progress isn't saved. **Some browsers won't ask before they lose it,** above all on
  phones, and none can if it crashes or discards the tab.
- A round needs a window of at least **568 by 320, or 360 by 550.** In a smaller one you scroll.
- The letter keys need a Latin keyboard layout.
- A tune that has begun plays out after the sound is turned off. The sound is played in a test, but
  nobody has listened to it.

## The rules, and how each is checked

What's proved holds for every host, deal and timing. The rest is only tested, and so is all that the
screen draws and says, and what each button and key does. The *scene* is the description that the
stage is drawn from, and the *footage* is a round's record of what the player could see.

### The prize and the switch

**Proved**

- The prize never moves. All five are placed, and each round's dice are seeded, before any pick.
- The host never opens the prize's door or the one that you hold, and no door is opened twice.
- In play, the spotlight is on a closed door, and skips none. Once it has come on, a press takes the
  lit door and ends the round. Nothing changes a round that's over, so there's only one switch.
- A round times out, on your first pick, only after the whole of the wait that follows the last
  goat.
- The prize shrinks with every goat. Its door pays what it's worth when the round ends, and others
  pay nothing. The total is the sum of the rounds, and a round counts once its result is shown.
- The scene doesn't show the prize until the result.

**Only tested**

- The prize's amounts, the spotlight's pace and that wait's six seconds are right.
- A round ends if nobody presses. That's left to chance, so there's no fixed limit on how long.
- A press by mouse, finger or key takes the door and the prize as they were when it came down,
  whatever you clicked before. So a swipe that starts on the big button is a press, and one that
  comes down before a door is lit takes nothing.
- A double click or tap does only what its button says, even on Resume. Its second half is a press
  within half a second of the first, and within 8 pixels of it by mouse or 30 by finger.
- While the host is walking, Space is the press, whichever button has the focus. So after a pause,
  one Space resumes and a second one switches. From your pick until the result, it never scrolls.

### The drumroll

This is the wait between a round's end and its result.

**Proved**

- By its own clock, it lasts 3 seconds after a switch, and 1.5 otherwise.
- At 1.5 seconds, the host opens the door that you gave up, if it hides a goat, and no other. In the
  scene he's at that door, and it stays open through the result.
- It changes nothing in the match, so the winnings, the prize's value and the footage stay the same.

**Only tested**

- Its clock keeps real time, at either pace. It can't be paused, and goes on behind a dialog or in a
  hidden tab.
- After a switch, the tag and the spotlight go to your new door, and the host goes back to your
  first pick, hurrying if it's far. Otherwise he stands still. Your door opens with the result, and
  so does the prize's.
- If you gave up the prize, he walks there just the same and stands by the shut door, and the words
  stay "You switch to door 3…". So a player who knows this can tell at 1.5 seconds that they've
  lost.
- The door that he opens isn't one of the round's goats. It changes no odds, even its own, and shows
  in no mark, clue, replay or summary.

### The host

**Proved**

- He keeps the same habits throughout a match, and acts by them. His moves' chances add up to one,
  and each gets exactly its share of the dice's rolls.
- His pauses and glances lean the way that his habits say, however late in a round. So does his
  choice of goat after a long pause, until he grows restless.
- No tell is a sure thing: whatever he does, short of opening a door, he might do wherever the prize
  is. When he moves depends only on what could be seen.
- The habits that a match lists are his own. They're listed throughout, except that a real match
  lists the Stranger's only in its summary.

**Only tested**

- The dice are fair, by counts over many matches against every host. One round's prize says nothing
  of another's, and no round repeats. His opening moves tell no more than the odds say, and the
  Stranger's habits say nothing of the prizes.
- A habit's words promise no more than its chances, as in "about two goats in three" and "less
  likely". He grows restless: each door that he leaves shut makes him likelier to open the next, and
  after 18 in a row, any goat will do.
- He follows his route, and each move has its own gesture and mark. A door keeps only its last eight
  marks, as the help says, but the odds count them all.
- Reading him pays better than guessing or waiting.

### The odds and the replay

**Proved**

- The footage is what happened on the stage, in order, with nothing added or left out.
- The odds have no hindsight. They start even, and change only when the host moves, by Bayes'
  formula on the footage so far and his habits. That's in floating point, with no bound on rounding.
- An offer counts as the best press, or makes a choice late, only if it lasted 0.2 seconds by the
  replay's clock. For that long the round went on, its door stayed lit, and its worth didn't drop by
  more than a millionth of a dollar, which is rounding.
- The verdict is withheld in a real match against the Stranger, even from its summary, and in no
  other. So are the clues' reasons, which would give him away, until that summary has been shown.
- Each line of the summary has its own round's doors, prize, winnings and last odds.

**Only tested**

- The odds agree with sums done by hand, with simulated rounds, and with how often the favorite
  wins. On the screen they follow from the listed habits, clue by clue, even for the Stranger.
- The replay ends at your press. It colors the prize's ribbon in hindsight, but not the odds.
- "Best press" and its dot show the best of all the offers that count, if it beat yours by at least
  a dollar. Your own choice is worth what it was at your press, however brief that offer was.
- The verdicts follow the table above. The Stranger's replays still come after each round, with
  their odds and best press, if any, and his summary still says what your choices were worth.
- Every move is a clue, except walking on from an open door. One that makes a door climb or drop
  gives a reason: how often he does that if the prize is behind that door, and how often if it
  isn't. The second figure averages the other eleven doors, weighted by their odds just before the
  clue. "The odds hardly move" has no reason.

### The match

**Proved**

- It's five rounds, one at a time, and one match from the first pick to the summary. It's practice
  or real throughout. Once it has been left, it can't be taken up again.
- While the page stays open, a real match whose summary hasn't been shown is left only after a yes
  in a dialog.
- Playing again keeps the host, and a new random number is drawn for every match, practice or real.
- Only the total of a finished real match is ever offered as a best.

**Only tested**

- That random number gives the match's prizes and dice, and the Stranger's habits.
- The page never swaps its show for another, which the proofs take for granted.
- A best is saved under the right host, and never in place of a better one. A match with pauses, or
  at the relaxed pace, still counts. Once the fifth round has ended, which includes its drumroll,
  the winnings count even if you leave.
- "Back to the hosts", a reload and closing the tab all ask first, from the start of a real match
  until its summary has been shown, and at no other time. If you stay, the same match is waiting,
  paused.

### Practice

**Proved**

- The stage is given odds in a practice, from the pick through the result, and never in a real
  match. They're the ones that the round's replay gives for that moment, whatever happens later.
- The lit door's worth is given from when the spotlight comes on until the round ends, and only
  then.
- "Next clue" works only in a practice round with a goat still to come. It stops at the moment of
  the host's next clue, and never ends the round.
- The host and the spotlight do the same things at the same times, whether you step or watch.

**Only tested**

- Every screen says "Practice". It earns no stars, and never changes your saved scores.
- Its clue is the one that its replay gives, and a door that the host has opened says "goat". The
  odds stand still from the round's end.
- A step needs a pause, and leaves the show paused, so to press you resume. Holding N steps once.

### The window

All of this is **only tested,** with text of the usual size.

- In a window that's large enough, the doors, host, marks and controls show together from your pick
  through the result, by mouse or by touch, and so do a practice's odds and clue. The stage is drawn
  lower where that's needed. To make room for the clue, a practice has a lower stage on a wide
  screen and a lower button on a phone, and its button stays put all through the round.
- In a window of any size, the page never moves the doors out of sight by itself during that time.
  If you've scrolled the stage away before you pick, the pick brings it back.
- Every mark can be seen, and so can the whole YOURS tag and the point of a glance's arrow. Nothing
  in a dialog overlaps.
- In high contrast, light or dark, as Chromium emulates it, the stage, odds, marks, ladder, graphs
  and legends keep their own colors on their own dark ground. The rest takes your theme's.

### Beyond the proofs

A claim says nothing of a call that panics or never ends. Those about the dialog, the saved best and
the random number, in app.stet, also rely on Stet's experimental model of a page. The range of a
door, a roll or a count of goats is checked at run time wherever it isn't proved, and so is the rule
that no step of the clock is negative.

The compiler stops any screen from reading the prize's door until the round is over, or playing a
copy of the round to find it. By package.stet, only game.stet and the lobby's rehearsal can run a
round, only a match can make one, and only a round can make a replay. Only the replay's screen, the
summary's table and a practice's hints can ask for a replay.

## Work on it

    stet run --watch       # serves the page, and reloads it as you edit
    stet test --scripts    # runs the tests, some of them in Chromium, and the high contrast script
    stet prove             # proves the claims
    stet release           # writes the site to site/dist

| In site/ | What's there |
|-|-|
| src/rules/ | The rules and their claims, with no vars or views |
| src/game.stet | The show in progress, and its clock |
| src/press.stet | What counts as a press |
| src/lobby.stet, src/floor.stet, src/replay/, src/summary.stet | The four screens |
| src/art/ | The SVG of the set, the doors and the hosts |
| layouts.css | The window's layouts, and the room that each part of a round takes |
| src/helpers.tests, src/helpers/ | The page tests' steps, chosen deals, windows and pointers |

A test is beside the file that it checks, or else in a file that's named for its subject, such as
leaving.tests. Some spec functions, and the tests' own sums, look like copies of the code that they
check. Keep them apart from it, or one slip would change both.

The page uses Stet's look, icons, dialog, shortcuts, tooltips and data table. Stet has no part for
charts here, so the graphs are drawn by hand.
