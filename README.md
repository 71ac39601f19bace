# The Host Hesitates

A game show in a web page. One of twelve doors hides a prize, and the host, who knows which, strolls
along the row opening goats. He can't help giving things away. You get one switch, and every goat
shrinks the prize.

    stet run --watch    # serves it at http://127.0.0.1:8080
    stet test           # runs the tests, some of them in Chromium
    stet prove          # proves the rules below
    stet release        # writes the site to site/dist

It's written in Stet, and needs Node 22.15 or later. Stet's pages are experimental, and this one has
only been tried in Chromium.

## How to play

1. **Choose a host.** Each has three habits: when he pauses, which goats he opens, and where he
   glances. The Stranger's are drawn afresh for each match, and are kept secret until it ends.
2. **Pick a door, and watch.** The marks under the doors record what he did at each.
3. **Press the button, or Space,** when the spotlight is on the door that you want.
4. **Study the replay.** Under each door is a ribbon that's as wide as its odds, with time running
   down. Step through the clues, and compare your press with the best that the spotlight offered.

P pauses, M turns the sound off, and ? opens the help, which has a slower pace. A match is five
rounds, and earns a star at $10,000, $20,000 and $30,000. The browser keeps your settings and your
best match against each host, but not a match in progress.

Where the brief was silent, these were decided:

- A press ends the round, and locks in the prize at its present value. Your door then opens, and so
  does the prize's. The host has no part in that.
- The spotlight visits your own door too, and a press there stays with it.
- The host stops when two doors are left. If you haven't pressed six seconds later, you keep yours.
- The replay ends at your press, since you saw nothing after it. It colors the prize's ribbon in
  hindsight, but that plays no part in the odds.

## The rules that it keeps

The rules are in site/src/rules, which has no vars or views.

**Proved,** for every host, seed and timing:

- The prize never moves. All five are placed when the match begins, before any pick.
- The host never opens the prize's door or the player's, and no door is opened twice.
- A host keeps the same habits throughout a match. Except for the Stranger's, they're the listed ones.
- The spotlight is always on a closed door, and once it's on, a press takes that door.
- There's one switch, since nothing changes a round that's over.
- The prize shrinks with every reveal, and a round is played for its value at the end.
- The chances of the host's next moves add up to one, and each gets exactly its share of the rolls.
- No tell is a sure thing: only opening a door rules it out as the prize's.
- The replay's odds have no hindsight. They start even, and each moment's come from the moment
  before, the host's habits and the next shot of the footage.

**Kept by the design:** the footage holds only what was on the stage. The prize's door is private to
the round and the match, and the code that works out the odds imports neither.

**Only tested:**

- That the odds are the right ones. They're compared with sums done by hand, with counts of simulated
  rounds that look alike, and with how often the favorite really wins.
- That the footage matches what was shown, and that each habit does what its words say.
- That reading a host pays better than guessing or waiting.
- That a round ends if nobody presses. It's left to chance, so there's no fixed limit on how long.
- The totals, verdicts, marks and graphs, the controls, the saved scores and the fit on a phone.

The sound is played in a test, but nobody has listened to it.

## The code

| In site/src | |
|-|-|
| rules/ | The stage, habits, round and match, and the odds that are worked out afterward |
| game.stet | The match in progress, and its clock |
| art/ | The SVG of the set, the doors and the hosts |
| replay/ | The replay and its two graphs |
| lobby.stet, floor.stet, summary.stet | The other screens |

It uses Stet's look, icons, dialog, shortcuts, tooltips and data table. Stet has no part for charts
here, so the graphs are drawn by hand.
