# Reviews

The bugs below have since been fixed, and so has the best press that nobody could make. The owner has
settled the other questions with no change to the game. README.md says what holds today.

## 2027-01-09, at 2f31bd2

**Tried,** on the built site in Chromium, by mouse, keyboard and emulated touch:

- 14 whole matches, real and practice, against every host, with early, late and no presses. The odds
  at all 1,855 clues matched a model fed only by what the screen showed. Every drumroll, total,
  summary and saved best was right, and no host opened the prize's door or the player's.
- Double clicks and taps, dialogs in a round and in a drumroll, sorting the summary, a second tab,
  a reload, storage that's full, blocked or corrupt, a two-minute round, and 20 window sizes.

The rules held. Both bugs take the stage off the screen. Sizes are the page's, in CSS pixels.

### Bugs

**1. In a short window, the page scrolls the doors out of sight by itself.**

- *Input:* on a touch screen of 640 by 360, which is the ticket's phone on its side, choose "Play
  against Monty", pick door 7, and touch nothing more.
- *Right:* the doors, the spotlight and the host stay in sight. SPEC.md's game is to watch them and
  time a press.
- *Seen:* as the spotlight comes on, at 1.4 s, the page jumps to 373 px down. No door shows, and only
  the host's body does, while the round runs on and the prize shrinks. Scrolling back hides the
  button: the doors start at 190 px and it starts at 529. Pause scrolls the doors away again.
- *The same jump* comes at 568 by 320 and at 640 by 400 (1280 by 800, zoomed to 200%). In a practice
  it also comes on an upright phone, at 360 by 560 or 375 by 553, about what a browser's bars leave
  of a small screen.
- *It also comes at the result,* where the round itself fitted. At 740 by 360, switch and lose: just
  as the doors open, the page jumps from 11 px to 217, and they're all above the window. So it does at
  844 by 340, and at 800 by 360 after "You chose door 10, and the prize was behind door 12."

**2. Space during the drumroll scrolls the page, so the player misses the doors opening.**

- *Input:* in a window of 900 by 600, play against Monty, pick door 7, and switch with Space. Press
  Space again 2 s later.
- *Right:* nothing happens. TICKET.md's case 7 says "At 2 s, Space does nothing."
- *Seen:* the page scrolls from 11 px to 293, which puts every door above the window. It stays there
  through the result. At 360 by 640 it goes to 181, and at 1366 by 657 to 39. At 1280 by 720, where
  the whole page fits, nothing moves.

### For the owner to decide

- **A swipe that starts on the big button spends the switch.** At 360 by 640 the habits are below the
  fold. Swiping up from the button to read them scrolled the page, and gave "You switch to door 2…".
  A press is meant to count as the finger comes down, but nothing tells the player so.
- **Giving up the prize shows 1.5 s early,** since the host then leaves that door shut. TICKET.md has
  him open it, and SPEC.md forbids that. This is README.md's open question.
- **"Best press" can be one that nobody could make.** In a simulated round against Sal, the best press
  was door 2 at 2.3 s, worth $9,308, and the spotlight moved on 60 ms later. The player's later press,
  worth $6,141, was judged against it as "Well read, but late".
- **A reload loses the match,** as README.md says and an earlier ticket accepted. Chromium asked first,
  in round 4. A phone that discards the tab can't ask.

Not tried: other browsers, a real phone, a screen reader, or listening to the sound.

## 2027-01-09, a second look, at fcd6c14

The code is as it was for the review above, so its bugs still stand.

**Tried,** on the built site in Chromium, where that review didn't look:

- Presses just after another click or tap, with the button down for a tenth of a second.
- The words of 7,524 clues, in 120 practice rounds with every host. Each climb or drop matched the
  odds under the doors, and no reason pointed the wrong way.
- Back and Forward in a round and in a drumroll, with another tab saving a score meanwhile. Nothing
  was lost.
- The sound's timing and level, measured at its output. The focus after each dialog.
- High contrast, a forced dark theme, large text, reduced motion and an Arabic locale.
- A processor slowed six times, which kept over 50 frames a second late in a round. The lobby left
  running, and 17,000 random keys, clicks and resizes, which raised no error.

### Bugs

**1. A press soon after Resume can take the next door, and not the one that the button named.**

- *Input:* at 1280 by 800, practice with Monty, pick door 7, pause during his entrance, and step once.
  Here he paused at door 1, which was lit: "Door 1 is worth $4,229 now." Click Resume. Then, 0.42 s
  later and 120 px to the right, click the big button, holding it down for 0.1 s.
- *Right:* door 1. It's lit as the mouse goes down, and the button says "Switch to door 1". README.md
  says that a press takes the lit door, and at other times a press counts as it comes down.
- *Seen:* "You switch to door 2…", which is the door that's lit on release, five times out of five. In
  one of them the result was "You chose door 2, and the prize was behind door 1.", which lost $12,000.
- *It also happens* in a real match, by mouse and by touch at 390 by 800. Pause with door 3 lit, click
  Resume, and press "Switch to door 3" 0.33 s later, just before the light moves on: that gave door 4.
  So did a mouse click on the lit door itself and then on the button, with no pause. The same press
  with no click before it gave door 3.

**2. In high contrast, the marks under the doors can't be seen.**

- *Input:* turn on forced colors, as a Windows contrast theme does. (This was Chromium's emulation of
  it, both light and dark.) Play against Lou, pick door 7, and watch for 20 s.
- *Right:* the marks show. The help says that they "keep track for you", and README.md that every mark
  can be seen.
- *Seen:* the row is blank. All nine marks were white on white, and the legend had only its words. The
  prize's ladder and the symbols in the replay's key vanish too. In the light theme, so does nearly
  all of the host's walk in the replay's graph.

### For the owner to decide

- **Clicking twice in one place can't take the door that a pause has lit,** at the normal pace. After
  Resume, a second click at 0.3 or 0.4 s is ignored as a double click, as README.md says. At 0.55 s
  it takes the next door, since a door is lit for only 0.48 s. Yet a practice prices the lit door
  while it's paused, and README.md says "To press, resume."
- **Turning the sound off doesn't stop a tune.** After M at "It's a goat.", the icon changed at once,
  but the tune ran on for 1.8 s at full volume, and its bleat began 1.3 s in.
- **P doesn't pause with a Russian keyboard layout,** where that key types "з".

Not tried: other browsers, a real phone, a screen reader, or listening to the sound.
