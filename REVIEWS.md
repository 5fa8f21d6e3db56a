# Reviews

## 2027-01-08, at 78a02b4

Two small bugs, both in how the debrief is shown. I found no wrong verdict or total, no lost data, and
no break of a proved rule.

### What I tried

All of it was on the built page in Chromium, with touch by emulation, but for the counts over all plays.

- 36 plays with random keys, map presses and whistles, guided and not. A separate program read each
  debrief, and worked out sight, the totals, Kept up, running speed and being set. All agreed, as did
  the logbook. The suggestion wasn't set only for the first foul of plays that README.md names.
- The first screen with a full logbook at 42 sizes, a paused play at 43 and the debrief at 12, each with
  a mouse and with touch. The three levels and the logbook's columns always fitted.
- Keys after pressing other controls, Enter held on Start, the help during a play, two fingers at once,
  a finger held past the end, turning the phone, odd play numbers, and replays started twice.
- Two tabs adding to one logbook, clearing it and cancelling that, an entry from before the guide, and
  a saved logbook that was cut short.

### Bugs, worst first

1. **The debrief's Verdict column is cut off on tablets, small laptops and large phones held sideways.**
   - Input: on an 844 × 390 touch screen, let Schools 1 run out, and go down to "Every incident and whistle".
   - Right answer: "Missed in plain view" and "View blocked" can be read, as they can at 768 and 1,280 px.
     The verdict is what that table is for, and the last ticket called the same thing a fault in the logbook.
   - What it did: the column runs off the right edge, and shows "Missed" and "View b". Scrolled fully
     sideways, it still shows only "Missed…" and "View bl…". The heading "Your view" is "You…". At
     1,024 × 768 with a mouse, a verdict reads "Missed in pla…". Verdicts are cut short from 769 px to
     about 1,140 px with a mouse, and to about 1,200 px with touch.

2. **Pressing an incident's number does nothing if that number is already selected.**
   - Input: let Schools 1 run out, press "Replay it all", wait for its end, and press incident 4.
   - Right answer: the debrief goes to that foul at 23.50 s, with its close-ups, as it does when 4 is
     pressed from any other incident. The replay selected 4, and the trainee hasn't been shown it yet.
   - What it did: it stays at 30.50 s. Beside "You had a clear view from 17.9 m", the map has the green
     sightline going straight through Gold GD, and neither view shows the foul. The same happens after
     moving the slider to 1.10 s and pressing 1. Going to another incident and back gets round it.

### For the owner to decide

These follow the rules as README.md gives them, but could hurt a trainee.

1. **A few first fouls can be seen only with a start that nobody could make.** The check that a play is
   fair allows no time to react. Club 352's first foul, at 3.65 s, needs a 14.6 m sprint from the very
   first step. With D pressed 0.05 s after Start she's 20 cm short, and it's Poor position. On a touch
   screen the Run buttons aren't there until the play has begun. She also falls short in Club 57 and
   305 if she sets off after 0.2 s, and in National 821 after 0.25 s. The other seven of README.md's
   eleven plays leave about half a second or less. Replacing the eleven would also let the suggestion be
   set for every foul.
2. **Three fouls show only through a gap of one or two 20 cm steps,** on the whole track: Schools 119 at
   4.60 s, Schools 855 at 15.70 s and Club 504 at 18.20 s. Anywhere else is Poor position.
3. **A whistle just too early swallows the right one.** In Schools 1, press at 6.90 and 7.30 s, for the
   foul at 6.95 s. She gets a wrong guess and a miss, and is told "You didn't whistle in the three
   seconds after it", though she pressed 0.35 s after it.
4. **Sight is judged at one moment.** In National 11, stand still and whistle at 32.90 s. It's a lucky
   guess, though that place came into the clear 0.25 s after the foul, while it was still being acted.
   From halfway, that's so for 170 of the 7,743 blocked fouls.
5. **A slow whistle after a fair challenge costs her twice.** In National 14, stand still and whistle for
   the foul at 3.35 s. At 5.20 s it's late. At 5.25 s it's a miss and a wrong guess. A fair challenge
   shortens the wait for 5,332 of the 14,985 fouls.
