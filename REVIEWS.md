# Reviews

## 2027-01-08, at 78a02b4

Two small bugs, both in how the debrief is shown. I found no wrong verdict or total, no lost data, and
no break of a proved rule.

### What I tried

All of it was on the built page in Chromium, with touch by emulation, but for the counts over all plays.

- 36 plays with random keys, map presses and whistles, guided and not. A separate program read each
  debrief, and worked out sight, the totals, Kept up, running speed and being set. All agreed, as did
  the logbook. The suggestion wasn't set only for the first foul of plays that README.md names.
- The first screen with a full logbook at 42 sizes, a paused play at 43 and the debrief at 12, each with
  a mouse and with touch. The three levels and the logbook's columns always fitted.
- Keys after pressing other controls, Enter held on Start, the help during a play, two fingers at once,
  a finger held past the end, turning the phone, odd play numbers, and replays started twice.
- Two tabs adding to one logbook, clearing it and cancelling that, an entry from before the guide, and
  a saved logbook that was cut short.

### Bugs, worst first

1. **The debrief's Verdict column is cut off on tablets, small laptops and large phones held sideways.**
   - Input: on an 844 × 390 touch screen, let Schools 1 run out, and go down to "Every incident and whistle".
   - Right answer: "Missed in plain view" and "View blocked" can be read, as they can at 768 and 1,280 px.
     The verdict is what that table is for, and the last ticket called the same thing a fault in the logbook.
   - What it did: the column runs off the right edge, and shows "Missed" and "View b". Scrolled fully
     sideways, it still shows only "Missed…" and "View bl…". The heading "Your view" is "You…". At
     1,024 × 768 with a mouse, a verdict reads "Missed in pla…". Verdicts are cut short from 769 px to
     about 1,140 px with a mouse, and to about 1,200 px with touch.

2. **Pressing an incident's number does nothing if that number is already selected.**
   - Input: let Schools 1 run out, press "Replay it all", wait for its end, and press incident 4.
   - Right answer: the debrief goes to that foul at 23.50 s, with its close-ups, as it does when 4 is
     pressed from any other incident. The replay selected 4, and the trainee hasn't been shown it yet.
   - What it did: it stays at 30.50 s. Beside "You had a clear view from 17.9 m", the map has the green
     sightline going straight through Gold GD, and neither view shows the foul. The same happens after
     moving the slider to 1.10 s and pressing 1. Going to another incident and back gets round it.

### For the owner to decide

These follow the rules as README.md gives them, but could hurt a trainee.

1. **A few first fouls can be seen only with a start that nobody could make.** The check that a play is
   fair allows no time to react. Club 352's first foul, at 3.65 s, needs a 14.6 m sprint from the very
   first step. With D pressed 0.05 s after Start she's 20 cm short, and it's Poor position. On a touch
   screen the Run buttons aren't there until the play has begun. She also falls short in Club 57 and
   305 if she sets off after 0.2 s, and in National 821 after 0.25 s. The other seven of README.md's
   eleven plays leave about half a second or less. Replacing the eleven would also let the suggestion be
   set for every foul.
2. **Three fouls show only through a gap of one or two 20 cm steps,** on the whole track: Schools 119 at
   4.60 s, Schools 855 at 15.70 s and Club 504 at 18.20 s. Anywhere else is Poor position.
3. **A whistle just too early swallows the right one.** In Schools 1, press at 6.90 and 7.30 s, for the
   foul at 6.95 s. She gets a wrong guess and a miss, and is told "You didn't whistle in the three
   seconds after it", though she pressed 0.35 s after it.
4. **Sight is judged at one moment.** In National 11, stand still and whistle at 32.90 s. It's a lucky
   guess, though that place came into the clear 0.25 s after the foul, while it was still being acted.
   From halfway, that's so for 170 of the 7,743 blocked fouls.
5. **A slow whistle after a fair challenge costs her twice.** In National 14, stand still and whistle for
   the foul at 3.35 s. At 5.20 s it's late. At 5.25 s it's a miss and a wrong guess. A fair challenge
   shortens the wait for 5,332 of the 14,985 fouls.

## 2027-01-08, second review, at 3c399d4

Two more bugs: a right whistle that's marked as a wrong guess, and a small one in the replay. The code
hasn't changed since the review above, so its findings stand, and aren't repeated here.

### What I tried

The first line was worked out from the positions in all 2,997 plays. The rest, and each example below,
was on the built page in Chromium, with touch by emulation.

- Whether what's acted out matches how it's marked: the gap through the whole of every fair challenge,
  how soon a foul follows one, the post in the line of sight, and flashes that leave the picture.
- Space held down, Caps Lock, Shift, a right click while running, keys after pressing the map or the
  margin, and the same whistle at 10, 30 and 144 frames a second. Choosing a play on a slow processor.
- In the debrief: stopping a replay, the arrow keys, sorting, zooming, and swiping over the map.
- Storage refused, and storage full and then freed. Both warn, and the second loses nothing. The 51st
  entry, sorting the logbook, the play after 999, and reloading in a play.
- A running play at 190 sizes, with a mouse and with touch, and one with large text. None scrolled.

### Bugs, worst first

1. **Some "fair" challenges turn into the help's own definition of obstruction, and whistling is marked wrong.**
   - Input: in Club 1, stand still, and whistle at 18.85 s. Green C puts her arms up at 18.05 s, 1.35 m
     from Gold C, who has the ball. She then runs in with them still up, and at 18.55 s is 0.71 m away,
     in plain view.
   - Right answer: either she stays 0.9 m off while her arms are up, or the whistle is a good call. The
     help says to whistle for "arms up over the ball from closer than 0.9 m", and the fouls that count
     are acted from 0.75 m. README.md says that every foul acted out is an incident.
   - What it did: "A fair challenge by Green C", "Wrong guess", and 1 under Guesses. The same happens in
     Schools 78 (0.70 m at 24.40 s, whistle at 24.70 s) and National 58 (0.70 m at 30.90 s, whistle at
     31.20 s). At National there's no flash to go by, and she's told to "Read the arms and the gap".
   - How often: 128 of the 2,670 fair obstructions come within 0.9 m with the arms fully up and the ball
     still held. That lasts about a tenth of a second, and the arms then drop over 0.3 s. Also, 239 of the
     6,321 fair pushes come as close as a contact foul (0.85 m) at full stretch, though nobody reels.

2. **Stopping a build-up early switches the debrief to the incident before.**
   - Input: let Schools 1 run out, and press incident 4, at 23.50 s. Press "Replay the build-up", then
     "Stop" half a second later, and then "Replay the build-up" again.
   - Right answer: incident 4 stays chosen, and its build-up plays again. She stopped to look at the
     lead-up to that foul, and chose no other.
   - What it did: on Stop, at 21.00 s, the heading changed to incident 3's, "View blocked. Contact by
     Green C on Gold C". The second replay was of incident 3, and ended at 18.70 s. National 1 does the
     same from incident 3 to 2.

### For the owner to decide

1. **A prompt whistle for a fair challenge can be put down to the next foul.** In National 6, stand still
   and whistle at 14.75 s, a second after Green C's fair push in plain view. It's rightly a wrong guess,
   but the reason given is "Too early: the foul hadn't happened yet", and the fair challenge is never
   mentioned. That can happen to a whistle 0.8 to 1 s after 1,113 fair challenges, 930 of them at National.
2. **She can be praised for not whistling, and marked down for whistling, over one foul.** In Schools 1,
   stand still and whistle at 18.60 s. The table says "Too early", for the foul at 18.70 s, while that
   foul's advice says "You were right not to whistle for what you couldn't see".
3. **The post hides nothing by the rules, but is drawn solid.** In Club 307, let the play run out and look
   at incident 3. The suggested route's close-up has the post across the gap. By my count that's so for
   one other suggestion, in Club 550 at 22.65 s. For 551 fouls, some spot near the end of the track has
   the post on the sightline and counts as clear, so a miss from there is "Missed in plain view".
