# Sightline

Sightline is a web page where trainee netball umpires practise positioning. You umpire a generated
attack through your own eyes, and players who are hidden from your spot fade away. A debrief then
draws your sightline to each foul, tells poor position from slow reactions and guesses, and replays
a route that would have seen more.

## Umpire a play

Run this in the project's folder, and open the address that it prints. The page has no server of its
own. It's written in Stet, whose pages are experimental, and it has only been tried in Chromium.

    stet run --watch

With an empty logbook, the page offers play 1 of the Schools level. For a first go, stand still.

1. Press "Start the play". Your eyes follow the ball.
2. After about 7 seconds, a flash marks an obstruction. Press Space at once to whistle.
3. Another flash comes at about 12.5 seconds. This time, wait a second and a half before you
   whistle.
4. Let the play run out. You'll miss two more fouls, one of them behind a player.

The debrief says "You could see 3 of 4 incidents". It gives you 1 under Good calls, 1 under Poor
position, 2 under Slow reactions and 0 under Guesses, and opens on your late whistle. Press 3 in the
row of numbers to see the foul that was hidden, and to learn that the nearest clear view was 4.2 m
to your right. Then press "Try it again", and run there in time.

| To | Press |
|-|-|
| Run the side and goal lines | A and D, or the map outside the lines |
| Turn | ← and →, or the map inside the lines |
| Go back to watching the ball | ↑ |
| Whistle | Space |
| Pause | P |

Each of these has a button too, for touch screens.

## The rules

The brief left the details to be decided, and no umpire has checked them.

### Plays and incidents

- There are three levels of 999 plays. A level and a number always give the same play, so a class
  can share one.
- An **incident** is a foul, which is a contact or an obstruction. Incidents are over three seconds
  apart.
- A **fair challenge** is the same move as its foul, made from 1.35 m, and is at full stretch for at
  least 0.3 s. If the two then come closer than 0.9 m, the challenger's arms are down by that time,
  as if she had made no challenge, and they stay down. That goes for pushes too, and moves nobody.
- In every play, some route that you may run sees every incident. That route knows what's coming and
  needs no time to react, so a person may not match it. In Club 352, setting off a twentieth of a
  second after Start is too late for the first foul. In Schools 119, Schools 855 and Club 504, a
  foul shows only through a gap of one or two steps.

### Moving and seeing

- You run a track a metre outside the lines, from just short of halfway round to the post. Time goes
  in **ticks** of a twentieth of a second. You can take one 20 cm **step** in a tick, which is 4 m/s
  with no time to speed up. You turn at up to 180° a second, or 100° with a turning key or button.
- Below ten frames a second, or in a stall, play slows down and doesn't skip ahead.
- An incident is **visible** if it's within 45° of the way that you face, and no player blocks the
  line to it. Seen from above, each player is a disc 50 cm wide, and the two in an incident can hide
  it too. The ball and the post hide nothing.
- An incident is judged at one moment, at the middle of the gap between its two players, though it's
  acted for over half a second. So a whistle for one that came into the clear just afterward is a
  guess.
- A player fades when her middle is out of view or behind another player. The two in a visible
  incident don't fade for 0.6 s, since you're marked on it.

### Whistles and marks

- Play runs on after a whistle. A second press within half a second is part of the same whistle,
  even if a foul came in between.
- A foul waits for one whistle for three seconds, or until the moment of the next fair challenge if
  that's sooner, whether or not you could see that challenge. No fair challenge cuts into its first
  second.

| The incident was | Its whistle came | It counts under |
|-|-|-|
| Visible | Within a second | Good calls |
| Visible | Later, or never | Slow reactions |
| Not visible | Never | Poor position |
| Not visible | At any time in its wait | Both Poor position and Guesses, as a "lucky guess" |

- A whistle that answers no foul is a **wrong guess**, and counts under Guesses. In the second
  before a foul, it's listed as "Too early". If that foul goes unanswered, its advice names the last
  such whistle, unless it names one that came after a fair challenge ended the wait.
- Nobody can know what a whistle was meant for, so these rules have two limits. A slow whistle that
  really was for the foul is a wrong guess once a fair challenge has come, and the foul goes
  unanswered. And a whistle can be "Too early" though it really was for a fair challenge just before
  it.

### The guide

- The **guide** is a marker on your track that shows how to keep up with play. It hides nobody, and
  has no hindsight. It starts where you do, has your limits, and watches the ball as your eyes do.
- In each tick it takes a step toward its target, which goes by where the ball was as the step
  began, to the nearest centimetre. While the ball is in or over the goal circle, line included, the
  target is 2 m past the track's corner. Otherwise it's the place on the sideline most nearly level
  with the ball, and a tie goes toward the goal.
- **Kept up** is the share of a play's ticks, the first and last included, at which you were at most
  3 m from the guide along the track. It's rounded down.
- "Show the guide" is a switch on the first screen and the debrief, and changes no figure. It's off
  whenever the page is loaded, applies from the next play that you start, and can't change during
  one. With it on, the map shows the guide and 3 m of track on each side, and outside that your view
  says which way to run. Left and right are those of the Run buttons, whichever way you face.

### The suggested route

- The suggested route starts where you do and has your limits, but it has hindsight. It sees every
  incident, then aims to be set for each, and then prefers a wide view to a sliver. Between fouls it
  runs with the guide, and it keeps up for at least 60% of every play, and 90% on average at each
  level.
- To be **set** is to stand on one spot, with the place of the foul in view, from half a second
  before it to half a second after, both ends included. You aren't marked on that, and the guide
  doesn't stop.
- In eleven plays, every clear view of the first foul is too far from the start to reach half a
  second early. There the route gets to one as soon as it can, and stands until half a second after.
  They are Schools 11, Club 57, 80, 305, 352, 491, 866 and 918, and National 299, 726 and 821.

### The debrief and the logbook

- The debrief gives Kept up, and charts the guide's route. For each incident that you couldn't see,
  it says whether the guide saw it, and from where. Poor position says how many it saw, unless that
  total is 0.
- Pressing an incident's number ends any replay and goes to its moment, even if it's already chosen.
  Stopping a build-up leaves the time where it is, and its incident chosen. The slider and "Replay
  it all" choose the nearest incident.
- The browser keeps a logbook of your last 50 plays, but not their debriefs. An entry has the play's
  totals and Kept up, and says whether the guide was shown. The sentence above the table counts only
  unguided plays.
- An old entry stays as it was saved, so it may have a lucky guess under Guesses alone. One with a
  dash for Kept up counts as unguided. One for Schools 741, Club 259, 266 or 457, or National 482,
  513 or 608 may be of an earlier play with that number, in which no route saw every incident.

### Screens

- A play fits the screen without scrolling, down to 320 × 460 or 568 × 280, and at 760 × 360 your
  view is at least 500 px wide. The first screen may scroll down, but its three levels, the logbook
  and the debrief's table fit any width from 320 px.
- A double tap that starts a play is one tap, and the debrief ignores taps for its first half
  second.
- A play pauses when its tab is hidden or its window loses focus.

## What's proved, and what's only tested

    stet prove
    stet test --scripts # the scripts in test/ need Python 3 and Chromium

The proofs cover the code that works out each answer, whenever it gives one. It's only tested that
the page feeds that code the right values and shows its answers.

### Proved

- **Sight.** An incident is visible exactly as the rule says, going by where you and each player
  stood at its moment, for the debrief and the planner alike. A player is marked to fade exactly as
  the rule says, and a flash is only ever on a visible incident.
- **Whistles.** A press is a new whistle exactly as the rule says. Each whistle is marked once, as
  the answer to one foul within its wait or as a wrong guess. It's never a wrong guess in the wait
  of a foul that goes unanswered.
- **Totals.** They follow from those marks, so you're never praised or called slow for an incident
  that wasn't visible. No whistle changes Poor position, which with Good calls and Slow reactions
  adds up to the number of incidents. "The guide saw" counts those that were visible to it and not
  to you.
- **Advice.** After a wrong guess in the second before a foul, or the three after, the advice on
  whistling for it begins "You whistled after" or "Your whistle at", and so not with a denial.
- **Movement.** You, the guide and the suggested route start on the same spot. In a tick, each stays
  a metre outside the lines, moves at most 20 cm and turns at most 9°. The step from one frame to
  the next is at most a tenth of a second, however long the browser stalls.
- **The guide.** Each of its steps is toward the target that the rule gives. In two plays whose ball
  has been in the same places so far, it stands and faces alike. Kept up is the share that the rule
  gives. The cue to run applies exactly when you're over 3 m off, and a step that way takes you
  nearer.
- **The logbook.** A new entry has the totals of its marks, and the Kept up and guide setting that
  it's handed, and leaves the 49 before it alone. The unguided plays are exactly those not marked as
  guided.
- **The best route.** No route from your start sees more than the suggestion, or than you did when
  the debrief says "No route would have seen more". This proof assumes that turning toward an
  incident brings it into view, and that a play has at most 20, a second or more apart, with none in
  its first second or after its end.

Two rules are checked on every call, and it's proved that nothing gets past those checks. A play is
drafted again until a route sees all its incidents, and a route is suggested only if it sees more
than you.

### Tested on all 2,997 plays

- A draft is found, the assumptions about the best route hold, and a slow search of every step
  agrees with the planner. A checksum keeps the plays from changing, apart from the seven that are
  named under old logbook entries. Only those seven are run along the suggested route with the
  trainee's controls.
- Nobody is offside or steps with the ball. Fouls and fair challenges are spaced as the rules say.
- A fair challenger's pose follows the 0.9 m rule, between ticks too. It's the same as in a foul for
  the first 0.3 s, and to the end if the two never come that close.
- The suggested route sees every incident, is set and keeps up as the rules say. Under 1 of its
  views in 300 is from a gap of one or two steps, and under 1 in 30 has one of the two players
  hidden.
- The guide sees 63% of incidents, against 47% from halfway. Just the three plays that are named
  have a foul that shows only through such a gap.

### Only tested, on samples

- Every foul that's acted out is an incident, and is acted in full, and no fair challenge is one.
- Of several players in the way, the nearest is named. Of two whistles for one foul, the first is
  timed. Turning a heading into a direction isn't proved either, though all 360 are tried.
- Your controls can reach the running speed, and a trainee with the guide's habit moves just as it
  does. A foul that you see on the run is still a good call, and a guided play gets the same figures
  and fading.
- The map and the chart paint just the places with a clear view, and the map's route goes round the
  corner. The word to run is drawn behind the players, and is clear of the crowd's shout on four
  screens.
- The ball, the other poses and drawings, the flash, the replays, the rest of the advice, the
  switch, the sizes of screen, and the logbook's sentence, saving and old entries are tested too, as
  is that play moves by each frame's step. The scenery was only looked at.
- Fading is read at one moment of one play, with and without the guide, in the umpire's view, on the
  map and in the debrief. That test reads the opacity that Chromium works out, and not the pixels.
- The test of pausing gives the focus to a frame in the page, since a headless Chromium has no
  desktop.
- That a whistle sounds with Sound on, and not with it off, is tested on the samples that Chromium
  renders. That stops short of a speaker, and of the browser's leave to play sound. Nobody has
  listened to it.

## The code

In site/src, rules/ has the model and its claims, with no vars or views. drawing/ has the map, the
umpire's view and the chart, screens/ puts those together, and session.stet holds the state. When a
play ends, it's marked once as a `FinishedPlay`, which the debrief and the logbook both read. The
longer proofs are in the files named *_lemmas.stet, and proofs/ keeps the prover's slower finds.

Tests sit beside what they test, and share helpers.tests. The scripts in test/ drive the built page
in Chromium, for what a page test can't observe. This umpires the example above, with whistles at
7.45 and 13.95 s, and prints `["1", "1", "2", "0"]` and then the rest of the debrief:

    stet eval site/src/screens/debrief.stet \
      'debrief_of_play(:schools, 1, [7.45s, 13.95s]).texts(css(".tally .total"))'

The page uses Stet's look, icons, data_table, zoomable, tabs, dialog and shortcuts. Running and
turning don't use shortcuts, which has no way to hear a key being let go, and its help sheet would
have left those keys out. Toasts and tooltips aren't used, because the crowd's shouts have to follow
the play's clock, and the controls for a play carry their own labels.
