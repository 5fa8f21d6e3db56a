# Sightline

A page where trainee netball umpires practise positioning. You umpire a generated attack through
your own eyes, and players who are hidden from your spot fade away. The debrief then draws your
sightline to each incident, sorts what went wrong into poor position, slow reactions and guesses,
and replays a route that would have seen more. A guide shows how to keep up with play.

    stet run --watch    # serves the page, and prints its address
    stet test --scripts # the scripts in test/ need Python 3 and Chromium
    stet prove

It's written in Stet, whose pages are experimental. It has no server, and has only been tried in
Chromium.

## Using it

Choose a level and a play number. The same two always give the same play, so a class can share one.
Seven plays differ from the first version's, in which no route saw every incident: Schools 741,
Club 259, 266 and 457, and National 482, 513 and 608.

| To | Press |
|-|-|
| Run the side and goal lines | A and D, or the map outside the lines |
| Turn | ← and →, or the map inside the lines |
| Go back to watching the ball | ↑ |
| Whistle | Space |
| Pause | P |

Each has a button too, for touch screens. A play fits the screen without scrolling, down to 320 × 460
or 568 × 280, and at 760 × 360 your view is at least 500 px wide. A double tap that starts a play is
one tap, and the debrief ignores taps for its first half second. The browser keeps a logbook of your
last 50 plays, with their totals but not their debriefs. The first screen may scroll down, but its three
levels and every column of the logbook fit any width from 320 px, as does the debrief's table.

In the debrief, pressing an incident's number ends any replay and goes to its moment, even if it's the
one that's already chosen. Stopping a build-up leaves the time where it is, and its incident chosen.
The slider and "Replay it all" choose the nearest incident.

## Keeping up with play

- **The guide** is a marker on your track, and hides nobody. It starts where you do, and watches the
  ball as your eyes do. Each twentieth of a second it takes a 20 cm step toward its target, which goes
  by where the ball was as the step began, to the nearest centimetre. While the ball is in or over the
  goal circle, line included, the target is 2 m past the track's corner. Otherwise it's the place on
  the sideline most nearly level with the ball, and a tie goes toward the goal.
- **Show the guide** is a switch on the first screen and the debrief. It's off whenever the page is
  loaded, applies from the next play that you start, and can't change during one. With it on, the map
  shows the guide and 3 m of track on each side, and outside that your view says which way to run.
  Left and right are those of the Run buttons, whichever way you face.
- **Kept up** is the share of a play in which you were at most 3 m from the guide along the track,
  shown or not. It counts every twentieth of a second, the first and last included, and is rounded down.
- **The debrief** gives Kept up and charts the guide's route. For each incident that you couldn't see,
  it says whether the guide saw it, and from where. Poor position counts those, unless it's 0.
- **The suggested route** sees every incident, aims to be set for each, and then prefers a wide view to
  a sliver. Between fouls it runs with the guide. It keeps up for at least 60% of every play, and 90% on
  average at each level.
- **Set** means standing on one spot, with the place of the foul in view, from half a second before it
  to half a second after, both ends included. You aren't marked on it, and the guide doesn't stop.
- **Seeing a foul comes before being set for it.** In eleven plays, every clear view of the first foul is
  too far from the start to reach half a second early. There the route gets to one as soon as it can,
  and stands until half a second after. They are Schools 11, Club 57, 80, 305, 352, 491, 866 and 918,
  and National 299, 726 and 821.
- **A logbook entry** has its Kept up, and says whether the guide was shown. One from before the guide
  has a dash, and counts as unguided. The sentence above the table counts only unguided plays.

## The model

The brief left these to be decided, and no umpire has checked them.

- You run a track a metre outside the lines, from just short of halfway round to the post. You run
  at 4 m/s with no time to speed up, and turn at up to 180° a second, or 100° with a turning key or
  button. Your view is 90° wide.
- An incident is a contact or an obstruction. It's judged at one moment, at the middle of the gap
  between its two players, though it's acted for over half a second. So a whistle for a foul that was
  blocked at that moment is a guess, even if the foul came into the clear just after.
- A fair challenge is the same move as its foul, made from 1.35 m, and is at full stretch for at least
  0.3 s. If the two then come closer than 0.9 m, the challenger's arms are down by that time, as if she
  had made no challenge, and they stay down. That goes for pushes too, and changes nobody's position.
- Sight is worked out from above. Each player is a disc 50 cm wide, and the two in an incident can
  hide it too. The ball and the post hide nothing.
- A foul waits for its whistle for three seconds, or until the moment of the next fair challenge,
  whichever comes first, whether or not you could see that challenge. The whistle is late after one
  second. Nobody can know what a whistle was meant for, so the rule has a limit: a slow whistle that
  really was for the foul is a wrong guess once a fair challenge has come, and the foul goes unanswered.
- A whistle for an incident that you couldn't see, or for none, is a guess. A second press within
  half a second is part of the same whistle.
- A wrong guess in the second before a foul is listed as "Too early". That has a limit too: it's so even
  just after a fair challenge, which the whistle may really have been for. If the foul goes unanswered,
  its advice names the last such whistle, unless it names one that came after a fair challenge ended the wait.
- An incident that you couldn't see is poor position, whether or not you whistled. So a lucky guess
  counts once under Poor position and once under Guesses. A logbook entry keeps the totals that it
  was saved with, so an older one may have a lucky guess under Guesses alone.
- A player fades when her middle is out of view or behind another player. The two in an incident
  that you could see don't fade for 0.6 s, since you're marked on it.
- Below ten frames a second, or in a stall, play slows down and doesn't skip ahead.
- Play runs on after a whistle, and the suggested route has the benefit of hindsight.

## The rules, and how they're checked

The proofs cover the code that works out each answer, whenever it gives one. It's only tested that
the page feeds that code the right values and shows its answers, and that every foul acted out is an
incident and no fair challenge is. A tick is a twentieth of a second.

**An incident counts as visible only if it was within the field of view and unblocked.**

- Proved: an incident is visible exactly when it's within 45° of the way that the umpire faces, and
  the line to it passes through no player's 50 cm disc. The debrief and the planner both go by that
  rule, from where the umpire stood at its moment. You're never praised, or called slow, for one that
  wasn't visible. It's judged midway between its two players, with everyone where she stood then.
- Only tested: turning a heading into a direction (all 360 are tried), that of several players in the
  way the nearest is named, and that the map and the chart paint just the places with a clear view.

**Each whistle matches at most one incident.**

- Proved: each whistle is marked exactly once, as the answer to one foul or as a wrong guess. An answer
  comes within three seconds of its foul, and before the next fair challenge. A whistle in that time is
  never a wrong guess while the foul goes unanswered.
- Proved: the totals follow from those marks. The logbook's new entry has the same totals, and leaves
  the 49 before it alone.
- Proved: a press is a new whistle exactly when it's the first, or comes half a second or more after
  the last whistle. Any other press is dropped, even if a foul came in between.
- Tested on all 2,997 plays: that incidents are over three seconds apart, so a whistle never has two
  to choose from, and that no fair challenge cuts into the second for a good call.
- Proved: if a wrong guess came in the second before a foul, or the three after, the advice on whistling for
  that foul begins "You whistled after" or "Your whistle at", and so not with a denial. The rest of its
  words, and which whistle it names, are only tested.
- Only tested: that of two whistles for one foul the first is the one that's timed, and saving and loading
  the logbook.

**No fair challenge is acted from closer than 0.9 m.**

- Tested on all 2,997 plays, between ticks too, and not proved: from the time that the two are that
  close, the challenger's pose is the one that she'd have with no challenge. For 0.3 s after its moment
  it's the same as in a foul, and it's so to the end if they never come that close.
- Tested on samples: that a foul is acted in full, and that a play and its replay draw the lowered arms.

**No whistle changes Poor position.**

- Proved: Poor position is the number of incidents that weren't visible. With Good calls and Slow
  reactions, it adds up to the number of incidents.

**The guide and the suggested route stay off the court, and never move faster than the trainee may.**

- Proved: you, the guide and the suggested route start on the same spot, and have the same limits. In
  a tick, each stays a metre outside the lines, moves at most 20 cm and turns at most 9°.
- Checked on every call: a route is suggested only if it sees more than you did.
- Only tested: that your controls can reach that running speed, and that the route on the map goes
  round the corner. The turning keys and buttons are slower than the limit, at 5° a tick.

**The guide has no hindsight.**

- Proved: each of the guide's steps is toward the target that's given above, for where the ball was as
  that step began. In two plays whose ball has been in the same places so far, it stands and faces alike.
- Only tested: where the ball is, and that a trainee with the same habit runs and turns just as the
  guide does. That it sees 63% of incidents, against 47% from halfway, is counted over all 2,997 plays.

**Kept up is the share of a play within 3 m of the guide, and showing the guide changes no figure.**

- Proved: Kept up is that share of the play's ticks, measured along the track and rounded down. The cue
  to run left or right applies exactly when you're further off, and a step that way takes you nearer.
  "The guide saw", under Poor position, counts the incidents that were visible to it and not to you.
- Proved: the logbook records the Kept up that it's handed, and whether the play was guided. The plays
  that it picks out as unguided are exactly those that aren't marked as guided.
- Only tested: the switch, the marker, the advice, the logbook's sentence and old entries, and that a
  guided play gets the same figures and fading. No rule that marks a play is told of the switch.
  The word to run is drawn behind the players, and is tested to be clear of the shout on four screens.

**The suggested route is set for each foul.**

- Tested on all 2,997 plays, and not proved: it's set for every foul but the eleven named above. For each
  of those, no clear view can be reached half a second early, and it stands from the first tick at which
  one can. It never gives up seeing a foul to be set: see "No route would have seen more", below.
- Tested on samples: the level line on the chart, the marker in a replay, that it goes back to the guide,
  and that a foul which you see on the run is still a good call.

**The suggested route keeps up, and prefers a wide view.**

- Tested on all 2,997 plays, and not proved: it keeps up for 60% of each, and 90% on average at each
  level. Under 1 of its views in 300 is from a gap of one or two 20 cm steps, and under 1 in 30 has
  one of the two players hidden.

**In every play, some route that the trainee may run sees every incident.**

- Checked on every call: a play is offered only if a route from the start sees all its incidents,
  and otherwise it's drafted again. That no play gets past this check is proved.
- That route knows what's coming, and needs no time to react, so a person may not be able to match it.
  In Club 352, setting off a twentieth of a second after Start is too late for the first foul.
- Tested on all 2,997 plays: that a draft is found, and that a slow search agrees. Only the seven
  replaced plays are run with the trainee's controls. A checksum keeps the rest as they first were.

**"No route would have seen more" is true when it's said.**

- Proved: no route from your starting spot sees more than the suggestion, or than you did if there's
  no suggestion. The proof assumes that turning toward an incident brings it into view, and that a play
  has at most 20, a second or more apart, with none in its first second or after its end.
- Tested on all 2,997 plays: that those things hold, and that a slow search of every step agrees.

**Players who are hidden from your spot fade, and a stall doesn't skip the play ahead.**

- Proved: a player is marked hidden exactly when her middle is out of view or behind another player,
  unless she's in a visible incident of the last 0.6 s. A flash is only ever on a visible incident.
  The step from one frame to the next is at most a tenth of a second, however long the browser stalls.
- Only tested: that a flash appears at all, and that the play moves by that step. The fading itself is
  tested at one moment of one play, with and without the guide, in the umpire's view, on the map and
  in the debrief. That reads the opacity that Chromium works out for each player, and not the pixels.

Nobody offside and no stepping with the ball are tested on all 2,997 plays. The ball, the poses, the
controls, the replays, the advice, the drawings and the sizes of screen are tested on samples. The scenery was
only looked at.

Pausing is tested when the tab is hidden, and when the window loses focus but stays on screen. A
headless Chromium has no desktop, so the focus goes to a frame in the page, and not to another program.

That a whistle sounds with Sound on, and not with it off, is tested on the samples that Chromium
renders from the page's audio. That stops short of a speaker, and of the browser's leave to play
sound. Nobody has listened to it.

## The code

In site/src, rules/ has the model and its claims, with no vars or views. drawing/ has the map, the
umpire's view and the chart, screens/ puts those together, and session.stet holds the state. The
longer proofs are in the files named *_lemmas.stet, and proofs/ keeps the prover's slower finds. The
scripts in test/ drive the built page in Chromium, for what a page test can't observe.

It uses Stet's look, icons, data_table, zoomable, tabs, dialog and shortcuts. Running and turning
don't use shortcuts, which has no way to hear a key being let go, and its help sheet would have left
those keys out. Toasts and tooltips aren't used: the crowd's shouts have to follow the play's clock,
and the controls for a play carry their own labels.
