# Sightline

A page where trainee netball umpires practise positioning. You umpire a generated attack through
your own eyes, and players who are hidden from your spot fade away. The debrief then draws your
sightline to each incident, sorts what went wrong into poor position, slow reactions and guesses,
and replays a route that would have seen more.

    stet run --watch    # serves the page, and prints its address
    stet test
    stet prove

It's written in Stet, whose pages are experimental. It has no server, and has only been tried in
Chromium.

## Using it

Choose a level and a play number. The same two always give the same play, so a class can share one.

| To | Press |
|-|-|
| Run the side and goal lines | A and D, or the map outside the lines |
| Turn | ← and →, or the map inside the lines |
| Go back to watching the ball | ↑ |
| Whistle | Space |
| Pause | P |

Each has a button too, for touch screens. The browser keeps a logbook of your last 50 plays.

## The model

The brief left these open, and no umpire has checked them.

- You run a track a metre outside the lines, from just short of halfway round to the post. You run
  at 4 m/s with no time to speed up, and turn at up to 180° a second. Your view is 90° wide.
- An incident is a contact or an obstruction. It's judged at one moment, at the middle of the gap
  between its two players.
- Sight is worked out from above. Each player is a disc 50 cm wide, and the two in an incident can
  hide it too. The ball and the post hide nothing.
- A whistle answers the latest unanswered incident of the last three seconds, and is late after one
  second. A whistle for an incident that you couldn't see, or for none, is a guess. A second press
  within half a second is part of the same whistle.
- Play runs on after a whistle, and the suggested route has the benefit of hindsight.

## The rules, and how they're checked

**An incident counts as visible only if it was within the field of view and unblocked.**

- Proved: a sightline is clear exactly when it's within 45° of the way that the umpire faces and
  passes through no player. The debrief asks that of where you stood at the incident's moment. It
  never praises you, or calls you slow, for an incident that wasn't visible.
- Only tested: turning a heading in degrees into a direction, and that an incident records where
  the players really were.

**Each whistle matches at most one incident.**

- Proved: no whistle and no incident is matched twice, each match is within three seconds, and a
  whistle isn't left over while an incident that it could answer is too.
- Only tested: that the latest incident is the one chosen, and the reaction times and totals that
  the debrief makes from the matches.

**The suggested route stays off the court and never moves faster than the trainee may.**

- Proved: your run and the suggestion are the same type, `Route`. At each tick, of which there are
  20 a second, every Route is off the court and has moved at most 20 cm and turned at most 9°. A
  route that's suggested starts where you did, and sees more than you did. The planner checks that
  last part on every call, and otherwise suggests nothing.
- Only tested: that no legal route sees more than the planner's, against a slow search of every
  step. "No route would have seen more" rests on that test.

The plays (nobody offside, no stepping with the ball), the controls, the debrief's figures, advice
and drawings, and the logbook are only tested. The scenery was only looked at, and the whistle's
sound hasn't been listened to.

## The code

In site/src, rules/ has the model and its claims, with no vars or views. drawing/ has the map, the
umpire's view and the chart, screens/ puts those together, and session.stet holds the state.

It uses Stet's look, icons, data_table, zoomable, tabs, dialog and shortcuts. Running and turning
don't use shortcuts, which has no way to hear a key being let go, and its help sheet would have left
those keys out. Toasts and tooltips aren't used: the crowd's shouts have to follow the play's clock,
and the controls for a play carry their own labels.
