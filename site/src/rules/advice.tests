import ../helpers { contact, idle_review, totals }
import ./attempt { Attempt }
import ./controls { Controls }
import ./court { Point }
import ./drill { Drill, Level }
import ./players { defender }
import ./review { Review }
import ./route { Route }
import ./script { Challenge, Script }
import ./sight { Sight }

// This umpire stands at (2150, 1625), ten metres from the incident.
const umpire = Stance { spot: 40, heading: 270 }

test "advice names the blocker, and the shortest move that clears her" {
  // She's halfway along, so the umpire has to move twice the 15 cm by which she covers the line.
  screened = contact(bodies: [Point { x: 2160, y: 1125 }])
  expect about_sight(screened, umpire)
    == "Gold GS was in the way. The nearest clear view was 0.4 m to your left."
  expect about_sight(Incident { ..screened, offender: defender(:goal_shooter) }, umpire)
    .starts_with("You were in line with the pair, so Gold GS hid the gap.")
  expect about_sight(contact(bodies: [Point { x: 2150, y: 625 }]), umpire)
    .ends_with("anywhere on your lines.")
}

test "advice says which way to turn" {
  expect about_sight(contact(), umpire) == "You had a clear view from 10.0 m."
  expect about_sight(contact(), Stance { ..umpire, heading: 200 })
    == "It was 70° to your right, outside your view. Turning would have been enough."
}

test "advice says where the guide saw an incident from, only if the trainee couldn't see it" {
  (foul, turned_away) = (contact(), Stance { ..umpire, heading: 90 })
  expect about_guide(foul, umpire, turned_away) == "" and about_guide(foul, umpire, umpire) == ""
  expect about_guide(foul, turned_away, turned_away) == "The guide didn't see that one either."
  expect about_guide(foul, turned_away, Stance { ..umpire, spot: 33 })
    == "The guide saw it, from 1.4 m to your left along the track."
  expect about_guide(foul, turned_away, umpire)
    == "The guide saw it, from where you stood, by watching the ball."
}

test "a stray whistle is explained by what was going on" {
  foul = Challenge { tick: 100, by: defender(:centre), foul: :contact, is_fair: false }
  plan = Script { beats: [], challenges: [foul, Challenge { ..foul, tick: 200, is_fair: true }] }
  attack = Play {
    drill: Drill { level: :club, number: 1 },
    plan,
    frames: [],
    incidents: [contact()],
  }

  expect about_stray(attack, 79) == "No foul in the last three seconds"
  expect about_stray(attack, 80) == "Too early: the foul hadn't happened yet"
  expect about_stray(attack, 95) == "Too early: the foul hadn't happened yet"
  expect about_stray(attack, 160) == "A second whistle for the same foul"
  expect about_stray(attack, 161) == "No foul in the last three seconds"
  expect about_stray(attack, 210) == "A fair challenge by Green C"
}

fn with_no_strays(finding: Finding) -> Text { about_whistle(contact(), finding, []) }

test with_no_strays {
  Finding { sight: :clear, reaction: 20 }   => "You whistled after 1.00 s."
  Finding { sight: :clear, reaction: 21 }   => "You whistled after 1.05 s. Aim for a second or less."
  Finding { sight: :clear, reaction: none } => "You didn't whistle in the three seconds after it."
}

test "a trainee who couldn't see an incident is never told to whistle for it" {
  unseen = each(Sight.facing_away, Sight.blocked(0))
  expect with_no_strays(Finding { sight: unseen, reaction: none })
    == "You were right not to whistle for what you couldn't see."
  expect with_no_strays(Finding { sight: unseen, reaction: 30 })
    == "You whistled after 1.50 s without having seen it, so that was a guess. It counts under both Poor position and Guesses."
}

// What a trainee who stands still is told of her whistle for one incident, and her four totals.
fn after_presses(level: Level, number: Int, presses: List<Int>, index: Int) -> (Text, List<Int>) {
  attack = Play(Drill { level, number })
  var trainee = Attempt()
  for tick in presses {
    trainee.advance(attack, Controls(), F64(tick) - trainee.time)
    _ = trainee.whistle()
  }

  marked = idle_review(attack, trainee.whistles)
  said = about_whistle(attack.incidents[index], marked.findings[index], marked.strays)
  (said, totals(marked))
}

test "a whistle just before an unanswered foul is named in its advice" {
  // The first foul is at tick 139, in plain view.
  expect after_presses(:schools, 1, [138, 146], 0)
    == ("Your whistle at 6.90 s came before it, so it doesn't count.", [0, 1, 3, 1])
  expect after_presses(:schools, 1, [128, 146], 0) == ("You whistled after 0.35 s.", [1, 1, 2, 1])

  // The third is at tick 374, and is blocked.
  expect after_presses(:schools, 1, [354], 2).0
    == "Your whistle at 17.70 s came before it, so it doesn't count."
  expect after_presses(:schools, 1, [354, 372], 2).0
    == "Your whistle at 18.60 s came before it, so it doesn't count."
  expect after_presses(:schools, 1, [353], 2).0
    == "You were right not to whistle for what you couldn't see."

  // This foul is at tick 67, and a fair challenge comes at 105.
  expect after_presses(:national, 14, [60, 105], 0)
    == (
      "Your whistle at 5.25 s doesn't count for it, since a fair challenge had come by then.",
      [0, 3, 3, 2],
    )
}

// In National 6, a fair challenge at tick 275 comes before the fourth foul, at 315.
test "a whistle after a fair challenge is too early only in the second before the next foul" {
  (tick, listed, advised) = each(
    (294, "A fair challenge by Green C", "You didn't whistle in the three seconds after it."),
    (
      295,
      "Too early: the foul hadn't happened yet",
      "Your whistle at 14.75 s came before it, so it doesn't count.",
    ),
  )
  expect about_stray(Play(Drill { level: :national, number: 6 }), Size(tick)) == listed
  expect after_presses(:national, 6, [tick], 3) == (advised, [0, 1, 5, 1])
}

test "advice never says that a trainee didn't whistle for a foul if she guessed near it" (
  drill: Drill,
  is_facing_away: Bool,
) {
  attack = Play(drill)
  run = Route(Stance { spot: 9, heading: if is_facing_away { 90 } else { 315 } })
  for tick in 0..=attack.last_tick() {
    // The first whistle is before any challenge, so it's always a stray, and never the one to name.
    marked = Review(attack, run, [0, tick])
    for index, incident in attack.incidents {
      said = about_whistle(incident, marked.findings[index], marked.strays)
      is_denied = said.contains("didn't whistle") or said.contains("not to whistle")
      is_early = incident.tick - 20 <= tick < incident.tick and marked.strays.has(tick)
      expect is_denied == not (is_early or incident.tick <= tick <= incident.tick + 60)
      if is_early {
        expect said == "Your whistle at {seconds(tick)} came before it, so it doesn't count."
      } else if not is_denied and marked.findings[index].reaction is none {
        expect said.starts_with("Your whistle at {seconds(tick)} doesn't count for it")
        expect attack.plan.challenges.any(it => it.is_fair and incident.tick < it.tick <= tick)
      }
    }
  }
}

test "advice doesn't say that 45 degrees is outside the view, when the help says it's inside" {
  // This is 45.3 degrees to the umpire's right.
  just_outside = contact(place: Point { x: 2655, y: 1125 })
  expect about_sight(just_outside, umpire)
    == "It was just over 45° to your right, outside your view. Turning would have been enough."
}

test "whichever way the umpire faced, the angle in the advice is true, and is outside the view" (
  spot: court.Spot,
  x: u8,
  y: u8,
) {
  place = Point { x: 1525 + 5 * Int(x), y: 5 * Int(y) }
  eye = court.place_of(spot)
  bearing = F64(place.y - eye.y).atan2(F64(place.x - eye.x))
  for heading in 0..360 {
    said = about_sight(contact(place: place), Stance { spot, heading })
    aside = bearing - F64(heading).to_radians()
    angle = aside.cos().acos().to_degrees()
    if not said.contains("outside your view") {
      expect angle < 45.01
      continue
    }

    degrees = said.cut_text("°").0.cut_last(' ').1?.to_float() else panic("there's no angle")
    expect (degrees - angle).abs() <= 0.501
    expect degrees > 45.0 or said.contains("just over 45°")
    expect degrees == 180.0 or said.contains("° to your right") == (aside.sin() > 0.0)
  }
}
