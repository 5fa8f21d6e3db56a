import ../rules/court { Spot, place_of }
import ../rules/drill { Drill, Level }
import ../rules/heading { heading_to }
import ../rules/planner
import ../rules/route { Stance }

fn hidden_at_the_centre_pass(stance: Stance) -> List<Text> {
  shown = Scene(Play(Drill { level: :club, number: 1 }), Route(stance), 0.0)
  shown.figures.filter(figure => figure.is_hidden).map(figure => figure.player.title())
}

test "a player is hidden behind her marker, until the umpire moves" {
  // Spot 9 is level with the centre circle, where Green C stands in front of Gold C.
  in_line = hidden_at_the_centre_pass(Stance { spot: 9, heading: 270 })
  expect in_line.has("Gold C") and not in_line.has("Green C")
  expect not hidden_at_the_centre_pass(Stance { spot: 25, heading: 270 }).has("Gold C")
}

test "everyone is hidden from an umpire who faces away" {
  expect hidden_at_the_centre_pass(Stance { spot: 9, heading: 90 }).size == 14
}

test "an incident flashes only for an umpire who saw it, and never at National level" {
  level = each(Level.schools, Level.club, Level.national)
  attack = Play(Drill { level, number: 1 })
  facing_away = Route(Stance { spot: 9, heading: 90 })
  well_placed = planner.suggest(attack, facing_away) else panic("any route beats that one")
  time = F64(attack.incidents[0].tick)
  expect Scene(attack, facing_away, time).flash is none
  expect Scene(attack, well_placed, time - 0.5).flash is none
  expect (Scene(attack, well_placed, time).flash is none) == (level == :national)
}

test "neither player fades in an incident that counts as visible" (drill: Drill, spot: Spot) {
  attack = Play(drill)
  for incident in attack.incidents {
    stance = Stance { spot, heading: heading_to(place_of(spot), incident.place) }
    if incident.sight_from(stance) != :clear { continue }
    shown = Scene(attack, Route(stance), F64(incident.tick))
    expect shown.figures.all(it => it.player.pair != incident.offender.pair or not it.is_hidden)
  }
}

// A slow model, which walks along the sightline a centimetre at a time.
fn clearance(eye: Vector, target: Figure, figures: [Figure]) -> F64 {
  steps = (target.place - eye).length().ceil().to_int_clamped(1, 5000)
  var least = 5000.0
  for step in 0..=steps {
    point = eye.mixed(target.place, F64(step) / F64(steps))
    for other in figures {
      if other.player != target.player { least = min(least, (other.place - point).length()) }
    }
  }

  least
}

test "all through a play, a player fades by where she and the umpire are drawn" {
  attack = Play(Drill { level: each(Level.schools, Level.club, Level.national), number: 3 })
  run = planner.suggest(attack, Route(Stance { spot: 9, heading: 90 }))
    else panic("any route beats that one")
  var (behind, covered, open) = (0, 0, 0)
  for tick in 0..=attack.last_tick() by 7 {
    shown = Scene(attack, run, F64(tick))
    for figure in shown.figures {
      // The players in a fresh incident have a test of their own, above.
      if attack.incidents.any(
        it => it.offender.pair == figure.player.pair and 0 <= tick - it.tick < 12
      ) {
        continue
      }

      line = (figure.place - shown.umpire.place).resized(1.0)
      cosine = line.along(Vector.facing(shown.umpire.heading))
      room = clearance(shown.umpire.place, figure, shown.figures)

      // The model is too coarse to judge the very edge of the view, or of a body.
      if cosine < 0.706 {
        behind += 1
        expect figure.is_hidden
      } else if room < 24.9 {
        covered += 1
        expect figure.is_hidden
      } else if cosine > 0.708 and room > 25.1 {
        open += 1
        expect not figure.is_hidden
      }
    }
  }

  expect behind > 20 and covered > 20 and open > 20
}

test "between ticks the umpire is drawn part of the way there, and turns the shorter way" {
  var run = Route(Stance { spot: 90, heading: 356 })
  run.step_toward(Stance { spot: 91, heading: 4 })
  shown = Scene(Play(Drill { level: :club, number: 1 }), run, 0.25)
  expect shown.umpire == Viewpoint { place: Vector { x: 3150.0, y: 1620.0 }, heading: 358.0 }
}

test "the ball fades only when it's outside the view" {
  attack = Play(Drill { level: :club, number: 1 })
  expect not Scene(attack, Route(Stance { spot: 9, heading: 270 }), 0.0).is_ball_hidden
  expect Scene(attack, Route(Stance { spot: 9, heading: 90 }), 0.0).is_ball_hidden
}

const map_styles: [u8] = embed "court_map.css"
const athlete_styles: [u8] = embed "athlete.css"

// A page test only sees that a hidden player has the class. test/fading.py reads her opacity.
test "the style sheets fade a hidden player" {
  expect map_styles.contains("\n.hidden \{ opacity: 0; }")
  expect athlete_styles.contains("\n.hidden \{ opacity: 0.25; }")
}
