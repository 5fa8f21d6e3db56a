import ../rules/court { Spot, place_of }
import ../rules/drill { Drill, Level }
import ../rules/heading { heading_to }
import ../rules/planner
import ../rules/route { Stance }

fn hidden_at_the_centre_pass(stance: Stance) -> List<Text> {
  shown = Scene(Play(Drill { level: :club, number: 1 }), Route(stance), 0.0)
  shown.figures.filter(figure => figure.is_hidden).map(figure => figure.player.title())
}

test "a player is hidden behind her marker, until the umpire moves" {
  // Spot 9 is level with the centre circle, where Green C stands in front of Gold C.
  in_line = hidden_at_the_centre_pass(Stance { spot: 9, heading: 270 })
  expect in_line.has("Gold C") and not in_line.has("Green C")
  expect not hidden_at_the_centre_pass(Stance { spot: 25, heading: 270 }).has("Gold C")
}

test "everyone is hidden from an umpire who faces away" {
  expect hidden_at_the_centre_pass(Stance { spot: 9, heading: 90 }).size == 14
}

test "an incident flashes only for an umpire who saw it, and never at National level" {
  level = each(Level.schools, Level.club, Level.national)
  attack = Play(Drill { level, number: 1 })
  facing_away = Route(Stance { spot: 9, heading: 90 })
  well_placed = planner.suggest(attack, facing_away) else panic("any route beats that one")
  time = F64(attack.incidents[0].tick)
  expect Scene(attack, facing_away, time).flash is none
  expect Scene(attack, well_placed, time - 0.5).flash is none
  expect (Scene(attack, well_placed, time).flash is none) == (level == :national)
}

test "neither player fades in an incident that counts as visible" (drill: Drill, spot: Spot) {
  attack = Play(drill)
  for incident in attack.incidents {
    stance = Stance { spot, heading: heading_to(place_of(spot), incident.place) }
    if incident.sight_from(stance) != :clear { continue }
    shown = Scene(attack, Route(stance), F64(incident.tick))
    expect shown.figures.all(it => it.player.pair != incident.offender.pair or not it.is_hidden)
  }
}
