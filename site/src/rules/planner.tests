import ../helpers { replaced_plays }
import ./attempt { Attempt }
import ./controls { Controls }
import ./court { Point }
import ./drill { Drill, Level, last_play_number }
import ./players { defender, everyone }

// A slow model that tries every legal step at every tick.
fn most_that_can_be_seen(attack: Play, start: Spot) -> Int {
  impossible = -1000
  var seen = List.filled_by(last_spot + 1, spot => if spot == start { 0 } else { impossible })
  for tick in 1..=attack.last_tick() {
    seen = List.filled_by(last_spot + 1, spot => {
      max(seen[spot], max(seen[max(spot - 1, 0)], seen[min(spot + 1, last_spot)]))
    })

    for incident in attack.incidents {
      if incident.tick != tick { continue }
      for spot in 0..=last_spot {
        if sight.nearest_blocker(place_of(spot), incident.place, incident.bodies) is none {
          seen[spot] += 1
        }
      }
    }
  }

  seen.max() else impossible
}

test "no legal route sees more than the planned one" (drill: Drill, start: Stance) {
  attack = Play(drill)
  expect count_seen(attack.incidents, best_route(attack, start))
    == most_that_can_be_seen(attack, start.spot)
}

test "every play that the page offers can be planned, and its route sees every incident" {
  set_time_limit(300s)
  attack = Play(Drill { level: each(Level.all), number: each(1..=last_play_number) })
  claim can_be_planned(attack)
  expect most_that_can_be_seen(attack, attempt.start.spot) == attack.incidents.size
  expect count_seen(attack.incidents, best_route(attack, attempt.start)) == attack.incidents.size
}

test "in each replaced play, the suggested route sees every incident, and so can the trainee" {
  attack = Play(each(replaced_plays))
  var idle = Attempt()
  idle.advance(attack, Controls(), F64(attack.last_tick()))
  best = suggest(attack, idle.run) else idle.run
  expect count_seen(attack.incidents, best) == attack.drill.level.fouls

  // For each incident in turn, she presses the map to run where that route does, and to look there.
  var trainee = Attempt(), wishes = Controls()
  for incident in attack.incidents {
    wishes.point_at(best.at(incident.tick).place())
    wishes.point_at(incident.place)
    trainee.advance(attack, wishes, F64(incident.tick) - trainee.time)
  }

  expect count_seen(attack.incidents, trainee.run) == attack.drill.level.fouls
}

test "a route is suggested only if it sees more" {
  attack = Play(Drill { level: :club, number: 1 })
  with_back_turned = Route(Stance { spot: 9, heading: 90 })
  better = suggest(attack, with_back_turned) else panic("any route beats that one")
  expect count_seen(attack.incidents, better) == 5
  expect better.last_tick() == attack.last_tick()
  expect suggest(attack, better) is none
}

// An incident near the sideline, in a gap so tight that it only shows from the spot opposite.
fn opposite(spot: Spot, tick: Size) -> Incident {
  x = place_of(spot).x
  bodies = everyone.map(it => Point { x: if it.team == :gold { x - 25 } else { x + 25 }, y: 1400 })
  Incident {
    tick,
    foul: :contact,
    offender: defender(:centre),
    place: Point { x, y: 1400 },
    bodies,
  }
}

test "a spot is used if it can just be reached, and not if it's one step too far" {
  expect best_spots([opposite(60, 50)], 10) == [60]
  expect best_spots([opposite(60, 49)], 10) != [60]
}

test "one incident is given up to see two" {
  expect best_spots([opposite(10, 40), opposite(70, 80), opposite(75, 120)], 40)[1..] == [70, 75]
}

test "a player's shadow splits the track in two" {
  // She's halfway to the track, so her shadow there reaches 50 cm to each side of spot 40.
  screened = Incident {
    ..opposite(40, 0),
    place: Point { x: 2150, y: 625 },
    bodies: [Point { x: 2150, y: 1125 }],
  }

  expect clear_stretches(screened) == [(0, 37), (43, 130)]
}
