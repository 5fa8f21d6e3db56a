import ../helpers { contact, idle_run, replaced_plays }
import ./attempt { Attempt }
import ./controls { Controls }
import ./court { Point }
import ./drill { Drill, Level, last_play_number }
import ./keeping_up { kept_up }
import ./players { everyone }
import ./route { starting_stance }
import ./visibility { clear_stretches }

// A slow model that tries every legal step at every tick.
fn most_that_can_be_seen(attack: Play, start: Spot) -> Int {
  impossible = -1000
  var seen = List.filled_by(last_spot + 1, spot => if spot == start { 0 } else { impossible })
  for tick in 1..=attack.last_tick() {
    seen = List.filled_by(last_spot + 1, spot => {
      max(seen[spot], max(seen[max(spot - 1, 0)], seen[min(spot + 1, last_spot)]))
    })

    for incident in attack.incidents {
      if incident.tick != tick { continue }
      for spot in 0..=last_spot {
        if sight.nearest_blocker(place_of(spot), incident.place, incident.bodies) is none {
          seen[spot] += 1
        }
      }
    }
  }

  seen.max() else impossible
}

test "no legal route sees more than the planned one" (drill: Drill, start: Stance) {
  attack = Play(drill)
  expect count_seen(attack.incidents, best_route(attack, start))
    == most_that_can_be_seen(attack, start.spot)
}

test "every play that the page offers can be planned, and its route sees every incident" {
  set_time_limit(300s)
  attack = Play(Drill { level: each(Level.all), number: each(1..=last_play_number) })
  claim can_be_planned(attack)
  expect most_that_can_be_seen(attack, starting_stance.spot) == attack.incidents.size
  expect count_seen(attack.incidents, best_route(attack, starting_stance)) == attack.incidents.size
}

test "in each replaced play, the suggested route sees every incident, and so can the trainee" {
  attack = Play(each(replaced_plays))
  idle = idle_run(attack)
  best = suggest(attack, idle) else idle
  expect count_seen(attack.incidents, best) == attack.drill.level.fouls

  // For each incident in turn, she presses the map to run where that route does, and to look there.
  var trainee = Attempt(), wishes = Controls()
  for incident in attack.incidents {
    wishes.point_at(best.at(incident.tick).place())
    wishes.point_at(incident.place)
    trainee.advance(attack, wishes, F64(incident.tick) - trainee.time)
  }

  expect count_seen(attack.incidents, trainee.run) == attack.drill.level.fouls
}

test "a route is suggested only if it sees more" {
  attack = Play(Drill { level: :club, number: 1 })
  with_back_turned = Route(Stance { spot: 9, heading: 90 })
  better = suggest(attack, with_back_turned) else panic("any route beats that one")
  expect count_seen(attack.incidents, better) == 5
  expect better.last_tick() == attack.last_tick()
  expect suggest(attack, better) is none
}

// An incident near the sideline, in a gap so tight that it only shows from the spot opposite.
fn opposite(spot: Spot, tick: Size) -> Incident {
  x = place_of(spot).x
  bodies = everyone.map(it => Point { x: if it.team == :gold { x - 25 } else { x + 25 }, y: 1400 })
  contact(tick, Point { x, y: 1400 }, bodies)
}

// A guide that never leaves this spot.
fn standing_at(spot: Spot) -> Route {
  var run = Route(Stance { spot, heading: 270 })
  for _ in 0..400 { run.step_toward(run.latest()) }

  run
}

test "a spot is used if it can just be reached, and not if it's one step too far" {
  expect best_spots([opposite(60, 50)], 10, standing_at(10)) == [60]
  expect best_spots([opposite(60, 49)], 10, standing_at(10)) != [60]
}

test "one incident is given up to see two" {
  too_far_apart = [opposite(2, 40), opposite(70, 80), opposite(85, 120)]
  expect best_spots(too_far_apart, 40, standing_at(2))[1..] == [70, 85]

  // Here the first and the last could be seen instead, so it goes by where the guide is.
  tied = [opposite(10, 40), opposite(70, 80), opposite(75, 120)]
  expect best_spots(tied, 40, standing_at(70))[1..] == [70, 75]
}

// From spot 40 the line just gets between two players, whose shadows reach a metre to each side.
fn sliver_at_40(tick: Size) -> Incident {
  bodies = everyone.map(it => {
    if it.pair == :centre {
      Point { x: if it.team == :gold { 2110 } else { 2190 }, y: 625 }
    } else {
      Point { x: if it.team == :gold { 2125 } else { 2175 }, y: 1125 }
    }
  })

  contact(tick, bodies: bodies)
}

test "a wide view is chosen over a sliver, even if the sliver is where the guide is" {
  screened = sliver_at_40(200)
  expect clear_stretches(screened).has((40, 40))
  [spot] = best_spots([screened], 40, standing_at(40)) else panic("there's one incident")
  expect clear_stretches(screened).any(((from, to)) => from + 3 <= spot <= to - 3)
}

test "in Schools 1 the route stands in the wide view, though a sliver is nearer to the guide" {
  attack = Play(Drill { level: :schools, number: 1 })
  expect clear_stretches(attack.incidents[0]) == [(1, 11), (19, 19), (38, 38)]
  expect guide.route_for(attack).at(139).spot == 30
  expect 1 < best_route(attack, starting_stance).at(139).spot < 11
}

test "a spot 4 m from the guide is out of touch for a second there, and a metre's run each way" {
  expect [55, 56, 60].map(spot => ticks_away(spot, 200, standing_at(40))) == [0, 21, 29]
  expect ticks_away(last_spot, 200, standing_at(0)) == 249
}

test "a spot beside the guide is out of touch if the guide runs off while the route stands" {
  var running = standing_at(40)
  for _ in 0..60 { running.step_toward(Stance { spot: 100, heading: 270 }) }

  // The guide leaves spot 40 after tick 400, and is 16 spots from spot 30 at tick 406.
  expect ticks_away(30, 400, running) == 461 - 406
}

test "the planned route keeps up for 60% of every play and 90% on average, with wide views" {
  set_time_limit(300s)
  level = each(Level.all)
  var shares = List<Int>(), slivers = 0, half_hidden = 0
  for number in 1..=last_play_number {
    attack = Play(Drill { level, number })
    run = best_route(attack, starting_stance)
    shares.push(kept_up(run, guide.route_for(attack)))
    for incident in attack.incidents {
      spot = run.at(incident.tick).spot
      slivers += clear_stretches(incident).count(((from, to)) => from <= spot <= to < from + 2)
      if open_players(spot, incident) < 2 { half_hidden += 1 }
    }
  }

  expect shares.all(share => share >= 60) and shares.sum() >= 90 * last_play_number

  // Under 1 view in 300 is from a gap of one or two spots, and under 1 in 30 has a player hidden.
  incidents = level.fouls * last_play_number
  expect 300 * slivers < incidents and 30 * half_hidden < incidents
}

// A slow model: the best Kept up of any route that has an open line to every incident.
fn most_that_can_be_kept_up(attack: Play) -> Int {
  (impossible, stances) = (-10_000, guide.route_for(attack).stances)
  var near = List.filled_by(last_spot + 1, spot => if spot == 9 { 1 } else { impossible })
  for tick in 1..stances.size {
    near = List.filled_by(last_spot + 1, spot => {
      is_blocked = attack.incidents.any(it => it.tick == tick and not clear_spots(it)[spot])
      before = max(near[spot], max(near[max(spot - 1, 0)], near[min(spot + 1, last_spot)]))
      if is_blocked { impossible } else { before + Int((spot - stances[tick].spot).abs() <= 15) }
    })
  }

  100 * (near.max() else impossible) / stances.size
}

test "the suggestion sees every foul and keeps up, even in Schools 779, where 73% is the most" {
  hardest = Drill { level: :schools, number: 779 }
  expect most_that_can_be_kept_up(Play(hardest)) == 73
  for drill in [hardest, Drill { level: :national, number: 1 }] {
    attack = Play(drill)
    better = suggest(attack, idle_run(attack)) else panic("halfway doesn't see everything")
    expect count_seen(attack.incidents, better) == drill.level.fouls
    expect kept_up(better, guide.route_for(attack)) >= 60
  }
}

test "a trainee who runs Schools 1 as the guide does misses a foul, and is shown all four" {
  attack = Play(Drill { level: :schools, number: 1 })
  better = suggest(attack, guide.route_for(attack)) else panic("the guide is blocked at 6.95 s")
  expect count_seen(attack.incidents, better) == 4
}

// On one spot, with the place of the foul in view, at each of these ticks.
fn stands_and_watches(run: Route, incident: Incident, from: Int, to: Int) -> Bool {
  run.stances[from..to + 1].all(stance => {
    stance.spot == run.at(incident.tick).spot and incident.sight_from(stance) != :facing_away
  })
}

fn is_set_for(run: Route, incident: Incident) -> Bool {
  stands_and_watches(run, incident, incident.tick - 10, incident.tick + 10)
}

test "the suggestion is set for each foul of Schools 1, Schools 12 and National 1, and sees it" {
  (level, number, ticks) = each(
    (Level.schools, 1, [139, 249, 374, 470].list()),
    (Level.schools, 12, [90, 198, 311, 431].list()),
    (Level.national, 1, [65, 191, 277, 399, 488, 651].list()),
  )
  attack = Play(Drill { level, number })
  better = suggest(attack, idle_run(attack)) else panic("halfway doesn't see everything")
  expect attack.incidents.map(it => Int(it.tick)) == ticks
  for incident in attack.incidents {
    expect is_set_for(better, incident) and incident.sight_from(better.at(incident.tick)) == :clear
  }
}

// The first tick at which a run from the start can have an open line to the incident.
fn soonest_view_of(incident: Incident) -> Int {
  open = List
    .filled_by(last_spot + 1, spot => Spot(spot))
    .filter(spot => sight.nearest_blocker(place_of(spot), incident.place, incident.bodies) is none)
  open.map(spot => (spot - starting_stance.spot).abs()).min() else panic("every incident shows")
}

test "the planned route is set for every foul, but for eleven that no route sees and is set for" {
  set_time_limit(300s)
  (level, too_far) = each(
    (Level.schools, [11].list()),
    (Level.club, [57, 80, 305, 352, 491, 866, 918].list()),
    (Level.national, [299, 726, 821].list()),
  )
  for number in 1..=last_play_number {
    attack = Play(Drill { level, number })
    run = best_route(attack, starting_stance)
    expect attack.incidents[1..].all(incident => is_set_for(run, incident))

    first = attack.incidents[0]
    soonest = soonest_view_of(first)
    expect (soonest > first.tick - 10) == too_far.has(number)
    expect stands_and_watches(run, first, max(soonest, first.tick - 10), first.tick + 10)
  }
}

test "a wide view is given up to be set, but a foul isn't" {
  // After standing for the first and before standing for the second, there's no time left to run.
  expect best_spots([opposite(40, 40), sliver_at_40(60)], 40, standing_at(40)) == [40, 40]
  expect best_spots([opposite(40, 40), sliver_at_40(100)], 40, standing_at(40))[1] != 40
  expect best_spots([opposite(40, 40), opposite(60, 60)], 40, standing_at(40)) == [40, 60]
}

test "between fouls the route goes back to the guide" {
  attack = Play(Drill { level: :schools, number: 1 })
  (run, guide_run) = (best_route(attack, starting_stance), guide.route_for(attack))
  for tick in [60, 190, 330, 430, 600] { expect run.at(tick).spot == guide_run.at(tick).spot }
}
