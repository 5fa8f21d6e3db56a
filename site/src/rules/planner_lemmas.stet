part of planner

// Why no route sees more than the planner's. Whatever a rival does, after each incident there's a
// plan that ends where the rival stands and is worth about as much as all that the rival has seen.
// The planner's lesser likings never add up to the worth of one incident.

// These bound what the lesser likings add to or take from a spot's worth, and a plan's at each
// step.
const most_for_comfort = 10_000
const most_for_an_incident = 2 * most_for_comfort + 2 * set_ticks * cost_of_a_tick_unset

spec fn tick_before(index: Int, incidents: [Incident]) -> Size {
  require 0 <= index <= incidents.size

  if index == 0 { 0 } else { incidents[index - 1].tick }
}

// How many incidents show, if each is watched from its own spot.
spec fn shown_by(spots: [Spot], incidents: [Incident]) -> Int {
  require spots.size <= incidents.size

  last = spots.last() else return 0
  shown_by(spots[..spots.size - 1], incidents) + Int(shows_from(last, incidents[spots.size - 1]))
}

spec fn can_be_run(spots: [Spot], incidents: [Incident], start: Spot) -> Bool {
  spots.size <= incidents.size and every i, spot in spots {
    (spot - if i == 0 { start } else { spots[i - 1] }).abs()
      <= incidents[i].tick - tick_before(i, incidents)
  }
}

// The plan can be run, and isn't worth much more than the incidents that it sees.
spec fn is_sound(plan: Plan, done: Int, incidents: [Incident], start: Spot) -> Bool {
  plan.spots.size == done
    and plan.end == (plan.spots.last() else start)
    and can_be_run(plan.spots, incidents, start)
    and plan.worth
      <= worth_of_seeing * shown_by(plan.spots, incidents) + most_for_an_incident * done
}

// Some plan ends where the rival stands, and is worth about as much as all that the rival has seen.
spec fn has_match_for(plans: [Plan], rival: Route, done: Int, incidents: [Incident]) -> Bool {
  require 0 <= done <= incidents.size

  any plan in plans {
    plan.end == rival.at(tick_before(done, incidents)).spot
      and plan.worth
        >= worth_of_seeing * visible_on(rival, incidents[..done]) - most_for_an_incident * done
  }
}

spec fn gain_at(spot: Spot, incident: Incident) -> Int {
  worth_of_seeing * Int(shows_from(spot, incident))
}

spec fn grows_from(plan: Plan, before: Plan, incident: Incident, steps: Int) -> Bool {
  plan.spots == before.spots + [plan.end]
    and (before.end - plan.end).abs() <= steps
    and plan.worth <= before.worth + gain_at(plan.end, incident) + most_for_an_incident
}

spec fn all_grow_from(longer: [Plan], plans: [Plan], incident: Incident, steps: Int) -> Bool {
  every plan in longer {
    any before in plans { grows_from(plan, before, incident, steps) }
  }
}

// For each plan that can reach the spot, a longer one ends there and is about as good.
spec fn cover(longer: [Plan], spot: Spot, plans: [Plan], incident: Incident, steps: Int) -> Bool {
  every before in plans {
    if (before.end - spot).abs() <= steps {
      any plan in longer {
        plan.end == spot
          and plan.worth >= before.worth + gain_at(spot, incident) - most_for_an_incident
      }
    }
  }
}

proof fn runs_a_spot_a_tick(run: Route, from: Size, to: Size) {
  require from <= to
  claim (run.at(from).spot - run.at(to).spot).abs() <= to - from

  if from < to {
    runs_a_spot_a_tick(run, from, to - 1)
    route.keeps_to_the_limits(run, to)
  }
}

proof fn still_has_match(
  plans: [Plan],
  longer: [Plan],
  rival: Route,
  done: Int,
  incidents: [Incident],
) {
  require 0 <= done < incidents.size and can_be_weighed(incidents)

  spec (incident, since) = (incidents[done], tick_before(done, incidents))

  require has_match_for(plans, rival, done, incidents)
  require every spot in 0..=last_spot {
    cover(longer, spot, plans, incident, incident.tick - since)
  }

  claim has_match_for(longer, rival, done + 1, incidents)

  runs_a_spot_a_tick(rival, since, incident.tick)

  // From any spot, no heading sees more than the one that faces the incident.
  prove visible_on(rival, incidents[..done + 1])
    <= visible_on(rival, incidents[..done])
      + Int(shows_from(rival.at(incident.tick).spot, incident))
}

// The rest shows that the route gets to each of those spots in time, and is facing the incident.

spec fn is_next(index: Int, tick: Int, incidents: [Incident]) -> Bool {
  require 0 <= index < incidents.size

  incidents[index].tick >= tick and every earlier in 0..index { incidents[earlier].tick < tick }
}

spec fn heads_for_the_next(goal: Stance, tick: Int, spots: [Spot], incidents: [Incident]) -> Bool {
  require spots.size == incidents.size

  every i, incident in incidents {
    if is_next(i, tick, incidents) {
      (goal.spot - spots[i]).abs() <= incident.tick - tick
        and (incident.tick - tick >= turning_ticks
          or goal.heading == facing(incident, spots[i]).heading)
    }
  }
}

// The route has this stance at the tick when it's due, or still has time to take it up.
spec fn can_make(run: Route, aim: Stance, due: Size) -> Bool {
  (stance, left) = (run.at(due), max(due - run.last_tick(), 0))
  (stance.spot - aim.spot).abs() <= left
    and heading.turn_between(stance.heading, aim.heading).abs() <= widest_turn * left
}

spec fn is_on_course(run: Route, spots: [Spot], incidents: [Incident]) -> Bool {
  require spots.size == incidents.size

  every i, incident in incidents {
    if tick_before(i, incidents) <= run.last_tick() {
      can_make(run, facing(incident, spots[i]), incident.tick)
    }
  }
}

proof fn come_in_order(index: Int, incidents: [Incident]) {
  require 0 <= index <= incidents.size and can_be_weighed(incidents)
  claim every earlier in 0..index { incidents[earlier].tick <= tick_before(index, incidents) }

  if index > 0 { come_in_order(index - 1, incidents) }
}

proof fn stays_on_course(
  before: Route,
  after: Route,
  goal: Stance,
  spots: [Spot],
  incidents: [Incident],
  start: Spot,
) {
  require spots.size == incidents.size and can_be_run(spots, incidents, start)
  require after.stances == before.stances + [before.latest().toward(goal)]
  require heads_for_the_next(goal, after.last_tick(), spots, incidents)
  claim if can_be_weighed(incidents) and is_on_course(before, spots, incidents) {
    is_on_course(after, spots, incidents)
  }

  if not (can_be_weighed(incidents) and is_on_course(before, spots, incidents)) { return }
  prove every i, incident in incidents {
    if tick_before(i, incidents) <= before.last_tick() {
      can_make(after, facing(incident, spots[i]), incident.tick)
    }
  } by {
    come_in_order(i, incidents)
  }
}

proof fn sees_what_is_shown(run: Route, spots: [Spot], incidents: [Incident]) {
  require spots.size == incidents.size

  spec has_made_all = is_on_course(run, spots, incidents)
    and every incident in incidents { incident.tick <= run.last_tick() }
  claim if has_made_all { visible_on(run, incidents) == shown_by(spots, incidents) }

  if not has_made_all { return }
  prove every i, incident in incidents { run.at(incident.tick) == facing(incident, spots[i]) }
  prove every done in 0..=incidents.size {
    visible_on(run, incidents[..done]) == shown_by(spots[..done], incidents)
  }
}
