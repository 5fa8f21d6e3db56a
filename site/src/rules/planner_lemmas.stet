part of planner

// Why no route sees more than the planner's. Whatever a rival does, after each incident there's a
// plan that ends where the rival stands and is worth about as much as all that the rival has seen.
// The planner's lesser likings never add up to the worth of one incident.

// These bound what the lesser likings add to or take from a spot's worth, and a plan's at each
// step.
const most_for_comfort = 10_000
const most_for_an_incident = 2 * most_for_comfort

spec fn facing(incident: Incident, spot: Spot) -> Stance {
  Stance { spot, heading: heading_to(place_of(spot), incident.place) }
}

spec fn shows_from(spot: Spot, incident: Incident) -> Bool {
  opaque
  incident.is_visible_from(facing(incident, spot))
}

spec fn can_be_faced(incident: Incident) -> Bool {
  opaque
  every spot in 0..=last_spot { sight.is_ahead(facing(incident, spot), incident.place) }
}

spec fn tick_before(index: Int, incidents: [Incident]) -> Size {
  require 0 <= index <= incidents.size

  if index == 0 { 0 } else { incidents[index - 1].tick }
}

spec fn can_be_weighed(incidents: [Incident]) -> Bool {
  incidents.size <= 20 and every i, incident in incidents {
    incident.tick >= tick_before(i, incidents) + turning_ticks and can_be_faced(incident)
  }
}

spec fn shown_by(spots: [Spot], incidents: [Incident]) -> Int {
  require spots.size <= incidents.size

  last = spots.last() else return 0
  shown_by(spots[..spots.size - 1], incidents) + Int(shows_from(last, incidents[spots.size - 1]))
}

spec fn can_be_run(spots: [Spot], incidents: [Incident], start: Spot) -> Bool {
  spots.size <= incidents.size and every i, spot in spots {
    (spot - if i == 0 { start } else { spots[i - 1] }).abs()
      <= incidents[i].tick - tick_before(i, incidents)
  }
}

spec fn is_sound(plan: Plan, done: Int, incidents: [Incident], start: Spot) -> Bool {
  plan.spots.size == done
    and plan.end == (plan.spots.last() else start)
    and can_be_run(plan.spots, incidents, start)
    and plan.worth
      <= worth_of_seeing * shown_by(plan.spots, incidents) + most_for_an_incident * done
}

spec fn keep_up_with(plans: [Plan], rival: Route, done: Int, incidents: [Incident]) -> Bool {
  require 0 <= done <= incidents.size

  any plan in plans {
    plan.end == rival.at(tick_before(done, incidents)).spot
      and plan.worth
        >= worth_of_seeing * visible_on(rival, incidents[..done]) - most_for_an_incident * done
  }
}

spec fn gain_at(spot: Spot, incident: Incident) -> Int {
  worth_of_seeing * Int(shows_from(spot, incident))
}

spec fn grows_from(plan: Plan, before: Plan, incident: Incident, steps: Int) -> Bool {
  plan.spots == before.spots + [plan.end]
    and (before.end - plan.end).abs() <= steps
    and plan.worth <= before.worth + gain_at(plan.end, incident) + most_for_an_incident
}

spec fn all_grow_from(longer: [Plan], plans: [Plan], incident: Incident, steps: Int) -> Bool {
  every plan in longer {
    any before in plans { grows_from(plan, before, incident, steps) }
  }
}

// For each plan that can reach the spot, a longer one ends there and is about as good.
spec fn cover(longer: [Plan], spot: Spot, plans: [Plan], incident: Incident, steps: Int) -> Bool {
  every before in plans {
    if (before.end - spot).abs() <= steps {
      any plan in longer {
        plan.end == spot
          and plan.worth >= before.worth + gain_at(spot, incident) - most_for_an_incident
      }
    }
  }
}

proof fn stay_sound(plans: [Plan], longer: [Plan], done: Int, incidents: [Incident], start: Spot) {
  require 0 <= done < incidents.size

  spec steps = incidents[done].tick - tick_before(done, incidents)

  require every plan in plans { is_sound(plan, done, incidents, start) }
  require all_grow_from(longer, plans, incidents[done], steps)

  claim every plan in longer { is_sound(plan, done + 1, incidents, start) }
}

proof fn runs_a_spot_a_tick(run: Route, from: Size, to: Size) {
  require from <= to
  claim (run.at(from).spot - run.at(to).spot).abs() <= to - from

  if from < to {
    runs_a_spot_a_tick(run, from, to - 1)
    route.keeps_to_the_limits(run, to)
  }
}

proof fn facing_sees_most(incident: Incident, stance: Stance) {
  require can_be_faced(incident)
  claim if incident.is_visible_from(stance) { shows_from(stance.spot, incident) }
}

proof fn still_keep_up(
  plans: [Plan],
  longer: [Plan],
  rival: Route,
  done: Int,
  incidents: [Incident],
) {
  require 0 <= done < incidents.size and can_be_weighed(incidents)

  spec (incident, since) = (incidents[done], tick_before(done, incidents))

  require keep_up_with(plans, rival, done, incidents)
  require every spot in 0..=last_spot {
    cover(longer, spot, plans, incident, incident.tick - since)
  }

  claim keep_up_with(longer, rival, done + 1, incidents)

  runs_a_spot_a_tick(rival, since, incident.tick)
  facing_sees_most(incident, rival.at(incident.tick))
  prove visible_on(rival, incidents[..done + 1])
    <= visible_on(rival, incidents[..done])
      + Int(shows_from(rival.at(incident.tick).spot, incident))
  prove cover(longer, rival.at(incident.tick).spot, plans, incident, incident.tick - since)
}
