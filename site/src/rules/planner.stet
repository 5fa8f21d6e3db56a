// Works out, with hindsight, a route that would have seen more of a play's incidents.
import ./ball { ball_at }
import ./court { Spot, distance, last_spot, place_of }
import ./guide
import ./heading { heading_to }
import ./keeping_up { leeway }
import ./play { Incident, Play }
import ./route { Route, Stance, ticks_per_second, widest_turn }
import ./sight
import ./visibility { clear_spots, count_seen, facing, shows_from, visible_on }

part planner_lemmas

// This is long enough to turn to any heading.
const turning_ticks = 180 / widest_turn

// To be set for an incident is to stand and watch its place for this long before it, and after it.
const set_ticks = ticks_per_second / 2

// This many ticks is long enough to finish standing, and catch up with the guide from anywhere.
const longest_trip = set_ticks + last_spot - leeway

// Seeing one more incident outweighs everything else, and being set outweighs all the rest. After
// those, the planner likes to see both players through a wide gap, to be close, and to keep up
// with the guide.
const worth_of_seeing = 1_000_000_000
const cost_of_a_tick_unset = 1_000_000
const worth_of_open_player = 1500
const worth_of_elbow_room = 700
const worth_of_spare_spot = 60
const enough_spare_spots = 16
const centimetres_to_lose_a_point = 4

// Against those likings, this is about the least that keeps up for 60% of every play. More would
// mean narrower views.
const cost_of_a_tick_away = 40

// Returns none if the trainee saw as many as the best route does.
pub fn suggest(attack: Play, run: Route) -> Route? {
  claim if result is some(better) {
    count_seen(attack.incidents, better) > count_seen(attack.incidents, run)
      and better.stances[0] == run.stances[0]
  }

  // "No route would have seen more" is true when it's said, and a suggestion can't be bettered.
  claim if can_be_planned(attack) { sees_the_most(result else run, attack.incidents) }

  best = best_route(attack, run.stances[0])
  if count_seen(attack.incidents, best) > count_seen(attack.incidents, run) { best } else { none }
}

pub fn can_see_everything(attack: Play, start: Stance) -> Bool {
  claim if result {
    any run: Route {
      run.stances[0] == start
        and every incident in attack.incidents { incident.is_visible_from(run.at(incident.tick)) }
    }
  }

  count_seen(attack.incidents, best_route(attack, start)) == attack.incidents.size
}

// No route that starts from the same spot sees more, however it runs and turns.
spec fn sees_the_most(run: Route, incidents: [Incident]) -> Bool {
  every rival: Route {
    if rival.stances[0].spot == run.stances[0].spot {
      visible_on(rival, incidents) <= visible_on(run, incidents)
    }
  }
}

// What the planner takes for granted. A test checks it of every play that the page offers.
spec fn can_be_planned(attack: Play) -> Bool {
  can_be_weighed(attack.incidents)
    and every incident in attack.incidents { incident.tick < attack.frames.size }
}

// There are too few incidents for comfort to outweigh seeing one, and there's time to turn to each.
spec fn can_be_weighed(incidents: [Incident]) -> Bool {
  incidents.size <= 20 and every i, incident in incidents {
    incident.tick >= tick_before(i, incidents) + turning_ticks and can_be_faced(incident)
  }
}

// Turning toward the incident brings it into view. A proof can't follow the trigonometry.
spec fn can_be_faced(incident: Incident) -> Bool {
  opaque
  every spot in 0..=last_spot { sight.is_ahead(facing(incident, spot), incident.place) }
}

// Runs with the guide and watches the ball, until it's time to make for an incident's spot and to
// be set there.
fn best_route(attack: Play, start: Stance) -> Route {
  claim result.stances[0] == start
  claim if can_be_planned(attack) { sees_the_most(result, attack.incidents) }

  guide_run = guide.route_for(attack)
  spots = best_spots(attack.incidents, start.spot, guide_run)
  var run = Route(start)
  for tick in 1..attack.last_tick() + 1 {
    invariant run.stances.size == tick and run.stances[0] == start
    invariant if can_be_planned(attack) { is_on_course(run, spots, attack.incidents) }

    goal = goal_at(tick, attack, spots, run.latest().spot, guide_run.at(tick).spot)
    spec before = run
    run.step_toward(goal)
    proof stays_on_course(before, run, goal, spots, attack.incidents, start.spot)
  }

  proof sees_what_is_shown(run, spots, attack.incidents)
  run
}

fn goal_at(tick: Size, attack: Play, spots: [Spot], here: Spot, guide_spot: Spot) -> Stance {
  proved require spots.size == attack.incidents.size
  claim heads_for_the_next(result, tick, spots, attack.incidents)

  var spot = guide_spot, watched = ball_at(attack, F64(tick)).place.rounded(), from = here
  if attack.incidents.find_where(incident => 0 < tick - incident.tick <= set_ticks) is some(last) {
    (spot, watched, from) = (spots[last], attack.incidents[last].place, spots[last])
  }

  // If there isn't time for both, getting to the next incident comes before standing for the last.
  if attack.incidents.find_where(incident => incident.tick >= tick) is some(next) {
    ticks_left = max(attack.incidents[next].tick - set_ticks - tick, 0)
    spot = spot.clamp(spots[next] - ticks_left, spots[next] + ticks_left)
    if ticks_left < turning_ticks {
      (watched, from) = (attack.incidents[next].place, spots[next])
    }
  }

  Stance { spot, heading: heading_to(place_of(from), watched) }
}

// A spot for each incident so far.
data Plan { spots: List<Spot>, end: Spot, worth: Int }

// After each incident, this keeps the best plan that ends at each spot that can be reached in time.
fn best_spots(incidents: [Incident], start: Spot, guide_run: Route) -> List<Spot> {
  claim result.size == incidents.size and can_be_run(result, incidents, start)
  claim if can_be_weighed(incidents) {
    every rival: Route {
      if rival.stances[0].spot == start {
        visible_on(rival, incidents) <= shown_by(result, incidents)
      }
    }
  }

  var plans: List<Plan> = [Plan { spots: [], end: start, worth: 0 }], tick = 0
  for done, incident in incidents {
    invariant tick == tick_before(done, incidents)
    invariant every plan in plans { is_sound(plan, done, incidents, start) }
    invariant if can_be_weighed(incidents) {
      every rival: Route {
        if rival.stances[0].spot == start { has_match_for(plans, rival, done, incidents) }
      }
    }

    longer = extended(plans, incident, incident.tick - tick, guide_run)
    prove every rival: Route {
      if can_be_weighed(incidents) and rival.stances[0].spot == start {
        has_match_for(longer, rival, done + 1, incidents)
      }
    } by {
      still_has_match(plans, longer, rival, done, incidents)
    }

    (plans, tick) = (longer, incident.tick)
  }

  best = plans.max_by(plan => plan.worth) else panic("standing still is always possible")
  best.spots
}

fn extended(plans: [Plan], incident: Incident, steps: Int, guide_run: Route) -> List<Plan> {
  claim all_grow_from(result, plans, incident, steps)
  claim every spot in 0..=last_spot { cover(result, spot, plans, incident, steps) }

  is_clear = clear_spots(incident)
  var longer = List<Plan>()
  for spot in 0..last_spot + 1 {
    before = best_way_to(spot, plans, steps) else continue
    worth = worth_on_reaching(spot, before, steps)
      + worth_of_spot(spot, incident, is_clear)
      - cost_of_a_tick_away * ticks_away(spot, incident.tick, guide_run)
    longer.push(Plan { spots: before.spots + [spot], end: spot, worth })
  }

  longer
}

fn best_way_to(spot: Spot, plans: [Plan], steps: Int) -> Plan? {
  claim if result is some(way) { plans.has(way) and (way.end - spot).abs() <= steps }
  claim every plan in plans {
    if (plan.end - spot).abs() <= steps {
      result is some(way)
        and worth_on_reaching(spot, way, steps) >= worth_on_reaching(spot, plan, steps)
    }
  }

  var best: Int? = none, most = 0
  for index, plan in plans {
    invariant if best is some(way) { most == worth_on_reaching(spot, plans[way], steps) }

    if (plan.end - spot).abs() > steps { continue }
    worth = worth_on_reaching(spot, plan, steps)
    if best is none or worth > most { (best, most) = (index, worth) }
  }

  plans[try best]
}

// A long run cuts into the standing before the next incident, and after the last if there was one.
fn worth_on_reaching(spot: Spot, plan: Plan, steps: Int) -> Int {
  standing = if plan.spots.is_empty() { set_ticks } else { 2 * set_ticks }
  plan.worth - cost_of_a_tick_unset * max((plan.end - spot).abs() + standing - steps, 0)
}

fn worth_of_spot(spot: Spot, incident: Incident, is_clear: [Bool]) -> Int {
  claim (result - worth_of_seeing * Int(is_clear[spot])).abs() <= most_for_comfort

  remoteness = distance(place_of(spot), incident.place) / centimetres_to_lose_a_point
  if not is_clear[spot] { return -remoteness }
  nearby =
    is_clear[max(spot - enough_spare_spots, 0)..min(spot + enough_spare_spots, last_spot) + 1]

  // A sliver has no spot with a clear one on each side.
  has_elbow_room = is_clear[max(spot - 1, 0)] and is_clear[min(spot + 1, last_spot)]
  worth_of_seeing
    + worth_of_open_player * open_players(spot, incident)
    + worth_of_elbow_room * Int(has_elbow_room)
    + worth_of_spare_spot * nearby.count(it => it)
    - remoteness
}

// For how long a route can't be keeping up, if it has to be set at this spot when the tick is due.
fn ticks_away(spot: Spot, due: Size, guide_run: Route) -> Int {
  claim 0 <= result <= 2 * longest_trip

  var ticks = 0
  for tick in max(due - longest_trip, 0)..min(due + longest_trip, guide_run.stances.size) {
    steps = max((tick - due).abs() - set_ticks, 0)
    if (guide_run.at(tick).spot - spot).abs() > leeway + steps { ticks += 1 }
  }

  ticks
}

// How many of the incident's two players have nobody in front of them.
fn open_players(spot: Spot, incident: Incident) -> Int {
  [incident.offender, incident.offender.opponent()].count(player => {
    own = incident.bodies[player.index()]
    sight.nearest_blocker(place_of(spot), own, incident.bodies.filter(body => body != own)) is none
  })
}
