// A whole attack, worked out before the trainee sees any of it.
import ./court { Point, distance }
import ./drill { Drill }
import ./heading { direction_of }
import ./movement
import ./planner
import ./players { Player }
import ./route { Route, Stance, starting_stance }
import ./script { Challenge, Foul, Script }
import ./sight { Sight }

// `place` is the middle of the gap between the two players, which is what an umpire has to see.
pub data Incident { tick: Size, foul: Foul, offender: Player, place: Point, bodies: List<Point> }

pub data Play { drill: Drill, plan: Script, frames: List<List<Point>>, incidents: List<Incident> }

// Now and then a defender gets stuck in traffic, and a challenge doesn't come off as it was
// written. That draft is dropped, so that a trainee is never marked on a foul that didn't look like
// one. So is a draft in which no route sees every incident.
pub fn Play.new(drill: Drill) -> Play {
  claim result.drill == drill
  claim every incident in result.incidents { is_true_to(incident, result.frames) }

  // Nobody is marked down for what she couldn't have got to see.
  claim any run: Route {
    run.stances[0] == starting_stance
      and every incident in result.incidents { incident.is_visible_from(run.at(incident.tick)) }
  }

  var draft = 0
  loop {
    plan = script.write(drill, draft)
    frames = movement.act_out(plan, drill.level)
    if plan.challenges.all(challenge => came_off(challenge, frames[challenge.tick])) {
      fouls = plan.challenges.filter(challenge => not challenge.is_fair)
      incidents = fouls.map(challenge => incident_of(challenge, frames[challenge.tick]))
      attack = Play { drill, plan, frames, incidents }
      if planner.can_see_everything(attack, starting_stance) { return attack }
    }

    draft += 1
  }
}

// An incident has every player where she stood at its moment, and is midway between its two.
spec fn is_true_to(incident: Incident, frames: [List<Point>]) -> Bool {
  frame = frames.get(incident.tick) else return false
  offender = frame.get(incident.offender.index()) else return false
  fouled = frame.get(incident.offender.opponent().index()) else return false
  incident.bodies == frame
    and (offender.x + fouled.x - 2 * incident.place.x).abs() <= 1
    and (offender.y + fouled.y - 2 * incident.place.y).abs() <= 1
}

// The two players are the right distance apart, in this umpire's half, with nobody between them.
fn came_off(challenge: Challenge, bodies: [Point]) -> Bool {
  gap = distance(bodies[challenge.by.index()], bodies[challenge.by.opponent().index()])
  place = incident_of(challenge, bodies).place
  (gap - challenge.gap()).abs() <= 4
    and place.x >= court.centre.x
    and bodies.count(body => distance(body, place) <= 75) == 2
}

fn incident_of(challenge: Challenge, bodies: [Point]) -> Incident {
  (a, b) = (bodies[challenge.by.index()], bodies[challenge.by.opponent().index()])
  place = Point { x: (a.x + b.x) / 2, y: (a.y + b.y) / 2 }
  Incident { tick: challenge.tick, foul: challenge.foul, offender: challenge.by, place, bodies }
}

pub fn Play.last_tick(self) -> Size { @frames.size - 1 }

// This is the one test of whether an incident was visible, for the trainee and the suggestion
// alike.
pub fn Incident.sight_from(self, stance: Stance) -> Sight {
  claim (result == :clear) == @is_visible_from(stance)
  claim (result == :facing_away) == not sight.is_ahead(stance, @place)
  claim if result is :blocked(by) {
    by < @bodies.size and sight.hides(@bodies[by], stance.place(), @place)
  }

  // Nobody is marked on what happened behind her back.
  spec eye = court.place_of(stance.spot)
  spec facing = direction_of(stance.heading)
  claim if facing.x * (@place.x - eye.x) + facing.y * (@place.y - eye.y) < 0 { result != :clear }

  sight.look(stance, @place, @bodies)
}

pub spec fn Incident.is_visible_from(self, stance: Stance) -> Bool {
  sight.is_visible(stance, @place, @bodies)
}
