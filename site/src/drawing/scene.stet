// One instant of a play, as one umpire had it. The map and the umpire's view both draw a Scene.
import ../rules/ball { Ball, ball_at, place_at }
import ../rules/court { Point }
import ../rules/heading { turn_between }
import ../rules/play { Incident, Play }
import ../rules/players { Player, everyone }
import ../rules/route { Route, Stance }
import ../rules/sight
import ../rules/vector { Vector }
import ./pose { Pose }

const incident_ticks = 12

pub data Viewpoint { place: Vector, heading: F64 }
pub data Figure { key player: Player, place: Vector, pose: Pose, is_hidden: Bool }
pub data Flash { place: Vector, radius: F64 }

pub data Scene {
  umpire: Viewpoint,
  figures: List<Figure>,
  ball: Ball,
  is_ball_hidden: Bool,
  flash: Flash?,
}

// `time` is in ticks, and may fall between two.
pub fn Scene.new(attack: Play, run: Route, time: F64) -> Scene {
  // A player fades exactly when she's out of sight at this tick, and isn't in a visible incident.
  spec now = time.floor().to_int_clamped(0, attack.last_tick())
  claim result.figures.map(figure => figure.player) == everyone
  claim every figure in result.figures {
    figure.is_hidden
      == not (is_in_sight(figure.player, run.at(now), attack.frames[now])
        or is_being_judged(figure.player, attack, run, now))
  }

  // A flash is on an incident that the umpire could see, and so never gives another away.
  claim if result.flash is some(flash) {
    any incident in attack.incidents {
      is_recent(incident, now)
        and incident.is_visible_from(run.at(incident.tick))
        and identical(flash.place, Vector.at(incident.place))
    }
  }

  tick = time.floor().to_int_clamped(0, attack.last_tick())
  (stance, bodies) = (run.at(tick), attack.frames[tick])
  in_play = ball_at(attack, time)
  witnessed = incident_in_sight(attack, run, tick)
  figures = everyone.map(player => {
    // The trainee is marked on a visible incident, so its players don't fade even if half covered.
    is_witnessed = witnessed is some(incident) and incident.offender.pair == player.pair
    is_hidden = not is_witnessed and not can_see(player, stance, bodies)
    place = place_at(attack, player, time)
    Figure { player, place, pose: Pose(attack, player, in_play, time), is_hidden }
  })

  Scene {
    umpire: viewpoint(run, tick, time - F64(tick)),
    figures,
    ball: in_play,
    is_ball_hidden: sight.look(stance, in_play.place.rounded(), []) != :clear,
    flash: flash_for(witnessed, attack.drill.level.flash),
  }
}

spec fn is_in_sight(player: Player, stance: Stance, bodies: [Point]) -> Bool {
  own = bodies.get(player.index()) else return false
  sight.is_ahead(stance, own)
    and every body in bodies { body == own or not sight.hides(body, stance.place(), own) }
}

spec fn is_recent(incident: Incident, tick: Size) -> Bool {
  incident.tick <= tick < incident.tick + 12
}

spec fn is_being_judged(player: Player, attack: Play, run: Route, tick: Size) -> Bool {
  attack.incidents.first_where(it => is_recent(it, tick)) is some(incident)
    and incident.offender.pair == player.pair
    and incident.is_visible_from(run.at(incident.tick))
}

fn can_see(player: Player, stance: Stance, bodies: [Point]) -> Bool {
  claim result == is_in_sight(player, stance, bodies)

  own = bodies[player.index()]
  sight.look(stance, own, bodies.filter(body => body != own)) == :clear
}

fn viewpoint(run: Route, tick: Size, share: F64) -> Viewpoint {
  (from, to) = (run.at(tick), run.at(tick + 1))
  Viewpoint {
    place: Vector.at(from.place()).mixed(Vector.at(to.place()), share),
    heading: F64(from.heading) + F64(turn_between(from.heading, to.heading)) * share,
  }
}

// An incident that has just happened, if it was visible by the same rule that the debrief uses.
fn incident_in_sight(attack: Play, run: Route, tick: Size) -> Incident? {
  claim every player: Player {
    is_being_judged(player, attack, run, tick)
      == (result is some(seen) and seen.offender.pair == player.pair)
  }

  incident = try attack.incidents.first_where(it => 0 <= tick - it.tick < incident_ticks)
  if incident.sight_from(run.at(incident.tick)) == :clear { incident } else { none }
}

fn flash_for(witnessed: Incident?, radius: F64) -> Flash? {
  incident = try witnessed
  if radius == 0.0 { none } else { Flash { place: Vector.at(incident.place), radius } }
}
