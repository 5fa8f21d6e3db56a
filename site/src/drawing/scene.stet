// One instant of a play, as one umpire had it. The map and the umpire's view both draw a Scene.
import ../rules/ball { Ball, ball_at, place_at }
import ../rules/heading { turn_between }
import ../rules/play { Incident, Play }
import ../rules/players { Player, everyone }
import ../rules/route { Route }
import ../rules/sight
import ../rules/vector { Vector }
import ./pose { Pose }

const incident_ticks = 12

pub data Viewpoint { place: Vector, heading: F64 }
pub data Figure { key player: Player, place: Vector, pose: Pose, is_hidden: Bool }
pub data Flash { place: Vector, radius: F64 }

pub data Scene {
  umpire: Viewpoint,
  figures: List<Figure>,
  ball: Ball,
  is_ball_hidden: Bool,
  flash: Flash?,
}

// `time` is in ticks, and may fall between two.
pub fn Scene.new(attack: Play, run: Route, time: F64) -> Scene {
  tick = time.floor().to_int_clamped(0, attack.last_tick())
  (stance, bodies) = (run.at(tick), attack.frames[tick])
  in_play = ball_at(attack, time)
  witnessed = incident_in_sight(attack, run, tick)
  figures = everyone.map(player => {
    own = bodies[player.index()]

    // The trainee is marked on a visible incident, so its players don't fade even if half covered.
    is_witnessed = witnessed is some(incident) and incident.offender.pair == player.pair
    is_hidden =
      not is_witnessed and sight.look(stance, own, bodies.filter(body => body != own)) != :clear
    place = place_at(attack, player, time)
    Figure { player, place, pose: Pose(attack, player, in_play, time), is_hidden }
  })

  Scene {
    umpire: viewpoint(run, tick, time - F64(tick)),
    figures,
    ball: in_play,
    is_ball_hidden: sight.look(stance, in_play.place.rounded(), []) != :clear,
    flash: flash_for(witnessed, attack.drill.level.flash),
  }
}

fn viewpoint(run: Route, tick: Size, share: F64) -> Viewpoint {
  (from, to) = (run.at(tick), run.at(tick + 1))
  Viewpoint {
    place: Vector.at(from.place()).mixed(Vector.at(to.place()), share),
    heading: F64(from.heading) + F64(turn_between(from.heading, to.heading)) * share,
  }
}

// An incident that has just happened, if it was visible by the same rule that the debrief uses.
fn incident_in_sight(attack: Play, run: Route, tick: Size) -> Incident? {
  incident = try attack.incidents.first_where(it => 0 <= tick - it.tick < incident_ticks)
  if incident.sight_from(run.at(incident.tick)) == :clear { incident } else { none }
}

fn flash_for(witnessed: Incident?, radius: F64) -> Flash? {
  incident = try witnessed
  if radius == 0.0 { none } else { Flash { place: Vector.at(incident.place), radius } }
}
