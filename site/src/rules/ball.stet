// Where the players and the ball are at any time, which is in ticks and may fall between two.
import ./court
import ./play { Play }
import ./players { Player, attacker }
import ./script { flight_ticks }
import ./vector { Vector }

pub const ring_height = 305.0
pub const ring = Vector.at(court.goal_post) - Vector { x: 34.0 }
pub const ball_radius = 12.0
const passing_height = 135.0
const shooting_height = 205.0

pub data Ball { place: Vector, height: F64 }

pub fn place_at(attack: Play, player: Player, time: F64) -> Vector {
  tick = time.floor().to_int_clamped(0, attack.last_tick())
  next = min(tick + 1, attack.last_tick())
  from = Vector.at(attack.frames[tick][player.index()])
  from.mixed(Vector.at(attack.frames[next][player.index()]), (time - F64(tick)).clamp(0.0, 1.0))
}

pub fn ball_at(attack: Play, time: F64) -> Ball {
  level = attack.drill.level
  beat = (time / F64(level.beat_ticks)).floor().to_int_clamped(0, level.beats - 1)
  thrown = F64((beat + 1) * level.beat_ticks - flight_ticks)
  if time <= thrown { return held(attack, beat) }

  share = (time - thrown) / F64(flight_ticks)
  if beat < level.beats - 1 {
    return in_flight(held(attack, beat), held(attack, beat + 1), share, 55.0)
  }

  if share <= 1.0 {
    return in_flight(held(attack, beat), Ball { place: ring, height: ring_height }, share, 130.0)
  }

  fallen = 120.0 * (share - 1.0) * share
  Ball { place: ring, height: max(ring_height - fallen, ball_radius) }
}

// The holder has the ball out in front of her, toward where it will go next.
fn held(attack: Play, number: Int) -> Ball {
  beat = attack.plan.beats[number]
  caught = F64((number + 1) * attack.drill.level.beat_ticks)
  holder = place_at(attack, attacker(beat.holder), caught)
  match beat.receiver {
    some(pair) => Ball {
      place: holder + (place_at(attack, attacker(pair), caught) - holder).resized(28.0),
      height: passing_height,
    }
    none => Ball { place: holder + (ring - holder).resized(10.0), height: shooting_height }
  }
}

fn in_flight(from: Ball, to: Ball, share: F64, loft: F64) -> Ball {
  Ball {
    place: from.place.mixed(to.place, share),
    height: from.height + (to.height - from.height) * share + 4.0 * loft * share * (1.0 - share),
  }
}
