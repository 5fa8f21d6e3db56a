// How each player holds herself. This is how a trainee tells a foul from a fair challenge.
import ../rules/ball { Ball, place_at }
import ../rules/play { Play }
import ../rules/players { Player }
import ../rules/script { Challenge }
import ../rules/vector { Vector }

// A challenge starts sharply, so that there's little doubt about when it happened.
const wind_up_ticks = 2.0
const held_ticks = 10.0
const recovery_ticks = 6.0

// From closer than this, in centimetres, the move would be a foul. So a fair one may be cut short.
const closest_fair_gap = 90.0
const least_held_ticks = 6.0

// A point of the body, by how far it is from where the player stands and how high, in centimetres.
pub data Joint { offset: Vector = Vector {}, height: F64 }

pub data Pose { facing: Vector, lean: Vector, hands: List<Joint>, feet: List<Joint> }

// There's a hand and a foot on each side.
pub const sides = [-1.0, 1.0]

pub fn Pose.new(attack: Play, player: Player, in_play: Ball, time: F64) -> Pose {
  place = place_at(attack, player, time)
  velocity = place_at(attack, player, time + 1.0) - place
  to_ball = in_play.place - place
  var pose = running(to_ball.resized(1.0), velocity, time * 0.8 + F64(player.index()))

  if player.team == :gold and to_ball.length() < 60.0 and 100.0 < in_play.height < 225.0 {
    pose.reach_for(Joint { offset: to_ball, height: in_play.height }, 10.0, 1.0)
  }

  for challenge in attack.plan.challenges {
    if challenge.by.pair != player.pair { continue }
    toward = (place_at(attack, player.opponent(), time) - place).resized(1.0)
    pose.act(attack, challenge, player, toward, time - F64(challenge.tick))
  }

  pose
}

fn running(facing: Vector, velocity: Vector, phase: F64) -> Pose {
  right = facing.turned_right()
  stride = velocity * (phase.sin() * 1.7)
  lift = velocity.length() * phase.cos() * 0.9
  Pose {
    facing,
    lean: velocity * 0.4,
    hands: sides.map(side => Joint {
      offset: right * (side * 22.0) + facing * 10.0 - stride * (side * 0.5),
      height: 92.0 + velocity.length(),
    }),
    feet: sides.map(side => Joint {
      offset: (right * 15.0 + facing * 9.0 + stride) * side,
      height: 4.0 + max(lift * side, 0.0),
    }),
  }
}

// `since` is the time since the challenge's own tick.
fn Pose.act(
  edit self,
  attack: Play,
  challenge: Challenge,
  player: Player,
  toward: Vector,
  since: F64,
) {
  if player == challenge.by {
    effort = min(effort_at(since), most_effort_at(attack, challenge, since))
    (reach, height) = match challenge.foul {
      :contact => (68.0, 130.0)
      :obstruction => (52.0, 200.0)
    }

    @facing = @facing.mixed(toward, effort)
    @lean = @lean.mixed(toward * 14.0, effort)
    @reach_for(Joint { offset: toward * reach, height }, 16.0, effort)
  } else if not challenge.is_fair {
    // She only reels once she's been fouled.
    effort = effort_at(since - wind_up_ticks)
    @lean = @lean.mixed(toward * (if challenge.foul == :contact { -34.0 } else { -16.0 }), effort)
  }
}

// This goes from 0 to 1 and back, and first reaches 1 at the challenge's tick.
fn effort_at(since: F64) -> F64 {
  min(1.0 + since / wind_up_ticks, 1.0 - (since - held_ticks) / recovery_ticks).clamp(0.0, 1.0)
}

// A fair challenger lowers her arms in the time that she has before the two come too close.
fn most_effort_at(attack: Play, challenge: Challenge, since: F64) -> F64 {
  if not challenge.is_fair { return 1.0 }
  too_close = first_tick_too_close(attack, challenge) else return 1.0

  // The players are drawn between ticks, so they may be too close at any time after the one before.
  down = too_close - 1.0
  ((down - since) / max(down - least_held_ticks, 1.0)).clamp(0.0, 1.0)
}

// This counts from the challenge's own tick, and looks only as far as the move would last.
fn first_tick_too_close(attack: Play, challenge: Challenge) -> F64? {
  var since = -wind_up_ticks
  while since <= held_ticks + recovery_ticks {
    time = F64(challenge.tick) + since
    gap = place_at(attack, challenge.by.opponent(), time) - place_at(attack, challenge.by, time)
    if gap.length() < closest_fair_gap { return since }
    since += 1.0
  }

  none
}

fn Pose.reach_for(edit self, target: Joint, spread: F64, share: F64) {
  right = @facing.turned_right()
  for index, side in sides {
    edit hand = @hands[index]
    hand.offset = hand.offset.mixed(target.offset + right * (side * spread), share)
    hand.height += (target.height + side * 5.0 - hand.height) * share
  }
}
