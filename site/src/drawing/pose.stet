// How each player holds herself. This is how a trainee tells a foul from a fair challenge.
import ../rules/ball { Ball, place_at }
import ../rules/play { Play }
import ../rules/players { Player }
import ../rules/script { Foul }
import ../rules/vector { Vector }
import ./effort { challenger_effort, fouled_effort }

// A point of the body, by how far it is from where the player stands and how high, in centimetres.
pub data Joint { offset: Vector = Vector {}, height: F64 }

pub data Pose { facing: Vector, lean: Vector, hands: List<Joint>, feet: List<Joint> }

// There's a hand and a foot on each side.
pub const sides = [-1.0, 1.0]

pub fn Pose.new(attack: Play, player: Player, in_play: Ball, time: F64) -> Pose {
  place = place_at(attack, player, time)
  velocity = place_at(attack, player, time + 1.0) - place
  to_ball = in_play.place - place
  var pose = running(to_ball.resized(1.0), velocity, time * 0.8 + F64(player.index()))

  if player.team == :gold and to_ball.length() < 60.0 and 100.0 < in_play.height < 225.0 {
    pose.reach_for(Joint { offset: to_ball, height: in_play.height }, 10.0, 1.0)
  }

  for challenge in attack.plan.challenges {
    if challenge.by.pair != player.pair { continue }
    toward = (place_at(attack, player.opponent(), time) - place).resized(1.0)
    since = time - F64(challenge.tick)
    if player == challenge.by {
      pose.lunge(challenge.foul, toward, challenger_effort(attack, challenge, since))
    } else if not challenge.is_fair {
      pose.reel(challenge.foul, toward, fouled_effort(since))
    }
  }

  pose
}

fn running(facing: Vector, velocity: Vector, phase: F64) -> Pose {
  right = facing.turned_right()
  stride = velocity * (phase.sin() * 1.7)
  lift = velocity.length() * phase.cos() * 0.9
  Pose {
    facing,
    lean: velocity * 0.4,
    hands: sides.map(side => Joint {
      offset: right * (side * 22.0) + facing * 10.0 - stride * (side * 0.5),
      height: 92.0 + velocity.length(),
    }),
    feet: sides.map(side => Joint {
      offset: (right * 15.0 + facing * 9.0 + stride) * side,
      height: 4.0 + max(lift * side, 0.0),
    }),
  }
}

// A fair challenge is the same move as its foul.
fn Pose.lunge(edit self, foul: Foul, toward: Vector, effort: F64) {
  (reach, height) = match foul {
    :contact => (68.0, 130.0)
    :obstruction => (52.0, 200.0)
  }

  @facing = @facing.mixed(toward, effort)
  @lean = @lean.mixed(toward * 14.0, effort)
  @reach_for(Joint { offset: toward * reach, height }, 16.0, effort)
}

fn Pose.reel(edit self, foul: Foul, toward: Vector, effort: F64) {
  @lean = @lean.mixed(toward * (if foul == :contact { -34.0 } else { -16.0 }), effort)
}

fn Pose.reach_for(edit self, target: Joint, spread: F64, share: F64) {
  right = @facing.turned_right()
  for index, side in sides {
    edit hand = @hands[index]
    hand.offset = hand.offset.mixed(target.offset + right * (side * spread), share)
    hand.height += (target.height + side * 5.0 - hand.height) * share
  }
}
