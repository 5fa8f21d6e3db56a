// Acts out a script, to find where every player is at every tick.
import ./court { Point, goal_circle_radius }
import ./drill { Level }
import ./players { Pair, Player, everyone }
import ./script { Beat, Challenge, Script, closing_in_ticks, holding_ticks }
import ./vector { Vector }

// Play goes on after the shot, so that there's time to whistle for a foul on the shooter.
const closing_ticks = 50

const marking_gap = 145.0
const elbow_room = 110.0
const closest_gap = 60.0
const line_margin = 30.0

// These are in centimetres a tick. A defender is quicker, or she would lose her player.
const attacker_speed = 21.0
const defender_speed = 28.0

data Runner { place: Vector, velocity: Vector = Vector {} }

// What the script asks for at one tick.
data Cue { beat: Beat, challenge: Challenge? }

// Returns a frame for each tick, which has a point for each player.
pub fn act_out(plan: Script, level: Level) -> List<List<Point>> {
  var runners = everyone.map(player => Runner { place: starting_place(player) })
  var frames = List<List<Point>>()
  for tick in 0..=level.beats * level.beat_ticks + closing_ticks {
    frames.push(runners.map(runner => runner.place.rounded()))
    cue = Cue {
      beat: plan.beats[min(tick / level.beat_ticks, level.beats - 1)],
      challenge: plan.challenges.first_where(
        it => -closing_in_ticks <= tick - it.tick < holding_ticks
      ),
    }

    for index, player in everyone { runners[index] = advance(player, runners, cue) }
  }

  frames
}

table centre_pass_place(pair: Pair) -> Point {
  :goal_shooter => Point { x: 2750, y: 700 }
  :goal_attack  => Point { x: 2075, y: 1050 }
  :wing_attack  => Point { x: 2075, y: 380 }
  :centre       => court.centre
  :wing_defence => Point { x: 975, y: 380 }
  :goal_defence => Point { x: 975, y: 1050 }
  :goal_keeper  => Point { x: 500, y: 700 }
}

fn starting_place(player: Player) -> Vector {
  beside = if player.team == :green { marking_gap } else { 0.0 }
  Vector.at(centre_pass_place(player.pair)) + Vector { y: beside }
}

fn advance(player: Player, runners: [Runner], cue: Cue) -> Runner {
  runner = runners[player.index()]
  opponent = runners[player.opponent().index()].place
  if cue.challenge is some(challenge) and challenge.by.pair == player.pair {
    step = if player.team == :gold {
      Vector {}
    } else {
      closing_step(runner.place, opponent, challenge)
    }

    return move(player, step, runners)
  }

  // The footwork rule keeps the player with the ball where she is.
  if player.team == :gold and player.pair == cue.beat.holder {
    return Runner { place: runner.place }
  }

  lead = cue.beat.leads[Int(player.pair)]
  (target, speed) = match player.team {
    :gold => (Vector.at(lead.target), attacker_speed)
    :green => (marking_place(opponent, lead.marking_angle, player.pair), defender_speed)
  }

  wish = ((target - runner.place) * 0.3).at_most(speed) + avoidance(runner.place, runners)
  move(player, runner.velocity.mixed(wish.at_most(speed), 0.45), runners)
}

// A runner swerves as far as she must to stay out of other players, or else stops.
fn move(player: Player, step: Vector, runners: [Runner]) -> Runner {
  from = runners[player.index()].place
  for swerve in [0.0, 40.0, -40.0, 80.0, -80.0] {
    turn = Vector.facing(swerve)
    place = onside(from + step * turn.x + step.turned_right() * turn.y, player.pair)
    if has_room(player, place, runners) { return Runner { place, velocity: place - from } }
  }

  Runner { place: from }
}

fn has_room(player: Player, place: Vector, runners: [Runner]) -> Bool {
  everyone.all(
    other => other == player or (runners[other.index()].place - place).length() >= closest_gap
  )
}

fn closing_step(place: Vector, opponent: Vector, challenge: Challenge) -> Vector {
  gap = F64(challenge.gap())
  ((opponent + (place - opponent).resized(gap) - place) * 0.25).at_most(defender_speed)
}

// A defender stands on her player's goal side, between straight down the court and toward the post,
// or as near to that as she's allowed. So an umpire who keeps level with a pair tends to see the
// gap.
fn marking_place(opponent: Vector, angle: Int, pair: Pair) -> Vector {
  wanted = (Vector.at(court.goal_post) - opponent).degrees() * 0.6 + F64(angle)
  for extra in 0..360 by 10 {
    place =
      opponent + Vector.facing(wanted + F64(if angle < 0 { -extra } else { extra })) * marking_gap
    if onside(place, pair) == place { return place }
  }

  panic("every player has room beside her")
}

// A push away from anyone who's too close. It leans to one side, so that two players who meet head
// on go round each other.
fn avoidance(place: Vector, runners: [Runner]) -> Vector {
  var push = Vector {}
  for other in runners {
    away = place - other.place
    if away.length() < elbow_room { push += away.resized((elbow_room - away.length()) * 0.9) }
  }

  push + push.turned_right() * 0.3
}

// The nearest place where this pair may be.
fn onside(place: Vector, pair: Pair) -> Vector {
  inside = Vector {
    x: place.x.clamp(F64(pair.from_x) + line_margin, F64(pair.to_x) - line_margin),
    y: place.y.clamp(line_margin, F64(court.width) - line_margin),
  }

  post = Vector.at(court.goal_post)
  nearest = F64(goal_circle_radius) + line_margin
  if pair.may_enter_circle or (inside - post).length() >= nearest { return inside }
  post + (inside - post).resized(nearest)
}
