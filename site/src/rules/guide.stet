// The guide is a marker that keeps level with play. Unlike the suggested route it has no hindsight,
// so it shows a habit that a trainee can take to a match.
import ./ball { ball_at }
import ./court { Point, Spot, corner_spot, distance_squared, place_of, spot_spacing }
import ./heading { heading_to }
import ./play { Play }
import ./route { Route, Stance, starting_stance }

const goal_line_spot = corner_spot + 200 / spot_spacing

pub fn route_for(attack: Play) -> Route {
  claim follows_the_ball(result, attack) and result.stances.size == attack.frames.size

  var run = Route(starting_stance)
  for tick in 0..attack.last_tick() {
    run.step_toward(goal(run.latest(), ball_at(attack, F64(tick)).place.rounded()))
  }

  run
}

fn goal(from: Stance, ball: Point) -> Stance {
  Stance { spot: target(ball), heading: heading_to(from.place(), ball) }
}

fn target(ball: Point) -> Spot {
  claim if ball.x <= 3050 and distance_squared(ball, Point { x: 3050, y: 762 }) <= 490 * 490 {
    place_of(result) == Point { x: 3150, y: 1625 - 200 }
  } else {
    // No place on the sideline is more nearly level, and none as near is closer to the goal.
    place_of(result).y == 1625 and every other in 0..=corner_spot {
      (ours, theirs) = ((place_of(result).x - ball.x).abs(), (place_of(other).x - ball.x).abs())
      ours < theirs or (ours == theirs and other <= result)
    }
  }

  if ball.is_in_goal_circle() { return goal_line_spot }
  (ball.x - place_of(0).x + spot_spacing / 2).floor_div(spot_spacing).clamp(0, corner_spot)
}

spec fn ball_place(attack: Play, tick: Int) -> Point { ball_at(attack, F64(tick)).place.rounded() }

// Each step goes by where the ball was as that step began.
spec fn follows_the_ball(run: Route, attack: Play) -> Bool {
  run.stances[0] == starting_stance and every tick in 1..run.stances.size {
    (from, ball) = (run.stances[tick - 1], ball_place(attack, tick - 1))
    run.stances[tick]
      == from.toward(Stance { spot: target(ball), heading: heading_to(from.place(), ball) })
  }
}

// In two plays whose ball has been in the same places so far, the guide stands and faces alike.
pub proof fn has_no_hindsight(one: Play, in_one: Route, other: Play, in_other: Route, now: Size) {
  require follows_the_ball(in_one, one) and follows_the_ball(in_other, other)
  require now < in_one.stances.size and now < in_other.stances.size
  require every tick in 0..now { ball_place(one, tick) == ball_place(other, tick) }
  claim in_one.at(now) == in_other.at(now)

  if now > 0 { has_no_hindsight(one, in_one, other, in_other, now - 1) }
}
