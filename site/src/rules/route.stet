// Where an umpire stood and faced, tick by tick. The trainee's run and the suggested one are both
// a Route, so the same limits hold for both.
import ./court { Point, Spot, distance_squared, halfway_spot, place_of }
import ./heading { Heading, turn_between }

pub const ticks_per_second = 20
pub const running_speed = 400  // Centimetres a second.
pub const turning_speed = 180  // Degrees a second.

const longest_step = running_speed / ticks_per_second
pub const widest_turn = turning_speed / ticks_per_second

pub data Stance { spot: Spot, heading: Heading }

// The trainee, the guide and the suggested route all start level with the centre circle, facing
// across the court.
pub const starting_stance = Stance { spot: halfway_spot, heading: 270 }

pub fn Stance.place(self) -> Point { place_of(@spot) }

spec fn is_within_one_tick(from: Stance, to: Stance) -> Bool {
  distance_squared(from.place(), to.place()) <= longest_step * longest_step
    and turn_between(from.heading, to.heading).abs() <= widest_turn
}

pub type Route { pub readonly stances: List<Stance> }
  claim @stances.size > 0
  claim every stance in @stances { not stance.place().is_on_court() }
  claim every tick in 1..@stances.size { is_within_one_tick(@stances[tick - 1], @stances[tick]) }

// The same rules in plain centimetres and degrees, so that a slip in a limit or in a helper shows.
pub proof fn keeps_to_the_limits(run: Route, tick: Size) {
  require tick > 0

  spec (before, after) = (run.at(tick - 1), run.at(tick))
  spec (from, to) = (before.place(), after.place())

  // Both ends of a step are a metre outside the same line, so the step can't cut the corner.
  claim from.y == to.y == 1525 + 100 or from.x == to.x == 3050 + 100
  claim (to.x - from.x).abs() + (to.y - from.y).abs() <= 20
  claim not (9 < (after.heading - before.heading).abs() < 360 - 9)
}

pub fn Route.new(start: Stance) -> Route {
  claim result.stances == [start]

  Route { stances: [start] }
}

pub fn Route.last_tick(self) -> Size { @stances.size - 1 }

pub fn Route.latest(self) -> Stance { @stances[@last_tick()] }

// Once a route has ended, the umpire stays where it left them.
pub fn Route.at(self, tick: Size) -> Stance {
  claim result == (@stances.get(tick) else @stances[@stances.size - 1])

  @stances[min(tick, @last_tick())]
}

// Adds one tick of running and turning toward `goal`.
pub fn Route.step_toward(edit self, goal: Stance) {
  claim @stances == old @stances + [(old @latest()).toward(goal)]

  @stances.push(@latest().toward(goal))
}

pub fn Stance.toward(self, goal: Stance) -> Stance {
  claim is_within_one_tick(self, result)
  claim (goal.spot - result.spot).abs() == max((goal.spot - @spot).abs() - 1, 0)
  claim turn_between(result.heading, goal.heading).abs()
    == max(turn_between(@heading, goal.heading).abs() - widest_turn, 0)

  turn = turn_between(@heading, goal.heading).clamp(-widest_turn, widest_turn)
  Stance { spot: @spot + (goal.spot - @spot).sign(), heading: (@heading + turn).floor_mod(360) }
}
