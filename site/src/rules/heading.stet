// Which way the umpire faces.
import ./court { Point }

// Whole degrees, clockwise as seen from above. 0 faces the way that the attack runs, and 270 faces
// across the court from the umpire's sideline.
pub type Heading = Int where 0 <= it < 360

// A heading as an arrow that's 10,000 long.
type Component = Int where -10_000 <= it <= 10_000
pub data Direction { x: Component, y: Component }

pub fn direction_of(heading: Heading) -> Direction {
  angle = F64(heading).to_radians()
  Direction { x: component(angle.cos()), y: component(angle.sin()) }
}

fn component(share: F64) -> Component { (share * 10_000.0).round().to_int_clamped(-10_000, 10_000) }

pub fn heading_to(from: Point, to: Point) -> Heading {
  degrees = F64(to.y - from.y).atan2(F64(to.x - from.x)).to_degrees()
  degrees.round().to_int_clamped(-180, 180).floor_mod(360)
}

// The shorter turn from one heading to another, which is positive if it's to the right.
pub fn turn_between(from: Heading, to: Heading) -> Int {
  claim -180 <= result < 180
  claim (from + result).floor_mod(360) == to

  (to - from + 180).floor_mod(360) - 180
}

expect direction_of(270) == Direction { x: 0, y: -10_000 }
expect heading_to(Point { x: 100, y: 100 }, Point { x: 200, y: 0 }) == 315
expect turn_between(350, 10) == 20
expect turn_between(10, 350) == -20
