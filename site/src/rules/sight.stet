// What an umpire can see from where they stand. Seen from above, each player is a disc.
import ./court { Point, distance_squared }
import ./heading { Direction, direction_of }
import ./route { Stance }

part sight_lemmas

pub const body_radius = 25
pub const half_field_of_view = 45  // Degrees to each side.

// The claims below would still hold of wider players. And the drawings and the advice read the
// angle from here, while `is_in_view` has 45 degrees built in.
claim 2 * body_radius == 50 and half_field_of_view == 45

// `by` is the index of the nearest body that's in the way.
pub type Sight = clear | facing_away | blocked(by: Size)

pub spec fn is_ahead(stance: Stance, target: Point) -> Bool {
  is_in_view(stance.place(), direction_of(stance.heading), target)
}

pub spec fn hides(body: Point, eye: Point, target: Point) -> Bool {
  is_in_the_way(eye, target, body)
}

pub spec fn is_unblocked(eye: Point, target: Point, bodies: [Point]) -> Bool {
  every body in bodies { not hides(body, eye, target) }
}

// The brief's rule: within the field of view, and unblocked.
pub spec fn is_visible(stance: Stance, target: Point, bodies: [Point]) -> Bool {
  is_ahead(stance, target) and is_unblocked(stance.place(), target, bodies)
}

// Every body can block the view, even those of the two players in an incident. That's why an
// umpire has to look through the gap between them.
pub fn look(stance: Stance, target: Point, bodies: [Point]) -> Sight {
  claim (result == :clear) == is_visible(stance, target, bodies)
  claim (result == :facing_away) == not is_ahead(stance, target)
  claim if result is :blocked(by) {
    by < bodies.size and is_in_the_way(stance.place(), target, bodies[by])
  }

  if not is_in_view(stance.place(), direction_of(stance.heading), target) { return :facing_away }
  if nearest_blocker(stance.place(), target, bodies) is some(by) { :blocked(by) } else { :clear }
}

pub fn nearest_blocker(eye: Point, target: Point, bodies: [Point]) -> Size? {
  claim (result is none) == every body in bodies { not is_in_the_way(eye, target, body) }
  claim if result is some(by) { by < bodies.size and is_in_the_way(eye, target, bodies[by]) }

  var nearest: Size? = none
  for index, body in bodies {
    if not is_in_the_way(eye, target, body) { continue }
    if nearest is some(other)
        and distance_squared(eye, bodies[other]) <= distance_squared(eye, body) {
      continue
    }

    nearest = index
  }

  nearest
}

// A target is within 45 degrees of straight ahead if it's at least as far ahead as to the side.
fn is_in_view(eye: Point, facing: Direction, target: Point) -> Bool {
  // The claim says it another way: the cosine of the angle is at least the square root of a half.
  spec dot = facing.x * (target.x - eye.x) + facing.y * (target.y - eye.y)
  spec lengths = (facing.x * facing.x + facing.y * facing.y) * distance_squared(eye, target)
  claim result == (dot >= 0 and 2 * dot * dot >= lengths)

  (x, y) = (target.x - eye.x, target.y - eye.y)
  proof compare_by_cosine(facing.x * x + facing.y * y, facing.x * y - facing.y * x, lengths)
  facing.x * x + facing.y * y >= (facing.x * y - facing.y * x).abs()
}

// Whether the straight line from the eye to the target passes through the body. A line that only
// grazes its edge gets by.
fn is_in_the_way(eye: Point, target: Point, body: Point) -> Bool {
  (line_x, line_y) = (target.x - eye.x, target.y - eye.y)
  (body_x, body_y) = (body.x - eye.x, body.y - eye.y)
  along = line_x * body_x + line_y * body_y
  across = line_x * body_y - line_y * body_x
  whole = distance_squared(eye, target)

  if along <= 0 {
    return distance_squared(eye, body) < body_radius * body_radius
  }

  if along >= whole {
    return distance_squared(target, body) < body_radius * body_radius
  }

  across * across < body_radius * body_radius * whole
}

// Whether the point that's `part / whole` of the way from the eye to the target is inside the body.
spec fn is_inside(eye: Point, target: Point, body: Point, part: Int, whole: Int) -> Bool {
  x = whole * (body.x - eye.x) - part * (target.x - eye.x)
  y = whole * (body.y - eye.y) - part * (target.y - eye.y)
  x * x + y * y < body_radius * body_radius * whole * whole
}

// Nobody is blamed for missing what they could only have seen through a player.
pub proof fn nobody_sees_through_a_body(
  eye: Point,
  target: Point,
  body: Point,
  part: Int,
  whole: Int,
) {
  require 0 <= part <= whole and whole > 0
  require is_inside(eye, target, body, part, whole)
  claim is_in_the_way(eye, target, body)

  along = (target.x - eye.x) * (body.x - eye.x) + (target.y - eye.y) * (body.y - eye.y)
  (line, reach) = (distance_squared(eye, target), distance_squared(eye, body))
  if along <= 0 {
    nearest_at_the_eye(line, reach, along, part, whole)
  } else if along >= line {
    nearest_at_the_target(line, reach, along, part, whole)
  } else {
    nearest_in_between(line, reach, along, part, whole)
  }
}

// Nobody is told that they were blocked by a player whom the line never touches.
pub proof fn a_blocker_is_on_the_line(eye: Point, target: Point, body: Point) {
  require is_in_the_way(eye, target, body)

  spec along = (target.x - eye.x) * (body.x - eye.x) + (target.y - eye.y) * (body.y - eye.y)
  spec whole = distance_squared(eye, target)
  claim is_inside(eye, target, body, 0, 1)
    or is_inside(eye, target, body, 1, 1)
    or (0 < along < whole and is_inside(eye, target, body, along, whole))

  if 0 < along < whole {
    foot_is_inside(target.x - eye.x, target.y - eye.y, body.x - eye.x, body.y - eye.y)
  }
}
