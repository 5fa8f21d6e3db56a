// The court, and the track beside it that the umpire runs along.
//
// Lengths are whole centimetres, so that the rules about them are exact. The attack runs toward a
// larger x, and y grows from the far sideline toward the umpire's.

pub const length = 3050
pub const width = 1525
pub const centre_third_start = 1017
pub const goal_third_start = 2033
pub const goal_circle_radius = 490
pub const centre_circle_radius = 45

// The range takes in the court and the ground around it.
pub type Coordinate = Int where -1000 <= it <= 4000
pub data Point { x: Coordinate, y: Coordinate }

pub const centre = Point { x: length / 2, y: width / 2 }
pub const goal_post = Point { x: length, y: width / 2 }

// The lines are part of the court.
pub fn Point.is_on_court(self) -> Bool { 0 <= @x <= length and 0 <= @y <= width }

pub fn Point.is_in_goal_circle(self) -> Bool {
  @is_on_court() and distance_squared(self, goal_post) <= goal_circle_radius * goal_circle_radius
}

pub fn distance_squared(a: Point, b: Point) -> Int {
  (a.x - b.x) * (a.x - b.x) + (a.y - b.y) * (a.y - b.y)
}

pub fn distance(a: Point, b: Point) -> Int { distance_squared(a, b).isqrt() }

// The track is a row of spots, a metre outside the lines. It begins a little short of halfway,
// follows the sideline to the corner, and follows the goal line as far as the post.
pub const spot_spacing = 20
pub const halfway_spot = 9
pub const corner_spot = 90
pub const last_spot = 130
const corner = Point { x: length + 100, y: width + 100 }

pub type Spot = Int where 0 <= it <= last_spot

pub fn place_of(spot: Spot) -> Point {
  claim not result.is_on_court()

  if spot <= corner_spot {
    Point { x: corner.x - (corner_spot - spot) * spot_spacing, y: corner.y }
  } else {
    Point { x: corner.x, y: corner.y - (spot - corner_spot) * spot_spacing }
  }
}

pub fn nearest_spot(point: Point) -> Spot {
  var nearest: Spot = 0
  for spot in 0..=last_spot {
    if distance_squared(place_of(spot), point) < distance_squared(place_of(nearest), point) {
      nearest = spot
    }
  }

  nearest
}

expect place_of(0) == Point { x: 1350, y: 1625 }
expect place_of(halfway_spot) == Point { x: 1530, y: 1625 }
expect place_of(corner_spot) == Point { x: 3150, y: 1625 }
expect place_of(last_spot) == Point { x: 3150, y: 825 }
expect nearest_spot(Point { x: 1555, y: 1700 }) == 10
expect nearest_spot(Point { x: 3200, y: 0 }) == last_spot
