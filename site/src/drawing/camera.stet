// Turns places on the court into points of a picture, as an eye beside the court would.
import ../rules/sight { half_field_of_view }
import ../rules/vector { Vector }
import ./scene { Viewpoint }

pub const picture_width = 1000.0
pub const picture_height = 330.0
pub const horizon = 128.0
const eye_height = 178.0

// Anything less than this far ahead is left out.
const nearest_depth = 30.0

// At this focal length, the picture's edges are just those of the field of view.
const natural_focus = picture_width / 2.0 / F64(half_field_of_view).to_radians().tan()

pub data Camera { place: Vector, forward: Vector, focus: F64 }

pub fn Camera.new(umpire: Viewpoint) -> Camera {
  Camera { place: umpire.place, forward: Vector.facing(umpire.heading), focus: natural_focus }
}

// From the same place, but pointed at the target, and magnified so that a player there fills the
// picture.
pub fn Camera.close_up(umpire: Viewpoint, target: Vector) -> Camera {
  line = target - umpire.place
  Camera {
    place: umpire.place,
    forward: line.resized(1.0),
    focus: max(line.length(), natural_focus),
  }
}

pub fn Camera.depth(self, place: Vector) -> F64 { (place - @place).along(@forward) }

// How many of the picture's units a centimetre of height takes up there.
pub fn Camera.scale(self, place: Vector) -> F64 { @focus / max(@depth(place), nearest_depth) }

// Whether any of something that's `radius` wide could be in the picture.
pub fn Camera.takes_in(self, place: Vector, radius: F64) -> Bool {
  @depth(place) >= nearest_depth
    and (@aside(place).abs() - 1.5 * radius) * @scale(place) < picture_width / 2.0
}

pub fn Camera.project(self, place: Vector, height: F64 = 0.0) -> Vector {
  Vector { x: picture_width / 2.0, y: horizon }
    + Vector { x: @aside(place), y: eye_height - height } * @scale(place)
}

// An SVG transform for something that stands at `place` and is drawn in centimetres. Perspective
// widens things toward the picture's edges, and a body has to cover all that it really hides.
pub fn Camera.standing_at(self, place: Vector) -> Text {
  (foot, scale) = (@project(place), @scale(place))
  stretch = (place - @place).length() / max(@depth(place), nearest_depth)
  "translate({foot.x.to_fixed(1)} {foot.y.to_fixed(1)}) scale({(scale * stretch).to_fixed(3)} {scale.to_fixed(3)})"
}

// Cuts off the part of a polygon that's behind the eye.
pub fn Camera.clip(self, corners: [Vector]) -> List<Vector> {
  var kept = List<Vector>()
  for index, from in corners {
    to = corners[(index + 1) % corners.size]
    (here, there) = (@depth(from) - nearest_depth, @depth(to) - nearest_depth)
    if here >= 0.0 { kept.push(from) }
    if (here >= 0.0) != (there >= 0.0) { kept.push(from.mixed(to, here / (here - there))) }
  }

  kept
}

fn Camera.aside(self, place: Vector) -> F64 { (place - @place).along(@forward.turned_right()) }
