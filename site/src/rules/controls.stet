// What the trainee is asking the umpire to do. A Route decides how much of it fits in a tick.
import ./court { Point, Spot, last_spot }
import ./heading { heading_to }
import ./route { Stance }

// A held key turns more slowly than an umpire can, or it would be too hard to aim.
const held_turn = 5

// Left and right are those of an umpire who faces the court.
pub type Move = run_left | run_right | turn_left | turn_right

pub type Gaze = on_ball | on_place(Point) | steady

pub type Controls {
  pub readonly held: Set<Move>,
  pub readonly destination: Spot?,
  pub readonly gaze: Gaze,
}

pub fn Controls.new() -> Controls { Controls { held: Set(), destination: none, gaze: :on_ball } }

pub fn Controls.hold(edit self, move: Move) {
  @held.add(move)
  match move {
    :run_left | :run_right => @destination = none
    :turn_left | :turn_right => @gaze = :steady
  }
}

pub fn Controls.release(edit self, move: Move) { @held.swap_remove(move) }
pub fn Controls.release_all(edit self) { @held = Set() }
pub fn Controls.watch_ball(edit self) { @gaze = :on_ball }

// Pointing at the court means "look there", and pointing outside it means "run there".
pub fn Controls.point_at(edit self, place: Point) {
  if place.is_on_court() {
    @gaze = :on_place(place)
  } else {
    @destination = court.nearest_spot(place)
  }
}

pub fn Controls.goal(self, from: Stance, ball: Point) -> Stance {
  spot = @destination else (from.spot + @axis(:run_left, :run_right)).clamp(0, last_spot)
  heading = match @gaze {
    :on_ball => heading_to(from.place(), ball)
    :on_place(place) => heading_to(from.place(), place)
    :steady => (from.heading + held_turn * @axis(:turn_left, :turn_right)).floor_mod(360)
  }

  Stance { spot, heading }
}

fn Controls.axis(self, left: Move, right: Move) -> Int {
  (if @held.has(right) { 1 } else { 0 }) - (if @held.has(left) { 1 } else { 0 })
}
