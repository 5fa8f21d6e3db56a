// How near to the guide an umpire stays.
import ./court { Spot, place_of, spot_spacing }
import ./route { Route }

// An umpire is keeping up while she's at most this many spots from the guide.
pub const leeway = 300 / spot_spacing

pub type Percent = Int where 0 <= it <= 100

// The track has one square corner, so this is the distance along it, in centimetres.
spec fn track_distance(a: Spot, b: Spot) -> Int {
  (place_of(a).x - place_of(b).x).abs() + (place_of(a).y - place_of(b).y).abs()
}

pub fn is_keeping_up(spot: Spot, guide_spot: Spot) -> Bool {
  claim result == (track_distance(spot, guide_spot) <= 300)

  (guide_spot - spot).abs() <= leeway
}

// These are the left and right of an umpire who faces the court, as they are on her buttons.
pub type Way = left | right

pub fn way_to_run(spot: Spot, guide_spot: Spot) -> Way? {
  claim (result is none) == (track_distance(spot, guide_spot) <= 300)

  // Doing as she's told always takes her nearer.
  claim if result == :left {
    track_distance(spot - 1, guide_spot) < track_distance(spot, guide_spot)
  }

  claim if result == :right {
    track_distance(spot + 1, guide_spot) < track_distance(spot, guide_spot)
  }

  if is_keeping_up(spot, guide_spot) { return none }
  if guide_spot < spot { :left } else { :right }
}

// The guide's route has a stance for each moment of the play, the first and last included.
pub fn kept_up(run: Route, guide_run: Route) -> Percent {
  spec moments = guide_run.stances.size
  spec near = range_list(0, moments)
    .count(tick => track_distance(run.at(tick).spot, guide_run.at(tick).spot) <= 300)
  claim result * moments <= 100 * near < (result + 1) * moments

  100 * moments_kept_up(run, guide_run) / guide_run.stances.size
}

fn moments_kept_up(run: Route, guide_run: Route) -> Size {
  var count = 0
  for tick, stance in guide_run.stances {
    if is_keeping_up(run.at(tick).spot, stance.spot) { count += 1 }
  }

  count
}
