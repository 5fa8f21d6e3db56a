// What a play shows of the guide, on the map and in the umpire's view.
import ../rules/court { Spot, corner_spot, last_spot, place_of }
import ../rules/keeping_up { Way, leeway }
import ../rules/route { Route }
import ../rules/vector { Vector }
import ./shapes { line_through }

// The guide, and the stretch of track in which an umpire is keeping up. `share` is how far play has
// gone toward the next tick, so that they move as smoothly as the umpire does.
pub view GuideOnMap(guide_run: Route, tick: Size, share: F64) {
  (from, to) = (stretch_round(guide_run.at(tick).spot), stretch_round(guide_run.at(tick + 1).spot))
  stretch = List.filled_by(from.size, i => from[i].mixed(to[i], share))
  middle =
    Vector.at(guide_run.at(tick).place()).mixed(Vector.at(guide_run.at(tick + 1).place()), share)

  <g class="guide">
    <path d={line_through(stretch)}/>
    <circle cx={middle.x} cy={middle.y} r="58"/>
  </g>
}

// The two ends of the stretch round a spot, and between them the corner, if it bends there.
fn stretch_round(spot: Spot) -> List<Vector> {
  (first, last) = (max(spot - leeway, 0), min(spot + leeway, last_spot))
  [first, corner_spot.clamp(first, last), last].map(it => Vector.at(place_of(it)))
}

// This goes in the sky at the left of the umpire's view, since the crowd's shout is at the right.
// It has no arrow, which would suggest the keys that turn.
pub view RunCue(way: Way) {
  <g class="cue">
    <rect x="14" y="10" width="256" height="54" rx="27"/>
    <text x="142" y="50">
      match way {
        :left => "« Run left"
        :right => "Run right »"
      }
    </text>
  </g>
}
