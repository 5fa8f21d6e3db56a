// The court from above, drawn in centimetres. What the umpire can't see is in shadow.
import ../rules/court { Spot, place_of }
import ../rules/sight { body_radius, half_field_of_view }
import ../rules/vector { Vector }
import ./scene { Figure, Scene, Viewpoint }
import ./shapes { Burst, coordinates, line_through, polygon }

const top_left = Vector { x: 890.0, y: -70.0 }
const size = Vector { x: 2400.0, y: 1840.0 }

// This is far enough to be off the map from anywhere on it.
const far = 6000.0

// Where on the court a pointer is, given an event of the map's.
pub fn place_under(event: PointerEvent) -> Vector {
  across = (event.x / max(event.width, 1.0)).clamp(0.0, 1.0)
  down = (event.y / max(event.height, 1.0)).clamp(0.0, 1.0)
  top_left + Vector { x: across * size.x, y: down * size.y }
}

// With `shows_hidden`, the players who were hidden are drawn faintly. The children go over the
// players.
pub view CourtMap(shown: Scene, shows_hidden: Bool = false, children: view(), ...svg) {
  <svg
    class="map"
    class.shows-hidden={shows_hidden}
    viewBox="{coordinates(top_left)} {coordinates(size)}"
    role="img"
    ...
  >
    <Markings/>
    <g class="unseen">
      <path d={behind(shown.umpire)}/>
      <path d={shown.figures.map(figure => shadow_of(figure.place, shown.umpire.place)).join("")}/>
    </g>
    <path class="track" d={track_between(0, court.last_spot)}/>
    for figure in shown.figures { <Counter figure={figure}/> }
    <circle
      class="ball"
      class.hidden={shown.is_ball_hidden}
      cx={shown.ball.place.x}
      cy={shown.ball.place.y}
      r="17"
    />
    if shown.flash is some(flash) and not shows_hidden {
      <Burst at={flash.place} radius={flash.radius * 1.6}/>
    }
    children()
    <Umpire at={shown.umpire}/>
  </svg>
}

view Markings() {
  live post = court.goal_post
  live radius = court.goal_circle_radius

  <rect class="surround" x={top_left.x} y={top_left.y} width={size.x} height={size.y}/>
  <g class="markings">
    <rect class="floor" width={court.length} height={court.width}/>
    <path
      class="painted"
      d="M {@post.x} {@post.y - @radius} a {@radius} {@radius} 0 0 0 0 {2 * @radius} Z"
    />
    <circle class="painted" cx={court.centre.x} cy={court.centre.y} r={court.centre_circle_radius}/>
    <path d="M {court.centre_third_start} 0 V {court.width} M {court.goal_third_start} 0 V {court.width}"/>
    <circle cx={@post.x - 34} cy={@post.y} r="19"/>
  </g>
}

// The solid disc is the body that blocks the view. The bib's letters need more room than that.
view Counter(figure: Figure) {
  <g
    class="player {figure.player.team.name}"
    class.hidden={figure.is_hidden}
    transform="translate({coordinates(figure.place)})"
  >
    <circle r={body_radius}/>
    <text y={if figure.player.team == :gold { -40 } else { 80 }}>
      {figure.player.bib()}
    </text>
  </g>
}

pub view Umpire(at: Viewpoint, is_suggested: Bool = false) {
  <g
    class="umpire"
    class.suggested={is_suggested}
    transform="translate({coordinates(at.place)}) rotate({at.heading.to_fixed(0)})"
  >
    <path d="M 74 0 L 22 -34 A 41 41 0 1 0 22 34 Z"/>
    <circle r="14"/>
  </g>
}

// The line goes halfway to the next spot at each end, so that even a single spot has a length.
pub fn track_between(from: Spot, to: Spot) -> Text {
  line_through([
    midway(from, max(from - 1, 0)),
    Vector.at(place_of(court.corner_spot.clamp(from, to))),
    midway(to, min(to + 1, court.last_spot)),
  ])
}

fn midway(a: Spot, b: Spot) -> Vector { Vector.at(place_of(a)).mixed(Vector.at(place_of(b)), 0.5) }

// All the ground that's outside the field of view.
fn behind(umpire: Viewpoint) -> Text {
  edge = F64(half_field_of_view)
  rim = [edge, 135.0, 225.0, -edge].map(
    turn => umpire.place + Vector.facing(umpire.heading + turn) * far
  )
  polygon(rim + [umpire.place])
}

fn shadow_of(body: Vector, eye: Vector) -> Text {
  side = (body - eye).turned_right().resized(F64(body_radius))
  (left, right) = (body - side, body + side)
  polygon([left, eye + (left - eye).resized(far), eye + (right - eye).resized(far), right])
}
