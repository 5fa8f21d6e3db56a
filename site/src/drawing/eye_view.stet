// The play through the umpire's eyes.
import ../rules/ball { Ball, ball_radius, ring, ring_height }
import ../rules/court
import ../rules/vector { Vector }
import ./athlete { Athlete }
import ./camera { Camera, picture_height, picture_width }
import ./ground { Ground }
import ./scene { Scene }
import ./shapes { Burst }

const post = Vector.at(court.goal_post)

type Thing = player(index: Size) | ball | goal

// `ringed` is a place to draw a ring round, at chest height, even if it's hidden. The children go
// behind the players, and so never cover one.
pub view EyeView(shown: Scene, lens: Camera, ringed: Vector? = none, children: view(), ...svg) {
  <svg
    class="eye-view"
    viewBox="0 0 {picture_width} {picture_height}"
    preserveAspectRatio="xMidYMid slice"
    role="img"
    ...
  >
    <Ground lens={lens}/>
    children()
    for thing in far_to_near(shown, lens) key thing {
      match thing {
        :player(index) => <Athlete figure={shown.figures[index]} lens={lens}/>
        :ball => <Netball at={shown.ball} lens={lens}/>
        :goal => <Goal lens={lens}/>
      }
    }
    if shown.flash is some(flash) and lens.takes_in(flash.place, flash.radius) {
      <Burst at={lens.project(flash.place, 235.0)} radius={flash.radius * lens.scale(flash.place)}/>
    }
    if ringed is some(place) {
      middle = lens.project(place, 135.0)
      <circle class="ring" cx={middle.x} cy={middle.y} r={26.0 * lens.scale(place)}/>
    }
  </svg>
}

fn far_to_near(shown: Scene, lens: Camera) -> List<Thing> {
  var things: List<(Thing, Vector)> = [(:ball, shown.ball.place), (:goal, post)]
  for index, figure in shown.figures { things.push((:player(index), figure.place)) }

  things.retain(((_, place)) => lens.takes_in(place, 80.0))
  things.sorted_by(((_, place)) => -(place - lens.place).length()).map(((thing, _)) => thing)
}

view Netball(at: Ball, lens: Camera) {
  <g transform={lens.standing_at(at.place)}>
    <ellipse rx={ball_radius} ry="3" fill="#0004"/>
    <circle cy={-at.height} r={ball_radius} fill="#fff" stroke="#ff5a3c" stroke-width="3"/>
  </g>
}

view Goal(lens: Camera) {
  <g transform={lens.standing_at(post)}>
    <path d="M 0 0 V {-ring_height}" stroke="#f2f2ee" stroke-width="6"/>
  </g>
  <g transform="{lens.standing_at(ring)} translate(0 {-ring_height})" fill="none">
    <path
      d="M -19 0 L -6 36 L 0 0 L 6 36 L 19 0 L 13 36 L 9 0 L 0 36 L -9 0 L -13 36 Z"
      stroke="#fff"
      stroke-width="1.5"
    />
    <path d="M -19 0 H 19" stroke="#ff5a3c" stroke-width="5" stroke-linecap="round"/>
  </g>
  <path
    d={shapes.line_through(
      [post, post.mixed(ring, 0.5)].map(end => lens.project(end, ring_height))
    )}
    stroke="#f2f2ee"
    stroke-width={4.0 * lens.scale(post)}
  />
}
