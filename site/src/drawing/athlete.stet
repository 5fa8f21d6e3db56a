// One player as the umpire sees her, drawn in centimetres from the ground between her feet.
import ../rules/vector { Vector }
import ./camera { Camera }
import ./pose { Joint, sides }
import ./scene { Figure }
import ./shapes { coordinates, line_through, polygon }

const skin_tones: List<Literal> = ["#6b4026", "#4e2e1c", "#8a5634", "#5c3620", "#a06a42"]

pub view Athlete(figure: Figure, lens: Camera) {
  outward = (figure.place - lens.place).resized(1.0)
  skin = skin_tones[figure.player.index() % skin_tones.size]
  lean = figure.pose.lean.along(outward.turned_right())
  turn = figure.pose.facing.along(outward.turned_right())
  feet = figure.pose.feet.map(foot => flatten(foot, outward))
  hands = figure.pose.hands.map(hand => flatten(hand, outward))

  <g
    class="athlete {figure.player.team.name}"
    class.hidden={figure.is_hidden}
    transform={lens.standing_at(figure.place)}
  >
    <ellipse class="shade" rx="36" ry="6"/>
    <path class="legs" stroke={skin} d={legs(feet, turn)}/>
    <path
      class="shoes"
      d={feet.map(foot => line_through([foot, foot + Vector { x: turn * 9.0 }])).join("")}
    />
    <path class="arms" stroke={skin} d={arms_and_neck(hands, lean)}/>
    <path class="dress" d={dress(lean)}/>
    <g transform="translate({coordinates(Vector { x: lean * 0.75, y: -128.0 })})">
      <rect class="bib" x="-14" y="-10" width="28" height="20" rx="3"/>
      <text y="5.5">{figure.player.bib()}</text>
    </g>
    <g transform="translate({coordinates(Vector { x: lean * 1.3, y: -167.0 })})">
      <circle class="hair" cx={-turn * 9.0} cy="-11" r="6.5"/>
      <circle class="hair" r="12.5"/>
      if figure.pose.facing.along(outward) < 0.6 {
        <circle cx={turn * 3.5} cy="3" r="10" fill={skin}/>
      }
    </g>
  </g>
}

fn flatten(joint: Joint, outward: Vector) -> Vector {
  Vector { x: joint.offset.along(outward.turned_right()), y: -joint.height }
}

fn limb(from: Vector, to: Vector, bend: Vector) -> Text {
  line_through([from, from.mixed(to, 0.5) + bend, to])
}

// The limbs are joined on from left to right, so that they don't cross when she faces the umpire.
fn legs(feet: [Vector], turn: F64) -> Text {
  var path = ""
  for index, foot in feet.sorted_by(it => it.x) {
    path.add(limb(Vector { x: sides[index] * 8.0, y: -88.0 }, foot, Vector { x: turn * 8.0 }))
  }

  path
}

fn arms_and_neck(hands: [Vector], lean: F64) -> Text {
  var path = line_through([Vector { x: lean, y: -145.0 }, Vector { x: lean * 1.3, y: -162.0 }])
  for index, hand in hands.sorted_by(it => it.x) {
    shoulder = Vector { x: lean + sides[index] * 16.0, y: -143.0 }
    path.add(limb(shoulder, hand, Vector { x: sides[index] * 6.0, y: 5.0 }))
  }

  path
}

fn dress(lean: F64) -> Text {
  edges = sides.map(side => [
    Vector { x: lean + side * 15.0, y: -146.0 },
    Vector { x: lean * 0.45 + side * 13.0, y: -108.0 },
    Vector { x: side * 22.0, y: -74.0 },
  ])

  polygon(edges[0][..] + edges[1].reversed())
}
