// The setting, as the umpire sees it: an outdoor court in Kingston, below the Blue Mountains.
import ../rules/court
import ../rules/vector { Vector }
import ./camera { Camera, horizon, picture_height, picture_width }
import ./shapes { polygon }

const length = F64(court.length)
const width = F64(court.width)
const yard = rectangle(-700.0, -600.0, length + 700.0, width + 600.0)

// Each band of the wall's paint goes from the ground up to a height.
const wall_bands: List<(F64, Literal)> = [
  (112.0, "#2a302c"), (107.0, "#efe4cb"), (30.0, "#d9b422"), (20.0, "#137a43"),
]

// Someone or something that stands outside the wall. `variety` picks its size and its colors.
data Bystander { key variety: Int, place: Vector }

const palms = List.filled_by(22, i => Bystander {
  variety: i,
  place: Vector.at(court.centre) + Vector.facing(F64(i * 137)) * F64(3600 + i * 733 % 1900),
})

const spectators = List.filled_by(44, i => {
  along = F64(i * 95 + i * i * 37 % 70)
  place = if i < 28 {
    Vector { x: 800.0 + along, y: -660.0 }
  } else {
    Vector { x: length + 760.0, y: along - 2800.0 }
  }

  Bystander { variety: i, place }
})

pub view Ground(lens: Camera) {
  <path d={mountains(lens, 0.15, 0.0)} fill="#93b2d9"/>
  <path d={mountains(lens, 0.1, 2.0)} fill="#6b9ab5"/>
  <path d={mountains(lens, 0.05, 5.0)} fill="#6aa88a"/>
  <rect y={horizon - 1.0} width={picture_width} height={picture_height} fill="#9cc7a0"/>
  for palm in palms if lens.takes_in(palm.place, 300.0) {
    <g transform={lens.standing_at(palm.place)}><Palm variety={palm.variety}/></g>
  }
  for spectator in spectators if lens.takes_in(spectator.place, 30.0) {
    <g transform={lens.standing_at(spectator.place)}><Spectator variety={spectator.variety}/></g>
  }
  for i, (height, paint) in wall_bands key i { <path d={wall(lens, height)} fill={paint}/> }
  <path class="surround" d={patch(lens, yard)}/>
  <path class="floor" d={thirds.map(third => patch(lens, third)).join("")}/>
  <path class="painted" d={circles.map(circle => patch(lens, circle)).join("")}/>
}

view Palm(variety: Int) {
  live height = 560 + variety * 97 % 260
  live lean = variety * 53 % 160 - 80

  <path
    d="M 0 0 Q 0 {-@height / 2} {@lean} {-@height}"
    fill="none"
    stroke="#54503c"
    stroke-width="20"
  />
  for turn in [-205, -170, -130, -90, -50, -10, 25] {
    <path
      d="M 0 0 Q 100 -70 210 20 Q 100 -10 0 0"
      fill="#1f5c3d"
      transform="translate({@lean} {-@height}) rotate({turn}) scale(1 {if turn < -90 { -1 } else { 1 }})"
    />
  }
}

view Spectator(variety: Int) {
  live height = 135 + variety * 29 % 26

  <rect
    x="-21"
    y={-@height}
    width="42"
    height={@height - 40}
    rx="16"
    fill="hsl({variety * 67 % 360} 30% 66%)"
  />
  <circle cy={-@height - 11} r="12" fill="hsl(22 38% {22 + variety * 7 % 16}%)"/>
}

const thirds: List<List<Vector>> = [
  rectangle(0.0, 0.0, F64(court.centre_third_start), width),
  rectangle(F64(court.centre_third_start), 0.0, F64(court.goal_third_start), width),
  rectangle(F64(court.goal_third_start), 0.0, length, width),
]

const circles: List<List<Vector>> = [
  arc(Vector { y: width / 2.0 }, F64(court.goal_circle_radius), -90.0, 180.0),
  arc(Vector.at(court.centre), F64(court.centre_circle_radius), 0.0, 360.0),
  arc(Vector.at(court.goal_post), F64(court.goal_circle_radius), 90.0, 180.0),
]

fn rectangle(left: F64, top: F64, right: F64, bottom: F64) -> List<Vector> {
  [(left, top), (right, top), (right, bottom), (left, bottom)].map(((x, y)) => Vector { x, y })
}

fn arc(middle: Vector, radius: F64, from: F64, sweep: F64) -> List<Vector> {
  List.filled_by(25, i => middle + Vector.facing(from + sweep * F64(i) / 24.0) * radius)
}

fn patch(lens: Camera, corners: [Vector]) -> Text {
  polygon(lens.clip(corners).map(corner => lens.project(corner)))
}

fn wall(lens: Camera, height: F64) -> Text {
  var sides = ""
  for index, corner in yard {
    ends = lens.clip([corner, yard[(index + 1) % yard.size]])
    [from, to, ..] = ends else continue
    sides.add(polygon([
      lens.project(from),
      lens.project(to),
      lens.project(to, height),
      lens.project(from, height),
    ]))
  }

  sides
}

// The mountains are so far off that only the heading moves them. `rise` is their mean slope above
// the horizon, and `shift` gives each range its own outline.
fn mountains(lens: Camera, rise: F64, shift: F64) -> Text {
  heading = lens.forward.degrees()
  ridge = List.filled_by(49, i => {
    bearing = (heading / 2.0).round() * 2.0 + F64(2 * i - 48)
    (angle, aside) = (bearing.to_radians(), (bearing - heading).to_radians())
    swell = 1.0
      + 0.3 * (5.0 * angle + shift).sin()
      + 0.16 * (13.0 * angle + shift).sin()
      + 0.06 * (37.0 * angle).sin()
    Vector {
      x: picture_width / 2.0 + lens.focus * aside.tan(),
      y: horizon - lens.focus * rise * swell / aside.cos() * 0.8,
    }
  })

  polygon(ridge + [Vector { x: picture_width, y: horizon }, Vector { y: horizon }])
}
