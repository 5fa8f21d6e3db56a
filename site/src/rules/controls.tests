// This umpire stands at (2150, 1625), and the ball is on a bearing of 315.
const umpire = Stance { spot: 40, heading: 270 }
const ball = Point { x: 2650, y: 1125 }

test "a key takes over from a press on the map, and opposite keys cancel out" {
  var wishes = Controls()
  wishes.point_at(Point { x: 3200, y: 1425 })
  expect wishes.goal(umpire, ball) == Stance { spot: 100, heading: 315 }
  wishes.hold(:run_left)
  expect wishes.goal(umpire, ball) == Stance { spot: 39, heading: 315 }
  wishes.hold(:run_right)
  expect wishes.goal(umpire, ball).spot == 40
  wishes.release(:run_left)
  expect wishes.goal(umpire, ball).spot == 41
}

test "a press on a line looks there, and one just outside it runs there" {
  for (x, y, is_inside) in [
    (2000, 1525, true), (2000, 1526, false), (3050, 900, true), (3051, 900, false),
  ] {
    var wishes = Controls()
    wishes.point_at(Point { x, y })
    expect (wishes.destination is none) == is_inside and (wishes.gaze is :on_place(_)) == is_inside
  }
}
