const lens = Camera(Viewpoint { place: Vector { x: 2000.0, y: 1625.0 }, heading: 270.0 })

test "the picture spans the field of view, with the goal end on the right" {
  expect lens.project(Vector { x: 1500.0, y: 1125.0 }).x.is_near(0.0, 0.01)
  expect lens.project(Vector { x: 2000.0, y: 1125.0 }).x.is_near(500.0, 0.01)
  expect lens.project(Vector { x: 2500.0, y: 1125.0 }).x.is_near(1000.0, 0.01)
}

test "what's behind the eye is left out" {
  expect not lens.takes_in(Vector { x: 2000.0, y: 1700.0 }, 100.0)
  kept = lens.clip([Vector { x: 2000.0, y: 1000.0 }, Vector { x: 2000.0, y: 2000.0 }])
  expect kept.map(corner => corner.rounded().y) == [1000, 1595, 1595]
}
