fn after_a_second(start: Stance, goal: Stance) -> Stance {
  var route = Route(start)
  for _ in 0..ticks_per_second { route.step_toward(goal) }

  route.latest()
}

test "a second's run covers four metres, and goes round the corner" {
  start = Stance { spot: 80, heading: 270 }
  expect start.place() == Point { x: 2950, y: 1625 }
  expect after_a_second(start, Stance { ..start, spot: 130 }).place() == Point { x: 3150, y: 1425 }
}

test "a second is enough to face any way" (start: Stance, goal: Stance) {
  expect after_a_second(start, goal).heading == goal.heading
}

test "a turn goes the shorter way round" {
  expect Stance { spot: 0, heading: 3 }.toward(Stance { spot: 0, heading: 300 }).heading == 354
}
