import ./heading

// This umpire stands at (2150, 1625), and faces across the court.
const umpire = Stance { spot: 40, heading: 270 }
const ahead = Point { x: 2150, y: 625 }

test "the field of view ends 45 degrees to each side" {
  expect look(umpire, Point { x: 2650, y: 1125 }, []) == :clear
  expect look(umpire, Point { x: 2651, y: 1125 }, []) == :facing_away
  expect look(umpire, Point { x: 1650, y: 1125 }, []) == :clear
  expect look(umpire, Point { x: 1649, y: 1125 }, []) == :facing_away
  expect look(umpire, Point { x: 2150, y: 1900 }, []) == :facing_away
}

test "a body blocks a line that cuts it, but not one that grazes it" {
  expect look(umpire, ahead, [Point { x: 2174, y: 1000 }]) == :blocked(0)
  expect look(umpire, ahead, [Point { x: 2175, y: 1000 }]) == :clear
}

test "a body beyond the target or behind the umpire hides nothing" {
  expect look(umpire, ahead, [Point { x: 2150, y: 590 }, Point { x: 2150, y: 1700 }]) == :clear
}

test "the nearest body in the way is the one that's named" {
  bodies = [Point { x: 2150, y: 800 }, Point { x: 2150, y: 1300 }, Point { x: 2150, y: 1000 }]
  expect look(umpire, ahead, bodies) == :blocked(1)
}

test "the gap between two players shows from the side, and not from behind one of them" {
  expect look(umpire, ahead, [Point { x: 2110, y: 625 }, Point { x: 2190, y: 625 }]) == :clear
  expect look(umpire, ahead, [Point { x: 2150, y: 585 }, Point { x: 2150, y: 665 }]) == :blocked(1)
}

test "the field of view agrees with a protractor" (stance: Stance, target: Point) {
  if target == stance.place() { return }
  angle = heading.turn_between(stance.heading, heading.heading_to(stance.place(), target)).abs()

  // The angle is rounded to a degree, so 45 itself could be on either side of the edge.
  if angle < half_field_of_view { expect look(stance, target, []) == :clear }
  if angle > half_field_of_view { expect look(stance, target, []) == :facing_away }
}
