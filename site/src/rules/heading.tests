// The claims about sight take a heading's direction as given, so this tries all 360.
test "each heading's arrow is 10,000 long, and a degree clockwise from the one before" {
  expect direction_of(0) == Direction { x: 10_000, y: 0 }
  for heading in 0..360 {
    (from, to) = (direction_of(heading), direction_of((heading + 1) % 360))
    expect 9_999 <= (from.x * from.x + from.y * from.y).isqrt() <= 10_000

    // The sine of a degree is 0.01745, and each arrow's tip is rounded to a whole number.
    expect 173 <= (from.x * to.y - from.y * to.x) / 10_000 <= 175
    expect from.x * to.x + from.y * to.y > 0
  }
}

test "the heading to a place along an arrow is that arrow's own" {
  for heading in 0..360 {
    arrow = direction_of(heading)
    place = Point { x: 1500 + arrow.x / 10, y: 700 + arrow.y / 10 }
    expect heading_to(Point { x: 1500, y: 700 }, place) == heading
  }
}
