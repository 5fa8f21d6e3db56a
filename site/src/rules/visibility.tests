import ../helpers { contact }
import ./court { Point }

test "a player's shadow splits the track in two" {
  // She's halfway to the track, so her shadow there reaches 50 cm to each side of spot 40.
  screened = contact(bodies: [Point { x: 2150, y: 1125 }])
  expect clear_stretches(screened) == [(0, 37), (43, 130)]
}
