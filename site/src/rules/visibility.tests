import ../helpers { contact }
import ./court { Point }
import ./drill { Drill, Level, last_play_number }
import ./play { Play }

test "a player's shadow splits the track in two" {
  // She's halfway to the track, so her shadow there reaches 50 cm to each side of spot 40.
  screened = contact(bodies: [Point { x: 2150, y: 1125 }])
  expect clear_stretches(screened) == [(0, 37), (43, 130)]
}

test "in just three plays, a foul shows only through a gap of one or two steps" {
  set_time_limit(300s)
  (level, narrow) = each(
    (Level.schools, [119, 855].list()),
    (Level.club, [504].list()),
    (Level.national, List<Int>()),
  )
  for number in 1..=last_play_number {
    has_only_slivers = Play(Drill { level, number }).incidents
      .any(incident => { clear_stretches(incident).all(((from, to)) => to < from + 2) })

    expect has_only_slivers == narrow.has(number)
  }
}
