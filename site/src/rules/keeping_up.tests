import ../helpers { idle_run }
import ./court { corner_spot }
import ./drill { Drill }
import ./guide
import ./play { Play }
import ./route { Stance }

fn route_through(spots: [Spot]) -> Route {
  var run = Route(Stance { spot: spots[0], heading: 270 })
  for spot in spots[1..] { run.step_toward(Stance { spot, heading: 270 }) }

  run
}

test "three metres to either side is keeping up, and they're measured round the corner" {
  expect is_keeping_up(40, 55) and is_keeping_up(55, 40)
  expect not is_keeping_up(40, 56) and not is_keeping_up(56, 40)

  // These are 3.2 m apart along the track, though only 2.3 m in a straight line.
  expect not is_keeping_up(corner_spot - 8, corner_spot + 8)
}

test "she's told to run toward the guide, once it's over three metres away" {
  expect [24, 25, 55, 56].map(spot => way_to_run(40, spot))
    == [some(Way.left), none, none, some(Way.right)]
}

test "the first and last moments count, and the share is rounded down" {
  expect kept_up(route_through([0, 0, 0]), route_through([15, 16, 15])) == 66
  expect kept_up(route_through([0, 0, 0]), route_through([16, 15, 16])) == 33
}

test "in Schools 1, standing still keeps up for 212 of 611 moments, and the guide for all" {
  attack = Play(Drill { level: :schools, number: 1 })
  guide_run = guide.route_for(attack)
  expect moments_kept_up(idle_run(attack), guide_run) == 212 and guide_run.stances.size == 611
  expect kept_up(idle_run(attack), guide_run) == 34
  expect kept_up(guide_run, guide_run) == 100
}
