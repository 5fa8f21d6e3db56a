import ../helpers { idle_run }
import ./attempt { Attempt }
import ./controls { Controls }
import ./drill { Drill, Level, last_play_number }
import ./visibility { clear_spots, count_seen }

fn target_place(x: Int, y: Int) -> (Int, Int) {
  place = place_of(target(Point { x, y }))
  (place.x, place.y)
}

test "the target is level with the ball, and a tie goes toward the goal" {
  expect target_place(2159, 300) == (2150, 1625)
  expect target_place(2160, 300) == (2170, 1625)
  expect target_place(600, 300) == (1350, 1625)
  expect target_place(3050, 1500) == (3050, 1625)
}

test "the target is behind the goal line while the ball is in the circle, or on its line" {
  expect target_place(2560, 762) == (3150, 1425)
  expect target_place(2559, 762) == (2550, 1625)
  expect target_place(3050 - 294, 762 + 392) == (3150, 1425)
  expect target_place(3050 - 294, 762 + 393) == (2750, 1625)
}

// A slow model, in which a trainee keeps her eyes on the ball and presses the map on every tick.
test "a trainee with the habit runs and turns just as the guide does" (drill: Drill) {
  attack = Play(drill)
  var trainee = Attempt(), wishes = Controls()
  for tick in 0..attack.last_tick() {
    ball = ball_at(attack, F64(tick)).place.rounded()
    is_in_circle = F64(ball.x - 3050).hypot(F64(ball.y - 762)) <= 490.000_001
    sideline = List.filled_by(91, i => Point { x: 3150 - 20 * i, y: 1625 })
    level = sideline.min_by(place => (place.x - ball.x).abs()) else panic("there's no sideline")
    wishes.point_at(if is_in_circle { Point { x: 3150, y: 1425 } } else { level })

    // An attempt works out each step as it begins.
    trainee.advance(attack, wishes, F64(tick) - trainee.time)
  }

  expect trainee.run == route_for(attack)
}

test "in Schools 1 the guide is blocked at 6.95 s, and is behind the goal line from 27 s" {
  attack = Play(Drill { level: :schools, number: 1 })
  run = route_for(attack)
  expect attack.incidents[0].tick == 139
  expect attack.incidents[0].sight_from(run.at(139)) is :blocked(_)
  expect run.stances[540..].all(stance => stance.place() == Point { x: 3150, y: 1425 })
}

test "in Schools 12 the guide has an open line to the foul at 4.50 s, but is watching the ball" {
  attack = Play(Drill { level: :schools, number: 12 })
  (foul, stance) = (attack.incidents[0], route_for(attack).at(90))
  expect foul.tick == 90 and clear_spots(foul)[stance.spot]
  expect foul.sight_from(stance) == :facing_away
}

test "over all the plays, the guide sees 63% of incidents, against 47% from halfway" {
  set_time_limit(300s)
  var incidents = 0, by_guide = 0, from_halfway = 0
  for level in Level.all {
    for number in 1..=last_play_number {
      attack = Play(Drill { level, number })
      incidents += attack.incidents.size
      by_guide += count_seen(attack.incidents, route_for(attack))
      from_halfway += count_seen(attack.incidents, idle_run(attack))
    }
  }

  expect [by_guide, from_halfway].map(seen => (100.0 * F64(seen) / F64(incidents)).round())
    == [63.0, 47.0]
}
