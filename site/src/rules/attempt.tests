import ./drill { Drill }

const played = Drill { level: :schools, number: 1 }

test "a press is a new whistle half a second after the last one began, and no sooner" {
  attack = Play(played)
  var trainee = Attempt()
  trainee.advance(attack, Controls(), 3.5)
  for _ in 0..25 {
    _ = trainee.whistle()
    trainee.advance(attack, Controls(), 1.0)
  }

  expect trainee.whistles == [3, 13, 23]
}

fn run_right_to_the_end(attack: Play, ticks_a_frame: F64) -> Route {
  var trainee = Attempt(), wishes = Controls()
  wishes.hold(:run_right)
  while trainee.tick() < attack.last_tick() { trainee.advance(attack, wishes, ticks_a_frame) }

  trainee.run
}

test "the trainee can run a spot on every tick, as a suggested route may, at any frame rate" {
  attack = Play(played)
  run = run_right_to_the_end(attack, each(0.14, 0.33, 1.7, 2.0))
  expect run.stances.map(stance => Int(stance.spot))
    == List.filled_by(611, tick => min(9 + tick, 130))
  expect run == run_right_to_the_end(attack, 1.0)
}
