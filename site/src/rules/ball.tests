import ./drill { Drill }

test "the ball reaches each receiver, and ends on the ground under the ring" (drill: Drill) {
  attack = Play(drill)
  for number, beat in attack.plan.beats {
    caught = F64(number * drill.level.beat_ticks)
    hands = place_at(attack, attacker(beat.holder), caught)
    expect (ball_at(attack, max(caught - 0.01, 0.0)).place - hands).length() < 30.0
  }

  expect ball_at(attack, F64(attack.last_tick())) == Ball { place: ring, height: ball_radius }
}
