import ./drill { Drill }

test "the ball reaches each receiver, and ends on the ground under the ring" (drill: Drill) {
  attack = Play(drill)
  for number, beat in attack.plan.beats {
    caught = F64(number * drill.level.beat_ticks)
    hands = place_at(attack, attacker(beat.holder), caught)
    expect (ball_at(attack, max(caught - 0.01, 0.0)).place - hands).length() < 30.0
  }

  expect ball_at(attack, F64(attack.last_tick())) == Ball { place: ring, height: ball_radius }
}

test "a player is where the play has her at a tick, and glides from there to the next" {
  (attack, player) = (Play(Drill { level: :club, number: 1 }), attacker(:wing_attack))
  (from, to) = (attack.frames[10][player.index()], attack.frames[11][player.index()])
  expect from != to and place_at(attack, player, 10.0) == Vector.at(from)
  expect place_at(attack, player, 10.25) == Vector.at(from) * 0.75 + Vector.at(to) * 0.25
}
