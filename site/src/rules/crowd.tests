import ./drill { Drill }

test "neither a shout nor a silence gives away whether there was a foul" {
  var heard = Set<(Bool, Bool)>()
  for number in 1..=5 {
    attack = Play(Drill { level: :club, number })
    expect shout_at(attack, 0) is none
    for challenge in attack.plan.challenges {
      heard.add((challenge.is_fair, shout_at(attack, challenge.tick + 10) is none))
    }
  }

  expect heard.size == 4
}
