import ./whistles { answer_limit }

test "the ball goes from hand to hand, from the centre to the shooter" (drill: Drill) {
  beats = write(drill).beats
  expect beats[0].holder == :centre
  for i in 1..beats.size {
    expect beats[i - 1].receiver == beats[i].holder and beats[i - 1].holder != beats[i].holder
  }

  shot = beats[beats.size - 1]
  expect shot.holder == :goal_shooter and shot.receiver is none
}

test "a play has its level's fouls, too far apart to share a whistle" (drill: Drill) {
  challenges = write(drill).challenges
  fouls = challenges.filter(challenge => not challenge.is_fair)
  expect fouls.size == drill.level.fouls
  expect challenges.size - fouls.size == drill.level.fair_challenges
  for i in 1..fouls.size { expect fouls[i].tick - fouls[i - 1].tick > answer_limit }
}

test "the next play is a different one" (drill: Drill) {
  expect write(drill) != write(drill.next())
}
