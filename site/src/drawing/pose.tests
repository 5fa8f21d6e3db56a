import ../rules/ball { ball_at }
import ../rules/drill { Drill }
import ../rules/sight { body_radius }

test "in a contact a hand reaches the other player, and in a fair challenge none does" (
  drill: Drill,
) {
  attack = Play(drill)
  for challenge in attack.plan.challenges {
    time = F64(challenge.tick)
    opponent =
      place_at(attack, challenge.by.opponent(), time) - place_at(attack, challenge.by, time)
    hands = Pose(attack, challenge.by, ball_at(attack, time), time).hands
    shortfall = opponent.length() - hands[0].offset.along(opponent.resized(1.0)) - F64(body_radius)
    if challenge.is_fair {
      expect shortfall > 30.0
    } else if challenge.foul == :contact {
      expect shortfall < 0.0
    }
  }
}

test "a player reels from a foul and not from a fair challenge, and an obstruction is overhead" {
  attack = Play(Drill { level: :national, number: each(1..=5) })
  for challenge in attack.plan.challenges {
    (time, opponent) = (F64(challenge.tick + 3), challenge.by.opponent())
    away = (place_at(attack, opponent, time) - place_at(attack, challenge.by, time)).resized(1.0)
    reel = Pose(attack, opponent, ball_at(attack, time), time).lean.along(away)
    expect (reel > 10.0) == not challenge.is_fair
    hands = Pose(attack, challenge.by, ball_at(attack, time), time).hands
    expect hands.all(hand => (hand.height > 180.0) == (challenge.foul == :obstruction))
  }
}
