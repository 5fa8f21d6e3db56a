import test_tabs { css, wait }
import ../helpers { finish_play, start_play }
import ../rules/ball { ball_at }
import ../rules/drill { Drill, Level, last_play_number }
import ../rules/players { defender }
import ../rules/script { Challenge, Script }
import ../rules/sight { body_radius }

test "in a contact a hand reaches the other player, and in a fair challenge none does" (
  drill: Drill,
) {
  attack = Play(drill)
  for challenge in attack.plan.challenges {
    time = F64(challenge.tick)
    opponent =
      place_at(attack, challenge.by.opponent(), time) - place_at(attack, challenge.by, time)
    hands = Pose(attack, challenge.by, ball_at(attack, time), time).hands
    shortfall = opponent.length() - hands[0].offset.along(opponent.resized(1.0)) - F64(body_radius)
    if challenge.is_fair {
      expect shortfall > 30.0
    } else if challenge.foul == :contact {
      expect shortfall < 0.0
    }
  }
}

test "a player reels from a foul and not from a fair challenge, and an obstruction is overhead" {
  attack = Play(Drill { level: :national, number: each(1..=5) })
  for challenge in attack.plan.challenges {
    (time, opponent) = (F64(challenge.tick + 3), challenge.by.opponent())
    away = (place_at(attack, opponent, time) - place_at(attack, challenge.by, time)).resized(1.0)
    reel = Pose(attack, opponent, ball_at(attack, time), time).lean.along(away)
    expect (reel > 10.0) == not challenge.is_fair
    hands = Pose(attack, challenge.by, ball_at(attack, time), time).hands
    expect hands.all(hand => (hand.height > 180.0) == (challenge.foul == :obstruction))
  }
}

fn pose_at(attack: Play, player: Player, time: F64) -> Pose {
  Pose(attack, player, ball_at(attack, time), time)
}

// The same play, with everyone in the same places, but with these challenges.
fn with_challenges(attack: Play, challenges: List<Challenge>) -> Play {
  Play { ..attack, plan: Script { ..attack.plan, challenges } }
}

fn is_at_full_stretch(attack: Play, challenge: Challenge, time: F64) -> Bool {
  height = if challenge.foul == :contact { 130.0 } else { 200.0 }
  hands = pose_at(attack, challenge.by, time).hands
  sides.all(side => hands.any(hand => (hand.height - height - side * 5.0).abs() < 0.001))
}

fn gap_at(attack: Play, challenge: Challenge, time: F64) -> Vector {
  place_at(attack, challenge.by.opponent(), time) - place_at(attack, challenge.by, time)
}

// In Club 3 it's a push, and the two have parted again to 1.04 m by tick 513.
test "a fair challenger who runs in has her arms down by then, and keeps them down" {
  (level, number, close) = each(
    (Level.club, 1, 370),
    (Level.club, 3, 510),
    (Level.schools, 78, 488),
    (Level.national, 58, 618),
  )
  attack = Play(Drill { level, number })
  challenge = attack.plan.challenges.last_where(it => it.tick < close) else panic("no challenge")
  expect challenge.is_fair and gap_at(attack, challenge, F64(close)).length() < 90.0
  for tick in challenge.tick..=challenge.tick + 6 {
    expect is_at_full_stretch(attack, challenge, F64(tick))
  }

  unchallenged = with_challenges(attack, [])
  for tick in close..=close + 10 {
    expect pose_at(attack, challenge.by, F64(tick))
      == pose_at(unchallenged, challenge.by, F64(tick))
  }
}

test "in Club 1, Green C lowers her arms evenly, from 18.35 s to 18.45 s" {
  attack = Play(Drill { level: :club, number: 1 })
  expect [367.0, 368.0, 369.0].map(time => higher_hand(attack, time)) == ["205.0", "158.5", "112.0"]
  expect higher_hand(with_challenges(attack, []), 369.0) == "112.0"
}

fn higher_hand(attack: Play, time: F64) -> Text {
  hands = pose_at(attack, defender(:centre), time).hands
  max(hands[0].height, hands[1].height).to_fixed(1)
}

// Four times a tick from before a challenge until after it, and the time in each tick at which the
// two are nearest, since they could brush past each other between any two of the others.
fn times_around(attack: Play, challenge: Challenge) -> List<F64> {
  var times = List<F64>()
  for tick in challenge.tick - 4..challenge.tick + 18 {
    from = gap_at(attack, challenge, F64(tick))
    step = gap_at(attack, challenge, F64(tick + 1)) - from
    nearest = if step.length() == 0.0 { 0.0 } else { -from.along(step) / step.along(step) }
    times.extend([0.0, 0.25, 0.5, 0.75, nearest.clamp(0.0, 1.0)].map(share => F64(tick) + share))
  }

  times
}

test "in no play is a fair challenge acted from closer than 0.9 m, or taken up again afterward" {
  set_time_limit(300s)
  attack = Play(Drill { level: each(Level.all), number: each(1..=last_play_number) })
  unchallenged = with_challenges(attack, [])
  for challenge in attack.plan.challenges.filter(it => it.is_fair) {
    times = times_around(attack, challenge)
    close = times.filter(time => gap_at(attack, challenge, time).length() < 90.0)
    for time in times.filter(time => close.any(it => it <= time)) {
      expect pose_at(attack, challenge.by, time) == pose_at(unchallenged, challenge.by, time)
    }

    // The arms aren't kept fair by never putting them up. She makes the same move as in a foul for
    // 0.3 s, and to the end unless the two come close.
    fouling = with_challenges(attack, [Challenge { ..challenge, is_fair: false }])
    for time in times.filter(time => time <= F64(challenge.tick + 6) or close.is_empty()) {
      expect pose_at(attack, challenge.by, time) == pose_at(fouling, challenge.by, time)
    }
  }
}

test "a foul is at full stretch for half a second, and is over 0.3 s later" (drill: Drill) {
  attack = Play(drill)
  unchallenged = with_challenges(attack, [])
  for foul in attack.plan.challenges.filter(it => not it.is_fair) {
    for since in -4..=18 {
      time = F64(foul.tick + since)
      expect is_at_full_stretch(attack, foul, time) == (0 <= since <= 10)
      expect (pose_at(attack, foul.by, time) != pose_at(unchallenged, foul.by, time))
        == (-2 < since < 16)
    }
  }
}

test "a fair challenger's arms come down before she runs in, in the play and in its replay"
    with test_tabs {
  set_time_limit(180s)

  // An obstruction at full stretch has a hand 205 cm up. Green C's challenge is at 18.05 s.
  stretching = css(`[aria-label^="Your view"] .athlete:has(.arms[d*=" -205.0"])`)
  tab = start_play(:club)
  wait(18.3s)
  expect tab.texts(stretching) == ["C"]
  wait(200ms)
  expect tab.count(stretching) == 0

  finish_play(tab, [350ms])
  expect tab.texts(css(".tally .total")) == ["0", "3", "2", "1"]
  expect tab.texts(css(".calls tbody tr:has(.lesson-guess)"))
    == ["A fair challenge by Green C 18.85 s – – Wrong guess"]
  tab.type("Replay time", "367")
  expect tab.texts(stretching) == ["C"]
  tab.type("Replay time", "370")
  expect tab.count(stretching) == 0
}
