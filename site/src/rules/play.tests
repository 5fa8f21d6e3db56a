import ../helpers { contact, replaced_plays }
import ./drill { Level, last_play_number }
import ./players { attacker, everyone }
import ./whistles { answer_limit, prompt_limit }

test "players stay onside, keep apart and never jump from place to place" {
  set_time_limit(300s)
  drill = Drill { level: each(Level.all), number: each(1..=last_play_number) }
  play = Play(drill)
  for tick in 1..play.frames.size {
    for index, player in everyone {
      place = play.frames[tick][index]
      expect place.is_on_court() and player.pair.from_x < place.x < player.pair.to_x
      expect player.pair.may_enter_circle or distance(place, court.goal_post) > 490
      expect distance(place, play.frames[tick - 1][index]) <= 30
      expect play.frames[tick][..index].all(other => distance(place, other) > 2 * sight.body_radius)
    }
  }
}

test "the player with the ball never steps, and the shot is from inside the circle" {
  set_time_limit(300s)
  drill = Drill { level: each(Level.all), number: each(1..=last_play_number) }
  play = Play(drill)
  for number, beat in play.plan.beats {
    (holder, caught) = (attacker(beat.holder).index(), number * drill.level.beat_ticks)
    expect play.frames[caught + drill.level.beat_ticks][holder] == play.frames[caught][holder]
    if beat.receiver is none {
      expect distance(play.frames[caught][holder], court.goal_post) < 490
    }
  }
}

test "a foul is closer than 0.9 m, and leaves time to whistle before the end" {
  set_time_limit(300s)
  drill = Drill { level: each(Level.all), number: each(1..=last_play_number) }
  play = Play(drill)
  expect play.incidents.size == drill.level.fouls
  for incident in play.incidents {
    frame = play.frames[incident.tick]
    expect incident.bodies == frame
    expect incident.place.x >= 1525
      and frame.count(body => distance(body, incident.place) <= 75) == 2
    expect distance(frame[incident.offender.index()], incident.place) <= 45
    expect distance(frame[incident.offender.opponent().index()], incident.place) <= 45
    expect incident.tick + answer_limit <= play.last_tick()

    // A fair challenge never cuts into the second that a good call has.
    expect play.plan.challenges.all(it => not (0 < it.tick - incident.tick <= prompt_limit))
  }

  // So a whistle never has two incidents to choose from.
  for i in 1..play.incidents.size {
    expect play.incidents[i].tick - play.incidents[i - 1].tick > answer_limit
  }
}

test "from every spot and at every heading, an incident is in view to 45 degrees and no further" {
  for spot in 0..=court.last_spot {
    // It's straight across the court from the umpire, on a bearing of 270.
    incident = contact(place: Point { ..court.place_of(spot), y: 100 })
    for heading in 0..360 {
      expect incident.sight_from(Stance { spot, heading })
        == if 225 <= heading <= 315 { :clear } else { :facing_away }
    }
  }
}

// These are recorded from the first version. If they change, so have the plays that a class knows
// by number, and that logbooks name.
test "a level and a number always give the same play" {
  last_incidents = Level.all.map(level => {
    incident = Play(Drill { level, number: 999 }).incidents[level.fouls - 1]
    "{incident.tick}: {incident.place.x}, {incident.place.y}"
  })

  expect last_incidents == ["536: 2728, 669", "549: 2721, 1164", "611: 2545, 497"]
}

// Every pass, challenge and incident of a play, and where each player is at each tick.
fn numbers_of(play: Play) -> List<Int> {
  var numbers = List<Int>()
  for beat in play.plan.beats {
    numbers.extend([Int(beat.holder), beat.receiver.map(pair => Int(pair)) else -1])
  }

  for it in play.plan.challenges {
    numbers.extend([Int(it.tick), Int(it.by.index()), Int(it.foul), Int(it.is_fair)])
  }

  for it in play.incidents { numbers.extend([Int(it.tick), it.place.x, it.place.y]) }

  for frame in play.frames {
    for place in frame { numbers.extend([place.x, place.y]) }
  }

  numbers
}

// The replacements are shared by number too.
test "a replaced play stays as it was replaced" {
  last_incidents = replaced_plays.map(drill => Play(drill).incidents[drill.level.fouls - 1].tick)
  expect last_incidents == [480, 502, 508, 506, 651, 608, 571]
}

// These checksums are recorded from the first version.
test "every play but the seven that were replaced is exactly as it always was" {
  set_time_limit(300s)
  (level, recorded) = each(
    (Level.schools, 9_961_370_862),
    (Level.club, 608_525_582_806),
    (Level.national, 988_737_686_798),
  )
  var checksum = 0
  for number in 1..=last_play_number {
    drill = Drill { level, number }
    if replaced_plays.has(drill) { continue }
    for it in numbers_of(Play(drill)) { checksum = (checksum * 48_271 + it) % 1_000_000_000_039 }
  }

  expect checksum == recorded
}
