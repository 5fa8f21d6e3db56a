import ../helpers { contact }
import ./review { Finding }

const fouls: List<Incident> = [contact(40), contact(110), contact(200)]

// The time, the chosen incident, and whether a replay is running.
fn shown_by(playhead: Playhead) -> (F64, Int, Bool) {
  (playhead.time, playhead.chosen(fouls), playhead.is_replaying())
}

test "the nearest incident is chosen, and a tie goes to the earlier" {
  for (time, index) in [(0.0, 0), (75.0, 0), (75.5, 1), (155.0, 1), (155.5, 2), (300.0, 2)] {
    expect shown_by(Playhead.at(time)) == (time, index, false)
  }
}

test "a debrief opens on the first incident that wasn't a good call, or else on the first" {
  (good, late) = (Finding { sight: :clear, reaction: 20 }, Finding { sight: :clear, reaction: 21 })
  expect shown_by(Playhead.opening(fouls, Review { findings: [good, late, late], strays: [] }))
    == (110.0, 1, false)
  expect shown_by(Playhead.opening(fouls, Review { findings: [good, good, good], strays: [5] }))
    == (40.0, 0, false)
}

test "a build-up starts three seconds early, but not before the play, and ends at its incident" {
  expect shown_by(Playhead.build_up(fouls, 0)) == (0.0, 0, true)

  var playhead = Playhead.build_up(fouls, 1)
  expect shown_by(playhead) == (50.0, 1, true)
  playhead.advance(59.5)
  expect shown_by(playhead) == (109.5, 1, true)
  playhead.advance(2.0)
  expect shown_by(playhead) == (110.0, 1, false)
}

test "a stopped build-up stays where it is, and keeps its incident though another is nearer" {
  var playhead = Playhead.build_up(fouls, 1)
  playhead.advance(10.0)
  playhead.stop()
  playhead.advance(10.0)
  expect shown_by(playhead) == (60.0, 1, false)
}

test "a replay of the whole play chooses each incident in turn, and ends with the play" {
  var playhead = Playhead.whole_play(250)
  for shown in [(0.0, 0, true), (100.0, 1, true), (200.0, 2, true), (250.0, 2, false)] {
    expect shown_by(playhead) == shown
    playhead.advance(100.0)
  }
}
