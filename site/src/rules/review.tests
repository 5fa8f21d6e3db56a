import ../helpers { contact, idle_review, totals }
import ./court { Point }
import ./drill { Drill, Level }
import ./route { Stance, starting_stance }
import ./script { Script }

// The umpire stands at (2150, 1625) throughout, and faces across the court.
fn review_of(incidents: [Incident], blown: [Size]) -> Review {
  plan = Script { beats: [], challenges: [] }
  attack = Play { drill: Drill { level: :club, number: 1 }, plan, frames: [], incidents }
  Review(attack, Route(Stance { spot: 40, heading: 270 }), blown)
}

fn screened(tick: Size) -> Incident { contact(tick, bodies: [Point { x: 2150, y: 900 }]) }

fn aside(tick: Size) -> Incident { contact(tick, place: Point { x: 3000, y: 1400 }) }

test "each way of calling or missing an incident gets its own verdict" {
  marked = review_of(
    [
      contact(100), contact(200), contact(300), screened(400), aside(500), screened(600),
      aside(700),
    ],
    [50, 120, 221, 605, 760],
  )
  expect marked.findings.map(it => it.verdict())
    == [:called, :late, :missed, :blocked, :out_of_view, :guessed, :guessed]
  expect marked.findings[1].reaction == 21
  expect marked.strays == [50]
  expect totals(marked) == [1, 4, 2, 3]
  expect marked.seen() == 3
}

// This is more than a play has room for, of incidents or of whistles.
type Ticks = List<u8> where it.size <= 80

test "every whistle is counted once, as an answer or as a stray" (ticks: Ticks, blown: Ticks) {
  marked = review_of(ticks.map(tick => contact(tick)), blown.map(tick => Size(tick)))
  expect marked.findings.count(it => it.reaction is not none) + marked.strays.size == blown.size
}

test "one whistle earns one call, however close together the incidents are" {
  marked = review_of([contact(100), contact(100), contact(105)], [110])
  expect marked.findings.map(it => it.verdict()) == [:missed, :missed, :called]
  expect marked.strays == []
}

test "a review may have no incidents, or no whistles" {
  expect review_of([], [5, 50]) == Review { findings: [], strays: [5, 50] }
  expect totals(review_of([contact(100)], [])) == [0, 0, 1, 0]
}

fn first_play(level: Level) -> Play { Play(Drill { level, number: 1 }) }

// In National 1, the second foul is at tick 191 (9.55 s), and a fair challenge at 232 (11.60 s).
test "a foul stops waiting for its whistle at the moment of the next fair challenge" {
  just_before = idle_review(first_play(:national), [231])
  expect just_before.findings[1].verdict() == :late and just_before.findings[1].reaction == 40
  expect totals(just_before) == [0, 2, 4, 0]

  for tick in [232, 242] {
    marked = idle_review(first_play(:national), [Size(tick)])
    expect marked.findings[1].verdict() == :missed and marked.strays == [Size(tick)]
    expect totals(marked) == [0, 2, 4, 1]
  }
}

test "a whistle for a fair challenge takes nothing from the good call before it" {
  marked = idle_review(first_play(:national), [201, 242])
  expect marked.findings[1].verdict() == :called and marked.strays == [242]
  expect totals(marked) == [1, 2, 3, 1]
}

// In Schools 1, the third foul is at tick 374 (18.70 s), and a fair challenge at 423 (21.15 s).
test "a whistle for a fair challenge isn't a lucky guess at a blocked foul" {
  marked = idle_review(first_play(:schools), [433])
  expect marked.findings[2].verdict() == :blocked and marked.strays == [433]
  expect totals(marked) == [0, 1, 3, 1]
}

// In Schools 1, the first foul is at tick 139 (6.95 s).
test "with no fair challenge since, a foul waits three seconds" {
  last_chance = idle_review(first_play(:schools), [199])
  expect last_chance.findings[0].verdict() == :late and last_chance.findings[0].reaction == 60
  expect totals(last_chance) == [0, 1, 3, 0]

  too_late = idle_review(first_play(:schools), [200])
  expect too_late.strays == [200] and totals(too_late) == [0, 1, 3, 1]
}

test "a lucky guess keeps its verdict, and counts once as poor position and once as a guess" {
  marked = idle_review(first_play(:schools), [149, 259, 384, 480])
  expect marked.findings.map(it => it.verdict()) == [:called, :called, :guessed, :called]
  expect totals(marked) == [3, 1, 0, 1]
}

// A slow model, which goes through a play tick by tick with at most one foul waiting. It returns
// each foul's reaction time, and the strays.
fn mark_tick_by_tick(attack: Play, blown: [Size]) -> (List<Size?>, List<Size>) {
  var reactions = List<Size?>(), strays = List<Size>()
  var waited: Size? = none
  for tick in 0..=attack.last_tick() {
    waited = if waited is some(ticks) and ticks < 60 { ticks + 1 } else { none }
    if attack.plan.challenges.first_where(it => it.tick == tick) is some(challenge) {
      waited = if challenge.is_fair { none } else { 0 }
      if not challenge.is_fair { reactions.push(none) }
    }

    if not blown.has(tick) { continue }
    if waited.take() is some(ticks) {
      reactions[reactions.size - 1] = ticks
    } else {
      strays.push(tick)
    }
  }

  (reactions, strays)
}

// Whistling at a steady beat, from each starting tick in turn, puts a whistle on every tick.
test "whenever the whistles come, the marks agree with a slow model" (drill: Drill) {
  set_time_limit(120s)
  attack = Play(drill)
  for beat in [10, 37, 100, 800] {
    for first in 0..beat {
      var blown = List<Size>()
      for tick in first..=attack.last_tick() by beat { blown.push(tick) }

      marked = Review(attack, Route(starting_stance), blown)
      expect (marked.findings.map(it => it.reaction), marked.strays)
        == mark_tick_by_tick(attack, blown)
    }
  }
}
