import ./court { Point }
import ./players { defender }
import ./route { Stance }

// The umpire stands at (2150, 1625) throughout, and faces across the court.
fn review_of(incidents: [Incident], blown: [Size]) -> Review {
  Review(incidents, Route(Stance { spot: 40, heading: 270 }), blown)
}

fn open(tick: Size) -> Incident {
  Incident {
    tick,
    foul: :contact,
    offender: defender(:centre),
    place: Point { x: 2150, y: 600 },
    bodies: [],
  }
}

fn screened(tick: Size) -> Incident {
  Incident { ..open(tick), bodies: [Point { x: 2150, y: 900 }] }
}

fn aside(tick: Size) -> Incident { Incident { ..open(tick), place: Point { x: 3000, y: 1400 } } }

test "each way of calling or missing an incident gets its own verdict" {
  marked = review_of(
    [open(100), open(200), open(300), screened(400), aside(500), screened(600), aside(700)],
    [50, 120, 221, 605, 760],
  )
  expect marked.findings.map(it => it.verdict())
    == [:called, :late, :missed, :blocked, :facing_away, :guessed, :guessed]
  expect marked.findings[1].reaction == 21
  expect marked.strays == [50]
  expect Lesson.all.map(lesson => marked.count(lesson)) == [1, 2, 2, 3]
  expect marked.seen() == 3
}

// This is more than a play has room for, of incidents or of whistles.
type Ticks = List<u8> where it.size <= 80

test "every whistle is counted once, as an answer or as a stray" (ticks: Ticks, blown: Ticks) {
  marked = review_of(ticks.map(tick => open(tick)), blown.map(tick => Size(tick)))
  expect marked.findings.count(it => it.reaction is not none) + marked.strays.size == blown.size
}

test "one whistle earns one call, however close together the incidents are" {
  marked = review_of([open(100), open(100), open(105)], [110])
  expect marked.findings.map(it => it.verdict()) == [:missed, :missed, :called]
  expect marked.strays == []
}

test "a review may have no incidents, or no whistles" {
  expect review_of([], [5, 50]) == Review { findings: [], strays: [5, 50] }
  expect Lesson.all.map(lesson => review_of([open(100)], []).count(lesson)) == [0, 0, 1, 0]
}
