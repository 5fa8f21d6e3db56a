import test_tabs { BrowserTab, css, open_blank_tab, role, wait }
import ./rules/attempt { Attempt }
import ./rules/controls { Controls }
import ./rules/court { Point }
import ./rules/drill { Drill, Level }
import ./rules/play { Incident, Play }
import ./rules/players { defender }
import ./rules/review { Lesson, Review }
import ./rules/route { Route }

// Ten frames a second is the fewest at which play keeps to the clock.
pub fn open_page(has_touch: Bool = false, size: (Int, Int)? = none) -> BrowserTab {
  tab = open_blank_tab()
  if has_touch { tab.add_touch_screen() }
  if size is some((width, height)) { tab.resize(width, height) }
  tab.visit("/")
  tab.set_frame_rate(10)
  tab
}

pub fn start_play(level: Level = :schools, number: Int = 1, has_touch: Bool = false) -> BrowserTab {
  tab = open_page(has_touch)

  // A page with no logbook offers Schools 1.
  if level != :schools { tab.click(level.title) }
  if number != 1 { tab.type("Play number", "{number}") }
  tab.click("Start the play")
  tab
}

pub fn start_guided_play() -> BrowserTab {
  tab = open_page()
  tab.click("Show the guide")
  tab.click("Start the play")
  tab
}

// Where the map draws the trainee: x, y and the heading.
pub fn umpire_on_map(tab: BrowserTab) -> (F64, F64, F64) {
  [x, y, heading] = numbers_in(tab, ".umpire:not(.suggested)", "transform") else panic("no umpire")
  (x, y, heading)
}

pub fn numbers_in(tab: BrowserTab, selector: Str, attribute: Str) -> List<F64> {
  text = tab.attribute(css(selector), attribute) else panic("{selector} has no {attribute}")
  text.replace("(", " ").replace(")", " ").words().list().filter_map(word => word.to_float())
}

// Umpires the rest of a play, and whistles at each of these times since now.
pub fn finish_play(tab: BrowserTab, whistles: [Duration]) {
  left = tab.texts(role(:timer))[0].cut(' ').0.to_int() else panic("the timer has whole seconds")
  var now = 0s
  for time in whistles {
    wait(time - now)
    tab.press("space")
    now = time
  }

  // The debrief ignores presses for its first half second.
  wait(1s * left - now + 500ms)
}

// Umpires Schools play 12 without leaving (1530, 1625) or looking away from the ball. Its
// incidents:
// 1. At 4.50 s and (2745, 705), on a bearing of 323 while the umpire faces 277.
// 2. At 9.90 s and (2070, 1332), in the open.
// 3. At 15.55 s and (2902, 552), in the open.
// 4. At 21.55 s and (2494, 487). Green WA is at (1922, 1159), 2 cm from the sightline.
pub fn debrief_of_play_12(whistles: [Duration]) -> BrowserTab {
  debrief_of_play(:schools, 12, whistles)
}

pub fn debrief_of_play(
  level: Level,
  number: Int,
  whistles: [Duration],
  has_touch: Bool = false,
) -> BrowserTab {
  tab = start_play(level, number, has_touch)
  finish_play(tab, whistles)
  tab
}

// A logbook from before the guide, when a lucky guess was only a guess. It has Schools 1, with
// three good calls and a lucky guess.
pub const old_logbook = `{"entries": [{"serial": 1, "drill": {"level": "schools", "number": 1}, "incidents": 4, "seen": 3, "good": 3, "position": 0, "reaction": 0, "guess": 1}]}`

// Each cell of the table with this label is whole and in the window, and nothing scrolls sideways.
pub fn expect_table_fits(tab: BrowserTab, label: Str, rows: Int, columns: Int, width: Int) {
  expect not tab.overflows_horizontally(css("html"))
  expect not tab.overflows_horizontally(role(:region, label))
  for row in 1..=rows {
    for column in 1..=columns {
      cell = css(".data-table tbody tr:nth-of-type({row}) > :nth-child({column})")
      box = tab.bounding_box(cell)
      expect 0.0 <= box.x < box.x + box.width <= F64(width)
      expect not tab.overflows_horizontally(cell)
    }
  }
}

// The route of a trainee who never runs or turns, and so watches the ball from halfway.
pub fn idle_run(attack: Play) -> Route {
  var idle = Attempt()
  idle.advance(attack, Controls(), F64(attack.last_tick()))
  idle.run
}

// Her marks, if she whistles at these ticks.
pub fn idle_review(attack: Play, blown: [Size]) -> Review {
  Review(attack, idle_run(attack), blown)
}

// Good calls, Poor position, Slow reactions and Guesses.
pub fn totals(marked: Review) -> List<Int> { Lesson.all.map(lesson => marked.count(lesson)) }

// A contact by Green C. Unless it's put elsewhere, it's ten metres straight across the court from
// spot 40, which is at (2150, 1625). The bodies are in the players' order, so the first is Gold GS.
pub fn contact(
  tick: Size = 100,
  place: Point = Point { x: 2150, y: 625 },
  bodies: [Point] = [],
) -> Incident {
  Incident { tick, foul: :contact, offender: defender(:centre), place, bodies }
}

// The seven plays that were replaced, because no route saw every incident in them.
pub const replaced_plays: List<Drill> = [
  Drill { level: :schools, number: 741 },
  Drill { level: :club, number: 259 },
  Drill { level: :club, number: 266 },
  Drill { level: :club, number: 457 },
  Drill { level: :national, number: 482 },
  Drill { level: :national, number: 513 },
  Drill { level: :national, number: 608 },
]
