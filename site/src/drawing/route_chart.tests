import test_tabs { BrowserTab, css, wait }
import ../helpers { debrief_of_play, finish_play, numbers_in, start_play }

with test_tabs

test "the chart draws the trainee's own run, and a suggestion that's no faster" {
  set_time_limit(180s)
  tab = start_play()
  tab.key_down("d")
  tab.key_down("left")
  finish_play(tab, [])

  // A line has an x and a y for each tick. A spot is one unit high, and spot 0 is at 152.
  (own, suggested) = (numbers_in(tab, ".route.own", "d"), numbers_in(tab, ".route.suggested", "d"))
  expect own[..2] == [70.0, 143.0] and suggested[..2] == [70.0, 143.0]

  // The key went down during the first tick, so 61 ticks make 60 steps.
  expect own[2 * 61..2 * 62] == [122.0, 83.0] and own[2 * 610..] == [590.0, 22.0]
  expect suggested != own
  for tick in 1..=610 {
    expect (suggested[2 * tick + 1] - suggested[2 * tick - 1]).abs() <= 1.0
  }

  // At the first incident, 139 ticks in, the trainee had already reached the post.
  tab.click("Incident 1")
  expect numbers_in(tab, ".sightline:not(.faint):not(.suggested) .reached", "d")[..2]
    == [3150.0, 825.0]
}

// A line has an x and a y for each tick.
fn is_level_around(tab: BrowserTab, line: Str, tick: Int) -> Bool {
  points = numbers_in(tab, line, "d").chunks(2).map(point => point.list())
  points[tick - 10..tick + 11].all(point => point[1] == points[tick][1])
}

fn suggested_place(tab: BrowserTab) -> List<F64> {
  numbers_in(tab, ".umpire.suggested", "transform")[..2].list()
}

test "the suggested route is level on the chart round each foul, and stops to look in a replay" {
  set_time_limit(180s)
  tab = debrief_of_play(:schools, 1, [])
  for tick in [139, 249, 374, 470] { expect is_level_around(tab, ".route.suggested", tick) }

  tab.click("Incident 1")
  stop = suggested_place(tab)
  tab.click("Replay the build-up")
  expect tab.texts(css(".clock")) == ["3.95 s"] and suggested_place(tab) != stop
  var frames_checked = 0
  while tab.is_visible("Stop") {
    wait(100ms)
    tick = tab.value("Replay time").to_int() else panic("the slider has a whole tick")
    if tick < 129 { continue }
    expect suggested_place(tab) == stop
    frames_checked += 1
  }

  expect frames_checked >= 5 and tab.texts(css(".clock")) == ["6.95 s"]
}

test "in National 1 the suggested route stands for all six fouls, and the guide doesn't" {
  set_time_limit(180s)
  tab = debrief_of_play(:national, 1, [])
  expect tab.texts(css(".tally .total")) == ["0", "2", "4", "0"]
  [own, suggested] = tab.texts(css(".kept-up b")) else panic("there are two routes")
  expect own == "Kept up: 21%"
  expect suggested.replace("Suggested route: ", "").replace("%", "").to_int() is some(60..=100)

  fouls = [65, 191, 277, 399, 488, 651]
  expect fouls.all(tick => is_level_around(tab, ".route.suggested", tick))
  expect not fouls.all(tick => is_level_around(tab, ".route.guide", tick))
}
