import test_tabs { BrowserTab, css, role, wait }
import ../helpers { debrief_of_play, numbers_in, open_page }

with test_tabs

// A line has an x and a y for each tick.
fn is_level_around(tab: BrowserTab, line: Str, tick: Int) -> Bool {
  points = numbers_in(tab, line, "d").chunks(2).map(point => point.list())
  points[tick - 10..tick + 11].all(point => point[1] == points[tick][1])
}

fn suggested_place(tab: BrowserTab) -> List<F64> {
  numbers_in(tab, ".umpire.suggested", "transform")[..2].list()
}

test "the suggested route is level on the chart round each foul, and stops to look in a replay" {
  set_time_limit(180s)
  tab = debrief_of_play(:schools, 1, [])
  for tick in [139, 249, 374, 470] { expect is_level_around(tab, ".route.suggested", tick) }

  tab.click("Incident 1")
  stop = suggested_place(tab)
  tab.click("Replay the build-up")
  expect tab.texts(css(".clock")) == ["3.95 s"] and suggested_place(tab) != stop
  var frames_checked = 0
  while tab.is_visible("Stop") {
    wait(100ms)
    tick = tab.value("Replay time").to_int() else panic("the slider has a whole tick")
    if tick < 129 { continue }
    expect suggested_place(tab) == stop
    frames_checked += 1
  }

  expect frames_checked >= 5 and tab.texts(css(".clock")) == ["6.95 s"]
}

test "in National 1 the suggested route stands for all six fouls, and the guide doesn't" {
  set_time_limit(180s)
  tab = debrief_of_play(:national, 1, [])
  expect tab.texts(css(".tally .total")) == ["0", "2", "4", "0"]
  [own, suggested] = tab.texts(css(".kept-up b")) else panic("there are two routes")
  expect own == "Kept up: 21%"
  expect suggested.replace("Suggested route: ", "").replace("%", "").to_int() is some(60..=100)

  fouls = [65, 191, 277, 399, 488, 651]
  expect fouls.all(tick => is_level_around(tab, ".route.suggested", tick))
  expect not fouls.all(tick => is_level_around(tab, ".route.guide", tick))
}

test "a foul that she sees on the run is still a good call" {
  set_time_limit(180s)
  tab = open_page()
  tab.set_frame_rate(20)
  tab.click("Start the play")
  wait(11.95s)
  tab.key_down("d")
  wait(1s)
  tab.key_up("d")
  tab.press("space")
  tab.set_frame_rate(10)
  wait(18s)

  // A spot is one unit high on the chart, and the foul is 249 ticks in.
  own = numbers_in(tab, ".route.own", "d")
  expect own[2 * 244 + 1] - own[2 * 254 + 1] == 10.0
  expect tab.texts(css(".calls .verdict"))[1] == "Good call"
  expect tab.texts(css(".tally .total")) == ["1", "1", "2", "0"]
}

test "the help tells her to stop and look" {
  tab = open_page()
  tab.click("How it works")
  expect tab.has_text(role(:dialog), "When you expect a challenge, stop and look")
}
