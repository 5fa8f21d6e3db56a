import test_tabs { BrowserTab, css, role, wait }
import ../helpers { debrief_of_play, debrief_of_play_12, finish_play, numbers_in }
import ../rules/court { last_spot, place_of }
import ../rules/drill { Drill }
import ../rules/sight

with test_tabs

test "each incident has its sightline, and an account of what went wrong" {
  set_time_limit(180s)
  tab = debrief_of_play_12([10.4s])
  own = ".sightline:not(.faint):not(.suggested)"
  expect tab.texts(css(".pin")) == ["1", "2", "3", "4"]
    and tab.texts(css(".pin.clear")) == ["2", "3"]
  expect tab.has_text(role(:tabpanel), "It was 46° to your right, outside your view.")
  expect tab.has_text(role(:tabpanel), "The guide didn't see that one either.")
  expect numbers_in(tab, "{own} .lost", "d") == [1530.0, 1625.0, 2745.0, 705.0]
  expect tab.texts(css("figcaption")) == ["Your view", "From the suggested route, close up"]

  tab.click("Incident 2")
  expect tab.texts(css(".account p"))
    == ["You had a clear view from 6.1 m. You whistled after 0.50 s."]
  expect numbers_in(tab, "{own}.clear .reached", "d") == [1530.0, 1625.0, 2070.0, 1332.0]

  tab.click("Incident 4")
  expect tab.texts(css(".account h3")) == ["View blocked. Contact by Green C on Gold C"]
  expect tab.has_text(role(:tabpanel), "Green WA was in the way.")
  expect numbers_in(tab, "{own} .blocker", "cx") == [1922.0]
  expect numbers_in(tab, "{own} .lost", "d") == [1923.6, 1160.4, 2494.0, 487.0]

  // The suggested umpire is off the court, at the start of a clear line to the same place.
  suggested = numbers_in(tab, ".umpire.suggested", "transform")
  expect suggested[0] == 3150.0 or suggested[1] == 1625.0
  expect numbers_in(tab, ".sightline.suggested.clear .reached", "d")
    == [suggested[0], suggested[1], 2494.0, 487.0]
  expect tab.count(css("figure.suggested .burst")) == 1 and tab.count(css("figure .burst")) == 1
}

test "a replay stops at its incident, or wherever it's interrupted" {
  set_time_limit(180s)
  tab = debrief_of_play_12([])
  tab.click("Incident 2")
  tab.click("Replay the build-up")
  expect tab.texts(css(".clock")) == ["6.90 s"] and tab.has_text(role(:tabpanel), "Obstruction")

  // A replay runs at the play's own speed, or the suggested umpire would seem to be faster.
  wait(1s)
  before = tab.value("Replay time").to_int() else panic("the slider has a whole tick")
  wait(1s)
  expect tab.value("Replay time") == "{before + 20}"
  wait(2s)
  expect tab.texts(css(".clock")) == ["9.90 s"] and not tab.is_visible("Stop")

  tab.click("Replay it all")
  expect tab.texts(css(".clock")) == ["0.00 s"] and tab.is_visible("Stop")
  wait(500ms)
  tab.click("Incident 4")
  wait(1s)
  expect tab.texts(css(".clock")) == ["21.55 s"]

  tab.click("Replay it all")
  tab.type("Replay time", "305")
  wait(1s)
  expect tab.texts(css(".clock")) == ["15.25 s"] and tab.has_text(role(:tabpanel), "by Green GD")
  expect numbers_in(tab, ".chart .now", "d")[0] == 330.0
}

test "pressing the number of the incident that's already chosen goes to its moment" {
  set_time_limit(300s)
  tab = debrief_of_play(:schools, 1, [])
  tab.click("Replay it all")
  wait(31s)
  expect tab.texts(css(".clock")) == ["30.50 s"]
  tab.click("Incident 4")
  expect tab.texts(css(".clock")) == ["23.50 s"]
  expect tab.texts(css("figcaption"))
    == ["Your view, close up", "From the suggested route, close up"]

  tab.type("Replay time", "22")
  expect tab.texts(css(".clock")) == ["1.10 s"]
  tab.click("Incident 1")
  expect tab.texts(css(".clock")) == ["6.95 s"]

  tab.click("Replay the build-up")
  wait(1s)
  expect tab.is_visible("Stop")
  tab.click("Incident 1")
  expect tab.texts(css(".clock")) == ["6.95 s"] and not tab.is_visible("Stop")
}

const fouls_in_schools_1 = [139, 249, 374, 470]

// The clock, the chosen incident, and whether a replay is running.
fn shown_by(tab: BrowserTab) -> (Text, Text, Bool) {
  (tab.texts(css(".clock"))[0], tab.name_of(css("[aria-selected=true]")), tab.is_visible("Stop"))
}

test "whatever came before, a number ends any replay and goes to its moment, however it's pressed" {
  set_time_limit(300s)
  ways: List<Text> = each(["mouse", "enter", "space"], ["touch"])
  tab = debrief_of_play(:schools, 1, [], has_touch: ways.has("touch"))
  wait(1s)

  // Every number is pressed with the first incident chosen, and with itself chosen.
  for way in ways {
    for index, tick in fouls_in_schools_1 {
      number = "Incident {index + 1}"
      for before in ["the slider", "Replay the build-up", "Replay it all"] {
        tab.type("Replay time", "{tick + 10}")
        if before != "the slider" { tab.click(before) }
        wait(600ms)
        match way {
          "mouse" => tab.click(number)
          "touch" => tab.tap(number)
          else => tab.press_in(number, way)
        }

        wait(200ms)
        expect shown_by(tab) == (advice.seconds(tick), number, false)
      }
    }
  }

  // The empty part of the row of numbers isn't a number.
  tab.type("Replay time", "22")
  tab.point_at(css("[role=tablist]"), tab.bounding_box(css("[role=tablist]")).width - 5.0, 10.0)
  tab.pointer_down()
  tab.pointer_up()
  expect shown_by(tab) == ("1.10 s", "Incident 1", false)
}

test "the arrow keys and End go from number to number, and end a replay" {
  set_time_limit(180s)
  tab = debrief_of_play(:schools, 1, [])
  tab.click("Incident 2")
  for (key, clock, number) in [
    ("right", "18.70 s", 3), ("end", "23.50 s", 4), ("right", "6.95 s", 1),
  ] {
    tab.press(key)
    expect shown_by(tab) == (clock, "Incident {number}", false)
  }

  tab.click("Replay it all")
  wait(1s)
  tab.press_in("Incident 1", "right")
  wait(200ms)
  expect shown_by(tab) == ("12.45 s", "Incident 2", false)
}

test "a build-up leaves nothing behind, for a replay of it all or for the next debrief" {
  set_time_limit(300s)
  tab = debrief_of_play(:schools, 1, [])
  tab.click("Incident 4")
  tab.click("Replay the build-up")
  wait(500ms)
  tab.click("Stop")
  tab.click("Replay it all")
  expect shown_by(tab) == ("0.00 s", "Incident 1", true)
  wait(31s)
  expect shown_by(tab) == ("30.50 s", "Incident 4", false)
  expect tab.texts(css("figcaption")) == ["Your view", "From the suggested route"]

  tab.click("Replay the build-up")
  wait(500ms)
  tab.click("Try it again")
  finish_play(tab, [])
  expect shown_by(tab) == ("6.95 s", "Incident 1", false)
}

test "stopping a build-up early keeps its incident, until the slider is moved" {
  set_time_limit(180s)
  tab = debrief_of_play(:schools, 1, [])
  tab.click("Incident 4")
  tab.click("Replay the build-up")
  wait(500ms)
  tab.click("Stop")
  expect tab.texts(css(".clock")) == ["21.00 s"]
  expect tab.texts(css(".account h3")) == ["Missed in plain view. Contact by Green WD on Gold WA"]

  tab.click("Replay the build-up")
  expect shown_by(tab) == ("20.50 s", "Incident 4", true)
  wait(4s)
  expect shown_by(tab) == ("23.50 s", "Incident 4", false)
  tab.type("Replay time", "420")
  expect shown_by(tab) == ("21.00 s", "Incident 3", false)
}

// A tie goes to the earlier one.
fn nearest_in_schools_1(tab: BrowserTab) -> Text {
  now = tab.value("Replay time").to_int() else panic("the slider has a whole tick")
  passed = [194, 311, 422].count(midway => midway < now)
  "Incident {passed + 1}"
}

test "a build-up keeps its incident wherever it's stopped, and other moves choose the nearest" {
  set_time_limit(300s)
  tab = debrief_of_play(:schools, 1, [])
  for index, tick in fouls_in_schools_1 {
    number = "Incident {index + 1}"
    for length in [0s, 300ms, 1s, 2.5s] {
      if length == 0s { tab.type("Replay time", "{tick + 10}") }
      tab.click("Replay the build-up")
      expect shown_by(tab) == (advice.seconds(tick - 60), number, true)
      wait(length)
      (clock, _, _) = shown_by(tab)
      tab.click("Stop")
      wait(200ms)
      expect shown_by(tab) == (clock, number, false)
    }
  }

  // This sets off with the last incident chosen, and is stopped just after it changes to the
  // second.
  tab.click("Replay it all")
  for _ in 0..5 {
    wait(2s)
    expect shown_by(tab).1 == nearest_in_schools_1(tab)
  }

  tab.click("Stop")
  expect shown_by(tab) == ("10.00 s", "Incident 2", false)
  for tick in [0, 194, 195, 311, 312, 422, 423, 610] {
    tab.click("Incident 2")
    tab.type("Replay time", "{tick}")
    expect shown_by(tab) == (advice.seconds(tick), nearest_in_schools_1(tab), false)
  }
}

test "a trainee who takes the advice sees everything, and is offered no route" {
  set_time_limit(180s)
  tab = debrief_of_play(:schools, 1, [])
  tab.click("Incident 3")
  expect tab.has_text(role(:tabpanel), "The nearest clear view was 4.2 m to your right.")
  expect tab.count(css(".route.suggested")) == 1

  // That's spot 30, and the map and the chart both start their clear stretch half a spot before it.
  expect numbers_in(tab, ".stretches", "d")[..2] == [1940.0, 1625.0]
  expect tab.count(css(`.bar.open[d^="M 388.8"][d*=" 122.5 V"]`)) == 1

  tab.click("Try it again")
  for (pause, x) in [(14s, 1950.0), (5s, 1530.0)] {
    wait(pause)
    tab.point_at(css(".map"), x, 1625.0)
    tab.pointer_down()
    tab.pointer_up()
  }

  wait(12s)
  expect tab.is_visible("You could see 4 of 4 incidents")
    and tab.is_visible("No route would have seen more.")
  expect tab.count(css(".suggested")) == 0
}

// A leg is on the track if it keeps to the sideline's part or to the goal line's.
fn is_along_the_track(from: [F64], to: [F64]) -> Bool {
  [from, to].all(end => end[1] == 1625.0 and 1350.0 <= end[0] <= 3150.0)
    or [from, to].all(end => end[0] == 3150.0 and 825.0 <= end[1] <= 1625.0)
}

test "the map's suggested route goes round the corner of the court, and through each stop" {
  set_time_limit(180s)
  tab = debrief_of_play(:schools, 5, [])
  points = numbers_in(tab, ".covered", "d").chunks(2).map(point => point.list())
  expect points[0] == [1530.0, 1625.0] and points.any(point => point[1] < 1525.0)
  for i in 1..points.size { expect is_along_the_track(points[i - 1], points[i]) }

  for number in 1..=4 {
    tab.click("Incident {number}")
    stop = ".covered ~ .stop:nth-of-type({number})"
    place = numbers_in(tab, stop, "cx") + numbers_in(tab, stop, "cy")
    expect points.has(place) and numbers_in(tab, ".umpire.suggested", "transform")[..2] == place
    expect numbers_in(tab, ".sightline.suggested.clear .reached", "d")[..2] == place
  }

  // Unlike the map during a play, this one shows where the hidden players were.
  expect tab.count(css(".map.shows-hidden")) == 1
}

// Whether one of a path's legs runs over the point. A leg of no length isn't drawn.
fn is_painted(path: Str, x: F64, y: F64) -> Bool {
  for piece in path.split('M') {
    var numbers = piece.words().list().filter_map(word => word.to_float())
    if piece.has('V') { numbers.insert(2, copy numbers[0]) }
    for i in 2..numbers.size by 2 {
      (x1, y1, x2, y2) = (numbers[i - 2], numbers[i - 1], numbers[i], numbers[i + 1])
      is_between = min(x1, x2) <= x <= max(x1, x2) and min(y1, y2) <= y <= max(y1, y2)
      if is_between and (x1, y1) != (x2, y2) { return true }
    }
  }

  false
}

test "the map shows the clear view that the advice names, even if it's only one spot wide" {
  set_time_limit(180s)
  tab = debrief_of_play(:schools, 17, [])
  tab.click("Incident 4")
  expect tab.has_text(role(:tabpanel), "The nearest clear view was 9.0 m to your right.")
  expect is_painted(tab.attribute(css(".stretches"), "d") else "", 1530.0 + 900.0, 1625.0)
}

// These have gaps of one spot, in the middle of the track and at its end.
test "the map and the chart paint every spot with a clear line to an incident, and no other" {
  set_time_limit(180s)
  number = each(17, 18)
  tab = debrief_of_play(:schools, number, [])
  for index, incident in Play(Drill { level: :schools, number }).incidents {
    tab.click("Incident {index + 1}")
    on_map = tab.attribute(css(".stretches"), "d") else panic("the map has no stretches")

    // A spot is one unit high on the chart, and spot 0 is at 152.
    bar = ".bar.open:nth-child({index + 1} of .open)"
    on_chart = tab.attribute(css(bar), "d") else panic("the chart has no bar")
    bar_x = numbers_in(tab, bar, "d")[0]
    for spot in 0..=last_spot {
      place = place_of(spot)
      is_clear = sight.nearest_blocker(place, incident.place, incident.bodies) is none
      expect is_painted(on_chart, bar_x, 152.0 - F64(spot)) == is_clear
      expect is_painted(on_map, F64(place.x), F64(place.y)) == is_clear
    }
  }
}
