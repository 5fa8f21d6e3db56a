import test_tabs { BrowserTab, css, role, wait }
import ./helpers { open_page, umpire_on_map }

with test_tabs

fn open_phone(width: Int, height: Int) -> BrowserTab {
  open_page(has_touch: true, size: (width, height))
}

// The place on the screen that's these shares of the way across and down a control.
fn place_on(tab: BrowserTab, target: Str, across: F64, down: F64) -> (F64, F64) {
  box = tab.bounding_box(target)
  (box.x + box.width * across, box.y + box.height * down)
}

// Taps whatever is there by now.
fn tap_at(tab: BrowserTab, place: (F64, F64)) {
  whole = tab.bounding_box(css(".page"))
  tab.finger_down(css(".page"), place.0 - whole.x, place.1 - whole.y)
  tab.finger_up()
}

test "on a phone, a double tap on the start button doesn't blow the whistle" {
  set_time_limit(120s)
  tab = open_phone(390, 760)
  place = place_on(tab, "Start the play", 0.7, 0.5)
  tap_at(tab, place)
  wait(200ms)
  tap_at(tab, place)
  expect tab.texts(role(:status)) == ["0 whistles"]
}

test "on a phone on its side, a whistle just after the end doesn't skip the debrief" {
  set_time_limit(180s)
  tab = open_phone(667, 320)
  tab.tap("Start the play")
  place = place_on(tab, "Whistle", 0.6, 0.25)
  wait(30.8s)
  expect tab.is_visible("You could see 3 of 4 incidents")
  tap_at(tab, place)
  expect tab.is_visible("You could see 3 of 4 incidents")
}

const phones = [(390, 760), (375, 553), (667, 320)]

// Starts a play with two taps at about the same place, and checks that it then runs untouched.
fn start_by_double_tap(tab: BrowserTab, place: (F64, F64)) {
  tap_at(tab, place)
  wait(200ms)
  tap_at(tab, (place.0 + 5.0, place.1 - 5.0))
  wait(500ms)
  expect tab.texts(role(:status)) == ["0 whistles"] and not tab.is_visible("Paused")
  expect tab.attribute("Watch the ball", "aria-pressed") == "true"
  expect umpire_on_map(tab).0 == 1530.0
}

test "a double tap on any part of the start button does just what one tap does" {
  set_time_limit(300s)
  (width, height) = each(phones)
  tab = open_phone(width, height)
  for across in [0.1, 0.4, 0.7, 0.9] {
    for down in [0.15, 0.85] {
      tab.focus("Start the play")
      start_by_double_tap(tab, place_on(tab, "Start the play", across, down))
      tab.tap("Pause")
      tab.tap("Leave this play")
      wait(1s)
    }
  }
}

test "a tap meant for any of a play's controls leaves the debrief alone, and Try it again is one tap" {
  set_time_limit(300s)
  (width, height) = each(phones)
  tab = open_phone(width, height)
  tab.tap("Start the play")
  var places = List<(F64, F64)>()
  for target in ["Whistle", "Pause", "Run left", "Run right", "Watch the ball", css(".map")] {
    for share in [0.1, 0.5, 0.9] { places.push(place_on(tab, target, 0.6, share)) }
  }

  wait(30.8s)
  (shown, map) = (tab.screen(), tab.bounding_box(css(".map")))
  expect tab.is_visible("Try it again")
  for place in places {
    tap_at(tab, place)
    expect tab.screen() == shown and tab.bounding_box(css(".map")) == map
  }

  wait(500ms)
  start_by_double_tap(tab, place_on(tab, "Try it again", 0.5, 0.9))
}

// The suggested route may set off at once, so the trainee has to be able to.
test "another control works as soon as a play starts, and the same place does after half a second" {
  set_time_limit(120s)
  tab = open_phone(390, 760)
  place = place_on(tab, "Start the play", 0.7, 0.5)
  tap_at(tab, place)
  tab.finger_down("Run right", 10.0, 10.0, finger: 2)
  expect tab.attribute("Run right", "aria-pressed") == "true"
  tab.finger_up(finger: 2)
  wait(600ms)
  tap_at(tab, place)
  expect tab.texts(role(:status)) == ["1 whistle"]
}
