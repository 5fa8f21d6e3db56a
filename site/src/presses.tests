import test_tabs { BrowserTab, css, open_blank_tab, role, wait }

with test_tabs

fn open_phone(width: Int, height: Int) -> BrowserTab {
  tab = open_blank_tab()
  tab.add_touch_screen()
  tab.resize(width, height)
  tab.visit("/")
  tab.set_frame_rate(10)
  tab
}

// The place on the screen that's these shares of the way across and down a control.
fn place_on(tab: BrowserTab, target: Str, across: F64, down: F64) -> (F64, F64) {
  box = tab.bounding_box(target)
  (box.x + box.width * across, box.y + box.height * down)
}

// Taps whatever is there by now.
fn tap_at(tab: BrowserTab, place: (F64, F64)) {
  whole = tab.bounding_box(css(".page"))
  tab.finger_down(css(".page"), place.0 - whole.x, place.1 - whole.y)
  tab.finger_up()
}

test "on a phone, a double tap on the start button doesn't blow the whistle" {
  set_time_limit(120s)
  tab = open_phone(390, 760)
  place = place_on(tab, "Start the play", 0.7, 0.5)
  tap_at(tab, place)
  wait(200ms)
  tap_at(tab, place)
  expect tab.texts(role(:status)) == ["0 whistles"]
}

test "on a phone on its side, a whistle just after the end doesn't skip the debrief" {
  set_time_limit(180s)
  tab = open_phone(667, 320)
  tab.tap("Start the play")
  place = place_on(tab, "Whistle", 0.6, 0.25)
  wait(30.8s)
  expect tab.is_visible("You could see 3 of 4 incidents")
  tap_at(tab, place)
  expect tab.is_visible("You could see 3 of 4 incidents")
}
