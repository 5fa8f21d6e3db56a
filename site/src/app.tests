import test_tabs { becomes_true, css, role, wait }
import ./helpers { numbers_in, open_page, start_play, umpire_on_map }

with test_tabs

test "nothing moves or whistles before the play starts" {
  tab = open_page()
  tab.key_down("d")
  wait(1s)
  expect umpire_on_map(tab) == (1530.0, 1625.0, 270.0)
  expect tab.count(css(".map .player")) == 14
}

test "D runs at four metres a second, round the corner and no further than the post" {
  set_time_limit(120s)
  tab = start_play()
  tab.key_down("d")
  wait(1s)
  before = umpire_on_map(tab).0
  wait(1s)
  expect umpire_on_map(tab).0 - before == 400.0
  wait(6s)
  expect umpire_on_map(tab).0 == 3150.0 and umpire_on_map(tab).1 == 825.0
  tab.key_up("d")
  tab.key_down("a")
  wait(8s)
  expect umpire_on_map(tab).0 == 1350.0 and umpire_on_map(tab).1 == 1625.0
}

test "each key and its button move the umpire the way that they say, until they're let go" {
  set_time_limit(180s)
  (key, button, run, turn) = each(
    ("a", "Run left", -80.0, 0.0),
    ("d", "Run right", 80.0, 0.0),
    ("left", "Turn left", 0.0, -20.0),
    ("right", "Turn right", 0.0, 20.0),
  )
  by_key = each(true, false)
  tab = start_play()
  wait(500ms)
  before = umpire_on_map(tab)
  if by_key {
    tab.key_down(key)
    wait(200ms)
    tab.key_up(key)
  } else {
    tab.hover(button)
    tab.pointer_down()
    wait(200ms)
    tab.pointer_up()
  }

  wait(500ms)
  after = umpire_on_map(tab)
  expect after.0 - before.0 == run
  if turn != 0.0 {
    expect after.2 - before.2 == turn
    if by_key { tab.press("up") } else { tab.click("Watch the ball") }
    wait(500ms)
    expect umpire_on_map(tab) == before
  }
}

test "turning away fades every player, and watching the ball brings some back" {
  tab = start_play()
  tab.key_down("right")
  wait(1800ms)
  tab.key_up("right")
  wait(1s)
  expect tab.count(css(".map .player.hidden")) == 14
  expect tab.count(css(".map .ball.hidden")) == 1 and tab.count(css(".athlete")) == 0
  expect tab.attribute("Watch the ball", "aria-pressed") == "false"
  tab.press("up")
  wait(1s)
  expect tab.count(css(".map .player.hidden")) < 14
}

test "a double tap or a held key is one whistle" {
  tab = start_play()
  tab.press("space")
  tab.press("space")
  expect tab.texts(role(:status)) == ["1 whistle"]
  wait(1s)
  tab.key_down("space")
  wait(1s)
  tab.key_repeat("space")
  tab.key_up("space")
  expect tab.texts(role(:status)) == ["2 whistles"]
}

test "a press after 0.4 s is the same whistle, and one after 0.5 s is another" {
  tab = open_page()
  tab.click("Sound")
  tab.click("Start the play")
  wait(1s)
  tab.press("space")
  wait(400ms)
  tab.press("space")
  expect tab.texts(role(:status)) == ["1 whistle"]
  wait(100ms)
  tab.press("space")
  expect tab.texts(role(:status)) == ["2 whistles"]
}

test "a long press of the button is one whistle, and Enter works on it too" {
  tab = start_play()
  tab.hover("Whistle")
  tab.pointer_down()
  wait(1s)
  tab.pointer_up()
  expect tab.texts(role(:status)) == ["1 whistle"]
  tab.press_in("Whistle", "enter")
  expect tab.texts(role(:status)) == ["2 whistles"]
}

test "Space whistles even when another button has the focus" {
  tab = start_play()
  tab.press_in("Pause", "space")
  expect tab.texts(role(:status)) == ["1 whistle"]
  expect not tab.is_visible("Paused")
}

test "a pause stops the clock and the whistle, and lets go of the keys" {
  tab = start_play()
  tab.key_down("d")
  wait(1s)
  tab.press("p")
  expect tab.is_visible("Paused")
  wait(5s)
  tab.click("Whistle")
  expect tab.texts(role(:timer)) == ["30 s left"] and tab.texts(role(:status)) == ["0 whistles"]
  tab.click("Resume")
  wait(1s)
  stopped = umpire_on_map(tab).0
  wait(1s)
  expect umpire_on_map(tab).0 == stopped and tab.texts(role(:timer)) == ["28 s left"]
}

test "a play that's left starts afresh" {
  tab = start_play()
  tab.key_down("d")
  tab.key_down("left")
  tab.press("space")
  wait(2s)
  tab.click("Pause")
  tab.click("Leave this play")
  tab.click("Start the play")
  expect tab.texts(role(:timer)) == ["31 s left"] and tab.texts(role(:status)) == ["0 whistles"]
  wait(1s)
  expect umpire_on_map(tab).0 == 1530.0
  expect tab.attribute("Watch the ball", "aria-pressed") == "true"
}

test "pressing the map runs to a place outside the lines, and looks at one inside" {
  set_time_limit(120s)
  tab = start_play()
  for (x, y) in [(2150.0, 1700.0), (2650.0, 1125.0)] {
    tab.point_at(css(".map"), x, y)
    tab.pointer_down()
    tab.pointer_up()
  }

  tab.point_at(css(".map"), 1000.0, 1700.0)
  wait(500ms)
  expect umpire_on_map(tab).0 <= 1730.0
  wait(2s)
  expect umpire_on_map(tab) == (2150.0, 1625.0, 315.0)
}

test "one thumb whistles while the other runs, and an interrupted touch stops the run" {
  tab = start_play()
  tab.finger_down("Run right", 10.0, 10.0)
  wait(1s)
  tab.finger_down("Whistle", 10.0, 10.0, finger: 2)
  expect tab.texts(role(:status)) == ["1 whistle"]
  tab.cancel_touch()
  wait(500ms)
  stopped = umpire_on_map(tab).0
  wait(1s)
  expect stopped > 1800.0 and umpire_on_map(tab).0 == stopped
}

test "a play can't start without a number from 1 to 999" {
  tab = open_page()
  for wrong in ["", "0", "1000", "two"] {
    tab.type("Play number", wrong)
    tab.press("enter")
    expect tab.is_disabled("Start the play") and tab.is_visible("Choose a play from 1 to 999.")
  }

  tab.type("Play number", "999")
  tab.click("National")
  tab.click("Start the play")
  expect tab.texts(role(:timer)) == ["37 s left"]
}

test "a foul in plain view flashes, and then the crowd appeals" {
  tab = start_play()
  wait(6.8s)
  expect tab.count(css(".burst")) == 0
  wait(300ms)
  expect tab.count(css(".eye-view .burst")) == 1 and tab.count(css(".map .burst")) == 1
  wait(600ms)
  expect tab.count(css(".burst")) == 0 and tab.is_visible("Call it nuh, ump!")
}

test "the play waits through a stall, so that a foul isn't skipped" {
  tab = start_play()
  wait(6s)
  expect tab.texts(role(:timer)) == ["25 s left"]

  // The first foul is at 6.95 s, and its flash would be over before the stall is.
  tab.set_frame_rate(1)
  wait(4s)
  expect tab.texts(role(:timer)) == ["25 s left"] and tab.count(css(".burst")) == 0
  tab.set_frame_rate(10)
  expect becomes_true(2s, () => tab.count(css(".eye-view .burst")) == 1)
}

test "the sound stays off after a reload, and a whistle still shows" {
  tab = open_page()
  tab.click("Sound")
  tab.reload()
  expect tab.attribute("Sound", "aria-pressed") == "false"
  tab.click("Start the play")
  tab.press("space")
  expect tab.count(css(".blast")) == 1
}

test "opening the help or leaving the tab pauses the play" {
  tab = start_play()
  tab.click("How it works")
  wait(3s)
  tab.click("Got it")
  expect tab.texts(role(:timer)) == ["31 s left"]
  tab.click("Resume")
  expect not tab.is_visible("Paused")
  tab.hide()
  tab.show()
  expect tab.is_visible("Paused")
}

test "a play fits a laptop or a phone without scrolling" {
  set_time_limit(120s)
  tab = start_play()
  for (width, height) in [(1366, 660), (390, 760), (800, 380)] {
    tab.resize(width, height)
    whole = tab.bounding_box(css(".courtside"))
    expect whole.y + whole.height <= F64(height) and not tab.overflows_horizontally(css("html"))
  }
}

test "clicking and typing at random breaks nothing" {
  set_time_limit(180s)
  open_page().run_random_steps(30)
}

test "the umpire's view draws near players over far ones, and fades the hidden" {
  tab = open_page()
  expect tab.texts(css(".athlete text"))
    == ["GK", "WD", "WA", "WA", "WD", "C", "GD", "GA", "C", "GD"]

  // Gold C is behind her marker, and the other two are just past the edges of the view.
  expect tab.texts(css(".athlete.hidden.gold text")) == ["GK", "C"]
  expect tab.texts(css(".athlete.hidden.green text")) == ["GD"]
}

test "in the middle of a play, those who are hidden now are the ones that fade" {
  tab = start_play()
  wait(10.5s)

  // From (1530, 1625), Gold GD at (1799, 1018) covers both Gold C at (1822, 896) and Gold WA at
  // (1994, 651). Green GD is behind Gold GA, and Green WD behind Green C. Gold GK and Green GS are
  // at the far end, outside the view.
  expect tab.attribute(css(".map .gold", text: "GD"), "transform") == "translate(1799.0 1018.0)"
  expect tab.texts(css(".map .hidden.gold text")) == ["WA", "C", "GK"]
  expect tab.texts(css(".map .hidden.green text")) == ["GD", "WD", "GS"]
  expect tab.texts(css(".athlete.hidden.gold text")) == ["WA", "C"]
  expect tab.texts(css(".athlete.hidden.green text")) == ["WD", "GD"]
  expect tab.count(css(".map.shows-hidden")) == 0
}

test "the map shades what's outside the view, and what's behind a player" {
  tab = open_page()

  // The view's edges leave (1530, 1625) at 45 degrees, and run for 60 m.
  outside = numbers_in(tab, ".map .unseen path:first-child", "d")
  expect outside[..2] == [5772.6, -2617.6] and outside[6..] == [-2712.6, -2617.6, 1530.0, 1625.0]
  expect outside[3] > 1625.0 and outside[5] > 1625.0

  // The fourth shadow is Gold C's. It starts as wide as she is, and spreads away from the umpire.
  shadows = numbers_in(tab, ".map .unseen path:last-child", "d")
  expect shadows.size == 14 * 8
  expect shadows[24..32] == [1500.0, 762.1, 1321.5, -4371.4, 1669.0, -4373.4, 1550.0, 761.9]
}

test "the umpire's view draws a player where she stands, and wide enough to cover what she hides" {
  // Gold GA is 575 cm ahead and 545 cm to the right, which is 792 cm away.
  expect open_page().attribute(css(".athlete.gold", text: "GA"), "transform")
    == "translate(973.9 282.8) scale(1.198 0.870)"
}
