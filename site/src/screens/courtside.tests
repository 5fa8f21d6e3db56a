import test_tabs { css, wait }
import ../helpers { open_page, start_guided_play }

with test_tabs

test "on a small phone, scrolling down to the start button doesn't lose the umpire's view" {
  set_time_limit(120s)
  tab = open_page()
  tab.resize(375, 553)
  tab.scroll_by(css(".briefing"), 0.0, 200.0)
  tab.click("Start the play")
  expect tab.bounding_box(css(".stage")).y >= 0.0
}

test "on a screen of any size, the first screen has all three levels within its width" {
  set_time_limit(180s)
  tab = open_page(has_touch: each(true, false))

  // After the three phones on their sides come the narrowest screens of each layout.
  phones = [(568, 280), (667, 375), (760, 360)]
  for (width, height) in phones.list() + [(320, 280), (320, 460), (520, 513), (705, 900)] {
    tab.resize(width, height)
    expect not tab.overflows_horizontally(css("html"))
    levels = ["Schools", "Club", "National"].map(it => tab.bounding_box(it))
    for box in levels { expect 0.0 <= box.x < box.x + box.width <= F64(width) }

    if phones.has((width, height)) { expect levels.all(box => box.y == levels[0].y) }
  }
}

// The map and the buttons take over touches, so a trainee can't be asked to scroll during a play.
test "on a screen of any size, a play needs no scrolling, and its map and buttons can be pressed" {
  set_time_limit(300s)
  (has_touch, is_guided) = each((true, false), (false, false), (true, true))
  tab = open_page(has_touch)
  if is_guided { tab.click("Show the guide") }
  tab.click("Start the play")
  tab.press("p")

  // These take in each side of the style sheets' breakpoints.
  for width in [320, 375, 412, 568, 704, 705, 844, 1280, 1920] {
    for height in [280, 340, 400, 460, 512, 513, 560, 640, 641, 760, 900] {
      if width < 568 and height < 460 { continue }  // No phone is that small.
      tab.resize(width, height)
      whole = tab.bounding_box(css(".page"))
      expect whole.height <= F64(height) and not tab.overflows_horizontally(css("html"))
      expect tab.bounding_box(css(".map")).height >= 100.0
      expect tab.bounding_box("Whistle").height >= 48.0
    }
  }
}

const buttons: List<Text> = [
  "Sound", "How it works", "Run left", "Run right", "Turn left", "Turn right", "Watch the ball",
  "Whistle", "Pause",
]

test "a guided play is all on a phone's screen, and at 760 by 360 the view is 500 px wide" {
  set_time_limit(180s)
  tab = start_guided_play()
  wait(18.7s)
  expect tab.texts(css(".cue")) == ["Run right »"]
  for (width, height) in [(320, 460), (568, 280), (760, 360)] {
    tab.resize(width, height)
    expect tab.bounding_box(css(".page")).height <= F64(height)
    drawings = [".eye-view", ".cue", ".map"].map(it => tab.bounding_box(css(it)))
    for box in drawings + buttons.map(it => tab.bounding_box(it)) {
      expect 0.0 <= box.x < box.x + box.width <= F64(width)
      expect 0.0 <= box.y < box.y + box.height <= F64(height)
    }
  }

  expect tab.bounding_box(css(".eye-view")).width >= 500.0
}

test "the word to run is clear of the players and of the crowd's shout" {
  set_time_limit(180s)
  tab = start_guided_play()
  wait(19.3s)
  for (width, height) in [(320, 460), (568, 280), (760, 360), (1366, 660)] {
    tab.resize(width, height)
    cue = tab.bounding_box(css(".cue"))
    expect cue.x + cue.width < tab.bounding_box(css(".shout")).x
    for number in 1..=tab.count(css(".athlete")) {
      expect cue.y + cue.height
        < tab.bounding_box(css(".athlete:nth-child({number} of .athlete)")).y
    }
  }
}
