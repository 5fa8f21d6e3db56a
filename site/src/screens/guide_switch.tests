import test_tabs { BrowserTab, css, role, wait }
import ../helpers { numbers_in, open_page, start_guided_play }

with test_tabs

fn guide_on_map(tab: BrowserTab) -> List<F64> {
  numbers_in(tab, ".guide circle", "cx") + numbers_in(tab, ".guide circle", "cy")
}

fn shows_the_guide(tab: BrowserTab) -> Bool { tab.count(css(".guide, .cue")) > 0 }

test "the guide starts off, and then nothing of it shows during a play" {
  set_time_limit(120s)
  tab = open_page()
  expect not tab.is_checked("Show the guide")
  tab.click("Start the play")
  for _ in 0..30 {
    expect not shows_the_guide(tab)
    wait(1s)
  }
}

test "the switch applies from the next play that's started, and isn't there during one" {
  tab = open_page()
  tab.click("Show the guide")
  expect tab.is_checked("Show the guide") and not shows_the_guide(tab)
  tab.click("Start the play")
  expect shows_the_guide(tab) and tab.count(role(:switch)) == 0
  tab.click("Pause")
  expect shows_the_guide(tab) and tab.count(role(:switch)) == 0

  tab.click("Leave this play")
  expect tab.is_checked("Show the guide") and not shows_the_guide(tab)
  tab.click("Show the guide")
  tab.click("Start the play")
  expect not shows_the_guide(tab)
}

test "with the guide on, she's told to run only when it's over 3 m away, and is marked the same" {
  set_time_limit(180s)
  tab = start_guided_play()

  // The stretch stops where the track does.
  expect guide_on_map(tab) == [1530.0, 1625.0]
  expect numbers_in(tab, ".guide path", "d") == [1350.0, 1625.0, 1830.0, 1625.0, 1830.0, 1625.0]

  tab.set_frame_rate(20)
  wait(12.45s)
  expect guide_on_map(tab) == [1530.0 + 300.0, 1625.0] and tab.count(css(".cue")) == 0
  expect numbers_in(tab, ".guide path", "d") == [1530.0, 1625.0, 2130.0, 1625.0, 2130.0, 1625.0]
  wait(18.7s - 12.45s)
  expect guide_on_map(tab) == [1530.0 + 820.0, 1625.0] and tab.texts(css(".cue")) == ["Run right »"]
  expect tab.texts(css(".map .hidden text")) == ["GK", "GD", "C", "GS"]

  wait(27s - 18.7s)
  for _ in 0..4 {
    expect guide_on_map(tab) == [3150.0, 1425.0]
    expect numbers_in(tab, ".guide path", "d") == [3050.0, 1625.0, 3150.0, 1625.0, 3150.0, 1125.0]
    wait(1s)
  }

  expect tab.texts(css(".tally .total")) == ["0", "1", "3", "0"]
  expect tab.texts(css(".kept-up b:not(.suggested)")) == ["Kept up: 34%"]
  expect tab.texts(css(".by-guide")) == ["The guide saw 1 of the 1"]
}

test "a trainee who has run ahead of play is told to run left, and the word is behind the players" {
  tab = start_guided_play()
  tab.key_down("d")
  wait(4s)
  expect tab.texts(css(".eye-view .cue")) == ["« Run left"]
  expect tab.count(css(".cue ~ .athlete")) == tab.count(css(".athlete")) > 0
}
