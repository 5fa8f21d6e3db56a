import test_tabs { css, open_blank_tab }
import ../helpers { open_page }

with test_tabs

test "on a small phone, scrolling down to the start button doesn't lose the umpire's view" {
  set_time_limit(120s)
  tab = open_page()
  tab.resize(375, 553)
  tab.scroll_by(css(".briefing"), 0.0, 200.0)
  tab.click("Start the play")
  expect tab.bounding_box(css(".stage")).y >= 0.0
}

// The map and the buttons take over touches, so a trainee can't be asked to scroll during a play.
test "on a screen of any size, a play needs no scrolling, and its map and buttons can be pressed" {
  set_time_limit(300s)
  tab = open_blank_tab()
  if each(true, false) { tab.add_touch_screen() }
  tab.visit("/")
  tab.click("Start the play")
  tab.press("p")

  // These take in each side of the style sheets' breakpoints.
  for width in [320, 375, 412, 568, 704, 705, 844, 1280, 1920] {
    for height in [280, 340, 400, 460, 512, 513, 560, 640, 641, 760, 900] {
      if width < 568 and height < 460 { continue }  // No phone is that small.
      tab.resize(width, height)
      whole = tab.bounding_box(css(".page"))
      expect whole.height <= F64(height) and not tab.overflows_horizontally(css("html"))
      expect tab.bounding_box(css(".map")).height >= 100.0
      expect tab.bounding_box("Whistle").height >= 48.0
    }
  }
}
