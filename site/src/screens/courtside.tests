import test_tabs { css }
import ../helpers { open_page }

with test_tabs

test "on a small phone, scrolling down to the start button doesn't lose the umpire's view" {
  set_time_limit(120s)
  tab = open_page()
  tab.resize(375, 553)
  tab.scroll_by(css(".briefing"), 0.0, 200.0)
  tab.click("Start the play")
  expect tab.bounding_box(css(".stage")).y >= 0.0
}
