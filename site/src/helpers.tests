import test_tabs { BrowserTab, css, open_tab }

// Ten frames a second is the fewest at which play keeps to the clock.
pub fn open_page() -> BrowserTab {
  tab = open_tab("/")
  tab.set_frame_rate(10)
  tab
}

pub fn start_play() -> BrowserTab {
  tab = open_page()
  tab.click("Start the play")
  tab
}

// Where the map draws the trainee: x, y and the heading.
pub fn umpire_on_map(tab: BrowserTab) -> (F64, F64, F64) {
  [x, y, heading] = numbers_in(tab, ".umpire:not(.suggested)", "transform") else panic("no umpire")
  (x, y, heading)
}

pub fn numbers_in(tab: BrowserTab, selector: Str, attribute: Str) -> List<F64> {
  text = tab.attribute(css(selector), attribute) else panic("{selector} has no {attribute}")
  text.replace("(", " ").replace(")", " ").words().list().filter_map(word => word.to_float())
}
