import test_tabs { css, wait }
import ../helpers { debrief_of_play_12, open_page }

with test_tabs

test "the logbook keeps a finished play but not an abandoned one, until it's cleared" {
  set_time_limit(180s)
  tab = debrief_of_play_12([1s, 2s, 3s, 10.4s])
  tab.click("Try it again")
  wait(1s)
  tab.reload()
  expect tab.value("Play number") == "13"
  expect tab.texts(css(".progress tbody tr")) == ["1 Schools 12 2 of 4 1 2 1 3"]
  expect tab.is_visible("In 1 play you could see 2 of 4 incidents. Your commonest fault: guesses.")

  tab.click("Clear the logbook")
  tab.click("Cancel")
  other = open_page()
  expect other.is_visible("Your logbook")
  other.click("Clear the logbook")
  other.click("Clear")
  expect not other.is_visible("Your logbook") and not tab.is_visible("Your logbook")
}

test "a logbook that can't be read doesn't stop the page" {
  tab = open_page()
  tab.store(:local, "logbook", `{"entries": [7]}`)
  tab.reload()
  expect tab.is_enabled("Start the play") and not tab.is_visible("Your logbook")
}
