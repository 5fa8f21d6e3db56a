import test_tabs { css, wait }
import ../helpers { debrief_of_play_12, open_page }

with test_tabs

test "the logbook keeps a finished play but not an abandoned one, until it's cleared" {
  set_time_limit(180s)
  tab = debrief_of_play_12([1s, 2s, 3s, 10.4s])
  tab.click("Try it again")
  wait(1s)
  tab.reload()
  expect tab.value("Play number") == "13"
  expect tab.texts(css(".progress tbody tr")) == ["1 Schools 12 2 of 4 1 2 1 3"]
  expect tab.is_visible("In 1 play you could see 2 of 4 incidents. Your commonest fault: guesses.")

  tab.click("Clear the logbook")
  tab.click("Cancel")
  other = open_page()
  expect other.is_visible("Your logbook")
  other.click("Clear the logbook")
  other.click("Clear")
  expect not other.is_visible("Your logbook") and not tab.is_visible("Your logbook")
}

test "a logbook that can't be read doesn't stop the page" {
  tab = open_page()
  tab.store(:local, "logbook", `{"entries": [7]}`)
  tab.reload()
  expect tab.is_enabled("Start the play") and not tab.is_visible("Your logbook")
}

test "each of a saved play's figures is under its own heading, with the latest play first" {
  set_time_limit(120s)
  tab = open_page()
  tab.store(
    :local,
    "logbook",
    `{"entries": [`
      + `{"serial": 8, "drill": {"level": "club", "number": 40}, "incidents": 5, "seen": 1, "good": 1, "position": 4, "reaction": 0, "guess": 2},`
      + `{"serial": 9, "drill": {"level": "national", "number": 999}, "incidents": 6, "seen": 5, "good": 2, "position": 1, "reaction": 3, "guess": 0}]}`,
  )
  tab.reload()
  expect tab.texts(css(".progress thead th"))
    == ["Attempt", "Play", "Could see", "Good calls", "Poor position", "Slow reactions", "Guesses"]
  expect tab.texts(css(".progress tbody tr"))
    == ["9 National 999 5 of 6 2 1 3 0", "8 Club 40 1 of 5 1 4 0 2"]
  expect tab.is_visible(
    "In 2 plays you could see 6 of 11 incidents. Your commonest fault: poor position."
  )
  expect tab.value("Play number") == "1" and tab.attribute("National", "aria-pressed") == "true"
}

test "two tabs that finish at the same moment both get their play into the logbook" {
  set_time_limit(300s)
  (first, second) = (open_page(), open_page())
  second.type("Play number", "12")
  first.click("Start the play")
  second.click("Start the play")
  wait(31s)
  first.click("Next play")
  expect first.texts(css(".progress tbody tr > :nth-child(1)")) == ["2", "1"]
  expect first.texts(css(".progress tbody tr > :nth-child(2)")).sorted()
    == ["Schools 1", "Schools 12"]
}
