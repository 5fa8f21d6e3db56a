import test_tabs { css, wait }
import ../helpers {
  debrief_of_play, debrief_of_play_12, expect_table_fits, finish_play, old_logbook, open_page,
  start_guided_play,
}

with test_tabs

test "the logbook keeps a finished play but not an abandoned one, until it's cleared" {
  set_time_limit(180s)
  tab = debrief_of_play_12([1s, 2s, 3s, 10.4s])
  tab.click("Try it again")
  wait(1s)
  tab.reload()
  expect tab.value("Play number") == "13"
  expect tab.texts(css(".progress tbody tr")) == ["1 Schools 12 2 of 4 1 2 1 3 18% Unguided"]
  expect tab.is_visible(
    "In 1 unguided play you could see 2 of 4 incidents. Your commonest fault: guesses."
  )

  tab.click("Clear the logbook")
  tab.click("Cancel")
  other = open_page()
  expect other.is_visible("Your logbook")
  other.click("Clear the logbook")
  other.click("Clear")
  expect not other.is_visible("Your logbook") and not tab.is_visible("Your logbook")
}

test "the logbook has the debrief's figures, and play 1 comes after play 999" {
  set_time_limit(180s)
  tab = debrief_of_play(:club, 999, [])
  expect tab.texts(css(".tally .total")) == ["0", "3", "2", "0"]
  expect tab.texts(css(".kept-up b")) == ["Kept up: 36%", "Suggested route: 100%"]
  tab.click("Next play")
  expect tab.value("Play number") == "1" and tab.attribute("Club", "aria-pressed") == "true"
  expect tab.texts(css(".progress tbody tr")) == ["1 Club 999 2 of 5 0 3 2 0 36% Unguided"]
}

test "a logbook that can't be read doesn't stop the page" {
  tab = open_page()
  tab.store(:local, "logbook", `{"entries": [7]}`)
  tab.reload()
  expect tab.is_enabled("Start the play") and not tab.is_visible("Your logbook")
}

test "each of a saved play's figures is under its own heading, with the latest play first" {
  set_time_limit(120s)
  tab = open_page()
  tab.store(
    :local,
    "logbook",
    `{"entries": [`
      + `{"serial": 8, "drill": {"level": "club", "number": 40}, "incidents": 5, "seen": 1, "good": 1, "position": 4, "reaction": 0, "guess": 2},`
      + `{"serial": 9, "drill": {"level": "national", "number": 999}, "incidents": 6, "seen": 5, "good": 2, "position": 1, "reaction": 3, "guess": 0}]}`,
  )
  tab.reload()
  expect tab.texts(css(".progress thead th")) == [
    "Attempt", "Play", "Could see", "Good calls", "Poor position", "Slow reactions", "Guesses",
    "Kept up", "Guide",
  ]
  expect tab.texts(css(".progress tbody tr"))
    == ["9 National 999 5 of 6 2 1 3 0 – Unguided", "8 Club 40 1 of 5 1 4 0 2 – Unguided"]
  expect tab.is_visible(
    "In 2 unguided plays you could see 6 of 11 incidents. Your commonest fault: poor position."
  )
  expect tab.value("Play number") == "1" and tab.attribute("National", "aria-pressed") == "true"
}

test "two tabs that finish at the same moment both get their play into the logbook" {
  set_time_limit(300s)
  (first, second) = (open_page(), open_page())
  second.type("Play number", "12")
  second.click("Show the guide")
  first.click("Start the play")
  second.click("Start the play")
  wait(31s)
  first.click("Next play")
  expect first.texts(css(".progress tbody tr > :nth-child(1)")) == ["2", "1"]
  expect first.texts(css(".progress tbody tr > :nth-child(2)")).sorted()
    == ["Schools 1", "Schools 12"]
  expect first.has_text(css(".progress hgroup p"), "In 1 unguided play you could see 3 of 4")
}

test "an entry says whether its own play was guided, and the sentence counts those that weren't" {
  set_time_limit(300s)
  tab = open_page()
  tab.store(:local, "logbook", old_logbook)
  tab.click("Start the play")
  finish_play(tab, [])
  tab.click("Show the guide")
  tab.click("Try it again")
  expect tab.count(css(".map .guide")) == 1
  finish_play(tab, [])

  tab.reload()
  expect not tab.is_checked("Show the guide")
  expect tab.texts(css(".progress tbody tr")) == [
    "3 Schools 1 3 of 4 0 1 3 0 34% Guided",
    "2 Schools 1 3 of 4 0 1 3 0 34% Unguided",
    "1 Schools 1 3 of 4 3 0 0 1 – Unguided",
  ]

  expect tab.texts(css(".progress hgroup p"))
    == ["In 2 unguided plays you could see 6 of 8 incidents. Your commonest fault: slow reactions."]
}

test "with only a guided play, the sentence has no count of incidents and no commonest fault" {
  set_time_limit(180s)
  tab = start_guided_play()
  finish_play(tab, [])
  tab.click("Next play")
  expect tab.is_checked("Show the guide")
  expect tab.texts(css(".progress hgroup p"))
    == ["There are no unguided plays to sum up. Try one without the guide."]
}

test "every column of the logbook can be read at any width, without scrolling sideways" {
  set_time_limit(180s)
  tab = open_page(has_touch: each(true, false))
  tab.store(
    :local,
    "logbook",
    `{"entries": [`
      + `{"serial": 1233, "drill": {"level": "national", "number": 999}, "incidents": 6, "seen": 5, "good": 2, "position": 1, "reaction": 3, "guess": 40, "kept_up": 100, "is_guided": false},`
      + `{"serial": 1234, "drill": {"level": "schools", "number": 12}, "incidents": 4, "seen": 2, "good": 0, "position": 2, "reaction": 2, "guess": 0, "kept_up": 18, "is_guided": true}]}`,
  )
  tab.reload()

  // These take in each side of the style sheets' breakpoints.
  for width in [320, 768, 769, 780, 1024, 1100, 1151, 1152] {
    tab.resize(width, 800)
    expect tab.texts(css(".progress tbody tr")) == [
      "1234 Schools 12 2 of 4 0 2 2 0 18% Guided",
      "1233 National 999 5 of 6 2 1 3 40 100% Unguided",
    ]
    (rows, columns) = (2, 9)
    expect_table_fits(tab, "Your plays", rows, columns, width)
  }
}
