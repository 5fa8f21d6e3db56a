import test_tabs { BrowserTab, css, wait }
import ../helpers {
  debrief_of_play, debrief_of_play_12, expect_table_fits, finish_play, numbers_in, old_logbook,
  open_page,
}

with test_tabs

const counted_twice = "A lucky guess counts under both Poor position and Guesses"

// This is for a trainee who stood still, whether or not she whistled.
fn expect_what_the_guide_saw_in_schools_1(tab: BrowserTab) {
  expect tab.texts(css(".lesson-position .by-guide")) == ["The guide saw 1 of the 1"]
  tab.click("Incident 3")
  expect tab.texts(css(".clock")) == ["18.70 s"]
  expect tab.has_text(
    css(".account p"),
    "The guide saw it, from 8.2 m to your right along the track.",
  )
}

test "the debrief tells poor position from slow reactions and guesses" {
  set_time_limit(180s)
  tab = debrief_of_play_12([1s, 10.4s, 11.4s, 17s, 22s])
  expect tab.is_visible("You could see 2 of 4 incidents")
  expect tab.is_visible("The suggested route sees 4, at your own running speed.")
  expect tab.texts(css(".tally dt")) == ["Good calls", "Poor position", "Slow reactions", "Guesses"]
  expect tab.texts(css(".tally .total")) == ["1", "2", "1", "3"]
  expect tab.texts(css(".kept-up b:not(.suggested)")) == ["Kept up: 18%"]
  expect tab.texts(css(".calls tbody tr")) == [
    "No foul in the last three seconds 1.00 s – – Wrong guess",
    "1. Contact by Green GK on Gold GS 4.50 s Facing away – Out of view",
    "2. Obstruction by Green WD on Gold WA 9.90 s Clear 0.50 s Good call",
    "A second whistle for the same foul 11.40 s – – Wrong guess",
    "3. Contact by Green GD on Gold GA 15.55 s Clear 1.45 s Late whistle",
    "4. Contact by Green C on Gold C 21.55 s Blocked 0.45 s Lucky guess",
  ]
}

test "the debrief opens on the first incident that wasn't a good call, and sorting leaves it there" {
  set_time_limit(180s)
  tab = debrief_of_play(:schools, 1, [7.45s, 13.95s])
  expect tab.texts(css(".tally .total")) == ["1", "1", "2", "0"]
  expect tab.texts(css(".clock")) == ["12.45 s"]
  expect tab.texts(css(".account h3")) == ["Late whistle. Contact by Green GA on Gold GD"]
  expect tab.texts(css(".account p"))
    == ["You had a clear view from 6.9 m. You whistled after 1.50 s. Aim for a second or less."]

  // The last two have no whistle, and stay last either way.
  for order in [[1, 2, 3, 4], [2, 1, 3, 4]] {
    tab.click("Whistle after")
    expect tab.texts(css(".calls tbody tr")).filter_map(row => row.cut('.').0.to_int()) == order
    expect tab.texts(css(".calls tbody tr > :nth-child(4)"))[2..] == ["–", "–"]
    expect tab.texts(css(".clock")) == ["12.45 s"]
  }
}

test "with every call good, the debrief opens on the first, and the logbook names no fault" {
  set_time_limit(180s)
  tab = open_page()
  tab.type("Play number", " 020 ")
  tab.click("Start the play")
  finish_play(tab, [4.35s, 9.95s, 21.65s, 27.05s])
  expect tab.is_visible("Debrief · Schools play 20")
  expect tab.texts(css(".tally .total")) == ["4", "0", "0", "0"]
  expect tab.name_of(css("[aria-selected=true]")) == "Incident 1"
  expect tab.texts(css(".clock")) == ["3.85 s"]
  tab.click("Next play")
  expect tab.texts(css(".progress hgroup p"))
    == ["In 1 unguided play you could see 4 of 4 incidents."]
}

test "a second try is marked by itself" {
  set_time_limit(180s)
  tab = debrief_of_play_12([10.4s, 16s])
  expect tab.texts(css(".tally .total")) == ["2", "2", "0", "0"]
  expect not tab.has_text(css(".debrief"), counted_twice)
  tab.click("Try it again")
  finish_play(tab, [])
  expect tab.texts(css(".tally .total")) == ["0", "2", "2", "0"]
}

test "a whistle after the end changes nothing, and Next play moves on by one" {
  set_time_limit(180s)
  tab = debrief_of_play_12([])
  tab.press("space")
  expect tab.texts(css(".tally .total")) == ["0", "2", "2", "0"]
  tab.click("Next play")
  expect tab.value("Play number") == "13" and tab.is_focused("Start the play")
}

test "the suggested route sees every incident of Schools 741" {
  set_time_limit(180s)
  expect debrief_of_play(:schools, 741, []).texts(css(".debrief hgroup p"))
    == ["The suggested route sees 4, at your own running speed."]
}

test "a whistle for a fair challenge is a wrong guess, and isn't put down to the foul before it" {
  set_time_limit(180s)
  tab = debrief_of_play(:national, 1, [12.1s])
  expect tab.texts(css(".tally .total")) == ["0", "2", "4", "1"]
  expect tab.texts(css(".calls tbody tr"))[1..3] == [
    "2. Contact by Gold GA on Green GD 9.55 s Clear – Missed in plain view",
    "A fair challenge by Green WD 12.10 s – – Wrong guess",
  ]

  tab.click("Incident 2")
  expect not tab.has_text(css(".account p"), "didn't whistle")
  expect tab.has_text(
    css(".account p"),
    "Your whistle at 12.10 s doesn't count for it, since a fair challenge had come by then.",
  )
}

test "a whistle just too early is named in the advice, and a second press is part of it" {
  set_time_limit(180s)
  tab = debrief_of_play(:schools, 1, [6.9s, 7.3s])
  expect tab.texts(css(".tally .total")) == ["0", "1", "3", "1"]
  expect tab.texts(css(".account p")) == [
    "You had a clear view from 10.2 m. Your whistle at 6.90 s came before it, so it doesn't count.",
  ]
}

test "a foul that she sees on the run is still a good call" {
  set_time_limit(180s)
  tab = open_page()
  tab.set_frame_rate(20)
  tab.click("Start the play")
  wait(11.95s)
  tab.key_down("d")
  wait(1s)
  tab.key_up("d")
  tab.press("space")
  tab.set_frame_rate(10)
  wait(18s)

  // A spot is one unit high on the chart, and the foul is 249 ticks in.
  own = numbers_in(tab, ".route.own", "d")
  expect own[2 * 244 + 1] - own[2 * 254 + 1] == 10.0
  expect tab.texts(css(".calls .verdict"))[1] == "Good call"
  expect tab.texts(css(".tally .total")) == ["1", "1", "2", "0"]
}

test "a lucky guess is poor position too, in the debrief and in the new logbook entry" {
  set_time_limit(180s)
  tab = open_page()
  tab.store(:local, "logbook", old_logbook)
  tab.click("Start the play")
  finish_play(tab, [7.45s, 12.95s, 19.2s, 24s])
  expect tab.texts(css(".calls .verdict")) == ["Good call", "Good call", "Lucky guess", "Good call"]
  expect tab.texts(css(".tally .total")) == ["3", "1", "0", "1"]
  expect tab.has_text(css(".debrief"), counted_twice)
  expect tab.has_text(css(".account p"), "It counts under both Poor position and Guesses.")
  expect_what_the_guide_saw_in_schools_1(tab)

  tab.reload()
  expect tab.texts(css(".progress tbody tr"))
    == ["2 Schools 1 3 of 4 3 1 0 1 34% Unguided", "1 Schools 1 3 of 4 3 0 0 1 – Unguided"]
}

test "the debrief gives Kept up, beside that of the suggested route that it charts" {
  set_time_limit(180s)
  tab = debrief_of_play(:schools, 1, [])
  expect tab.texts(css(".tally .total")) == ["0", "1", "3", "0"]
  expect_what_the_guide_saw_in_schools_1(tab)

  // A line has an x and a y for each tick, and a spot is one unit high.
  (guide_line, suggested) =
    (numbers_in(tab, ".route.guide", "d"), numbers_in(tab, ".route.suggested", "d"))
  var near = 0
  for tick in 0..611 {
    if (guide_line[2 * tick + 1] - suggested[2 * tick + 1]).abs() <= 15.0 { near += 1 }
  }

  expect tab.texts(css(".kept-up b")) == ["Kept up: 34%", "Suggested route: {100 * near / 611}%"]

  // Spot 0 is at 152, so the guide goes from halfway to 2 m past the corner.
  expect guide_line[..2] == [70.0, 143.0] and guide_line[2 * 610..] == [590.0, 52.0]
}

test "with no route to suggest, the debrief still has Kept up and the guide's route" {
  set_time_limit(180s)
  tab = debrief_of_play(:schools, 20, [])
  expect tab.is_visible("No route would have seen more.") and tab.count(css(".suggested")) == 0
  expect tab.texts(css(".kept-up b")) == ["Kept up: 17%"] and tab.count(css(".by-guide")) == 0
  expect numbers_in(tab, ".route.guide", "d").size == 2 * 611
}

test "the debrief says which of the fouls that she couldn't see the guide saw, and from where" {
  set_time_limit(180s)
  tab = debrief_of_play(:club, 1, [])
  expect tab.texts(css(".by-guide")) == ["The guide saw 2 of the 3"]

  var said = List<Text>()
  for number in 1..=5 {
    tab.click("Incident {number}")
    (_, some(rest)) = tab.texts(css(".account p"))[0].cut_text("The guide ") else continue
    said.push("{tab.texts(css(".clock"))[0]}: {rest.cut_text(". ").0}")
  }

  expect said == [
    "8.50 s: saw it, from 3.0 m to your right along the track",
    "13.55 s: didn't see that one either",
    "29.85 s: saw it, from 18.2 m to your right along the track",
  ]
}

test "every heading and cell of the table of calls is whole, without scrolling sideways" {
  set_time_limit(300s)
  tab = debrief_of_play(:schools, 1, [18.6s], has_touch: each(true, false))
  for width in [320, 768, 820, 844, 1024, 1180, 1280] {
    tab.resize(width, 390)
    expect tab.texts(css(".calls tbody tr"))[2..] == [
      "Too early: the foul hadn't happened yet 18.60 s – – Wrong guess",
      "3. Contact by Green C on Gold C 18.70 s Blocked – View blocked",
      "4. Contact by Green WD on Gold WA 23.50 s Clear – Missed in plain view",
    ]
    (rows, columns) = (5, 5)
    expect_table_fits(tab, "Incidents and whistles", rows, columns, width)

    // On a narrower screen each row is a card, whose cells have their headings in them.
    if width <= 768 { continue }
    for column in 1..=columns {
      expect not tab.overflows_horizontally(css(".calls thead th:nth-child({column}) span"))
    }
  }
}
