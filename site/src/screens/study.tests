import test_tabs { css, role }
import ../helpers { debrief_of_play_12, numbers_in }

with test_tabs

test "each incident has its sightline, and an account of what went wrong" {
  set_time_limit(120s)
  tab = debrief_of_play_12([10.4s])
  own = ".sightline:not(.faint):not(.suggested)"
  expect tab.texts(css(".pin")) == ["1", "2", "3", "4"]
    and tab.texts(css(".pin.clear")) == ["2", "3"]
  expect tab.has_text(role(:tabpanel), "It was 46° to your right, outside your view.")
  expect numbers_in(tab, "{own} .lost", "d") == [1530.0, 1625.0, 2745.0, 705.0]
  expect tab.texts(css("figcaption")) == ["Your view", "From the suggested route, close up"]

  tab.click("Incident 2")
  expect tab.texts(css(".account p"))
    == ["You had a clear view from 6.1 m. You whistled after 0.50 s."]
  expect numbers_in(tab, "{own}.clear .reached", "d") == [1530.0, 1625.0, 2070.0, 1332.0]

  tab.click("Incident 4")
  expect tab.texts(css(".account h3")) == ["View blocked. Contact by Green C on Gold C"]
  expect tab.has_text(role(:tabpanel), "Green WA was in the way.")
  expect numbers_in(tab, "{own} .blocker", "cx") == [1922.0]
  expect numbers_in(tab, "{own} .lost", "d") == [1923.6, 1160.4, 2494.0, 487.0]

  // The suggested umpire is off the court, at the start of a clear line to the same place.
  suggested = numbers_in(tab, ".umpire.suggested", "transform")
  expect suggested[0] == 3150.0 or suggested[1] == 1625.0
  expect numbers_in(tab, ".sightline.suggested.clear .reached", "d")
    == [suggested[0], suggested[1], 2494.0, 487.0]
  expect tab.count(css("figure.suggested .burst")) == 1 and tab.count(css("figure .burst")) == 1
}
