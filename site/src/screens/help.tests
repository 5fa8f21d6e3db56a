import test_tabs { role }
import ../helpers { debrief_of_play, open_page }

with test_tabs

const key_phrases: List<Text> = [
  "or until the next fair challenge if that comes sooner",
  "A second press within half a second is part of the same whistle.",
  "When you expect a challenge, stop and look",
  "While the ball is in the goal circle, it goes 2 m past the corner",
  "you must still step aside to open a gap",
]

test "before a play and after it, the help explains whistles, standing still and the guide" {
  set_time_limit(180s)
  tab = if each(true, false) { open_page() } else { debrief_of_play(:schools, 1, []) }
  tab.click("How it works")
  for phrase in key_phrases { expect tab.has_text(role(:dialog), phrase) }
}
