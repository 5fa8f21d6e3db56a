// Marks a run: what the trainee could see of each incident, and what they did about it.
import ./play { Incident }
import ./route { Route }
import ./sight { Sight }
import ./whistles { Answer, match_whistles, prompt_limit }

pub table Lesson | title: Str {
  good           | "Good calls"
  position       | "Poor position"
  reaction       | "Slow reactions"
  guess          | "Guesses"
}

pub table Verdict | title: Str             | lesson: Lesson {
  called          | "Good call"            | :good
  late            | "Late whistle"         | :reaction
  missed          | "Missed in plain view" | :reaction
  blocked         | "View blocked"         | :position
  facing_away     | "Out of view"          | :position
  guessed         | "Lucky guess"          | :guess
}

// `reaction` is the number of ticks from the incident to its whistle, if it had one.
pub data Finding { sight: Sight, reaction: Size? }

pub fn Finding.verdict(self) -> Verdict {
  // Nobody is praised for calling what they couldn't see, or is called slow for missing it.
  claim (result.lesson == :good or result.lesson == :reaction) == (@sight == :clear)
  claim (result.lesson == :guess) == (@sight != :clear and @reaction is not none)
  claim (result == :called)
    == (@sight == :clear and @reaction is some(ticks) and ticks <= prompt_limit)

  match (@sight, @reaction) {
    (:clear, some(ticks)) => if ticks <= prompt_limit { :called } else { :late }
    (:clear, none) => :missed
    (_, some(_)) => :guessed
    (:blocked(_), none) => :blocked
    (:out_of_view, none) => :facing_away
  }
}

// There's a finding for each incident. A stray is the tick of a whistle that answered none.
pub data Review { findings: List<Finding>, strays: List<Size> }

pub fn Review.new(incidents: [Incident], run: Route, blown: [Size]) -> Review {
  claim result.findings.size == incidents.size
  claim every i, incident in incidents {
    result.findings[i].sight == incident.sight_from(run.at(incident.tick))
  }

  answers = match_whistles(blown, incidents.map(incident => incident.tick))
  var findings = List<Finding>()
  for index, incident in incidents {
    answer = answers.first_where(it => it.incident == index)
    findings.push(Finding {
      sight: incident.sight_from(run.at(incident.tick)),
      reaction: if answer is some(found) { blown[found.whistle] - incident.tick } else { none },
    })
  }

  Review { findings, strays: left_over(blown, answers) }
}

fn left_over(blown: [Size], answers: [Answer]) -> List<Size> {
  var strays = List<Size>()
  for index, tick in blown {
    if answers.all(answer => answer.whistle != index) { strays.push(tick) }
  }

  strays
}

// A stray whistle is a guess too, though not a lucky one.
pub fn Review.count(self, lesson: Lesson) -> Int {
  strays = if lesson == :guess { @strays.size } else { 0 }
  @findings.count(finding => finding.verdict().lesson == lesson) + strays
}

pub fn Review.seen(self) -> Size { @findings.count(finding => finding.sight == :clear) }
