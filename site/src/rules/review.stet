// Marks a run: what the trainee could see of each incident, and what they did about it.
import ./play { Incident, Play }
import ./route { Route }
import ./sight { Sight }
import ./whistles { Answer, answer_limit, match_whistles, prompt_limit }

part review_lemmas

pub table Lesson | title: Str {
  good           | "Good calls"
  position       | "Poor position"
  reaction       | "Slow reactions"
  guess          | "Guesses"
}

// A verdict counts once under each of its lessons. Where a trainee stood doesn't depend on whether
// she whistled, so a lucky guess has two.
pub table Verdict | title: Str             | lessons: List<Lesson> {
  called          | "Good call"            | [:good]
  late            | "Late whistle"         | [:reaction]
  missed          | "Missed in plain view" | [:reaction]
  blocked         | "View blocked"         | [:position]
  out_of_view     | "Out of view"          | [:position]
  guessed         | "Lucky guess"          | [:guess, :position]
}

// The debrief shows a verdict in this lesson's color.
pub fn Verdict.main_lesson(self) -> Lesson { @lessons[0] }

// `reaction` is the number of ticks from the incident to its whistle, if it had one.
pub data Finding { sight: Sight, reaction: Size? }

pub fn Finding.verdict(self) -> Verdict {
  // Nobody is praised for calling what they couldn't see, or is called slow for missing it.
  claim (result.main_lesson() == :good or result.main_lesson() == :reaction) == (@sight == :clear)
  claim (result.main_lesson() == :guess) == (@sight != :clear and @reaction is not none)
  claim (result == :called)
    == (@sight == :clear and @reaction is some(ticks) and ticks <= prompt_limit)
  claim (result == :missed) == (@sight == :clear and @reaction is none)
  claim (result == :out_of_view) == (@sight == :facing_away and @reaction is none)

  match (@sight, @reaction) {
    (:clear, some(ticks)) => if ticks <= prompt_limit { :called } else { :late }
    (:clear, none) => :missed
    (_, some(_)) => :guessed
    (:blocked(_), none) => :blocked
    (:facing_away, none) => :out_of_view
  }
}

spec fn Finding.is_prompt(self) -> Bool { @reaction is some(ticks) and ticks <= prompt_limit }

// There's a finding for each incident. A stray is the tick of a whistle that answered none.
pub data Review { findings: List<Finding>, strays: List<Size> }

pub fn Review.new(attack: Play, run: Route, blown: [Size]) -> Review {
  spec incidents = attack.incidents
  claim result.findings.size == incidents.size
  claim every i, incident in incidents {
    result.findings[i].sight == incident.sight_from(run.at(incident.tick))
  }

  // Nobody is praised or called slow over an incident that was out of view or blocked.
  claim every i, incident in incidents {
    (result.findings[i].verdict().main_lesson() is :good | :reaction)
      == incident.is_visible_from(run.at(incident.tick))
  }

  // Poor position goes by where the trainee stood and faced, so no whistle changes it.
  claim result.count(:position) == incidents.count(it => not it.is_visible_from(run.at(it.tick)))

  // Every incident is under one of these three headings.
  claim result.count(:good) + result.count(:reaction) + result.count(:position) == incidents.size

  // Each whistle turns up exactly once, as one incident's answer or as a stray, and none is made
  // up.
  claim every tick: Size {
    is_accounted_for(tick, tick, incidents, blown, result.findings, result.strays)
  }

  claim result.findings.count(it => it.reaction is not none) + result.strays.size == blown.size

  claim every finding in result.findings { (finding.reaction else 0) <= answer_limit }

  // A whistle that may have penalised fair play is never put down to an earlier foul.
  claim every i, incident in incidents {
    if result.findings[i].reaction is some(ticks) {
      not has_fair_challenge(attack, incident.tick, incident.tick + ticks)
    }
  }

  // Nobody is marked down both for missing an incident and for a whistle that answered it.
  claim every i, incident in incidents {
    if result.findings[i].reaction is none {
      every stray in result.strays {
        if 0 <= stray - incident.tick <= answer_limit {
          has_fair_challenge(attack, incident.tick, stray)
        }
      }
    }
  }

  // Nobody gets more good calls than they blew whistles.
  claim result.count(:good) <= blown.size

  fair_challenges = attack.plan.challenges.filter(it => it.is_fair).map(it => it.tick)
  answers = match_whistles(blown, attack.incidents.map(it => it.tick), fair_challenges)
  var findings = List<Finding>()
  for index, incident in attack.incidents {
    // Each finding so far tells of its own incident's answer, and of no other.
    invariant findings.size == index
      and every i in 0..index { tells_of(findings[i], i, incidents, blown, answers) }

    answer = answers.first_where(it => it.incident == index)
    findings.push(Finding {
      sight: incident.sight_from(run.at(incident.tick)),
      reaction: if answer is some(found) { blown[found.whistle] - incident.tick } else { none },
    })
  }

  strays = left_over(blown, answers)
  prove every tick: Size {
    is_accounted_for(tick, tick, incidents, blown, findings, strays)
  } by {
    whistles_add_up(tick, tick, incidents, blown, answers, findings)
  }

  proof all_whistles_add_up(incidents, blown, answers, findings)
  Review { findings, strays }
}

spec fn has_fair_challenge(attack: Play, after: Int, until: Int) -> Bool {
  any challenge in attack.plan.challenges { challenge.is_fair and after < challenge.tick <= until }
}

// From one tick to another there are as many whistles as there are answers and strays. An answer's
// tick is worked out from the reaction time that the debrief shows.
spec fn is_accounted_for(
  from: Int,
  to: Int,
  incidents: [Incident],
  blown: [Size],
  findings: [Finding],
  strays: [Size],
) -> Bool {
  require findings.size == incidents.size

  answered = range_list(0, incidents.size)
    .count(i => findings[i].reaction is some(ticks) and from <= incidents[i].tick + ticks <= to)
  answered + strays.count(tick => from <= tick <= to) == blown.count(tick => from <= tick <= to)
}

fn left_over(blown: [Size], answers: [Answer]) -> List<Size> {
  claim result == unanswering(blown, answers)

  var strays = List<Size>()
  for index, tick in blown {
    if answers.all(answer => answer.whistle != index) { strays.push(tick) }
  }

  strays
}

// A stray whistle is a guess too, though not a lucky one.
pub fn Review.count(self, lesson: Lesson) -> Int {
  claim result == match lesson {
    :good => @findings.count(it => it.sight == :clear and it.is_prompt())
    :reaction => @findings.count(it => it.sight == :clear and not it.is_prompt())
    :position => @findings.count(it => it.sight != :clear)
    :guess => @findings.count(it => it.sight != :clear and it.reaction is not none) + @strays.size
  }

  strays = if lesson == :guess { @strays.size } else { 0 }
  @findings.count(finding => finding.verdict().lessons.has(lesson)) + strays
}

pub fn Review.seen(self) -> Size {
  claim result == @count(:good) + @count(:reaction)

  @findings.count(finding => finding.sight == :clear)
}
