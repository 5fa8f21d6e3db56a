part of review

// Why a Review has each whistle once. The answers pair whistles off with incidents, so the answered
// incidents and the answering whistles are each as many as the answers.

// This finding has the reaction time of the answer to its incident, or none if there's no answer.
spec fn tells_of(
  finding: Finding,
  index: Int,
  incidents: [Incident],
  blown: [Size],
  answers: [Answer],
) -> Bool {
  require 0 <= index < incidents.size

  (finding.reaction is not none) == (any answer in answers { answer.incident == index })
    and every answer in answers {
      if answer.incident == index {
        answer.whistle < blown.size
          and finding.reaction is some(ticks)
          and incidents[index].tick + ticks == blown[answer.whistle]
      }
    }
}

spec fn unanswering(blown: [Size], answers: [Answer]) -> [Size] {
  claim every stray in result {
    any index, tick in blown {
      tick == stray and every answer in answers { answer.whistle != index }
    }
  }

  tick = blown.last() else return []
  earlier = unanswering(blown[..blown.size - 1], answers)
  if any answer in answers { answer.whistle == blown.size - 1 } {
    earlier
  } else {
    earlier + [tick]
  }
}

// If no two answers have the same key, then counting keys is the same as counting answers.
proof fn count_by_key(
  answers: [Answer],
  key: fn(Answer) -> Int,
  size: Int,
  is_counted: fn(Int) -> Bool,
) {
  require every later in 0..answers.size {
    every earlier in 0..later { key(answers[earlier]) != key(answers[later]) }
  }

  require every answer in answers { 0 <= key(answer) < size }
  claim range_list(0, size).count(i => is_counted(i) and answers.any(it => key(it) == i))
    == answers.count(it => is_counted(key(it)))

  if answers.last() is some(last) {
    rest = answers[..answers.size - 1]
    count_by_key(rest, key, size, is_counted)
    count_differs_at(
      range_list(0, size),
      key(last),
      i => is_counted(i) and answers.any(it => key(it) == i),
      i => is_counted(i) and rest.any(it => key(it) == i),
    )
  }
}

spec fn is_between(from: Int, to: Int, blown: [Size], whistle: Int) -> Bool {
  0 <= whistle < blown.size and from <= blown[whistle] <= to
}

proof fn strays_are_the_rest(from: Int, to: Int, blown: [Size], answers: [Answer], size: Int) {
  require 0 <= size <= blown.size
  claim unanswering(blown[..size], answers).count(tick => from <= tick <= to)
      + range_list(0, size)
        .count(i => is_between(from, to, blown, i) and answers.any(it => it.whistle == i))
    == blown[..size].count(tick => from <= tick <= to)

  if size > 0 { strays_are_the_rest(from, to, blown, answers, size - 1) }
}

spec fn is_answered_between(
  from: Int,
  to: Int,
  incidents: [Incident],
  findings: [Finding],
  i: Int,
) -> Bool {
  0 <= i < min(incidents.size, findings.size)
    and findings[i].reaction is some(ticks)
    and from <= incidents[i].tick + ticks <= to
}

spec fn follow_from(
  findings: [Finding],
  incidents: [Incident],
  blown: [Size],
  answers: [Answer],
) -> Bool {
  whistles.are_one_to_one(answers)
    and (every answer in answers {
      answer.whistle < blown.size and answer.incident < incidents.size
    })
    and findings.size == incidents.size
    and every i, finding in findings { tells_of(finding, i, incidents, blown, answers) }
}

proof fn whistles_add_up(
  from: Int,
  to: Int,
  incidents: [Incident],
  blown: [Size],
  answers: [Answer],
  findings: [Finding],
) {
  require follow_from(findings, incidents, blown, answers)
  claim is_accounted_for(from, to, incidents, blown, findings, unanswering(blown, answers))

  strays_are_the_rest(from, to, blown, answers, blown.size)
  count_by_key(answers, it => it.whistle, blown.size, i => is_between(from, to, blown, i))
  count_by_key(
    answers,
    it => it.incident,
    incidents.size,
    i => is_answered_between(from, to, incidents, findings, i),
  )
  count_same(
    answers,
    it => is_between(from, to, blown, it.whistle),
    it => is_answered_between(from, to, incidents, findings, it.incident),
  )
  count_same(
    range_list(0, incidents.size),
    i => is_answered_between(from, to, incidents, findings, i),
    i => is_answered_between(from, to, incidents, findings, i)
      and answers.any(it => it.incident == i),
  )
}

proof fn all_whistles_add_up(
  incidents: [Incident],
  blown: [Size],
  answers: [Answer],
  findings: [Finding],
) {
  require follow_from(findings, incidents, blown, answers)
  claim findings.count(it => it.reaction is not none) + unanswering(blown, answers).size
    == blown.size

  end = Int.max_value()
  whistles_add_up(0, end, incidents, blown, answers, findings)

  // That span takes in every answer, every whistle and every stray.
  prove every size in 0..=findings.size {
    range_list(0, size).count(i => is_answered_between(0, end, incidents, findings, i))
      == findings[..size].count(it => it.reaction is not none)
  }

  prove blown.count(tick => 0 <= tick <= end) == blown.size
  prove unanswering(blown, answers).count(tick => 0 <= tick <= end)
    == unanswering(blown, answers).size
}
