// Which whistle answered which incident. Every time here is a tick.
import ./route { ticks_per_second }

// A whistle answers an incident if it comes within three seconds, and is late after the first.
pub const prompt_limit = ticks_per_second
pub const answer_limit = 3 * ticks_per_second

// The claims that name these limits would still hold if the limits were wrong.
claim ticks_per_second == 20 and prompt_limit == 20 and answer_limit == 60

// Both are indexes, into the whistles and into the incidents.
pub data Answer { whistle: Size, incident: Size }

// Each whistle in turn takes the last incident in the list that's still open to it.
pub fn match_whistles(
  whistles: [Size],
  incidents: [Size],
  fair_challenges: [Size],
) -> List<Answer> {
  claim every answer in result {
    answer.whistle < whistles.size
      and answer.incident < incidents.size
      and may_answer(whistles[answer.whistle], incidents[answer.incident], fair_challenges)
  }

  // No whistle is used twice, and no incident is answered twice.
  claim are_one_to_one(result)

  // A whistle is never left over while an incident that it could have answered is left over too.
  claim every whistle in 0..whistles.size {
    is_settled(whistle, whistles, incidents, fair_challenges, result)
  }

  // A whistle passes over a later incident only if an earlier whistle has answered that one.
  claim every answer in result {
    is_the_latest(answer, whistles, incidents, fair_challenges, result)
  }

  var answers = List<Answer>()
  for whistle, blown in whistles {
    invariant are_one_to_one(answers) and every answer in answers { answer.whistle < whistle }

    if last_open_incident(blown, incidents, fair_challenges, answers) is some(incident) {
      answers.push(Answer { whistle, incident })
    }
  }

  answers
}

// An incident waits for three seconds, or until the moment of the next fair challenge.
spec fn may_answer(blown: Size, happened: Size, fair_challenges: [Size]) -> Bool {
  0 <= blown - happened <= answer_limit and every challenge in fair_challenges {
    if challenge > happened { blown < challenge }
  }
}

pub spec fn are_one_to_one(answers: [Answer]) -> Bool {
  every later in 0..answers.size {
    every earlier in 0..later {
      answers[earlier].whistle != answers[later].whistle
        and answers[earlier].incident != answers[later].incident
    }
  }
}

spec fn is_settled(
  whistle: Int,
  whistles: [Size],
  incidents: [Size],
  fair_challenges: [Size],
  answers: [Answer],
) -> Bool {
  require 0 <= whistle < whistles.size

  (any answer in answers { answer.whistle == whistle }) or every incident, happened in incidents {
    if may_answer(whistles[whistle], happened, fair_challenges) {
      any answer in answers { answer.incident == incident }
    }
  }
}

spec fn is_the_latest(
  answer: Answer,
  whistles: [Size],
  incidents: [Size],
  fair_challenges: [Size],
  answers: [Answer],
) -> Bool {
  blown = whistles.get(answer.whistle) else return false
  every later, happened in incidents {
    if later > answer.incident and may_answer(blown, happened, fair_challenges) {
      any other in answers { other.incident == later and other.whistle < answer.whistle }
    }
  }
}

fn last_open_incident(
  blown: Size,
  incidents: [Size],
  fair_challenges: [Size],
  answers: [Answer],
) -> Size? {
  for incident, happened in reverse incidents {
    is_in_time = happened <= blown <= happened + answer_limit
      and not fair_challenges.any(challenge => happened < challenge <= blown)
    if is_in_time and answers.all(answer => answer.incident != incident) { return incident }
  }

  none
}
