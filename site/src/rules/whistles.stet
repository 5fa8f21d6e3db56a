// Which whistle answered which incident. Every time here is a tick.
import ./route { ticks_per_second }

// A whistle answers an incident if it comes within three seconds, and is late after the first.
pub const prompt_limit = ticks_per_second
pub const answer_limit = 3 * ticks_per_second

// The claims that name these limits would still hold if the limits were wrong.
claim ticks_per_second == 20 and prompt_limit == 20 and answer_limit == 60

// Both are indexes, into the whistles and into the incidents.
pub data Answer { whistle: Size, incident: Size }

// Each whistle in turn takes the last incident in the list that's still open to it.
pub fn match_whistles(whistles: [Size], incidents: [Size]) -> List<Answer> {
  claim every answer in result {
    answer.whistle < whistles.size
      and answer.incident < incidents.size
      and 0 <= whistles[answer.whistle] - incidents[answer.incident] <= answer_limit
  }

  // No whistle is used twice, and no incident is answered twice.
  claim are_one_to_one(result)

  // A whistle is never left over while an incident that it could have answered is left over too.
  claim every whistle in 0..whistles.size { is_settled(whistle, whistles, incidents, result) }

  // A whistle passes over a later incident only if an earlier whistle has answered that one.
  claim every answer in result { is_the_latest(answer, whistles, incidents, result) }

  var answers = List<Answer>()
  for whistle, blown in whistles {
    invariant are_one_to_one(answers) and every answer in answers { answer.whistle < whistle }

    if last_open_incident(blown, incidents, answers) is some(incident) {
      answers.push(Answer { whistle, incident })
    }
  }

  answers
}

pub spec fn are_one_to_one(answers: [Answer]) -> Bool {
  every later in 0..answers.size {
    every earlier in 0..later {
      answers[earlier].whistle != answers[later].whistle
        and answers[earlier].incident != answers[later].incident
    }
  }
}

spec fn is_settled(whistle: Int, whistles: [Size], incidents: [Size], answers: [Answer]) -> Bool {
  require 0 <= whistle < whistles.size

  (any answer in answers { answer.whistle == whistle }) or every incident, happened in incidents {
    if 0 <= whistles[whistle] - happened <= answer_limit {
      any answer in answers { answer.incident == incident }
    }
  }
}

spec fn is_the_latest(
  answer: Answer,
  whistles: [Size],
  incidents: [Size],
  answers: [Answer],
) -> Bool {
  blown = whistles.get(answer.whistle) else return false
  every later, happened in incidents {
    if later > answer.incident and 0 <= blown - happened <= answer_limit {
      any other in answers { other.incident == later and other.whistle < answer.whistle }
    }
  }
}

fn last_open_incident(blown: Size, incidents: [Size], answers: [Answer]) -> Size? {
  for incident, happened in reverse incidents {
    is_in_time = happened <= blown <= happened + answer_limit
    if is_in_time and answers.all(answer => answer.incident != incident) { return incident }
  }

  none
}
