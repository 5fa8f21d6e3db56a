// The debrief's sentences.
import ./court { distance, spot_spacing }
import ./heading { heading_to, turn_between }
import ./play { Incident, Play }
import ./players { everyone }
import ./review { Finding }
import ./route { Stance, ticks_per_second }
import ./sight { half_field_of_view }
import ./visibility { clear_spots }
import ./whistles { answer_limit }

pub fn seconds(ticks: Int) -> Text { "{(F64(ticks) / F64(ticks_per_second)).to_fixed(2)} s" }

fn metres(centimetres: Int) -> Text { "{(F64(centimetres) / 100.0).to_fixed(1)} m" }

pub fn what_happened(incident: Incident) -> Text {
  "{incident.foul.title} by {incident.offender.title()} on {incident.offender.opponent().title()}"
}

pub fn about_sight(incident: Incident, stance: Stance) -> Text {
  match incident.sight_from(stance) {
    :clear => "You had a clear view from {metres(distance(stance.place(), incident.place))}."
    :blocked(index) if everyone[index].pair == incident.offender.pair => "You were in line with the pair, so {everyone[index].title()} hid the gap. {remedy(incident, stance)}"
    :blocked(index) => "{everyone[index].title()} was in the way. {remedy(incident, stance)}"
    :facing_away => {
      turn = turn_between(stance.heading, heading_to(stance.place(), incident.place))

      // The turn is rounded, so it can come to the very angle that's still in view.
      degrees = if turn.abs() == half_field_of_view {
        "just over {turn.abs()}"
      } else {
        "{turn.abs()}"
      }

      "It was {degrees}° to your {side(turn)}, outside your view. {remedy(incident, stance)}"
    }
  }
}

fn remedy(incident: Incident, stance: Stance) -> Text {
  var moves = List<Int>()
  for spot, is_clear in clear_spots(incident) {
    if is_clear { moves.push(spot - stance.spot) }
  }

  match moves.min_by(steps => steps.abs()) {
    none => "It couldn't be seen from anywhere on your lines."
    some(0) => "Turning would have been enough."
    some(steps) =>
      "The nearest clear view was {metres(steps.abs() * spot_spacing)} to your {side(steps)}."
  }
}

// This is empty for an incident that the trainee could see herself.
pub fn about_guide(incident: Incident, stance: Stance, guide_stance: Stance) -> Text {
  if incident.sight_from(stance) == :clear { return "" }
  if incident.sight_from(guide_stance) != :clear { return "The guide didn't see that one either." }
  match guide_stance.spot - stance.spot {
    0 => "The guide saw it, from where you stood, by watching the ball."
    steps => "The guide saw it, from {metres(steps.abs() * spot_spacing)} to your {side(steps)} along the track."
  }
}

fn side(amount: Int) -> Text {
  if amount < 0 { "left" } else { "right" }
}

pub fn about_whistle(incident: Incident, finding: Finding, strays: [Size]) -> Text {
  // She's never told that she didn't whistle, if she guessed from a second before to three after.
  claim if strays.any(tick => -20 <= tick - incident.tick <= 60) {
    result.starts_with("You whistled after ") or result.starts_with("Your whistle at ")
  }

  ticks = finding.reaction else return about_no_answer(incident, finding, strays)
  match finding.verdict() {
    :late => "You whistled after {seconds(ticks)}. Aim for a second or less."
    :guessed => "You whistled after {seconds(ticks)} without having seen it, so that was a guess. It counts under both Poor position and Guesses."
    else => "You whistled after {seconds(ticks)}."
  }
}

fn about_no_answer(incident: Incident, finding: Finding, strays: [Size]) -> Text {
  // Only a fair challenge can have kept a whistle in this time from answering it, as Review claims.
  if strays.first_where(tick => 0 <= tick - incident.tick <= answer_limit) is some(tick) {
    "Your whistle at {seconds(tick)} doesn't count for it, since a fair challenge had come by then."
  } else if strays.last_where(tick => is_too_early(tick, incident)) is some(tick) {
    "Your whistle at {seconds(tick)} came before it, so it doesn't count."
  } else if finding.sight == :clear {
    "You didn't whistle in the three seconds after it."
  } else {
    "You were right not to whistle for what you couldn't see."
  }
}

fn is_too_early(whistle: Size, incident: Incident) -> Bool {
  0 < incident.tick - whistle <= ticks_per_second
}

// What may have prompted a whistle that answered no incident.
pub fn about_stray(attack: Play, tick: Size) -> Text {
  if attack.incidents.any(incident => is_too_early(tick, incident)) {
    return "Too early: the foul hadn't happened yet"
  }

  match attack.plan.challenges.last_where(challenge => 0 <= tick - challenge.tick <= answer_limit) {
    some(challenge) if challenge.is_fair => "A fair challenge by {challenge.by.title()}"
    some(_) => "A second whistle for the same foul"
    none => "No foul in the last three seconds"
  }
}
