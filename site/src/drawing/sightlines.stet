// What the debrief adds to the map.
import ../rules/play { Incident }
import ../rules/route { Route, Stance }
import ../rules/vector { Vector }
import ../rules/visibility { clear_stretches }
import ./court_map { track_between }
import ./shapes { coordinates, line_through }

// The line is solid for as far as the umpire could see along it, and dotted from there on.
pub view Sightline(
  incident: Incident,
  stance: Stance,
  is_suggested: Bool = false,
  is_faint: Bool = false,
) {
  (eye, target) = (Vector.at(stance.place()), Vector.at(incident.place))
  sight = incident.sight_from(stance)
  direction = (target - eye).resized(1.0)
  end = match sight {
    :clear => target
    :facing_away => eye
    :blocked(index) => eye + direction * (Vector.at(incident.bodies[index]) - eye).along(direction)
  }

  <g
    class="sightline"
    class.clear={sight == :clear}
    class.suggested={is_suggested}
    class.faint={is_faint}
  >
    <path class="reached" d={line_through([eye, end])}/>
    <path class="lost" d={line_through([end, target])}/>
    <circle class="stop" cx={eye.x} cy={eye.y} r="12"/>
    if sight is :blocked(index) and not is_faint {
      <circle class="blocker" cx={incident.bodies[index].x} cy={incident.bodies[index].y} r="42"/>
    }
  </g>
}

// The number goes on the end of its sightline. The chosen incident's stands clear of its players.
pub view Pin(incident: Incident, stance: Stance, number: Int, is_faint: Bool) {
  target = Vector.at(incident.place)
  place = target + (target - Vector.at(stance.place())).resized(if is_faint { 36.0 } else { 135.0 })

  <g
    class="pin"
    class.clear={incident.sight_from(stance) == :clear}
    class.faint={is_faint}
    transform="translate({coordinates(place)})"
  >
    <rect x="-36" y="-36" width="72" height="72" rx="14"/>
    <text y="18">"{number}"</text>
  </g>
}

pub view ClearStretches(incident: Incident) {
  <path
    class="stretches"
    d={clear_stretches(incident).map(((from, to)) => track_between(from, to)).join("")}
  />
}

// The ground that the suggested route covers, with a dot where it stands for each incident.
pub view SuggestedTrack(better: Route, incidents: [Incident]) {
  <g class="suggested">
    <path
      class="covered"
      d={line_through(better.stances.map(stance => Vector.at(stance.place())))}
    />
    for index, incident in incidents key index {
      place = better.at(incident.tick).place()
      <circle class="stop" cx={place.x} cy={place.y} r="16"/>
    }
  </g>
}
