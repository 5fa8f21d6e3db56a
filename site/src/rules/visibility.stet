// What can be seen of a play's incidents, along a route or from each spot of the track.
import ./court { Spot, last_spot, place_of }
import ./heading { heading_to }
import ./play { Incident }
import ./route { Route, Stance }

pub fn count_seen(incidents: [Incident], run: Route) -> Size {
  claim result == visible_on(run, incidents)

  incidents.count(incident => incident.sight_from(run.at(incident.tick)) == :clear)
}

pub spec fn visible_on(run: Route, incidents: [Incident]) -> Int {
  incidents.count(incident => incident.is_visible_from(run.at(incident.tick)))
}

// For each spot, whether an umpire who stood there and faced the incident would have seen it.
pub fn clear_spots(incident: Incident) -> List<Bool> {
  claim result.size == last_spot + 1
  claim every spot in 0..=last_spot { result[spot] == shows_from(spot, incident) }

  List.filled_by(last_spot + 1, spot => {
    heading = heading_to(place_of(spot), incident.place)
    incident.sight_from(Stance { spot, heading }) == :clear
  })
}

pub spec fn shows_from(spot: Spot, incident: Incident) -> Bool {
  opaque
  incident.is_visible_from(facing(incident, spot))
}

pub spec fn facing(incident: Incident, spot: Spot) -> Stance {
  Stance { spot, heading: heading_to(place_of(spot), incident.place) }
}

// The first and last spot of each unbroken stretch of the track that the incident shows from.
pub fn clear_stretches(incident: Incident) -> List<(Spot, Spot)> {
  is_clear = clear_spots(incident)
  var stretches = List<(Spot, Spot)>()
  for spot in 0..=last_spot {
    if not is_clear[spot] { continue }
    if spot > 0 and is_clear[spot - 1] {
      stretches[stretches.size - 1].1 = spot
    } else {
      stretches.push((spot, spot))
    }
  }

  stretches
}
