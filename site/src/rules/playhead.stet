// What the debrief is showing: a time in the play, any replay that runs, and a chosen incident.
import ./play { Incident }
import ./review { Review }
import ./route { ticks_per_second }

const build_up_ticks = F64(3 * ticks_per_second)

// Times are in ticks. A playhead runs on until `end`, so one that stands still is already there.
pub type Playhead { pub readonly time: F64, end: F64, building_up_to: Size? = none }

pub fn Playhead.at(time: F64) -> Playhead { Playhead { time, end: time } }

pub fn Playhead.at_incident(incidents: [Incident], index: Size) -> Playhead {
  Playhead.at(F64(incidents[index].tick))
}

// A debrief opens on the first incident that there's something to learn from.
pub fn Playhead.opening(incidents: [Incident], marked: Review) -> Playhead {
  Playhead.at_incident(incidents, marked.findings.find_where(it => it.verdict() != :called) else 0)
}

pub fn Playhead.build_up(incidents: [Incident], index: Size) -> Playhead {
  end = F64(incidents[index].tick)
  Playhead { time: max(end - build_up_ticks, 0.0), end, building_up_to: index }
}

pub fn Playhead.whole_play(last_tick: Size) -> Playhead {
  Playhead { time: 0.0, end: F64(last_tick) }
}

pub fn Playhead.is_replaying(self) -> Bool { @time < @end }
pub fn Playhead.advance(edit self, ticks: F64) { @time = min(@time + ticks, @end) }
pub fn Playhead.stop(edit self) { @end = @time }

// A build-up belongs to its incident, running or stopped, even while the one before is nearer.
// Otherwise the nearest incident is chosen, and a tie goes to the earlier.
pub fn Playhead.chosen(self, incidents: [Incident]) -> Size {
  if @building_up_to is some(index) { return index }
  indexes_of(incidents).min_by(index => (F64(incidents[index].tick) - @time).abs())
    else panic("every play has an incident")
}

pub fn indexes_of(incidents: [Incident]) -> List<Size> {
  List.filled_by(incidents.size, index => Size(index))
}
