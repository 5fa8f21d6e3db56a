// The part of the debrief that goes through the incidents one at a time.
import extra/zoomable { Zoomable }
import widgets/tabs
import ../drawing/camera { Camera }
import ../drawing/court_map { CourtMap, Umpire }
import ../drawing/eye_view { EyeView }
import ../drawing/scene { Scene }
import ../drawing/sightlines { ClearStretches, Pin, Sightline, SuggestedTrack }
import ../rules/advice
import ../rules/play { Incident, Play }
import ../rules/review { Review }
import ../rules/route { Route }
import ../rules/vector { Vector }

pub view Study(attack: Play, run: Route, better: Route?, marked: Review) {
  // It opens at the first incident that there's something to learn from.
  var chosen: Size = marked.findings.find_where(finding => finding.verdict() != :called) else 0
  live incident = attack.incidents[@chosen]
  live verdict = marked.findings[@chosen].verdict()
  live time = F64(@incident.tick)

  <div class="study">
    <div class="stack">
      <Overhead attack={attack} run={run} better={better} chosen={@chosen} time={@time}/>
    </div>
    <div class="stack">
      <tabs.Tabs
        id="incidents"
        aria-label="Incidents"
        items={List.filled_by(attack.incidents.size, index => Size(index))}
        selected={@chosen}
        on.select={@chosen = value}
      >
        view label(index) {
          <span class="sr-only">"Incident "</span>
          <span class="counter lesson-{marked.findings[index].verdict().lesson.name}">
            "{index + 1}"
          </span>
        }
      </tabs.Tabs>
      <tabs.Panel id="incidents" class="account">
        <h3>
          <span class="verdict lesson-{@verdict.lesson.name}">"{@verdict.title}. "</span>
          {advice.what_happened(@incident)}
        </h3>
        <p>
          "{advice.about_sight(@incident, run.at(@incident.tick))} {advice.about_whistle(marked.findings[@chosen])}"
        </p>
      </tabs.Panel>
      <Outlook caption="Your view" attack={attack} run={run} incident={@incident} time={@time}/>
      if better is some(route) {
        <Outlook
          class="suggested"
          caption="From the suggested route"
          attack={attack}
          run={route}
          incident={@incident}
          time={@time}
        />
      }
    </div>
  </div>
}

view Overhead(attack: Play, run: Route, better: Route?, chosen: Size, time: F64) {
  live incident = attack.incidents[chosen]

  <Zoomable label="Sightlines" most={4.0}>
    <CourtMap
      shown={Scene(attack, run, time)}
      shows_hidden
      aria-label="Your sightline to each incident"
    >
      <ClearStretches incident={@incident}/>
      if better is some(route) {
        <SuggestedTrack better={route} incidents={attack.incidents}/>
        <Sightline incident={@incident} stance={route.at(@incident.tick)} is_suggested/>
        <Umpire at={Scene(attack, route, time).umpire} is_suggested/>
      }
      for index, other in attack.incidents key index {
        <Sightline incident={other} stance={run.at(other.tick)} is_faint={index != chosen}/>
        <Pin
          incident={other}
          stance={run.at(other.tick)}
          number={index + 1}
          is_faint={index != chosen}
        />
      }
    </CourtMap>
  </Zoomable>
  <ul class="legend">
    <li class="seen">"Seen"</li>
    <li class="unseen">"Not seen"</li>
    if better is not none { <li class="suggested">"Suggested route"</li> }
    <li class="stretch">"Where incident {chosen + 1} shows from"</li>
  </ul>
}

// At the incident's own moment this closes in on it, unless the umpire was facing elsewhere.
view Outlook(caption: Str, attack: Play, run: Route, incident: Incident, time: F64, ...figure) {
  live shown = Scene(attack, run, time)
  live place = Vector.at(incident.place)
  live is_close =
    time == F64(incident.tick) and incident.sight_from(run.at(incident.tick)) != :out_of_view

  <figure ...>
    <EyeView
      shown={@shown}
      lens={if @is_close { Camera.close_up(@shown.umpire, @place) } else { Camera(@shown.umpire) }}
      ringed={if @is_close { @place } else { none }}
      aria-label={caption}
    />
    <figcaption>
      {caption}if @is_close { ", close up" }
    </figcaption>
  </figure>
}
