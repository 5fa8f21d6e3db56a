// The part of the debrief that goes through the incidents one at a time.
import browser
import icons { Icon }
import extra/zoomable { Zoomable }
import widgets/tabs
import ../drawing/camera { Camera }
import ../drawing/court_map { CourtMap, Umpire }
import ../drawing/eye_view { EyeView }
import ../drawing/route_chart { RouteChart }
import ../drawing/scene { Scene }
import ../drawing/sightlines { ClearStretches, Pin, Sightline, SuggestedTrack }
import ../frames { ticks_between }
import ../rules/advice
import ../rules/finished_play { FinishedPlay }
import ../rules/play { Incident, Play }
import ../rules/playhead { Playhead, indexes_of }
import ../rules/route { Route }
import ../rules/vector { Vector }

pub view Study(played: FinishedPlay) {
  var playhead = Playhead.opening(played.attack.incidents, played.marked)

  live time = @playhead.time
  live chosen = @playhead.chosen(played.attack.incidents)
  live incident = played.attack.incidents[@chosen]

  task replay {
    run while @playhead.is_replaying()

    var last_frame = await Window.next_frame()
    loop {
      now = await Window.next_frame()
      @playhead.advance(ticks_between(last_frame, now))
      last_frame = now
    }
  }

  <div class="study">
    <div class="stack">
      <Overhead played={played} chosen={@chosen} time={@time}/>
      <RouteChart played={played} time={@time}/>
    </div>
    <div class="stack">
      <Account
        played={played}
        chosen={@chosen}
        on.choose={@playhead = Playhead.at_incident(played.attack.incidents, value)}
      />
      <Outlook
        caption="Your view"
        attack={played.attack}
        run={played.run}
        incident={@incident}
        time={@time}
      />
      if played.better is some(route) {
        <Outlook
          class="suggested"
          caption="From the suggested route"
          attack={played.attack}
          run={route}
          incident={@incident}
          time={@time}
        />
      }
      <label class="scrubber">
        <input
          type="range"
          aria-label="Replay time"
          aria-valuetext={advice.seconds(@time.to_int_clamped())}
          min="0"
          max={played.attack.last_tick()}
          value={@time.floor()}
          on.input={@playhead = Playhead.at(value)}
        />
        <span class="clock">{advice.seconds(@time.to_int_clamped())}</span>
      </label>
      <div class="row">
        <button on.click={@playhead = Playhead.build_up(played.attack.incidents, @chosen)}>
          <Icon name={icons.play}/>"Replay the build-up"
        </button>
        <button on.click={@playhead = Playhead.whole_play(played.attack.last_tick())}>
          "Replay it all"
        </button>
        if @playhead.is_replaying() { <button on.click={@playhead.stop()}>"Stop"</button> }
      </div>
    </div>
  </div>
}

view Account(played: FinishedPlay, chosen: Size, on.choose: Size) {
  live incident = played.attack.incidents[chosen]
  live finding = played.marked.findings[chosen]
  live verdict = @finding.verdict()
  live stance = played.run.at(@incident.tick)
  live sentences = [
    advice.about_sight(@incident, @stance),
    advice.about_guide(@incident, @stance, played.guide_run.at(@incident.tick)),
    advice.about_whistle(@incident, @finding, played.marked.strays),
  ]

  <Numbers played={played} chosen={chosen} on.choose={on.choose(value)}/>
  <tabs.Panel id="incidents" class="account">
    <h3>
      <span class="verdict lesson-{@verdict.main_lesson().name}">"{@verdict.title}. "</span>
      {advice.what_happened(@incident)}
    </h3>
    <p>{@sentences.filter(it => not it.is_empty()).join(" ")}</p>
  </tabs.Panel>
}

// It takes two listeners to hear every choice. The arrow keys, Home and End make no click, so only
// on.select hears those. But it's silent when the chosen number is pressed again, so only a click
// tells of that. Both hear a press of any other number, and choosing it twice does no harm.
view Numbers(played: FinishedPlay, chosen: Size, on.choose: Size) {
  // An on.click round the tabs doesn't hear their buttons, so this listens to the button itself.
  // Its click comes from a finger, Enter and Space too.
  fn choose_on_click(number: HTMLElement, index: Size) {
    button = number.closest("[role=tab]") else panic("a number is inside its tab")
    button.on_click(_ => on.choose(index))
  }

  <tabs.Tabs
    id="incidents"
    aria-label="Incidents"
    items={indexes_of(played.attack.incidents)}
    selected={chosen}
    on.select={on.choose(value)}
  >
    view label(index) {
      <span class="sr-only">"Incident "</span>
      <span
        class="counter lesson-{played.marked.findings[index].verdict().main_lesson().name}"
        on.mount={choose_on_click(element, index)}
      >
        "{index + 1}"
      </span>
    }
  </tabs.Tabs>
}

view Overhead(played: FinishedPlay, chosen: Size, time: F64) {
  live incident = played.attack.incidents[chosen]

  <Zoomable label="Sightlines" most={4.0}>
    <CourtMap
      shown={Scene(played.attack, played.run, time)}
      shows_hidden
      aria-label="Your sightline to each incident"
    >
      <ClearStretches incident={@incident}/>
      if played.better is some(route) {
        <SuggestedTrack better={route} incidents={played.attack.incidents}/>
        <Sightline incident={@incident} stance={route.at(@incident.tick)} is_suggested/>
        <Umpire at={Scene(played.attack, route, time).umpire} is_suggested/>
      }
      for index, other in played.attack.incidents key index {
        <Sightline incident={other} stance={played.run.at(other.tick)} is_faint={index != chosen}/>
        <Pin
          incident={other}
          stance={played.run.at(other.tick)}
          number={index + 1}
          is_faint={index != chosen}
        />
      }
    </CourtMap>
  </Zoomable>
  <ul class="legend">
    <li class="seen">"Seen"</li>
    <li class="unseen">"Not seen"</li>
    <li class="own">"You"</li>
    if played.better is not none { <li class="suggested">"Suggested route"</li> }
    <li class="guide">"The guide, on the chart"</li>
    <li class="stretch">"Places with a clear view"</li>
  </ul>
}

// At the incident's own moment this closes in on it, unless the umpire was facing elsewhere.
view Outlook(caption: Str, attack: Play, run: Route, incident: Incident, time: F64, ...figure) {
  live shown = Scene(attack, run, time)
  live place = Vector.at(incident.place)
  live is_close =
    time == F64(incident.tick) and incident.sight_from(run.at(incident.tick)) != :facing_away

  <figure ...>
    <EyeView
      shown={@shown}
      lens={if @is_close { Camera.close_up(@shown.umpire, @place) } else { Camera(@shown.umpire) }}
      ringed={if @is_close { @place } else { none }}
      aria-label={caption}
    />
    <figcaption>
      {caption}if @is_close { ", close up" }
    </figcaption>
  </figure>
}
