// The part of the debrief that goes through the incidents one at a time.
import browser
import icons { Icon }
import extra/zoomable { Zoomable }
import widgets/tabs
import ../drawing/camera { Camera }
import ../drawing/court_map { CourtMap, Umpire }
import ../drawing/eye_view { EyeView }
import ../drawing/route_chart { RouteChart }
import ../drawing/scene { Scene }
import ../drawing/sightlines { ClearStretches, Pin, Sightline, SuggestedTrack }
import ../frames { ticks_between }
import ../rules/advice
import ../rules/play { Incident, Play }
import ../rules/review { Review }
import ../rules/route { Route, ticks_per_second }
import ../rules/vector { Vector }

const build_up_ticks = F64(3 * ticks_per_second)

pub view Study(attack: Play, run: Route, guide: Route, better: Route?, marked: Review) {
  // The time is in ticks. It starts at the first incident that there's something to learn from.
  var time = time_of(attack, marked.findings.find_where(it => it.verdict() != :called) else 0)
  var replay_until: F64? = none

  // A build-up belongs to its incident, running or stopped, even while the one before is nearer.
  var building_up_to: Size? = none

  live indexes = indexes_of(attack)
  live nearest = @indexes.min_by(index => (time_of(attack, index) - @time).abs()) else 0
  live chosen = @building_up_to else @nearest
  live incident = attack.incidents[@chosen]

  fn show(from: F64, until: F64? = none) {
    @time = from
    @replay_until = until
    @building_up_to = none
  }

  fn replay_build_up(index: Size) {
    moment = time_of(attack, index)
    show(max(moment - build_up_ticks, 0.0), moment)
    @building_up_to = index
  }

  task replay {
    run while @replay_until is not none

    var last_frame = await Window.next_frame()
    loop {
      now = await Window.next_frame()
      end = @replay_until else return
      @time = min(@time + ticks_between(last_frame, now), end)
      if @time == end { @replay_until = none }
      last_frame = now
    }
  }

  <div class="study">
    <div class="stack">
      <Overhead attack={attack} run={run} better={better} chosen={@chosen} time={@time}/>
      <RouteChart attack={attack} run={run} guide={guide} better={better} time={@time}/>
    </div>
    <div class="stack">
      <Account
        attack={attack}
        run={run}
        guide={guide}
        marked={marked}
        chosen={@chosen}
        on.choose={show(time_of(attack, value))}
      />
      <Outlook caption="Your view" attack={attack} run={run} incident={@incident} time={@time}/>
      if better is some(route) {
        <Outlook
          class="suggested"
          caption="From the suggested route"
          attack={attack}
          run={route}
          incident={@incident}
          time={@time}
        />
      }
      <label class="scrubber">
        <input
          type="range"
          aria-label="Replay time"
          aria-valuetext={advice.seconds(@time.to_int_clamped())}
          min="0"
          max={attack.last_tick()}
          value={@time.floor()}
          on.input={show(value)}
        />
        <span class="clock">{advice.seconds(@time.to_int_clamped())}</span>
      </label>
      <div class="row">
        <button on.click={replay_build_up(@chosen)}>
          <Icon name={icons.play}/>"Replay the build-up"
        </button>
        <button on.click={show(0.0, F64(attack.last_tick()))}>"Replay it all"</button>
        if @replay_until is not none { <button on.click={@replay_until = none}>"Stop"</button> }
      </div>
    </div>
  </div>
}

fn time_of(attack: Play, incident: Int) -> F64 { F64(attack.incidents[incident].tick) }

fn indexes_of(attack: Play) -> List<Size> {
  List.filled_by(attack.incidents.size, index => Size(index))
}

view Account(
  attack: Play,
  run: Route,
  guide: Route,
  marked: Review,
  chosen: Size,
  on.choose: Size,
) {
  live incident = attack.incidents[chosen]
  live finding = marked.findings[chosen]
  live verdict = @finding.verdict()
  live sentences = [
    advice.about_sight(@incident, run.at(@incident.tick)),
    advice.about_guide(@incident, run.at(@incident.tick), guide.at(@incident.tick)),
    advice.about_whistle(@incident, @finding, marked.strays),
  ]

  // The tabs only tell of a change, and an on.click round them doesn't hear their buttons. So this
  // listens to the button itself, whose click comes from a finger, Enter and Space too.
  fn choose_on_every_press(label: HTMLElement, index: Size) {
    button = label.closest("[role=tab]") else panic("a label is inside its tab")
    button.on_click(_ => on.choose(index))
  }

  <tabs.Tabs
    id="incidents"
    aria-label="Incidents"
    items={indexes_of(attack)}
    selected={chosen}
    on.select={on.choose(value)}
  >
    view label(index) {
      <span class="sr-only" on.mount={choose_on_every_press(element, index)}>"Incident "</span>
      <span class="counter lesson-{marked.findings[index].verdict().lesson.name}">
        "{index + 1}"
      </span>
    }
  </tabs.Tabs>
  <tabs.Panel id="incidents" class="account">
    <h3>
      <span class="verdict lesson-{@verdict.lesson.name}">"{@verdict.title}. "</span>
      {advice.what_happened(@incident)}
    </h3>
    <p>{@sentences.filter(it => not it.is_empty()).join(" ")}</p>
  </tabs.Panel>
}

view Overhead(attack: Play, run: Route, better: Route?, chosen: Size, time: F64) {
  live incident = attack.incidents[chosen]

  <Zoomable label="Sightlines" most={4.0}>
    <CourtMap
      shown={Scene(attack, run, time)}
      shows_hidden
      aria-label="Your sightline to each incident"
    >
      <ClearStretches incident={@incident}/>
      if better is some(route) {
        <SuggestedTrack better={route} incidents={attack.incidents}/>
        <Sightline incident={@incident} stance={route.at(@incident.tick)} is_suggested/>
        <Umpire at={Scene(attack, route, time).umpire} is_suggested/>
      }
      for index, other in attack.incidents key index {
        <Sightline incident={other} stance={run.at(other.tick)} is_faint={index != chosen}/>
        <Pin
          incident={other}
          stance={run.at(other.tick)}
          number={index + 1}
          is_faint={index != chosen}
        />
      }
    </CourtMap>
  </Zoomable>
  <ul class="legend">
    <li class="seen">"Seen"</li>
    <li class="unseen">"Not seen"</li>
    <li class="own">"You"</li>
    if better is not none { <li class="suggested">"Suggested route"</li> }
    <li class="guide">"The guide, on the chart"</li>
    <li class="stretch">"Places with a clear view"</li>
  </ul>
}

// At the incident's own moment this closes in on it, unless the umpire was facing elsewhere.
view Outlook(caption: Str, attack: Play, run: Route, incident: Incident, time: F64, ...figure) {
  live shown = Scene(attack, run, time)
  live place = Vector.at(incident.place)
  live is_close =
    time == F64(incident.tick) and incident.sight_from(run.at(incident.tick)) != :out_of_view

  <figure ...>
    <EyeView
      shown={@shown}
      lens={if @is_close { Camera.close_up(@shown.umpire, @place) } else { Camera(@shown.umpire) }}
      ringed={if @is_close { @place } else { none }}
      aria-label={caption}
    />
    <figcaption>
      {caption}if @is_close { ", close up" }
    </figcaption>
  </figure>
}
