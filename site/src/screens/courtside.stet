// The screen for choosing a play and umpiring it.
import ../drawing/camera { Camera }
import ../drawing/court_map { CourtMap, place_under }
import ../drawing/eye_view { EyeView }
import ../drawing/guide_marks { GuideOnMap, RunCue }
import ../drawing/scene { Scene }
import ../rules/crowd
import ../rules/keeping_up { way_to_run }
import ../session
import ./pads { MovePad, WhistlePad }
import ./setup { Briefing, Chooser }

pub view Courtside() {
  live shown = Scene(session.attack, session.trainee.run, session.trainee.time)
  live is_ready = session.phase == :ready
  live tick = session.trainee.tick()
  live way = way_to_run(session.trainee.run.at(@tick).spot, session.guide_run.at(@tick).spot)

  <div class="courtside" class.ready={@is_ready}>
    <div class="stage">
      <EyeView shown={@shown} lens={Camera(@shown.umpire)} aria-label="Your view of the play">
        if session.shows_guide and @way is some(way) { <RunCue way={way}/> }
      </EyeView>
      if crowd.shout_at(session.attack, @tick) is some(shout) {
        <p class="shout">{shout}</p>
      }
      if session.trainee.is_whistling() { <p class="blast" aria-hidden="true">"Peep!"</p> }
      if session.phase == :paused { <Paused/> }
    </div>
    <div class="left">
      if @is_ready { <Briefing/> } else { <MovePad/> }
    </div>
    <div class="overhead">
      <CourtMap
        shown={@shown}
        aria-label="The court from above"
        on.pointerdown={session.point_at(place_under(event).rounded())}
        on.pointermove={
          if event.pressure > 0.0 or event.touch { session.point_at(place_under(event).rounded()) }
        }
      >
        if session.shows_guide {
          <GuideOnMap
            guide_run={session.guide_run}
            tick={@tick}
            share={session.trainee.time - F64(@tick)}
          />
        }
      </CourtMap>
    </div>
    <div class="right">
      if @is_ready { <Chooser/> } else { <WhistlePad/> }
    </div>
  </div>
}

view Paused() {
  <div class="paused">
    <h2>"Paused"</h2>
    <div class="row">
      <button class="primary" autofocus on.click={session.resume()}>"Resume"</button>
      <button on.click={session.set_up(session.chosen)}>"Leave this play"</button>
    </div>
  </div>
}
