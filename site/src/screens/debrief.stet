// The screen after a play.
import icons { Icon }
import ../rules/finished_play { FinishedPlay }
import ../rules/keeping_up { kept_up }
import ../rules/review { Lesson }
import ../rules/visibility { count_seen }
import ../session
import ./calls_table { CallsTable }
import ./guide_switch { GuideSwitch }
import ./study { Study }

table meaning(lesson: Lesson) -> Str {
  :good     => "Seen, and whistled within a second"
  :position => "Blocked, or out of your view"
  :reaction => "In plain view, but late or missed"
  :guess    => "Whistled without seeing a foul"
}

pub view Debrief(played: FinishedPlay) {
  live attack = played.attack
  live marked = played.marked

  <div class="debrief stack">
    <header class="row">
      // The focus comes here and not to a button, which a last-second whistle would press.
      <hgroup tabindex="-1" autofocus on.keydown.space.prevent={}>
        <small class="muted">
          "Debrief · {@attack.drill.level.title} play {@attack.drill.number}"
        </small>
        <h2>"You could see {@marked.seen()} of {@attack.incidents.size} incidents"</h2>
        <p>
          if played.better is some(better) {
            "The suggested route sees {count_seen(@attack.incidents, better)}, at your own running speed."
          } else {
            "No route would have seen more."
          }
        </p>
      </hgroup>
      <GuideSwitch/>
      <div class="row">
        <button on.click={session.start(@attack.drill)}>
          <Icon name={icons.rotate_ccw}/>"Try it again"
        </button>
        <button class="primary" on.click={session.set_up(@attack.drill.next())}>
          "Next play"<Icon name={icons.arrow_right}/>
        </button>
      </div>
    </header>
    <dl class="tally">
      for lesson in Lesson.all {
        <div class="lesson-{lesson.name}">
          <dt>{lesson.title}</dt>
          <dd class="total">{@marked.count(lesson)}</dd>
          <dd class="muted">{meaning(lesson)}</dd>
          if lesson == :position and @marked.count(:position) > 0 {
            <dd class="by-guide">
              "The guide saw {played.seen_only_by_guide()} of the {@marked.count(:position)}"
            </dd>
          }
        </div>
      }
    </dl>
    if @marked.findings.any(finding => finding.verdict() == :guessed) {
      <p class="muted">
        "A lucky guess counts under both Poor position and Guesses, since you whistled for a foul that you couldn't see."
      </p>
    }
    <p class="kept-up">
      <b>"Kept up: {played.kept_up}%"</b>
      if played.better is some(better) {
        <b class="suggested">"Suggested route: {kept_up(better, played.guide_run)}%"</b>
      }
      <small class="muted">"The share of the play spent within 3 m of the guide"</small>
    </p>
    <Study played={played}/>
    <h3>"Every incident and whistle"</h3>
    <CallsTable played={played}/>
  </div>
}
