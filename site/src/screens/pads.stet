// The buttons beside the map during a play, for a finger or a mouse. Each shows its key.
import icons { Icon }
import ../rules/controls { Move }
import ../rules/route { ticks_per_second }
import ../session

pub view MovePad() {
  <div class="pad moves">
    <HoldButton move={:run_left} label="Run left" shortcut="A"/>
    <HoldButton move={:run_right} label="Run right" shortcut="D"/>
    <HoldButton move={:turn_left} label="Turn left" shortcut="←"/>
    <HoldButton move={:turn_right} label="Turn right" shortcut="→"/>
    <button
      class="both"
      aria-label="Watch the ball"
      aria-pressed={session.wishes.gaze == :on_ball}
      on.pointerdown={session.watch_ball()}
      on.click={session.watch_ball()}
    >
      "Watch the ball"<kbd>"↑"</kbd>
    </button>
    <small class="both muted">
      "Or press the map: outside the lines to run, and inside to look."
    </small>
  </div>
}

view HoldButton(move: Move, label: Str, shortcut: Str) {
  // The empty pointermove handler keeps hold of the pointer, so a release off the button is heard.
  <button
    aria-label={label}
    aria-pressed={session.wishes.held.has(move)}
    tabindex="-1"
    on.pointerdown={session.hold(move)}
    on.pointermove={}
    on.pointerup={session.release(move)}
    on.pointercancel={session.release(move)}
    on.contextmenu.prevent={}
  >
    {label}<kbd>{shortcut}</kbd>
  </button>
}

pub view WhistlePad() {
  live seconds_left =
    (session.attack.last_tick() - session.trainee.tick()).ceil_div(ticks_per_second)

  <div class="pad whistles">
    // A second finger makes no click, so the press itself has to blow the whistle.
    <button
      class="primary both whistle"
      aria-label="Whistle"
      autofocus={session.phase == :running}
      on.pointerdown={session.whistle()}
      on.click={if event.click_count == 0 { session.whistle() }}
    >
      "Whistle"<kbd>"Space"</kbd>
    </button>
    <span role="timer">"{@seconds_left} s left"</span>
    <span role="status">{session.trainee.whistles.size.with_noun("whistle")}</span>
    <button class="both" aria-label="Pause" on.click={session.pause()}>
      <Icon name={icons.pause}/>"Pause"<kbd>"P"</kbd>
    </button>
  </div>
}
