// What's beside the map before a play starts.
import icons { Icon }
import ../rules/drill { Drill, Level, PlayNumber }
import ../session
import ./guide_switch { GuideSwitch }

table promise(level: Level) -> Str {
  :schools  => "Steady passing. A foul that you can see flashes."
  :club     => "Quicker, with a smaller flash and more fair challenges."
  :national => "Full pace and no flash. Read the arms and the gap."
}

pub view Briefing() {
  <section class="stack briefing">
    <h2>"Can you see the gap?"</h2>
    <p class="muted">
      "Gold is attacking your end. Any player can hide a foul, even the two who are in it."
    </p>
    <dl>
      <dt><kbd>"A"</kbd><kbd>"D"</kbd></dt>
      <dd>"Run the side and goal lines"</dd>
      <dt><kbd>"←"</kbd><kbd>"→"</kbd></dt>
      <dd>"Turn to watch"</dd>
      <dt><kbd>"Space"</kbd></dt>
      <dd>"Whistle for what you see"</dd>
    </dl>
  </section>
}

pub view Chooser() {
  var typed = "{session.chosen.number}"
  live number = play_number(@typed)

  <form class="stack" on.submit={if @number is not none { session.start(session.chosen) }}>
    <div class="segmented" role="group" aria-label="Level">
      for level in Level.all {
        <button
          type="button"
          aria-pressed={level == session.chosen.level}
          on.click={session.set_up(Drill { ..session.chosen, level })}
        >
          {level.title}
        </button>
      }
    </div>
    <p class="muted promise">{promise(session.chosen.level)}</p>
    <label>
      "Play number"
      <input
        inputmode="numeric"
        autocomplete="off"
        aria-invalid={@number is none}
        value={@typed}
        on.input={
          @typed = value
          if @number is some(number) { session.set_up(Drill { ..session.chosen, number }) }
        }
      />
    </label>
    if @number is none {
      <small class="danger" role="alert">"Choose a play from 1 to {drill.last_play_number}."</small>
    } else {
      <small class="muted">"A class can all umpire the same one."</small>
    }
    <GuideSwitch/>
    <button class="primary start" autofocus disabled={@number is none}>
      <Icon name={icons.play}/>"Start the play"
    </button>
  </form>
}

fn play_number(typed: Str) -> PlayNumber? { PlayNumber.of(try typed.trim().to_int()) }
