// The keyboard. Running and turning last as long as a key is held, and the rest are shortcuts.
import widgets/shortcuts { Command }
import ./rules/controls { Move }
import ./session

type Shortcut = whistle | watch_ball | pause | resume

live commands: List<Command<Shortcut>> = match session.phase {
  :running => [
    Command { id: :whistle, label: "Whistle", keys: "space" },
    Command { id: :watch_ball, label: "Watch the ball", keys: "up" },
    Command { id: :pause, label: "Pause", keys: "p" },
  ]
  :paused => [Command { id: :resume, label: "Resume", keys: "p" }]
  :ready | :finished(_) => []
}

var listener = shortcuts.Listener()

table move_for(code: Str) -> Move? {
  "KeyA"       => :run_left
  "KeyD"       => :run_right
  "ArrowLeft"  => :turn_left
  "ArrowRight" => :turn_right
  else         => none
}

pub fn press(event: KeyEvent) {
  is_plain = not (event.ctrl or event.alt or event.meta)
  if session.phase == :running and is_plain and move_for(event.code) is some(move) {
    event.prevent_default()
    session.hold(move)
  } else if @listener.press(event, @commands) is some(shortcut) and not event.repeat {
    match shortcut {
      :whistle => session.whistle()
      :watch_ball => session.watch_ball()
      :pause => session.pause()
      :resume => session.resume()
    }
  }
}

pub fn release(event: KeyEvent) {
  if move_for(event.code) is some(move) { session.release(move) }
}
