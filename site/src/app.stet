// Sightline, in which a trainee netball umpire learns what their position let them see.
import icons { Icon }
import widgets/dialog
import ./keys
import ./screens/courtside { Courtside }
import ./screens/debrief { Debrief }
import ./screens/help { Help }
import ./screens/press_guard { PressGuard }
import ./screens/progress { Progress }
import ./session
import ./sound

view Page() {
  var shows_help = false

  fn open_help() {
    session.pause()
    @shows_help = true
  }

  <div
    class="page dark"
    on.keydown={keys.press(event)}
    on.keyup={keys.release(event)}
    on.pointerup={press_guard.note_release(event)}
  >
    <header class="row">
      <h1><Icon name={icons.scan_eye}/>"Sightline"</h1>
      <span class="muted wide-only">"Netball umpire positioning"</span>
      <button
        class="ghost icon end"
        aria-label="Sound"
        aria-pressed={sound.is_on.value}
        on.click={sound.toggle()}
      >
        <Icon name={if sound.is_on.value { icons.volume_2 } else { icons.volume_x }}/>
      </button>
      <button class="ghost" on.click={open_help()}>"How it works"</button>
    </header>
    <main>
      if session.phase is :finished(played) {
        <Debrief played={played}/>
      } else {
        <Courtside/>
        if session.phase == :ready and not session.book.value.entries.is_empty() {
          <Progress book={session.book.value}/>
        }
      }
    </main>
    <PressGuard/>
    if @shows_help { <Help on.close={@shows_help = false}/> }
    <dialog.ConfirmDialog/>
  </div>
}
