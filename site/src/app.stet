// Sightline, in which a trainee netball umpire learns what their position let them see.
import icons { Icon }
import ./keys
import ./screens/courtside { Courtside }
import ./screens/debrief { Debrief }
import ./session

view Page() {
  <div class="page dark" on.keydown={keys.press(event)} on.keyup={keys.release(event)}>
    <header class="row">
      <h1><Icon name={icons.scan_eye}/>"Sightline"</h1>
      <span class="muted wide-only">"Netball umpire positioning"</span>
    </header>
    <main>
      if session.phase == :finished {
        <Debrief
          attack={session.attack}
          run={session.trainee.run}
          whistles={session.trainee.whistles}
        />
      } else {
        <Courtside/>
      }
    </main>
  </div>
}
