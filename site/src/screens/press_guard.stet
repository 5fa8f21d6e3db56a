// Keeps a press that was meant for one screen from landing on the next. Stet drops the click of a
// double tap, but a play's controls act on the press itself, and the debrief comes by the clock.
import ../session

const guard_time = 500ms

// Where the trainee has just pressed, in the window's pixels, while no play was running.
var starting_press: (F64, F64)? = none

pub fn note_release(event: PointerEvent) {
  if session.phase != :running { remember(event.client_x, event.client_y) }
}

action remember(x: F64, y: F64) {
  restart if running

  @starting_press = (x, y)
  await sleep(guard_time)
  @starting_press = none
}

// As a play starts, only the place that started it is covered, so the trainee can run at once.
pub view PressGuard() {
  if session.phase == :running and @starting_press is some((x, y)) {
    <div class="cover fingertip" style.left="{x}px" style.top="{y}px"></div>
  }
  if session.phase is :finished(_) { <WindowCover/> }
}

view WindowCover() {
  var is_down = true

  task lift {
    await sleep(guard_time)
    @is_down = false
  }

  if @is_down { <div class="cover window"></div> }
}
