// The state of the page: which play is chosen, and how the trainee's go at it stands.
import storage
import ./frames { ticks_between }
import ./rules/attempt { Attempt }
import ./rules/controls { Controls, Move }
import ./rules/court { Point }
import ./rules/drill { Drill }
import ./rules/finished_play { FinishedPlay }
import ./rules/guide
import ./rules/logbook { Logbook }
import ./rules/play { Play }
import ./sound

pub type Phase = ready | running | paused | finished(FinishedPlay)

pub live book = storage.slot("logbook", Logbook {})

pub var phase = Phase.ready
pub var chosen = @book.value.next_drill()
pub var trainee = Attempt()
pub var wishes = Controls()
pub var wants_guide = false

pub live attack = Play(@chosen)
pub live guide_run = guide.route_for(@attack)

live is_under_way = @phase == :running or @phase == :paused
pub live shows_guide = @wants_guide and @is_under_way

// A play is guided from start to finish, or not at all.
pub fn choose_guide(is_wanted: Bool) {
  if not @is_under_way { @wants_guide = is_wanted }
}

pub fn set_up(next: Drill) {
  @chosen = next
  @trainee = Attempt()
  @wishes = Controls()
  @phase = :ready
}

pub fn start(next: Drill) {
  set_up(next)
  @phase = :running
}

pub fn pause() {
  if @phase == :running { @phase = :paused }
  @wishes.release_all()
}

pub fn resume() {
  if @phase == :paused { @phase = :running }
}

pub fn whistle() {
  if @phase == :running and @trainee.whistle() { sound.blow() }
}

pub fn hold(move: Move) {
  if @phase == :running { @wishes.hold(move) }
}

pub fn release(move: Move) { @wishes.release(move) }

pub fn watch_ball() {
  if @phase == :running { @wishes.watch_ball() }
}

pub fn point_at(place: Point) {
  if @phase == :running { @wishes.point_at(place) }
}

task run_play {
  run while @phase == :running

  var last_frame = await Window.next_frame()
  while @trainee.tick() < @attack.last_tick() {
    now = await Window.next_frame()
    @trainee.advance(@attack, @wishes, ticks_between(last_frame, now))
    last_frame = now
  }

  finish()
}

fn finish() {
  (played, is_guided) = (FinishedPlay(@attack, @trainee, @guide_run), @wants_guide)
  @phase = :finished(played)
  @book.change(it => it.add(played.attack.drill, played.marked, played.kept_up, is_guided))
}

pub fn clear_logbook() { @book.set(Logbook {}) }

// In another window the trainee can't whistle, and a key that they let go is never reported.
task pause_when_away {
  loop {
    await Window.wait_for(["blur", "visibilitychange"])
    pause()
  }
}
