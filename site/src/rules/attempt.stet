// One go at umpiring a play: the route that the trainee has run so far, and when they whistled.
import ./ball { ball_at }
import ./controls { Controls }
import ./play { Play }
import ./route { Route, starting_stance, ticks_per_second }

// A press during a blast is part of that blast, so a nervous double tap isn't marked as a guess.
const blast_ticks = ticks_per_second / 2

// `time` is in ticks. The route is kept a tick ahead of it, so that it can be drawn in between.
pub type Attempt {
  pub readonly run: Route,
  pub readonly whistles: List<Size>,
  pub readonly time: F64,
}
  claim @run.stances[0] == starting_stance
  // A double tap is never marked as two whistles.
  claim every i in 1..@whistles.size { is_half_a_second_or_more(@whistles[i] - @whistles[i - 1]) }

spec fn is_half_a_second_or_more(ticks: Int) -> Bool { 2 * ticks >= ticks_per_second }

pub fn Attempt.new() -> Attempt {
  Attempt { run: Route(starting_stance), whistles: [], time: 0.0 }
}

pub fn Attempt.tick(self) -> Size { @time.floor().to_int_clamped().to_size_clamped() }

pub fn Attempt.advance(edit self, attack: Play, wishes: Controls, ticks: F64) {
  // Where the trainee has stood, and when they whistled, is never rewritten.
  claim @whistles == old @whistles
  claim every tick, stance in old @run.stances { @run.stances.get(tick) == stance }

  @time = min(@time + ticks, F64(attack.last_tick()))
  for tick in @run.last_tick()..min(@tick() + 1, attack.last_tick()) {
    @run.step_toward(wishes.goal(@run.latest(), ball_at(attack, F64(tick)).place.rounded()))
  }
}

pub fn Attempt.is_whistling(self) -> Bool {
  @whistles.last() is some(last) and @tick() - last < blast_ticks
}

// Returns whether this began a new blast.
pub fn Attempt.whistle(edit self) -> Bool {
  claim result
    == if (old @whistles).last() is some(last) {
      is_half_a_second_or_more(@tick() - last)
    } else {
      true
    }

  claim @whistles == if result { old @whistles + [@tick()] } else { old @whistles }
  claim identical(@run, old @run) and identical(@time, old @time)

  if @is_whistling() { return false }
  @whistles.push(@tick())
  true
}
