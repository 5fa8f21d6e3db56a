// How far into her move each player in a challenge is, from 0 for not at all to 1 for full stretch.
// Here `since` is the time since the challenge's own tick.
import ../rules/ball { place_at }
import ../rules/play { Play }
import ../rules/script { Challenge, closest_fair_gap, holding_ticks }

// A challenge starts sharply, so that there's little doubt about when it happened.
const wind_up_ticks = 2.0
const held_ticks = 10.0
const recovery_ticks = 6.0

// She first reaches full stretch at the challenge's tick. In a fair challenge she may have to have
// her arms down early, and then she lowers them in the time that's left.
pub fn challenger_effort(attack: Play, challenge: Challenge, since: F64) -> F64 {
  down = arms_down_by(attack, challenge) else return whole_move(since)

  // The two hold their ground for this long, so until then she can stay at full stretch.
  held = F64(holding_ticks)
  min(winding_up(since), (down - since) / max(down - held, 1.0)).clamp(0.0, 1.0)
}

// She only reels once the foul has landed.
pub fn fouled_effort(since: F64) -> F64 { whole_move(since - wind_up_ticks) }

fn whole_move(since: F64) -> F64 {
  min(winding_up(since), 1.0 - (since - held_ticks) / recovery_ticks).clamp(0.0, 1.0)
}

fn winding_up(since: F64) -> F64 { 1.0 + since / wind_up_ticks }

// This is none for a foul, or if the two stay far enough apart for the whole move to be fair.
fn arms_down_by(attack: Play, challenge: Challenge) -> F64? {
  if not challenge.is_fair { return none }
  var since = -wind_up_ticks
  while since <= held_ticks + recovery_ticks {
    time = F64(challenge.tick) + since
    gap = place_at(attack, challenge.by.opponent(), time) - place_at(attack, challenge.by, time)

    // Players are drawn between ticks, so they may be too close at any time after the one before.
    if gap.length() < F64(closest_fair_gap) { return since - 1.0 }
    since += 1.0
  }

  none
}
