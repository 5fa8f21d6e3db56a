import ./rules/route { ticks_per_second }

// If the browser stalls for longer than this, the play waits, so that nothing goes by undrawn.
const longest_frame_ms = 100.0

// How far play moves on between two frames, whose times are in milliseconds.
pub fn ticks_between(last_frame: F64, now: F64) -> F64 {
  // Play never runs backward, or skips more than two ticks, however long the stall.
  claim if not (now - last_frame).is_nan() { 0.0 <= result <= 2.0 }

  (now - last_frame).clamp(0.0, longest_frame_ms) * F64(ticks_per_second) / 1000.0
}

expect ticks_between(1000.0, 1025.0) == 0.5
expect ticks_between(1000.0, 1100.0) == 2.0
expect ticks_between(1000.0, 61_000.0) == 2.0
expect ticks_between(1000.0, 990.0) == 0.0
