// How one kind of glow fades. The beam charges the phosphor, which gives the charge off as light at
// a rate that's in proportion to what's left.

// The time in which a glow fades to 1/e, in nanoseconds.
pub type Decay = Int where it >= 1

// What becomes of a charge by the end of a frame, as two shares that add up to 1.
pub data Fading { shown: F64, kept: F64 }

// For a charge that was already there, `time` before the frame's end.
pub fn fading(decay: Decay, time: F64) -> Fading {
  exponent = -time / F64(decay)
  Fading { shown: -exponent.expm1(), kept: exponent.exp() }
}

// For a charge that arrives evenly over `duration`, which ends `time_left` before the frame does.
pub fn fading_of_pulse(decay: Decay, duration: F64, time_left: F64) -> Fading {
  (during, after) = (fading_on_arrival(duration / F64(decay)), fading(decay, time_left))
  Fading { shown: during.shown + during.kept * after.shown, kept: during.kept * after.kept }
}

// For a charge that has just finished arriving, evenly over this many decay times.
fn fading_on_arrival(decays: F64) -> Fading {
  // So small a share would be lost in `1.0 - kept`, and the start of its series gives it instead.
  if decays < 1e-5 {
    shown = decays / 2.0 - decays * decays / 6.0
    return Fading { shown, kept: 1.0 - shown }
  }

  kept = -(-decays).expm1() / decays
  Fading { shown: 1.0 - kept, kept }
}
