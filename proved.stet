// A rule about more than one frame.

import ./src/beam { Beam }
import ./src/travel { Nanoseconds }

// A stroke that a frame cuts short is the first thing in the next, and carries on from the very
// nanosecond at which it stopped. So no part of it is skipped or drawn twice.
pub fn cut_stroke_is_resumed(edit beam: Beam, cut: Nanoseconds, end: Nanoseconds) -> Bool {
  require beam.now <= cut <= end

  claim result

  before = beam.advance(cut)
  after = beam.advance(end)
  last = before.last() else return true
  last.end == last.stroke.end
    or (after.first() is some(first) and first.stroke == last.stroke and first.start == last.end)
}
