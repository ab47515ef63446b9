// A rule about more than one frame.

import ./src/beam { Beam, precedes }
import ./src/travel { Nanoseconds }

// A stroke that a frame cuts short is the first thing in the next, and carries on from the very
// nanosecond at which it stopped. So no part of it is skipped or drawn twice.
pub fn cut_stroke_is_resumed(edit beam: Beam, cut: Nanoseconds, end: Nanoseconds) -> Bool {
  require beam.now <= cut <= end

  claim result

  // The strokes are in order, so at most one is partly drawn.
  spec waiting = beam.queue.items()
  prove every i in 1..waiting.size { precedes(waiting[i - 1], waiting[i]) }
  before = beam.advance(cut)
  spec left = beam.queue.items()
  after = beam.advance(end)
  last = before.last() else return true

  // The stroke that was cut is the first one left, since all those ahead of it are finished.
  spec at = before.size - 1
  prove last.stroke == waiting[at] and last.end == min(waiting[at].end, cut)
  prove if at > 0 { waiting[at - 1].end <= waiting[at].start <= cut }
  prove if last.end < last.stroke.end { waiting.size - left.size == at and left[0] == last.stroke }
  prove if last.end < last.stroke.end { after.size > 0 and after[0].is_part_of(left[0], cut, end) }
  last.end == last.stroke.end
    or (after.first() is some(first) and first.stroke == last.stroke and first.start == last.end)
}
