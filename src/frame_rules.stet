// The terms of `Display.advance`'s claims, subject by subject. In each, `earlier` is the display or
// its beam as the frame began, and `until` is the frame's end.

part of phosphor

// ---- The queue ----

// No command goes missing from the report.
spec fn Report.counts_every_command(self, earlier: Beam, beam: Beam) -> Bool {
  @pending == beam.queue.size and @finished + @pending == earlier.queue.size
}

// Just the strokes that have ended leave the queue, from its front. The rest stay as they were.
spec fn drops_just_the_finished(earlier: Beam, beam: Beam, finished: Int, until: Int) -> Bool {
  strokes = earlier.queue.items()
  0 <= finished <= strokes.size
    and every i, stroke in strokes { (i < finished) == (stroke.end <= until) }
    and beam.queue.items() == strokes[finished..]
    and beam.finished == earlier.finished + strokes[..finished]
}

// ---- The screen ----

spec fn is_this_frame(frame: Frame, earlier: Beam, until: Int) -> Bool {
  frame.start == earlier.now and frame.end == until
}

// Each exposure is to this frame's part of the next stroke, so none is repeated or out of order.
spec fn is_next_trace(trace: Trace, earlier: Beam, until: Int) -> Bool {
  turn = Screen.expose.calls.size
  turn < earlier.queue.size and trace.is_part_of(earlier.queue[turn], earlier.now, until)
}

// There's an exposure for each stroke that has begun, and for no other.
spec fn exposes_all_that_began(earlier: Beam, until: Int) -> Bool {
  every i, stroke in earlier.queue.items() {
    (i < Screen.expose.calls.size) == (stroke.start <= until)
  }
}

// The screen is just as the latest exposure left it, or the fade if there was none. So nothing else
// has changed it.
spec fn is_as_last_left(screen: Screen) -> Bool {
  if Screen.expose called {
    last Screen.expose(left) returned _ and identical(left, screen)
  } else {
    last Screen.fade(left) returned _ and identical(left, screen)
  }
}

// ---- Falling behind ----

// A command is late in this frame, or a late one ended less than two refresh periods before it.
spec fn is_or_was_late(earlier: Beam, until: Int) -> Bool {
  period = earlier.refresh_period
  is_late = any stroke in earlier.queue.items() { stroke.is_late_by(until, period) }
  was_late = any stroke in earlier.finished {
    stroke.is_late_by(stroke.end, period) and earlier.now - stroke.end < 2 * period
  }

  is_late or was_late
}

// Two pictures each take longer than a refresh, and the second is due within a refresh of the first
// one's end. Some of this frame is between the first one's deadline and the second one's end.
spec fn is_in_overload(earlier: Beam, until: Int) -> Bool {
  period = earlier.refresh_period
  given = earlier.finished + earlier.queue.items()
  any first in given {
    any second in given {
      first.end - first.command.due > period
        and second.end - second.command.due > period
        and second.command.due - first.end <= period
        and until > first.command.due + period
        and earlier.now < second.end
    }
  }
}

// ---- The pen ----

// The frame has just the coming hits that are before its end. `Pen` claims that they're in order.
spec fn Display.has_just_the_hits_due(self, earlier: Display, until: Int) -> Bool {
  every hit in @pen.hits {
    earlier.beam.now <= hit.time < until and earlier.coming_hit(hit.number) == hit
  }
    and every number: Int {
      if earlier.coming_hit(number) is some(hit) and hit.time < until { @pen.hits.has(hit) }
    }
}

// A later hit is still coming, just as it was. So where a frame ends changes no hit.
spec fn Display.keeps_later_hit(self, earlier: Display, number: Int, until: Int) -> Bool {
  coming = earlier.coming_hit(number)
  @coming_hit(number) == if coming is some(hit) and hit.time >= until { coming } else { none }
}

// No command gets a second hit, or one after a later command's, wherever the pen goes.
spec fn Display.has_only_new_hits(self, earlier: Display) -> Bool {
  every hit in @pen.hits { earlier.pen.first_unseen <= hit.number < @pen.first_unseen }
}
