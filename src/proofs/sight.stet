// Why a sighting is the first moment at which the beam is in view.

part of sight

spec fn Way.exact(self) -> Fraction { Fraction { part: @part, whole: @whole } }

spec fn Fraction.is_at_most(self, other: Fraction) -> Bool {
  @part * other.whole <= other.part * @whole
}

spec fn Fraction.is_within(self, ends: (Way, Way)?) -> Bool {
  ends is some((first, last)) and first.exact().is_at_most(self) and @is_at_most(last.exact())
}

proof fn in_order(a: Fraction, b: Fraction, c: Fraction) {
  claim if a.is_at_most(b) and b.is_at_most(c) {
    a.is_at_most(c) and if c.is_at_most(a) { b.is_at_most(a) and c.is_at_most(b) }
  }
}

// It's below 0 while the beam gets closer to the center, and above 0 while it gets farther away.
spec fn View.drift(self, glide: Glide, at: Fraction) -> Int {
  (at.mix(glide.from.x, glide.to.x) - @center.x * at.whole) * (glide.to.x - glide.from.x)
    + (at.mix(glide.from.y, glide.to.y) - @center.y * at.whole) * (glide.to.y - glide.from.y)
}

spec fn squared_length(glide: Glide) -> Int {
  claim result >= 0 and (result == 0) == (glide.from == glide.to)

  (across, up) = (glide.to.x - glide.from.x, glide.to.y - glide.from.y)
  across * across + up * up
}

// From `enters` to `nearest` the beam gets closer, and from there to `leaves` it doesn't.
spec fn View.turns_at(
  self,
  glide: Glide,
  enters: Fraction,
  nearest: Fraction,
  leaves: Fraction,
) -> Bool {
  enters.is_at_most(nearest)
    and nearest.is_at_most(leaves)
    and (nearest.is_at_most(enters) or (glide.from != glide.to and @drift(glide, nearest) <= 0))
    and (leaves.is_at_most(nearest) or @drift(glide, nearest) >= 0)
}

spec data Course { enters: Fraction, nearest: Fraction, leaves: Fraction }

spec fn View.has_course(self, glide: Glide, course: Course) -> Bool {
  @turns_at(glide, course.enters, course.nearest, course.leaves) and every at: Fraction {
    @is_on_screen(glide, at) == (course.enters.is_at_most(at) and at.is_at_most(course.leaves))
  }
}

// What the two searches find, with the glide cut into `count` steps.
spec data Steps { count: Int, first: Int, last: Int } where count >= 1

spec fn Steps.at(self, step: Int) -> Fraction { Fraction { part: step, whole: @count } }

spec fn View.has_steps(self, glide: Glide, course: Course, steps: Steps) -> Bool {
  @is_first_step(glide, course.enters, course.nearest, steps.count, steps.first)
    and @is_last_step(glide, course.nearest, course.leaves, steps.count, steps.last)
}

spec fn View.is_first_step(
  self,
  glide: Glide,
  enters: Fraction,
  nearest: Fraction,
  steps: Int,
  step: Int,
) -> Bool {
  require steps >= 1

  first = Fraction { part: step, whole: steps }
  next = Fraction { part: step + 1, whole: steps }
  first.is_at_most(nearest)
    and not next.is_at_most(enters)
    and (first.is_at_most(enters) or @excess(glide, first) >= 0)
    and (not next.is_at_most(nearest) or @excess(glide, next) < 0)
}

spec fn View.is_last_step(
  self,
  glide: Glide,
  nearest: Fraction,
  leaves: Fraction,
  steps: Int,
  step: Int,
) -> Bool {
  require steps >= 1

  last = Fraction { part: step, whole: steps }
  gone = Fraction { part: step + 1, whole: steps }
  last.is_at_most(leaves)
    and not gone.is_at_most(nearest)
    and (last.is_at_most(nearest) or @excess(glide, last) <= 0)
    and (not gone.is_at_most(leaves) or @excess(glide, gone) > 0)
}

spec fn Fraction.floor(self, steps: Int) -> Int {
  claim every step: Int { (step <= result) == (step * @whole <= @part * steps) }
  claim result * @whole <= @part * steps < (result + 1) * @whole

  (@part * steps).floor_div(@whole)
}

proof fn floors_keep_order(a: Fraction, b: Fraction, steps: Int) {
  claim if steps >= 1 and a.is_at_most(b) { a.floor(steps) <= b.floor(steps) }
}

proof fn View.drift_grows(self, glide: Glide, a: Fraction, b: Fraction) {
  require a.is_at_most(b)

  claim if @drift(glide, b) <= 0 { @drift(glide, a) <= 0 }
  claim if @drift(glide, a) >= 0 { @drift(glide, b) >= 0 }
  claim if @drift(glide, b) <= 0 and glide.from != glide.to and not b.is_at_most(a) {
    @drift(glide, a) < 0
  }

  gap = b.part * a.whole - a.part * b.whole
  prove @drift(glide, b) * a.whole - @drift(glide, a) * b.whole == squared_length(glide) * gap
  scaling_keeps_order(0, squared_length(glide), gap)
  scaling_keeps_order(0, @drift(glide, a), b.whole)
  scaling_keeps_order(0, @drift(glide, b), a.whole)
}

proof fn View.drift_gives_order(self, glide: Glide, a: Fraction, b: Fraction) {
  require a.is_at_most(b)

  spec is_same = b.is_at_most(a)
  claim if @excess(glide, a) <= 0 and (is_same or @drift(glide, b) <= 0) { @excess(glide, b) <= 0 }
  claim if @excess(glide, a) <= 0
      and not is_same
      and glide.from != glide.to
      and @drift(glide, b) <= 0 {
    @excess(glide, b) < 0
  }

  claim if @excess(glide, b) <= 0 and (is_same or @drift(glide, a) >= 0) { @excess(glide, a) <= 0 }

  gap = b.part * a.whole - a.part * b.whole
  drifts = @drift(glide, a) * b.whole + @drift(glide, b) * a.whole
  (a_scale, b_scale) = (a.whole * a.whole, b.whole * b.whole)
  prove @excess(glide, b) * a_scale - @excess(glide, a) * b_scale == drifts * gap
  @drift_grows(glide, a, b)
  scaling_keeps_order(0, @drift(glide, a), b.whole)
  scaling_keeps_order(0, @drift(glide, b), a.whole)
  scaling_keeps_order(0, drifts, gap)
  scaling_keeps_order(0, @excess(glide, a), b_scale)
  scaling_keeps_order(0, @excess(glide, b), a_scale)
}

proof fn View.widest_is_enough(self, glide: Glide, at: Fraction) {
  require 0 <= at.part <= at.whole

  spec across = at.mix(glide.from.x, glide.to.x) - @center.x * at.whole
  spec up = at.mix(glide.from.y, glide.to.y) - @center.y * at.whole
  spec reach = widest_radius * at.whole
  claim if @radius > widest_radius {
    across * across + up * up < reach * reach and @excess(glide, at) < 0
  }

  most = (1 << 32) * at.whole
  prove -most <= across <= most and -most <= up <= most
  product_grows(across.abs(), across.abs(), most, most)
  product_grows(up.abs(), up.abs(), most, most)
  product_grows(reach, reach, @radius * at.whole, @radius * at.whole)
}

// Of two moments up to the closest approach, the later is nearer to the center.
proof fn View.approaches(self, glide: Glide, course: Course, a: Fraction, b: Fraction) {
  require @has_course(glide, course)

  claim if @sees(glide, a) and a.is_at_most(b) and b.is_at_most(course.nearest) {
    @is_on_screen(glide, b)
      and @excess(glide, b) <= 0
      and (b.is_at_most(a) or @excess(glide, b) < 0)
  }

  if not (@sees(glide, a) and a.is_at_most(b) and b.is_at_most(course.nearest)) { return }
  in_order(course.enters, a, b)
  in_order(b, course.nearest, course.leaves)
  in_order(course.enters, b, course.nearest)
  @drift_grows(glide, b, course.nearest)
  @drift_gives_order(glide, a, b)
}

// Of two moments from the closest approach on, the earlier is no farther from the center.
proof fn View.recedes(self, glide: Glide, course: Course, a: Fraction, b: Fraction) {
  require @has_course(glide, course)

  spec is_in_view = @is_on_screen(glide, b) and @excess(glide, b) <= 0
  claim if is_in_view and course.nearest.is_at_most(a) and a.is_at_most(b) {
    @is_on_screen(glide, a) and @excess(glide, a) <= 0
  }

  if not (is_in_view and course.nearest.is_at_most(a) and a.is_at_most(b)) { return }
  in_order(a, b, course.leaves)
  in_order(course.enters, course.nearest, a)
  in_order(course.nearest, a, course.leaves)
  @drift_grows(glide, course.nearest, a)
  @drift_gives_order(glide, a, b)
}

// A step back that's fine enough doesn't leave the circle.
proof fn View.stays_inside(self, glide: Glide, at: Fraction, n: Int) {
  require @excess(glide, at) < 0, n > 2 * @drift(glide, at).abs() + squared_length(glide), n >= 1

  spec earlier = Fraction { part: n * at.part - 1, whole: n * at.whole }
  claim @excess(glide, earlier) <= 0

  (excess, drift, length) = (@excess(glide, at), @drift(glide, at), squared_length(glide))
  prove @excess(glide, earlier) == excess * (n * n) - 2 * drift * n + length
  square_outgrows(n, excess, drift, length)
}

proof fn square_outgrows(n: Int, excess: Int, drift: Int, length: Int) {
  require excess < 0, length >= 0, n > 2 * drift.abs() + length

  claim excess * (n * n) - 2 * drift * n + length <= 0
}

// A beam that's inside the circle, and was already on the screen, was in view a moment earlier.
proof fn View.was_in_view(self, glide: Glide, course: Course, at: Fraction) {
  require @has_course(glide, course), @excess(glide, at) < 0
  require not at.is_at_most(course.enters), at.is_at_most(course.leaves)

  claim any earlier: Fraction { @sees(glide, earlier) and not at.is_at_most(earlier) }

  n = course.enters.whole + 2 * @drift(glide, at).abs() + squared_length(glide)
  earlier = Fraction { part: n * at.part - 1, whole: n * at.whole }
  @stays_inside(glide, at, n)
  scaling_keeps_order(course.enters.part * at.whole, at.part * course.enters.whole, n)
  in_order(earlier, at, course.leaves)
  prove @is_on_screen(glide, at) and @is_on_screen(glide, earlier)
}

// Whatever is seen is between the first step that's found and the one after the last.
proof fn View.is_seen_within_steps(self, glide: Glide, course: Course, steps: Steps, at: Fraction) {
  require @has_course(glide, course), @has_steps(glide, course, steps), @sees(glide, at)

  claim steps.at(steps.first).is_at_most(at) and not steps.at(steps.last + 1).is_at_most(at)

  (first, gone) = (steps.at(steps.first), steps.at(steps.last + 1))
  @approaches(glide, course, at, first)
  @recedes(glide, course, gone, at)
}

// Something is seen before the step after the first.
proof fn View.is_seen_in_first_step(self, glide: Glide, course: Course, steps: Steps) {
  require @has_course(glide, course), @has_steps(glide, course, steps)
  require @excess(glide, course.nearest) <= 0, steps.first < steps.count

  claim any at: Fraction {
    @sees(glide, at) and not steps.at(steps.first + 1).is_at_most(at)
  }

  next = steps.at(steps.first + 1)
  if next.is_at_most(course.nearest) {
    in_order(next, course.nearest, course.leaves)
    @was_in_view(glide, course, next)
  } else {
    // The closest approach is itself within this step.
    prove @sees(glide, course.nearest)
  }
}

// And the beam is in view at each step from that one to the last.
proof fn View.is_seen_at_step(self, glide: Glide, course: Course, steps: Steps, step: Int) {
  require @has_course(glide, course), @has_steps(glide, course, steps)
  require @excess(glide, course.nearest) <= 0, steps.first < step <= steps.last, step < steps.count

  claim @sees(glide, steps.at(step))

  (next, at, last) = (steps.at(steps.first + 1), steps.at(step), steps.at(steps.last))
  if at.is_at_most(course.nearest) {
    in_order(next, course.nearest, course.leaves)
    @approaches(glide, course, next, at)
  } else {
    in_order(course.enters, course.nearest, at)
    in_order(course.enters, at, last)
    @recedes(glide, course, at, last)
  }
}

proof fn View.is_missed(self, glide: Glide, course: Course) {
  require @has_course(glide, course), @excess(glide, course.nearest) > 0

  claim every at: Fraction { not @sees(glide, at) } by {
    @approaches(glide, course, at, course.nearest)
    @recedes(glide, course, course.nearest, at)
  }
}

spec fn fraction_at(glide: Glide, time: Int) -> Fraction {
  Fraction { part: time - glide.start, whole: glide.end - glide.start }
}

proof fn times_are_steps(glide: Glide, now: Int) {
  claim not fraction_at(glide, now).is_before_time(glide, now)
  claim fraction_at(glide, now).is_before_time(glide, now + 1)
}

// With a step for each nanosecond, the searches give the first and the last time in view.
proof fn View.steps_give_times(self, glide: Glide, course: Course, steps: Steps) {
  require @has_course(glide, course), @has_steps(glide, course, steps)
  require @excess(glide, course.nearest) <= 0, steps.count == glide.end - glide.start

  spec first = glide.start + steps.first
  spec last = glide.start + min(steps.last, steps.count - 1)
  claim every at: Fraction {
    if @sees(glide, at) {
      first < glide.end
        and not at.is_before_time(glide, first)
        and at.is_before_time(glide, last + 1)
    }
  } by {
    @is_seen_within_steps(glide, course, steps, at)
  }

  claim if first < glide.end {
    any at: Fraction { @sees(glide, at) and at.is_before_time(glide, first + 1) }
  } by {
    @is_seen_in_first_step(glide, course, steps)
  }

  claim every time in first + 1..last + 1 { @sees(glide, fraction_at(glide, time)) } by {
    @is_seen_at_step(glide, course, steps, time - glide.start)
  }
}
