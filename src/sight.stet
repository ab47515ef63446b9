// When and where a lit beam passes through a pen's view. A line may just graze the rim, billions of
// units from its ends and years from its start, so this is all worked out in whole numbers.

part proofs/sight

import ./stroke { Glide }
import ./travel { Nanoseconds, Point }

pub type Radius = Int where it >= 1

// What a pen can see: the part of its circle that's between the origin and the screen's far corner.
// The rim and the edges count.
pub data View { center: Point, radius: Radius, corner: Point }

// A moment, rounded down, and the grid point that was nearest to the beam at the exact moment.
pub data Sighting { time: Nanoseconds, place: Point }

// A view has no dents, so a straight glide is in it for one stretch of time at most.
data Pass { first: Sighting, last_time: Nanoseconds }

// How far along a glide the beam is, as the fraction `part / whole`.
data Way { part: i128, whole: i128 } where 0 <= part <= whole and 1 <= whole <= 1 << 65

// A distance on the grid, times a way's `whole`.
type Side = i128 where -(1 << 98) <= it <= 1 << 98

const base = 1 << 50
type Digit = Int where -base <= it <= base

// No two grid points are this far apart, so a wider pen sees no more.
const widest_radius = 1 << 33

// Any share of a glide, however fine.
spec data Fraction { part: Int, whole: Int } where whole >= 1

// The number that's this far from `from` to `to`, times `whole`.
spec fn Fraction.mix(self, from: Int, to: Int) -> Int { from * @whole + (to - from) * @part }

spec fn Fraction.is_in_range(self, from: Int, to: Int, highest: Int) -> Bool {
  0 <= @part <= @whole and 0 <= @mix(from, to) <= highest * @whole
}

spec fn Fraction.is_before_time(self, glide: Glide, time: Int) -> Bool {
  @mix(glide.start, glide.end) < time * @whole
}

spec fn View.is_on_screen(self, glide: Glide, at: Fraction) -> Bool {
  at.is_in_range(glide.from.x, glide.to.x, @corner.x)
    and at.is_in_range(glide.from.y, glide.to.y, @corner.y)
}

// It's above 0 just if the beam is outside the circle.
spec fn View.excess(self, glide: Glide, at: Fraction) -> Int {
  across = at.mix(glide.from.x, glide.to.x) - @center.x * at.whole
  up = at.mix(glide.from.y, glide.to.y) - @center.y * at.whole
  across * across + up * up - (@radius * at.whole) * (@radius * at.whole)
}

spec fn View.sees(self, glide: Glide, at: Fraction) -> Bool {
  at.part < at.whole and @is_on_screen(glide, at) and @excess(glide, at) <= 0
}

// From `now` on, nothing is seen before `time`, and something is before the next nanosecond.
pub spec fn View.first_sees_at(self, glide: Glide, now: Int, time: Int) -> Bool {
  every at: Fraction {
    if @sees_from(glide, now, at) { not at.is_before_time(glide, time) }
  }
    and any at: Fraction {
      @sees_from(glide, now, at) and at.is_before_time(glide, time + 1)
    }
}

pub spec fn View.never_sees(self, glide: Glide, now: Int) -> Bool {
  every at: Fraction { not @sees_from(glide, now, at) }
}

spec fn View.sees_from(self, glide: Glide, now: Int, at: Fraction) -> Bool {
  @sees(glide, at) and not at.is_before_time(glide, now)
}

// The first moment, from `now` on, at which the glide is in view.
pub fn View.first_sighting(self, glide: Glide, now: Nanoseconds) -> Sighting? {
  claim never panics
  claim terminates
  claim if result is some(seen) { max(now, glide.start) <= seen.time < glide.end }
  claim if result is some(seen) {
    @first_sees_at(glide, now, seen.time)
  } else {
    @never_sees(glide, now)
  }

  pass = try @pass(glide)
  proof times_are_steps(glide, now)
  if now <= pass.first.time { return pass.first }
  if now > pass.last_time { return none }

  way = Way { part: now - glide.start, whole: glide.end - glide.start }
  Sighting { time: now, place: nearest_point(glide, steps => way.floor(steps)) }
}

// Waiting changes nothing until the sighting is in the past, and brings none where there was none.
pub proof fn View.sighting_keeps(self, glide: Glide, now: Nanoseconds, later: Nanoseconds) {
  require now <= later

  spec coming = @first_sighting(glide, now)
  claim if coming is none { @first_sighting(glide, later) is none }
  claim if coming is some(seen) and later <= seen.time { @first_sighting(glide, later) == seen }
}

fn View.pass(self, glide: Glide) -> Pass? {
  claim if result is some(pass) {
    glide.start <= pass.first.time < glide.end and pass.last_time < glide.end
  }

  claim every at: Fraction {
    if @sees(glide, at) {
      result is some(pass)
        and not at.is_before_time(glide, pass.first.time)
        and at.is_before_time(glide, pass.last_time + 1)
    }
  }

  claim if result is some(pass) {
    any at: Fraction {
      @sees(glide, at) and at.is_before_time(glide, pass.first.time + 1)
    }
  }

  claim if result is some(pass) {
    every time in pass.first.time + 1..pass.last_time + 1 { @sees(glide, fraction_at(glide, time)) }
  }

  (enters, leaves) = try @part_on_screen(glide)
  nearest = @closest_approach(glide, enters, leaves)
  spec course = Course { enters: enters.exact(), nearest: nearest.exact(), leaves: leaves.exact() }
  if @compare_with_rim(glide, nearest) > 0 {
    proof @is_missed(glide, course)
    return none
  }

  duration = glide.end - glide.start
  first = @steps_to_view(glide, enters, nearest, duration)
  last = @steps_to_leave(glide, nearest, leaves, duration)
  proof @steps_give_times(glide, course, Steps { count: duration, first, last })

  // The beam stops shining at the glide's end, so it's too late to come into view then.
  if first == duration { return none }

  place = nearest_point(glide, steps => @steps_to_view(glide, enters, nearest, steps))
  Pass {
    first: Sighting { time: glide.start + first, place },
    last_time: glide.start + min(last, duration - 1),
  }
}

// Where the glide comes onto the screen, and where it leaves or ends.
fn View.part_on_screen(self, glide: Glide) -> (Way, Way)? {
  claim if result is some((enters, leaves)) { enters.whole < 1 << 32 and leaves.whole < 1 << 32 }
  claim if result is some((enters, leaves)) { enters.exact().is_at_most(leaves.exact()) }
  claim every at: Fraction { @is_on_screen(glide, at) == at.is_within(result) }

  (enters_x, leaves_x) = try part_in_range(glide.from.x, glide.to.x, @corner.x)
  (enters_y, leaves_y) = try part_in_range(glide.from.y, glide.to.y, @corner.y)
  enters = if enters_x.is_before(enters_y) { enters_y } else { enters_x }
  leaves = if leaves_x.is_before(leaves_y) { leaves_x } else { leaves_y }
  if leaves.is_before(enters) { none } else { (enters, leaves) }
}

// The part of a trip in which one coordinate is from 0 to `highest`.
fn part_in_range(from: i32, to: i32, highest: i32) -> (Way, Way)? {
  claim every at: Fraction { at.is_in_range(from, to, highest) == at.is_within(result) }

  (low, high) = (max(min(from, to), 0), min(max(from, to), highest))
  if low > high { return none }
  if from == to {
    return (Way { part: 0, whole: 1 }, Way { part: 1, whole: 1 })
  }

  whole = (i128(to) - from).abs()
  at_low = Way { part: (i128(low) - from).abs(), whole }
  at_high = Way { part: (i128(high) - from).abs(), whole }
  if from < to { (at_low, at_high) } else { (at_high, at_low) }
}

// Where the beam is nearest to the center, from `enters` to `leaves`.
fn View.closest_approach(self, glide: Glide, enters: Way, leaves: Way) -> Way {
  require enters.whole < 1 << 32, leaves.whole < 1 << 32

  claim if enters.exact().is_at_most(leaves.exact()) {
    @turns_at(glide, enters.exact(), result.exact(), leaves.exact())
  }

  if glide.from == glide.to { return enters }

  (across, up) = (i128(glide.to.x) - glide.from.x, i128(glide.to.y) - glide.from.y)
  part = (i128(@center.x) - glide.from.x) * across + (i128(@center.y) - glide.from.y) * up
  whole = across * across + up * up
  way = Way { part: part.clamp(0, whole), whole }
  prove @drift(glide, enters.exact()) == whole * enters.part - part * enters.whole
  prove @drift(glide, way.exact()) == whole * (way.part - part)
  proof scaling_keeps_order(part, way.part, whole)
  proof scaling_keeps_order(part, way.part, enters.whole)
  proof scaling_keeps_order(part, way.part, leaves.whole)
  if way.is_before(enters) { enters } else if leaves.is_before(way) { leaves } else { way }
}

// With the glide cut into equal steps, how many the beam has completed when it comes into view.
// That's between `enters` and `nearest`, where it only gets closer to the center.
fn View.steps_to_view(self, glide: Glide, enters: Way, nearest: Way, steps: Int) -> Int {
  require steps >= 0

  claim 0 <= result <= steps
  claim if steps >= 1 and enters.exact().is_at_most(nearest.exact()) {
    @is_first_step(glide, enters.exact(), nearest.exact(), steps, result)
  }

  proof floors_keep_order(enters.exact(), nearest.exact(), steps)
  last_step(enters.floor(steps), nearest.floor(steps), step => {
    @compare_with_rim(glide, Way { part: step, whole: steps }) >= 0
  })
}

// How many it has completed when it's last in view. Past `nearest`, it gets no closer.
fn View.steps_to_leave(self, glide: Glide, nearest: Way, leaves: Way, steps: Int) -> Int {
  require steps >= 0

  claim 0 <= result <= steps
  claim if steps >= 1 and nearest.exact().is_at_most(leaves.exact()) {
    @is_last_step(glide, nearest.exact(), leaves.exact(), steps, result)
  }

  proof floors_keep_order(nearest.exact(), leaves.exact(), steps)
  last_step(nearest.floor(steps), leaves.floor(steps), step => {
    @compare_with_rim(glide, Way { part: step, whole: steps }) <= 0
  })
}

// Returns -1 if the beam is inside the circle, 0 if it's on the rim, and 1 if it's outside.
fn View.compare_with_rim(self, glide: Glide, way: Way) -> Int {
  spec outside = @excess(glide, way.exact())
  claim result == if outside < 0 { -1 } else if outside == 0 { 0 } else { 1 }

  (from, to) = (glide.from, glide.to)
  across = (i128(from.x) - @center.x) * way.whole + (i128(to.x) - from.x) * way.part
  up = (i128(from.y) - @center.y) * way.whole + (i128(to.y) - from.y) * way.part
  reach = min(@radius, widest_radius) * way.whole
  proof @widest_is_enough(glide, way.exact())
  prove if @radius <= widest_radius { outside == across * across + up * up - reach * reach }
  prove if @radius > widest_radius { across * across + up * up < reach * reach }
  compare_length(across, up, reach)
}

// The sign of across² + up² - reach². The squares can outgrow an i128, so this is long
// multiplication, with two digits in each number.
fn compare_length(across: Side, up: Side, reach: Side) -> Int {
  spec excess = across * across + up * up - reach * reach
  claim result == if excess < 0 { -1 } else if excess == 0 { 0 } else { 1 }

  (a, b) = digits(across)
  (c, d) = digits(up)
  (e, f) = digits(reach)
  low: i128 = b * b + d * d - f * f
  middle: i128 = 2 * (a * b + c * d - e * f) + low.floor_div(base)
  high: i128 = a * a + c * c - e * e + middle.floor_div(base)
  if high < 0 { return -1 }
  if high == 0 and middle.floor_mod(base) == 0 and low.floor_mod(base) == 0 { 0 } else { 1 }
}

fn digits(side: Side) -> (Digit, Digit) {
  claim side == result.0 * base + result.1

  (Int(side.floor_div(base)), Int(side.floor_mod(base)))
}

// The last step after `low`, and up to `high`, that passes a test, or `low` if none does. The steps
// that pass have to come before those that don't.
fn last_step(low: Int, high: Int, passes: fn(Int) -> Bool) -> Int {
  var found = low, limit = high
  while found < limit {
    invariant low <= found <= max(low, limit) and limit <= high
    invariant found == low or passes(found)
    invariant limit == high or not passes(limit + 1)
    decreases limit - found

    middle = limit - (limit - found) / 2
    if passes(middle) { found = middle } else { limit = middle - 1 }
  }

  found
}

// `completed` says where the beam is: of so many equal steps of the glide, how many are behind it.
fn nearest_point(glide: Glide, completed: fn(Int) -> Int) -> Point {
  Point {
    x: nearest_coordinate(glide.from.x, glide.to.x, completed),
    y: nearest_coordinate(glide.from.y, glide.to.y, completed),
  }
}

fn nearest_coordinate(from: i32, to: i32, completed: fn(Int) -> Int) -> i32 {
  trip = Int(to) - from
  half_units = completed(2 * trip.abs())
  i32(from + trip.sign() * ((half_units + 1) / 2))
}

fn Way.is_before(self, other: Way) -> Bool {
  require min(@whole, other.whole) < 1 << 32

  @part * other.whole < other.part * @whole
}

// With the glide cut into equal steps, how many are complete by here.
fn Way.floor(self, steps: Int) -> Int {
  require steps >= 0

  claim 0 <= result <= steps and result == @exact().floor(steps)

  Int(@part.mul_div(steps, @whole, :floor) else panic("a way is no longer than its glide"))
}
