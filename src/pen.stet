// A light pen, which reports the commands that are drawn under it. It only reads the beam.

import ./beam { Beam, precedes_the_rest }
import ./sight { Radius, View }
import ./travel { Nanoseconds, Point }

// The first moment at which the pen saw a command.
pub data Hit {
  // The command's number. Accepted commands are numbered from 0, over the display's life.
  number: Int,
  // When the beam really got there, rounded down to a nanosecond.
  time: Int,
  // The grid point that was nearest to the beam.
  x: i32,
  y: i32,
}

pub type Pen {
  // The top right grid point of the screen.
  pub readonly corner: Point,
  // It has none while it's lifted.
  pub readonly view: View?,
  // Those of the last frame, in order.
  pub readonly hits: List<Hit>,
  // The number after that of the latest hit. A command that's still being drawn may be below it,
  // and so doesn't get a second hit.
  pub readonly first_unseen: Size,
}
  claim if @view is some(view) { view.corner == @corner }
  claim every j in 0..@hits.size {
    every i in 0..j { @hits[i].number < @hits[j].number }
  }
  claim every hit in @hits { hit.number < @first_unseen }
  claim every method {
    @corner == old @corner and @first_unseen >= old @first_unseen
  }

pub fn Pen.new(corner: Point) -> Pen { Pen { corner, view: none, hits: [], first_unseen: 0 } }

pub fn Pen.hold(edit self, center: Point, radius: Radius) {
  @view = View { center, radius, corner: @corner }
}

pub fn Pen.lift(edit self) { @view = none }

// Finds the hits of the frame that the beam is about to run.
pub fn Pen.watch(edit self, beam: Beam, until: Nanoseconds) {
  claim @view == old @view
  claim @first_unseen == if @hits.last() is some(hit) { hit.number + 1 } else { old @first_unseen }
  claim every hit in @hits {
    hit.time < until and (old self).coming_hit(beam, hit.number) == hit
  }

  claim every number: Int {
    if (old self).coming_hit(beam, number) is some(hit) and hit.time < until { @hits.has(hit) }
  }

  var hits = List<Hit>()
  if @view is not none {
    for at, stroke in beam.queue {
      invariant every number in beam.finished_count..beam.finished_count + at {
        if @coming_hit(beam, number) is some(hit) and hit.time < until { hits.has(hit) }
      }

      proof precedes_the_rest(beam.queue.items(), at)
      if stroke.start >= until { break }
      if @coming_hit(beam, beam.finished_count + at) is some(hit) and hit.time < until {
        hits.push(hit)
      }
    }
  }

  if hits.last() is some(hit) { @first_unseen = hit.number + 1 }
  @hits = hits
}

// The first hit that's still to come from the command with this number, or from a later one.
pub fn Pen.next_hit(self, beam: Beam, number: Int) -> Hit? {
  claim if result is some(hit) {
    hit.number >= number and @coming_hit(beam, hit.number) == hit
  }

  claim every other: Int {
    if other >= number and @coming_hit(beam, other) is not none {
      result is some(hit) and hit.number <= other
    }
  }

  if @view is none { return none }

  for candidate in max(number, beam.finished_count)..beam.finished_count + beam.queue.size {
    if @coming_hit(beam, candidate) is some(hit) { return hit }
  }

  none
}

// The hit that a command has still to give, if the pen stays as it is.
pub fn Pen.coming_hit(self, beam: Beam, number: Int) -> Hit? {
  spec at = number - beam.finished_count
  claim if result is some(hit) {
    hit.number == number
      and number >= @first_unseen
      and 0 <= at < beam.queue.size
      and max(beam.now, beam.queue[at].start) <= hit.time < beam.queue[at].end
  }

  // A command that hasn't had its hit has one coming just if its lit part will be in view.
  claim if @view is some(view)
      and number >= @first_unseen
      and 0 <= at < beam.queue.size
      and beam.queue[at].glide() is some(glide) {
    if result is some(hit) {
      view.first_sees_at(glide, beam.now, hit.time)
    } else {
      view.never_sees(glide, beam.now)
    }
  } else {
    result is none
  }

  if number < max(@first_unseen, beam.finished_count) { return none }

  view = try @view
  stroke = try beam.queue.get(number - beam.finished_count)
  seen = try view.first_sighting(try stroke.glide(), beam.now)
  Hit { number, time: seen.time, x: seen.place.x, y: seen.place.y }
}

// After a frame, a command has the same hit to come as before, unless its time was in that frame.
pub proof fn Pen.later_hit_keeps(self, beam: Beam, old_pen: Pen, old_beam: Beam, number: Int) {
  spec done = beam.finished_count - old_beam.finished_count

  require @view == old_pen.view, old_beam.now <= beam.now
  require 0 <= done <= old_beam.queue.size and beam.queue.items() == old_beam.queue.items()[done..]
  require every i in 0..done { old_beam.queue[i].end <= beam.now }
  require @first_unseen
    == if @hits.last() is some(hit) { hit.number + 1 } else { old_pen.first_unseen }
  require every hit in @hits {
    hit.time < beam.now and old_pen.coming_hit(old_beam, hit.number) == hit
  }

  require if old_pen.coming_hit(old_beam, number) is some(hit) and hit.time < beam.now {
    @hits.has(hit)
  }

  spec coming = old_pen.coming_hit(old_beam, number)
  claim @coming_hit(beam, number)
    == if coming is some(hit) and hit.time >= beam.now { coming } else { none }

  at = number - old_beam.finished_count
  if not 0 <= at < old_beam.queue.size { return }

  stroke = old_beam.queue[at]
  prove if at >= done { beam.queue[at - done] == stroke }

  // Strokes are in order, so the hits that are past are those of the commands below `first_unseen`.
  prove @first_unseen >= old_pen.first_unseen
  if coming is some(hit) {
    precedes_the_rest(old_beam.queue.items(), at)
    prove (hit.time >= beam.now) == (number >= @first_unseen)
  }

  if @view is some(view) and stroke.glide() is some(glide) {
    view.sighting_keeps(glide, old_beam.now, beam.now)
  }
}
