// A light pen, which reports the commands that are drawn under it. It only reads the beam.

import ./beam { Beam }
import ./sight { Radius, View }
import ./travel { Nanoseconds, Point }

// The first moment at which the pen saw a command.
pub data Hit {
  // The command's number. Accepted commands are numbered from 0, over the display's life.
  number: Int,
  // When the beam really got there, rounded down to a nanosecond.
  time: Int,
  // The grid point that was nearest to the beam.
  x: i32,
  y: i32,
}

pub type Pen {
  // The top right grid point of the screen.
  pub readonly corner: Point,
  // It has none while it's lifted.
  pub readonly view: View?,
  // Those of the last frame, in order.
  pub readonly hits: List<Hit>,
  // The number after that of the latest hit. A command that's still being drawn may be below it,
  // and so doesn't get a second hit.
  pub readonly first_unseen: Size,
}

pub fn Pen.new(corner: Point) -> Pen { Pen { corner, view: none, hits: [], first_unseen: 0 } }

pub fn Pen.hold(edit self, center: Point, radius: Radius) {
  @view = View { center, radius, corner: @corner }
}

pub fn Pen.lift(edit self) { @view = none }

// Finds the hits of the frame that the beam is about to run.
pub fn Pen.watch(edit self, beam: Beam, until: Nanoseconds) {
  @hits = []
  if @view is none { return }

  for at, stroke in beam.queue {
    if stroke.start >= until { break }
    if @coming_hit(beam, at) is some(hit) and hit.time < until { @hits.push(hit) }
  }

  if @hits.last() is some(hit) { @first_unseen = hit.number + 1 }
}

// The first hit that's still to come from the command with this number, or from a later one.
pub fn Pen.next_hit(self, beam: Beam, number: Int) -> Hit? {
  if @view is none { return none }

  for at in max(number, beam.finished_count) - beam.finished_count..beam.queue.size {
    if @coming_hit(beam, at) is some(hit) { return hit }
  }

  none
}

// The hit that a stroke in the beam's queue has still to give, if the pen stays as it is.
fn Pen.coming_hit(self, beam: Beam, at: Int) -> Hit? {
  number = beam.finished_count + at
  if number < @first_unseen { return none }

  view = try @view
  seen = try view.first_sighting(try beam.queue[at].glide(), beam.now)
  Hit { number, time: seen.time, x: seen.place.x, y: seen.place.y }
}
