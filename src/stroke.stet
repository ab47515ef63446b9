// The timed strokes of the beam that carry out a player's commands.

import ./command { Action, CheckedCommand }
import ./travel { Nanoseconds, Point, Speed, can_travel, exact_travel_time, travel_time }

pub data Speeds { draw: Speed, move: Speed }

// A command with its place in time. From `start` to `arrival` the beam travels at a steady speed
// from `from` to the command's target, and it stays there until `end`.
pub data Stroke {
  command: CheckedCommand,
  // The beam's speeds when the command was submitted, which settle both its time and its light.
  speeds: Speeds,
  from: Point,
  start: Nanoseconds,
  arrival: Nanoseconds,
  end: Nanoseconds,
} where command.due <= start <= arrival <= end and (command.action == :dot or arrival == end)

// The part of a stroke in which the beam is switched on.
pub data Glide {
  command: CheckedCommand,
  // The stroke's own, which sets the beam's power.
  draw_speed: Speed,
  from: Point,
  to: Point,
  start: Nanoseconds,
  end: Nanoseconds,
} where start < end

// The nanoseconds from its start to `time`. Counting from there keeps a float precise, however late
// the clock is.
pub fn Glide.time_until(self, time: Nanoseconds) -> F64 { F64(time - @start) }

// How long it would shine, if its time weren't rounded up to a nanosecond.
pub fn Glide.exact_time(self) -> F64 {
  max(exact_travel_time(@from, @to, @draw_speed), F64(@command.duration))
}

pub spec fn Glide.is_lit_part_of(self, stroke: Stroke) -> Bool {
  command = stroke.command
  @to == command.target
    and @command == command
    and @draw_speed == stroke.speeds.draw
    and @end == stroke.end
    and if command.action == :dot {
      @from == @to and @start == stroke.arrival
    } else {
      @from == stroke.from and @start == stroke.start
    }
}

// Returns none if the beam is never switched on.
pub fn Stroke.glide(self) -> Glide? {
  spec lit_from = if @command.action == :dot { @arrival } else { @start }
  claim (result is none)
    == (@command.action == :move or @command.intensity == 0 or lit_from == @end)
  claim if result is some(glide) { glide.is_lit_part_of(self) }

  to = @command.target
  (from, start) = match @command.action {
    :move => return none
    :line => (@from, @start)
    :dot => (to, @arrival)
  }

  if @command.intensity == 0 or start == @end { return none }
  Glide { command: @command, draw_speed: @speeds.draw, from, to, start, end: @end }
}

fn Speeds.limit(self, action: Action) -> Speed {
  match action {
    :line => @draw
    :move | :dot => @move
  }
}

// Whether the stroke takes as long as its speed limit and its command call for, and no longer.
pub spec fn Stroke.is_paced(self) -> Bool {
  limit = if @command.action == :line { @speeds.draw } else { @speeds.move }
  stay = if @command.action == :dot { @command.duration } else { 0 }
  can_travel(@from, @command.target, limit, @arrival - @start)
    and @end - @arrival == stay
    and @end - @start >= @command.duration
    and (@end - @start == @command.duration
      or not can_travel(@from, @command.target, limit, @arrival - @start - 1))
}

// Whether, by `time`, it has been unfinished for more than a refresh period after it was due.
pub spec fn Stroke.is_late_by(self, time: Int, refresh_period: Int) -> Bool {
  deadline = @command.due + refresh_period
  @end > deadline and time > deadline
}

// Whether there's too little of the clock left for the command, even at the speed limit.
pub spec fn outlasts_clock(
  command: CheckedCommand,
  from: Point,
  free_at: Int,
  speeds: Speeds,
) -> Bool {
  limit = if command.action == :line { speeds.draw } else { speeds.move }
  stay = if command.action == :dot { command.duration } else { 0 }
  left = Int.max_value() - max(command.due, free_at)
  command.duration > left or not can_travel(from, command.target, limit, left - stay)
}

// Times a command for a beam that will be at `from`, with nothing to do, at `free_at`. Returns none
// if it would end after the last time that an Int can hold.
pub fn plan(command: CheckedCommand, from: Point, free_at: Nanoseconds, speeds: Speeds) -> Stroke? {
  claim if result is some(stroke) {
    stroke.command == command and stroke.from == from and stroke.start == max(command.due, free_at)
  }

  claim if result is some(stroke) { stroke.speeds == speeds and stroke.is_paced() }
  claim (result is none) == outlasts_clock(command, from, free_at, speeds)

  shortest = travel_time(from, command.target, speeds.limit(command.action))
  (trip, stay) = match command.action {
    :move | :line => (max(shortest, command.duration), 0)
    :dot => (shortest, command.duration)
  }

  start = max(command.due, free_at)
  arrival = try start.checked_add(trip)
  end = try arrival.checked_add(stay)
  Stroke { command, speeds, from, start, arrival, end }
}
