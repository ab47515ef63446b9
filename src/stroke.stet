// A player's commands, and the timed strokes of the beam that carry them out.

import ./travel { Nanoseconds, Point, Speed, can_travel, travel_time }

pub type Action =
  // Goes to the target with the beam switched off, whatever the command's intensity.
  | move
  // Draws a straight line to the target. It gives the light of its length over `draw_speed`, or of
  // its duration if that's longer.
  | line
  // Goes to the target with the beam switched off, and shines there for the command's duration.
  | dot

// The highest action that a command may have. Exporting it is what puts the actions' names in C's
// header, since a command holds a plain byte.
export const last_action: Action = :dot

// The number that C has for it.
pub fn Action.code(self) -> u8 { u8(Int(self)) }

pub data Command {
  // The earliest that it may start, in nanoseconds since the display was made.
  due: Int,
  // The number of an `Action`. Any other value is refused.
  action: u8,
  // The target on the grid, whose origin is at the bottom left. It may be off the screen.
  x: i32,
  y: i32,
  // How strong the beam is, from 0 for off to 255 for full.
  intensity: u8 = 255,
  // In nanoseconds, how long a dot shines, or the least time that a move or a line takes.
  duration: Int = 0,
}

// Returns none if its action is unknown. That field can't be an `Action`, since a bad one from C
// would end the process before it could be refused.
pub fn Command.kind(self) -> Action? {
  claim (result is none) == (@action > 2)
  claim if result is some(action) { action.code() == @action }

  Action.all.get(@action)
}

pub data Speeds { draw: Speed, move: Speed }

// A command with its place in time. From `start` to `arrival` the beam travels at a steady speed
// from `from` to the command's target, and it stays there until `end`.
pub data Stroke {
  command: Command,
  // The beam's speeds when the command was submitted, which settle both its time and its light.
  speeds: Speeds,
  from: Point,
  start: Nanoseconds,
  arrival: Nanoseconds,
  end: Nanoseconds,
}
  where 0 <= command.due <= start <= arrival <= end
    and command.kind() is not none
    and (command.kind() == :dot or arrival == end)

pub fn Command.target(self) -> Point {
  claim result.x == @x and result.y == @y

  Point { x: @x, y: @y }
}

// The part of a stroke in which the beam is switched on.
pub data Glide {
  command: Command,
  // The stroke's own, which sets the beam's power.
  draw_speed: Speed,
  from: Point,
  to: Point,
  start: Nanoseconds,
  end: Nanoseconds,
} where start < end

pub spec fn Glide.is_lit_part_of(self, stroke: Stroke) -> Bool {
  command = stroke.command
  @to == Point { x: command.x, y: command.y }
    and @command == command
    and @draw_speed == stroke.speeds.draw
    and @end == stroke.end
    and if command.kind() == :dot {
      @from == @to and @start == stroke.arrival
    } else {
      @from == stroke.from and @start == stroke.start
    }
}

// Returns none if the beam is never switched on.
pub fn Stroke.glide(self) -> Glide? {
  spec lit_from = if @command.kind() == :dot { @arrival } else { @start }
  claim (result is none)
    == (@command.kind() == :move or @command.intensity == 0 or lit_from == @end)
  claim if result is some(glide) { glide.is_lit_part_of(self) }

  to = @command.target()
  action = @command.kind() else never
  (from, start) = match action {
    :move => return none
    :line => (@from, @start)
    :dot => (to, @arrival)
  }

  if @command.intensity == 0 or start == @end { return none }
  Glide { command: @command, draw_speed: @speeds.draw, from, to, start, end: @end }
}

fn Speeds.limit(self, action: Action) -> Speed {
  match action {
    :line => @draw
    :move | :dot => @move
  }
}

// Whether the stroke takes as long as its speed limit and its command call for, and no longer.
pub spec fn Stroke.is_paced(self) -> Bool {
  limit = if @command.kind() == :line { @speeds.draw } else { @speeds.move }
  stay = if @command.kind() == :dot { @command.duration } else { 0 }
  can_travel(@from, @command.target(), limit, @arrival - @start)
    and @end - @arrival == stay
    and @end - @start >= @command.duration
    and (@end - @start == @command.duration
      or not can_travel(@from, @command.target(), limit, @arrival - @start - 1))
}

// Whether, by `time`, it has been unfinished for more than a refresh period after it was due.
pub spec fn Stroke.is_late_by(self, time: Int, refresh_period: Int) -> Bool {
  deadline = @command.due + refresh_period
  @end > deadline and time > deadline
}

// Whether there's too little of the clock left for the command, even at the speed limit.
pub spec fn Command.outlasts_clock(self, from: Point, free_at: Int, speeds: Speeds) -> Bool {
  limit = if @kind() == :line { speeds.draw } else { speeds.move }
  stay = if @kind() == :dot { @duration } else { 0 }
  left = Int.max_value() - max(@due, free_at)
  @duration > left or not can_travel(from, @target(), limit, left - stay)
}

// Times a command for a beam that will be at `from`, with nothing to do, at `free_at`. Returns none
// if it would end after the last time that an Int can hold.
pub fn plan(command: Command, from: Point, free_at: Nanoseconds, speeds: Speeds) -> Stroke? {
  require command.kind() is not none, command.due >= 0, command.duration >= 0

  claim if result is some(stroke) {
    stroke.command == command and stroke.from == from and stroke.start == max(command.due, free_at)
  }

  claim if result is some(stroke) { stroke.speeds == speeds and stroke.is_paced() }
  claim (result is none) == command.outlasts_clock(from, free_at, speeds)

  action = command.kind() else never
  shortest = travel_time(from, command.target(), speeds.limit(action))
  (trip, stay) = match action {
    :move | :line => (max(shortest, command.duration), 0)
    :dot => (shortest, command.duration)
  }

  start = max(command.due, free_at)
  arrival = try start.checked_add(trip)
  end = try arrival.checked_add(stay)
  Stroke { command, speeds, from, start, arrival, end }
}
