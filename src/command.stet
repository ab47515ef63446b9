// A player's commands, as C gives them and once they've been checked.

import ./travel { Nanoseconds, Point }

pub type Action =
  // Goes to the target with the beam switched off, whatever the command's intensity.
  | move
  // Draws a straight line to the target. It gives the light of its length over `draw_speed`, or of
  // its duration if that's longer.
  | line
  // Goes to the target with the beam switched off, and shines there for the command's duration.
  | dot

// The highest action that a command may have. Exporting it is what puts the actions' names in C's
// header, since a command holds a plain byte.
export const last_action: Action = :dot

pub data Command {
  // The earliest that it may start, in nanoseconds since the display was made.
  due: Int,
  // The number of an `Action`. Any other value is refused.
  action: u8,
  // The target on the grid, whose origin is at the bottom left. It may be off the screen.
  x: i32,
  y: i32,
  // How strong the beam is, from 0 for off to 255 for full.
  intensity: u8 = 255,
  // In nanoseconds, how long a dot shines, or the least time that a move or a line takes.
  duration: Int = 0,
}

pub type Reason =
  // Its `due` or its `duration` is below 0.
  | negative_time
  // It's due earlier than the command before it, which may be in an earlier batch.
  | out_of_order
  // It would end after the clock does, some 292 years in.
  | past_end_of_clock
  // Its `action` isn't a move, a line or a dot. This comes before any other fault that it has.
  | unknown_action

// Why a batch was refused. `index` is the position in it of the first command that's at fault.
pub data BadCommand { index: Int, reason: Reason }

// A command whose action is known and whose times aren't negative. The beam deals only in these.
pub data CheckedCommand {
  due: Nanoseconds,
  action: Action,
  target: Point,
  intensity: u8,
  duration: Nanoseconds,
}

// This is the one place where the action's byte is read. It can't be an `Action` in a `Command`,
// since a bad one from C would end the process before it could be refused.
pub fn Command.checked(self) -> CheckedCommand fails Reason {
  claim succeeds == @is_well_formed()
  claim if succeeds { result.is_same_as(self) }
  claim if fails reason {
    reason == if @has_known_action() { Reason.negative_time } else { :unknown_action }
  }

  action = Action.all.get(@action) else fail :unknown_action
  if @due < 0 or @duration < 0 { fail :negative_time }

  target = Point { x: @x, y: @y }
  CheckedCommand { due: @due, action, target, intensity: @intensity, duration: @duration }
}

pub spec fn Command.has_known_action(self) -> Bool { @action <= 2 }

pub spec fn Command.is_well_formed(self) -> Bool {
  @has_known_action() and @due >= 0 and @duration >= 0
}

pub spec fn CheckedCommand.is_same_as(self, given: Command) -> Bool {
  @due == given.due
    and Int(@action) == given.action
    and @target == Point { x: given.x, y: given.y }
    and @intensity == given.intensity
    and @duration == given.duration
}
