// Commands for tests to draw, and the units of their times.

import ../../src/command { Action, Command }
import ../../src/pen { Hit }

pub const millisecond = 1_000_000
pub const second = 1_000_000_000

pub fn command_to(
  action: Action,
  x: i32,
  y: i32,
  due: Int = 0,
  duration: Int = 0,
  intensity: u8 = 255,
) -> Command {
  Command { due, action: u8(Int(action)), x, y, intensity, duration }
}

pub fn move(x: i32, y: i32, due: Int = 0) -> Command { command_to(:move, x, y, due) }

pub fn line(x: i32, y: i32, due: Int = 0, duration: Int = 0, intensity: u8 = 255) -> Command {
  command_to(:line, x, y, due, duration, intensity)
}

pub fn dot(x: i32, y: i32, due: Int = 0, duration: Int = 1000) -> Command {
  command_to(:dot, x, y, due, duration)
}

pub fn action_of(command: Command) -> Action { Action.all[command.action] }

// Lines to and fro along the bottom edge, which take a millisecond each at the default speeds.
pub fn sweeps(count: Size, due: Int = 0) -> List<Command> {
  List.filled_by(count, i => line(if i % 2 == 0 { 1000 } else { 0 }, 0, due))
}

// A level line from x = 4 to 28, which takes 240 ns on the small display once the beam is there.
pub fn level_line(y: i32, due: Int = 0) -> List<Command> { [move(4, y, due), line(28, y, due)] }

// At the default speeds its move ends at 35,356, and a pen of radius 10 at (500, 100) has this hit.
pub const the_stroke: List<Command> = [move(100, 100), line(900, 100)]
pub const stroke_hit = Hit { number: 1, time: 425_356, x: 490, y: 100 }
