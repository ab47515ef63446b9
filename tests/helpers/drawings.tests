// Drawings for the small display that a test can generate, and a plain simulation of their beam.

import ../../phosphor { Display }
import ../../src/command { Action, Command }
import ./commands { action_of, command_to, second }

// This reaches past each edge of the small display.
pub type Coordinate = Int where -8 <= it <= 40

// The nanoseconds that it takes to draw a unit, or to move one. The small display begins as usual.
pub table Pace | draw: Int | move: Int {
  quick        | 5         | 1
  usual        | 10        | 2
  slow         | 20        | 4
}

pub data Step {
  // A change of the drawing and moving speeds, just before this command is submitted.
  change: (Pace, Pace)?,
  wait: u8,
  action: Action,
  x: Coordinate,
  y: Coordinate,
  intensity: u8,
  duration: u8,
}

pub type Drawing = List<Step> where it.size <= 8
pub type FrameLength = Int where 1 <= it <= 600
pub type Frames = List<FrameLength> where 1 <= it.size <= 5

pub fn commands_for(drawing: Drawing) -> List<Command> {
  var commands = List<Command>(), due = 0
  for Step { wait, action, x, y, intensity, duration, .. } in drawing {
    due += wait
    commands.push(command_to(action, i32(x), i32(y), due, duration, intensity))
  }

  commands
}

// The commands between one change of speeds and the next go in one batch.
pub fn submit_drawing(edit display: Display, drawing: Drawing) {
  commands = commands_for(drawing)
  var submitted = 0
  for i, step in drawing {
    (lit, dark) = step.change else continue
    display.submit(commands[submitted..i])
    display.set_speeds(second / lit.draw, second / dark.move)
    submitted = i
  }

  display.submit(commands[submitted..])
}

// Where the beam is during one nanosecond, and how strong.
pub data Tick { x: F64 = 0.0, y: F64 = 0.0, intensity: F64 = 0.0 }

// Lists each nanosecond of the drawing, and the time at which each command is finished.
pub fn plain_path(drawing: Drawing) -> (List<Tick>, List<Int>) {
  var ticks = List<Tick>(), ends = List<Int>(), x = 0.0, y = 0.0
  var lit = Pace.usual, dark = Pace.usual
  for i, command in commands_for(drawing) {
    if drawing[i].change is some(change) { (lit, dark) = change }

    // A faster beam is stronger, so that a line at full speed gives the same light.
    power = F64(command.intensity) * F64(Pace.usual.draw) / F64(lit.draw)
    while ticks.size < command.due { ticks.push(Tick {}) }

    (across, up) = (F64(command.x) - x, F64(command.y) - y)
    time_per_unit = F64(if action_of(command) == :line { lit.draw } else { dark.move })
    var time = if action_of(command) == :dot { 0 } else { command.duration }
    exact_time = max(F64(time), (across * across + up * up).sqrt() * time_per_unit)
    while F64(time) < exact_time { time += 1 }

    for tick in 0..time {
      way = (F64(tick) + 0.5) / F64(time)
      strength = if action_of(command) == :line { power } else { 0.0 }
      intensity = strength * exact_time / F64(time)
      ticks.push(Tick { x: x + way * across, y: y + way * up, intensity })
    }

    (x, y) = (F64(command.x), F64(command.y))
    if action_of(command) == :dot {
      ticks.grow_by(command.duration, Tick { x, y, intensity: power })
    }

    ends.push(ticks.size)
  }

  (ticks, ends)
}
