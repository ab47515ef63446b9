// A line takes whole nanoseconds, but has to give the light of its exact time.

import ../phosphor { Display }
import ../src/settings { Settings }
import ../src/stroke { Command }
import ./helpers { whole_image }

const second = 1_000_000_000
const square = Settings { image_width: 64, image_height: 64, grid_width: 64, grid_height: 64 }

// Goes from (10, 10) to (50, 10) in equal lines, or to (50, 50) if it has a slope of 1.
fn stroke(lines: Size, slope: Int = 0, duration: Int = 0) -> List<Command> {
  var commands: List<Command> = [Command { due: 0, action: :move, x: 10, y: 10 }]
  for line in 1..=lines {
    way = 40 * line / lines
    (x, y) = (i32(10 + way), i32(10 + slope * way))
    commands.push(Command { due: 0, action: :line, x, y, duration })
  }

  commands
}

fn first_second(draw_speed: Int, commands: [Command]) -> F64 {
  var display = Display.new(Settings { ..square, draw_speed })
  display.submit(commands)
  _ = display.advance(second)
  whole_image(display, square).sum(light => F64(light.red + light.green + light.blue))
}

// As a multiple of the light of one level line at the default speed.
fn relative_light(draw_speed: Int, commands: [Command]) -> F64 {
  first_second(draw_speed, commands) / first_second(square.draw_speed, stroke(1))
}

test "a fast stroke has its true light, in one line or in forty" {
  speed = each(300_000_000, 900_000_000, Int.max_value())
  expect relative_light(speed, stroke(each(1, 40))).is_near(1.0, 0.001)
}

test "fast lines still take whole nanoseconds" {
  var display = Display.new(Settings { ..square, draw_speed: 300_000_000 })
  display.submit(stroke(40))
  expect display.free_at() == 3696
}

test "fast diagonal lines have the light of their length" {
  expect (relative_light(1_000_000_000, stroke(40, slope: 1)) / 1.4142).is_near(1.0, 0.001)
}

test "a duration brightens a fast line only if it's longer than the line's exact time" {
  (duration, level) = each((3, 1.0), (4, 1.2), (10, 3.0))
  expect (relative_light(300_000_000, stroke(40, 0, duration)) / level).is_near(1.0, 0.001)
}
