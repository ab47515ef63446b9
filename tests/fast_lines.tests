// A line takes whole nanoseconds, but has to give the light of its exact time.

import random { Rng }
import ../phosphor { Display }
import ../src/command { Action, Command }
import ../src/settings { Settings }
import ./helpers/commands { command_to, line, move, second }
import ./helpers/displays {
  image_of_frame, light_across_line, photograph, small, total_light, whole_image,
}
import ./helpers/generated { any_size }

const square = Settings { image_width: 64, image_height: 64, grid_width: 64, grid_height: 64 }

// Goes from (10, 10) to (50, 10) in equal lines, or to (50, 50) if it has a slope of 1.
fn stroke(lines: Size, slope: Int = 0, duration: Int = 0) -> List<Command> {
  var commands: List<Command> = [move(10, 10)]
  for i in 1..=lines {
    way = 40 * i / lines
    (x, y) = (i32(10 + way), i32(10 + slope * way))
    commands.push(line(x, y, duration: duration))
  }

  commands
}

fn first_second(draw_speed: Int, commands: [Command]) -> F64 {
  var display = Display.new(Settings { ..square, draw_speed })
  display.submit(commands)
  frame_light(edit display, second)
}

// Runs a frame on the square display, and adds up its image.
fn frame_light(edit display: Display, until: Int) -> F64 {
  total_light(image_of_frame(edit display, square, until))
}

// As a multiple of the light of one level line at the default speed.
fn relative_light(draw_speed: Int, commands: [Command]) -> F64 {
  first_second(draw_speed, commands) / first_second(square.draw_speed, stroke(1))
}

test "a fast stroke has its true light, in one line or in forty" {
  speed = each(300_000_000, 900_000_000, Int.max_value())
  expect relative_light(speed, stroke(each(1, 40))).is_near(1.0, 0.001)
}

test "fast lines still take whole nanoseconds" {
  var display = Display.new(Settings { ..square, draw_speed: 300_000_000 })
  display.submit(stroke(40))
  expect display.free_at() == 3696
}

test "fast diagonal lines have the light of their length" {
  expect (relative_light(1_000_000_000, stroke(40, slope: 1)) / 1.4142).is_near(1.0, 0.001)
}

test "a duration brightens a fast line only if it's longer than the line's exact time" {
  (duration, level) = each((3, 1.0), (4, 1.2), (10, 3.0))
  expect (relative_light(300_000_000, stroke(40, 0, duration)) / level).is_near(1.0, 0.001)
}

// Half are within a thousand times of a unit in a nanosecond, where rounding matters most.
fn any_speed(edit rng: Rng) -> Int {
  if rng.below(2) == 0 { return any_size(edit rng, second / 1000, 1000 * second) }
  any_size(edit rng, 1, Int.max_value())
}

// All that the fast glow gives on the small display, as a length of line at full speed. A first
// frame ends anywhere in the drawing.
fn light_in_units(edit rng: Rng, draw_speed: Int, commands: [Command]) -> F64 {
  settings = Settings { ..small, draw_speed }
  var display = Display.new(settings), total = 0.0, now = 0
  display.submit(commands)
  for until in [1 + rng.below(display.free_at()), display.free_at() + 2000] {
    _ = display.advance(until)
    total += whole_image(display, settings).sum(light => F64(light.red)) * F64(until - now)
    now = until
  }

  total / (light_across_line(settings) * F64(settings.refresh_period))
}

test "a straight stroke gives the light of its length, however it's cut, at any speed" (seed: u64) {
  var rng = random.new(seed)
  (across, up) = (rng.below(7) - 3, rng.below(7) - 3)
  reach = 7 / max(1, max(across.abs(), up.abs()))

  // It's cut at some of the grid's points along it, and perhaps twice at one.
  cuts = List.filled_by(rng.below(20), _ => rng.below(2 * reach + 1) - reach).sorted()
  var commands = List<Command>()
  for i, way in [-reach] + cuts + [reach] {
    (x, y) = (i32(16 + way * across), i32(12 + way * up))
    action = if i == 0 { Action.move } else { :line }
    commands.push(command_to(action, x, y))
  }

  length = F64(2 * reach) * F64(across).hypot(F64(up))
  speed = any_speed(edit rng)
  expect light_in_units(edit rng, speed, commands).is_near(length, 1e-6 * length)
}

test "a straight stroke gives the light of its length, with a new speed for each line" (seed: u64) {
  var rng = random.new(seed), display = Display.new(square)
  for command in stroke(1 + rng.below(40)) {
    display.set_speeds(any_speed(edit rng), any_speed(edit rng))
    display.submit([command])
  }

  var steady = Display.new(square)
  steady.submit(stroke(1))
  faded = display.free_at() + 10 * second
  expect (frame_light(edit display, faded) / frame_light(edit steady, faded)).is_near(1.0, 1e-6)
}

test "a line gives the light of its exact time or its duration, and a dot of its duration" (
  seed: u64,
) {
  var rng = random.new(seed)
  (speed, intensity) = (any_speed(edit rng), u8(1 + rng.below(255)))
  (across, up) = (rng.below(15) - 7, rng.below(15) - 7)
  exact = F64(across).hypot(F64(up)) * F64(second) / F64(speed)

  // The duration is near the exact time, on either side of it.
  whole = exact.to_int() else panic("the line is short")
  duration = max(whole + rng.below(5) - 2, 0)
  (x, y) = (i32(16 + across), i32(12 + up))
  for action in [Action.line, :dot] {
    time = if action is :dot { F64(duration) } else { max(exact, F64(duration)) }
    expected = time * F64(speed) / F64(second) * F64(intensity) / 255.0
    commands = [move(16, 12), command_to(action, x, y, 0, duration, intensity)]

    // A glow below 1e-12 may be dropped, which shows in a brief dot on the slowest beams.
    expect light_in_units(edit rng, speed, commands).is_near(expected, 1e-6 * expected + 1e-13)
  }
}

test "the longest line has its true light where it crosses the screen, at any speed" {
  var display = Display.new(Settings {
    ..small,
    draw_speed: each(300_000_000, Int.max_value()),
    move_speed: Int.max_value(),
  })

  display.submit([move(i32.min_value(), 5), line(i32.max_value(), 5)])

  until = display.free_at() + 2000
  photo = photograph(edit display, until)
  for x in 0..32 {
    expect (F64(photo.at(x, 5).red) * F64(until) / 1000.0).is_near(1.0, 0.005)
  }
}
