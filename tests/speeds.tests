// Changing the beam's speeds, in cases that were worked out by hand and then in generated ones.

import random
import ../phosphor { Display, Report }
import ../src/command { BadCommand, Command }
import ../src/pen { Hit }
import ../src/screen { Light }
import ../src/settings { Settings }
import ./helpers/commands { dot, line, millisecond, move, stroke_hit, sweeps, the_stroke }
import ./helpers/displays {
  bad_setting_in, faintest, image_of_frame, last_hits, photograph, small, total_light, whole_image,
}
import ./helpers/drawings { Drawing, FrameLength, commands_for, submit_drawing }
import ./helpers/generated { Tube, any_size }

const defaults = Settings {}

const the_dot: List<Command> = [dot(500, 500, duration: 1000)]

fn long_exposure(take display: Display, drawing: [Command]) -> List<Light> {
  display.submit(drawing)
  image_of_frame(edit display, defaults, 10_000 * millisecond)
}

test "a new command is timed, and seen by the pen, at the new speeds" {
  var display = Display.new(defaults)
  display.set_speeds(2_000_000, 8_000_000)
  display.hold_pen(500, 100, 10)
  display.submit(the_stroke)
  expect display.free_at() == 417_678
  _ = display.advance(millisecond)
  expect last_hits(display) == [Hit { ..stroke_hit, time: 212_678 }]
}

test "the last frame stays, and the clock, the pen and the numbers carry on" {
  var display = Display.new(defaults)
  display.hold_pen(500, 100, 10)
  display.submit(the_stroke)
  image = image_of_frame(edit display, defaults, millisecond)
  display.set_speeds(500_000, 1_000_000)
  expect whole_image(display, defaults) == image
  expect last_hits(display) == [stroke_hit]

  display.submit([line(100, 100, due: millisecond), move(100, 400, due: millisecond)])
  expect display.free_at() == 2_900_000
  _ = display.advance(3 * millisecond)
  expect last_hits(display) == [Hit { number: 2, time: 1_780_000, x: 510, y: 100 }]
}

test "the glow fades as if there had been no change" {
  var display = Display.new(defaults)
  display.submit(the_stroke)
  _ = display.advance(millisecond)
  var unchanged = copy display
  display.set_speeds(4_000_000, 4_000_000)
  expect image_of_frame(edit display, defaults, 17 * millisecond)
    == image_of_frame(edit unchanged, defaults, 17 * millisecond)
}

test "a faster beam keeps up with a picture that was behind" {
  var display = Display.new(defaults)
  display.submit(sweeps(40))
  expect display.advance(100 * millisecond)
    == Report { finished: 40, pending: 0, lag: 40 * millisecond, is_behind: true }
  _ = display.advance(200 * millisecond)

  display.set_speeds(4_000_000, 4_000_000)
  display.submit(sweeps(40, due: 200 * millisecond))
  expect display.advance(300 * millisecond)
    == Report { finished: 40, pending: 0, lag: 10 * millisecond, is_behind: false }
}

test "at four times the speed, a line gives the same light, and a dot four times as much" {
  (drawing, gain) = each((the_stroke, 1.0), (the_dot, 4.0))
  var display = Display.new(defaults)
  display.set_speeds(4_000_000, 4_000_000)
  image = long_exposure(display, drawing)

  made_fast = Display.new(Settings { draw_speed: 4_000_000, move_speed: 4_000_000 })
  expect image == long_exposure(made_fast, drawing)

  usual = long_exposure(Display.new(defaults), drawing)
  expect (total_light(image) / total_light(usual)).is_near(gain, 1e-6)
}

test "a line takes its duration, unless the new speed needs longer" {
  (draw_speed, end) = each((4_000_000, 5 * millisecond), (100_000, 8 * millisecond))
  var display = Display.new(defaults)
  display.set_speeds(draw_speed, 4_000_000)
  display.submit([line(800, 0, duration: 5 * millisecond)])
  expect display.free_at() == end
}

test "a refusal names its reason, and changes neither speed" {
  var display = Display.new(Settings { brightness: 1e15 })
  expect display.set_speeds(0, 8_000_000) fails :speed
  expect display.set_speeds(2_000_000, -1) fails :speed
  expect display.set_speeds(Int.max_value(), 8_000_000) fails :too_bright
  expect display.set_speeds(Int.max_value(), 0) fails :speed
  display.submit(the_stroke)
  expect display.free_at() == 835_356
}

test "commands that were already submitted keep their time, their light and their hit" {
  var display = Display.new(defaults)
  display.hold_pen(500, 100, 10)
  display.submit(the_stroke + the_dot)
  _ = display.advance(200_000)  // The line is partly drawn.
  expect display.next_hit(0) == stroke_hit

  var unchanged = copy display
  speed = each(1, Int.max_value())
  display.set_speeds(speed, speed)
  expect display.free_at() == unchanged.free_at()
  expect image_of_frame(edit display, defaults, millisecond)
    == image_of_frame(edit unchanged, defaults, millisecond)
  expect last_hits(display) == [stroke_hit]
}

test "a slower beam is accepted with a queue that reaches the end of the clock" {
  due = Int.max_value() - millisecond
  var display = Display.new(defaults)
  display.submit([line(999, 0, due)])
  display.set_speeds(1, 1)
  expect display.submit([line(1000, 0, due)]) fails BadCommand { reason: :past_end_of_clock, .. }

  display.set_speeds(defaults.draw_speed, defaults.move_speed)
  display.submit([line(1000, 0, due)])
  expect display.free_at() == Int.max_value()
}

test "after a change, a picture takes the time and adds the light that it would on a new display" (
  earlier: Drawing,
  picture: Drawing,
  now: FrameLength,
  seed: u64,
) {
  var rng = random.new(seed)
  draw_speed = any_size(edit rng, 1, Int.max_value())
  move_speed = any_size(edit rng, 1, Int.max_value())

  // The earlier drawing may still be going on. It leaves the beam where a new one starts.
  var changed = Display.new(small)
  submit_drawing(edit changed, earlier)
  changed.submit([move(0, 0, due: changed.free_at())])
  _ = changed.advance(now)
  var unchanged = copy changed, made = Display.new(Settings { ..small, draw_speed, move_speed })
  changed.set_speeds(draw_speed, move_speed)

  start = unchanged.free_at()
  commands = commands_for(picture).map(command => Command { ..command, due: start + command.due })
  changed.submit(commands)
  made.submit(commands)
  _ = made.advance(now)
  expect changed.free_at() == max(start, made.free_at())

  end = changed.free_at()
  for until in [start + 1 + rng.below(end - start + 1), end + 100] {
    (before, added) = (photograph(edit unchanged, until), photograph(edit made, until))
    for i, light in photograph(edit changed, until).pixels {
      red = before.pixels[i].red + added.pixels[i].red
      green = before.pixels[i].green + added.pixels[i].green
      expect light.red.is_near(red, 1e-6 * light.red + F32(faintest))
      expect light.green.is_near(green, 1e-6 * light.green + F32(faintest))
    }
  }
}

test "speeds are refused just as a new display refuses them" (tube: Tube, speeds: (Int, Int)) {
  var display = Display.new(tube.settings()) catch :too_bright { return }
  wanted = Settings { ..tube.settings(), draw_speed: speeds.0, move_speed: speeds.1 }
  expect bad_setting_in(() => display.set_speeds(speeds.0, speeds.1))
    == bad_setting_in(() => { _ = Display.new(wanted) })
}
