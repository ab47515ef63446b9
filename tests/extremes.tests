// A panic would end the player's process, so whatever C can pass has to be drawn or refused.

import ../phosphor { Display }
import ../src/command { Action, Command }
import ../src/settings { Settings }
import ./helpers/commands { command_to, dot, line, move }
import ./helpers/displays { bad_setting_in, black, small }
import ./helpers/generated { Tube }

// A command gets one of the three actions, since any other byte would just have it refused.
type Call = submit(Action, Command) | advance(Int) | set_speeds(Int, Int)

fn has_sound_light(display: Display, pixels: Size) -> Bool {
  var image = List.filled(pixels, black)
  display.read_light(edit image)
  image.all(light => [light.red, light.green, light.blue].all(c => c.is_finite() and c >= 0.0))
}

test "light stays finite and never negative, on any display" (tube: Tube, calls: List<Call>) {
  var display = Display.new(tube.settings()) catch :too_bright { return }
  for call in calls {
    match call {
      // These may be refused, and the display has to carry on.
      :submit(action, Command { x, y, due, duration, intensity, .. }) => display.submit([
        command_to(action, x, y, due, duration, intensity),
      ]) catch _ {}
      :advance(until) => _ = display.advance(until) catch :not_later {}
      :set_speeds(draw_speed, move_speed) => display.set_speeds(draw_speed, move_speed) catch _ {}
    }

    expect has_sound_light(display, tube.image.0 * tube.image.1)
  }
}

test "light stays finite as a dot is plotted at ever higher speeds, up to the highest allowed" {
  var display = Display.new(Settings { ..small, image_width: 1, image_height: 1, brightness: 1e30 })
  var speed = 1
  while bad_setting_in(() => display.set_speeds(speed, speed)) is none {
    display.submit([dot(16, 12, duration: 10_000)])
    _ = display.advance(display.free_at() - 1)
    _ = display.advance(display.free_at())
    expect has_sound_light(display, 1)
    speed *= 2
  }

  expect speed > small.draw_speed
  expect display.set_speeds(speed, speed) fails :too_bright
}

test "the longest and slowest line is drawn at the highest magnification" {
  var display = Display.new(Settings {
    ..small,
    image_width: 16_384,
    image_height: 1,
    grid_width: 1,
    grid_height: 1,
    spot_width: 1e-9,
  })

  (low, high) = (i32.min_value(), i32.max_value())
  display.submit([move(low, low)])
  duration = Int.max_value() - display.free_at()
  display.submit([line(high, high, duration: duration)])

  expect display.advance(Int.max_value()).finished == 2
  var image = List.filled(16_384, black)
  display.read_light(edit image)
  expect image.all(light => light.red > 0.0 and light.red.is_finite())
}
