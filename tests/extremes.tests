// A panic would end the player's process, so whatever C can pass has to be drawn or refused.

import ../phosphor { Display }
import ../src/settings { BadSetting, Glow, Settings }
import ../src/stroke { Action, Command }
import ./helpers/commands { command_to, dot, line, move }
import ./helpers/displays { black, small }

type Side = Int where 1 <= it <= 12
type Positive = Int where it >= 1
type GridSide = i32 where it >= 1

// A command gets one of the three actions, since any other byte would just have it refused.
type Call = submit(Action, Command) | advance(Int) | set_speeds(Int, Int)

data Tube {
  image: (Side, Side),
  grid: (GridSide, GridSide),
  speeds: (Positive, Positive),
  decays: (Positive, Positive),
  refresh_period: Positive,
  spots_across_grid: Positive,
  brightness_exponent: i8,
}

fn Tube.settings(self) -> Settings {
  Settings {
    image_width: @image.0,
    image_height: @image.1,
    grid_width: @grid.0,
    grid_height: @grid.1,
    draw_speed: @speeds.0,
    move_speed: @speeds.1,
    refresh_period: @refresh_period,
    spot_width: F64(min(@grid.0, @grid.1)) / F64(@spots_across_grid),
    brightness: F64(@brightness_exponent).exp2(),
    fast: Glow { ..small.fast, decay: @decays.0 },
    slow: Glow { ..small.slow, decay: @decays.1 },
  }
}

fn has_sound_light(display: Display, pixels: Size) -> Bool {
  var image = List.filled(pixels, black)
  display.read_light(edit image)
  image.all(light => [light.red, light.green, light.blue].all(c => c.is_finite() and c >= 0.0))
}

test "light stays finite and never negative, on any display" (tube: Tube, calls: List<Call>) {
  var display = Display.new(tube.settings()) catch :too_bright { return }
  for call in calls {
    match call {
      // These may be refused, and the display has to carry on.
      :submit(action, Command { x, y, due, duration, intensity, .. }) => display.submit([
        command_to(action, x, y, due, duration, intensity),
      ]) catch _ {}
      :advance(until) => _ = display.advance(until) catch :not_later {}
      :set_speeds(draw_speed, move_speed) => display.set_speeds(draw_speed, move_speed) catch _ {}
    }

    expect has_sound_light(display, tube.image.0 * tube.image.1)
  }
}

fn refusal(call: fn() fails BadSetting) -> BadSetting? {
  call() catch fault { return fault }
  none
}

test "speeds are refused just as a new display refuses them" (tube: Tube, speeds: (Int, Int)) {
  var display = Display.new(tube.settings()) catch :too_bright { return }
  wanted = Settings { ..tube.settings(), draw_speed: speeds.0, move_speed: speeds.1 }
  expect refusal(() => display.set_speeds(speeds.0, speeds.1))
    == refusal(() => { _ = Display.new(wanted) })
}

test "light stays finite as a dot is plotted at ever higher speeds, up to the highest allowed" {
  var display = Display.new(Settings { ..small, image_width: 1, image_height: 1, brightness: 1e30 })
  var speed = 1
  while refusal(() => display.set_speeds(speed, speed)) is none {
    display.submit([dot(16, 12, duration: 10_000)])
    _ = display.advance(display.free_at() - 1)
    _ = display.advance(display.free_at())
    expect has_sound_light(display, 1)
    speed *= 2
  }

  expect speed > small.draw_speed
  expect display.set_speeds(speed, speed) fails :too_bright
}

test "the longest and slowest line is drawn at the highest magnification" {
  var display = Display.new(Settings {
    ..small,
    image_width: 16_384,
    image_height: 1,
    grid_width: 1,
    grid_height: 1,
    spot_width: 1e-9,
  })

  (low, high) = (i32.min_value(), i32.max_value())
  display.submit([move(low, low)])
  duration = Int.max_value() - display.free_at()
  display.submit([line(high, high, duration: duration)])

  expect display.advance(Int.max_value()).finished == 2
  var image = List.filled(16_384, black)
  display.read_light(edit image)
  expect image.all(light => light.red > 0.0 and light.red.is_finite())
}
