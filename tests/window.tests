// The sRGB pixels that a player's window gets, and how much light they show over time.

import ../phosphor { Display }
import ../src/screen { Light }
import ../src/settings { Glow, Settings }
import ./helpers/commands { line, move, second }
import ./helpers/displays {
  height, photograph, shown_light, small, tinted, whole_image, width, window, with_picture,
}
import ./helpers/drawings { Drawing, Frames, submit_drawing }

fn srgb_level(light: F32) -> F64 {
  eased = if light > 0.5 { 1.0 - 0.25 / F64(light) } else { F64(light) }
  255.0 * if eased <= 0.0031308 { 12.92 * eased } else { 1.055 * eased.pow(1.0 / 2.4) - 0.055 }
}

test "each pixel is within a step of its light in sRGB" {
  display = with_picture(tinted)
  stride = width + each(0, 5)
  var pixels = List.filled(stride * height, u32(0))
  display.read_pixels(edit pixels, stride)

  for at, light in whole_image(display, tinted) {
    [alpha, red, green, blue] = pixels[at / width * stride + at % width].be_bytes()
    expect alpha == 255
    expect F64(red).is_near(srgb_level(light.red), 1.0)
    expect F64(green).is_near(srgb_level(light.green), 1.0)
    expect F64(blue).is_near(srgb_level(light.blue), 1.0)
  }
}

const short_green = Settings {
  image_width: 64,
  image_height: 64,
  grid_width: 64,
  grid_height: 64,
  brightness: 0.12,
  fast: Glow { decay: 40_000, red: 0.0, green: 1.0, blue: 0.0 },
  slow: Glow { decay: 200_000_000, red: 0.0, green: 0.0, blue: 0.0 },
}

// The green in the middle of a line that's drawn in each refresh, averaged from second 2 to 8.
fn average_green(settings: Settings, frame_rate: Int) -> F64 {
  var display = Display.new(settings), total = 0.0
  for due in 0..8 * second by settings.refresh_period {
    display.submit([move(4, 32, due), line(60, 32, due)])
  }

  for frame in 1..=8 * frame_rate {
    _ = display.advance(frame * second / frame_rate)
    if frame > 2 * frame_rate {
      [_, _, green, _] = window(display, settings)[31 * 64 + 32].be_bytes()
      total += shown_light(green)
    }
  }

  total / F64(6 * frame_rate)
}

test "a dim line with a short glow shows its brightness on any monitor" {
  set_time_limit(120s)
  expect average_green(short_green, each(60, 144, 240)).is_near(0.12, 0.03 * 0.12)
}

// Its blue has both glows.
const dim = Settings {
  ..small,
  fast: Glow { ..small.fast, blue: 0.4 },
  slow: Glow { ..small.slow, blue: 0.7 },
}

fn colors(light: Light) -> [F64; 3] { [F64(light.red), F64(light.green), F64(light.blue)] }

// The most light that any of the frames has, in any color.
fn peak_light(drawing: Drawing, frames: Frames) -> F64 {
  var display = Display.new(dim), now = 0, peak = 0.0
  submit_drawing(edit display, drawing)
  for length in frames {
    now += length
    for light in photograph(edit display, now).pixels {
      for color in colors(light) { peak = max(peak, color) }
    }
  }

  peak
}

// Each frame's level may be rounded by a step either way, which gives the least and the most light.
test "while no light passes 0.5, any frames show a window the light of one long exposure" (
  drawing: Drawing,
  frames: Frames,
) {
  set_time_limit(120s)
  brightness = each(0.05, 0.4999) / max(peak_light(drawing, frames), 1e-3)
  settings = Settings { ..dim, brightness }
  var whole = Display.new(settings)
  submit_drawing(edit whole, drawing)
  var split = copy whole, now = 0
  var least = List.filled(width * height, [0.0; 3]), most = List.filled(width * height, [0.0; 3])

  for length in frames {
    now += length
    _ = split.advance(now)
    for i, pixel in window(split, settings) {
      [_, red, green, blue] = pixel.be_bytes()
      for k, level in [red, green, blue] {
        least[i][k] += shown_light(Int(level) - 1) * F64(length)
        most[i][k] += shown_light(Int(level) + 1) * F64(length)
      }
    }
  }

  for i, light in photograph(edit whole, now).pixels {
    for k, color in colors(light) { expect least[i][k] <= color * F64(now) <= most[i][k] }
  }
}
