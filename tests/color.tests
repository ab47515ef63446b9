// How the two glows are mixed into the images that a player reads.

import ../phosphor { Display }
import ../src/settings { Glow, Settings }
import ./helpers/commands { dot, level_line, line }
import ./helpers/displays { height, small, whole_image, width }

// No two of its levels are the same, so none can be left out or taken for another.
const tinted = Settings {
  ..small,
  fast: Glow { ..small.fast, red: 0.2, green: 0.5, blue: 0.9 },
  slow: Glow { ..small.slow, red: 0.7, green: 0.3, blue: 0.1 },
}

// The picture reaches the first pixel of the image, and the last.
fn with_picture(settings: Settings) -> Display {
  var display = Display.new(settings)
  display.submit(level_line(5))
  display.submit([dot(0, 23, duration: 200), line(31, 0, intensity: 90)])
  _ = display.advance(1000)
  display
}

test "each color is the sum of both glows, in the flash and in the trail" {
  var apart = with_picture(small), mixed = with_picture(tinted)
  if each(false, true) {
    _ = apart.advance(2000)
    _ = mixed.advance(2000)
  }

  glows = whole_image(apart, small)
  expect glows[0].red > 0.0 and glows[0].green > 0.0
  for pixel, light in whole_image(mixed, tinted) {
    (fast, slow) = (glows[pixel].red, glows[pixel].green)
    rounding = 1e-6 * (fast + slow)
    expect light.red.is_near(0.2 * fast + 0.7 * slow, rounding)
    expect light.green.is_near(0.5 * fast + 0.3 * slow, rounding)
    expect light.blue.is_near(0.9 * fast + 0.1 * slow, rounding)
  }
}

fn srgb_level(light: F32) -> F64 {
  eased = if light > 0.5 { 1.0 - 0.25 / F64(light) } else { F64(light) }
  255.0 * if eased <= 0.0031308 { 12.92 * eased } else { 1.055 * eased.pow(1.0 / 2.4) - 0.055 }
}

test "each pixel is within a step of its light in sRGB" {
  display = with_picture(tinted)
  stride = width + each(0, 5)
  var pixels = List.filled(stride * height, u32(0))
  display.read_pixels(edit pixels, stride)

  for at, light in whole_image(display, tinted) {
    [alpha, red, green, blue] = pixels[at / width * stride + at % width].be_bytes()
    expect alpha == 255
    expect F64(red).is_near(srgb_level(light.red), 1.0)
    expect F64(green).is_near(srgb_level(light.green), 1.0)
    expect F64(blue).is_near(srgb_level(light.blue), 1.0)
  }
}
