// A spot that's too narrow for the pixels is widened. It keeps its light, and so a line's middle is
// dimmer than `brightness`.

import ../phosphor { Display }
import ../src/settings { Glow, Settings }
import ./helpers/commands { dot, level_line, line, move }
import ./helpers/displays { light_across_line, photograph, small, whole_image }

// Draws a level line in one refresh, and returns the share of `brightness` in its brightest pixel.
// The glow is so short that the refresh has all of its light.
fn share_in_middle(settings: Settings, y: i32) -> F64 {
  flash = Settings { ..settings, fast: Glow { ..small.fast, decay: 1 }, slow: small.slow }
  var display = Display.new(flash)
  display.submit([move(0, y), line(settings.grid_width, y)])
  _ = display.advance(settings.refresh_period)

  image = whole_image(display, flash)
  var brightest = F32(0)
  for row in 0..settings.image_height {
    brightest = max(brightest, image[row * settings.image_width + settings.image_width / 2].red)
  }

  F64(brightest) / settings.brightness
}

test "a finer grid dims a line, until the spot is widened to match" {
  (spot_width, share) = each((2.0, 0.35), (8.0, 0.99))
  settings = Settings {
    grid_width: 4096,
    grid_height: 4096,
    draw_speed: 4_000_000,
    move_speed: 16_000_000,
    spot_width,
  }

  expect share_in_middle(settings, 2050).is_near(share, 0.005)
}

test "a smaller image dims a line" {
  expect share_in_middle(Settings { image_width: 512, image_height: 512 }, 500).is_near(0.65, 0.005)
}

// A pixel is 15 grid units, and a height of 307 is on the center of one.
test "a line's middle has the share that its spot's width in pixels gives" {
  (pixels, on_center, between) = each(
    (0.5, 0.35, 0.25),
    (1.0, 0.71, 0.50),
    (1.42, 1.0, 0.71),
    (2.0, 1.0, 0.84),
    (4.0, 1.0, 0.96),
  )
  settings = Settings {
    image_width: 41,
    image_height: 41,
    grid_width: 615,
    grid_height: 615,
    spot_width: 15.0 * pixels,
  }

  expect share_in_middle(settings, 307).is_near(on_center, 0.01)
  for y in 307..322 {
    expect between - 0.01 <= share_in_middle(settings, i32(y)) <= on_center + 0.01
  }

  // With an even number of rows, the grid's middle is just between two.
  expect share_in_middle(Settings { ..settings, image_height: 40, grid_height: 601 }, 300)
    .is_near(between, 0.01)
}

test "a line's total light follows the spot's width, even one that's far narrower than a pixel" {
  settings = Settings {
    ..small,
    image_width: each(24, 32, 80),
    image_height: each(9, 24, 60),
    spot_width: each(0.001, 0.5, 1.4, 2.0),
    brightness: 3.0,
  }

  var display = Display.new(settings)
  display.submit(level_line(12))
  _ = display.advance(1000)

  pixel_area = 32.0 * 24.0 / F64(settings.image_width * settings.image_height)
  total = whole_image(display, settings).sum(light => F64(light.red)) * pixel_area
  expect (total / (24.0 * light_across_line(settings))).is_near(1.0, 1e-5)
}

test "a narrow spot is widened to about 1.4 pixels" {
  var display = Display.new(Settings { ..small, spot_width: each(0.001, 1.4) })
  display.submit([dot(9, 9, duration: 100)])
  photo = photograph(edit display, 1000)

  // A Gaussian that's 1.41 wide at half of its peak is down to a quarter, 1 from its center.
  for (x, y) in [(8, 9), (10, 9), (9, 8), (9, 10)] {
    expect (photo.at(x, y).red / photo.at(9, 9).red).is_near(0.25, 0.002)
  }
}
