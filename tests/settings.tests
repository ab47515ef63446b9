// Which settings a new display accepts, and which it refuses.

import ../phosphor { Display, default_settings }
import ../src/settings { Glow, Settings }
import ./helpers/displays { tiny }

test "bad settings are refused by name" {
  expect Display.new(Settings { ..tiny, draw_speed: 0 }) fails :speed
  expect Display.new(Settings { ..tiny, move_speed: -1 }) fails :speed
  expect Display.new(Settings { ..tiny, refresh_period: 0 }) fails :refresh_period
  expect Display.new(Settings { image_width: 0 }) fails :image_size
  expect Display.new(Settings { image_height: 16_385 }) fails :image_size
  expect Display.new(Settings { ..tiny, grid_height: 0 }) fails :grid_size
  for spot_width in [0.0, 1025.0, F64.nan()] {
    expect Display.new(Settings { ..tiny, spot_width }) fails :spot_width
  }

  for brightness in [-1.0, F64.nan()] {
    expect Display.new(Settings { ..tiny, brightness }) fails :brightness
  }

  for brightness in [1e30, F64.infinity()] {
    expect Display.new(Settings { ..tiny, brightness }) fails :too_bright
  }

  glow = default_settings().slow
  expect Display.new(Settings { ..tiny, fast: Glow { ..glow, decay: 0 } }) fails :decay
  for blue in [F32(-0.1), 1.1, F32.nan()] {
    expect Display.new(Settings { ..tiny, slow: Glow { ..glow, blue } }) fails :color
  }
}

test "both sides and every color of both glows are checked" {
  side = each(0, 16_385)
  expect Display.new(Settings { image_width: side }) fails :image_size
  expect Display.new(Settings { image_height: side }) fails :image_size
  expect Display.new(Settings { ..tiny, grid_width: 0 }) fails :grid_size

  (good, level) = (default_settings().slow, each(F32(-0.1), F32(1.1), F32.nan()))
  expect Display.new(Settings { ..tiny, slow: Glow { ..good, decay: 0 } }) fails :decay
  for bad in [
    Glow { ..good, red: level },
    Glow { ..good, green: level },
    Glow { ..good, blue: level },
  ] {
    expect Display.new(Settings { ..tiny, fast: bad }) fails :color
    expect Display.new(Settings { ..tiny, slow: bad }) fails :color
  }
}

test "settings at their limits are accepted" {
  glow = Glow { decay: 1, red: 0.0, green: 1.0, blue: 0.0 }
  expect Display.new(Settings {
    image_width: 1,
    image_height: 1,
    grid_width: 1,
    grid_height: 1,
    draw_speed: 1,
    move_speed: 1,
    refresh_period: 1,
    spot_width: 1.0,
    brightness: 0.0,
    fast: glow,
    slow: glow,
  }) succeeds

  expect Display.new(Settings {
    ..tiny,
    brightness: 1e12,
    slow: Glow { ..glow, decay: Int.max_value() },
  }) succeeds
}

test "either glow alone can make a display too bright" {
  bright = Settings { brightness: 1e14 }
  decay = 9_000_000_000_000_000_000
  expect Display.new(bright) succeeds
  expect Display.new(Settings { ..bright, fast: Glow { ..bright.fast, decay } }) fails :too_bright
  expect Display.new(Settings { ..bright, slow: Glow { ..bright.slow, decay } }) fails :too_bright
}

test "of many bad settings, each is named once those before it are mended" {
  good = default_settings()
  var settings = Settings {
    image_width: 0,
    grid_height: 0,
    move_speed: 0,
    refresh_period: 0,
    spot_width: 0.0,
    brightness: -1.0,
    fast: Glow { ..good.fast, decay: 0 },
    slow: Glow { ..good.slow, red: 2.0 },
  }

  expect Display.new(settings) fails :image_size
  settings.image_width = good.image_width
  expect Display.new(settings) fails :grid_size
  settings.grid_height = good.grid_height
  expect Display.new(settings) fails :speed
  settings.move_speed = good.move_speed
  expect Display.new(settings) fails :refresh_period
  settings.refresh_period = good.refresh_period
  expect Display.new(settings) fails :spot_width
  settings.spot_width = good.spot_width
  expect Display.new(settings) fails :brightness
  settings.brightness = good.brightness
  expect Display.new(settings) fails :decay
  settings.fast = good.fast
  expect Display.new(settings) fails :color
  settings.slow = good.slow
  expect Display.new(settings) succeeds
}
