import ./src/settings { Glow }
import ./tests/helpers/commands { millisecond, sweeps }
import ./tests/helpers/displays { black, tiny }

test "a picture that takes exactly one refresh isn't behind" {
  var display = Display.new(Settings { ..tiny, refresh_period: 10 * millisecond })
  display.submit(sweeps(10, 0))
  expect display.advance(16 * millisecond)
    == Report { finished: 10, pending: 0, lag: 10 * millisecond, is_behind: false }
}

test "a longer picture is behind from its deadline until two refreshes after it's finished" {
  var display = Display.new(Settings { ..tiny, refresh_period: 25 * millisecond })
  display.submit(sweeps(30, 0))
  expect display.free_at() == 30 * millisecond

  deadline = 25 * millisecond
  expect display.advance(deadline)
    == Report { finished: 25, pending: 5, lag: deadline, is_behind: false }
  expect display.advance(deadline + 1)
    == Report { finished: 0, pending: 5, lag: deadline + 1, is_behind: true }
  expect display.advance(50 * millisecond)
    == Report { finished: 5, pending: 0, lag: 30 * millisecond, is_behind: true }
  expect display.advance(80 * millisecond)
    == Report { finished: 0, pending: 0, lag: 0, is_behind: true }
  expect display.advance(90 * millisecond)
    == Report { finished: 0, pending: 0, lag: 0, is_behind: false }
}

test "commands that aren't due yet are pending, and not behind" {
  var display = Display.new(tiny)
  display.submit(sweeps(100, 900 * millisecond))
  expect display.advance(800 * millisecond)
    == Report { finished: 0, pending: 100, lag: 0, is_behind: false }
}

test "a command that's submitted long after it was due is behind" {
  var display = Display.new(tiny)
  _ = display.advance(100 * millisecond)
  display.submit(sweeps(1, 0))
  expect display.advance(110 * millisecond)
    == Report { finished: 1, pending: 0, lag: 101 * millisecond, is_behind: true }
}

test "the beam is free when its work is done, and never in the past" {
  var display = Display.new(tiny)
  expect display.free_at() == 0
  _ = display.advance(5 * millisecond)
  expect display.free_at() == 5 * millisecond

  display.submit(sweeps(3, 0))
  _ = display.advance(6 * millisecond)
  expect display.free_at() == 8 * millisecond
  _ = display.advance(20 * millisecond)
  expect display.free_at() == 20 * millisecond

  display.submit(sweeps(2, 50 * millisecond))  // The beam is already at the end of the first.
  expect display.free_at() == 51 * millisecond
}

test "time only goes forward" {
  var display = Display.new(tiny)
  _ = display.advance(5)
  expect display.advance(each(5, 4, -1, Int.min_value())) fails :not_later
}

test "bad settings are refused by name" {
  expect Display.new(Settings { ..tiny, draw_speed: 0 }) fails :speed
  expect Display.new(Settings { ..tiny, move_speed: -1 }) fails :speed
  expect Display.new(Settings { ..tiny, refresh_period: 0 }) fails :refresh_period
  expect Display.new(Settings { image_width: 0 }) fails :image_size
  expect Display.new(Settings { image_height: 16_385 }) fails :image_size
  expect Display.new(Settings { ..tiny, grid_height: 0 }) fails :grid_size
  for spot_width in [0.0, 1025.0, F64.nan()] {
    expect Display.new(Settings { ..tiny, spot_width }) fails :spot_width
  }

  for brightness in [-1.0, F64.nan()] {
    expect Display.new(Settings { ..tiny, brightness }) fails :brightness
  }

  for brightness in [1e30, F64.infinity()] {
    expect Display.new(Settings { ..tiny, brightness }) fails :too_bright
  }

  glow = default_settings().slow
  expect Display.new(Settings { ..tiny, fast: Glow { ..glow, decay: 0 } }) fails :decay
  for blue in [F32(-0.1), 1.1, F32.nan()] {
    expect Display.new(Settings { ..tiny, slow: Glow { ..glow, blue } }) fails :color
  }
}

test "both sides and every color of both glows are checked" {
  side = each(0, 16_385)
  expect Display.new(Settings { image_width: side }) fails :image_size
  expect Display.new(Settings { image_height: side }) fails :image_size
  expect Display.new(Settings { ..tiny, grid_width: 0 }) fails :grid_size

  (good, level) = (default_settings().slow, each(F32(-0.1), F32(1.1), F32.nan()))
  expect Display.new(Settings { ..tiny, slow: Glow { ..good, decay: 0 } }) fails :decay
  for bad in [
    Glow { ..good, red: level },
    Glow { ..good, green: level },
    Glow { ..good, blue: level },
  ] {
    expect Display.new(Settings { ..tiny, fast: bad }) fails :color
    expect Display.new(Settings { ..tiny, slow: bad }) fails :color
  }
}

test "settings at their limits are accepted" {
  glow = Glow { decay: 1, red: 0.0, green: 1.0, blue: 0.0 }
  expect Display.new(Settings {
    image_width: 1,
    image_height: 1,
    grid_width: 1,
    grid_height: 1,
    draw_speed: 1,
    move_speed: 1,
    refresh_period: 1,
    spot_width: 1.0,
    brightness: 0.0,
    fast: glow,
    slow: glow,
  }) succeeds

  expect Display.new(Settings {
    ..tiny,
    brightness: 1e12,
    slow: Glow { ..glow, decay: Int.max_value() },
  }) succeeds
}

test "either glow alone can make a display too bright" {
  bright = Settings { brightness: 1e14 }
  decay = 9_000_000_000_000_000_000
  expect Display.new(bright) succeeds
  expect Display.new(Settings { ..bright, fast: Glow { ..bright.fast, decay } }) fails :too_bright
  expect Display.new(Settings { ..bright, slow: Glow { ..bright.slow, decay } }) fails :too_bright
}

test "a buffer that's too small is refused" {
  var image = List.filled(63, black)
  expect Display.new(tiny).read_light(edit image) fails :too_small

  var pixels = List.filled(78, u32(0))
  expect Display.new(tiny).read_pixels(edit pixels, 10) succeeds
  expect Display.new(tiny).read_pixels(edit pixels[..77], 10) fails :too_small
  expect Display.new(tiny).read_pixels(edit pixels, Int.max_value()) fails :too_small
  expect Display.new(tiny).read_pixels(edit pixels, 7) fails :rows_overlap
}
