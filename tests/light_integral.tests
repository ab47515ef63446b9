// One stroke that frames cut at any point, on displays of many kinds, against a plain integral
// along its path. Every pixel of every frame is compared. README.md's figures come from here.

import random { Rng }
import ../phosphor { Display }
import ../src/command { Action }
import ../src/settings { Glow, Settings }
import ../src/travel { Point }
import ./helpers/commands { command_to, millisecond, move, second }
import ./helpers/displays { bell_area, small, whole_image }
import ./helpers/generated { any_size }

// The beam shines from `start` for `duration`. It's a dot if `from` and `to` are the same.
data Scene {
  settings: Settings,
  from: Point,
  to: Point,
  start: Int,
  duration: Int,
  // Whether its command has no duration, so that `duration` is just its exact time, rounded up.
  is_at_full_speed: Bool = false,
}

// In nanoseconds.
fn Scene.time_at_full_speed(self) -> F64 {
  F64(@to.x - @from.x).hypot(F64(@to.y - @from.y)) * F64(second) / F64(@settings.draw_speed)
}

// The spot's width across and up, in grid units, once it has been widened.
fn Scene.spot(self) -> (F64, F64) {
  Settings { grid_width, grid_height, image_width, image_height, spot_width, .. } = @settings
  (
    max(spot_width, 1.4129 * F64(grid_width) / F64(image_width)),
    max(spot_width, 1.4129 * F64(grid_height) / F64(image_height)),
  )
}

fn Scene.length_in_spots(self) -> F64 {
  (F64(@to.x - @from.x) / @spot().0).hypot(F64(@to.y - @from.y) / @spot().1)
}

// The share of the spot in one grid unit, at the center of each pixel of one axis.
fn profile(center: F64, width: F64, units: i32, pixels: Int) -> List<F64> {
  List.filled_by(pixels, pixel => {
    radii = ((F64(pixel) + 0.5) * F64(units) / F64(pixels) - 0.5 - center) / (width / 2.0)
    (-radii * radii).exp2() / (width * bell_area)
  })
}

// The charge that each pixel gets in a nanosecond, when the beam has come this much of the way.
fn Scene.charging(self, way: F64) -> List<F64> {
  s = @settings
  x = F64(@from.x) + way * F64(@to.x - @from.x)
  y = F64(@from.y) + way * F64(@to.y - @from.y)
  units_per_refresh = F64(s.draw_speed) * F64(s.refresh_period) / F64(second)
  share = if @is_at_full_speed { @time_at_full_speed() / F64(@duration) } else { 1.0 }
  power = s.brightness * s.spot_width * bell_area * units_per_refresh * share

  columns = profile(x, @spot().0, s.grid_width, s.image_width)
  rows = profile(y, @spot().1, s.grid_height, s.image_height).reversed()
  rows.flat_map(row => columns.map(column => power * row * column))
}

// For each pixel, one glow's charge, and how much it has given off in this frame.
data PlainGlow { decay: F64, charges: List<F64>, shown: List<F64> }

fn PlainGlow.run(edit self, time: F64, charging: [F64]) {
  faded = -(-time / @decay).expm1()
  for pixel, rate in charging {
    gain = (rate * @decay - @charges[pixel]) * faded
    @charges[pixel] = @charges[pixel] * (-time / @decay).exp() + rate * @decay * faded
    @shown[pixel] += rate * time - gain
  }
}

// Ends a frame, and returns the worst pixel's error as a share of the brightest pixel's light.
fn PlainGlow.end_frame(edit self, time: F64, image: [F32]) -> F64 {
  var peak = 0.0, worst = 0.0
  for pixel, light in image {
    expect light.is_finite()
    expected = replace(edit @shown[pixel], 0.0) / time
    peak = max(peak, expected)
    worst = max(worst, (F64(light) - expected).abs())
  }

  // A glow below 1e-12 may be dropped.
  if worst <= 1e-12 { 0.0 } else { (worst - 1e-12) / peak }
}

// How far off one glow was in one frame. The frame ended at `end`, and the beam shone for `lit`.
data Comparison { end: Int, lit: Int, decay: F64, error: F64 }

fn Scene.compare(self, frame_ends: [Int]) -> List<Comparison> {
  var display = Display.new(@settings), comparisons = List<Comparison>(), now = 0
  action = if @from == @to { Action.dot } else { :line }
  duration = if @is_at_full_speed { 0 } else { @duration }
  display.submit([move(@from.x, @from.y), command_to(action, @to.x, @to.y, @start, duration)])
  expect display.free_at() == @start + @duration

  dark = List.filled(@settings.image_width * @settings.image_height, 0.0)
  var glows = [@settings.fast, @settings.slow].map(glow => PlainGlow {
    decay: F64(glow.decay),
    charges: dark,
    shown: dark,
  })

  for end in frame_ends {
    (on, off) = (@start.clamp(now, end), (@start + @duration).clamp(now, end))

    // In each step, the beam moves no more than a 200th of its width.
    steps =
      (200.0 * @length_in_spots() * F64(off - on) / F64(@duration)).to_int_clamped(0, second) + 1
    step_time = F64(off - on) / F64(steps)
    for step in 0..steps {
      charging = @charging((F64(on - @start) + (F64(step) + 0.5) * step_time) / F64(@duration))
      for edit glow in glows { glow.run(step_time, charging) }
    }

    _ = display.advance(end)
    image = whole_image(display, @settings)
    for i, levels in [image.map(light => light.red), image.map(light => light.green)] {
      glows[i].run(F64(end - off), dark)
      error = glows[i].end_frame(F64(end - now), levels)
      comparisons.push(Comparison { end, lit: off - on, decay: glows[i].decay, error })
    }

    now = end
  }

  comparisons
}

// A line of 40 units with the default spot and decays, whose fast glow is red and slow one green.
fn crawl(refresh_period: Int, duration: Int) -> Scene {
  defaults = Settings {}
  settings = Settings {
    image_width: 48,
    image_height: 12,
    grid_width: 48,
    grid_height: 12,
    refresh_period,
    fast: Glow { ..small.fast, decay: defaults.fast.decay },
    slow: Glow { ..small.slow, decay: defaults.slow.decay },
  }

  Scene {
    settings,
    from: Point { x: 4, y: 6 },
    to: Point { x: 44, y: 6 },
    start: millisecond,
    duration,
  }
}

test "a slow line glides, however long the refresh period is" {
  scene = crawl(each(60 * second, second / 60), each(8 * second, second / 5))
  frame_ends = List.filled_by(scene.duration * 60 / second + 3, i => (i + 1) * second / 60)
  for frame in scene.compare(frame_ends) { expect frame.error <= 0.03 }
}

fn any_point(edit rng: Rng, settings: Settings) -> Point {
  Point { x: i32(rng.below(settings.grid_width)), y: i32(rng.below(settings.grid_height)) }
}

fn any_settings(edit rng: Rng) -> Settings {
  (grid_width, grid_height) = (i32(any_size(edit rng, 4, 1000)), i32(any_size(edit rng, 4, 1000)))
  Settings {
    image_width: any_size(edit rng, 4, 32),
    image_height: any_size(edit rng, 4, 16),
    grid_width,
    grid_height,
    draw_speed: any_size(edit rng, 100, second),
    move_speed: 1000 * second,
    refresh_period: any_size(edit rng, 1000, 100 * second),
    spot_width: F64(min(grid_width, grid_height)) * F64(any_size(edit rng, 10, 1000)) / 1000.0,
    brightness: F64(any_size(edit rng, 1, 1000)) / 100.0,
    fast: Glow { ..small.fast, decay: any_size(edit rng, 1, second) },
    slow: Glow { ..small.slow, decay: any_size(edit rng, 1000, 100 * second) },
  }
}

// A line on the screen, at any speed from the limit down to a thirtieth of it.
fn any_line(edit rng: Rng) -> Scene {
  settings = any_settings(edit rng)
  (from, to) = (any_point(edit rng, settings), any_point(edit rng, settings))
  seconds = F64(to.x - from.x).hypot(F64(to.y - from.y)) / F64(settings.draw_speed)
  shortest = (seconds * F64(second)).to_int() else panic("the grid is small")
  duration = (shortest + 1) * any_size(edit rng, 1, 30)
  Scene { settings, from, to, start: any_size(edit rng, 2, 1 << 62), duration }
}

// One frame up to the stroke's start, and then ten uneven ones.
fn any_frame_ends(edit rng: Rng, scene: Scene) -> List<Int> {
  var ends: List<Int> = [scene.start - 1]
  for i in 0..10 {
    ends.push(ends[i] + any_size(edit rng, scene.duration / 300 + 1, 2 * scene.duration))
  }

  ends
}

// A line is drawn in hops, which blend unless a glow shows less than a brief time of the drawing.
// Then its light may be half a hop out of place, which changes a pixel by up to 37% of the peak.
fn Scene.expect_line_is_close(self, frame_ends: [Int]) {
  brief = min(F64(millisecond), F64(@duration) / @length_in_spots())
  for Comparison { end, lit, decay, error } in @compare(frame_ends) {
    hops_blend = F64(lit) >= brief or (F64(end - @start) >= brief and decay >= brief)
    expect error <= if hops_blend { 0.03 } else { 0.4 }
  }
}

test "a line is within 3% of the integral, unless a frame shows only its briefest part" (
  seed: u64,
) {
  var rng = random.new(seed)
  scene = any_line(edit rng)
  scene.expect_line_is_close(any_frame_ends(edit rng, scene))
}

test "a line at any full speed is as close, with its light spread over its whole time" (seed: u64) {
  var rng = random.new(seed)
  var scene = Scene { ..any_line(edit rng), is_at_full_speed: true }
  if scene.from == scene.to { return }

  // Half of them take several nanoseconds, so that frames cut them.
  fastest = if rng.below(2) == 0 { 100 * second } else { Int.max_value() }
  scene.settings.draw_speed = any_size(edit rng, second / 100, fastest)
  scene.duration = scene.time_at_full_speed().ceil().to_int() else panic("the grid is small")
  scene.expect_line_is_close(any_frame_ends(edit rng, scene))
}

test "a dot is within 1% of the integral in every frame" (seed: u64) {
  var rng = random.new(seed)
  line = any_line(edit rng)
  dot = Scene { ..line, to: line.from }
  for frame in dot.compare(any_frame_ends(edit rng, dot)) { expect frame.error <= 0.01 }
}
