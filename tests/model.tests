// Generated drawings, against a plain simulation and against themselves at other frame rates.

import math { tau }
import random
import ../phosphor { Display }
import ../src/screen { Light }
import ../src/settings { Glow, Settings }
import ../src/stroke { Action, Command }
import ./helpers/commands { action_of, command_to, line, move, second }
import ./helpers/displays { height, photograph, shown_light, small, whole_image, width, window }
import ./helpers/generated { any_size }

// The library drops a glow once it has faded below this, so that the screen gets back to black.
const faintest = 1e-12

// This reaches past each edge of the small display.
type Coordinate = Int where -8 <= it <= 40

// The nanoseconds that it takes to draw a unit, or to move one. The small display begins as usual.
table Pace | draw: Int | move: Int {
  quick    | 5         | 1
  usual    | 10        | 2
  slow     | 20        | 4
}

data Step {
  // A change of the drawing and moving speeds, just before this command is submitted.
  change: (Pace, Pace)?,
  wait: u8,
  action: Action,
  x: Coordinate,
  y: Coordinate,
  intensity: u8,
  duration: u8,
}

type Drawing = List<Step> where it.size <= 8
type FrameLength = Int where 1 <= it <= 600
type Frames = List<FrameLength> where 1 <= it.size <= 5

fn commands_for(drawing: Drawing) -> List<Command> {
  var commands = List<Command>(), due = 0
  for Step { wait, action, x, y, intensity, duration, .. } in drawing {
    due += wait
    commands.push(command_to(action, i32(x), i32(y), due, duration, intensity))
  }

  commands
}

// The commands between one change of speeds and the next go in one batch.
fn submit_drawing(edit display: Display, drawing: Drawing) {
  commands = commands_for(drawing)
  var submitted = 0
  for i, step in drawing {
    (lit, dark) = step.change else continue
    display.submit(commands[submitted..i])
    display.set_speeds(second / lit.draw, second / dark.move)
    submitted = i
  }

  display.submit(commands[submitted..])
}

// Where the beam is during one nanosecond, and how strong.
data Tick { x: F64 = 0.0, y: F64 = 0.0, intensity: F64 = 0.0 }

// Lists each nanosecond of the drawing, and the time at which each command is finished.
fn plain_path(drawing: Drawing) -> (List<Tick>, List<Int>) {
  var ticks = List<Tick>(), ends = List<Int>(), x = 0.0, y = 0.0
  var lit = Pace.usual, dark = Pace.usual
  for i, command in commands_for(drawing) {
    if drawing[i].change is some(change) { (lit, dark) = change }

    // A faster beam is stronger, so that a line at full speed gives the same light.
    power = F64(command.intensity) * F64(Pace.usual.draw) / F64(lit.draw)
    while ticks.size < command.due { ticks.push(Tick {}) }

    (across, up) = (F64(command.x) - x, F64(command.y) - y)
    time_per_unit = F64(if action_of(command) == :line { lit.draw } else { dark.move })
    var time = if action_of(command) == :dot { 0 } else { command.duration }
    exact_time = max(F64(time), (across * across + up * up).sqrt() * time_per_unit)
    while F64(time) < exact_time { time += 1 }

    for tick in 0..time {
      way = (F64(tick) + 0.5) / F64(time)
      strength = if action_of(command) == :line { power } else { 0.0 }
      intensity = strength * exact_time / F64(time)
      ticks.push(Tick { x: x + way * across, y: y + way * up, intensity })
    }

    (x, y) = (F64(command.x), F64(command.y))
    if action_of(command) == :dot {
      ticks.grow_by(command.duration, Tick { x, y, intensity: power })
    }

    ends.push(ticks.size)
  }

  (ticks, ends)
}

// The average light of one glow at one place, found by charging and draining it tick by tick.
fn plain_light(
  ticks: [Tick],
  x: F64,
  y: F64,
  radius: F64,
  decay: Int,
  start: Int,
  end: Int,
) -> F64 {
  // The spot halves at `radius` from its center. With a radius of 1, a pass at 10 ns a unit has to
  // leave a charge of 1000, for a light of 1 over the refresh period.
  peak = 100.0 / (tau / F64(4).ln()).sqrt()
  half_tick = (-0.5 / F64(decay)).exp()

  var charge = 0.0, shown = 0.0
  for time in 0..end {
    tick = ticks.get(time) else Tick {}
    distance_squared = (tick.x - x).powi(2) + (tick.y - y).powi(2)
    added = peak * tick.intensity / 255.0 * (-distance_squared / (radius * radius)).exp2()
    left = (charge * half_tick + added) * half_tick
    if time >= start { shown += charge + added - left }
    charge = left
  }

  shown / F64(end - start)
}

test "reports agree with a simulation of each nanosecond" (drawing: Drawing, frames: Frames) {
  commands = commands_for(drawing)
  (_, ends) = plain_path(drawing)
  var display = Display.new(Settings { ..small, refresh_period: 200 }), now = 0
  submit_drawing(edit display, drawing)

  for length in frames {
    until = now + length
    report = display.advance(until)
    expect report.finished == ends.count(end => (now == 0 or now < end) and end <= until)
    expect report.pending == ends.count(end => end > until)

    var lag = 0, was_late = false
    for i, command in commands {
      if ends[i] - command.due > 200 and 0 <= now - ends[i] < 400 { was_late = true }
      if ends[i] > now { lag = max(lag, min(ends[i], until) - command.due) }
    }

    expect report.lag == lag and report.is_behind == (lag > 200 or was_late)
    now = until
  }
}

// The library lights a line in hops of under a pixel, and cuts off the rim of the spot. So a pixel
// may differ from the model's by 2% of what a spot half as wide again would give it. That's 3% in
// the middle of a line, and allows for the fringe of a bright line that passes near a dim one.
test "images agree with a simulation of each nanosecond" (drawing: Drawing) {
  set_time_limit(120s)
  (ticks, _) = plain_path(drawing)
  var display = Display.new(small), now = 0
  submit_drawing(edit display, drawing)

  lit = ticks.filter(tick => tick.intensity > 0.0)
  for until in [ticks.size + 20, ticks.size + 120] {
    photo = photograph(edit display, until)
    for sample in 0..lit.size by 61 {
      beam = lit[sample]
      x = (beam.x + F64(sample % 3)).to_int_clamped(0, width - 1)
      y = beam.y.to_int_clamped(0, height - 1)
      for (light, decay) in [(photo.at(x, y).red, 50), (photo.at(x, y).green, 2000)] {
        expected = plain_light(ticks, F64(x), F64(y), 1.0, decay, now, until)
        nearby = plain_light(ticks, F64(x), F64(y), 1.5, decay, now, until)
        expect F64(light).is_near(expected, 0.02 * nearby + faintest)
      }
    }

    now = until
  }
}

test "several short frames average out to one long one" (drawing: Drawing, frames: Frames) {
  var whole = Display.new(small)
  submit_drawing(edit whole, drawing)
  var split = copy whole, now = 0, sums = List.filled(width * height, (F32(0), F32(0)))

  for length in frames {
    now += length
    for i, light in photograph(edit split, now).pixels {
      sums[i] = (sums[i].0 + light.red * F32(length), sums[i].1 + light.green * F32(length))
    }
  }

  for i, light in photograph(edit whole, now).pixels {
    expect light.red.is_near(sums[i].0 / F32(now), 1e-5 * light.red + F32(faintest))
    expect light.green.is_near(sums[i].1 / F32(now), 1e-5 * light.green + F32(faintest))
  }
}

// Its blue has both glows.
const dim = Settings {
  ..small,
  fast: Glow { ..small.fast, blue: 0.4 },
  slow: Glow { ..small.slow, blue: 0.7 },
}

fn colors(light: Light) -> [F64; 3] { [F64(light.red), F64(light.green), F64(light.blue)] }

// The most light that any of the frames has, in any color.
fn peak_light(drawing: Drawing, frames: Frames) -> F64 {
  var display = Display.new(dim), now = 0, peak = 0.0
  submit_drawing(edit display, drawing)
  for length in frames {
    now += length
    for light in photograph(edit display, now).pixels {
      for color in colors(light) { peak = max(peak, color) }
    }
  }

  peak
}

// Each frame's level may be rounded by a step either way, which gives the least and the most light.
test "while no light passes 0.5, any frames show a window the light of one long exposure" (
  drawing: Drawing,
  frames: Frames,
) {
  set_time_limit(120s)
  brightness = each(0.05, 0.4999) / max(peak_light(drawing, frames), 1e-3)
  settings = Settings { ..dim, brightness }
  var whole = Display.new(settings)
  submit_drawing(edit whole, drawing)
  var split = copy whole, now = 0
  var least = List.filled(width * height, [0.0; 3]), most = List.filled(width * height, [0.0; 3])

  for length in frames {
    now += length
    _ = split.advance(now)
    for i, pixel in window(split, settings) {
      [_, red, green, blue] = pixel.be_bytes()
      for k, level in [red, green, blue] {
        least[i][k] += shown_light(Int(level) - 1) * F64(length)
        most[i][k] += shown_light(Int(level) + 1) * F64(length)
      }
    }
  }

  for i, light in photograph(edit whole, now).pixels {
    for k, color in colors(light) { expect least[i][k] <= color * F64(now) <= most[i][k] }
  }
}

test "after a change, a picture takes the time and adds the light that it would on a new display" (
  earlier: Drawing,
  picture: Drawing,
  now: FrameLength,
  seed: u64,
) {
  var rng = random.new(seed)
  draw_speed = any_size(edit rng, 1, Int.max_value())
  move_speed = any_size(edit rng, 1, Int.max_value())

  // The earlier drawing may still be going on. It leaves the beam where a new one starts.
  var changed = Display.new(small)
  submit_drawing(edit changed, earlier)
  changed.submit([move(0, 0, due: changed.free_at())])
  _ = changed.advance(now)
  var unchanged = copy changed, made = Display.new(Settings { ..small, draw_speed, move_speed })
  changed.set_speeds(draw_speed, move_speed)

  start = unchanged.free_at()
  commands = commands_for(picture).map(command => Command { ..command, due: start + command.due })
  changed.submit(commands)
  made.submit(commands)
  _ = made.advance(now)
  expect changed.free_at() == max(start, made.free_at())

  end = changed.free_at()
  for until in [start + 1 + rng.below(end - start + 1), end + 100] {
    (before, added) = (photograph(edit unchanged, until), photograph(edit made, until))
    for i, light in photograph(edit changed, until).pixels {
      red = before.pixels[i].red + added.pixels[i].red
      green = before.pixels[i].green + added.pixels[i].green
      expect light.red.is_near(red, 1e-6 * light.red + F32(faintest))
      expect light.green.is_near(green, 1e-6 * light.green + F32(faintest))
    }
  }
}

// The fast and the slow light of each pixel over one second, in which three lines are drawn.
fn light_of_a_second(frames: Int, slow_decay: Int) -> List<(F64, F64)> {
  settings = Settings {
    image_width: 4,
    image_height: 4,
    fast: Glow { ..small.fast, decay: 4_000_000 },
    slow: Glow { ..small.slow, decay: slow_decay },
  }

  var display = Display.new(settings), sums = List.filled(16, (0.0, 0.0)), now = 0
  display.submit([
    line(1000, 900),
    line(100, 800, duration: second / 3),
    line(900, 50, due: second / 2),
  ])

  for frame in 1..=frames {
    until = frame * second / frames
    _ = display.advance(until)
    for i, light in whole_image(display, settings) {
      sums[i].0 += F64(light.red) * F64(until - now)
      sums[i].1 += F64(light.green) * F64(until - now)
    }

    now = until
  }

  sums
}

test "from 24 to 1,000 frames a second, each pixel gives the same light" {
  slow_decay = each(200_000_000, 60_000_000_000)
  whole = light_of_a_second(1, slow_decay)
  for i, (fast, slow) in light_of_a_second(each(24, 60, 144, 1000), slow_decay) {
    expect fast.is_near(whole[i].0, 1e-6 * fast) and slow.is_near(whole[i].1, 1e-6 * slow)
  }
}
