// The phosphor behind each pixel: the beam charges it, and it gives off light as it fades.

import ./axis { Axis }
import ./beam { Trace }
import ./glow { fading, fading_of_pulse }
import ./hops { Hops, Stretch, dwell_for }
import ./settings { FixedSettings, Settings }
import ./stroke { Glide }
import ./travel { Nanoseconds }

// For each glow, a pixel has the average light that it showed in the latest frame, and the charge
// that it kept for later ones. A charge is light times nanoseconds. It's an array so that one
// vector instruction can add to all four. An F32 would be too coarse, since a charge may be the sum
// of millions of pulses, and may lose only a millionth of itself in a frame.
type Cell = [F64; 4]
const fast_light = 0
const slow_light = 1
const fast_charge = 2
const slow_charge = 3

// A smaller charge is dropped. It couldn't be seen even if it all came out in one nanosecond, and
// would otherwise fade into the subnormal floats, which many processors are slow at.
const least_charge = 1e-12

pub data Frame { start: Nanoseconds, end: Nanoseconds } where start < end

// A color in linear light, which has no upper limit.
pub data Light { red: F32, green: F32, blue: F32 }

pub type Screen {
  pub readonly across: Axis,
  pub readonly up: Axis,
  pub readonly settings: FixedSettings,
  // How long a slow beam should stay on each hop, in nanoseconds.
  dwell: F64,
  // Row by row, from the top.
  cells: List<Cell>,
} where cells.size == across.pixels * up.pixels
  claim every method { @has_settings_of(old self) }

pub spec fn Screen.has_settings_of(self, other: Screen) -> Bool {
  identical(@across, other.across)
    and identical(@up, other.up)
    and identical(@settings, other.settings)
    and identical(@dwell, other.dwell)
}

pub fn Screen.new(wanted: Settings) -> Screen {
  require wanted.fault() is none

  settings = wanted.fixed()
  across = Axis.new(settings.grid_width, settings.image_width, settings.spot_deviation())
  up = Axis.new(settings.grid_height, settings.image_height, settings.spot_deviation())
  cells = List.filled(across.pixels * up.pixels, [0.0; 4])
  dwell = dwell_for(settings.refresh_period)
  Screen { across, up, settings, dwell, cells }
}

// Begins a frame with the light that earlier frames left behind.
pub simd fn Screen.fade(edit self, frame: Frame) {
  time = F64(frame.end - frame.start)
  (fast, slow) = (fading(@settings.fast.decay, time), fading(@settings.slow.decay, time))
  shares = [fast.shown / time, slow.shown / time, fast.kept, slow.kept]

  for edit cell in @cells {
    charges = [cell[fast_charge], cell[slow_charge], cell[fast_charge], cell[slow_charge]]
    for k in 0..4 {
      cell[k] = if charges[k] < least_charge { 0.0 } else { charges[k] * shares[k] }
    }
  }
}

// Adds what the beam did to the frame that `fade` began.
pub fn Screen.expose(edit self, trace: Trace, frame: Frame) {
  claim if is_switched_off(trace) { identical(self, old self) }

  // Whatever part of the trace is lit gets drawn once, and that's the only change.
  claim Screen.draw.calls.size
    == if is_switched_off(trace) or trace.start == trace.end { 0 } else { 1 }
  claim before Screen.draw(screen, drawn, start, end, span) {
    identical(screen, old self)
      and drawn.is_lit_part_of(trace.stroke)
      and start == max(trace.start, drawn.start)
      and end == trace.end
      and span == frame
  }

  claim if Screen.draw never called { identical(self, old self) }
  claim every Screen.draw(screen) returned _ { identical(self, screen) }

  glide = trace.stroke.glide() else return
  (start, end) = (max(trace.start, glide.start), min(trace.end, glide.end))
  if start < end { @draw(glide, start, end, frame) }
}

pub spec fn is_switched_off(trace: Trace) -> Bool {
  command = trace.stroke.command
  command.action == :move
    or command.intensity == 0
    or (command.action == :dot and trace.end <= trace.stroke.arrival)
}

// Draws the part of a glide from `start` to `end`, by stamping a pulse of light at each hop.
simd fn Screen.draw(edit self, glide: Glide, start: Nanoseconds, end: Nanoseconds, frame: Frame) {
  hops = Hops.new(glide, @across, @up, @dwell)
  lit = Stretch { start: glide.time_until(start), end: glide.time_until(end) }
  frame_end = glide.time_until(frame.end)
  (first, after_last) = hops.visible_during(lit, @across, @up) else return

  power = @power_for(glide)
  for hop in first..after_last {
    stay = hops.time_on(hop, lit)
    duration = stay.end - stay.start
    if duration <= 0.0 { continue }  // Rounding brought in a hop from a neighboring frame.

    pulse = @pulse(power, duration, frame_end - stay.end, frame)
    (x, y) = hops.place_of(hop)
    @stamp(x, y, pulse)
  }
}

// The charge that the beam delivers in each nanosecond of a glide.
fn Screen.power_for(self, glide: Glide) -> F64 {
  // A line's time was rounded up to a nanosecond, so it's dimmed to give its exact time's light.
  dimming = glide.exact_time() / glide.time_until(glide.end)
  @settings.power_at(glide.draw_speed) * F64(glide.command.intensity) / 255.0 * dimming
}

// What the beam adds by shining for `duration`, until `time_left` before the end of the frame.
fn Screen.pulse(self, power: F64, duration: F64, time_left: F64, frame: Frame) -> Cell {
  charge = power * duration
  light = charge / F64(frame.end - frame.start)
  fast = fading_of_pulse(@settings.fast.decay, duration, time_left)
  slow = fading_of_pulse(@settings.slow.decay, duration, time_left)
  [light * fast.shown, light * slow.shown, charge * fast.kept, charge * slow.kept]
}

// Shares a pulse among the pixels under the spot.
simd fn Screen.stamp(edit self, x: F64, y: F64, pulse: Cell) {
  (columns, rows) = (@across.footprint(x), @up.footprint(y))
  for j, row_weight in rows.weights {
    at = (@up.pixels - 1 - rows.first - j) * @across.pixels + columns.first
    edit row = @cells[at..at + columns.weights.size]
    var share = pulse
    for k in 0..4 { share[k] *= row_weight }
    for i, weight in columns.weights {
      for k in 0..4 { row[i][k] += share[k] * weight }
    }
  }
}

// The average light of a pixel in the latest frame. Pixels are counted row by row, from the top.
pub inline fn Screen.light(self, pixel: Int) -> Light {
  claim identical(result.red, @mix(pixel, @settings.fast.red, @settings.slow.red))
  claim identical(result.green, @mix(pixel, @settings.fast.green, @settings.slow.green))
  claim identical(result.blue, @mix(pixel, @settings.fast.blue, @settings.slow.blue))

  (fast, slow) = (F32(@cells[pixel][fast_light]), F32(@cells[pixel][slow_light]))
  Light {
    red: fast * @settings.fast.red + slow * @settings.slow.red,
    green: fast * @settings.fast.green + slow * @settings.slow.green,
    blue: fast * @settings.fast.blue + slow * @settings.slow.blue,
  }
}

// One color of a pixel, given how much of that color each glow has.
spec fn Screen.mix(self, pixel: Int, in_fast: F32, in_slow: F32) -> F32 {
  require 0 <= pixel < @cells.size

  F32(@cells[pixel][fast_light]) * in_fast + F32(@cells[pixel][slow_light]) * in_slow
}
