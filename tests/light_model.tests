// The light of generated drawings, against a plain simulation of each nanosecond.

import math { tau }
import ../phosphor { Display }
import ./helpers/displays { faintest, height, photograph, small, width }
import ./helpers/drawings { Drawing, Tick, plain_path, submit_drawing }

// The average light of one glow at one place, found by charging and draining it tick by tick.
fn plain_light(
  ticks: [Tick],
  x: F64,
  y: F64,
  radius: F64,
  decay: Int,
  start: Int,
  end: Int,
) -> F64 {
  // The spot halves at `radius` from its center. With a radius of 1, a pass at 10 ns a unit has to
  // leave a charge of 1000, for a light of 1 over the refresh period.
  peak = 100.0 / (tau / F64(4).ln()).sqrt()
  half_tick = (-0.5 / F64(decay)).exp()

  var charge = 0.0, shown = 0.0
  for time in 0..end {
    tick = ticks.get(time) else Tick {}
    distance_squared = (tick.x - x).powi(2) + (tick.y - y).powi(2)
    added = peak * tick.intensity / 255.0 * (-distance_squared / (radius * radius)).exp2()
    left = (charge * half_tick + added) * half_tick
    if time >= start { shown += charge + added - left }
    charge = left
  }

  shown / F64(end - start)
}

// The library lights a line in hops of under a pixel, and cuts off the rim of the spot. So a pixel
// may differ from the model's by 2% of what a spot half as wide again would give it. That's 3% in
// the middle of a line, and allows for the fringe of a bright line that passes near a dim one.
test "images agree with a simulation of each nanosecond" (drawing: Drawing) {
  set_time_limit(120s)
  (ticks, _) = plain_path(drawing)
  var display = Display.new(small), now = 0
  submit_drawing(edit display, drawing)

  lit = ticks.filter(tick => tick.intensity > 0.0)
  for until in [ticks.size + 20, ticks.size + 120] {
    photo = photograph(edit display, until)
    for sample in 0..lit.size by 61 {
      beam = lit[sample]
      x = (beam.x + F64(sample % 3)).to_int_clamped(0, width - 1)
      y = beam.y.to_int_clamped(0, height - 1)
      for (light, decay) in [(photo.at(x, y).red, 50), (photo.at(x, y).green, 2000)] {
        expected = plain_light(ticks, F64(x), F64(y), 1.0, decay, now, until)
        nearby = plain_light(ticks, F64(x), F64(y), 1.5, decay, now, until)
        expect F64(light).is_near(expected, 0.02 * nearby + faintest)
      }
    }

    now = until
  }
}
