// A glow is added to by every stroke and faded by every frame, and rounding mustn't build up.

import random
import ../phosphor { Display }
import ../src/command { Command }
import ../src/settings { Glow, Settings }
import ./helpers/commands { dot, second }
import ./helpers/displays { small, whole_image }
import ./helpers/generated { any_size }

// It's bright enough to show even the longest glow.
const one_pixel = Settings { ..small, image_width: 1, image_height: 1, brightness: 1e17 }

fn display_with_decay(decay: Int) -> Display {
  Display.new(Settings {
    ..one_pixel,
    fast: Glow { ..small.fast, decay },
    slow: Glow { ..small.slow, decay },
  })
}

fn dots(count: Size, duration: Int) -> List<Command> {
  List.filled(count, dot(0, 0, duration: duration))
}

// Runs even frames from `start` to `end`, and returns the average light of both glows together.
fn average_light(edit display: Display, start: Int, end: Int, frames: Int = 1) -> F64 {
  var sum = 0.0, now = start
  for frame in 1..=frames {
    until = start + Int(i128(end - start) * frame / frames)
    _ = display.advance(until)
    light = whole_image(display, one_pixel)[0]
    sum += (F64(light.red) + F64(light.green)) * F64(until - now)
    now = until
  }

  sum / F64(end - start)
}

test "a glow of a minute fades to 1/e in a minute, at any frame rate" {
  rate = each(24, 144, 1000)
  var display = display_with_decay(60 * second)
  display.submit(dots(1, 5000))
  _ = display.advance(second)

  first = average_light(edit display, second, 2 * second, rate)
  _ = average_light(edit display, 2 * second, 61 * second, 59 * rate)
  last = average_light(edit display, 61 * second, 62 * second, rate)
  expect (last / first).is_near(0.3678794, 1e-6)
}

test "short dots add their light to a glow that has built up for a minute" {
  var steady = display_with_decay(60 * second)
  steady.submit(dots(1, 60 * second))
  _ = steady.advance(60 * second)

  var plotted = copy steady
  steady.submit(dots(1, second / 10))
  plotted.submit(dots(100_000, 1000))
  _ = steady.advance(61 * second)
  _ = plotted.advance(61 * second)

  expected = average_light(edit steady, 61 * second, 62 * second)
  expect (average_light(edit plotted, 61 * second, 62 * second) / expected).is_near(1.0, 1e-6)
}

// The charge rises evenly while the dot shines, and then stays.
test "a glow that never fades shows half of its light while it's being drawn" {
  var display = display_with_decay(Int.max_value())
  display.submit(dots(1, 500))
  during = average_light(edit display, 0, 500)
  expect (during / average_light(edit display, 500, 1000)).is_near(0.5, 1e-6)
}

test "any glow gives the same light, however finely it's cut into commands and frames" (seed: u64) {
  var rng = random.new(seed)
  (count, duration) = (any_size(edit rng, 1, 20_000), any_size(edit rng, 1, second))
  end = count * duration * any_size(edit rng, 1, 100)
  frames = any_size(edit rng, 1, min(end, 20_000))

  var whole = display_with_decay(any_size(edit rng, 1, Int.max_value()))
  var cut = copy whole
  whole.submit(dots(1, count * duration))
  cut.submit(dots(count, duration))

  // The second period shows the charge that the first left. A glow below 1e-12 may be dropped.
  for start in [0, end] {
    expected = average_light(edit whole, start, start + end)
    light = average_light(edit cut, start, start + end, frames)
    expect light.is_near(expected, 1e-6 * expected + 2e-12)
  }
}
