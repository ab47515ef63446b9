// The frame rate doesn't change how much light the linear image has.

import ../phosphor { Display }
import ../src/settings { Glow, Settings }
import ./helpers/commands { line, second }
import ./helpers/displays { faintest, height, photograph, small, whole_image, width }
import ./helpers/drawings { Drawing, Frames, submit_drawing }

test "several short frames average out to one long one" (drawing: Drawing, frames: Frames) {
  var whole = Display.new(small)
  submit_drawing(edit whole, drawing)
  var split = copy whole, now = 0, sums = List.filled(width * height, (F32(0), F32(0)))

  for length in frames {
    now += length
    for i, light in photograph(edit split, now).pixels {
      sums[i] = (sums[i].0 + light.red * F32(length), sums[i].1 + light.green * F32(length))
    }
  }

  for i, light in photograph(edit whole, now).pixels {
    expect light.red.is_near(sums[i].0 / F32(now), 1e-5 * light.red + F32(faintest))
    expect light.green.is_near(sums[i].1 / F32(now), 1e-5 * light.green + F32(faintest))
  }
}

// The fast and the slow light of each pixel over one second, in which three lines are drawn.
fn light_of_a_second(frames: Int, slow_decay: Int) -> List<(F64, F64)> {
  settings = Settings {
    image_width: 4,
    image_height: 4,
    fast: Glow { ..small.fast, decay: 4_000_000 },
    slow: Glow { ..small.slow, decay: slow_decay },
  }

  var display = Display.new(settings), sums = List.filled(16, (0.0, 0.0)), now = 0
  display.submit([
    line(1000, 900),
    line(100, 800, duration: second / 3),
    line(900, 50, due: second / 2),
  ])

  for frame in 1..=frames {
    until = frame * second / frames
    _ = display.advance(until)
    for i, light in whole_image(display, settings) {
      sums[i].0 += F64(light.red) * F64(until - now)
      sums[i].1 += F64(light.green) * F64(until - now)
    }

    now = until
  }

  sums
}

test "from 24 to 1,000 frames a second, each pixel gives the same light" {
  slow_decay = each(200_000_000, 60_000_000_000)
  whole = light_of_a_second(1, slow_decay)
  for i, (fast, slow) in light_of_a_second(each(24, 60, 144, 1000), slow_decay) {
    expect fast.is_near(whole[i].0, 1e-6 * fast) and slow.is_near(whole[i].1, 1e-6 * slow)
  }
}
