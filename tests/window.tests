// How much light a player's window shows over time, at the frame rates of real monitors.

import ../phosphor { Display }
import ../src/settings { Glow, Settings }
import ./helpers/commands { line, move, second }
import ./helpers/displays { shown_light, window }

const short_green = Settings {
  image_width: 64,
  image_height: 64,
  grid_width: 64,
  grid_height: 64,
  brightness: 0.12,
  fast: Glow { decay: 40_000, red: 0.0, green: 1.0, blue: 0.0 },
  slow: Glow { decay: 200_000_000, red: 0.0, green: 0.0, blue: 0.0 },
}

// The green in the middle of a line that's drawn in each refresh, averaged from second 2 to 8.
fn average_green(settings: Settings, frame_rate: Int) -> F64 {
  var display = Display.new(settings), total = 0.0
  for due in 0..8 * second by settings.refresh_period {
    display.submit([move(4, 32, due), line(60, 32, due)])
  }

  for frame in 1..=8 * frame_rate {
    _ = display.advance(frame * second / frame_rate)
    if frame > 2 * frame_rate {
      [_, _, green, _] = window(display, settings)[31 * 64 + 32].be_bytes()
      total += shown_light(green)
    }
  }

  total / F64(6 * frame_rate)
}

test "a dim line with a short glow shows its brightness on any monitor" {
  set_time_limit(120s)
  expect average_green(short_green, each(60, 144, 240)).is_near(0.12, 0.03 * 0.12)
}
