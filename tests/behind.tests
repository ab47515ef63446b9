// When a player is told that drawing is behind, and when that it has caught up.

import ../phosphor { Display }
import ../src/settings { Settings }
import ../src/stroke { Command }

const second = 1_000_000_000
const default_period = 16_666_667

// These tests don't look at the image, so it's a small one.
fn new_display(refresh_period: Int = default_period) -> Display {
  Display.new(Settings { image_width: 1, image_height: 1, refresh_period })
}

// The beam is already there, so it takes just its duration.
fn dot(due: Int, duration: Int) -> Command { Command { due, action: :dot, x: 0, y: 0, duration } }

// Runs some frames, and returns whether each was behind, and its lag.
fn reports(edit display: Display, frame_ends: [Int]) -> List<(Bool, Int)> {
  frame_ends.map(until => {
    report = display.advance(until)
    (report.is_behind, report.lag)
  })
}

test "drawing is behind until two refresh periods after a late command ended" {
  var display = new_display()
  display.submit([dot(0, 20_000_000)])
  expect reports(edit display, [16_666_667, 20_000_000, 53_333_333, 53_333_334, 53_333_335])
    == [(false, 16_666_667), (true, 20_000_000), (true, 0), (true, 0), (false, 0)]
}

test "a command that takes exactly one refresh puts no frame behind" {
  var display = new_display()
  display.submit([dot(0, 16_666_667)])
  expect reports(edit display, [16_666_667, 20_000_000, 53_333_333, 53_333_334, 53_333_335])
    == [(false, 16_666_667), (false, 0), (false, 0), (false, 0), (false, 0)]
}

test "a command that's submitted late counts, even if it takes no time" {
  var display = new_display()
  expect reports(edit display, [100_000_000]) == [(false, 0)]
  display.submit([Command { due: 0, action: :move, x: 0, y: 0 }])
  expect reports(edit display, [110_000_000, 133_333_334, 140_000_000])
    == [(true, 100_000_000), (true, 0), (false, 0)]
}

test "ten seconds of 20 ms pictures fall behind once, and stay behind" {
  // Each picture is due as soon as the beam is free, or at the next refresh after that.
  (rate, step) = (each(60, 144, 1000), each(1, default_period))
  var display = new_display(), due = 0, was_behind = false, changes = 0
  for frame in 1..=10 * rate {
    until = frame * second / rate
    while due < until {
      display.submit(List.filled_by(20, i => Command {
        due,
        action: :line,
        x: if i % 2 == 0 { 1000 } else { 0 },
        y: 0,
      }))

      due = display.free_at().round_up(step)
    }

    is_behind = display.advance(until).is_behind
    if is_behind != was_behind { changes += 1 }
    was_behind = is_behind
  }

  expect changes == 1
}
