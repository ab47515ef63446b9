// When a player is told that drawing is behind, and when that it has caught up.

import random
import ../phosphor { Display, Report }
import ../src/command { Command }
import ../src/settings { Settings }
import ./helpers/commands { command_to, dot, millisecond, move, second, sweeps }
import ./helpers/displays { black, small, tiny, whole_image }
import ./helpers/drawings { Drawing, Frames, commands_for, plain_path, submit_drawing }
import ./helpers/generated { any_size }

// The beam is already at this dot, so it takes just its duration.
fn work(due: Int, duration: Int) -> Command { dot(0, 0, due, duration) }

// Runs some frames, and returns whether each was behind, and its lag.
fn reports(edit display: Display, frame_ends: [Int]) -> List<(Bool, Int)> {
  frame_ends.map(until => {
    report = display.advance(until)
    (report.is_behind, report.lag)
  })
}

test "a picture that takes exactly one refresh isn't behind" {
  var display = Display.new(Settings { ..tiny, refresh_period: 10 * millisecond })
  display.submit(sweeps(10, 0))
  expect display.advance(16 * millisecond)
    == Report { finished: 10, pending: 0, lag: 10 * millisecond, is_behind: false }
}

test "a longer picture is behind from its deadline until two refreshes after it's finished" {
  var display = Display.new(Settings { ..tiny, refresh_period: 25 * millisecond })
  display.submit(sweeps(30, 0))
  expect display.free_at() == 30 * millisecond

  deadline = 25 * millisecond
  expect display.advance(deadline)
    == Report { finished: 25, pending: 5, lag: deadline, is_behind: false }
  expect display.advance(deadline + 1)
    == Report { finished: 0, pending: 5, lag: deadline + 1, is_behind: true }
  expect display.advance(50 * millisecond)
    == Report { finished: 5, pending: 0, lag: 30 * millisecond, is_behind: true }
  expect display.advance(80 * millisecond)
    == Report { finished: 0, pending: 0, lag: 0, is_behind: true }
  expect display.advance(90 * millisecond)
    == Report { finished: 0, pending: 0, lag: 0, is_behind: false }
}

test "commands that aren't due yet are pending, and not behind" {
  var display = Display.new(tiny)
  display.submit(sweeps(100, 900 * millisecond))
  expect display.advance(800 * millisecond)
    == Report { finished: 0, pending: 100, lag: 0, is_behind: false }
}

test "a command that's submitted long after it was due is behind" {
  var display = Display.new(tiny)
  _ = display.advance(100 * millisecond)
  display.submit(sweeps(1, 0))
  expect display.advance(110 * millisecond)
    == Report { finished: 1, pending: 0, lag: 101 * millisecond, is_behind: true }
}

test "drawing is behind until two refresh periods after a late command ended" {
  var display = Display.new(tiny)
  display.submit([work(0, 20_000_000)])
  expect reports(edit display, [16_666_667, 20_000_000, 53_333_333, 53_333_334, 53_333_335])
    == [(false, 16_666_667), (true, 20_000_000), (true, 0), (true, 0), (false, 0)]
}

test "a command that takes exactly one refresh puts no frame behind" {
  var display = Display.new(tiny)
  display.submit([work(0, 16_666_667)])
  expect reports(edit display, [16_666_667, 20_000_000, 53_333_333, 53_333_334, 53_333_335])
    == [(false, 16_666_667), (false, 0), (false, 0), (false, 0), (false, 0)]
}

test "a command that's submitted late counts, even if it takes no time" {
  var display = Display.new(tiny)
  expect reports(edit display, [100_000_000]) == [(false, 0)]
  display.submit([move(0, 0)])
  expect reports(edit display, [110_000_000, 133_333_334, 140_000_000])
    == [(true, 100_000_000), (true, 0), (false, 0)]
}

test "a slow move falls behind, though it leaves no light and has no hit" {
  settings = Settings {}
  var display = Display.new(settings)
  display.hold_pen(150, 200, 10)
  display.submit([command_to(:move, 300, 400, duration: 20 * millisecond, intensity: 255)])

  for (until, report) in [
    (16_666_667, Report { finished: 0, pending: 1, lag: 16_666_667, is_behind: false }),
    (33_333_334, Report { finished: 1, pending: 0, lag: 20_000_000, is_behind: true }),
  ] {
    expect display.advance(until) == report
    expect whole_image(display, settings).all(light => light == black) and display.hit_count() == 0
  }
}

test "ten seconds of 20 ms pictures fall behind once, and stay behind" {
  // Each picture is due as soon as the beam is free, or at the next refresh after that.
  (rate, step) = (each(60, 144, 1000), each(1, tiny.refresh_period))
  var display = Display.new(tiny), due = 0, was_behind = false, changes = 0
  for frame in 1..=10 * rate {
    until = frame * second / rate
    while due < until {
      display.submit(sweeps(20, due))
      due = display.free_at().round_up(step)
    }

    is_behind = display.advance(until).is_behind
    if is_behind != was_behind { changes += 1 }
    was_behind = is_behind
  }

  expect changes == 1
}

test "an overload never catches up, whatever its pictures, frames and refresh period" (seed: u64) {
  var rng = random.new(seed)
  period = any_size(edit rng, 1, Int.max_value() / 1000)
  var display = Display.new(Settings { ..tiny, refresh_period: period }), now = 0, due = 0
  for _ in 0..200 {
    until = now + any_size(edit rng, period / 20 + 1, 2 * period)
    while due < until {
      length = period + any_size(edit rng, 1, 2 * period)
      cut = rng.below(length)
      display.submit([work(due, cut), work(due, length - cut)])
      due = display.free_at() + min(rng.below(2 * period), period)
    }

    expect display.advance(until).is_behind == (until > period)
    now = until
  }
}

type Period = Int where it >= 1
type Halves = Int where 0 <= it <= 5
type Nudge = Int where -1 <= it <= 1

// A time that's within a nanosecond of some half periods, so that ties are common.
data Span { halves: Halves, nudge: Nudge }

// It stops at the end of the clock.
fn Span.after(self, start: Int, period: Period) -> Int {
  Int(min(start + max(i128(period) * @halves / 2 + @nudge, 0), Int.max_value()))
}

// A command is due some time after the last one was, which may be long past.
type Call = submit(Span, Span) | advance(Span)

data Job { due: Int, end: Int }

test "a frame is behind just when a list of every command says so" (
  period: Period,
  calls: List<Call>,
) {
  var display = Display.new(Settings { ..tiny, refresh_period: period })
  var jobs = List<Job>()
  var now = 0
  for call in calls {
    match call {
      :submit(wait, length) => {
        last = jobs.last() else Job { due: 0, end: 0 }
        due = wait.after(last.due, period)
        start = max(due, max(last.end, now))
        end = length.after(start, period)
        display.submit([work(due, end - start)])
        jobs.push(Job { due, end })
      }
      :advance(length) => {
        until = length.after(now, period)
        if until == now { continue }

        late = jobs.filter(job => min(job.end, until) - job.due > period)
        expect display.advance(until).is_behind
          == late.any(job => job.end >= now or now - job.end < 2 * i128(period))
        now = until
      }
    }
  }
}

test "the shortest and the longest refresh periods are held for two periods too" {
  last = Int.max_value()
  period = each(1, last / 3 - 1, last / 3 + 1, last / 2, last / 2 + 1, last - 3)
  var display = Display.new(Settings { ..tiny, refresh_period: period })
  display.submit([work(0, period + 1)])

  // A frame that begins here is the last one that's behind, or else the last of the clock.
  begins = Int(min(3 * i128(period), last - 1))
  expect reports(edit display, [period, begins, begins + 1])
    == [(false, period), (true, period + 1), (true, 0)]
  if begins + 1 < last { expect not display.advance(last).is_behind }
}

test "reports agree with a simulation of each nanosecond" (drawing: Drawing, frames: Frames) {
  commands = commands_for(drawing)
  (_, ends) = plain_path(drawing)
  var display = Display.new(Settings { ..small, refresh_period: 200 }), now = 0
  submit_drawing(edit display, drawing)

  for length in frames {
    until = now + length
    report = display.advance(until)
    expect report.finished == ends.count(end => (now == 0 or now < end) and end <= until)
    expect report.pending == ends.count(end => end > until)

    var lag = 0, was_late = false
    for i, command in commands {
      if ends[i] - command.due > 200 and 0 <= now - ends[i] < 400 { was_late = true }
      if ends[i] > now { lag = max(lag, min(ends[i], until) - command.due) }
    }

    expect report.lag == lag and report.is_behind == (lag > 200 or was_late)
    now = until
  }
}
