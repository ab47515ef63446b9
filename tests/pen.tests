// What a light pen reports, in cases that were worked out by hand.

import ../phosphor { Display }
import ../src/command { Command }
import ../src/pen { Hit }
import ../src/settings { Settings }
import ./helpers/commands { dot, line, millisecond, move, stroke_hit, sweeps, the_stroke }
import ./helpers/displays { hits_of_frame, last_hits, no_hit, tiny }

fn hit(number: Int, time: Int, x: i32, y: i32) -> Hit { Hit { number, time, x, y } }

fn with_pen(x: i32, y: i32, commands: [Command], settings: Settings = tiny) -> Display {
  var display = Display.new(settings)
  display.hold_pen(x, y, 10)
  display.submit(commands)
  display
}

fn one_frame(x: i32, y: i32, commands: [Command], settings: Settings = tiny) -> List<Hit> {
  var display = with_pen(x, y, commands, settings)
  hits_of_frame(edit display, millisecond)
}

test "a hit is in the frame that has its time, and in no other" {
  var display = with_pen(500, 100, the_stroke)
  expect display.hit_count() == 0
  expect display.next_hit(each(Int.min_value(), -1, 0, 1)) == stroke_hit
  expect display.next_hit(each(2, Int.max_value())) is none
  expect hits_of_frame(edit display, 425_356) == []
  expect display.next_hit(0) == stroke_hit
  expect hits_of_frame(edit display, 425_357) == [stroke_hit]
  display.lift_pen()
  expect last_hits(display) == [stroke_hit]
  display.hold_pen(500, 100, 10)
  expect display.next_hit(0) is none
  expect hits_of_frame(edit display, millisecond) == []
}

test "the rim and a line's start count, and its end doesn't" {
  expect one_frame(500, 105, the_stroke) == [hit(1, 426_695, 491, 100)]
  expect one_frame(500, 110, the_stroke) == [hit(1, 435_356, 500, 100)]
  expect one_frame(100, 100, the_stroke) == [hit(1, 35_356, 100, 100)]
  expect one_frame(500, 111, the_stroke) == []
  expect one_frame(910, 100, the_stroke) == []
}

test "a lifted pen sees nothing, and a held one doesn't see afterglow" {
  var display = Display.new(tiny)
  display.submit(the_stroke)
  expect hits_of_frame(edit display, millisecond) == []
  display.hold_pen(500, 100, 10)
  expect hits_of_frame(edit display, 2 * millisecond) == []

  display.lift_pen()
  display.submit(the_stroke)
  expect display.next_hit(0) is none
  expect hits_of_frame(edit display, 4 * millisecond) == []
}

test "only a lit beam is seen" {
  for dark in [line(900, 100, intensity: 0), move(900, 100), dot(900, 100)] {
    expect one_frame(500, 100, [move(100, 100), dark]) == []
  }

  faint = line(900, 100, intensity: 1)
  expect one_frame(500, 100, [move(100, 100), faint]) == [stroke_hit]
  expect one_frame(500, 100, [dot(500, 100)]) == [hit(0, 127_476, 500, 100)]
  expect one_frame(500, 100, [dot(500, 100, duration: 0)]) == []
  expect one_frame(0, 0, [line(0, 0), line(0, 0, duration: 1)]) == [hit(1, 0, 0, 0)]
}

test "a pen that's moved onto a slow line sees it at once, and only once" {
  var display = Display.new(tiny)
  display.submit([move(0, 0), line(1000, 0, duration: 100 * millisecond)])
  expect hits_of_frame(edit display, 10 * millisecond) == []
  display.hold_pen(50, 0, 10)
  expect hits_of_frame(edit display, 20 * millisecond) == []
  display.hold_pen(205, 0, 10)
  expect display.next_hit(0) == hit(1, 20 * millisecond, 200, 0)
  expect hits_of_frame(edit display, 30 * millisecond) == [hit(1, 20 * millisecond, 200, 0)]
  display.hold_pen(400, 0, 10)
  expect display.next_hit(0) is none
  expect hits_of_frame(edit display, 100 * millisecond) == []
}

test "hits are numbered over the display's life, and refusals change nothing" {
  var display = with_pen(500, 0, sweeps(40))
  hits = List.filled_by(
    40,
    k => hit(k, k * millisecond + 490_000, if k % 2 == 0 { 490 } else { 510 }, 0),
  )
  expect hits_of_frame(edit display, 16 * millisecond) == hits[..16]
  expect hits_of_frame(edit display, 32 * millisecond) == hits[16..32]
  expect hits_of_frame(edit display, 48 * millisecond) == hits[32..]

  var buffer = List.filled(9, no_hit)
  expect display.read_hits(edit buffer[..7]) fails :too_small
  expect buffer == List.filled(9, no_hit)

  expect display.submit([dot(500, 0), dot(500, 0, duration: -1)]) fails _
  expect display.hold_pen(0, 0, each(0, -1, Int.min_value())) fails :radius
  expect display.advance(48 * millisecond) fails :not_later
  display.read_hits(edit buffer)
  expect buffer == hits[32..] + [no_hit]

  display.submit([dot(500, 0)])
  expect hits_of_frame(edit display, 64 * millisecond) == [hit(40, 48_125_000, 500, 0)]
}

test "asking ahead passes over commands that are earlier, finished or not seen" {
  var display = with_pen(0, 0, [dot(0, 0), dot(1, 0), dot(99, 0), move(0, 0), dot(2, 0)])
  (near, last) = (hit(1, 1250, 1, 0), hit(4, 53_000, 2, 0))
  expect display.next_hit(1) == near and display.next_hit(2) == last

  expect hits_of_frame(edit display, 1100) == [hit(0, 0, 0, 0)]
  expect display.next_hit(each(Int.min_value(), 0, 1)) == near
  expect display.next_hit(4) == last and display.next_hit(5) is none
  expect hits_of_frame(edit display, millisecond) == [near, last]
  expect display.next_hit(0) is none
}

test "the pen sees only what's on the screen" {
  expect one_frame(0, 0, [move(-100, 0), line(100, 0)]) == [hit(1, 125_000, 0, 0)]
  expect one_frame(0, 0, [dot(-1, 0)]) == []
  expect one_frame(1030, 0, [dot(1024, 0), dot(1023, 0)]) == [hit(1, 257_250, 1023, 0)]
}

test "no line is too fast, or too late" {
  fastest = Settings { ..tiny, draw_speed: Int.max_value() }
  expect one_frame(500, 100, the_stroke, fastest) == [hit(1, 35_356, 490, 100)]

  late = 1_000_000_000_000_000_000
  var display = with_pen(500, 100, [])
  expect hits_of_frame(edit display, late) == []
  display.submit(the_stroke)
  expect hits_of_frame(edit display, late + millisecond) == [hit(1, late + 425_356, 490, 100)]
}

test "the longest line is seen if it touches the rim" {
  longest = [move(i32.min_value(), 0), line(i32.max_value(), 0)]
  var touched = with_pen(500, 10, longest), missed = with_pen(500, 11, longest)
  expect hits_of_frame(edit touched, 10_000_000_000_000) == [hit(1, 2_684_355_060_000, 500, 0)]
  expect hits_of_frame(edit missed, 10_000_000_000_000) == []
}

test "the image's size, the spot's width and the brightness make no difference" {
  settings =
    each(Settings {}, Settings { ..tiny, spot_width: 500.0 }, Settings { ..tiny, brightness: 0.0 })
  expect one_frame(500, 100, the_stroke, settings) == [stroke_hit]
  expect one_frame(500, 111, the_stroke, settings) == []
}
