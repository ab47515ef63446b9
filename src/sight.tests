import ../tests/helpers/commands { line }

fn view_at(x: i32, y: i32, radius: Radius = 10) -> View {
  View { center: Point { x, y }, radius, corner: Point { x: 1023, y: 767 } }
}

fn glide(from: (i32, i32), to: (i32, i32), duration: Int) -> Glide {
  Glide {
    command: line(to.0, to.1).checked(),
    draw_speed: 1,
    from: Point { x: from.0, y: from.1 },
    to: Point { x: to.0, y: to.1 },
    start: 0,
    end: duration,
  }
}

// The time and the place of the first sighting.
fn View.seen(self, glide: Glide, now: Nanoseconds = 0) -> (Int, Int, Int)? {
  @first_sighting(glide, now).map(seen => (Int(seen.time), Int(seen.place.x), Int(seen.place.y)))
}

test "a line is seen where it crosses or touches the rim, in any direction" {
  expect view_at(500, 105).seen(glide((100, 100), (900, 100), 8000)) == (3913, 491, 100)
  expect view_at(500, 105).seen(glide((900, 100), (100, 100), 8000)) == (3913, 509, 100)
  expect view_at(110, 300).seen(glide((100, 700), (100, 100), 6000)) == (4000, 100, 300)
  expect view_at(111, 300).seen(glide((100, 700), (100, 100), 6000)) is none
  expect view_at(300, 400).seen(glide((0, 0), (450, 600), 7500)) == (4900, 294, 392)
}

test "a line's start counts, and its end doesn't" {
  line = glide((100, 100), (900, 100), 8000)
  expect view_at(90, 100).seen(line) == (0, 100, 100)
  expect view_at(89, 100).seen(line) is none
  expect view_at(909, 100).seen(line) == (7990, 899, 100)
  expect view_at(910, 100).seen(line) is none
  expect view_at(900, 110).seen(line) is none
  expect view_at(0, 100).seen(glide((-50, 100), (0, 100), 500)) is none
}

test "the place is that of the exact moment, however fast the line is" {
  expect view_at(500, 100).seen(glide((100, 100), (900, 100), 1)) == (0, 490, 100)
}

test "a beam that's already in view is seen at once, until it has left" {
  line = glide((100, 100), (900, 100), 8000)
  expect view_at(500, 100).seen(line, now: 3900) == (3900, 490, 100)
  expect view_at(500, 100).seen(line, now: 4017) == (4017, 502, 100)
  expect view_at(500, 100).seen(line, now: 4100) == (4100, 510, 100)
  expect view_at(500, 100).seen(line, now: 4101) is none

  dot = glide((506, 108), (506, 108), 50)
  expect view_at(500, 100).seen(dot, now: 49) == (49, 506, 108)
  expect view_at(500, 100).seen(dot, now: 50) is none
}

test "only what's on the screen is seen" {
  expect view_at(0, 50).seen(glide((-100, 50), (100, 50), 200)) == (100, 0, 50)
  expect view_at(50, 0).seen(glide((50, -100), (50, 100), 200)) == (100, 50, 0)
  expect view_at(1023, 50).seen(glide((1100, 50), (900, 50), 200)) == (77, 1023, 50)
  expect view_at(50, 767).seen(glide((50, 800), (50, 600), 200)) == (33, 50, 767)
  expect view_at(0, 50).seen(glide((100, 50), (-100, 50), 200), now: 101) is none

  // These touch the screen's corner, and just miss it.
  expect view_at(0, 0).seen(glide((-5, 5), (5, -5), 7)) == (3, 0, 0)
  expect view_at(0, 0).seen(glide((-5, 5), (5, -6), 7)) is none

  // This is in the circle and then on the screen, but never both.
  expect view_at(-11, 50).seen(glide((-100, 50), (100, 50), 200)) is none
}

test "the longest and slowest line is seen to the nanosecond" {
  (low, high) = (i32.min_value(), i32.max_value())
  per_unit = 1 << 31
  level = glide((low, 0), (high, 0), (Int(high) - low) * per_unit)
  expect view_at(500, 10).seen(level) == ((500 - Int(low)) * per_unit, 500, 0)
  expect view_at(500, 11).seen(level) is none
  expect view_at(500, high, high).seen(level) == ((500 - Int(low)) * per_unit, 500, 0)

  diagonal = glide((low, low), (high, high), level.end)
  expect view_at(high, low, Int.max_value()).seen(diagonal) == (-Int(low) * per_unit, 0, 0)
}

test "the largest lengths are compared exactly" {
  unit = i128(1 << 47) * (1 << 48) + 12_345
  (across, up, reach) = (-3 * unit, 4 * unit, 5 * unit)
  expect compare_length(across, up, reach) == 0
  expect compare_length(across, up, reach + 1) == -1
  expect compare_length(across, up, reach - 1) == 1
  expect compare_length(1, reach, reach) == 1
}
