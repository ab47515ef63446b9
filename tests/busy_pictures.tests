// A picture that's too complex for one refresh flickers, and loses none of its lines.

import ../phosphor { Display }
import ../src/command { Command }
import ../src/settings { Settings }
import ./helpers/commands { level_line, line, move }
import ./helpers/displays { light_across_line, photograph, small, whole_image }

// Asks for a picture at each of twelve refreshes, and marks the frames in which its first line
// flashes. Each of its lines takes 288 ns, with the move back.
fn flashes(lines: Int) -> Text {
  var display = Display.new(small), marks = ""
  for refresh in 0..12 {
    for i in 0..lines {
      display.submit(level_line(if i == 0 { 5 } else { 12 }, due: refresh * 1000))
    }

    marks.push(
      if photograph(edit display, (refresh + 1) * 1000).at(16, 5).red > 0.5 { '#' } else { '.' }
    )
  }

  marks
}

test "a simple picture is steady, and one that's too complex flickers" {
  expect flashes(3) == "############"
  expect flashes(7) == "#.#.#.#.#.#."
  expect flashes(14) == "#...#...#..."
}

test "each line of a picture that takes many refreshes gives all of its light" {
  var display = Display.new(small), totals = [F32(0); 4]
  for i in 0..40 { display.submit(level_line(i32(3 + i % 4 * 5))) }
  for frame in 1..=13 {
    photo = photograph(edit display, frame * 1000)
    for row in 0..4 { totals[row] += photo.at(16, 3 + row * 5).red }
  }

  expect totals.all(total => total.is_near(10.0, 0.05))
}

// A picture of thousands of short dashes. Each has a square of the screen to itself, so that one
// that's lost or repeated can't hide among the others.
const columns = 60
const rows = 50
const dashes = columns * rows
const square = 6

const crowded = Settings {
  ..small,
  image_width: columns * square,
  image_height: rows * square,
  grid_width: columns * square,
  grid_height: rows * square,
  spot_width: 1.5,
}

fn intensity_of(dash: Size) -> u8 { u8(1 + dash % 255) }

// Each dash is one unit long, and takes `duration`.
fn picture(duration: Int) -> List<Command> {
  var commands = List<Command>()
  for dash in 0..dashes {
    (x, y) = (i32(dash % columns * square + 2), i32(dash / columns * square + 2))
    intensity = intensity_of(dash)
    commands.push(move(x, y))
    commands.push(line(x + 1, y, 0, duration, intensity))
  }

  commands
}

// Submits the picture `late` after it's due, and draws it over some equal frames.
fn expect_every_dash(duration: Int, late: Int, frames: Int) {
  var display = Display.new(crowded), totals = List.filled(dashes, 0.0)
  if late > 0 { _ = display.advance(late) }
  display.submit(picture(duration))

  // The frames run on until the fast glow is gone.
  length = (display.free_at() - late) / frames + 1000
  for frame in 1..=frames {
    _ = display.advance(late + frame * length)
    for pixel, light in whole_image(display, crowded) {
      (x, y) = (pixel % crowded.image_width, crowded.image_height - 1 - pixel / crowded.image_width)
      totals[y / square * columns + x / square] += F64(light.red) * F64(length)
    }
  }

  // At full speed, a dash would take 10 ns.
  full = light_across_line(crowded) * F64(crowded.refresh_period) * F64(duration) / 10.0
  for dash, total in totals {
    expected = full * F64(intensity_of(dash)) / 255.0
    expect total.is_near(expected, 1e-5 * expected)
  }
}

test "each of thousands of dashes gives its light once, in one frame or over several" {
  expect_every_dash(duration: 10, late: 0, frames: each(1, 7))
}

test "no dash is lost while the beam falls six seconds behind" {
  expect_every_dash(duration: 2_000_000, late: 0, frames: 13)
}

test "no dash is lost from a picture that comes a millisecond, seconds or years late" {
  expect_every_dash(duration: 10, late: each(1_000_000, 1_500_000_000, 1 << 62), frames: 1)
}
