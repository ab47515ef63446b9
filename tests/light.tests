import ../phosphor { Display }
import ../src/settings { Settings }
import ../src/stroke { Action, Command }
import ./helpers/commands { command_to, dot, level_line, line, move }
import ./helpers/displays { Photo, black, light_across_line, photograph, small, whole_image }

fn first_frame(commands: [Command]) -> Photo {
  var display = Display.new(small)
  display.submit(commands)
  photograph(edit display, 1000)
}

test "a line is even, and has the brightness and width that the settings give" {
  photo = first_frame(level_line(5))
  for x in 8..=24 {
    expect photo.at(x, 5).red.is_near(1.0, 0.005)
    expect photo.at(x, 4).red.is_near(0.5, 0.005) and photo.at(x, 6).red.is_near(0.5, 0.005)
    expect photo.at(x, 9) == black
  }
}

test "a beam that's switched off leaves no light" (targets: List<(i8, i8, u8)>) {
  (action, intensity) = each((Action.move, u8(255)), (Action.line, u8(0)), (Action.dot, u8(0)))
  commands = targets.map(((x, y, duration)) => command_to(action, x, y, 0, duration, intensity))
  expect first_frame(commands).pixels.all(light => light == black)
}

test "the way to a dot is dark" {
  photo = first_frame([dot(20, 20, duration: 30)])
  expect photo.at(20, 20).red > 1.0
  for i in 0..=16 { expect photo.at(i, i) == black }
}

test "a line is brighter if it's stronger, slower or drawn twice" {
  expect first_frame([move(4, 5), line(28, 5, intensity: 51)]).at(16, 5).red.is_near(0.2, 0.001)
  expect first_frame([move(4, 5), line(28, 5, duration: 480)]).at(16, 5).red.is_near(2.0, 0.01)
  expect first_frame(level_line(5) + level_line(5)).at(16, 5).red.is_near(2.0, 0.01)
}

test "the fast glow is gone while the slow one trails" {
  var display = Display.new(small)
  display.submit(level_line(5))
  _ = display.advance(2000)
  earlier = photograph(edit display, 4000).at(16, 5)
  later = photograph(edit display, 6000).at(16, 5)
  expect earlier.red < 1e-9 and earlier.green > 0.1
  expect (later.green / earlier.green).is_near(0.36788, 1e-4)

  _ = display.advance(200_000)
  expect photograph(edit display, 201_000).pixels.all(light => light == black)
}

test "a line that's refreshed builds up to its full afterglow" {
  var display = Display.new(small), levels = List<F32>()
  for refresh in 0..20 {
    display.submit(level_line(5, due: refresh * 1000))
    levels.push(photograph(edit display, (refresh + 1) * 1000).at(16, 5).green)
  }

  expect levels[0] < 0.4 and levels.is_sorted() and levels[19].is_near(1.0, 0.005)
}

// Asks for a picture at each of twelve refreshes, and marks the frames in which its first line
// flashes. Each of its lines takes 288 ns, with the move back.
fn flashes(lines: Int) -> Text {
  var display = Display.new(small), marks = ""
  for refresh in 0..12 {
    for i in 0..lines {
      display.submit(level_line(if i == 0 { 5 } else { 12 }, due: refresh * 1000))
    }

    marks.push(
      if photograph(edit display, (refresh + 1) * 1000).at(16, 5).red > 0.5 { '#' } else { '.' }
    )
  }

  marks
}

test "a simple picture is steady, and one that's too complex flickers" {
  expect flashes(3) == "############"
  expect flashes(7) == "#.#.#.#.#.#."
  expect flashes(14) == "#...#...#..."
}

test "each line of a picture that takes many refreshes gives all of its light" {
  var display = Display.new(small), totals = [F32(0); 4]
  for i in 0..40 { display.submit(level_line(i32(3 + i % 4 * 5))) }
  for frame in 1..=13 {
    photo = photograph(edit display, frame * 1000)
    for row in 0..4 { totals[row] += photo.at(16, 3 + row * 5).red }
  }

  expect totals.all(total => total.is_near(10.0, 0.05))
}

test "a frame shows only as much of a line as has been drawn" {
  var display = Display.new(small)
  display.submit(level_line(5))
  photo = photograph(edit display, 130)
  expect photo.at(12, 5).red > 1.0 and photo.at(21, 5) == black
}

test "a line from far off the screen is drawn where it crosses" {
  var display = Display.new(small)
  display.submit([move(i32.min_value(), 5)])
  reaches_screen = display.free_at() + 10 * (1 << 31)
  display.submit([line(i32.max_value(), 5)])

  expect photograph(edit display, reaches_screen - 100).pixels.all(light => light == black)
  photo = photograph(edit display, reaches_screen + 900)
  for x in 0..32 {
    expect photo.at(x, 5).red.is_near(1.0, 0.005) and photo.at(x, 9) == black
  }

  expect display.advance(Int.max_value()).finished == 1
}

test "a line keeps its brightness and place when the grid is stretched" {
  var display = Display.new(Settings { ..small, grid_width: 40, grid_height: 8 })
  display.submit(level_line(2))
  photo = photograph(edit display, 1000)
  expect photo.at(12, 7).red.is_near(1.0, 0.005)
  expect photo.at(12, 4).red.is_near(0.5, 0.005) and photo.at(12, 10).red.is_near(0.5, 0.005)
}

test "a line's total light follows the spot's width, even one that's far narrower than a pixel" {
  settings = Settings {
    ..small,
    image_width: each(24, 32, 80),
    image_height: each(9, 24, 60),
    spot_width: each(0.001, 0.5, 1.4, 2.0),
    brightness: 3.0,
  }

  var display = Display.new(settings)
  display.submit(level_line(12))
  _ = display.advance(1000)

  pixel_area = 32.0 * 24.0 / F64(settings.image_width * settings.image_height)
  total = whole_image(display, settings).sum(light => F64(light.red)) * pixel_area
  expect (total / (24.0 * light_across_line(settings))).is_near(1.0, 1e-5)
}

test "a narrow spot is widened to about 1.4 pixels" {
  var display = Display.new(Settings { ..small, spot_width: each(0.001, 1.4) })
  display.submit([dot(9, 9, duration: 100)])
  photo = photograph(edit display, 1000)

  // A Gaussian that's 1.41 wide at half of its peak is down to a quarter, 1 from its center.
  for (x, y) in [(8, 9), (10, 9), (9, 8), (9, 10)] {
    expect (photo.at(x, y).red / photo.at(9, 9).red).is_near(0.25, 0.002)
  }
}

// The levels are the integral of the spot along each line.
test "a very short line is as spread out as a moving spot would leave it" {
  for (x, level) in [(i32(6), F32(0.3805)), (i32(7), F32(0.4907))] {
    photo = first_frame([move(5, 5), line(x, 5)])
    expect photo.at(5, 5).red.is_near(level, 0.005)
  }
}
