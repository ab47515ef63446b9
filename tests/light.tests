// Where the beam leaves light, how much, and how it fades, in cases that were worked out by hand.

import ../phosphor { Display }
import ../src/command { Action, Command }
import ../src/settings { Settings }
import ./helpers/commands { command_to, dot, level_line, line, move }
import ./helpers/displays { Photo, black, image_of_frame, photograph, small, total_light }

fn first_frame(commands: [Command]) -> Photo {
  var display = Display.new(small)
  display.submit(commands)
  photograph(edit display, 1000)
}

test "a line is even, and has the brightness and width that the settings give" {
  photo = first_frame(level_line(5))
  for x in 8..=24 {
    expect photo.at(x, 5).red.is_near(1.0, 0.005)
    expect photo.at(x, 4).red.is_near(0.5, 0.005) and photo.at(x, 6).red.is_near(0.5, 0.005)
    expect photo.at(x, 9) == black
  }
}

test "a beam that's switched off leaves no light" (targets: List<(i8, i8, u8)>) {
  (action, intensity) = each((Action.move, u8(255)), (Action.line, u8(0)), (Action.dot, u8(0)))
  commands = targets.map(((x, y, duration)) => command_to(action, x, y, 0, duration, intensity))
  expect first_frame(commands).pixels.all(light => light == black)
}

test "the way to a dot is dark" {
  photo = first_frame([dot(20, 20, duration: 30)])
  expect photo.at(20, 20).red > 1.0
  for i in 0..=16 { expect photo.at(i, i) == black }
}

test "a line is brighter if it's stronger, slower or drawn twice" {
  expect first_frame([move(4, 5), line(28, 5, intensity: 51)]).at(16, 5).red.is_near(0.2, 0.001)
  expect first_frame([move(4, 5), line(28, 5, duration: 480)]).at(16, 5).red.is_near(2.0, 0.01)
  expect first_frame(level_line(5) + level_line(5)).at(16, 5).red.is_near(2.0, 0.01)
}

test "the fast glow is gone while the slow one trails" {
  var display = Display.new(small)
  display.submit(level_line(5))
  _ = display.advance(2000)
  earlier = photograph(edit display, 4000).at(16, 5)
  later = photograph(edit display, 6000).at(16, 5)
  expect earlier.red < 1e-9 and earlier.green > 0.1
  expect (later.green / earlier.green).is_near(0.36788, 1e-4)

  _ = display.advance(200_000)
  expect photograph(edit display, 201_000).pixels.all(light => light == black)
}

test "a line that's refreshed builds up to its full afterglow" {
  var display = Display.new(small), levels = List<F32>()
  for refresh in 0..20 {
    display.submit(level_line(5, due: refresh * 1000))
    levels.push(photograph(edit display, (refresh + 1) * 1000).at(16, 5).green)
  }

  expect levels[0] < 0.4 and levels.is_sorted() and levels[19].is_near(1.0, 0.005)
}

test "a frame shows only as much of a line as has been drawn" {
  var display = Display.new(small)
  display.submit(level_line(5))
  photo = photograph(edit display, 130)
  expect photo.at(12, 5).red > 1.0 and photo.at(21, 5) == black
}

test "a line from far off the screen is drawn where it crosses" {
  var display = Display.new(small)
  display.submit([move(i32.min_value(), 5)])
  reaches_screen = display.free_at() + 10 * (1 << 31)
  display.submit([line(i32.max_value(), 5)])

  expect photograph(edit display, reaches_screen - 100).pixels.all(light => light == black)
  photo = photograph(edit display, reaches_screen + 900)
  for x in 0..32 {
    expect photo.at(x, 5).red.is_near(1.0, 0.005) and photo.at(x, 9) == black
  }

  expect display.advance(Int.max_value()).finished == 1
}

test "a line keeps its brightness and place when the grid is stretched" {
  var display = Display.new(Settings { ..small, grid_width: 40, grid_height: 8 })
  display.submit(level_line(2))
  photo = photograph(edit display, 1000)
  expect photo.at(12, 7).red.is_near(1.0, 0.005)
  expect photo.at(12, 4).red.is_near(0.5, 0.005) and photo.at(12, 10).red.is_near(0.5, 0.005)
}

// The levels are the integral of the spot along each line.
test "a very short line is as spread out as a moving spot would leave it" {
  for (x, level) in [(i32(6), F32(0.3805)), (i32(7), F32(0.4907))] {
    photo = first_frame([move(5, 5), line(x, 5)])
    expect photo.at(5, 5).red.is_near(level, 0.005)
  }
}

test "a line of no length shines just as a dot does" {
  settings = Settings {}
  var dotted = Display.new(settings), lined = Display.new(settings)
  dotted.submit([move(300, 400), command_to(:dot, 300, 400, duration: 5000, intensity: 200)])
  lined.submit([move(300, 400), line(300, 400, duration: 5000, intensity: 200)])
  expect dotted.free_at() == 130_000 and lined.free_at() == 130_000

  for until in [127_000, 16_666_667] {
    image = image_of_frame(edit dotted, settings, until)
    expect total_light(image) > 0.0 and image == image_of_frame(edit lined, settings, until)
  }
}
