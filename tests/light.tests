import ../phosphor { Display }
import ../src/stroke { Action, Command }
import ./helpers { Photo, black, level_line, photograph, small }

fn first_frame(commands: [Command]) -> Photo {
  var display = Display.new(small)
  display.submit(commands)
  photograph(edit display, 1000)
}

test "a line is even, and has the brightness and width that the settings give" {
  photo = first_frame(level_line(5))
  for x in 8..=24 {
    expect photo.at(x, 5).red.is_near(1.0, 0.005)
    expect photo.at(x, 4).red.is_near(0.5, 0.005) and photo.at(x, 6).red.is_near(0.5, 0.005)
    expect photo.at(x, 9) == black
  }
}

test "a beam that's switched off leaves no light" (targets: List<(i8, i8, u8)>) {
  (action, intensity) = each((Action.move, u8(255)), (Action.line, u8(0)), (Action.dot, u8(0)))
  commands =
    targets.map(((x, y, duration)) => Command { due: 0, action, x, y, intensity, duration })
  expect first_frame(commands).pixels.all(light => light == black)
}

test "the way to a dot is dark" {
  photo = first_frame([Command { due: 0, action: :dot, x: 20, y: 20, duration: 30 }])
  expect photo.at(20, 20).red > 1.0
  for i in 0..=16 { expect photo.at(i, i) == black }
}
