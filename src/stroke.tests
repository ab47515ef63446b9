import ../tests/helpers/commands { command_to }

// The start, arrival and end of a stroke that's 100 units long, which takes 100 ns to draw and 25
// to move along.
fn times(action: Action, due: Int, duration: Int, free_at: Nanoseconds) -> (Int, Int, Int)? {
  speeds = Speeds { draw: 1_000_000_000, move: 4_000_000_000 }
  command = command_to(action, 70, 90, due, duration).checked()
  stroke = try plan(command, Point { x: 10, y: 10 }, free_at, speeds)
  (stroke.start, stroke.arrival, stroke.end)
}

test "lines and moves have their own speeds" {
  expect times(:line, 0, 0, 0) == (0, 100, 100)
  expect times(:move, 0, 0, 0) == (0, 25, 25)
}

test "a duration can slow the beam down, but can't hurry it" {
  expect times(:line, 0, 300, 0) == (0, 300, 300)
  expect times(:move, 0, 300, 0) == (0, 300, 300)
  expect times(:line, 0, 99, 0) == (0, 100, 100)
}

test "a dot shines for its whole duration, once the beam has arrived" {
  expect times(:dot, 0, 7, 0) == (0, 25, 32)
}

test "a stroke waits until it's due and the beam is free" {
  expect times(:line, 50, 0, 20) == (50, 150, 150)
  expect times(:line, 50, 0, 80) == (80, 180, 180)
}

test "a stroke may end at the last nanosecond, and no later" {
  last = Int.max_value()
  expect times(:line, last - 100, 0, 0) == (last - 100, last, last)
  expect times(:line, last - 99, 0, 0) is none
  expect times(:dot, 0, last - 24, 0) is none
}
