import ../tests/helpers/commands { line }

// It draws one unit in a nanosecond, and moves two.
fn new_beam() -> Beam {
  Beam.new(Speeds { draw: 1_000_000_000, move: 2_000_000_000 }, refresh_period: 100)
}

fn line_to(x: i32, due: Int = 0) -> Command { line(x, 0, due) }

// Advances, and returns each trace's target, start and end.
fn Beam.run(edit self, until: Nanoseconds) -> List<(Int, Int, Int)> {
  @advance(until)
    .map(trace => (Int(trace.stroke.command.target.x), Int(trace.start), Int(trace.end)))
}

test "a command that spans three frames is resumed where it left off" {
  var beam = new_beam()
  beam.submit([line_to(25), line_to(23)])
  expect beam.run(10) == [(25, 0, 10)]
  expect beam.run(20) == [(25, 10, 20)]
  expect beam.run(30) == [(25, 20, 25), (23, 25, 27)]
  expect beam.run(40) == []
}

test "commands that end just as a frame does aren't traced again" {
  var beam = new_beam()
  beam.submit([line_to(10), line_to(10)])
  expect beam.run(10) == [(10, 0, 10), (10, 10, 10)]
  expect beam.run(20) == []
}

test "a command waits until it's due" {
  var beam = new_beam()
  beam.submit([line_to(3, due: 15)])
  expect beam.free_at() == 18
  expect beam.run(10) == []
  expect beam.run(20) == [(3, 15, 18)]
  expect beam.free_at() == 20
}

test "a command that comes after its frame is still drawn in full" {
  var beam = new_beam()
  expect beam.run(100) == []
  beam.submit([line_to(8, due: 5)])
  expect beam.run(200) == [(8, 100, 108)]
}

test "a batch with a bad command is refused whole" {
  var beam = new_beam()
  beam.submit([line_to(5, due: 10)])
  good = line_to(9, due: 20)
  (bad, reason) = each(
    (Command { ..good, action: 3 }, Reason.unknown_action),
    (line_to(1, due: -1), Reason.negative_time),
    (Command { ..good, duration: -1 }, Reason.negative_time),
    (line_to(1, due: 19), Reason.out_of_order),
    (line_to(1, due: Int.max_value()), Reason.past_end_of_clock),
  )
  expect bad_command_in(edit beam, [good, bad]) == BadCommand { index: 1, reason }
  expect beam.run(100) == [(5, 10, 15)]
}

test "a batch may use up the whole clock" {
  var beam = new_beam()
  beam.submit([line_to(5, due: Int.max_value() - 9), line_to(9, due: Int.max_value() - 9)])
  expect beam.free_at() == Int.max_value()
}

fn bad_command_in(edit beam: Beam, commands: [Command]) -> BadCommand? {
  beam.submit(commands) catch e { return e }
  none
}

test "the order of times is kept from one batch to the next" {
  var beam = new_beam()
  beam.submit([line_to(5, due: 10)])
  _ = beam.advance(100)
  expect beam.submit([line_to(1, due: 9)]) fails BadCommand { index: 0, reason: :out_of_order }
  expect beam.submit([line_to(1, due: 10)]) succeeds
  expect beam.submit([]) succeeds
}
