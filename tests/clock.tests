// A display's clock, and when its beam is free.

import ../phosphor { Display }
import ./helpers/commands { millisecond, sweeps }
import ./helpers/displays { tiny }

test "the beam is free when its work is done, and never in the past" {
  var display = Display.new(tiny)
  expect display.free_at() == 0
  _ = display.advance(5 * millisecond)
  expect display.free_at() == 5 * millisecond

  display.submit(sweeps(3, 0))
  _ = display.advance(6 * millisecond)
  expect display.free_at() == 8 * millisecond
  _ = display.advance(20 * millisecond)
  expect display.free_at() == 20 * millisecond

  display.submit(sweeps(2, 50 * millisecond))  // The beam is already at the end of the first.
  expect display.free_at() == 51 * millisecond
}

test "time only goes forward" {
  var display = Display.new(tiny)
  _ = display.advance(5)
  expect display.advance(each(5, 4, -1, Int.min_value())) fails :not_later
}
