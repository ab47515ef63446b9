// A display's clock, and when its beam is free.

import ../phosphor { Display }
import ../src/settings { Settings }
import ./helpers/commands { dot, millisecond, sweeps }
import ./helpers/displays { black, tiny, whole_image, window }

test "the beam is free when its work is done, and never in the past" {
  var display = Display.new(tiny)
  expect display.free_at() == 0
  _ = display.advance(5 * millisecond)
  expect display.free_at() == 5 * millisecond

  display.submit(sweeps(3, 0))
  _ = display.advance(6 * millisecond)
  expect display.free_at() == 8 * millisecond
  _ = display.advance(20 * millisecond)
  expect display.free_at() == 20 * millisecond

  display.submit(sweeps(2, 50 * millisecond))  // The beam is already at the end of the first.
  expect display.free_at() == 51 * millisecond
}

test "time only goes forward" {
  var display = Display.new(tiny)
  _ = display.advance(5)
  expect display.advance(each(5, 4, -1, Int.min_value())) fails :not_later
}

test "the images are black until the first frame, and a refused frame leaves them as they were" {
  // In so small an image, a dot of the default brightness is too faint for a window to show.
  (brightness, is_in_window) = each((tiny.brightness, false), (2000.0, true))
  var display = Display.new(Settings { ..tiny, brightness })
  display.submit([dot(500, 500, duration: 1000)])
  expect whole_image(display, tiny).all(light => light == black)
  expect window(display, tiny).all(pixel => pixel == 0xff00_0000)

  _ = display.advance(16_666_667)
  (image, pixels) = (whole_image(display, tiny), window(display, tiny))
  expect image.any(light => light != black)
  expect pixels.any(pixel => pixel != 0xff00_0000) == is_in_window

  display.submit([dot(200, 200, duration: 1000)])
  expect display.advance(16_666_667) fails :not_later
  expect whole_image(display, tiny) == image and window(display, tiny) == pixels
}
