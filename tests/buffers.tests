// Which of a player's buffers an image fits in.

import ../phosphor { Display }
import ./helpers/displays { black, tiny }

test "a buffer that's too small is refused" {
  var image = List.filled(63, black)
  expect Display.new(tiny).read_light(edit image) fails :too_small

  var pixels = List.filled(78, u32(0))
  expect Display.new(tiny).read_pixels(edit pixels, 10) succeeds
  expect Display.new(tiny).read_pixels(edit pixels[..77], 10) fails :too_small
  expect Display.new(tiny).read_pixels(edit pixels, Int.max_value()) fails :too_small
  expect Display.new(tiny).read_pixels(edit pixels, 7) fails :rows_overlap
}

test "rows that overlap are named before a buffer that's too small, and neither is written to" {
  display = Display.new(tiny)
  var pixels = List.filled(10, u32(7))
  expect display.read_pixels(edit pixels, each(7, 0, -8)) fails :rows_overlap
  expect pixels == List.filled(10, u32(7))
  expect display.read_pixels(edit pixels, 8) fails :too_small
  expect pixels == List.filled(10, u32(7))
}
