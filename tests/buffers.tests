// Which of a player's buffers an image fits in.

import ../phosphor { Display }
import ./helpers/displays { black, tiny }

test "a buffer that's too small is refused" {
  var image = List.filled(63, black)
  expect Display.new(tiny).read_light(edit image) fails :too_small

  var pixels = List.filled(78, u32(0))
  expect Display.new(tiny).read_pixels(edit pixels, 10) succeeds
  expect Display.new(tiny).read_pixels(edit pixels[..77], 10) fails :too_small
  expect Display.new(tiny).read_pixels(edit pixels, Int.max_value()) fails :too_small
  expect Display.new(tiny).read_pixels(edit pixels, 7) fails :rows_overlap
}
