// How the two glows are mixed into the colors of the linear image.

import ./helpers/displays { small, tinted, whole_image, with_picture }

test "each color is the sum of both glows, in the flash and in the trail" {
  var apart = with_picture(small), mixed = with_picture(tinted)
  if each(false, true) {
    _ = apart.advance(2000)
    _ = mixed.advance(2000)
  }

  glows = whole_image(apart, small)
  expect glows[0].red > 0.0 and glows[0].green > 0.0
  for pixel, light in whole_image(mixed, tinted) {
    (fast, slow) = (glows[pixel].red, glows[pixel].green)
    rounding = 1e-6 * (fast + slow)
    expect light.red.is_near(tinted.fast.red * fast + tinted.slow.red * slow, rounding)
    expect light.green.is_near(tinted.fast.green * fast + tinted.slow.green * slow, rounding)
    expect light.blue.is_near(tinted.fast.blue * fast + tinted.slow.blue * slow, rounding)
  }
}
