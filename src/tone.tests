fn pixel_of(red: F32, green: F32, blue: F32) -> u32 { pixel(Light { red, green, blue }) }

test pixel_of {
  0.0, -0.0, 0.0  => 0xff00_0000
  1e36, 0.0, 0.0  => 0xffff_0000
  0.0, 1.0, 0.0   => 0xff00_e100
  0.0, 0.0, 0.001 => 0xff00_0003
}

test "dim light is shown as it is, and bright light is eased toward white" {
  for (light, expected) in [
    (0.1, 89),
    (0.25, 137),
    (0.5, 188),
    (1.0, 225),
    (2.0, 240),
    (4.0, 248),
    (100.0, 255),
  ] {
    expect (Int(level(F32(light))) - expected).abs() <= 1
  }
}

test "more light is never darker, and the table is within a step of the curve" {
  var light = F32(1e-5), before = u32(0)
  while light < 200.0 {
    expect before <= level(light) <= before + 1
    expect (Int(level(light)) - exact_level(light)).abs() <= 1
    before = level(light)
    light *= 1.002
  }

  expect before == 255
}

test "no light is black, and the levels never fall, up to the largest float" {
  expect level(0.0) == 0
  expect levels[..Int(F32.max_value().bits() >> 16) + 1].is_sorted()
}
