fn pixel_of(red: F32, green: F32, blue: F32) -> u32 { pixel(Light { red, green, blue }) }

test pixel_of {
  0.0, -0.0, 0.0  => 0xff00_0000
  1e36, 0.0, 0.0  => 0xffff_0000
  0.0, 1.0, 0.0   => 0xff00_d000
  0.0, 0.0, 0.001 => 0xff00_0003
}

test "more light is never darker, and the table is within a step of the curve" {
  var light = F32(1e-5), before = u32(0)
  while light < 20.0 {
    expect before <= level(light) <= before + 1
    expect (Int(level(light)) - exact_level(light)).abs() <= 1
    before = level(light)
    light *= 1.002
  }

  expect before == 255
}
