// Turns linear light into the pixels of an ordinary monitor.

import ./screen { Light }

// An opaque sRGB pixel, as 0xAARRGGBB.
pub inline fn pixel(light: Light) -> u32 {
  0xff00_0000 | (level(light.red) << 16) | (level(light.green) << 8) | level(light.blue)
}

inline fn level(light: F32) -> u32 { levels[Int(light.bits() >> 16)] }

// The level for the top 16 bits of each float, which are enough to get within one step.
const levels: List<u8> =
  List.filled_by(1 << 16, top => exact_level(F32.from_bits((u32(top) << 16) | 0x8000)))

// Light up to 0.5 is shown as it is, since any curve would make its average depend on the frame
// rate. Brighter light is eased toward white, so that lines still look brighter where they cross.
fn exact_level(light: F32) -> u8 {
  if not light > 0.0 { return 0 }

  eased = if light <= 0.5 { light } else { 1.0 - 1.0 / (4.0 * light) }
  encoded = if eased <= 0.0031308 { 12.92 * eased } else { 1.055 * eased.pow(1.0 / 2.4) - 0.055 }
  u8((encoded * 255.0).round().to_int_clamped(0, 255))
}
