// What a player says about the display that it wants.

import math { tau }
import ./travel { nanoseconds_per_second }

// The most pixels along one side of the image, which is as much as a GPU's texture usually holds.
// An image of this size both ways takes 8 GiB.
export const max_image_side = 16_384

// A pixel's light is no more than its charge, so this keeps it within the F32 that a player reads.
const most_charge = 1e36

// A Gaussian's width at half of its peak, in standard deviations.
const deviations_per_width = 2.354820045

// One of the two kinds of light that the phosphor gives off.
pub data Glow {
  // The time in which it fades to 1/e, in nanoseconds. Fading to a tenth takes 2.3 times as long.
  decay: Int,
  // Its color and its strength over its whole life, in linear light from 0 to 1.
  red: F32,
  green: F32,
  blue: F32,
}

// Describes a display. Start from `default_settings`, and change what differs.
pub data Settings {
  // The size of the image, in pixels.
  image_width: Int = 1024,
  image_height: Int = 1024,
  // How much of the grid is on the screen. It's stretched to fill the image.
  grid_width: i32 = 1024,
  grid_height: i32 = 1024,
  // The beam's top speed while it draws a line, in grid units per second.
  draw_speed: Int = 1_000_000,
  // Its top speed during a move, or on the way to a dot.
  move_speed: Int = 4_000_000,
  // The time that the software allows for one picture, in nanoseconds.
  refresh_period: Int = 16_666_667,
  // The width of the beam's spot at half of its peak, in grid units. A spot that's under 1.42
  // pixels wide is spread to that, which dims a line's middle in proportion. To avoid that, make it
  // at least 1.42 times the greater of `grid_width / image_width` and `grid_height / image_height`.
  // One that's tens of pixels wide is slow, and README.md gives the times.
  spot_width: F64 = 2.0,
  // The average light in the middle of a line that's drawn once in each refresh period, at full
  // intensity and speed. Each glow's color is multiplied by it. The middle is dimmer if the spot is
  // under 1.42 pixels wide, as the default one is on a much finer grid or a much smaller image, so
  // widen `spot_width` to that. A line that runs between two rows of pixels shows less in each: 71%
  // with that spot, 84% with one of 2 pixels, and 96% with one of 4.
  brightness: F64 = 2.0,
  // By default, a blue flash and a yellow-green afterglow.
  fast: Glow = Glow { decay: 4_000_000, red: 0.2, green: 0.35, blue: 0.9 },
  slow: Glow = Glow { decay: 200_000_000, red: 0.35, green: 0.55, blue: 0.03 },
}

// The setting that was refused, and what it has to be.
pub type BadSetting =
  // Both sides are from 1 to `max_image_side`.
  | image_size
  // Both sides are at least 1.
  | grid_size
  // Both speeds are at least 1.
  | speed
  // At least 1.
  | refresh_period
  // Above 0, and no more than either side of the grid.
  | spot_width
  // At least 0.
  | brightness
  // At least 1, for both glows.
  | decay
  // From 0 to 1, for each color of both glows.
  | color
  // Together, the settings let more light build up in a pixel than a float can hold.
  | too_bright

// All of the settings but the speeds, which are the only ones that a player can change. A display
// keeps just these, and each of its strokes has the speeds that apply to it.
pub data FixedSettings {
  image_width: Int,
  image_height: Int,
  grid_width: i32,
  grid_height: i32,
  refresh_period: Int,
  spot_width: F64,
  brightness: F64,
  fast: Glow,
  slow: Glow,
}

pub fn Settings.fixed(self) -> FixedSettings {
  FixedSettings {
    image_width: @image_width,
    image_height: @image_height,
    grid_width: @grid_width,
    grid_height: @grid_height,
    refresh_period: @refresh_period,
    spot_width: @spot_width,
    brightness: @brightness,
    fast: @fast,
    slow: @slow,
  }
}

// What a player would ask for, to get a new display with these settings and speeds.
pub spec fn FixedSettings.with_speeds(self, draw_speed: Int, move_speed: Int) -> Settings {
  Settings {
    image_width: @image_width,
    image_height: @image_height,
    grid_width: @grid_width,
    grid_height: @grid_height,
    draw_speed,
    move_speed,
    refresh_period: @refresh_period,
    spot_width: @spot_width,
    brightness: @brightness,
    fast: @fast,
    slow: @slow,
  }
}

pub fn Settings.fault(self) -> BadSetting? { @fixed().fault_at(@draw_speed, @move_speed) }

// Why no display can have these settings along with these speeds, or none if one can.
pub fn FixedSettings.fault_at(self, draw_speed: Int, move_speed: Int) -> BadSetting? {
  if not (1 <= @image_width <= max_image_side and 1 <= @image_height <= max_image_side) {
    return :image_size
  }

  if @grid_width < 1 or @grid_height < 1 { return :grid_size }
  if draw_speed < 1 or move_speed < 1 { return :speed }
  if @refresh_period < 1 { return :refresh_period }
  if not 0.0 < @spot_width <= F64(min(@grid_width, @grid_height)) { return :spot_width }
  if not @brightness >= 0.0 { return :brightness }
  if (@fast.fault() else @slow.fault()) is some(fault) { return fault }

  charge = @power_at(draw_speed) * F64(max(@fast.decay, @slow.decay))
  if charge <= most_charge { none } else { :too_bright }
}

fn Glow.fault(self) -> BadSetting? {
  if @decay < 1 { return :decay }
  if [@red, @green, @blue].all(level => 0.0 <= level <= 1.0) { none } else { :color }
}

// The spot's standard deviation, in grid units.
pub fn FixedSettings.spot_deviation(self) -> F64 { @spot_width / deviations_per_width }

// The charge that a beam with this drawing speed delivers in a nanosecond, at full intensity.
pub fn FixedSettings.power_at(self, draw_speed: Int) -> F64 {
  // In one refresh, the beam has to light a line of this length and width to `brightness`.
  length = F64(draw_speed) * F64(@refresh_period) / F64(nanoseconds_per_second)
  width = @spot_deviation() * tau.sqrt()
  columns_per_unit = F64(@image_width) / F64(@grid_width)
  rows_per_unit = F64(@image_height) / F64(@grid_height)
  @brightness * length * width * columns_per_unit * rows_per_unit
}
