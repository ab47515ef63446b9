// Inputs for tests to generate.

import random { Rng }
import ../../src/settings { Glow, Settings }
import ./displays { small }

// Each order of magnitude is as likely as any other.
pub fn any_size(edit rng: Rng, low: Int, high: Int) -> Int {
  (F64(low) * (F64(high) / F64(low)).pow(rng.float())).to_int_clamped(low, high)
}

pub type Side = Int where 1 <= it <= 12
pub type Positive = Int where it >= 1
pub type GridSide = i32 where it >= 1

// A display with a small image, whose other settings may be as extreme as C can make them.
pub data Tube {
  image: (Side, Side),
  grid: (GridSide, GridSide),
  speeds: (Positive, Positive),
  decays: (Positive, Positive),
  refresh_period: Positive,
  spots_across_grid: Positive,
  brightness_exponent: i8,
}

pub fn Tube.settings(self) -> Settings {
  Settings {
    image_width: @image.0,
    image_height: @image.1,
    grid_width: @grid.0,
    grid_height: @grid.1,
    draw_speed: @speeds.0,
    move_speed: @speeds.1,
    refresh_period: @refresh_period,
    spot_width: F64(min(@grid.0, @grid.1)) / F64(@spots_across_grid),
    brightness: F64(@brightness_exponent).exp2(),
    fast: Glow { ..small.fast, decay: @decays.0 },
    slow: Glow { ..small.slow, decay: @decays.1 },
  }
}
