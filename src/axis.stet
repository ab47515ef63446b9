// One direction of the image: where the grid falls on its pixels, and how the beam's spot spreads
// over them. The spot is a Gaussian, so its two directions can be worked out apart and multiplied.

// How many places between one pixel and the next have their own row of weights. Rounding to these
// makes a line slightly uneven, by about a part in a thousand.
const phases = 256

// The spot is cut off this many standard deviations from its center.
const cutoff = 4.0

// A spot with a smaller standard deviation, in pixels, would make lines jagged and beaded.
const sharpest = 0.6

pub type Axis {
  pub readonly pixels: Size,
  pub readonly pixels_per_unit: F64,
  // The spot's standard deviation, in pixels.
  pub readonly deviation: F64,
  // How many pixels the spot reaches on each side.
  reach: Size,
  // For each phase, `2 * reach` weights that add up to 1.
  weights: List<F64>,
}

// The pixels of the image that a spot lights, from `first` on, and the share that each gets.
pub data Footprint { first: Size, weights: [F64] }

// `spot_deviation` is in grid units.
pub fn Axis.new(units: Int, pixels: Size, spot_deviation: F64) -> Axis {
  pixels_per_unit = F64(pixels) / F64(units)
  deviation = max(spot_deviation * pixels_per_unit, sharpest)
  reach = (cutoff * deviation).ceil().to_int() else panic("a spot is no wider than the grid")

  // The curve is lowered to meet 0 at the cutoff, or a very bright dot would show a square edge.
  rim = bell(cutoff)
  var weights = List<F64>()
  for phase in 0..phases {
    center = F64(reach - 1) + F64(phase) / F64(phases)
    row = List.filled_by(2 * reach, i => max(bell((F64(i) - center) / deviation) - rim, 0.0))
    total = row.sum()
    for weight in row { weights.push(weight / total) }
  }

  Axis { pixels, pixels_per_unit, deviation, reach, weights }
}

fn bell(deviations: F64) -> F64 { (-0.5 * deviations * deviations).exp() }

// Where a grid coordinate is in the image, on a scale that has pixel i's center at i.
pub fn Axis.position(self, coordinate: Int) -> F64 {
  (F64(coordinate) + 0.5) * @pixels_per_unit - 0.5
}

// Light that falls beyond the edge of the image is left out.
pub fn Axis.footprint(self, position: F64) -> Footprint {
  fine = (position * F64(phases) + 0.5).floor().to_int() else panic("a position is a scaled i32")
  start = fine.floor_div(phases) - @reach + 1
  first = max(start, 0)
  end = min(start + 2 * @reach, @pixels)
  if first >= end { return Footprint { first: 0, weights: @weights[..0] } }

  row = fine.floor_mod(phases) * 2 * @reach
  Footprint { first, weights: @weights[row + first - start..row + end - start] }
}

// The part of a trip in which the spot may touch the image, as fractions of the way. They aren't
// limited to 0 and 1, and are equal if it never does.
pub fn Axis.visible_part(self, from: F64, to: F64) -> (F64, F64) {
  (low, high) = (F64(-1 - @reach), F64(@pixels + @reach))
  if from == to {
    return (0.0, if low <= from <= high { 1.0 } else { 0.0 })
  }

  (at_low, at_high) = ((low - from) / (to - from), (high - from) / (to - from))
  (min(at_low, at_high), max(at_low, at_high))
}
