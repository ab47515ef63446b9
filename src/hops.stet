// A glide is drawn in hops: the beam's spot stays at each of a row of places, for an equal share of
// the time. They're laid out along the whole glide, so that a frame's end leaves no seam in a line.

import ./axis { Axis }
import ./stroke { Glide }

// Hops are between these many of the spot's standard deviations apart.
const widest_spacing = 0.6
const closest_spacing = 0.02

// Within those limits, a slow beam makes this many hops in a refresh, so that they aren't seen.
const hops_per_refresh = 100.0

// A longer refresh counts as 1/60 s, since the player's frames don't get longer with it.
const longest_refresh = 16_666_667

// How long a slow beam should stay on each hop, in nanoseconds.
pub fn dwell_for(refresh_period: Int) -> F64 {
  F64(min(refresh_period, longest_refresh)) / hops_per_refresh
}

// A glide's way along one axis of the image, in pixels.
data Trip { from: F64, to: F64 }

fn Trip.at(self, share: F64) -> F64 { @from + share * (@to - @from) }

// A stretch of a glide's time, as `Glide.time_until` counts it.
pub data Stretch { start: F64, end: F64 }

// The hops of one glide, which are numbered from 0.
pub type Hops { x: Trip, y: Trip, count: F64, time_per_hop: F64 }

pub fn Hops.new(glide: Glide, across: Axis, up: Axis, dwell: F64) -> Hops {
  x = Trip { from: across.position(glide.from.x), to: across.position(glide.to.x) }
  y = Trip { from: up.position(glide.from.y), to: up.position(glide.to.y) }
  deviations = ((x.to - x.from) / across.deviation).hypot((y.to - y.from) / up.deviation)
  duration = glide.time_until(glide.end)
  wanted = (duration / dwell).clamp(deviations / widest_spacing, deviations / closest_spacing)
  count = max(wanted.ceil(), 1.0)
  Hops { x, y, count, time_per_hop: duration / count }
}

// The hops that are made during `lit` and can touch the image, as the number of the first and of
// the one after the last. A line may run far off the screen, so the rest mustn't be visited.
pub fn Hops.visible_during(self, lit: Stretch, across: Axis, up: Axis) -> (Int, Int)? {
  (enters_x, leaves_x) = across.visible_part(@x.from, @x.to)
  (enters_y, leaves_y) = up.visible_part(@y.from, @y.to)

  // These are all counted in hops.
  (enters, leaves) = (max(enters_x, enters_y) * @count, min(leaves_x, leaves_y) * @count)
  (lit_from, lit_until) = (lit.start / @time_per_hop, lit.end / @time_per_hop)
  first = max(lit_from, enters).floor()
  after_last = min(min(lit_until, leaves).ceil(), @count)
  if first >= after_last { none } else { (hop_number(first), hop_number(after_last)) }
}

fn hop_number(whole: F64) -> Int {
  whole.to_int() else panic("the longest line has fewer than 2^53 hops")
}

// The part of `lit` that the beam spends on a hop.
pub fn Hops.time_on(self, hop: Int, lit: Stretch) -> Stretch {
  Stretch {
    start: max(F64(hop) * @time_per_hop, lit.start),
    end: min(F64(hop + 1) * @time_per_hop, lit.end),
  }
}

// Where a hop is in the image, which is the middle of its share of the way.
pub fn Hops.place_of(self, hop: Int) -> (F64, F64) {
  share = (F64(hop) + 0.5) / @count
  (@x.at(share), @y.at(share))
}
