// How long the beam needs to get from one place to another.

pub type Nanoseconds = Int where it >= 0

// A speed in grid units per second.
pub type Speed = Int where it >= 1

pub const nanoseconds_per_second = 1_000_000_000

// A place on the display's grid, which may lie beyond the edge of the screen.
pub data Point { x: i32, y: i32 }

pub spec fn can_travel(from: Point, to: Point, speed: Int, time: Int) -> Bool {
  across = (to.x - from.x) * 1_000_000_000
  up = (to.y - from.y) * 1_000_000_000
  time >= 0 and across * across + up * up <= (speed * time) * (speed * time)
}

pub fn travel_time(from: Point, to: Point, speed: Speed) -> Nanoseconds {
  // It's enough time, and a nanosecond less isn't.
  claim can_travel(from, to, speed, result)
  claim not can_travel(from, to, speed, result - 1)
  claim every allowed: Int { can_travel(from, to, speed, allowed) == (allowed >= result) }

  across = (i128(to.x) - from.x) * nanoseconds_per_second
  up = (i128(to.y) - from.y) * nanoseconds_per_second
  distance = ceil_sqrt(across * across + up * up)
  time = distance.ceil_div(speed)
  proof squares_keep_order(distance, speed * time)
  proof squares_keep_order(speed * (time - 1), distance - 1)
  prove every allowed: Int { can_travel(from, to, speed, allowed) == (allowed >= time) } by {
    squares_keep_order(speed * time, speed * allowed)
    squares_keep_order(speed * allowed, speed * (time - 1))
  }

  time
}

// In nanoseconds, and not rounded up as `travel_time` is.
pub fn exact_travel_time(from: Point, to: Point, speed: Speed) -> F64 {
  length = (F64(to.x) - F64(from.x)).hypot(F64(to.y) - F64(from.y))
  length * F64(nanoseconds_per_second) / F64(speed)
}

proof fn squares_keep_order(low: Int, high: Int) {
  claim if 0 <= low <= high { low * low <= high * high }
}

fn ceil_sqrt(square: i128) -> Int {
  require square >= 0

  claim result >= 0 and result * result >= square
  claim result == 0 or (result - 1) * (result - 1) < square

  // A float gets close, and the loops make it exact.
  var root = max(F64(square).sqrt().to_int() else panic("the grid's diagonal fits in an Int"), 0)
  while i128(root) * root < square { root += 1 }
  while root > 0 and i128(root - 1) * (root - 1) >= square { root -= 1 }

  root
}
