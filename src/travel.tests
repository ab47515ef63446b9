fn time_from_origin(x: i32, y: i32, speed: Speed) -> Int {
  travel_time(Point { x: 0, y: 0 }, Point { x, y }, speed)
}

test time_from_origin {
  0, 0, 1               => 0
  3, -4, 1              => 5_000_000_000
  1, 1, 1_000_000       => 1415
  -1000, 0, 1_000_000   => 1_000_000
  1, 0, Int.max_value() => 1
}

test "the longest trip at the lowest speed is timed exactly" {
  from = Point { x: i32.min_value(), y: i32.min_value() }
  to = Point { x: i32.max_value(), y: i32.max_value() }
  expect travel_time(from, to, 1) == 6_074_000_998_537_885_823
}
