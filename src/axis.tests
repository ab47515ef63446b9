test "the grid fills the image evenly" {
  expect Axis.new(100, 100, 1.0).position(7) == 7.0
  tripled = Axis.new(100, 300, 1.0)
  expect tripled.position(0) == 1.0 and tripled.position(99) == 298.0
}

test "a spot keeps its light and its center, wherever it falls between pixels" (offset: u8) {
  axis = Axis.new(100, 100, each(0.0, 1.0, 3.7))
  position = 50.0 + F64(offset) / 100.0
  footprint = axis.footprint(position)

  var total = 0.0, center = 0.0
  for i, weight in footprint.weights {
    total += F64(weight)
    center += F64(weight) * F64(footprint.first + i)
  }

  expect total.is_near(1.0, 1e-6) and center.is_near(position, 0.02)
}

test "a spot on the edge loses half of its light, and one beyond it loses all" {
  axis = Axis.new(100, 100, 2.0)
  expect axis.footprint(each(-0.5, 99.5)).weights.sum().is_near(0.5, 1e-6)
  expect axis.footprint(each(-9.0, 108.0, -1e13, 1e13)).weights.is_empty()
}

test "nothing outside the visible part of a trip lights the image" (from: i8, to: i8) {
  axis = Axis.new(20, 20, 1.0)
  (enters, leaves) = axis.visible_part(F64(from), F64(to))
  for step in 0..100 {
    way = (F64(step) + 0.5) / 100.0
    footprint = axis.footprint(F64(from) + way * (F64(to) - F64(from)))
    expect enters < way < leaves or footprint.weights.is_empty()
  }
}
