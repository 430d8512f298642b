import /tests/plain/shapes

test "a cycle as long as a stretch still shows in the points" {
  readings = List.filled_by(max_points * 6, at => i32(at % 6))
  expect Set.of(Points.of(readings).values).size == 6
}

test "one reading that differs always shows in the points" (size: u16, place: u16) {
  var readings = List.filled(2 + size % 3000, i32(2200))
  readings[place % readings.size] = 2300
  found = Points.of(readings)
  expect found.range == Range { low: 2200, high: 2300 }
  expect found.values[..found.size] == shapes.points(readings)
}

test "the points are those of the plain version" (size: u16, shift: u8) {
  readings = List.filled_by(size >> (shift % 10), at => i32(at - 100))
  found = Points.of(readings)
  expect found.values[..found.size] == shapes.points(readings)
  expect found.range == Range.of(shapes.points(readings))
}
