import /tests/plain/shapes

test "a cycle as long as a stretch still shows in the points" {
  readings = List.filled_by(max_points * 6, at => i32(at % 6))
  expect Set.of(Points.of(readings).values).size == 6
}

test "the points are those of the plain version" (size: u16, shift: u8) {
  readings = List.filled_by(size >> (shift % 10), at => i32(at - 100))
  found = Points.of(readings)
  expect found.values[..found.size] == shapes.points(readings)
  expect found.range == Range.of(shapes.points(readings))
}
