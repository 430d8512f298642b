import /tests/plain/shapes as plain
import /tests/samples

fn wave(size: Size, period: F64) -> List<i32> {
  List.filled_by(
    size,
    at => i32(2200 + (300.0 * (F64(at) / period).sin()).to_int_clamped(-300, 300)),
  )
}

fn mismatch(a: [i32], b: [i32]) -> F32 {
  Shape.of(Points.of(a), 0).mismatch(Shape.of(Points.of(b), 0))
}

test "a scaled copy matches, and a stranger or a flat sensor doesn't" {
  size = each(100, 256, 257, 1440)
  readings = wave(size, 3.0)
  expect mismatch(readings, readings.map(x => 70 - 3 * x)) == least_mismatch
  expect mismatch(readings, wave(size, 7.0)) > 0.9
  expect mismatch(readings, List.filled(size, i32(2200))) == 1.0
}

test "a glitch or a jump doesn't hide a copy" {
  readings = wave(256, 5.0)
  var glitched = copy readings, jumped = copy readings
  glitched[100] = i32.min_value()
  for edit reading in jumped[100..] { reading += 5000 }

  expect mismatch(readings, glitched) < 0.2
  expect mismatch(readings, jumped) < 0.5
}

test "the vector sum agrees with a plain one, and never wraps" (a: List<i32>, b: List<i32>) {
  (first, second) = (Shape.of(Points.of(a), 0), Shape.of(Points.of(b), 0))
  for other in [first, second] {
    var sum = 0
    for i, change in first.changes { sum += Int(change) * other.changes[i] }
    expect dot(first, other) == sum
  }
}

test "a batch gives the same mismatches as one pair at a time" (readings: List<i32>, count: u8) {
  var shapes = List.filled_by(20, i => Shape.of(Points.of(wave(256, 3.0 + F64(i) / 99.0)), 0))
  shapes[17] = Shape.of(Points.of(readings), 0)

  sensors = List<Size>.filled_by(20, i => i)
  members = sensors[..1 + count % 16]
  var found = List.filled(20, [F32(0.0); 16])
  Batch<16>.of(shapes, members).correlate(shapes, sensors, edit found)
  for sensor, shape in shapes {
    for lane, correlation in found[sensor] {
      expected = if lane < members.size { shape.mismatch(shapes[lane]) } else { 1.0 }
      expect to_mismatch(correlation) == expected
    }
  }
}

fn expect_plain_shape(readings: [i32], tolerance: u32) {
  (found, expected) =
    (Shape.of(Points.of(readings), tolerance), plain.shape_of(readings, tolerance))
  expect found.changes[..found.size].map(change => i32(change)) == expected.changes
  expect found.inverse_length == expected.inverse_length
}

test "any readings get the plain version's shape" (readings: List<i32>, tolerance: u32) {
  expect_plain_shape(readings, tolerance)
}

test "so does a cycle, whether or not it divides the lag" {
  (size, cycle) = (each(64, 120, 256, 512), each(2..=9))
  expect_plain_shape(List.filled_by(size, at => i32(100 * (at % cycle) + at * at % 7)), 25)
}

test "likely readings get the plain version's shape" (seed: u32) {
  for each in samples.any_window(seed, 12, 400) {
    expect_plain_shape(each.readings, each.tolerance)
  }
}
