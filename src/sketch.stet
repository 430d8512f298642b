// A small stand-in for a sensor's window, so that millions of pairs can be compared quickly.
// Sketches only suggest who might follow whom. Bytes and tolerances come from the full readings.

import sorted/numbers

import ./line { max_points }

// A shape's numbers are scaled so that their squares add up to the square of this, or as near as
// rounding allows. No sum of two shapes' products can then overflow an i32.
const shape_length = 32_000.0

// A shape is made of changes over this part of a window. That's long enough for them to stand out
// from noise, and short enough that a rack's slow drift barely changes them.
const lag_divisor = 32

// Rounding hides any mismatch that's smaller than this.
pub const least_mismatch: F32 = 0.00001

// This many sums fill a vector of 64 bytes.
pub const batch_size = 16

// A batch keeps this many sums for each shape, so that no multiply-add waits for the one before.
const partial_sums = 4

// How a sensor rises and falls, whatever its scale and offset. A flat sensor's shape is all zeros.
pub type Shape { changes: [i16; max_points], inverse_length: F32 }

// Returns the readings that stand for a window: one from each of up to max_points equal stretches.
pub fn points(readings: [i32]) -> List<i32> {
  if readings.size <= max_points { return readings }

  List.filled_by(max_points, i => {
    (start, end) = (readings.size * i / max_points, readings.size * (i + 1) / max_points)

    // The position varies, or a cycle as long as a stretch would look flat.
    readings[start + ((((i * 40_503) & 0xffff) * (end - start)) >> 16)]
  })
}

pub fn Shape.of(points: [i32], tolerance: u32) -> Shape {
  require points.size <= max_points

  lag = max(points.size / lag_divisor, 1)
  changes = List.filled_by(max(points.size - lag, 0), i => Int(points[i + lag]) - points[i])
  limit = max(glitch_limit(changes), Int(tolerance) + 1)
  tamed = changes.map(change => F64(change.clamp(-limit, limit)))

  var shape = Shape { changes: [0; max_points], inverse_length: 0.0 }, squares = 0.0
  for change in tamed { squares += change * change }
  if squares == 0.0 { return shape }

  scale = shape_length / squares.sqrt()
  for i, change in tamed {
    shape.changes[i] = i16((change * scale).round().to_int() else panic("a change is finite"))
  }

  shape.inverse_length = 1.0 / F32(dot(shape, shape)).sqrt()
  shape
}

// Changes are cut down to this size, so that one glitch or jump can't outweigh all the others.
fn glitch_limit(changes: [Int]) -> Int {
  if changes.is_empty() { return 0 }

  var sizes = changes.map(change => change.abs())
  numbers.sort_ints(edit sizes)
  2 * sizes[sizes.size * 7 / 8]
}

// Returns the part of one shape that the other can't explain, which is one less the square of their
// correlation. It's about 0 for a scaled copy, and 1 for a stranger.
pub simd fn Shape.mismatch(self, other: Shape) -> F32 {
  to_mismatch(dot(self, other), @inverse_length, other.inverse_length)
}

inline fn to_mismatch(sum: i32, inverse_length: F32, other_inverse_length: F32) -> F32 {
  correlation = F32(sum) * inverse_length * other_inverse_length
  max(1.0 - correlation * correlation, least_mismatch)
}

inline fn dot(a: Shape, b: Shape) -> i32 {
  // This never wraps (see shape_length), and without a guard it's a vector multiply-add.
  var sum = i32(0)
  for i in 0..max_points { sum = sum +% i32(a.changes[i]) * i32(b.changes[i]) }
  sum
}

// Several shapes side by side, so that each gets a lane of a vector. Row i holds changes 2i and
// 2i + 1 of each shape in turn, which is what the processor's multiply-add of pairs takes.
pub type Batch { rows: [[i16; 2 * batch_size]; max_points / 2], inverse_lengths: [F32; batch_size] }

// Any lanes that are left over hold flat shapes.
pub fn Batch.of(shapes: [Shape]) -> Batch {
  require shapes.size <= batch_size

  var batch = Batch {
    rows: [[0; 2 * batch_size]; max_points / 2],
    inverse_lengths: [0.0; batch_size],
  }

  for lane, shape in shapes {
    for i, change in shape.changes { batch.rows[i / 2][2 * lane + i % 2] = change }
    batch.inverse_lengths[lane] = shape.inverse_length
  }

  batch
}

// Returns a shape's mismatch with each of the batch. Call it from a `simd fn`.
pub inline fn Batch.mismatches(self, shape: Shape) -> [F32; batch_size] {
  var partial = [[i32(0); batch_size]; partial_sums]
  for first_row in 0..max_points / 2 by partial_sums {
    for part in 0..partial_sums {
      row = first_row + part
      for lane in 0..batch_size {
        even = i32(shape.changes[2 * row]) * i32(@rows[row][2 * lane])
        odd = i32(shape.changes[2 * row + 1]) * i32(@rows[row][2 * lane + 1])
        partial[part][lane] = partial[part][lane] +% (even +% odd)
      }
    }
  }

  var sums = [i32(0); batch_size], results = [F32(0.0); batch_size]
  for part in 0..partial_sums {
    for lane in 0..batch_size { sums[lane] = sums[lane] +% partial[part][lane] }
  }

  for lane in 0..batch_size {
    results[lane] = to_mismatch(sums[lane], shape.inverse_length, @inverse_lengths[lane])
  }

  results
}
