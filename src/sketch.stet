// A small stand-in for a sensor's window, so that millions of pairs can be compared quickly.
// Sketches only suggest who might follow whom. Bytes and tolerances come from the full readings.

import cpu/simd512

import ./points { Points, max_points }

// A shape's numbers are scaled so that their squares add up to the square of this, or as near as
// rounding allows. No sum of two shapes' products can then overflow an i32.
const shape_length = 32_000.0

// A shape is made of changes over this part of a window. That's long enough for them to stand out
// from noise, and short enough that a rack's slow drift barely changes them.
const lag_divisor = 32

// This many changes span several of any cycle that divides the lag, and nearly always rule one out.
const glance = 32

// An F64 holds any sum of the squares of changes up to this size exactly.
const exact_change = 1 << 22

// Rounding hides any mismatch that's smaller than this.
pub const least_mismatch: F32 = 0.00001

// A batch is compared with this many shapes at once, so that each of its rows is loaded only once
// for them all, and no multiply-add waits for the one before.
const shapes_at_once = 8

// How a sensor rises and falls, whatever its scale and offset. A flat sensor's shape is all zeros.
pub type Shape { changes: [i16; max_points], size: u16, inverse_length: F32 }

pub fn Shape.flat() -> Shape {
  Shape { changes: [0; max_points], size: 0, inverse_length: 0.0 }
}

pub simd fn Shape.of(picked: Points, tolerance: u32, has_gaps: Bool = false) -> Shape {
  simd512.enable()
  lag = max(picked.size / lag_divisor, 1)
  count = max(picked.size - lag, 0)
  after = picked.values[lag..lag + count]

  // No cycle divides both the lag and one point fewer, so one of the two shows it. A glance
  // could land on a gap, whose fillers show no cycle.
  is_hidden =
    (has_gaps or hides_cycle(picked, lag, min(count, glance))) and hides_cycle(picked, lag, count)
  before = picked.values[Int(is_hidden)..][..count]

  var sizes = [u32(0); max_points]
  for i, x in before { sizes[i] = distance(x, after[i]) }
  largest = tame(edit sizes, count, tolerance)

  var shape = Shape { ..Shape.flat(), size: u16(count) }
  if largest == 0 { return shape }

  scale = shape_length / sum_of_squares(sizes, largest).sqrt()
  for i, x in before {
    size = i32((F64(sizes[i]) * scale).round().to_int_clamped(0, i32.max_value()))
    shape.changes[i] = i16.wrap(if after[i] < x { -size } else { size })
  }

  shape.inverse_length = 1.0 / F32(dot(shape, shape)).sqrt()
  shape
}

pub fn Shape.is_flat(self) -> Bool { @inverse_length == 0.0 }

// The distance between any two i32s fits in a u32.
inline fn distance(a: i32, b: i32) -> u32 { u32.wrap(max(a, b) -% min(a, b)) }

// A cycle that divides the lag looks flat, or like noise. Returns whether the first `count` changes
// would be over twice as large with a lag that's one shorter, which doesn't depend on their scale.
inline fn hides_cycle(picked: Points, lag: Size, count: Size) -> Bool {
  // These never wrap, and without guards they're vector sums.
  var usual = u64(0), shorter = u64(0)
  for i, x in picked.values[lag..lag + count] {
    usual = usual +% distance(picked.values[i], x)
    shorter = shorter +% distance(picked.values[i + 1], x)
  }

  shorter > 2 * usual
}

// Cuts changes down to twice the size that seven in eight of them are within, so that one glitch or
// jump can't outweigh all the others. Sizes past the count are 0. Returns the largest that's left.
inline fn tame(edit sizes: [u32; max_points], count: Size, tolerance: u32) -> u32 {
  var largest = u32(0)
  for size in sizes { largest = max(largest, size) }
  if largest <= tolerance { return largest }

  // The search is for the lowest size that only the top eighth are above. It's often at least half
  // of the largest, and then its value doesn't matter.
  allowed = count - 1 - count * 7 / 8
  var low = u32(0), high = (largest - 1) / 2
  if count_above(sizes, high) > allowed { return largest }
  while low < high {
    middle = (low + high) / 2
    if count_above(sizes, middle) > allowed { low = middle + 1 } else { high = middle }
  }

  limit = max(2 * low, tolerance + 1)
  for edit size in sizes { size = min(size, limit) }
  limit
}

inline fn count_above(sizes: [u32; max_points], bound: u32) -> Int {
  var count = u32(0)
  for size in sizes { count = count +% u32(Int(size > bound)) }
  count
}

inline fn sum_of_squares(sizes: [u32], largest: u32) -> F64 {
  if largest <= exact_change {
    var total = u64(0)
    for size in sizes { total = total +% u64(size) * u64(size) }
    return F64(total)
  }

  var total = 0.0
  for size in sizes { total += F64(size) * F64(size) }
  total
}

// Returns the part of one shape that the other can't explain, which is one less the square of their
// correlation. It's about 0 for a scaled copy, and 1 for a stranger.
pub simd fn Shape.mismatch(self, other: Shape) -> F32 {
  to_mismatch(F32(dot(self, other)) * @inverse_length * other.inverse_length)
}

pub inline fn to_mismatch(correlation: F32) -> F32 {
  rest = 1.0 - correlation * correlation
  if rest > least_mismatch { rest } else { least_mismatch }
}

inline fn dot(a: Shape, b: Shape) -> i32 {
  // This never wraps (see shape_length), and without a guard it's a vector multiply-add.
  var sum = i32(0)
  for i in 0..max_points { sum = sum +% i32(a.changes[i]) * i32(b.changes[i]) }
  sum
}

// Up to n shapes side by side, so that each gets a lane of a vector. Row i holds changes 2i and
// 2i + 1 of each shape in turn, which is what the processor's multiply-add of pairs takes.
pub type Batch<n> { rows: List<[[i16; 2]; n]>, inverse_lengths: [F32; n] }

// Any lanes that are left over hold flat shapes.
pub fn Batch.of(shapes: [Shape], sensors: [Size]) -> Batch<n> {
  require 0 < sensors.size <= n

  for sensor in sensors { shapes.prefetch(sensor) }

  pairs = (Int(shapes[sensors[0]].size) + 1) / 2
  var batch = Batch<n> { rows: List.filled(pairs, [[i16(0); 2]; n]), inverse_lengths: [0.0; n] }
  for lane, sensor in sensors {
    shape = shapes[sensor]
    for i, edit row in batch.rows { row[lane] = [shape.changes[2 * i], shape.changes[2 * i + 1]] }
    batch.inverse_lengths[lane] = shape.inverse_length
  }

  batch
}

// Finds each of these sensors' correlation with each shape in the batch.
pub simd fn Batch.correlate(self, shapes: [Shape], sensors: [Size], edit found: [[F32; n]]) {
  require found.size == sensors.size, @rows.size <= max_points / 2

  simd512.enable()
  for first in 0..sensors.size by shapes_at_once {
    for sensor in sensors[first..].first_items(2 * shapes_at_once).last_items(shapes_at_once) {
      shapes.prefetch(sensor)
    }

    // The last sensor stands in for any that are missing.
    var picked = [0; shapes_at_once], sums = [[i32(0); n]; shapes_at_once]
    for k in 0..shapes_at_once { picked[k] = sensors[min(first + k, sensors.size - 1)] }

    for i, row in @rows {
      for k in 0..shapes_at_once {
        changes = shapes[picked[k]].changes
        for lane in 0..n {
          even = i32(changes[2 * i]) * i32(row[lane][0])
          odd = i32(changes[2 * i + 1]) * i32(row[lane][1])
          sums[k][lane] = sums[k][lane] +% (even +% odd)
        }
      }
    }

    for k in 0..shapes_at_once {
      inverse_length = shapes[picked[k]].inverse_length
      edit correlations = found[min(first + k, sensors.size - 1)]
      for lane in 0..n {
        correlations[lane] = F32(sums[k][lane]) * inverse_length * @inverse_lengths[lane]
      }
    }
  }
}
