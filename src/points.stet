// The readings that stand for a sensor's window: one from each of up to max_points equal stretches.
// Sketching or fitting them takes the same time in any window.

import cpu/simd
import cpu/simd512

import ./lanes { width }
import ./narrow { Range }

pub const max_points = 256

// Values past the size are copies of the first.
pub type Points {
  pub readonly values: [i32; max_points],
  pub readonly size: Int where 0 <= it <= max_points,
  pub readonly range: Range,
}
  claim @range.low <= @range.high
  claim every value in @values { @range.has(value) }

// Where the points are in a window of some length.
pub type Sampler { pub readonly samples: Size, positions: List<[Size; width]> }
  where positions.size <= max_points / width
  claim every block in @positions {
    every position in block { position < @samples }
  }

pub fn Sampler.new(samples: Size) -> Sampler {
  claim never panics
  claim result.samples == samples

  if samples <= max_points { return Sampler { samples, positions: [] } }

  var positions = List<[Size; width]>.filled(max_points / width, [0; width])
  for i in 0..max_points {
    (start, end) = (share_of(samples, i, max_points), share_of(samples, i + 1, max_points))

    // The position varies, or a cycle as long as a stretch would look flat.
    positions[i / width][i % width] = start + share_of(end - start, (i * 40_503) & 0xffff, 1 << 16)
  }

  Sampler { samples, positions }
}

// A forged window can count so many samples that the product wouldn't fit in an Int.
inline fn share_of(whole: Size, parts: Size, out_of: Size) -> Size {
  require parts <= out_of, out_of > 0

  Size(i128(whole) * parts / out_of)
}

pub simd fn Sampler.points(self, readings: [i32]) -> Points {
  require readings.size == @samples
  claim never panics
  claim result.size == min(@samples, max_points)

  simd512.enable()
  simd.enable_gathers()
  var values = [readings.first() else 0; max_points]
  if readings.size <= max_points {
    values[..readings.size].copy_from(readings)
  } else {
    for block, positions in @positions {
      for k in 0..width { values[block * width + k] = readings[positions[k]] }
    }
  }

  // A brief pulse can fall between all of the points. The first reading that differs then takes
  // the place of a point near it. That's the same reading in any copy.
  var range = Range.of(values)
  if range.span() == 0 and readings.find_where(reading => reading != range.low) is some(at) {
    values[share_of(max_points, at, readings.size)] = readings[at]
    range = Range.of(values)
  }

  Points { range, values, size: min(readings.size, max_points) }
}

// For more than one sensor, it's faster to keep the Sampler.
pub fn Points.of(readings: [i32]) -> Points { Sampler(readings.size).points(readings) }
