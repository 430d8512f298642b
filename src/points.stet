// The readings that stand for a sensor's window: one from each of up to max_points equal stretches.
// Sketching or fitting them takes the same time in any window.

import masks
import cpu/simd
import cpu/simd512

import ./lanes { width }
import ./narrow { Range }

pub const max_points = 256

// A swing leaves out one part in this many of the points at each end, so that a blip isn't taken
// for lively air.
const trimmed_parts = 6

pub type Position = Int where 0 <= it < max_points

// Values past the size are copies of the first.
pub type Points {
  pub readonly values: [i32; max_points],
  pub readonly size: Int where 0 <= it <= max_points,
  pub readonly range: Range,
}
  claim @range.low <= @range.high
  claim every value in @values { @range.has(value) }

// Where the points are in a window of some length.
pub type Sampler { pub readonly samples: Size, positions: List<[Size; width]> }
  where positions.size <= max_points / width
  claim every block in @positions {
    every position in block { position < @samples }
  }

pub fn Sampler.new(samples: Size) -> Sampler {
  claim never panics
  claim result.samples == samples

  if samples <= max_points { return Sampler { samples, positions: [] } }

  var positions = List<[Size; width]>.filled(max_points / width, [0; width])
  for i in 0..max_points {
    (start, end) = (share_of(samples, i, max_points), share_of(samples, i + 1, max_points))

    // The position varies, or a cycle as long as a stretch would look flat.
    positions[i / width][i % width] = start + share_of(end - start, (i * 40_503) & 0xffff, 1 << 16)
  }

  Sampler { samples, positions }
}

// A forged window can count so many samples that the product wouldn't fit in an Int.
inline fn share_of(whole: Size, parts: Size, out_of: Size) -> Size {
  require parts <= out_of, out_of > 0

  Size(i128(whole) * parts / out_of)
}

pub simd fn Sampler.points(self, readings: [i32]) -> Points {
  require readings.size == @samples
  claim never panics
  claim result.size == min(@samples, max_points)

  simd512.enable()
  simd.enable_gathers()
  var values = [readings.first() else 0; max_points]
  if readings.size <= max_points {
    values[..readings.size].copy_from(readings)
  } else {
    for block, positions in @positions {
      for k in 0..width { values[block * width + k] = readings[positions[k]] }
    }
  }

  // A brief pulse can fall between all of the points. The first reading that differs then takes
  // the place of a point near it. That's the same reading in any copy.
  var range = Range.of(values)
  if range.span() == 0 and readings.find_where(reading => reading != range.low) is some(at) {
    values[share_of(max_points, at, readings.size)] = readings[at]
    range = Range.of(values)
  }

  Points { range, values, size: min(readings.size, max_points) }
}

// For more than one sensor, it's faster to keep the Sampler.
pub fn Points.of(readings: [i32]) -> Points { Sampler(readings.size).points(readings) }

// Returns how far apart the points are, once the highest and the lowest are left out.
pub simd fn Points.swing(self) -> Int {
  claim never panics
  claim 0 <= result < 1 << 32

  simd512.enable()
  if @size == 0 { return 0 }
  values = @values[..@size]
  trimmed = @size / trimmed_parts
  low = value_of_rank(values, @range, trimmed)
  Int(value_of_rank(values, Range { low, high: @range.high }, @size - 1 - trimmed)) - low
}

// Returns the value that would be at this position if they were sorted. They're all in the range.
inline fn value_of_rank(values: [i32], range: Range, rank: Size) -> i32 {
  var low = range.low, high = range.high
  while low < high {
    decreases Int(high) - low

    middle = i32((Int(low) + high) >> 1)
    var count = u32(0)
    for value in values { count = count +% u32(Int(value <= middle)) }
    if count > rank { high = middle } else { low = middle + 1 }
  }

  low
}

// Pairs the positions of so many of the lowest points with those of as many of the highest. Each
// pair is far apart, and a stray reading can only spoil the one that it's in.
pub simd fn Points.far_pairs(self, count: Size) -> List<(Position, Position)> {
  claim never panics

  simd512.enable()
  values = @values[..@size]
  wanted = min(count, @size / 2)
  if wanted == 0 { return [] }

  low = value_of_rank(values, @range, wanted - 1)
  high = value_of_rank(values, @range, @size - wanted)
  lows = @positions_past(low, wanted, value => value <= low)
  highs = @positions_past(high, wanted, value => value >= high)
  List.filled_by(min(lows.size, highs.size), i => (lows[i], highs[i]))
}

// Returns where the points that reach an edge are. Those just at it are only taken to make up the
// count.
inline fn Points.positions_past(
  self,
  edge: i32,
  count: Size,
  reaches: fn(i32) -> Bool,
) -> List<Position> {
  var past = u32(0)
  for value in @values[..@size] { past = past +% u32(Int(reaches(value) & (value != edge))) }

  var found = List<Position>(), spare = count - past
  found.reserve_exact(count)
  for block in 0..max_points / 64 {
    var reaching = masks.bitmask_x64(k => reaches(@values[64 * block + k]))
    while reaching != 0 {
      decreases reaching

      at = 64 * block + masks.first_set_bit(reaching)
      reaching = masks.clear_first_set_bit(reaching)
      if at >= @size { break }
      is_at_edge = @values[at] == edge
      if is_at_edge and spare <= 0 { continue }
      found.push(at)
      if is_at_edge { spare -= 1 }
    }
  }

  found
}
