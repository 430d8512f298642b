// Finds how large the runs of sixteen series would be, without making them. Each series gets a lane
// of a vector, so the time doesn't depend on how many runs there are.
//
// A value is within the tolerance of the level below it and the one above, or of just one if it's
// on a level. So a lane keeps the one or two levels that have suited its whole stretch so far, and
// the stretch ends at a value that suits neither. That's where runs.cover ends it. A stretch at
// level 0 is a gap.

import cpu/simd512

import ./codes { Order }
import ./lanes { width }

// Values and tolerances have to be under this in size, for an F32 to find their levels exactly.
const limit = 1 << 19

// The lanes count in 32 bits, and keep a row for each sample.
const max_samples = 1 << 16

// A stretch's entry has the widths of its codes, in fields that have room to add up a block of 16.
const field_bits = 10
const field_mask = (1 << field_bits) - 1
const each_field = 1 | 1 << field_bits | 1 << (2 * field_bits)

type Row = [i32; width]

pub data Orders { gaps: Order, lengths: Order, changes: Order }

// `extra_bits` is what the codes take, beyond the order plus one that any code does.
pub data Measure { runs: Size, has_gaps: Bool, orders: Orders, extra_bits: Size }

// Returns none for a series that's out of range.
pub simd fn measure(series: [[i32]], tolerances: [u32]) -> List<Measure?> {
  require 0 < series.size <= width, tolerances.size == series.size

  simd512.enable()
  samples = series[0].size

  // A single series is encoded sooner than a whole row of them is measured.
  if series.size == 1 or samples < width or samples > max_samples {
    return List<Measure?>.filled(series.size, none)
  }

  var walk = Walk(tolerances), entries = List<Row>(), widths = [[i32(0); width]; 3]
  entries.reserve(samples + 1)
  for first in 0..samples by width {
    // The last block may overlap the one before.
    start = min(first, samples - width)
    var square = [[i32(0); width]; width]
    for lane in 0..width {
      values = series[min(lane, series.size - 1)]
      values.prefetch(start + 4 * width)
      for k in 0..width { square[lane][k] = values[start..start + width][k] }
    }

    turned = lanes.transposed(square)
    var sums: Row = [0; width]
    for k in first - start..width {
      entry = walk.step(turned[k])
      entries.push(entry)
      for lane in 0..width { sums[lane] = sums[lane] +% entry[lane] }
    }

    add_fields(edit widths, sums)
  }

  last = walk.finish()
  entries.push(last)
  add_fields(edit widths, last)

  var orders = [Orders { gaps: 0, lengths: 0, changes: 0 }; width], packed: Row = [0; width]
  for lane in 0..series.size {
    if walk.runs[lane] == 0 or not walk.is_in_range(lane) { continue }
    runs = Size(walk.runs[lane])
    found = Orders {
      gaps: codes.order_for(widths[0][lane], runs),
      lengths: codes.order_for(widths[1][lane], runs),
      changes: codes.order_for(widths[2][lane], runs),
    }

    orders[lane] = found
    packed[lane] = i32(found.gaps | found.lengths << field_bits | found.changes << (2 * field_bits))
  }

  extra = extra_bits(entries, packed)
  List<Measure?>.filled_by(series.size, lane => {
    if not walk.is_in_range(lane) { return none }
    Measure {
      runs: Size(walk.runs[lane]),
      has_gaps: widths[0][lane] > 0,
      orders: orders[lane],
      extra_bits: Size(extra[lane]),
    }
  })
}

// Each lane's place in its series. Levels are counted from `zero`, so that none is negative. A lane
// whose values are out of range may wrap, and its result is then thrown away.
data Walk {
  bias: Row,
  zero: Row,
  reach: [F32; width],
  per_step: [F32; width],
  low: Row,
  high: Row,
  previous: Row,
  length: Row = [0; width],
  runs: Row = [0; width],
  seen: Row,
}

inline fn Walk.new(tolerances: [u32]) -> Walk {
  var bias: Row = [0; width], zero = bias, seen = bias
  var reach = [F32(0.0); width], per_step = reach
  for lane, tolerance in tolerances {
    step = Int(tolerance) + 1
    if step > limit {
      seen[lane] = -1
      continue
    }

    (bias[lane], zero[lane]) = (i32(Int(limit).round_up(step)), i32(Int(limit).ceil_div(step)))
    (reach[lane], per_step[lane]) = (F32(step) - 0.5, 1.0 / F32(step))
  }

  Walk { bias, zero, reach, per_step, low: zero, high: zero, previous: zero, seen }
}

inline fn Walk.is_in_range(self, lane: Size) -> Bool { 0 <= @seen[lane] < 2 * limit }

// Takes each lane's next value. Returns the entry for the stretch that it ends, or 0.
inline fn Walk.step(edit self, values: Row) -> Row {
  var entries: Row = [0; width]
  for k in 0..width {
    @seen[k] |= values[k] +% limit

    // The half keeps a quotient further from a whole number than rounding can move it.
    value = F32(values[k] +% @bias[k])
    below = to_level((value + 0.5) * @per_step[k])
    above = to_level((value + @reach[k]) * @per_step[k])

    (low, high) = (max(@low[k], below), min(@high[k], above))
    has_ended = low > high
    is_gap = @low[k] == @zero[k]
    entry = entry_for(is_gap, @length[k], @low[k] -% @previous[k])
    entries[k] = if has_ended { entry } else { 0 }
    @runs[k] = if has_ended & (not is_gap) { @runs[k] +% 1 } else { @runs[k] }
    @previous[k] = if has_ended { @low[k] } else { @previous[k] }
    @length[k] = if has_ended { 1 } else { @length[k] +% 1 }

    // A value that's near enough to 0 starts a gap, even if another level would last longer.
    first_low = if above == @zero[k] { above } else { below }
    first_high = if below == @zero[k] { below } else { above }
    @low[k] = if has_ended { first_low } else { low }
    @high[k] = if has_ended { first_high } else { high }
  }

  entries
}

// Ends each lane's last stretch. A gap at the end isn't written.
inline fn Walk.finish(edit self) -> Row {
  var entries: Row = [0; width]
  for k in 0..width {
    is_gap = @low[k] == @zero[k]
    entries[k] = if is_gap { 0 } else { entry_for(false, @length[k], @low[k] -% @previous[k]) }
    @runs[k] = if is_gap { @runs[k] } else { @runs[k] +% 1 }
  }

  entries
}

inline fn to_level(quotient: F32) -> i32 {
  i32(quotient.to_int_clamped(i32.min_value(), i32.max_value()))
}

inline fn entry_for(is_gap: Bool, length: i32, change: i32) -> i32 {
  length_width = width_of(if is_gap { length } else { length -% 1 })
  change_width = width_of((change <<% 1) ^ (change >> 31))
  run = length_width <<% field_bits | change_width <<% (2 * field_bits)
  if is_gap { length_width } else { run }
}

inline fn width_of(code: i32) -> i32 { i32(u32.wrap(code).bit_width()) }

inline fn add_fields(edit totals: [Row; 3], sums: Row) {
  for field in 0..3 {
    for k in 0..width {
      totals[field][k] = totals[field][k] +% ((sums[k] >> (field * field_bits)) & field_mask)
    }
  }
}

// A code that's n bits wider than its order takes 2n - 1 extra bits (see codes.stet).
simd fn extra_bits(entries: [Row], orders: Row) -> Row {
  simd512.enable()
  top_bits = i32(each_field << (field_bits - 1))
  var totals = [[i32(0); width]; 3], start: Row = [0; width]
  for k in 0..width { start[k] = top_bits -% each_field -% orders[k] }

  for block in entries.chunks(width) {
    var sums: Row = [0; width]
    for entry in block {
      for k in 0..width {
        // A field's top bit is set if the code is wider, and the rest of it is then n - 1.
        fields = start[k] +% entry[k]
        tops = fields & top_bits
        ones = tops >> (field_bits - 1)
        sums[k] = sums[k] +% ones +% ((fields & (tops -% ones)) <<% 1)
      }
    }

    add_fields(edit totals, sums)
  }

  var sums: Row = [0; width]
  for k in 0..width { sums[k] = totals[0][k] +% totals[1][k] +% totals[2][k] }
  sums
}
