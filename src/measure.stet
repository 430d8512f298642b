// Finds how large the runs of 32 series would be, without making them. Each series gets a 16-bit
// lane of a vector, so the time doesn't depend on how many runs there are.
//
// A value is within the tolerance of the level below it and the one above, or of just one if it's
// on a level. So a lane keeps the one or two levels that have suited its whole stretch so far, and
// the stretch ends at a value that suits neither. That's where runs.cover ends it. A stretch at
// level 0 is a gap.

import cpu/simd512

import ./codes { Order }
import ./format { Fields }
import ./lanes { width }

// How many series are measured at once.
pub const batch_size = 2 * width

// A lane holds this many values, and starts near the middle of them.
const span = 1 << 15

const max_tolerance = span / 8

// A stretch's length has to fit in a lane.
pub const max_samples = 0xffff

type Row = [u16; batch_size]
type Levels = [i16; batch_size]
type Totals = [u32; batch_size]

pub data Orders { gaps: Order, lengths: Order, changes: Order }

// `extra_bits` is what the codes take, beyond the order plus one that any code does.
pub data Measure { runs: Size, has_gaps: Bool, orders: Orders, extra_bits: Size }

// It's the measure of the runs that have these fields.
pub spec fn Measure.describes(self, fields: [Fields]) -> Bool {
  count = max(fields.size, 1)
  @runs == fields.size
    and @has_gaps == (format.gap_widths(fields) > 0)
    and @orders.gaps == codes.usual_order(format.gap_widths(fields), count)
    and @orders.lengths == codes.usual_order(format.length_widths(fields), count)
    and @orders.changes == codes.usual_order(format.change_widths(fields), count)
    and @extra_bits == fields.sum(each => extra_bits_in(each, @orders))
}

pub spec fn extra_bits_in(fields: Fields, orders: Orders) -> Int {
  beyond(fields.0.bit_width(), orders.gaps)
    + beyond(fields.1.bit_width(), orders.lengths)
    + beyond(fields.2.bit_width(), orders.changes)
}

// A code that's n bits wider than its order takes n extra bits, and n - 1 more (see codes.stet).
pub spec fn beyond(code_width: Int, order: Int) -> Int {
  max(code_width - order, 0) + max(code_width - order - 1, 0)
}

// Returns none for a series that doesn't fit in a lane.
pub simd fn measure(series: [[i32]], tolerances: [u32]) -> List<Measure?> {
  require 0 < series.size <= batch_size, tolerances.size == series.size

  simd512.enable()
  samples = series[0].size

  // One or two series are encoded sooner than a whole row of them is measured.
  if series.size <= 2 or samples < width or samples > max_samples {
    return List<Measure?>.filled(series.size, none)
  }

  grids = Grids(series, tolerances)
  var walk = Walk { low: grids.zero, high: grids.zero, previous: grids.zero }, widths = Widths {}
  var entries = List<[Row; width]>()
  entries.reserve(samples / width + 2)
  for first in 0..samples by width {
    // The last block may overlap the one before.
    start = min(first, samples - width)
    rows = grids.block(series, start)
    var block = [[u16(0); batch_size]; width]
    for i in first - start..width { block[i] = walk.step(grids, rows[i]) }
    widths.add(block)
    entries.push(block)
  }

  var last = [[u16(0); batch_size]; width]
  last[0] = walk.finish(grids)
  widths.add(last)
  entries.push(last)

  has_fitted = List.filled_by(series.size, lane => grids.is_usable[lane] and walk.seen[lane] < span)
  orders = List.filled_by(series.size, lane => {
    if has_fitted[lane] { widths.orders(lane) } else { Orders { gaps: 0, lengths: 0, changes: 0 } }
  })

  extra = extra_bits(entries, orders)
  List<Measure?>.filled_by(series.size, lane => {
    if not has_fitted[lane] { return none }
    Measure {
      runs: widths.runs[lane],
      has_gaps: widths.gaps[lane] > 0,
      orders: orders[lane],
      extra_bits: extra[lane],
    }
  })
}

// How each lane finds a value's level. Values and levels are both counted up from its base, and
// `zero` is then the level of 0. Multiplying and shifting divides a value exactly by the step.
data Grids {
  is_usable: [Bool; batch_size] = [false; batch_size],
  bases: [i32; batch_size] = [0; batch_size],
  zero: Levels = [0; batch_size],
  tolerances: Row = [0; batch_size],
  multipliers: Row = [0; batch_size],
  shifts: Row = [0; batch_size],
}

fn Grids.new(series: [[i32]], tolerances: [u32]) -> Grids {
  var grids = Grids {}
  for lane, tolerance in tolerances {
    step = Int(tolerance) + 1
    base = (Int(series[lane][0]) - span / 2).round_down(step)

    // The change from 0 to any level has to fit in a lane too.
    zero = -base / step
    if tolerance > max_tolerance or zero >= span or (span - 1) / step - zero >= span { continue }

    shift = tolerance.bit_width()
    grids.is_usable[lane] = true
    grids.bases[lane] = i32(base)
    grids.zero[lane] = i16(zero)
    grids.tolerances[lane] = u16(tolerance)
    grids.multipliers[lane] = u16((span << shift).ceil_div(step))
    grids.shifts[lane] = u16(shift)
  }

  grids
}

// Returns a row for each of 16 samples. A value that's out of range becomes at least `span`.
inline fn Grids.block(self, series: [[i32]], start: Size) -> [Row; width] {
  var pairs = [[u32(0); width]; width]
  for pair in 0..width {
    for half in 0..2 {
      lane = 2 * pair + half
      values = series[min(lane, series.size - 1)]
      values.prefetch(start + 4 * width)
      some_values = values[start..start + width]
      for k in 0..width {
        pairs[pair][k] |= min(u32.wrap(some_values[k] -% @bases[lane]), 0xffff) << (16 * half)
      }
    }
  }

  turned = lanes.transposed(pairs)
  var rows = [[u16(0); batch_size]; width]
  for i in 0..width {
    for lane in 0..batch_size {
      rows[i][lane] = u16.wrap(turned[i][lane / 2] >> (16 * (lane % 2)))
    }
  }

  rows
}

inline fn Grids.level(self, lane: Size, value: u16) -> i16 {
  product = u16((u32(value +% value) * u32(@multipliers[lane])) >> 16)
  i16.wrap(product >> (@shifts[lane] & 15))
}

// Each lane's place in its series. `seen` reaches `span` if a value was out of range. That lane's
// numbers may then have wrapped, and are thrown away.
data Walk {
  low: Levels,
  high: Levels,
  previous: Levels,
  length: Row = [0; batch_size],
  seen: Row = [0; batch_size],
}

// Takes each lane's next value. Returns the entry for the stretch that it ends, or 0.
inline fn Walk.step(edit self, grids: Grids, values: Row) -> Row {
  var entries: Row = [0; batch_size]
  for k in 0..batch_size {
    raised = values[k] +% grids.tolerances[k]
    @seen[k] |= values[k] | raised

    (below, above, zero) = (grids.level(k, values[k]), grids.level(k, raised), grids.zero[k])
    (low, high) = (max(@low[k], below), min(@high[k], above))
    has_ended = low > high
    entry = entry_for(@low[k] == zero, @length[k], @low[k] -% @previous[k])
    entries[k] = if has_ended { entry } else { 0 }
    @previous[k] = if has_ended { @low[k] } else { @previous[k] }
    @length[k] = if has_ended { 1 } else { @length[k] +% 1 }

    // A value that's near enough to 0 starts a gap, even if another level would last longer.
    first_low = if above == zero { above } else { below }
    first_high = if below == zero { below } else { above }
    @low[k] = if has_ended { first_low } else { low }
    @high[k] = if has_ended { first_high } else { high }
  }

  entries
}

// Ends each lane's last stretch. A gap at the end isn't written.
inline fn Walk.finish(self, grids: Grids) -> Row {
  var entries: Row = [0; batch_size]
  for k in 0..batch_size {
    entry = entry_for(false, @length[k], @low[k] -% @previous[k])
    entries[k] = if @low[k] == grids.zero[k] { 0 } else { entry }
  }

  entries
}

// An entry's low byte is the width of a stretch's length code, and its high byte that of its
// change. A run's change is never 0, so a gap is known by having none.
inline fn entry_for(is_gap: Bool, length: u16, change: i16) -> u16 {
  length_width = width_of(if is_gap { length } else { length -% 1 })
  change_width = width_of(u16.wrap((change <<% 1) ^ (change >> 15)))
  if is_gap { length_width } else { length_width | (change_width <<% 8) }
}

inline fn width_of(code: u16) -> u16 { u16(code.bit_width()) }

// How many runs each lane has, and the total widths of their codes.
data Widths {
  runs: Totals = [0; batch_size],
  gaps: Totals = [0; batch_size],
  lengths: Totals = [0; batch_size],
  changes: Totals = [0; batch_size],
}

inline fn Widths.add(edit self, block: [Row; width]) {
  var runs: Row = [0; batch_size], gaps: Row = [0; batch_size], both: Row = [0; batch_size]
  var changes: Row = [0; batch_size]
  for row in block {
    for k in 0..batch_size {
      change = row[k] >> 8
      runs[k] = if change == 0 { runs[k] } else { runs[k] +% 1 }
      gaps[k] = if change == 0 { gaps[k] +% row[k] } else { gaps[k] }
      (both[k], changes[k]) = (both[k] +% row[k], changes[k] +% change)
    }
  }

  for k in 0..batch_size {
    lengths = both[k] -% gaps[k] -% (changes[k] <<% 8)
    (@runs[k], @gaps[k]) = (@runs[k] +% u32(runs[k]), @gaps[k] +% u32(gaps[k]))
    (@lengths[k], @changes[k]) = (@lengths[k] +% u32(lengths), @changes[k] +% u32(changes[k]))
  }
}

fn Widths.orders(self, lane: Size) -> Orders {
  runs = max(Int(@runs[lane]), 1)
  Orders {
    gaps: codes.order_for(@gaps[lane], runs),
    lengths: codes.order_for(@lengths[lane], runs),
    changes: codes.order_for(@changes[lane], runs),
  }
}

// Adds up what each lane's codes take beyond their orders.
simd fn extra_bits(entries: [[Row; width]], orders: [Orders]) -> Totals {
  simd512.enable()
  var gaps: Row = [0; batch_size], lengths: Row = [0; batch_size], changes: Row = [0; batch_size]
  for k, each in orders {
    (gaps[k], lengths[k], changes[k]) = (u16(each.gaps), u16(each.lengths), u16(each.changes))
  }

  var totals: Totals = [0; batch_size]
  for block in entries {
    var sums: Row = [0; batch_size]
    for row in block {
      for k in 0..batch_size {
        change = row[k] >> 8
        first = (row[k] & 0xff).saturating_sub(if change == 0 { gaps[k] } else { lengths[k] })
        second = change.saturating_sub(changes[k])
        sums[k] = sums[k] +% first +% first.saturating_sub(1) +% second +% second.saturating_sub(1)
      }
    }

    for k in 0..batch_size { totals[k] = totals[k] +% u32(sums[k]) }
  }

  totals
}
