// Finds how large the runs of 32 series would be, without making them. Each series gets a 16-bit
// lane of a vector, so the time doesn't depend on how many runs there are.
//
// A value is within the tolerance of the level below it and the one above, or of just one if it's
// on a level. So a lane keeps the one or two levels that have suited its whole stretch so far, and
// the stretch ends at a value that suits neither. That's where runs.cover ends it. A stretch at
// level 0 is a space.

part proofs/measure

import cpu/simd512

import ./codes { Order }
import ./format { Fields }
import ./lanes { width }
import ./runs { Run }
import ./stretches { Entry, Lane, Tally, Track }

// How many series are measured at once.
pub const batch_size = 2 * width

// A lane holds this many values, and starts near the middle of them.
const span = 1 << 15

const max_tolerance = span / 8

// A stretch's length has to fit in a lane.
pub const max_samples = 0xffff

type Row = [u16; batch_size]
type Block = [Row; width]
type Levels = [i16; batch_size]
type Totals = [u32; batch_size]

pub data Orders { spaces: Order, lengths: Order, changes: Order }

// `extra_bits` is what the codes take, beyond the order plus one that any code does.
pub data Measure { runs: Size, has_spaces: Bool, orders: Orders, extra_bits: Size }

// It's the measure of the runs that have these fields.
pub spec fn Measure.describes(self, fields: [Fields]) -> Bool {
  count = max(fields.size, 1)
  @runs == fields.size
    and @has_spaces == (format.space_widths(fields) > 0)
    and @orders.spaces == codes.usual_order(format.space_widths(fields), count)
    and @orders.lengths == codes.usual_order(format.length_widths(fields), count)
    and @orders.changes == codes.usual_order(format.change_widths(fields), count)
    and @extra_bits == fields.sum(each => extra_bits_in(each, @orders))
}

// It's the measure of the runs that runs.cover would make from these values.
pub spec fn Measure.is_of(self, values: [Int], tolerance: u32) -> Bool {
  opaque
  every list: List<Run> {
    if runs.are_greedy(list, values, tolerance) {
      @describes(format.all_fields(list, Int(tolerance) + 1))
    }
  }
}

pub spec fn extra_bits_in(fields: Fields, orders: Orders) -> Int {
  beyond(fields.0.bit_width(), orders.spaces)
    + beyond(fields.1.bit_width(), orders.lengths)
    + beyond(fields.2.bit_width(), orders.changes)
}

// A code that's n bits wider than its order takes n extra bits, and n - 1 more (see codes.stet).
pub spec fn beyond(code_width: Int, order: Int) -> Int {
  max(code_width - order, 0) + max(code_width - order - 1, 0)
}

// Returns none for a series that doesn't fit in a lane.
pub simd fn measure(series: [[i32]], tolerances: [u32]) -> List<Measure?> {
  require 0 < series.size <= batch_size, tolerances.size == series.size
  require series.all(each => each.size == series[0].size)
  claim result.size == series.size
  claim every lane, each in result {
    if each is some(found) { found.is_of(series[lane], tolerances[lane]) }
  }

  simd512.enable()
  samples = series[0].size

  // One or two series are encoded sooner than a whole row of them is measured.
  if series.size <= 2 or samples < width or samples > max_samples {
    return List<Measure?>.filled(series.size, none)
  }

  grids = Grids(series, tolerances)
  spec batch = Batch { series, tolerances, grids }
  var walk = Walk { low: grids.zero, high: grids.zero, previous: grids.zero }, widths = Widths {}
  var entries = List<Block>()
  entries.reserve(samples / width + 2)
  for number in 0..samples.ceil_div(width) {
    invariant batch.is_walked(walk, entries, min(number * width, samples))

    spec before = walk
    block = walk.block(grids, series, proof_only(tolerances), number * width)
    proof batch.block_is_walked(before, walk, entries, block, number * width)
    widths.add(block, proof_only(entries))
    entries.push(block)
  }

  var last = [[u16(0); batch_size]; width]
  last[0] = walk.finish(grids)
  proof batch.walk_is_finished(walk, entries, last)
  widths.add(last, proof_only(entries))
  entries.push(last)

  has_fitted = List.filled_by(series.size, lane => grids.is_usable[lane] and walk.seen[lane] < span)
  found = widths.measures(entries, has_fitted)
  prove every lane, each in found {
    if each is some(own) { own.is_of(series[lane], tolerances[lane]) }
  } by {
    if each is some(own) { totals_are_measure(own, entries, lane, batch.track(lane)) }
  }

  found
}

inline fn Widths.measures(self, entries: [Block], has_fitted: [Bool]) -> List<Measure?> {
  require has_fitted.size <= batch_size
  proved require @are_of(entries)
  claim result.size == has_fitted.size
  claim every lane, each in result {
    if each is some(found) { has_fitted[lane] and found.has_totals(entries, lane) }
  }

  orders = List.filled_by(has_fitted.size, lane => {
    if has_fitted[lane] { @orders(lane) } else { Orders { spaces: 0, lengths: 0, changes: 0 } }
  })

  extra = extra_bits(entries, orders)
  List<Measure?>.filled_by(has_fitted.size, lane => {
    if not has_fitted[lane] { return none }
    Measure {
      runs: @runs[lane],
      has_spaces: @spaces[lane] > 0,
      orders: orders[lane],
      extra_bits: extra[lane],
    }
  })
}

// How each lane finds a value's level. Values and levels are both counted up from its base, and
// `zero` is then the level of 0. Multiplying and shifting divides a value exactly by the step.
data Grids {
  is_usable: [Bool; batch_size] = [false; batch_size],
  bases: [i32; batch_size] = [0; batch_size],
  zero: Levels = [0; batch_size],
  tolerances: Row = [0; batch_size],
  multipliers: Row = [0; batch_size],
  shifts: Row = [0; batch_size],
}

fn Grids.new(series: [[i32]], tolerances: [u32]) -> Grids {
  claim result.are_for(tolerances)

  var grids = Grids {}
  for lane, tolerance in tolerances {
    step = Int(tolerance) + 1
    base = (Int(series[lane][0]) - span / 2).round_down(step)

    // The change from 0 to any level has to fit in a lane too.
    zero = -base / step
    if tolerance > max_tolerance or zero >= span or (span - 1) / step - zero >= span { continue }

    shift = tolerance.bit_width()
    grids.is_usable[lane] = true
    grids.bases[lane] = i32(base)
    grids.zero[lane] = i16(zero)
    grids.tolerances[lane] = u16(tolerance)
    grids.multipliers[lane] = u16((span << shift).ceil_div(step))
    grids.shifts[lane] = u16(shift)
    prove base == -zero * step and grids.grid(lane).is_for(tolerance)
  }

  grids
}

// Returns a row for each of 16 samples.
inline fn Grids.block(self, series: [[i32]], start: Size) -> Block {
  claim every i in 0..width {
    every lane in 0..min(series.size, batch_size) {
      start + i < series[lane].size
        and result[i][lane] == above_base(series[lane][start + i], @bases[lane])
    }
  }

  var pairs = [[u32(0); width]; width]
  for pair in 0..width {
    invariant every done in 0..pair { @is_pair(pairs[done], series, start, done) }

    pairs[pair] = @pair(series, start, pair)
  }

  turned = lanes.transposed(pairs)
  var rows = [[u16(0); batch_size]; width]
  for i in 0..width {
    invariant every done in 0..i {
      every lane in 0..batch_size {
        rows[done][lane] == half_of(turned[done][lane / 2], lane % 2)
      }
    }

    rows[i] = halves(turned[i])
  }

  rows
}

// Returns 16 values of two lanes, with one lane in the low halves and the next in the high ones.
inline fn Grids.pair(self, series: [[i32]], start: Size, pair: Size) -> [u32; width] {
  claim @is_pair(result, series, start, pair)

  (lows, highs) = (window_on(series, 2 * pair, start), window_on(series, 2 * pair + 1, start))
  var both = [u32(0); width]
  for k in 0..width {
    both[k] =
      above_base(lows[k], @bases[2 * pair]) | above_base(highs[k], @bases[2 * pair + 1]) << 16
  }

  both
}

// A lane that has no series of its own gets the last one.
inline fn window_on(series: [[i32]], lane: Size, start: Size) -> [i32] {
  values = series[min(lane, series.size - 1)]
  values.prefetch(start + 4 * width)
  values[start..start + width]
}

// A value that's out of range becomes at least `span`.
inline fn above_base(value: i32, base: i32) -> u32 { min(u32.wrap(value -% base), 0xffff) }

inline fn halves(pairs: [u32; width]) -> Row {
  claim every lane in 0..batch_size { result[lane] == half_of(pairs[lane / 2], lane % 2) }

  var row: Row = [0; batch_size]
  for lane in 0..batch_size { row[lane] = u16.wrap(pairs[lane / 2] >> (16 * (lane % 2))) }
  row
}

// One lane of the grids.
data Grid { base: i32, zero: i16, tolerance: u16, multiplier: u16, shift: u16 }

inline fn Grids.grid(self, lane: Size) -> Grid {
  Grid {
    base: @bases[lane],
    zero: @zero[lane],
    tolerance: @tolerances[lane],
    multiplier: @multipliers[lane],
    shift: @shifts[lane],
  }
}

inline fn Grid.level(self, value: u16) -> i16 {
  product = u16((u32(value +% value) * u32(@multiplier)) >> 16)
  i16.wrap(product >> (@shift & 15))
}

// Each lane's place in its series. `seen` reaches `span` if a value was out of range. That lane's
// numbers may then have wrapped, and are thrown away.
data Walk {
  low: Levels,
  high: Levels,
  previous: Levels,
  length: Row = [0; batch_size],
  seen: Row = [0; batch_size],
}

// One lane of a walk.
data Place { low: i16, high: i16, previous: i16, length: u16, seen: u16 }

inline fn Walk.place(self, lane: Size) -> Place {
  Place {
    low: @low[lane],
    high: @high[lane],
    previous: @previous[lane],
    length: @length[lane],
    seen: @seen[lane],
  }
}

// Takes each lane's next 16 values, or as many as are left, and returns their entries.
inline fn Walk.block(
  edit self,
  grids: Grids,
  series: [[i32]],
  tolerances: ProofOnly<[u32]>,
  first: Size,
) -> Block {
  spec batch = Batch { series, tolerances, grids }

  proved require batch.is_sound() and first < series[0].size
  claim are_entries(result) and batch.has_block(old self, self, result, first, width)

  // The last block may overlap the one before.
  start = min(first, series[0].size - width)
  rows = grids.block(series, start)
  var block = [[u16(0); batch_size]; width]
  for i in first - start..width {
    invariant batch.has_block(old self, self, block, first, i)

    spec before = self
    block[i] = @step(grids, rows[i])
    prove batch.has_block(old self, self, block, first, i + 1) by {
      batch.row_follows(before, rows[i], start + i)
    }
  }

  block
}

// Takes each lane's next value. Returns the entry for the stretch that it ends, or 0.
inline fn Walk.step(edit self, grids: Grids, values: Row) -> Row {
  claim every k in 0..batch_size {
    (@place(k), result[k]) == (old self).place(k).step(grids.grid(k), values[k])
  }

  var entries: Row = [0; batch_size]
  for k in 0..batch_size {
    (next, entry) = @place(k).step(grids.grid(k), values[k])
    (@low[k], @high[k], @previous[k]) = (next.low, next.high, next.previous)
    (@length[k], @seen[k], entries[k]) = (next.length, next.seen, entry)
  }

  entries
}

inline fn Place.step(self, grid: Grid, value: u16) -> (Place, u16) {
  claim is_entry(result.1)

  raised = value +% grid.tolerance
  (below, above, zero) = (grid.level(value), grid.level(raised), grid.zero)
  (low, high) = (max(@low, below), min(@high, above))
  has_ended = low > high
  entry = entry_for(@low == zero, @length, @low -% @previous)

  // A value that's near enough to 0 starts a space, even if another level would last longer.
  first_low = if above == zero { above } else { below }
  first_high = if below == zero { below } else { above }
  next = Place {
    low: if has_ended { first_low } else { low },
    high: if has_ended { first_high } else { high },
    previous: if has_ended { @low } else { @previous },
    length: if has_ended { 1 } else { @length +% 1 },
    seen: @seen | value | raised,
  }

  (next, if has_ended { entry } else { 0 })
}

// Ends each lane's last stretch.
inline fn Walk.finish(self, grids: Grids) -> Row {
  claim every k in 0..batch_size { result[k] == @place(k).finish(grids.zero[k]) }

  var entries: Row = [0; batch_size]
  for k in 0..batch_size { entries[k] = @place(k).finish(grids.zero[k]) }
  entries
}

// A space at the end isn't written.
inline fn Place.finish(self, zero: i16) -> u16 {
  claim is_entry(result)

  entry = entry_for(false, @length, @low -% @previous)
  if @low == zero { 0 } else { entry }
}

// An entry's low byte is the width of a stretch's length code, and its high byte that of its
// change. A run's change is never 0, so a space is known by having none.
inline fn entry_for(is_space: Bool, length: u16, change: i16) -> u16 {
  claim is_entry(result)
  claim if is_space {
    entry_of(result) == Entry { length: stretches.width(length), change: 0 }
  } else {
    length == 0
      or entry_of(result) == Entry {
        length: stretches.width(length - 1),
        change: stretches.width(format.zigzag(change)),
      }
  }

  length_width = width_of(if is_space { length } else { length -% 1 })
  change_width = width_of(u16.wrap((change <<% 1) ^ (change >> 15)))
  if is_space { length_width } else { length_width | (change_width <<% 8) }
}

inline fn width_of(code: u16) -> u16 { u16(code.bit_width()) }

// How many runs each lane has, and the total widths of their codes.
data Widths {
  runs: Totals = [0; batch_size],
  spaces: Totals = [0; batch_size],
  lengths: Totals = [0; batch_size],
  changes: Totals = [0; batch_size],
}

inline fn Widths.add(edit self, block: Block, earlier: ProofOnly<List<Block>>) {
  proved require @are_of(earlier), are_entries(block), earlier.size < max_blocks
  claim @are_of(earlier + [block])

  var runs: Row = [0; batch_size], spaces: Row = [0; batch_size], both: Row = [0; batch_size]
  var changes: Row = [0; batch_size]
  for i, row in block {
    for k in 0..batch_size {
      invariant every j in 0..batch_size {
        are_sums(block, j, i + Int(j < k), runs[j], spaces[j], both[j], changes[j])
      }

      proof sums_grow(block, k, i, runs[k], spaces[k], both[k], changes[k])
      change = row[k] >> 8
      runs[k] = if change == 0 { runs[k] } else { runs[k] +% 1 }
      spaces[k] = if change == 0 { spaces[k] +% row[k] } else { spaces[k] }
      (both[k], changes[k]) = (both[k] +% row[k], changes[k] +% change)
    }
  }

  for k in 0..batch_size {
    invariant every j in 0..k {
      are_totals(earlier + [block], j, @runs[j], @spaces[j], @lengths[j], @changes[j])
    }

    proof totals_grow(
      earlier,
      block,
      k,
      (@runs[k], @spaces[k], @lengths[k], @changes[k]),
      runs[k],
      spaces[k],
      both[k],
      changes[k],
    )
    lengths = both[k] -% spaces[k] -% (changes[k] <<% 8)
    (@runs[k], @spaces[k]) = (@runs[k] +% u32(runs[k]), @spaces[k] +% u32(spaces[k]))
    (@lengths[k], @changes[k]) = (@lengths[k] +% u32(lengths), @changes[k] +% u32(changes[k]))
  }
}

fn Widths.orders(self, lane: Size) -> Orders {
  runs = max(Int(@runs[lane]), 1)
  Orders {
    spaces: codes.order_for(@spaces[lane], runs),
    lengths: codes.order_for(@lengths[lane], runs),
    changes: codes.order_for(@changes[lane], runs),
  }
}

// Adds up what each lane's codes take beyond their orders.
simd fn extra_bits(entries: [Block], orders: [Orders]) -> Totals {
  require orders.size <= batch_size
  proved require entries.size <= max_blocks, every block in entries { are_entries(block) }
  claim every k, each in orders { result[k] == total_of(entries, k, :extra(each)) }

  simd512.enable()
  var spaces: Row = [0; batch_size], lengths: Row = [0; batch_size], changes: Row = [0; batch_size]
  for k, each in orders {
    (spaces[k], lengths[k], changes[k]) = (u16(each.spaces), u16(each.lengths), u16(each.changes))
  }

  var totals: Totals = [0; batch_size]
  for number, block in entries {
    invariant every k, each in orders { totals[k] == total_of(entries[..number], k, :extra(each)) }

    var sums: Row = [0; batch_size]
    for i, row in block {
      invariant every k, each in orders { sums[k] == sum_of(block, k, i, :extra(each)) }

      for k in 0..batch_size {
        prove k >= orders.size
            or sums[k] +% extra_in(row[k], spaces[k], lengths[k], changes[k])
              == sum_of(block, k, i + 1, :extra(orders[k])) by {
          if k < orders.size { extra_grows(block, k, i, orders[k]) }
        }

        sums[k] = sums[k] +% extra_in(row[k], spaces[k], lengths[k], changes[k])
      }
    }

    // A block adds at most 1,024, so no total wraps.
    prove every k, each in orders {
      totals[k] +% u32(sums[k]) == total_of(entries[..number + 1], k, :extra(each))
    } by {
      total_grows(entries[..number], block, k, :extra(each))
    }

    for k in 0..batch_size { totals[k] = totals[k] +% u32(sums[k]) }
  }

  totals
}

// Returns an entry's extra bits, given its lane's orders.
inline fn extra_in(entry: u16, spaces: u16, lengths: u16, changes: u16) -> u16 {
  change = entry >> 8
  first = (entry & 0xff).saturating_sub(if change == 0 { spaces } else { lengths })
  second = change.saturating_sub(changes)
  first +% first.saturating_sub(1) +% second +% second.saturating_sub(1)
}
