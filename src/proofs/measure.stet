// Why a lane's 16-bit numbers are those of stretches.stet, unless `seen` says that it went out of
// range.

part of measure

const max_blocks = max_samples / width + 2

// ## All of the lanes

spec data Batch { series: List<List<i32>>, tolerances: List<u32>, grids: Grids }

spec fn Batch.track(self, lane: Int) -> Track {
  Track { values: @series.get(lane) else [], tolerance: @tolerances.get(lane) else 0 }
}

spec fn Batch.is_sound(self) -> Bool {
  0 < @series.size <= batch_size
    and @tolerances.size == @series.size
    and @grids.are_for(@tolerances)
    and width <= @series[0].size <= max_samples
    and every each in @series { each.size == @series[0].size }
}

spec fn Batch.uses(self, lane: Int) -> Bool {
  0 <= lane < min(@series.size, batch_size) and @grids.is_usable[lane]
}

spec fn Batch.is_walked(self, walk: Walk, entries: [Block], count: Int) -> Bool {
  every lane in 0..batch_size {
    not @uses(lane)
      or walk.place(lane).has_walked(@grids.zero[lane], entries, lane, @track(lane), count)
  }
}

spec fn Batch.has_block(
  self,
  before: Walk,
  after: Walk,
  block: Block,
  first: Int,
  end: Int,
) -> Bool {
  every lane in 0..batch_size {
    not @uses(lane)
      or is_block(
        before.place(lane),
        after.place(lane),
        @grids.zero[lane],
        block,
        lane,
        @track(lane),
        first,
        end,
      )
  }
}

proof fn Batch.row_follows(self, before: Walk, row: Row, at: Int) {
  require @is_sound(), 0 <= at < @series[0].size
  require every lane in 0..@series.size {
    row[lane] == above_base(@series[lane][at], @grids.bases[lane])
  }

  claim every lane in 0..batch_size {
    if @uses(lane) {
      is_step(before.place(lane), @grids.grid(lane), @track(lane), at, row[lane])
    }
  } by {
    step_follows(
      before.place(lane),
      @grids.grid(lane),
      @track(lane),
      at,
      @series[lane][at],
      row[lane],
    )
  }
}

proof fn Batch.block_is_walked(
  self,
  before: Walk,
  after: Walk,
  entries: [Block],
  block: Block,
  first: Int,
) {
  require @is_sound(), 0 <= first < @series[0].size
  require @is_walked(before, entries, first), @has_block(before, after, block, first, width)

  spec end = min(first + width, @series[0].size)
  claim @is_walked(after, entries + [block], end)

  prove every lane in 0..batch_size {
    if @uses(lane) {
      after.place(lane).has_walked(@grids.zero[lane], entries + [block], lane, @track(lane), end)
    }
  } by {
    lane_is_walked(
      before.place(lane),
      after.place(lane),
      @grids.zero[lane],
      entries,
      block,
      lane,
      @track(lane),
      first,
    )
  }
}

proof fn Batch.walk_is_finished(self, walk: Walk, entries: [Block], last: Block) {
  require @is_sound(), @is_walked(walk, entries, @series[0].size)
  require every lane in 0..batch_size {
    last[0][lane] == walk.place(lane).finish(@grids.zero[lane])
      and every i in 1..width { last[i][lane] == 0 }
  }

  claim every lane in 0..batch_size {
    if @uses(lane) and walk.seen[lane] < span {
      are_counted(entries + [last], lane, @track(lane), @series[0].size + 1)
    }
  } by {
    lane_is_finished(walk.place(lane), @grids.zero[lane], entries, last, lane, @track(lane))
  }
}

// ## A value's level

spec fn Grids.are_for(self, tolerances: [u32]) -> Bool {
  every lane in 0..min(tolerances.size, batch_size) {
    not @is_usable[lane] or @grid(lane).is_for(tolerances[lane])
  }
}

spec fn Grid.is_for(self, tolerance: u32) -> Bool {
  opaque
  step = Int(tolerance) + 1
  @tolerance == tolerance
    and tolerance <= max_tolerance
    and @base == -@zero * step
    and @zero < span
    and (span - 1) / step - @zero < span
    and @shift == tolerance.bit_width()
    and @multiplier == (span << tolerance.bit_width()).ceil_div(step)
}

spec fn half_of(pair: u32, half: Int) -> u16 {
  u16.wrap(if half == 0 { pair } else { pair >> 16 })
}

spec fn Grids.is_pair(self, both: [u32; width], series: [[i32]], start: Size, pair: Int) -> Bool {
  every lane in max(2 * pair, 0)..min(2 * pair + 2, min(series.size, batch_size)) {
    start + width <= series[lane].size and every k in 0..width {
      half_of(both[k], lane % 2) == above_base(series[lane][start + k], @bases[lane])
    }
  }
}

proof fn multiplying_divides(value: Int, step: Int, multiplier: Int, unit: Int) {
  require 0 <= value < span, 0 < step <= unit, span * unit <= multiplier * step < span * unit + step
  claim value * multiplier / (span * unit) == value / step

  spec quotient = value / step
  prove quotient * (span * unit) <= value * multiplier < (quotient + 1) * (span * unit)
}

proof fn level_is_quotient(grid: Grid, tolerance: u32, value: u16) {
  require grid.is_for(tolerance), value < span
  claim grid.level(value) == value / (Int(tolerance) + 1)

  spec shift = tolerance.bit_width()
  multiplying_divides(value, Int(tolerance) + 1, grid.multiplier, 1 << shift)
  prove grid.level(value) == Int(value) * grid.multiplier / (span * (1 << shift))
}

// The change between any two of these fits in an i16.
spec fn is_level(level: Int, zero: Int) -> Bool {
  level == zero or 0 <= level < span and (level - zero).abs() < span
}

proof fn level_is_below(grid: Grid, tolerance: u32, value: u16) {
  require grid.is_for(tolerance), value < span
  claim grid.level(value) - grid.zero == runs.level_below(grid.base + value, tolerance)
  claim is_level(grid.level(value), grid.zero) and Int(grid.base).abs() < 1 << 30

  level_is_quotient(grid, tolerance, value)
}

// ## A lane's walk

spec fn is_entry(entry: u16) -> Bool { entry % 256 <= 16 and entry / 256 <= 16 }

spec fn entry_of(entry: u16) -> Entry { Entry { length: entry % 256, change: entry / 256 } }

spec fn are_entries(block: Block) -> Bool {
  every i in 0..width {
    every lane in 0..batch_size { is_entry(block[i][lane]) }
  }
}

// The lane is where the track's is after so many values.
spec fn Place.follows(self, zero: Int, track: Track, count: Int) -> Bool {
  Lane { low: @low - zero, high: @high - zero, previous: @previous - zero, length: @length }
      == track.lane_after(count)
    and is_level(@low, zero)
    and is_level(@previous, zero)
    and @length <= count
    and (@low == zero or @length > 0)
}

// A step keeps the lane in line with its track, unless the lane is out of range by then.
spec fn is_step(before: Place, grid: Grid, track: Track, at: Int, value: u16) -> Bool {
  (after, entry) = before.step(grid, value)
  after.seen >= span
    or before.seen < span
      and (not before.follows(grid.zero, track, at)
        or after.follows(grid.zero, track, at + 1) and entry_of(entry) == track.entry_at(at))
}

proof fn step_follows(before: Place, grid: Grid, track: Track, at: Int, reading: i32, value: u16) {
  require grid.is_for(track.tolerance), 0 <= at < track.values.size <= max_samples
  require reading == track.values[at], value == above_base(reading, grid.base)

  claim is_step(before, grid, track, at, value)

  if before.step(grid, value).0.seen < span and before.follows(grid.zero, track, at) {
    spec raised = value +% grid.tolerance
    prove value < span and raised < span and raised == value + track.tolerance
    level_is_below(grid, track.tolerance, value)
    level_is_below(grid, track.tolerance, raised)
  }
}

// A block's rows before `end` have the entries from `first` on, after any rows that overlap.
spec fn is_block(
  before: Place,
  after: Place,
  zero: Int,
  block: Block,
  lane: Int,
  track: Track,
  first: Int,
  end: Int,
) -> Bool {
  start = min(first, track.values.size - width)
  after.seen >= span
    or before.seen < span
      and (not before.follows(zero, track, first)
        or after.follows(zero, track, start + end)
          and 0 <= lane < batch_size
          and every i in 0..min(end, width) {
            entry_of(block[i][lane])
              == if start + i < first { stretches.no_entry() } else { track.entry_at(start + i) }
          })
}

// ## Adding up the entries

// A tally of a lane's entries in a block's first rows.
spec fn sum_of(block: Block, lane: Int, rows: Int, tally: Tally) -> Int {
  decreases rows

  if not (0 < rows <= width and 0 <= lane < batch_size) { return 0 }
  sum_of(block, lane, rows - 1, tally) + entry_of(block[rows - 1][lane]).weight(tally)
}

spec fn total_of(entries: [Block], lane: Int, tally: Tally) -> Int {
  entries.sum(block => sum_of(block, lane, width, tally))
}

// The entries add up to those of the track, before a position.
spec fn are_counted(entries: [Block], lane: Int, track: Track, count: Int) -> Bool {
  every tally: Tally { total_of(entries, lane, tally) == track.total(count, tally) }
}

spec fn Place.has_walked(
  self,
  zero: Int,
  entries: [Block],
  lane: Int,
  track: Track,
  count: Int,
) -> Bool {
  opaque
  @seen >= span or @follows(zero, track, count) and are_counted(entries, lane, track, count)
}

proof fn lane_is_walked(
  before: Place,
  after: Place,
  zero: Int,
  entries: [Block],
  block: Block,
  lane: Int,
  track: Track,
  first: Int,
) {
  require 0 <= first < track.values.size, width <= track.values.size
  require before.has_walked(zero, entries, lane, track, first),
    is_block(before, after, zero, block, lane, track, first, width)
  claim after.has_walked(
    zero,
    entries + [block],
    lane,
    track,
    min(first + width, track.values.size),
  )

  spec start = min(first, track.values.size - width)
  if after.seen < span {
    prove every tally: Tally {
      total_of(entries + [block], lane, tally) == track.total(start + width, tally)
    } by {
      prove every rows in 0..width + 1 {
        sum_of(block, lane, rows, tally)
          == track.total(max(start + rows, first), tally) - track.total(first, tally)
      }
    }
  }
}

proof fn lane_is_finished(
  place: Place,
  zero: i16,
  entries: [Block],
  last: Block,
  lane: Int,
  track: Track,
) {
  require 0 <= lane < batch_size,
    place.seen < span,
    place.has_walked(zero, entries, lane, track, track.values.size)
  require last[0][lane] == place.finish(zero), every i in 1..width { last[i][lane] == 0 }
  claim are_counted(entries + [last], lane, track, track.values.size + 1)

  spec size = track.values.size
  prove every tally: Tally {
    total_of(entries + [last], lane, tally) == track.total(size + 1, tally)
  } by {
    prove every rows in 1..width + 1 {
      sum_of(last, lane, rows, tally) == track.entry_at(size).weight(tally)
    }
  }
}

proof fn sum_is_small(block: Block, lane: Int, rows: Int, tally: Tally) {
  require are_entries(block), 0 <= rows <= width
  claim 0 <= sum_of(block, lane, rows, tally) <= 64 * rows
  decreases rows

  if rows > 0 { sum_is_small(block, lane, rows - 1, tally) }
}

proof fn total_grows(earlier: [Block], block: Block, lane: Int, tally: Tally) {
  require are_entries(block), every each in earlier { are_entries(each) }
  claim total_of(earlier + [block], lane, tally)
    == total_of(earlier, lane, tally) + sum_of(block, lane, width, tally)
  claim 0 <= total_of(earlier, lane, tally) <= 1024 * earlier.size
    and 0 <= sum_of(block, lane, width, tally) <= 1024

  sum_is_small(block, lane, width, tally)
}

// `both` adds up whole entries, and may wrap.
spec fn are_sums(
  block: Block,
  lane: Int,
  rows: Int,
  run_count: u16,
  spaces: u16,
  both: u16,
  changes: u16,
) -> Bool {
  opaque
  run_count == sum_of(block, lane, rows, :runs)
    and spaces == sum_of(block, lane, rows, :spaces)
    and changes == sum_of(block, lane, rows, :changes)
    and both == (spaces + sum_of(block, lane, rows, :lengths) + 256 * changes) % 0x1_0000
}

proof fn sums_grow(
  block: Block,
  lane: Int,
  i: Int,
  run_count: u16,
  spaces: u16,
  both: u16,
  changes: u16,
) {
  require are_entries(block),
    0 <= i < width,
    0 <= lane < batch_size,
    are_sums(block, lane, i, run_count, spaces, both, changes)

  spec entry = block[i][lane]
  spec change = entry >> 8
  claim are_sums(
    block,
    lane,
    i + 1,
    if change == 0 { run_count } else { run_count +% 1 },
    if change == 0 { spaces +% entry } else { spaces },
    both +% entry,
    changes +% change,
  )

  sum_is_small(block, lane, i, :runs)
}

spec fn are_totals(
  entries: [Block],
  lane: Int,
  run_count: u32,
  spaces: u32,
  lengths: u32,
  changes: u32,
) -> Bool {
  opaque
  run_count == total_of(entries, lane, :runs)
    and spaces == total_of(entries, lane, :spaces)
    and lengths == total_of(entries, lane, :lengths)
    and changes == total_of(entries, lane, :changes)
}

spec fn Widths.are_of(self, entries: [Block]) -> Bool {
  entries.size <= max_blocks
    and (every block in entries { are_entries(block) })
    and every k in 0..batch_size {
      are_totals(entries, k, @runs[k], @spaces[k], @lengths[k], @changes[k])
    }
}

proof fn totals_grow(
  earlier: [Block],
  block: Block,
  lane: Int,
  totals: (u32, u32, u32, u32),
  run_count: u16,
  spaces: u16,
  both: u16,
  changes: u16,
) {
  require earlier.size < max_blocks, are_entries(block), every each in earlier { are_entries(each) }
  require are_totals(earlier, lane, totals.0, totals.1, totals.2, totals.3),
    are_sums(block, lane, width, run_count, spaces, both, changes)

  spec lengths = both -% spaces -% (changes <<% 8)
  claim are_totals(
    earlier + [block],
    lane,
    totals.0 +% u32(run_count),
    totals.1 +% u32(spaces),
    totals.2 +% u32(lengths),
    totals.3 +% u32(changes),
  )

  total_grows(earlier, block, lane, :runs)
  total_grows(earlier, block, lane, :spaces)
  total_grows(earlier, block, lane, :lengths)
  total_grows(earlier, block, lane, :changes)
}

proof fn extra_grows(block: Block, lane: Int, i: Int, orders: Orders) {
  require are_entries(block), 0 <= i < width, 0 <= lane < batch_size

  spec extra =
    extra_in(block[i][lane], u16(orders.spaces), u16(orders.lengths), u16(orders.changes))
  claim sum_of(block, lane, i, :extra(orders)) + extra == sum_of(block, lane, i + 1, :extra(orders))
  claim sum_of(block, lane, i + 1, :extra(orders)) <= 1024

  sum_is_small(block, lane, i + 1, :extra(orders))
}

spec fn Measure.has_totals(self, entries: [Block], lane: Int) -> Bool {
  count = max(@runs, 1)
  @runs == total_of(entries, lane, :runs)
    and @has_spaces == (total_of(entries, lane, :spaces) > 0)
    and @orders.spaces == codes.usual_order(total_of(entries, lane, :spaces), count)
    and @orders.lengths == codes.usual_order(total_of(entries, lane, :lengths), count)
    and @orders.changes == codes.usual_order(total_of(entries, lane, :changes), count)
    and @extra_bits == total_of(entries, lane, :extra(@orders))
}

proof fn totals_are_measure(found: Measure, entries: [Block], lane: Int, track: Track) {
  require found.has_totals(entries, lane), track.values.size <= max_samples
  require are_counted(entries, lane, track, track.values.size + 1)
  claim found.is_of(track.values, track.tolerance)

  prove every list: List<Run> {
    if runs.are_greedy(list, track.values, track.tolerance) {
      found.describes(format.all_fields(list, track.step()))
    }
  } by {
    stretches.stretches_are_runs(track, list, :runs)
    stretches.stretches_are_runs(track, list, :spaces)
    stretches.stretches_are_runs(track, list, :lengths)
    stretches.stretches_are_runs(track, list, :changes)
    stretches.stretches_are_runs(track, list, :extra(found.orders))
  }
}
