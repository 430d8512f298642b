// One lane of measure.stet, a value at a time and with numbers of any size. It's only for proofs,
// and shows that the stretches which a lane finds are the spaces and the runs of runs.cover.

import ./codes
import ./format { Fields }
import ./measure { Orders, beyond }
import ./runs { Run, are_greedy, end_of, is_near, level_below }

// A series, and its tolerance.
pub spec data Track { values: List<Int>, tolerance: u32 }

// The levels that are within the tolerance of a value are this one and the next, which may be
// equal.
pub spec fn Track.below(self, at: Int) -> Int { level_below(@values.get(at) else 0, @tolerance) }

pub spec fn Track.above(self, at: Int) -> Int {
  claim @below(at) <= result <= @below(at) + 1

  level_below((@values.get(at) else 0) + @tolerance, @tolerance)
}

// The levels from low to high suit the stretch so far. `previous` is the level of the one before.
pub spec data Lane { low: Int, high: Int, previous: Int, length: Int }

pub spec fn Lane.ends_at(self, below: Int, above: Int) -> Bool {
  max(@low, below) > min(@high, above)
}

pub spec fn Lane.next(self, below: Int, above: Int) -> Lane {
  if not @ends_at(below, above) {
    Lane {
      low: max(@low, below),
      high: min(@high, above),
      previous: @previous,
      length: @length + 1,
    }
  } else if below == 0 or above == 0 {
    Lane { low: 0, high: 0, previous: @low, length: 1 }
  } else {
    Lane { low: below, high: above, previous: @low, length: 1 }
  }
}

pub spec fn Track.lane_after(self, count: Int) -> Lane {
  decreases count

  if count <= 0 { return Lane { low: 0, high: 0, previous: 0, length: 0 } }
  @lane_after(count - 1).next(@below(count - 1), @above(count - 1))
}

// The widths of a stretch's codes. A space has no change, and nor does no stretch at all.
pub spec data Entry { length: Int, change: Int }

pub spec fn no_entry() -> Entry { Entry { length: 0, change: 0 } }

pub spec fn width(number: Int) -> Int { format.as_code(number).bit_width() }

pub spec fn Lane.entry(self) -> Entry {
  if @low == 0 { return Entry { length: width(@length), change: 0 } }
  Entry { length: width(@length - 1), change: width(format.zigzag(@low - @previous)) }
}

// The stretch that ends just before a position, if any does. A space at the very end doesn't count.
pub spec fn Track.entry_at(self, at: Int) -> Entry {
  opaque
  lane = @lane_after(at)
  has_ended = if at == @values.size { lane.low != 0 } else { lane.ends_at(@below(at), @above(at)) }
  if has_ended { lane.entry() } else { no_entry() }
}

// What's added up over the stretches.
pub type Tally = runs | spaces | lengths | changes | extra(Orders)

pub spec fn Entry.weight(self, tally: Tally) -> Int {
  is_run = @change > 0
  match tally {
    :runs => Int(is_run)
    :spaces => if is_run { 0 } else { @length }
    :lengths => if is_run { @length } else { 0 }
    :changes => @change
    :extra(orders) => beyond(@length, if is_run { orders.lengths } else { orders.spaces })
      + beyond(@change, orders.changes)
  }
}

pub spec fn Track.total(self, count: Int, tally: Tally) -> Int {
  decreases count

  if count <= 0 {
    0
  } else {
    @total(count - 1, tally) + @entry_at(count - 1).weight(tally)
  }
}

// The same, over the fields of some runs.
pub spec fn fields_total(fields: [Fields], tally: Tally) -> Int {
  match tally {
    :runs => fields.size
    :spaces => format.space_widths(fields)
    :lengths => format.length_widths(fields)
    :changes => format.change_widths(fields)
    :extra(orders) => fields.sum(each => measure.extra_bits_in(each, orders))
  }
}

// The totals of the stretches are those of the runs.
pub proof fn stretches_are_runs(track: Track, list: [Run], tally: Tally) {
  require are_greedy(list, track.values, track.tolerance), track.values.size < 1 << 56
  claim track.total(track.values.size + 1, tally)
    == fields_total(format.all_fields(list, track.step()), tally)

  spec size = track.values.size
  greedy_by_levels(track, list)
  if list.size > 0 and list[list.size - 1].end == size {
    // The last run reaches the end, so the final entry is its own.
    lane_follows(track, list, tally, list.size - 1, size)
    run_ends(track, list, tally, list.size - 1)
  } else {
    lane_follows(track, list, tally, list.size, size)
  }
}

pub spec fn Track.step(self) -> runs.Step { Int(@tolerance) + 1 }

// The lowest and the highest level that suit all of the values from start up to end.
spec fn Track.lowest(self, start: Int, end: Int) -> Int {
  decreases end - start

  if end <= start + 1 { @below(start) } else { max(@lowest(start, end - 1), @below(end - 1)) }
}

spec fn Track.highest(self, start: Int, end: Int) -> Int {
  decreases end - start

  if end <= start + 1 { @above(start) } else { min(@highest(start, end - 1), @above(end - 1)) }
}

spec fn Track.suits(self, at: Int, level: Int) -> Bool { @below(at) <= level <= @above(at) }

proof fn near_is_suited(track: Track, at: Int, level: Int) {
  require 0 <= at < track.values.size
  claim track.suits(at, level)
    == ((track.values[at] - level * track.step()).abs() <= track.tolerance)
}

proof fn near_is_between(track: Track, start: Int, end: Int, level: Int) {
  require 0 <= start < end <= track.values.size
  claim is_near(track.values, start, end, level * track.step(), track.tolerance)
    == (track.lowest(start, end) <= level <= track.highest(start, end))
  claim track.below(start) <= track.lowest(start, end)
    and track.highest(start, end) <= track.above(start)
  decreases end - start

  near_is_suited(track, end - 1, level)
  if end > start + 1 { near_is_between(track, start, end - 1, level) }
}

// What's true of a greedy run, in terms of levels.
spec fn Track.has_run(self, start: Int, end: Int, level: Int) -> Bool {
  0 <= start < end <= @values.size
    and not @suits(start, 0)
    and level != 0
    and level == @lowest(start, end)
    and (every at in start + 1..end + 1 { @lowest(start, at) <= level <= @highest(start, at) })
    and (end == @values.size or @lowest(start, end + 1) > @highest(start, end + 1))
}

spec fn Track.has_runs(self, list: [Run]) -> Bool {
  @values.size < 1 << 56
    and (every i in 0..list.size {
      @has_run(list[i].start, list[i].end, format.level_of(list, i + 1, @step()))
    })
    and every i in 0..list.size + 1 {
      0 <= end_of(list, i) <= @space_end(list, i)
        and every at in end_of(list, i)..@space_end(list, i) { @suits(at, 0) }
    }
}

// Where the space before a run ends. There's one after the last run too, and any of them may be
// empty.
spec fn Track.space_end(self, list: [Run], i: Int) -> Int {
  if 0 <= i < list.size { list[i].start } else { @values.size }
}

proof fn greedy_by_levels(track: Track, list: [Run]) {
  require are_greedy(list, track.values, track.tolerance), track.values.size < 1 << 56
  claim track.has_runs(list)

  prove every i in 0..list.size {
    track.has_run(list[i].start, list[i].end, format.level_of(list, i + 1, track.step()))
  } by {
    run_by_levels(track, list[i])
  }

  prove every at in 0..track.values.size {
    track.suits(at, 0) == (track.values[at].abs() <= track.tolerance)
  }
}

proof fn run_by_levels(track: Track, run: Run) {
  require runs.is_sound(run, track.values, track.tolerance),
    runs.is_longest(run, track.values, track.tolerance)
  claim track.has_run(run.start, run.end, run.amount / track.step())

  spec below = track.below(run.start)
  spec level = if run.amount == below * track.step() { below } else { below + 1 }
  prove run.amount == level * track.step() and run.amount / track.step() == level
  near_is_between(track, run.start, run.end, below)
  near_is_between(track, run.start, run.end, below + 1)
  prove every at in run.start + 1..run.end + 1 {
    track.lowest(run.start, at) <= level <= track.highest(run.start, at)
  } by {
    near_is_between(track, run.start, at, level)
  }
}

spec fn Track.done(self, list: [Run], count: Int, tally: Tally) -> Int {
  fields = format.all_fields(list, @step())
  if 0 <= count <= fields.size { fields_total(fields[..count], tally) } else { 0 }
}

// Where a lane is after `count` values, if those end in run i or the space before it.
spec fn Track.is_in_step(self, list: [Run], tally: Tally, i: Int, count: Int) -> Bool {
  lane = @lane_after(count)
  start = @space_end(list, i)
  space = start - end_of(list, i)
  if count <= start {
    lane.low == 0
      and lane.high == 0
      and lane.length == count - end_of(list, i)
      and @total(count, tally) == @done(list, i, tally)
  } else {
    lane.low == @lowest(start, count)
      and lane.high == @highest(start, count)
      and lane.length == count - start
      and lane.previous == (if space == 0 { format.level_of(list, i, @step()) } else { 0 })
      and @total(count, tally)
        == @done(list, i, tally) + Entry { length: width(space), change: 0 }.weight(tally)
  }
}

proof fn lane_follows(track: Track, list: [Run], tally: Tally, i: Int, count: Int) {
  require track.has_runs(list),
    0 <= i <= list.size,
    count > end_of(list, i) or i == 0 and count == 0
  require count <= if i < list.size { list[i].end } else { track.values.size }
  claim track.is_in_step(list, tally, i, count)
  decreases count

  if count > 0 {
    spec at = count - 1
    if i == 0 or at > end_of(list, i) {
      lane_follows(track, list, tally, i, at)
      if at >= track.space_end(list, i) { run_goes_on(track, list, tally, i, at) }
    } else {
      lane_follows(track, list, tally, i - 1, at)
      run_ends(track, list, tally, i - 1)
      prove at >= track.space_end(list, i) or track.suits(at, 0)
    }
  }
}

proof fn run_goes_on(track: Track, list: [Run], tally: Tally, i: Int, at: Int) {
  require track.has_runs(list), 0 <= i < list.size, list[i].start <= at < list[i].end
  require track.is_in_step(list, tally, i, at), i == 0 or at > end_of(list, i)
  claim track.is_in_step(list, tally, i, at + 1)

  spec start = list[i].start
  prove track.has_run(start, list[i].end, format.level_of(list, i + 1, track.step()))
  prove track.lowest(start, at + 1) <= track.highest(start, at + 1)
  prove track.lane_after(at).ends_at(track.below(at), track.above(at)) == (at == start)
  prove track.entry_at(at) == if at == start { track.lane_after(at).entry() } else { no_entry() }
}

// At the end of a run, its entry brings the totals up to date.
proof fn run_ends(track: Track, list: [Run], tally: Tally, i: Int) {
  require track.has_runs(list), 0 <= i < list.size, track.is_in_step(list, tally, i, list[i].end)

  spec end = list[i].end
  spec lane = track.lane_after(end)
  claim lane.low == format.level_of(list, i + 1, track.step())
  claim end == track.values.size or lane.ends_at(track.below(end), track.above(end))
  claim track.total(end + 1, tally) == track.done(list, i + 1, tally)

  spec fields = format.all_fields(list, track.step())
  prove track.has_run(list[i].start, end, format.level_of(list, i + 1, track.step()))
  prove track.entry_at(end) == lane.entry()
  prove lane.low != lane.previous by {
    if i > 0 and list[i].start == list[i - 1].end { level_changes(track, list, i) }
  }

  prove fields[i] == format.fields_of(list, i, track.step())
  prove fields[i].0 == list[i].start - end_of(list, i) and fields[i].1 == lane.length - 1
  total_grows(fields, i, tally)
}

// A run can't have the level of one that it touches, or that one would have gone on.
proof fn level_changes(track: Track, list: [Run], i: Int) {
  require track.has_runs(list), 0 < i < list.size, list[i].start == list[i - 1].end
  claim format.level_of(list, i, track.step()) != format.level_of(list, i + 1, track.step())

  spec (before, at) = (list[i - 1].start, list[i].start)
  prove track.lowest(at, at + 1)
    <= format.level_of(list, i + 1, track.step())
    <= track.highest(at, at + 1)
}

proof fn total_grows(fields: [Fields], i: Int, tally: Tally) {
  require 0 <= i < fields.size, fields[i].2 > 0
  claim fields_total(fields[..i + 1], tally)
    == fields_total(fields[..i], tally)
      + Entry { length: width(fields[i].0), change: 0 }.weight(tally)
      + Entry { length: width(fields[i].1), change: width(fields[i].2) }.weight(tally)
}
