// Covers a series with runs of one amount each, so that no value is missed by more than a
// tolerance. A value that no run covers is taken as 0, so a series that stays near 0 needs no runs.
//
// Amounts are multiples of a step, which is one more than the tolerance. That's the widest grid on
// which a value can go to the level above it or the one below, so that noise around a level
// doesn't end a run.

import masks
import cpu/simd512

// What's left of a reading once its prediction is taken off.
pub type Residual = Int where -(1 << 48) <= it <= 1 << 48
pub type Amount = Int where -(1 << 49) <= it <= 1 << 49
pub type Step = Int where 1 <= it <= 1 << 32

// Adds an amount to the readings from start up to, but not including, end.
pub data Run { start: Size, end: Size, amount: Amount } where start < end

pub fn step_for(tolerance: u32) -> Step { Int(tolerance) + 1 }

pub simd fn cover(values: [Residual], tolerance: u32) -> List<Run> {
  // A run starts at a value that 0 misses, and is close enough to each value that it covers.
  claim every run in result { is_sound(run, values, tolerance) }

  // Runs are in order, and 0 is close enough to each value before, between and after them.
  claim every i in 0..result.size {
    is_near(values, end_of(result, i), result[i].start, 0, tolerance)
  }

  claim is_near(values, end_of(result, result.size), values.size, 0, tolerance)
  claim are_on_grid(result, tolerance)
  claim every run in result { is_longest(run, values, tolerance) }

  step = step_for(tolerance)
  var runs = List<Run>(), start = reach(values, 0, 0, tolerance)
  while start < values.size {
    invariant is_near(values, end_of(runs, runs.size), start, 0, tolerance)
    invariant start == values.size or values[start].abs() > tolerance
    decreases values.size - start

    below = values[start].round_down(step)
    prove below == level_below(values[start], tolerance) * step
    above = below + step
    end_below = reach(values, start + 1, below, tolerance)
    end_above = reach(values, start, above, tolerance)
    end = max(end_below, end_above)
    runs.push(Run { start, end, amount: if end_above > end_below { above } else { below } })
    start = reach(values, end, 0, tolerance)
  }

  runs
}

// Returns the first position, from start on, whose value is too far from the amount.
inline fn reach(values: [Residual], start: Size, amount: Amount, tolerance: u32) -> Size {
  require start <= values.size
  claim is_near(values, start, result, amount, tolerance)
  claim result == values.size or (values[result] - amount).abs() > tolerance

  for at in start..values.size {
    if (values[at] - amount).abs() > tolerance { return at }
  }

  values.size
}

// How many values are tested at once.
const stride = 32

// Returns the same runs as cover, in a fraction of the time, if the values and the tolerance are
// under narrow.limit in size.
pub simd fn cover_narrow(values: [i32], tolerance: u32) -> List<Run> {
  require tolerance < 1 << 29
  claim every run in result { is_sound(run, values, tolerance) }
  claim every i in 0..result.size {
    is_near(values, end_of(result, i), result[i].start, 0, tolerance)
  }

  claim is_near(values, end_of(result, result.size), values.size, 0, tolerance)
  claim are_on_grid(result, tolerance)
  claim every run in result { is_longest(run, values, tolerance) }

  simd512.enable()
  if tolerance == 0 { return cover_exactly(values) }

  step = step_for(tolerance)
  var runs = List<Run>(), start = reach_narrow(values, 0, 0, tolerance)
  runs.reserve(stride)
  while start < values.size {
    invariant is_near(values, end_of(runs, runs.size), start, 0, tolerance)
    invariant start == values.size or Int(values[start]).abs() > tolerance
    decreases values.size - start

    below = Int(values[start]).round_down(step)
    prove below == level_below(values[start], tolerance) * step
    above = below + step
    end_below = reach_narrow(values, start, below, tolerance)
    end_above = reach_narrow(values, start, above, tolerance)
    end = max(end_below, end_above)
    runs.push(Run { start, end, amount: if end_above > end_below { above } else { below } })
    start = reach_narrow(values, end, 0, tolerance)
  }

  runs
}

inline fn reach_narrow(values: [i32], start: Size, amount: Int, tolerance: u32) -> Size {
  require start <= values.size, amount.abs() <= 1 << 30, tolerance < 1 << 29
  claim is_near(values, start, result, amount, tolerance)
  claim result == values.size or (values[result] - amount).abs() > tolerance

  // A value that's below the lowest wraps around, so one comparison tests both ends.
  (lowest, width) = (i32(amount - tolerance), 2 * tolerance)
  var at = start
  while at + stride <= values.size {
    invariant is_near(values, start, at, amount, tolerance)

    block = values[at..at + stride]
    misses = masks.bitmask_x32(k => u32.wrap(block[k] -% lowest) > width)
    if misses != 0 { return at + misses.trailing_zeros() }
    at += stride
  }

  while at < values.size and u32.wrap(values[at] -% lowest) <= width { at += 1 }
  at
}

// With no tolerance, most runs have only a value or two, so there's nothing to gain by looking
// ahead.
fn cover_exactly(values: [i32]) -> List<Run> {
  claim every run in result { is_sound(run, values, 0) }
  claim every i in 0..result.size { is_near(values, end_of(result, i), result[i].start, 0, 0) }

  claim is_near(values, end_of(result, result.size), values.size, 0, 0)
  claim every run in result { is_longest(run, values, 0) }

  var runs = List<Run>(), start: Size = 0
  runs.reserve(values.size)
  for at, value in values {
    invariant is_near(values, end_of(runs, runs.size), start, 0, 0)
    invariant if at < values.size {
      is_near(values, start, at + 1, values[at], 0)
    } else {
      start == at
    }

    if at + 1 < values.size and values[at + 1] == value { continue }
    if value != 0 { runs.push(Run { start, end: at + 1, amount: value }) }
    start = at + 1
  }

  runs
}

pub spec fn is_near(values: [Int], start: Int, end: Int, amount: Int, tolerance: Int) -> Bool {
  0 <= start <= end <= values.size
    and every at in start..end { (values[at] - amount).abs() <= tolerance }
}

pub spec fn is_sound(run: Run, values: [Int], tolerance: Int) -> Bool {
  is_near(values, run.start, run.end, run.amount, tolerance) and values[run.start].abs() > tolerance
}

// Of the two levels around its first value, a run has the one that lasts longer, or the lower one
// if they tie. It goes on for as long as that lasts.
pub spec fn is_longest(run: Run, values: [Int], tolerance: u32) -> Bool {
  first = values.get(run.start) else return false
  below = level_below(first, tolerance) * (Int(tolerance) + 1)
  above = below + tolerance + 1
  not is_near(values, run.start, run.end + 1, below, tolerance)
    and not is_near(values, run.start, run.end + 1, above, tolerance)
    and (run.amount == below
      or run.amount == above and not is_near(values, run.start, run.end, below, tolerance))
}

// The highest level that isn't above a value, in steps.
pub spec fn level_below(value: Int, tolerance: u32) -> Int {
  opaque

  claim result * (Int(tolerance) + 1) <= value <= result * (Int(tolerance) + 1) + tolerance

  value.floor_div(Int(tolerance) + 1)
}

// They're the very runs that `cover` makes.
pub spec fn are_greedy(runs: [Run], values: [Int], tolerance: u32) -> Bool {
  opaque
  (every run in runs {
    is_sound(run, values, tolerance) and is_longest(run, values, tolerance)
  })
    and (every i in 0..runs.size {
      is_near(values, end_of(runs, i), runs[i].start, 0, tolerance)
    })
    and is_near(values, end_of(runs, runs.size), values.size, 0, tolerance)
}

pub proof fn greedy_is_unique(a: [Run], b: [Run], values: [Int], tolerance: u32) {
  require are_greedy(a, values, tolerance), are_greedy(b, values, tolerance)
  claim a == b

  prove every count in 0..min(a.size, b.size) + 1 { a[..count] == b[..count] } by {
    if count > 0 {
      prove end_of(a, count - 1) == end_of(b, count - 1)
      prove a[count - 1] == b[count - 1]
    }
  }
}

// Where the first so many runs end.
pub spec fn end_of(runs: [Run], count: Int) -> Int {
  if 0 < count <= runs.size { runs[count - 1].end } else { 0 }
}

pub spec fn are_on_grid(runs: [Run], tolerance: Int) -> Bool {
  tolerance >= 0 and every run in runs { run.amount % (tolerance + 1) == 0 }
}

// No two runs overlap, and none goes past the last sample.
pub spec fn are_in_order(runs: [Run], samples: Int) -> Bool {
  every i in 0..runs.size { end_of(runs, i) <= runs[i].start and runs[i].end <= samples }
}

// What the first so many runs add to the value at a position.
pub spec fn amount_at(runs: [Run], count: Int, at: Int) -> Int {
  decreases count

  if not 0 < count <= runs.size { return 0 }
  run = runs[count - 1]
  if run.start <= at < run.end { run.amount } else { amount_at(runs, count - 1, at) }
}

// The runs bring every value to within the tolerance, and each starts at one that was outside it.
// The values at the missing positions don't count, and no run starts at one.
pub spec fn covers(runs: [Run], values: [Int], tolerance: Int, missing: [Size]) -> Bool {
  are_in_order(runs, values.size)
    and are_on_grid(runs, tolerance)
    and (every run in runs {
      values[run.start].abs() > tolerance and not missing.has(run.start)
    })
    and every at, value in values {
      missing.has(at) or (value - amount_at(runs, runs.size, at)).abs() <= tolerance
    }
}

pub proof fn nothing_follows_runs(runs: [Run], samples: Int, count: Int) {
  require are_in_order(runs, samples), 0 <= count <= runs.size
  claim every at in end_of(runs, count)..samples { amount_at(runs, count, at) == 0 }
  decreases count

  if count > 0 { nothing_follows_runs(runs, samples, count - 1) }
}

pub proof fn sound_runs_cover(runs: [Run], values: [Int], tolerance: Int) {
  require every run in runs { is_sound(run, values, tolerance) }
  require every i in 0..runs.size {
    is_near(values, end_of(runs, i), runs[i].start, 0, tolerance)
  }

  require is_near(values, end_of(runs, runs.size), values.size, 0, tolerance)
  require are_on_grid(runs, tolerance)
  claim covers(runs, values, tolerance, [])

  prove every count in 0..runs.size + 1 {
    every at in 0..end_of(runs, count) {
      (values[at] - amount_at(runs, count, at)).abs() <= tolerance
    }
  } by {
    if count > 0 { nothing_follows_runs(runs, values.size, count - 1) }
  }
}

// No run starts at a value that repeats the one before, so it doesn't matter what was really there.
pub proof fn bridged_runs_cover(
  runs: [Run],
  bridged: [Int],
  values: [Int],
  tolerance: u32,
  missing: [Size],
) {
  require are_greedy(runs, bridged, tolerance),
    are_on_grid(runs, tolerance),
    bridged.size == values.size
  require every at, value in bridged {
    value == if not missing.has(at) { values[at] } else if at == 0 { 0 } else { bridged[at - 1] }
  }

  claim covers(runs, values, tolerance, missing)

  sound_runs_cover(runs, bridged, tolerance)
}
