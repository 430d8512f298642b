// A gap is a stretch of a sensor's missing readings. It's held as a run whose amount is 0, so that
// a list of gaps can be written and read as a record's runs are.

import ./runs { Run }

pub spec fn has(gaps: [Run], at: Int) -> Bool {
  any gap in gaps { gap.start <= at < gap.end }
}

// They can be in any order, and overlap, as those of two sensors do.
pub spec fn fit(gaps: [Run], samples: Int) -> Bool {
  every gap in gaps { gap.end <= samples }
}

// Returns the gaps that some missing samples make, in order. The samples can be in any order.
pub fn of(missing: [Size]) -> List<Run> {
  require missing.all(at => at < 1 << 56)
  claim never panics
  claim result.is_empty() == missing.is_empty()
  claim every at: Size { has(result, at) == missing.has(at) }
  claim every gap in result {
    gap.amount == 0 and missing.has(gap.start) and missing.has(gap.end - 1)
  }

  claim every i in 1..result.size { result[i - 1].end < result[i].start }

  in_order = missing.sorted()
  var found = List<Run>()
  for i, at in in_order {
    invariant every each: Size { has(found, each) == in_order[..i].has(each) }

    if edit found.last() is some(gap) and at <= gap.end {
      gap.end = at + 1
    } else {
      found.push(Run { start: at, end: at + 1, amount: 0 })
    }
  }

  found
}

// Carries the value before each gap across it. A gap at the very start gets `first`.
pub fn bridge<T: Plain + Equal>(edit values: [T], gaps: [Run], first: T) {
  require gaps.all(gap => gap.end <= values.size)
  proved require every i in 1..gaps.size { gaps[i - 1].end < gaps[i].start }
  claim never panics
  claim every at, value in values {
    value
      == if not has(gaps, at) { (old values)[at] } else if at == 0 { first } else { values[at - 1] }
  }

  for gap in gaps {
    before = if gap.start == 0 { first } else { values[gap.start - 1] }
    values[gap.start..gap.end].fill(before)
  }
}

// Returns two sensors' readings at just the samples that are outside the gaps.
pub fn outside(xs: [i32], ys: [i32], gaps: [Run]) -> (List<i32>, List<i32>) {
  require xs.size == ys.size, gaps.all(gap => gap.end <= xs.size)
  claim never panics
  claim result.0.size == result.1.size
  claim (every x in result.0 { xs.has(x) }) and every y in result.1 { ys.has(y) }

  var kept_xs = List<i32>(), kept_ys = List<i32>(), start: Size = 0
  kept_xs.reserve_exact(xs.size)
  kept_ys.reserve_exact(xs.size)
  for gap in gaps.sorted_by(gap => gap.start) {
    if start < gap.start {
      kept_xs.extend(xs[start..gap.start])
      kept_ys.extend(ys[start..gap.start])
    }

    start = max(start, gap.end)
  }

  kept_xs.extend(xs[start..])
  kept_ys.extend(ys[start..])
  (kept_xs, kept_ys)
}

// Returns whether each sample is in a gap.
pub fn mask(gaps: [Run], samples: Size) -> List<Bool> {
  proved require fit(gaps, samples)
  claim never panics
  claim result.size == samples and every at, is_missing in result { is_missing == has(gaps, at) }

  var found = List.filled(samples, false)
  for gap in gaps { found[gap.start..gap.end].fill(true) }

  found
}

// Returns how many samples are outside the gaps.
pub fn count_outside(gaps: [Run], samples: Size) -> Size {
  proved require fit(gaps, samples)
  claim never panics
  claim result == range_list(0, samples).count(at => not has(gaps, at))

  if gaps.is_empty() { samples } else { mask(gaps, samples).count(is_missing => not is_missing) }
}

// Returns the values, with none in place of each that's in a gap.
pub fn shown_in(values: [i32], gaps: [Run]) -> List<i32?> {
  proved require fit(gaps, values.size)
  claim never panics
  claim are_shown(result, values, gaps)

  var found = values.map(value => some(value))
  for gap in gaps { found[gap.start..gap.end].fill(none) }

  found
}

pub spec fn are_shown(shown: [i32?], values: [i32], gaps: [Run]) -> Bool {
  shown.size == values.size and every at, value in values {
    shown[at] == if has(gaps, at) { none } else { some(value) }
  }
}
