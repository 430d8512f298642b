import /tests/plain/records
import /tests/samples

import ./record

// Returns how many of the series could be measured.
fn checked_count(series: [[i32]], tolerances: [u32]) -> Size {
  measures = measure(series, tolerances)
  for i, each in measures {
    found = each else continue
    expect record.size(tolerances[i], none, found) == records.alone(series[i], tolerances[i]).size
  }

  measures.count(each => each is not none)
}

test "a measure gives a record's exact size" (seed: u32) {
  window = samples.any_window(seed, batch_size, 400)
  if window.is_empty() { return }
  _ = checked_count(window.map(each => each.readings[..]), window.map(each => each.tolerance))
}

test "every value in a lane gets its exact level" (tolerance: u16) {
  step = tolerance % (max_tolerance + 1) + 1
  grids = Grids([[i32(0)][..]], [u32(step - 1)])
  for start in 0..span by step {
    for value in [start, min(start + step, span) - 1] {
      expect grids.grid(0).level(u16(value)) == start / step
    }
  }
}

test "a series can swing across a whole lane, near zero or far from it" (
  tolerance: u16,
  shift: u8,
) {
  step = Int((tolerance % (max_tolerance + 1)) >> (shift % 13)) + 1
  series = List.filled_by(batch_size, lane => {
    first = (lane % 3 - 1) * 100 * (step - 1)
    low = (first - span / 2).round_down(step)
    edges = [first, low, low + 1, first - step, first + 1, first + step, low + span - step]
    List.filled_by(60, at => i32(edges[(at * at / 7 + at * lane / 4) % edges.size]))
  })

  tolerances = List.filled(batch_size, u32(step - 1))
  expect checked_count(series.map(each => each[..]), tolerances) == batch_size
}

test "a series that doesn't fit in a lane doesn't spoil the others" {
  steady = List.filled_by(40, at => i32(at * at))
  far = List.filled(40, each(i32(20_000), -20_000, i32.min_value()))
  var wild = copy steady
  wild[39] = each(i32(span / 2), -span / 2 - 1, 0x1_0000, i32.min_value(), i32.max_value())
  series = [steady[..], wild[..], steady[..], steady[..], far[..]]
  expect checked_count(series, [3, 3, max_tolerance + 1, 0, 0]) == 2
}

test "the longest series is measured, and a longer one isn't" {
  set_time_limit(120s)
  jumpy = List.filled_by(max_samples + 1, at => i32([0, -16_000, 16_000][at % 3]))
  late = List.filled_by(max_samples + 1, at => i32(at / (max_samples - 1)))
  steady = List.filled(max_samples + 1, i32(5))
  series = [jumpy[..], late[..], steady[..]]
  expect checked_count(series.map(each => each[..max_samples]), [0, 0, 0]) == 3
  expect checked_count(series, [0, 0, 0]) == 0
}

test "a series that leaves its lane for good is only skipped, wherever it started" {
  first = i32(each(-span / 2, 0, span / 2) + each(-3, 0, 3))
  series = List.filled_by(200, at => if at == 0 { first } else { 1_000_000 })
  expect checked_count([series[..], series[..], series[..]], [3, 7, 25]) == 0
}
