import /tests/plain/records
import /tests/samples

import ./record

// Returns how many of the series could be measured.
fn checked_count(series: [[i32]], tolerances: [u32]) -> Size {
  measures = measure(series, tolerances)
  for i, each in measures {
    found = each else continue
    expect record.size(tolerances[i], none, found) == records.alone(series[i], tolerances[i]).size
  }

  measures.count(each => each is not none)
}

test "a measure gives a record's exact size" (seed: u32) {
  window = samples.any_window(seed, 16, 400)
  if window.is_empty() { return }
  _ = checked_count(window.map(each => each.readings[..]), window.map(each => each.tolerance))
}

test "levels are exact on either side of a step, to the ends of the range" (
  tolerance: u32,
  shift: u8,
) {
  step = Int(tolerance >> (13 + shift % 19)) + 1
  top = Int(limit - 1).round_down(step)
  edges = [
    -limit,
    -top - 1,
    -top,
    -top + 1,
    -step,
    -1,
    0,
    1,
    step,
    top - 1,
    top,
    top + 1,
    limit - 1,
  ]
  series = List.filled_by(width, lane => {
    List.filled_by(
      60,
      at => i32(edges[(at * at / 7 + at * lane / 4) % edges.size].clamp(-limit, limit - 1)),
    )
  })

  expect checked_count(series.map(each => each[..]), List.filled(width, u32(step - 1))) == width
}

test "a series that's out of range doesn't spoil the others" {
  steady = List.filled_by(40, at => i32(at * at))
  var wild = copy steady
  wild[39] = each(i32(limit), -limit - 1, i32.min_value(), i32.max_value())
  expect checked_count([steady[..], wild[..], steady[..], steady[..]], [3, 3, u32(limit), 0]) == 2
}

test "the longest series is measured, and a longer one isn't" {
  set_time_limit(120s)
  jumpy = List.filled_by(max_samples + 1, at => i32(if at % 2 == 0 { -limit } else { limit - 1 }))
  late = List.filled_by(max_samples + 1, at => i32(at / (max_samples - 1)))
  expect checked_count([jumpy[..max_samples], late[..max_samples]], [0, 0]) == 2
  expect checked_count([jumpy[..], late[..]], [0, 0]) == 0
}
