// Missing readings have to come back missing, and what's left in their places mustn't matter.

import racksensors { HasGaps, NoSuchSample, Series }

// Leaves a value in place of each reading that's none.
fn marked(shown: [i32?], left: i32, tolerance: u32 = 0) -> Series {
  Series {
    tolerance,
    readings: shown.map(each => each else left),
    missing: List<Size>.filled_by(shown.size, at => at).filter(at => shown[at] is none),
  }
}

test "gaps come back just as they went in, and an unmarked -127 is a reading" {
  shown: List<List<i32?>> = [
    [2000, none, none, 2030, -12_700, none],
    [none, none, none, none, none, none],
    [none, 2100, 2110, 2120, 2130, 2140],
  ]

  bytes = racksensors.encode(shown.map(each => marked(each, 0)))
  expect racksensors.encode(shown.map(each => marked(each, i32.min_value()))) == bytes

  window = racksensors.decode(bytes, max_readings: 18)
  expect window.all_readings_with_gaps() == shown
  expect window.missing(0) == [1, 2, 5]
  expect window.readings(2) fails HasGaps { sensor: 2 }
  expect window.all_readings() fails HasGaps { sensor: 0 }
  expect racksensors.decode(bytes, max_readings: 17) fails :too_many_readings(17)
}

test "samples can be marked in any order, and more than once, but not past the end" {
  series = Series { tolerance: 0, readings: [5, 6, 7, 8, 9], missing: [0, 1, 4] }
  expect racksensors.encode([Series { ..series, missing: [4, 1, 0, 4, 1] }])
    == racksensors.encode([series])
  expect racksensors.encode([series, Series { ..series, missing: [4, 5] }]) fails NoSuchSample {
    sensor: 1,
    sample: 5,
  }
}

test "only a window with gaps has version 2, which older readers refuse" {
  expect racksensors.encode([marked([1, 2], 0)])[3] == 1
  expect racksensors.encode([marked([1, 2], 0), marked([1, none], 0)])[3] == 2
}

test "any readings and gaps come back, whatever is left in the gaps" (
  rows: List<(u32, [i32?; 12])>,
  left: i32,
) {
  bytes = racksensors.encode(rows.map(((tolerance, shown)) => marked(shown, left, tolerance)))
  expect bytes == racksensors.encode(rows.map(((tolerance, shown)) => marked(shown, 0, tolerance)))

  for sensor, found in racksensors.decode(bytes).all_readings_with_gaps() {
    (tolerance, shown) = rows[sensor]
    for at, each in shown {
      expect (found[at] is none) == (each is none)
      if found[at] is some(rebuilt) and each is some(reading) {
        expect (Int(rebuilt) - reading).abs() <= tolerance
      }
    }
  }
}
