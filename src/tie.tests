import ./record { Link }

const strictness = Strictness { margin: 10, min_readings: 2 }
const other = [i32(100), 300, 200, 500, 400, 600]
const doubled = Tie { companion: 7, line: Line { scale: 131_072, offset: 0 } }

// The readings come ten times over, as in the shortest window that the watch learns from.
fn learned(own_once: [i32], from_once: [i32]) -> Tie? {
  own = List.filled_by(60, at => own_once[at % 6])
  from = List.filled_by(60, at => from_once[at % 6])
  sources = [Source(own), Source(from)]
  movements = [Movement.of(Points.of(own)), Movement.of(Points.of(from))]
  first = Sensor { source: sources[0], movement: movements[0] }
  second = Sensor { source: sources[1], movement: movements[1] }
  learn(Pair { own: first, other: second }, 7, strictness)
}

fn parted(own: [i32], from: [i32]) -> Parting? {
  doubled.parting(Source(own), Source(from), strictness)
}

test "a tie is learned from a copy, and not from a stranger or a flat sensor" {
  expect learned([200, 600, 400, 1000, 800, 1200], other) == doubled
  expect learned([900, 100, 500, 700, 0, 300], other) is none
  expect learned(other, [5, 5, 5, 5, 5, 5]) is none
}

test "sensors part when enough readings are past the margin" {
  expect parted([210, 590, 410, 990, 810, 1190], other) is none
  expect parted([200, 600, 9000, 1000, 800, 1200], other) is none
  expect parted([200, 610, 411, 1000, 770, 1200], other)
    == Parting { first_sample: 2, deviation: -30 }
}

test "rounding is the sensor's tolerance, and its companion's scaled and rounded up" {
  halved = Tie { companion: 7, line: Line { scale: each(i32(32_768), -32_768), offset: 0 } }
  expect halved.rounding(3, 25) == 16
    and halved.rounding(3, 0) == 3
    and halved.rounding(0, 24) == 12

  steepest = Tie { companion: 7, line: Line { scale: i32.min_value(), offset: 0 } }
  expect steepest.rounding(u32.max_value(), u32.max_value()) == 32_769 * Int(u32.max_value())
}

test "a reading is only off if it's past the rounding too" {
  own = Source([211, 630, 431, 1000, 760, 1200])
  allowing = Strictness { ..strictness, rounding: 30 }
  expect doubled.parting(own, Source(other), allowing)
    == Parting { first_sample: 2, deviation: -40 }
  expect doubled.parting(own, Source(other), Strictness { ..allowing, rounding: each(31, 1 << 32) })
    is none
}

test "in a short window, all of the readings are enough" {
  expect parted([250], [100]) == Parting { first_sample: 0, deviation: 50 }
  expect parted([], []) is none
}

test "outlines never vouch for a margin that a reading is past" (
  readings: List<(i8, i8, i8)>,
  scales: [i16; 3],
  offset: i8,
) {
  lines = scales.map(scale => Line { scale: i32(scale) * 7, offset })
  leader = Source(readings.map(each => i32(each.0)))
  own = readings.map(each => i32(lines[0].predict(each.0) + each.1 / 100))
  companion = readings.map(each => i32(lines[1].predict(each.0) + each.2 / 100))
  bytes = window.write(readings.size, [
    record.alone(leader.readings, 0).bytes(),
    record.following(own, 0, Link { leader: 0, line: lines[0] }, leader).bytes(),
    record.following(companion, 0, Link { leader: 0, line: lines[1] }, leader).bytes(),
  ])

  stored = window.read(bytes, 3 * max(readings.size, 1))
  rebuilder = Rebuilder(stored)
  outlines = [1, 2].map(sensor => rebuilder.outline(sensor) else panic("it's a follower"))
  tie = Tie { companion: 2, line: lines[2] }
  furthest = List.filled_by(own.size, at => tie.line.residual(companion[at], own[at]).abs()).max()
    else return
  expect furthest == 0 or not tie.surely_holds(outlines[0], outlines[1], u32(furthest - 1))
  expect tie.surely_holds(outlines[0], outlines[1], u32(furthest + 30))
}
