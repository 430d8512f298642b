import /src/series { Series }
import /tests/plain/records
import /tests/samples

fn read_back(bytes: [u8], samples: Size) -> Record? {
  var reader = low_bits.reader(bytes)
  found = try read(edit reader, samples)
  expect reader.remaining() == 0
  found
}

test "a record, worked by hand" {
  // From the right: a tolerance of 9, no leader, and no runs.
  expect alone([0, 5], 9).bytes() == [0b1_0_1001_1]

  // A tolerance of 9, no leader, and one run with no space. Its orders are 1 and 3, its length less
  // one is 1, and its change of 2 steps has the code 4.
  expect alone([20, 25], 9).bytes() == [0b10_0_1001_1, 0b1_11_1_01_1_0, 0b100_1_1]
}

test "a sensor alone reads back within its tolerance" (readings: List<i32>, tolerance: u32) {
  stored = alone(readings, tolerance)
  expect read_back(stored.bytes(), readings.size) == stored

  rebuilt = stored.rebuild_alone(readings.size)
  for at, reading in readings { expect (Int(rebuilt[at]) - reading).abs() <= tolerance }
}

test "the ends of the range come back" {
  readings = [i32.max_value(), i32.min_value(), i32.max_value(), 0]
  expect alone(readings, 0).rebuild_alone(4) == readings
  expect alone(readings, 999).rebuild_alone(4)[1] == i32.min_value()
}

test "a record that's cut short, or longer than its window, is refused" {
  bytes = alone([100, 200, 0, 300], 3).bytes()
  for size in 0..bytes.size { expect read_back(bytes[..size], 4) is none }
  expect read_back(bytes, 3) is none
}

test "a follower is only corrected where it breaks away" {
  leader = [i32(100), 200, 300, 400, 500]
  link = Link { leader: 7, line: Line { scale: 32_768, offset: 10 } }
  stored = following([62, 108, 200, 251, 260], 3, link, Source(leader))
  expect stored.runs == [Run { start: 2, end: 4, amount: 40 }]
  expect stored.rebuild_from(Source(leader)) == [60, 110, 200, 250, 260]
}

test "a follower reads back within its tolerance, whatever its line" (
  points: List<(i32, i32)>,
  tolerance: u32,
  leader: u32,
  fitted: Line,
) {
  xs = points.map(point => point.0)
  ys = points.map(point => point.1)
  stored = following(ys, tolerance, Link { leader, line: fitted }, Source(xs))
  expect read_back(stored.bytes(), ys.size) == stored

  rebuilt = stored.rebuild_from(Source(xs))
  for at, y in ys { expect (Int(rebuilt[at]) - y).abs() <= tolerance }
}

test "an exact record is never under its floor" (readings: List<i32>) {
  expect exact_size_floor(readings) == records.exact_size_floor(readings)
  expect exact_size_floor(readings) <= alone(readings, 0).bytes().size
}

test "the floor is close for a noisy sensor" {
  readings = List.filled_by(800, at => i32(2200 + at * at % 41))
  expect exact_size_floor(readings) * 4 > alone(readings, 0).bytes().size * 3
}

test "a record has the plain version's bytes and readings" (
  seed: u32,
  scale: i32,
  shift: u8,
  offset: i16,
) {
  window = samples.any_window(seed, 6, 300)
  link = Link { leader: 0, line: Line { scale: 65_536 + (scale >> (1 + shift % 31)), offset } }
  for each in window {
    Series { tolerance, readings, .. } = each
    leader = window[0].readings
    expect alone(readings, tolerance).bytes() == records.alone(readings, tolerance)
    stored = following(readings, tolerance, link, Source(leader))
    expect stored.bytes() == records.following(readings, tolerance, link, leader)
    expect stored.rebuild_from(Source(leader)) == records.rebuilt(link, stored.runs, leader)
  }
}

// Reads a record that was written field by field. A field with no order is one bit.
fn forged(fields: [(Code, Order?)]) -> Record? {
  var writer = Writer.new()
  for (code, order) in fields {
    if order is some(each) { codes.put(edit writer, code, each) } else { writer.put(code, 1) }
  }

  read_back(writer.finish(), 9)
}

fn forged_follower(tolerance: Code, scale: Int, offset: Int) -> Record? {
  (scale_code, offset_code) = (codes.from_signed(scale - 65_536), codes.from_signed(offset))
  forged([(tolerance, 4), (1, none), (0, 10), (scale_code, 14), (offset_code, 10), (0, 0)])
}

// It has one run, which starts at the first sample.
fn forged_run(tolerance: Code, length: Code, steps: Int, order: Code = 0) -> Record? {
  written = Order(min(order, 56))
  start: List<(Code, Order?)> = [(tolerance, 4), (0, none), (1, 0), (0, none), (0, 2), (order, 2)]
  forged(start + [(length - 1, 0), (codes.from_signed(steps), written)])
}

test "each field is read up to the end of its range, and refused past it" {
  past = each(0, 1)
  records = [
    forged_follower(0xffff_ffff + past, 0, 0),
    forged_follower(0, 0x7fff_ffff + past, 0),
    forged_follower(0, -0x8000_0000 - past, 0),
    forged_follower(0, 0, (1 << 47) + past),
    forged_follower(0, 0, -(1 << 47) - past),
    forged_run(0, 9 + past, 1),
    forged_run(0, 1, (1 << 49) + past),
    forged_run(0, 1, -(1 << 49) - past),
    forged_run(0xffff_ffff, 1, 1 << (17 + 30 * past)),
    forged_run(0, 1, 1, 56 + past),
  ]

  expect records.map(found => found is none) == List.filled(records.size, past == 1)
}
