import codec

fn follower_of(leader: Size) -> List<u8> {
  link = record.Link { leader, line: Line { scale: 131_072, offset: 100 } }
  record.following([110, 90, 150], 1, link, Source([5, -5, 5])).bytes()
}

fn gap(start: Size, end: Size) -> Run { Run { start, end, amount: 0 } }

const sample_gaps: Table = [[], [gap(0, 1), gap(2, 3)], [gap(1, 2)]]

fn sample_window(table: Table = []) -> List<u8> {
  write(
    3,
    [record.alone([210, 215, 260], 9).bytes(), follower_of(2), record.alone([5, -5, 5], 0).bytes()],
    table,
  )
}

// Gives contents a valid header and checksum, as an attacker could.
fn sealed(contents: [u8], version: u8 = 1) -> List<u8> {
  var bytes = concat(["RSL", [version], contents])
  bytes.put_le32(crc.crc32(0, bytes))
  bytes
}

test "a window reads back" {
  window = read(sample_window(), 9)
  expect window.sensors() == 3 and window.samples == 3
  expect window.all_readings() == [[210, 210, 260], [110, 90, 150], [5, -5, 5]]
  expect window.readings(0) == [210, 210, 260] and window.readings(1) == [110, 90, 150]

  sensors = [0, 1, 2]
  expect sensors.map(sensor => window.role(sensor)) == [:alone, :follower(2), :leader]
  expect sensors.map(sensor => window.tolerance(sensor)) == [9, 1, 0]
  expect window.corrections(0) == [] and window.corrections(2) == []
  expect window.corrections(1) == [Run { start: 2, end: 3, amount: 40 }]
  expect window.stored_size(1) == follower_of(2).size
}

test "a follower of itself, of a follower or of a missing sensor is refused" {
  leader = record.alone([5, -5, 5], 0).bytes()
  expect read(write(3, [leader, follower_of(0), follower_of(each(1, 2, 3))]), 9) fails :malformed
}

test "any flipped bit or lost ending is refused" {
  bytes = sample_window(each(Table(), sample_gaps))
  for size in 0..bytes.size { expect read(bytes[..size], 9) fails _ }
  for bit in 0..8 * bytes.size {
    var flipped = copy bytes
    flipped[bit / 8] ^= u8(1) << (bit % 8)
    expect read(flipped, 9) fails _
  }
}

test "a refusal says why" {
  bytes = sample_window()
  contents = bytes[4..bytes.size - 4]
  expect read("sensor,reading", 9) fails :not_a_window
  expect read(concat(["RSL", [u8(3)], bytes[4..]]), 9) fails :unknown_version(3)
  expect read(bytes[..bytes.size - 1], 9) fails :wrong_checksum
  expect read(sealed(contents[..contents.size - 1]), 9) fails :malformed
  expect read(sealed(concat([contents, [u8(0)]])), 9) fails :malformed
  expect read(bytes, 8) fails :too_many_readings(8)
}

test "a forged window is refused, or can be rebuilt" (changes: List<(u8, u8)>) {
  var contents = copy checked_contents(sample_window())
  for (at, byte) in changes { contents[at % contents.size] = byte }

  window = read(sealed(contents), 10_000) catch _ { return }
  for sensor in 0..window.sensors() { expect window.readings(sensor).size == window.samples }
}

// History that's on disk has to stay readable, so these bytes mustn't change within a version.
test "version 1 of the format" {
  expect codec.hex(sample_window())
    == "52534c0107e000001389a95a016301200080c8b8d18e02018bac9d12aede2a62"
}

// A sealed window whose header says one thing, whatever its records are.
fn with_header(sensors: codes.Code, samples: codes.Code, records: [[u8]]) -> List<u8> {
  var writer = low_bits.Writer.new()
  codes.put(edit writer, sensors, 12)
  codes.put(edit writer, samples, 12)
  sealed(concat([writer.finish(), concat(records)]))
}

test "a window has exactly as many records as its header counts" {
  (counted, present) = (each(0..4), each(0..4))
  stored = record.alone([210, 215, 260], 9).bytes()
  bytes = with_header(counted, 3, List.filled_by(present, _ => stored[..]))
  if counted == present {
    expect read(bytes, 9).sensors() == counted
  } else {
    expect read(bytes, 9) fails :malformed
  }
}

test "records that the header doesn't count can't get past max_readings" {
  steady = record.alone([0], 0).bytes()
  expect read(with_header(each(0, 1), 1000, [steady, steady]), 1000) fails :malformed
}

test "a header's counts can be as large as a code" {
  most = (1 << 56) - 1
  expect read(with_header(most, 0, []), most) fails :malformed
  expect read(with_header(most, 0, []), 0) fails :too_many_readings(0)
  expect read(with_header(most, most, []), 1 << 56) fails :too_many_readings(_)
  expect read(with_header(0, most, []), 0).all_readings() == []
}

test "a header that's cut short, or has fewer samples than a record, is refused" {
  header = copy checked_contents(with_header(0, 0, []))
  expect read(sealed(header[..each(0..header.size)]), 9) fails :malformed
  expect read(with_header(1, 2, [record.alone([210, 215, 260], 9).bytes()]), 9) fails :malformed
}

test "a window with gaps shows them, or refuses" {
  window = read(sample_window(sample_gaps), 9)
  shown: List<List<i32?>> = [[210, 210, 260], [none, 90, none], [5, none, 5]]
  expect window.all_readings_with_gaps() == shown
  expect [0, 1, 2].map(sensor => window.readings_with_gaps(sensor)) == shown
  expect [0, 1, 2].map(sensor => window.missing(sensor)) == [[], [0, 2], [1]]

  expect window.readings(0) == [210, 210, 260]
  expect window.readings(2) fails HasGaps { sensor: 2 }
  expect window.all_readings() fails HasGaps { sensor: 1 }
}

test "a sensor's size includes its gaps" {
  (complete, window) = (read(sample_window(), 9), read(sample_window(sample_gaps), 9))
  expect [0, 1, 2].map(sensor => window.stored_size(sensor) - complete.stored_size(sensor))
    == [0, 2, 2]
}

test "version 2 of the format" {
  expect codec.hex(sample_window(sample_gaps))
    == "52534c0207e000006992bb973c1389a95a016301200080c8b8d18e02018bac9d1260565272"
}

test "gaps that are past the end, have an amount or are cut short are refused" {
  last = each(gap(2, 4), Run { start: 1, end: 2, amount: 1 })
  expect read(sample_window([[], [], [last]]), 9) fails :malformed

  contents = copy checked_contents(sample_window(sample_gaps))
  for size in 0..contents.size { expect read(sealed(contents[..size], 2), 9) fails :malformed }
}

test "a forged window with gaps is refused, or can be rebuilt" (changes: List<(u8, u8)>) {
  var contents = copy checked_contents(sample_window(sample_gaps))
  for (at, byte) in changes { contents[at % contents.size] = byte }

  window = read(sealed(contents, 2), 10_000) catch _ { return }
  for sensor, shown in window.all_readings_with_gaps() {
    expect shown.size == window.samples and window.stored_size(sensor) > 0
    expect shown.count(each => each is none) == window.missing(sensor).size
  }
}
