fn sample_window() -> List<u8> {
  write(3, [record.alone([210, 215, 260], 9).bytes(), record.alone([5, -5, 5], 0).bytes()])
}

// Gives contents a valid header and checksum, as an attacker could.
fn sealed(contents: [u8]) -> List<u8> {
  var bytes = concat(["RSL", [u8(1)], contents])
  bytes.put_le32(crc.crc32(0, bytes))
  bytes
}

test "a window reads back" {
  window = read(sample_window(), 6)
  expect window.sensors() == 2 and window.samples == 3
  expect window.tolerance(0) == 9 and window.readings(0) == [210, 210, 260]
  expect window.tolerance(1) == 0 and window.readings(1) == [5, -5, 5]
}

test "any flipped bit or lost ending is refused" {
  bytes = sample_window()
  for size in 0..bytes.size { expect read(bytes[..size], 6) fails _ }
  for bit in 0..8 * bytes.size {
    var flipped = copy bytes
    flipped[bit / 8] ^= u8(1) << (bit % 8)
    expect read(flipped, 6) fails _
  }
}

test "a refusal says why" {
  bytes = sample_window()
  contents = bytes[4..bytes.size - 4]
  expect read("sensor,reading", 6) fails :not_a_window
  expect read(concat(["RSL", [u8(2)], bytes[4..]]), 6) fails :unknown_version(2)
  expect read(bytes[..bytes.size - 1], 6) fails :wrong_checksum
  expect read(sealed(contents[..contents.size - 1]), 6) fails :malformed
  expect read(sealed(concat([contents, [u8(0)]])), 6) fails :malformed
  expect read(bytes, 5) fails :too_many_readings(5)
}

test "a forged window is refused, or can be rebuilt" (changes: List<(u8, u8)>) {
  var contents = copy checked_contents(sample_window())
  for (at, byte) in changes { contents[at % contents.size] = byte }

  window = read(sealed(contents), 10_000) catch _ { return }
  for sensor in 0..window.sensors() { expect window.readings(sensor).size == window.samples }
}
