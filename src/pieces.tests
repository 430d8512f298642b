import /tests/plain/reader
import /tests/samples

import ./leaders

// Asks for as many records as there are, and for other numbers of them, which have to be refused.
fn expect_plain_records(bytes: [u8], length: Size, piece_size: Size) {
  plain = reader.read_all(bytes, length)
  present = plain?.size else bytes.size
  for sensors in [present, present + 1, max(present - 1, 0), present / 4] {
    found = read_all(bytes, sensors, length, piece_size)
    expected = if sensors == present { plain } else { none }
    expect found?.map(each => (each.record, each.end - each.start)) == expected
  }
}

test "records are read as one core would read them, even if they're damaged" (
  seed: u32,
  piece_size: u8,
  changes: List<(u16, u8)>,
) {
  window = samples.any_window(seed, 40, 100)
  length = window.first()?.readings.size else return
  var bytes = leaders.records(window).flatten()
  expect read_all(bytes, window.size, length, Int(piece_size) + 1)?.size == window.size
  expect_plain_records(bytes, length, Int(piece_size) + 1)

  for (at, byte) in changes.first_items(5) {
    bytes[at % bytes.size] = byte
    expect_plain_records(bytes, length, Int(piece_size) + 1)
  }
}

test "so are any bytes" (bytes: List<u8>, length: u32, piece_size: u8) {
  expect_plain_records(bytes, length, piece_size % 8 + 1)
}

test "a megabyte of zeros is refused without searching it again from each byte" {
  expect read_all(List.filled(1_000_000, u8(0)), 4096, 1440, piece_size: 1_000_000) is none
}

test "records that are crowded into one piece are read, though its guess runs out" {
  steady = record.alone(List.filled(4, i32(0)), 0).bytes()
  busy = record.alone([1 << 30, -(1 << 30), 1 << 30, -(1 << 30)], 0).bytes()
  bytes = List.filled(200, steady).flatten() + List.filled(100, busy).flatten()
  expect read_all(bytes, 300, 4, piece_size: 200)?.size == 300
  expect_plain_records(bytes, 4, 200)
}
