import /tests/plain/reader
import /tests/samples

import ./leaders

fn expect_plain_records(bytes: [u8], length: Size, piece_size: Size) {
  found = read_all(bytes, length, piece_size)
  expect found?.map(each => (each.record, each.end - each.start)) == reader.read_all(bytes, length)
}

test "records are read as one core would read them, even if they're damaged" (
  seed: u32,
  piece_size: u8,
  changes: List<(u16, u8)>,
) {
  window = samples.any_window(seed, 40, 100)
  length = window.first()?.readings.size else return
  var bytes = leaders.records(window).flatten()
  expect read_all(bytes, length, Int(piece_size) + 1)?.size == window.size
  expect_plain_records(bytes, length, Int(piece_size) + 1)

  for (at, byte) in changes.first_items(5) {
    bytes[at % bytes.size] = byte
    expect_plain_records(bytes, length, Int(piece_size) + 1)
  }
}

test "so are any bytes" (bytes: List<u8>, length: u32, piece_size: u8) {
  expect_plain_records(bytes, length, piece_size % 8 + 1)
}

test "a megabyte of zeros is refused without searching it again from each byte" {
  expect read_all(List.filled(1_000_000, u8(0)), 1440, piece_size: 1_000_000) is none
}
