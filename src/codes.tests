fn written(code: Code, order: Order) -> List<u8> {
  var writer = Writer.new()
  put(edit writer, code, order)
  writer.finish()
}

fn read_back(bytes: [u8], order: Order) -> Code? {
  var reader = low_bits.reader(bytes)
  get(edit reader, order)
}

// The first bit of the stream is on the right.
test written {
  0, 0  => [0b1]
  1, 0  => [0b10]
  5, 0  => [0b01_1000]
  5, 3  => [0b101_1]
  13, 3 => [0b101_10]
}

test "every width reads back, at every order" {
  for order in 0..=max_width {
    for width in 0..max_width {
      for code in [(1 << width) - 1, 1 << width, (2 << width) - 1] {
        expect read_back(written(code, order), order) == code
      }
    }
  }
}

test "codes follow each other with no padding" (fields: List<(Code, Order)>) {
  var writer = Writer.new()
  for (code, order) in fields { put(edit writer, code, order) }

  bytes = writer.finish()
  var reader = low_bits.reader(bytes)
  for (code, order) in fields { expect get(edit reader, order) == code }
  expect reader.remaining() < 8
}

test "a code that's cut short or too wide is refused" {
  expect read_back([], 0) is none
  expect read_back([0b1], 8) is none
  expect read_back([0b10] + List.filled(8, u8(255)), max_width) is none
}

expect [0, -1, 1, -2, 2].map(number => from_signed(number)) == [0, 1, 2, 3, 4]
