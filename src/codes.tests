fn written(code: Code, order: Order) -> List<u8> {
  var writer = Writer.new()
  put(edit writer, code, order)
  writer.finish()
}

fn read_back(bytes: [u8], order: Order) -> Code? {
  var reader = low_bits.reader(bytes)
  get(edit reader, order)
}

// The first bit of the stream is on the right.
test written {
  0, 0  => [0b1]
  1, 0  => [0b10]
  5, 0  => [0b01_1000]
  5, 3  => [0b101_1]
  13, 3 => [0b101_10]
}

test "every width reads back, at every order" {
  for order in 0..=max_width {
    for width in 0..max_width {
      for code in [(1 << width) - 1, 1 << width, (2 << width) - 1] {
        expect read_back(written(code, order), order) == code
      }
    }
  }
}

test "codes follow each other with no padding" (fields: List<(Code, Order)>) {
  var writer = Writer.new()
  for (code, order) in fields { put(edit writer, code, order) }

  bytes = writer.finish()
  var reader = low_bits.reader(bytes)
  for (code, order) in fields { expect get(edit reader, order) == code }
  expect reader.remaining() < 8
}

test "three codes are written and read at once, whether or not they fit in a word" (
  fields: [(Code, u8, u8); 3],
  has_first: Bool,
  skipped: u8,
) {
  numbers = fields.map(((code, shift, _)) => code >> (shift % 57))
  orders = fields.map(((_, _, order)) => Order(order % 57 / (1 + order / 57)))
  var writer = Writer.new()
  writer.put(0, skipped % 8)
  for i in Int(not has_first)..3 { put(edit writer, numbers[i], orders[i]) }

  bytes = writer.finish()
  first: Order? = if has_first { orders[0] } else { none }
  var at_once = Writer.new()
  at_once.put(0, skipped % 8)
  put_three(edit at_once, (numbers[0], numbers[1], numbers[2]), first, orders[1], orders[2])
  expect at_once.finish() == bytes

  for size in 1..=bytes.size {
    var reader = low_bits.reader(bytes[..size])
    reader.skip(skipped % 8)
    found = get_three(edit reader, first, orders[1], orders[2])
    expect found
      == if size < bytes.size {
        none
      } else {
        some((numbers[0] * Int(has_first), numbers[1], numbers[2]))
      }
  }
}

test "a code that's cut short or too wide is refused" {
  expect read_back([], 0) is none
  expect read_back([0b1], 8) is none
  expect read_back([0b10] + List.filled(8, u8(255)), max_width) is none
}

expect [0, -1, 1, -2, 2].map(number => from_signed(number)) == [0, 1, 2, 3, 4]
