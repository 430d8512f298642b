// Reads records one after another, a code at a time.

import cursor/low_bits { Reader }

import /src/codes { Order }
import /src/line { Line, Offset }
import /src/record { Link, Record }
import /src/runs { Amount, Run }

// Returns each record with its size, or none unless the bytes are a whole number of them.
pub fn read_all(bytes: [u8], samples: Size) -> List<(Record, Int)>? {
  var reader = low_bits.reader(bytes), found = List<(Record, Int)>()
  while reader.remaining() > 0 {
    start = reader.position
    tolerance = try u32.of(try codes.get(edit reader, 4))
    link: Link? = if try get_flag(edit reader) { try get_link(edit reader) } else { none }
    runs = try get_runs(edit reader, Int(tolerance) + 1, samples)
    _ = reader.align()
    found.push((Record { tolerance, link, runs }, (reader.position - start) / 8))
  }

  found
}

fn get_link(edit reader: Reader) -> Link? {
  leader = try codes.get(edit reader, 10)
  scale = codes.to_signed(try codes.get(edit reader, 14)) + 65_536
  offset = codes.to_signed(try codes.get(edit reader, 10))
  Link { leader, line: Line { scale: try i32.of(scale), offset: try Offset.of(offset) } }
}

fn get_runs(edit reader: Reader, step: Int, samples: Size) -> List<Run>? {
  count = try codes.get(edit reader, 0)
  var list = List<Run>()
  if count == 0 { return list }

  has_spaces = try get_flag(edit reader)
  space_order = if has_spaces { try get_order(edit reader) } else { 0 }
  length_order = try get_order(edit reader)
  change_order = try get_order(edit reader)

  var end: Size = 0, amount: Amount = 0
  for _ in 0..count {
    space = if has_spaces { try codes.get(edit reader, space_order) } else { 0 }
    length = 1 + try codes.get(edit reader, length_order)
    change = codes.to_signed(try codes.get(edit reader, change_order))
    if end + space + length > samples { return none }

    if space > 0 { amount = 0 }
    amount = try Amount.of(try amount.checked_add(try change.checked_mul(step)))
    list.push(Run { start: end + space, end: end + space + length, amount })
    end += space + length
  }

  list
}

fn get_order(edit reader: Reader) -> Order? { Order.of(try codes.get(edit reader, 2)) }

fn get_flag(edit reader: Reader) -> Bool? {
  (reader.unsigned(1) catch _ { return none }) == 1
}
