// Treats what a Writer has written, and what a Reader has yet to read, as lists of bits. The
// format's claims are in these words.

must not panic

import cursor/low_bits { Reader, Writer }

// A word's lowest bits, lowest first.
pub spec fn lowest(word: u64, count: Int) -> [Bool] {
  claim result.size == max(count, 0)
  claim every i in 0..count { result[i] == has_bit(word, i) }

  range_list(0, count).map(i => has_bit(word, i))
}

pub spec fn output_of(writer: Writer) -> [Bool] {
  opaque

  claim result.size == writer.position()

  range_list(0, writer.position())
    .map(i => low_bits.written_bit(writer.out, writer.out.size, writer.buffer, i) == 1)
}

// The data has these bits from a position on, for as far as it goes.
pub spec fn agrees(data: [u8], position: Int, bits: [Bool]) -> Bool {
  every i in 0..bits.size {
    position + i >= 8 * data.size or (low_bits.bit_at(data, position + i) == 1) == bits[i]
  }
}

// The bytes are these bits, padded to a whole byte.
pub spec fn holds(bytes: [u8], bits: [Bool]) -> Bool {
  bytes.size == (bits.size + 7) / 8 and agrees(bytes, 0, bits)
}

// All of a reader's bytes. Only claims call this.
pub fn data_of(reader: Reader) -> List<u8> {
  claim 8 * result.size == reader.position + reader.remaining()

  var ahead = reader
  ahead.skip(reader.remaining()) catch _ {}
  copy ahead.bytes_read()
}

pub spec fn comes_next(reader: Reader, bits: [Bool]) -> Bool {
  agrees(data_of(reader), reader.position, bits)
}

// It's the same reader, and hasn't gone back.
pub spec fn has_advanced(before: Reader, after: Reader) -> Bool {
  data_of(after) == data_of(before) and after.position >= before.position
}

// A read that succeeded has moved past the bits, and one that didn't ran out of data.
pub spec fn has_read(before: Reader, after: Reader, bits: [Bool], has_succeeded: Bool) -> Bool {
  if has_succeeded {
    after.position == before.position + bits.size
  } else {
    bits.size > before.remaining()
  }
}

// The word starts with these bits, or with the first so many of them.
pub spec fn begins(word: u64, limit: Int, bits: [Bool]) -> Bool {
  every i in 0..min(limit, bits.size) { has_bit(word, i) == bits[i] }
}

// A reader's `peek` has at least this many of its next bits.
pub const peeked = 57

pub inline fn peek(reader: Reader) -> u64 {
  claim every i in 0..peeked {
    has_bit(result, i) == (low_bits.bit_at(data_of(reader), reader.position + i) == 1)
  }

  reader.peek()
}

pub inline fn put(edit writer: Writer, word: u64, count: Int) {
  require 0 <= count <= 32
  claim output_of(writer) == output_of(old writer) + lowest(word, count)

  writer.put(Int.wrap(word), count)
  proof put_appends(old writer, writer, word, count)
}

pub inline fn put_flag(edit writer: Writer, flag: Bool) {
  claim output_of(writer) == output_of(old writer) + [flag]

  put(edit writer, u64(Int(flag)), 1)
}

// Returns none if the bits have run out.
pub fn get_flag(edit reader: Reader) -> Bool? {
  claim has_advanced(old reader, reader)
  claim every flag: Bool {
    if comes_next(old reader, [flag]) {
      has_read(old reader, reader, [flag], result is not none)
        and (result is none or result == flag)
    }
  }

  (reader.unsigned(1) catch _ { return none }) == 1
}

// Returns an empty writer with room for so many bytes.
pub inline fn start(room: Size) -> Writer {
  claim output_of(result) == []

  var out = List<u8>()
  out.reserve_exact(room)
  Writer.append_to(out)
}

pub inline fn finish(take writer: Writer) -> List<u8> {
  claim holds(result, output_of(old writer))

  writer.finish()
}

proof fn put_appends(before: Writer, after: Writer, word: u64, count: Int) {
  require 0 <= count <= 32, after.extends(before), after.position() == before.position() + count
  require after.number_at(before.position(), count) == word % pow2(count)
  claim output_of(after) == output_of(before) + lowest(word, count)

  pow2_is_shift(count)
  prove word % pow2(count) == word & low_bits.low_mask(count)
  number_has_bits(after, before.position(), word, count)
}

proof fn number_has_bits(writer: Writer, position: Int, word: u64, count: Int) {
  require 0 <= count <= 32, writer.number_at(position, count) == word & low_bits.low_mask(count)
  claim every i in position..position + count {
    low_bits.written_bit(writer.out, writer.out.size, writer.buffer, i)
      == Int(has_bit(word, i - position))
  }

  decreases count

  if count > 0 {
    prove word & low_bits.low_mask(count)
      == Int(has_bit(word, 0)) + 2 * ((word >> 1) & low_bits.low_mask(count - 1)) by bits
    number_has_bits(writer, position + 1, word >> 1, count - 1)
  }
}

pub proof fn agrees_in_parts(data: [u8], position: Int, first: [Bool], second: [Bool]) {
  about agrees(data, position, first + second)
  claim agrees(data, position, first + second)
    == (agrees(data, position, first) and agrees(data, position + first.size, second))
}

pub proof fn number_is_lowest(data: [u8], position: Int, word: u64, count: Int) {
  require 0 <= count <= peeked, low_bits.has_bits_at(data, position, count)
  require agrees(data, position, lowest(word, count))
  claim low_bits.number_at(data, position, count) == word & low_bits.low_mask(count)

  low_bits.field_is_number(word, data, position, 0, count)
}

pub proof fn same_lowest(a: u64, b: u64, count: Int) {
  require 0 <= count < 64
  require every i in 0..64 { i >= count or has_bit(a, i) == has_bit(b, i) }
  claim a & low_bits.low_mask(count) == b & low_bits.low_mask(count) by bits
}

pub proof fn slice_agrees(data: [u8], from: Int, to: Int, bits: [Bool]) {
  require 0 <= from <= to <= data.size
  claim if agrees(data, 8 * from, bits) { agrees(data[from..to], 0, bits) }
  claim if holds(data[from..to], bits) { agrees(data, 8 * from, bits) }
}
