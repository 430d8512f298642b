// Writes whole numbers in a stream of bits, so that small ones take few bits.
//
// A code has an order, which is about how many bits its usual numbers have. It starts with how many
// more bits than that this number has, as so many zeros and then a one. The number follows, lowest
// bit first. If it's wider than the order, its top bit has to be a one, and is left out.

must not panic

part proofs/codes

import cursor/low_bits { Reader, Writer }

import ./bits { lowest, output_of }

const max_width = 56

pub type Code = Int where 0 <= it < 1 << max_width
pub type Signed = Int where -(1 << (max_width - 1)) <= it < 1 << (max_width - 1)
pub type Order = Int where 0 <= it <= max_width

// How many more bits than the order a code has.
pub spec fn extra_of(code: Code, order: Order) -> Int {
  opaque

  claim 0 <= result <= max_width - order
  claim result == max(code.bit_width() - order, 0)

  (code >> order).bit_width()
}

// How many of a code's own bits are written.
spec fn width_of(code: Code, order: Order) -> Int { order + max(extra_of(code, order) - 1, 0) }

pub spec fn size_of(code: Code, order: Order) -> Int {
  extra_of(code, order) + 1 + width_of(code, order)
}

pub spec fn bits_of(code: Code, order: Order) -> [Bool] {
  opaque

  claim result.size == size_of(code, order)

  range_list(0, size_of(code, order)).map(i => bit_of(code, extra_of(code, order), i))
}

spec fn bit_of(code: Code, extra: Int, i: Int) -> Bool {
  if i <= extra { i == extra } else { has_bit(u64(code), i - extra - 1) }
}

pub spec fn bits_of_three(
  codes: (Code, Code, Code),
  first: Order?,
  second: Order,
  third: Order,
) -> [Bool] {
  (if first is some(order) { bits_of(codes.0, order) } else { [] })
    + (bits_of(codes.1, second) + bits_of(codes.2, third))
}

pub inline fn put(edit writer: Writer, code: Code, order: Order) {
  claim output_of(writer) == output_of(old writer) + bits_of(code, order)

  extra = (code >> order).bit_width()
  width = order + max(extra - 1, 0)
  prove extra == extra_of(code, order)
  if extra + 1 + width <= 32 {
    // Nearly every code fits in one write.
    bits.put(edit writer, (u64(code) <<% 1 | 1) <<% extra, extra + 1 + width)
  } else {
    put_long(edit writer, code, order)
  }
}

inline fn put_long(edit writer: Writer, code: Code, order: Order) {
  claim output_of(writer) == output_of(old writer) + bits_of(code, order)

  extra = (code >> order).bit_width()
  put_wide(edit writer, u64(1) << extra, extra + 1)
  put_wide(edit writer, u64(code), order + max(extra - 1, 0))
  proof code_in_parts(code, order)
}

inline fn put_wide(edit writer: Writer, word: u64, count: Int) {
  require 0 <= count <= 64
  claim output_of(writer) == output_of(old writer) + lowest(word, count)

  bits.put(edit writer, word, min(count, 32))
  bits.put(edit writer, word >> 32, max(count - 32, 0))
}

// Writes three codes, or just the last two if the first has no order. They nearly always fit in one
// write.
pub inline fn put_three(
  edit writer: Writer,
  codes: (Code, Code, Code),
  first: Order?,
  second: Order,
  third: Order,
) {
  claim output_of(writer) == output_of(old writer) + bits_of_three(codes, first, second, third)

  var word = u64(0), used = 0
  if first is some(order) { add_code(edit word, edit used, codes.0, order) }
  add_code(edit word, edit used, codes.1, second)
  add_code(edit word, edit used, codes.2, third)
  if used <= 32 { return bits.put(edit writer, word, used) }

  if first is some(order) { put(edit writer, codes.0, order) }
  put(edit writer, codes.1, second)
  put(edit writer, codes.2, third)
}

// Adds a code to a word, and counts its bits. The word means nothing if the count passes 63.
inline fn add_code(edit word: u64, edit used: Int, code: Code, order: Order) {
  require 0 <= used <= 1000
  claim used == old used + size_of(code, order)
  claim if used <= 32 and old word >> old used == 0 {
    word >> used == 0 and lowest(word, used) == lowest(old word, old used) + bits_of(code, order)
  }

  extra = (code >> order).bit_width()
  width = order + max(extra - 1, 0)
  low = u64(code) & ((u64(1) << (width & 63)) - 1)
  word |= (low <<% 1 | 1) <<% ((used + extra) & 63)
  used += extra + 1 + width
  prove if used <= 32 and old word >> old used == 0 {
    word >> used == 0 and lowest(word, used) == lowest(old word, old used) + bits_of(code, order)
  } by {
    added_code_bits(old word, old used, code, order, word)
  }
}

// Returns how many bits a code takes.
pub fn size(code: Code, order: Order) -> Size {
  claim result == size_of(code, order)

  extra = (code >> order).bit_width()
  extra + 1 + order + max(extra - 1, 0)
}

pub spec fn usual_order(total_width: Int, count: Int) -> Order {
  opaque
  if count <= 0 { 0 } else { min(max(total_width - count / 4, 0) / count, max_width) }
}

// Returns a good order for some codes, given the sum of their widths. It's a little under their
// mean width, since a code's top bit is free above it.
pub fn order_for(total_width: Size, count: Size) -> Order {
  require count > 0, total_width <= max_width * count
  claim result == usual_order(total_width, count)

  max(total_width - count / 4, 0) / count
}

// Returns none if the bits run out, or describe a number that's too large.
pub inline fn get(edit reader: Reader, order: Order) -> Code? {
  claim bits.has_advanced(old reader, reader)
  claim result is none or reader.position > old reader.position
  claim every code: Code {
    if bits.comes_next(old reader, bits_of(code, order)) {
      bits.has_read(old reader, reader, bits_of(code, order), result is not none)
        and (result is none or result == code)
    }
  }

  // Only one word is searched, so that a long stretch of zeros is refused at once.
  word = bits.peek(reader)
  extra = word.trailing_zeros()
  prove every code: Code {
    if bits.comes_next(reader, bits_of(code, order)) {
      if extra_of(code, order) < reader.remaining() {
        extra == extra_of(code, order)
      } else {
        extra >= reader.remaining()
      }
    }
  } by {
    zeros_are_extra(word, min(bits.peeked, reader.remaining()), code, order)
  }

  if extra > max_width - order { return none }
  reader.skip(extra + 1) catch _ { return none }

  width = order + max(extra - 1, 0)
  low = reader.unsigned(width) catch _ { return none }
  found = if extra == 0 { low } else { low | (1 << width) }
  prove every code: Code {
    if bits.comes_next(old reader, bits_of(code, order)) { found == code }
  } by {
    code_reads_back(bits.data_of(old reader), old reader.position, code, order)
  }

  Code.of(found)
}

// Reads three codes, or just the last two if the first has no order, and is then 0. They nearly
// always fit in one word, which is loaded once and taken apart with no branches.
pub inline fn get_three(
  edit reader: Reader,
  first: Order?,
  second: Order,
  third: Order,
) -> (Code, Code, Code)? {
  claim bits.has_advanced(old reader, reader)
  claim every codes: (Code, Code, Code) {
    if bits.comes_next(old reader, bits_of_three(codes, first, second, third))
        and (first is not none or codes.0 == 0) {
      bits.has_read(
        old reader,
        reader,
        bits_of_three(codes, first, second, third),
        result is not none,
      ) and (result is none or result == codes)
    }
  }

  word = bits.peek(reader)
  (found, used) = take_three(word, first, second, third)
  prove every codes: (Code, Code, Code) {
    if bits.comes_next(reader, bits_of_three(codes, first, second, third))
        and (first is not none or codes.0 == 0) {
      if bits_of_three(codes, first, second, third).size <= min(bits.peeked, reader.remaining()) {
        found == codes and used == bits_of_three(codes, first, second, third).size
      } else {
        used > min(bits.peeked, reader.remaining())
      }
    }
  } by {
    first_three(
      word,
      min(bits.peeked, reader.remaining()),
      codes,
      found,
      used,
      first,
      second,
      third,
    )
  }

  if used <= bits.peeked {
    reader.skip(used) catch _ { return none }
    return found
  }

  wide = if first is some(order) { try get(edit reader, order) } else { 0 }
  (wide, try get(edit reader, second), try get(edit reader, third))
}

// Returns the codes at the bottom of a word, and how many bits they take.
inline fn take_three(
  start: u64,
  first: Order?,
  second: Order,
  third: Order,
) -> ((Code, Code, Code), Int) {
  claim result.1 >= 0 and are_three_in(start, result.0, result.1, first, second, third)

  var word = start, used = 0
  a = if first is some(order) { take_code(edit word, edit used, order) } else { 0 }
  b = take_code(edit word, edit used, second)
  c = take_code(edit word, edit used, third)
  ((a, b, c), used)
}

// Takes a code off the bottom of a word, and counts its bits. The code means nothing if it ran past
// the word's end, which the count then shows.
inline fn take_code(edit word: u64, edit used: Int, order: Order) -> Code {
  require 0 <= used <= 1000
  claim used == old used + size_in(old word, order)
  claim if size_in(old word, order) <= bits.peeked {
    result == code_in(old word, order) and word == old word >> size_in(old word, order)
  }

  extra = word.trailing_zeros()
  width = order + max(extra - 1, 0)
  top = u64(1) << (width & 63)
  code = ((word >> ((extra + 1) & 63)) & (top - 1)) | (top * u64(Int(extra > 0)))
  word = word >> ((extra + 1 + width) & 63)
  used += extra + 1 + width
  Int(code & ((1 << max_width) - 1))
}

// Gives 0, -1, 1, -2, 2… the codes 0, 1, 2, 3, 4…
pub fn from_signed(number: Signed) -> Code {
  claim to_signed(result) == number

  if number < 0 { -2 * number - 1 } else { 2 * number }
}

pub fn to_signed(code: Code) -> Signed {
  if code % 2 == 0 { code / 2 } else { -(code / 2) - 1 }
}
