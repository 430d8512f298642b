// Writes whole numbers in a stream of bits, so that small ones take few bits.
//
// A code has an order, which is about how many bits its usual numbers have. It starts with how many
// more bits than that this number has, as so many zeros and then a one. The number follows, lowest
// bit first. If it's wider than the order, its top bit has to be a one, and is left out.

must not panic

import cursor/low_bits { Reader, Writer }

const max_width = 56

pub type Code = Int where 0 <= it < 1 << max_width
pub type Signed = Int where -(1 << (max_width - 1)) <= it < 1 << (max_width - 1)
pub type Order = Int where 0 <= it <= max_width

pub inline fn put(edit writer: Writer, code: Code, order: Order) {
  extra = (code >> order).bit_width()
  width = order + max(extra - 1, 0)
  if extra + 1 + width <= 32 {
    // Nearly every code fits in one write.
    writer.put(Int.wrap((u64(code) <<% 1 | 1) <<% extra), extra + 1 + width)
  } else {
    writer.unary(u32(extra))
    writer.put(code, min(width, 32))
    writer.put(code >> 32, max(width - 32, 0))
  }
}

// Writes three codes, or just the last two if the first has no order. They nearly always fit in one
// write.
pub inline fn put_three(
  edit writer: Writer,
  codes: (Code, Code, Code),
  first: Order?,
  second: Order,
  third: Order,
) {
  var word = u64(0), used = 0
  if first is some(order) { add_code(edit word, edit used, codes.0, order) }
  add_code(edit word, edit used, codes.1, second)
  add_code(edit word, edit used, codes.2, third)
  if used <= 32 { return writer.put(Int.wrap(word), used) }

  if first is some(order) { put(edit writer, codes.0, order) }
  put(edit writer, codes.1, second)
  put(edit writer, codes.2, third)
}

// Adds a code to a word, and counts its bits. The word means nothing if the count passes 63.
inline fn add_code(edit word: u64, edit used: Int, code: Code, order: Order) {
  require 0 <= used <= 1000

  extra = (code >> order).bit_width()
  width = order + max(extra - 1, 0)
  low = u64(code) & ((u64(1) << (width & 63)) - 1)
  word |= (low <<% 1 | 1) <<% ((used + extra) & 63)
  used += extra + 1 + width
}

// Returns how many bits a code takes.
pub fn size(code: Code, order: Order) -> Size {
  extra = (code >> order).bit_width()
  extra + 1 + order + max(extra - 1, 0)
}

// Returns a good order for some codes, given the sum of their widths. It's a little under their
// mean width, since a code's top bit is free above it.
pub fn order_for(total_width: Size, count: Size) -> Order {
  require count > 0, total_width <= max_width * count

  max(total_width - count / 4, 0) / count
}

// Returns none if the bits run out, or describe a number that's too large.
pub inline fn get(edit reader: Reader, order: Order) -> Code? {
  // Only one word is searched, so that a long stretch of zeros is refused at once.
  extra = reader.peek().trailing_zeros()
  if extra > max_width - order { return none }
  reader.skip(extra + 1) catch _ { return none }

  width = order + max(extra - 1, 0)
  low = reader.unsigned(width) catch _ { return none }
  Code.of(if extra == 0 { low } else { low | (1 << width) })
}

// A reader's `peek` has at least this many of its next bits.
const peeked_bits = 57

// Reads three codes, or just the last two if the first has no order, and is then 0. They nearly
// always fit in one word, which is loaded once and taken apart with no branches.
pub inline fn get_three(
  edit reader: Reader,
  first: Order?,
  second: Order,
  third: Order,
) -> (Code, Code, Code)? {
  var word = reader.peek(), used = 0
  a = if first is some(order) { take_code(edit word, edit used, order) } else { 0 }
  b = take_code(edit word, edit used, second)
  c = take_code(edit word, edit used, third)
  if used <= peeked_bits {
    reader.skip(used) catch _ { return none }
    return (a, b, c)
  }

  wide = if first is some(order) { try get(edit reader, order) } else { 0 }
  (wide, try get(edit reader, second), try get(edit reader, third))
}

// Takes a code off the bottom of a word, and counts its bits. The code means nothing if it ran past
// the word's end, which the count then shows.
inline fn take_code(edit word: u64, edit used: Int, order: Order) -> Code {
  require 0 <= used <= 1000

  extra = word.trailing_zeros()
  width = order + max(extra - 1, 0)
  top = u64(1) << (width & 63)
  code = ((word >> ((extra + 1) & 63)) & (top - 1)) | (top * u64(Int(extra > 0)))
  word = word >> ((extra + 1 + width) & 63)
  used += extra + 1 + width
  Int(code & ((1 << max_width) - 1))
}

// Gives 0, -1, 1, -2, 2… the codes 0, 1, 2, 3, 4…
pub fn from_signed(number: Signed) -> Code {
  claim to_signed(result) == number

  if number < 0 { -2 * number - 1 } else { 2 * number }
}

pub fn to_signed(code: Code) -> Signed {
  if code % 2 == 0 { code / 2 } else { -(code / 2) - 1 }
}
