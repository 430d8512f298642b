// Why the shifts and masks in codes.stet write and read a code's bits.

part of codes

proof fn each_bit(code: Code, order: Order) {
  claim every i in 0..size_of(code, order) {
    bits_of(code, order)[i] == bit_of(code, extra_of(code, order), i)
  }
}

proof fn code_in_parts(code: Code, order: Order) {
  claim bits_of(code, order)
    == lowest(u64(1) << extra_of(code, order), extra_of(code, order) + 1)
      + lowest(u64(code), width_of(code, order))
}

proof fn added_code_bits(before: u64, used: Int, code: Code, order: Order, after: u64) {
  require 0 <= used, used + size_of(code, order) <= 32, before >> used == 0
  require after
    == before
      | ((u64(code) & low_bits.low_mask(width_of(code, order))) <<% 1 | 1)
        <<% (used + extra_of(code, order))
  claim after >> (used + size_of(code, order)) == 0
  claim lowest(after, used + size_of(code, order)) == lowest(before, used) + bits_of(code, order)

  spec extra = extra_of(code, order)
  spec size = size_of(code, order)
  each_bit(code, order)
  prove every i in 0..used { has_bit(after, i) == has_bit(before, i) }
  prove every i in used..used + size { has_bit(after, i) == bit_of(code, extra, i - used) }
}

// The top bit, which isn't written, is a one.
proof fn top_bit_is_implied(code: Code, order: Order) {
  claim code == with_top_bit(
    u64(code) & low_bits.low_mask(width_of(code, order)),
    extra_of(code, order),
    order,
  )
}

spec fn with_top_bit(low: u64, extra: Int, order: Order) -> u64 {
  if 0 < extra <= max_width - order { low | u64(1) << (order + extra - 1) } else { low }
}

proof fn zeros_are_extra(word: u64, limit: Int, code: Code, order: Order) {
  require limit <= bits.peeked, bits.begins(word, limit, bits_of(code, order))
  claim if extra_of(code, order) < limit {
    word.trailing_zeros() == extra_of(code, order)
  } else {
    word.trailing_zeros() >= limit
  }

  prove bits_of(code, order)[extra_of(code, order)]
}

proof fn code_reads_back(data: [u8], position: Int, code: Code, order: Order) {
  require low_bits.has_bits_at(data, position, size_of(code, order))
  require bits.agrees(data, position, bits_of(code, order))
  claim code == with_top_bit(
    u64(low_bits.number_at(data, position + extra_of(code, order) + 1, width_of(code, order))),
    extra_of(code, order),
    order,
  )

  spec extra = extra_of(code, order)
  spec width = width_of(code, order)
  code_in_parts(code, order)
  bits.number_is_lowest(data, position + extra + 1, u64(code), width)
  top_bit_is_implied(code, order)
}

// The size and the value of the code at the bottom of a word.
spec fn size_in(word: u64, order: Order) -> Int {
  word.trailing_zeros() + 1 + order + max(word.trailing_zeros() - 1, 0)
}

spec fn code_in(word: u64, order: Order) -> u64 {
  opaque
  extra = word.trailing_zeros()
  if size_in(word, order) > bits.peeked { return 0 }
  with_top_bit((word >> (extra + 1)) & low_bits.low_mask(order + max(extra - 1, 0)), extra, order)
}

// The word's first `limit` bits either hold the whole code, or show that it's longer than that.
proof fn first_code(word: u64, limit: Int, code: Code, order: Order, rest: [Bool]) {
  require limit <= bits.peeked, bits.begins(word, limit, bits_of(code, order) + rest)
  claim if size_of(code, order) <= limit {
    size_in(word, order) == size_of(code, order)
      and code_in(word, order) == code
      and bits.begins(word >> size_of(code, order), limit - size_of(code, order), rest)
  } else {
    size_in(word, order) > limit
  }

  spec extra = extra_of(code, order)
  spec size = size_of(code, order)
  zeros_are_extra(word, limit, code, order)
  if size <= limit {
    each_bit(code, order)

    bits.same_lowest(word >> (extra + 1), u64(code), width_of(code, order))
    top_bit_is_implied(code, order)
  }
}

// These are the three codes at the bottom of a word, if they fit in the bits that were peeked at.
spec fn are_three_in(
  word: u64,
  found: (Code, Code, Code),
  used: Int,
  first: Order?,
  second: Order,
  third: Order,
) -> Bool {
  opaque
  order = first else return found.0 == 0 and are_two_in(word, found, used, second, third)
  size = size_in(word, order)
  if size > bits.peeked { return used >= size }
  found.0 == code_in(word, order) and are_two_in(word >> size, found, used - size, second, third)
}

spec fn are_two_in(
  word: u64,
  found: (Code, Code, Code),
  used: Int,
  second: Order,
  third: Order,
) -> Bool {
  size = size_in(word, second)
  if size > bits.peeked { return used >= size }
  last_size = size_in(word >> size, third)
  found.1 == code_in(word, second)
    and used == size + last_size
    and (last_size > bits.peeked or found.2 == code_in(word >> size, third))
}

proof fn first_three(
  word: u64,
  limit: Int,
  codes: (Code, Code, Code),
  found: (Code, Code, Code),
  used: Int,
  first: Order?,
  second: Order,
  third: Order,
) {
  require limit <= bits.peeked, bits.begins(word, limit, bits_of_three(codes, first, second, third))
  require are_three_in(word, found, used, first, second, third), first is not none or codes.0 == 0
  claim if bits_of_three(codes, first, second, third).size <= limit {
    found == codes and used == bits_of_three(codes, first, second, third).size
  } else {
    used > limit
  }

  if first is some(order) {
    spec size = size_of(codes.0, order)
    first_code(word, limit, codes.0, order, bits_of(codes.1, second) + bits_of(codes.2, third))
    if size <= limit {
      first_two(word >> size, limit - size, codes, found, used - size, second, third)
    }
  } else {
    first_two(word, limit, codes, found, used, second, third)
  }
}

proof fn first_two(
  word: u64,
  limit: Int,
  codes: (Code, Code, Code),
  found: (Code, Code, Code),
  used: Int,
  second: Order,
  third: Order,
) {
  require limit <= bits.peeked,
    bits.begins(word, limit, bits_of(codes.1, second) + bits_of(codes.2, third))
  require are_two_in(word, found, used, second, third)
  claim if size_of(codes.1, second) + size_of(codes.2, third) <= limit {
    found.1 == codes.1
      and found.2 == codes.2
      and used == size_of(codes.1, second) + size_of(codes.2, third)
  } else {
    used > limit
  }

  spec size = size_of(codes.1, second)

  // The second code is only looked at if the first one fits.
  first_code(word, limit, codes.1, second, bits_of(codes.2, third))
  if size <= limit { first_code(word >> size, limit - size, codes.2, third, []) }
}
