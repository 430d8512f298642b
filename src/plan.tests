fn sized(size: Size) -> List<u8> { List.filled(size, u8(0)) }

fn Plan.sizes(self) -> List<Int> { @slots.map(slot => slot.size()) }

test "an offer has to take fewer bytes, and a tie isn't enough" {
  var plan = Plan([10, 10, 10])
  plan.promote(0, sized(12))
  plan.promote(1, sized(12))
  expect not plan.offer(2, 0, sized(10)) and plan.slots[2].form is :alone
  expect plan.offer(2, 0, sized(9)) and plan.slots[2].leader() == 0
  expect not plan.offer(2, 1, sized(9))
  expect plan.offer(2, 1, sized(8)) and plan.slots[2].leader() == 1
  expect plan.sizes() == [12, 12, 8]
}

test "a group that doesn't pay for its leader is broken up" {
  var plan = Plan([10, 10, 10, 10, 10, 10])
  plan.promote(0, sized(15))
  plan.promote(2, sized(15))
  plan.promote(4, sized(9))
  expect plan.offer(1, 0, sized(4)) and plan.offer(3, 2, sized(5))

  plan.disband_losers()
  expect plan.sizes() == [15, 4, 10, 10, 10, 10]
  expect plan.slots[2..].all(slot => slot.form is :alone)
}

test "pinned sensors' groups are spared, cheapest first, while the rest can pay for them" {
  // The first group saves 4 or 5 bytes, and the others lose 3, 2 and 1.
  saving = each(4, 5)
  var plan = Plan(List<Size>.filled(8, 10))
  for i, size in [16 - saving, 19, 18, 17] {
    plan.promote(2 * i, sized(size))
    expect plan.offer(2 * i + 1, 2 * i, sized(4))
  }

  plan.disband_losers(pinned: [3, 5])
  expect plan.slots[2].is_leader() == (saving == 5)
  expect plan.sizes()[4..] == [18, 4, 10, 10]
}
