// Why the groups that are kept save bytes in total.

part of plan

spec fn head_of(slots: [Slot], sensor: Int) -> Int { slots.get(sensor)?.leader() else sensor }

spec fn gain_of(slots: [Slot], sensor: Int) -> Int {
  if slots.get(sensor) is some(slot) { slot.alone_size - slot.size() } else { 0 }
}

// What a leader's group saves, counting only the first so many sensors.
spec fn saving_of(slots: [Slot], count: Int, leader: Int) -> Int {
  decreases count

  if count <= 0 { return 0 }
  saving_of(slots, count - 1, leader)
    + if head_of(slots, count - 1) == leader { gain_of(slots, count - 1) } else { 0 }
}

// The same, for all of the groups that are kept among the first so many.
spec fn kept_saving(slots: [Slot], count: Int, is_kept: [Bool], groups: Int) -> Int {
  decreases groups

  if not 0 < groups <= is_kept.size { return 0 }
  kept_saving(slots, count, is_kept, groups - 1)
    + if is_kept[groups - 1] { saving_of(slots, count, groups - 1) } else { 0 }
}

proof fn one_more_sensor(slots: [Slot], count: Int, is_kept: [Bool], groups: Int) {
  require 0 <= count, 0 <= groups <= is_kept.size

  spec head = head_of(slots, count)
  claim kept_saving(slots, count + 1, is_kept, groups)
    == kept_saving(slots, count, is_kept, groups)
      + if head < groups and is_kept[head] { gain_of(slots, count) } else { 0 }

  decreases groups

  if groups > 0 { one_more_sensor(slots, count, is_kept, groups - 1) }
}

// Each group that's kept has a follower, and together they lose no bytes.
spec fn can_keep(slots: [Slot], is_kept: [Bool]) -> Bool {
  is_kept.size == slots.size
    and kept_saving(slots, slots.size, is_kept, slots.size) >= 0
    and every leader, each in is_kept { not each or has_follower(slots, leader) }
}

proof fn one_more_group(slots: [Slot], is_kept: [Bool], leader: Int, groups: Int) {
  require 0 <= leader < is_kept.size, not is_kept[leader], 0 <= groups <= is_kept.size
  claim kept_saving(slots, slots.size, is_kept.with_item_at(leader, true), groups)
    == kept_saving(slots, slots.size, is_kept, groups)
      + if leader < groups { saving_of(slots, slots.size, leader) } else { 0 }

  decreases groups

  if groups > 0 { one_more_group(slots, is_kept, leader, groups - 1) }
}

proof fn kept_groups_pay(before: [Slot], after: [Slot], is_kept: [Bool]) {
  require before.size == after.size, is_kept.size == before.size
  require every sensor in 0..before.size { head_of(before, sensor) < before.size }
  require every sensor, slot in before {
    after[sensor]
      == if is_kept[head_of(before, sensor)] { slot } else { Slot { ..slot, form: :alone } }
  }

  require can_keep(before, is_kept)
  claim are_worthwhile(after)

  spec size = before.size
  prove every groups in 0..size + 1 { kept_saving(before, 0, is_kept, groups) == 0 }

  prove every count in 0..size + 1 {
    after[..count].sum(slot => slot.alone_size) - after[..count].sum(slot => slot.size())
      == kept_saving(before, count, is_kept, size)
  } by {
    if count > 0 { one_more_sensor(before, count - 1, is_kept, size) }
  }
}
