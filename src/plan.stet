// How each sensor of a window is to be stored. The search for leaders only proposes changes, and
// this module keeps the rules. It holds the very bytes of each leader and follower. Most sensors
// don't stay alone, so for that form it only holds the size.

part proofs/plan

pub type Form = alone | leader(List<u8>) | follower(Size, List<u8>)
pub data Slot { alone_size: Size, form: Form }

pub type Plan { pub readonly slots: List<Slot> }
  // A follower follows a leader, and takes fewer bytes than it would alone.
  claim every slot in @slots {
    if slot.form is :follower(leader, bytes) {
      leader < @slots.size and @slots[leader].form is :leader(_) and bytes.size < slot.alone_size
    }
  }

// The slots take no more bytes than they would with every sensor alone, and no leader is idle.
pub spec fn are_worthwhile(slots: [Slot]) -> Bool {
  slots.sum(slot => slot.size()) <= slots.sum(slot => slot.alone_size)
    and every sensor, slot in slots { not slot.is_leader() or has_follower(slots, sensor) }
}

pub spec fn has_follower(slots: [Slot], leader: Int) -> Bool {
  any slot in slots { slot.leader() == leader }
}

// Starts with every sensor alone, given its record's size in that form.
pub fn Plan.new(sizes: [Size]) -> Plan {
  claim result.slots == sizes.map(alone_size => Slot { alone_size, form: :alone })

  Plan { slots: sizes.map(alone_size => Slot { alone_size, form: :alone }) }
}

pub fn Slot.size(self) -> Size {
  match @form {
    :alone => @alone_size
    :leader(bytes) | :follower(_, bytes) => bytes.size
  }
}

pub fn Slot.is_leader(self) -> Bool { @form is :leader(_) }

pub fn Slot.leader(self) -> Size? {
  if @form is :follower(leader, _) { leader } else { none }
}

// Returns the records, with an empty one for each sensor that's alone.
pub fn Plan.into_records(take self) -> List<List<u8>> {
  claim result.size == old @slots.size
  claim every sensor, slot in old @slots {
    match slot.form {
      :alone => result[sensor] == []
      :leader(bytes) | :follower(_, bytes) => result[sensor] == bytes
    }
  }

  var records = List<List<u8>>()
  records.reserve(@slots.size)
  for slot in take @slots {
    records.push(match take slot.form {
      :alone => []
      :leader(bytes) | :follower(_, bytes) => bytes
    })
  }

  records
}

// Makes a sensor a leader, given its exact record.
pub fn Plan.promote(edit self, sensor: Size, take exact: List<u8>) {
  require sensor < @slots.size

  @slots[sensor].form = :leader(exact)
}

// Has a sensor follow a leader if that takes fewer bytes than it does now, and returns whether it
// did.
pub fn Plan.offer(edit self, sensor: Size, leader: Size, take bytes: List<u8>) -> Bool {
  require sensor < @slots.size, leader < @slots.size
  require @slots[leader].is_leader(), not @slots[sensor].is_leader()
  claim result == ((old bytes).size < (old @slots)[sensor].size())
  claim @slots
    == if result {
      (old @slots).with_item_at(sensor, Slot {
        ..(old @slots)[sensor],
        form: :follower(leader, old bytes),
      })
    } else {
      old @slots
    }

  if bytes.size >= @slots[sensor].size() { return false }
  @slots[sensor].form = :follower(leader, bytes)
  true
}

// Breaks up each group that takes at least as many bytes as its sensors would alone, or has no
// followers. A group that one of the pinned sensors follows in is spared if the rest can pay for
// it.
pub fn Plan.disband_losers(edit self, pinned: [Size] = []) {
  claim @slots.size == old @slots.size
  claim every sensor, slot in old @slots {
    @slots[sensor] == slot or @slots[sensor] == Slot { ..slot, form: :alone }
  }

  claim are_worthwhile(@slots)

  var is_kept = @winners()
  @spare(pinned.filter_map(sensor => @slots[sensor].leader()), edit is_kept)
  for sensor, edit slot in @slots {
    if not is_kept[slot.leader() else sensor] { slot.form = :alone }
  }

  proof kept_groups_pay(old @slots, @slots, is_kept)
}

// Returns whether each sensor leads a group that has followers, and saves bytes.
fn Plan.winners(self) -> List<Bool> {
  claim result.size == @slots.size
  claim every leader, is_kept in result {
    is_kept == (saving_of(@slots, @slots.size, leader) > 0 and has_follower(@slots, leader))
  }

  savings = @savings()
  var is_kept = List.filled(@slots.size, false)
  for sensor, slot in @slots {
    invariant every leader, each in is_kept {
      each == (savings[leader] > 0 and any other in @slots[..sensor] { other.leader() == leader })
    }

    if slot.leader() is some(leader) { is_kept[leader] = savings[leader] > 0 }
  }

  is_kept
}

// Keeps as many of these leaders' groups as the kept ones can pay for, cheapest first.
fn Plan.spare(self, leaders: [Size], edit is_kept: [Bool]) {
  proved require can_keep(@slots, is_kept), every leader in leaders { has_follower(@slots, leader) }
  claim can_keep(@slots, is_kept)

  savings = @savings()
  var total = 0
  for leader, saving in savings {
    invariant total == kept_saving(@slots, @slots.size, is_kept, leader)

    if is_kept[leader] { total += saving }
  }

  for leader in leaders.sorted_by(leader => (-savings[leader], leader)) {
    invariant total == kept_saving(@slots, @slots.size, is_kept, @slots.size)

    if not is_kept[leader] and total + savings[leader] >= 0 {
      proof one_more_group(@slots, is_kept, leader, @slots.size)
      is_kept[leader] = true
      total += savings[leader]
    }
  }
}

// Returns the bytes that each leader's group saves, once the leader's exact record is paid for.
fn Plan.savings(self) -> List<Int> {
  claim result.size == @slots.size
  claim every leader, saving in result { saving == saving_of(@slots, @slots.size, leader) }

  var savings = List.filled(@slots.size, 0)
  for sensor, slot in @slots {
    savings[slot.leader() else sensor] += slot.alone_size - slot.size()
  }

  savings
}
