// How each sensor of a window is to be stored. The search for leaders only proposes changes, and
// this module keeps the rules. It holds the very bytes of each leader and follower. Most sensors
// don't stay alone, so for that form it only holds the size.

pub type Form = alone | leader(List<u8>) | follower(Size, List<u8>)
pub data Slot { alone_size: Size, form: Form }

pub type Plan { pub readonly slots: List<Slot> }
  // A follower follows a leader, and takes fewer bytes than it would alone.
  claim every slot in @slots {
    if slot.form is :follower(leader, bytes) {
      leader < @slots.size and @slots[leader].form is :leader(_) and bytes.size < slot.alone_size
    }
  }

// Starts with every sensor alone, given its record's size in that form.
pub fn Plan.new(sizes: [Size]) -> Plan {
  Plan { slots: sizes.map(alone_size => Slot { alone_size, form: :alone }) }
}

pub fn Slot.size(self) -> Size {
  match @form {
    :alone => @alone_size
    :leader(bytes) | :follower(_, bytes) => bytes.size
  }
}

pub fn Slot.is_leader(self) -> Bool { @form is :leader(_) }

pub fn Slot.leader(self) -> Size? {
  if @form is :follower(leader, _) { leader } else { none }
}

// Returns the records, with an empty one for each sensor that's alone.
pub fn Plan.into_records(take self) -> List<List<u8>> {
  claim result.size == old @slots.size
  claim every sensor, slot in old @slots {
    match slot.form {
      :alone => result[sensor] == []
      :leader(bytes) | :follower(_, bytes) => result[sensor] == bytes
    }
  }

  var records = List<List<u8>>()
  records.reserve(@slots.size)
  for slot in take @slots {
    records.push(match take slot.form {
      :alone => []
      :leader(bytes) | :follower(_, bytes) => bytes
    })
  }

  records
}

// Makes a sensor a leader, given its exact record.
pub fn Plan.promote(edit self, sensor: Size, take exact: List<u8>) {
  require sensor < @slots.size

  @slots[sensor].form = :leader(exact)
}

// Has a sensor follow a leader if that takes fewer bytes than it does now, and returns whether it
// did.
pub fn Plan.offer(edit self, sensor: Size, leader: Size, take bytes: List<u8>) -> Bool {
  require sensor < @slots.size, leader < @slots.size
  require @slots[leader].is_leader(), not @slots[sensor].is_leader()
  claim result == ((old bytes).size < (old @slots)[sensor].size())

  if bytes.size >= @slots[sensor].size() { return false }
  @slots[sensor].form = :follower(leader, bytes)
  true
}

// Breaks up each group that takes at least as many bytes as its sensors would alone, or has no
// followers.
pub fn Plan.disband_losers(edit self) {
  claim @slots.size == old @slots.size
  claim every sensor, slot in old @slots {
    @slots[sensor] == slot or @slots[sensor] == Slot { ..slot, form: :alone }
  }

  savings = @savings()
  var has_followers = List.filled(@slots.size, false)
  for slot in @slots {
    if slot.leader() is some(leader) { has_followers[leader] = true }
  }

  for sensor, edit slot in @slots {
    head = slot.leader() else sensor
    if savings[head] <= 0 or not has_followers[head] { slot.form = :alone }
  }
}

// Returns the bytes that each leader's group saves, once the leader's exact record is paid for.
fn Plan.savings(self) -> List<Int> {
  var savings = List.filled(@slots.size, 0)
  for sensor, slot in @slots {
    savings[slot.leader() else sensor] += slot.alone_size - slot.size()
  }

  savings
}
