// How the bytes that a plan ends with make up one window's contents.

part of leaders

// Each sensor has the bytes of its slot's form, even if it's alone.
spec fn are_filled(parts: [List<u8>], slots: [Slot], sensors: [Series]) -> Bool {
  parts.size == slots.size and slots.size == sensors.size and every sensor, slot in slots {
    encoding.stand_for(parts[sensor], sensors, part_for(slot, sensors, sensor))
  }
}

// Each part is the size that its slot says, which for a sensor that's alone was only measured.
spec fn are_sized(parts: [List<u8>], slots: [Slot], sensors: [Series]) -> Bool {
  parts.size == slots.size and slots.size == sensors.size and every sensor, slot in slots {
    encoding.is_alone_size(slot.alone_size, sensors[sensor])
      and if slot.form is :alone {
        encoding.is_alone_size(parts[sensor].size, sensors[sensor])
      } else {
        parts[sensor].size == slot.size()
      }
  }
}

// This is what a Plan's type claims.
spec fn follow_leaders(slots: [Slot]) -> Bool {
  every slot in slots {
    if slot.leader() is some(leader) {
      leader < slots.size and slots[leader].is_leader() and slot.size() < slot.alone_size
    }
  }
}

// These are the records of the first few parts.
spec fn are_behind(all: Contents, parts: [List<u8>], slots: [Slot], sensors: [Series]) -> Bool {
  all.records.size <= min(parts.size, slots.size) and every sensor, stored in all.records {
    encoding.are_bytes_of(parts[sensor], stored, sensors, part_for(slots[sensor], sensors, sensor))
  }
}

proof fn records_exist(
  parts: [List<u8>],
  slots: [Slot],
  sensors: [Series],
  samples: Int,
  count: Int,
) {
  require are_filled(parts, slots, sensors), 0 <= count <= parts.size
  claim any all: Contents {
    all.samples == samples and all.records.size == count and are_behind(all, parts, slots, sensors)
  }

  decreases count

  if count == 0 {
    records_found(Contents { samples, records: [] }, parts, slots, sensors, samples, 0)
  } else {
    records_exist(parts, slots, sensors, samples, count - 1)
    spec part = part_for(slots[count - 1], sensors, count - 1)
    prove any stored: record.Record {
      encoding.are_bytes_of(parts[count - 1], stored, sensors, part)
    }

    prove every fewer: Contents {
      every stored: record.Record {
        if fewer.records.size == count - 1
            and are_behind(fewer, parts, slots, sensors)
            and encoding.are_bytes_of(parts[count - 1], stored, sensors, part) {
          any all: Contents {
            all.samples == samples
              and all.records.size == count
              and are_behind(all, parts, slots, sensors)
          }
        }
      }
    } by {
      records_found(
        Contents { samples, records: fewer.records + [stored] },
        parts,
        slots,
        sensors,
        samples,
        count,
      )
    }
  }
}

// It only names the value that an `any` asks for.
proof fn records_found(
  found: Contents,
  parts: [List<u8>],
  slots: [Slot],
  sensors: [Series],
  samples: Int,
  count: Int,
) {
  require found.samples == samples,
    found.records.size == count,
    are_behind(found, parts, slots, sensors)
  claim any all: Contents {
    all.samples == samples and all.records.size == count and are_behind(all, parts, slots, sensors)
  }
}

proof fn plan_has_contents(parts: [List<u8>], slots: [Slot], sensors: [Series], samples: Int) {
  require are_filled(parts, slots, sensors), are_sized(parts, slots, sensors)
  require follow_leaders(slots), plan.are_worthwhile(slots), encoding.have_samples(sensors, samples)
  claim any all: Contents {
    all.samples == samples and format.are_bytes_of(parts, all) and encoding.describes(all, sensors)
  }

  records_exist(parts, slots, sensors, samples, parts.size)
  prove every all: Contents {
    if all.samples == samples
        and all.records.size == parts.size
        and are_behind(all, parts, slots, sensors) {
      format.are_bytes_of(parts, all) and encoding.describes(all, sensors)
    }
  } by {
    prove every sensor, stored in all.records { format.can_hold(stored, samples) }
    prove every baseline: Contents {
      if encoding.are_alone(baseline.records, sensors) {
        encoding.are_smaller(all.records, baseline.records)
      }
    } by {
      plan_is_smaller(all, baseline.records, parts, slots, sensors)
    }
  }
}

proof fn plan_is_smaller(
  all: Contents,
  baseline: [record.Record],
  parts: [List<u8>],
  slots: [Slot],
  sensors: [Series],
) {
  require are_sized(parts, slots, sensors), follow_leaders(slots), plan.are_worthwhile(slots)
  require all.records.size == parts.size,
    are_behind(all, parts, slots, sensors),
    encoding.are_alone(baseline, sensors)
  claim encoding.are_smaller(all.records, baseline)

  prove every sensor, slot in slots {
    slot.alone_size == format.size_of(baseline[sensor])
      and slot.size() == format.size_of(all.records[sensor])
      and slot.leader() == encoding.leader_of(all.records[sensor])
  }

  prove slots.sum(slot => slot.alone_size) == baseline.sum(each => format.size_of(each))
  prove slots.sum(slot => slot.size()) == all.records.sum(each => format.size_of(each))
}
