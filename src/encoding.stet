// Makes a sensor's bytes in each of its forms, and says what those bytes stand for. The search can
// then pass them around without looking inside.

import ./bits
import ./format { Contents }
import ./narrow { Source }
import ./record { Link, Record }
import ./series { Series }
import ./window

pub spec fn leader_of(stored: Record) -> Size? {
  if stored.link is some(link) { link.leader } else { none }
}

// The record describes a sensor's readings, given the true readings of any leader that it has.
pub spec fn is_record_of(stored: Record, sensors: [Series], sensor: Int) -> Bool {
  opaque
  own = sensors.get(sensor) else return false
  link = stored.link else return stored.describes(own.readings, [])
  link.leader < sensors.size and stored.describes(own.readings, sensors[link.leader].readings)
}

// One sensor's part of a window: whom it follows, and how closely it's stored.
pub spec data Part { sensor: Int, leader: Size?, tolerance: Int }

pub spec fn are_bytes_of(bytes: [u8], stored: Record, sensors: [Series], part: Part) -> Bool {
  bits.holds(bytes, format.record_bits(stored))
    and is_record_of(stored, sensors, part.sensor)
    and leader_of(stored) == part.leader
    and stored.tolerance == part.tolerance
}

pub spec fn stand_for(bytes: [u8], sensors: [Series], part: Part) -> Bool {
  opaque

  claim not result or bytes.size > 0

  any stored: Record { are_bytes_of(bytes, stored, sensors, part) }
}

pub spec fn as_leader(sensor: Int) -> Part { Part { sensor, leader: none, tolerance: 0 } }

// A sensor keeps its own tolerance, whether it follows a leader or is alone.
pub spec fn as_other(sensors: [Series], sensor: Int, leader: Size?) -> Part {
  Part {
    sensor,
    leader,
    tolerance: if sensors.get(sensor) is some(own) { own.tolerance } else { 0 },
  }
}

pub spec fn have_samples(sensors: [Series], samples: Int) -> Bool {
  0 <= samples < 1 << 56 and every each in sensors { each.readings.size == samples }
}

// Each record describes its sensor, and each follower's leader is stored exactly and follows
// nobody.
pub spec fn describe_all(records: [Record], sensors: [Series]) -> Bool {
  records.size == sensors.size and every sensor, stored in records {
    is_record_of(stored, sensors, sensor)
      and stored.tolerance <= sensors[sensor].tolerance
      and if stored.link is some(link) {
        link.leader < records.size
          and records[link.leader].link is none
          and records[link.leader].tolerance == 0
      } else {
        true
      }
  }
}

pub spec fn describes(all: Contents, sensors: [Series]) -> Bool {
  have_samples(sensors, all.samples) and describe_all(all.records, sensors)
}

// The bytes are a window whose records describe these sensors.
pub spec fn is_window_for(bytes: [u8], sensors: [Series]) -> Bool {
  any all: Contents { window.stores(bytes, all) and describes(all, sensors) }
}

pub fn alone(sensors: [Series], sensor: Size) -> List<u8> {
  claim stand_for(result, sensors, as_other(sensors, sensor, none))

  stored = record.alone(sensors[sensor].readings, sensors[sensor].tolerance)
  bytes = stored.bytes()
  prove are_bytes_of(bytes, stored, sensors, as_other(sensors, sensor, none))
  bytes
}

pub fn leading(sensors: [Series], sensor: Size) -> List<u8> {
  claim stand_for(result, sensors, as_leader(sensor))

  stored = record.alone(sensors[sensor].readings, 0)
  bytes = stored.bytes()
  prove are_bytes_of(bytes, stored, sensors, as_leader(sensor))
  bytes
}

pub fn following(sensors: [Series], sensor: Size, link: Link, leader: Source) -> List<u8> {
  proved require link.leader < sensors.size and leader.readings == sensors[link.leader].readings
  claim stand_for(result, sensors, as_other(sensors, sensor, link.leader))

  stored = record.following(sensors[sensor].readings, sensors[sensor].tolerance, link, leader)
  bytes = stored.bytes()
  prove are_bytes_of(bytes, stored, sensors, as_other(sensors, sensor, link.leader))
  bytes
}
