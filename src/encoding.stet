// Makes a sensor's bytes in each of its forms, and says what those bytes stand for. The search can
// then pass them around without looking inside.

import ./bits
import ./format { Contents }
import ./measure
import ./narrow { Source }
import ./record { Link, Record }
import ./runs { Run }
import ./series { Series }
import ./window

pub spec fn leader_of(stored: Record) -> Size? {
  if stored.link is some(link) { link.leader } else { none }
}

// The record describes a sensor's readings, given the true readings of any leader that it has. One
// that follows nobody describes its fillers too, since a follower may be predicted from them. If
// the sensor names a leader, the record has no other.
pub spec fn is_record_of(stored: Record, sensors: [Series], sensor: Int) -> Bool {
  opaque
  own = sensors.get(sensor) else return false
  link = stored.link else return stored.describes(own.readings, [], [])
  link.leader < sensors.size
    and own.may_follow(link.leader)
    and stored.describes(own.readings, sensors[link.leader].readings, own.missing)
}

// One sensor's part of a window: whom it follows, and how closely it's stored.
pub spec data Part { sensor: Int, leader: Size?, tolerance: Int }

pub spec fn are_bytes_of(bytes: [u8], stored: Record, sensors: [Series], part: Part) -> Bool {
  bits.holds(bytes, format.record_bits(stored))
    and is_record_of(stored, sensors, part.sensor)
    and leader_of(stored) == part.leader
    and stored.tolerance == part.tolerance
}

pub spec fn stand_for(bytes: [u8], sensors: [Series], part: Part) -> Bool {
  opaque

  claim not result or bytes.size > 0

  any stored: Record { are_bytes_of(bytes, stored, sensors, part) }
}

pub spec fn as_leader(sensor: Int) -> Part { Part { sensor, leader: none, tolerance: 0 } }

// A sensor keeps its own tolerance, whether it follows a leader or is alone.
pub spec fn as_other(sensors: [Series], sensor: Int, leader: Size?) -> Part {
  Part {
    sensor,
    leader,
    tolerance: if sensors.get(sensor) is some(own) { own.tolerance } else { 0 },
  }
}

pub spec fn have_samples(sensors: [Series], samples: Int) -> Bool {
  samples == (sensors.first()?.readings.size else 0)
    and every each in sensors { each.readings.size == samples }
}

// Each record describes its sensor, and each follower's leader is stored exactly and follows
// nobody.
pub spec fn describe_all(records: [Record], sensors: [Series]) -> Bool {
  records.size == sensors.size and every sensor, stored in records {
    is_record_of(stored, sensors, sensor)
      and (stored.tolerance == sensors[sensor].tolerance
        or stored.tolerance == 0 and stored.link is none)
      and if stored.link is some(link) {
        link.leader < records.size
          and records[link.leader].link is none
          and records[link.leader].tolerance == 0
      } else {
        true
      }
  }
}

// It's the one record that stores a series with no leader, within its tolerance.
pub spec fn is_alone(stored: Record, series: Series) -> Bool {
  stored.tolerance == series.tolerance
    and stored.link is none
    and runs.are_greedy(stored.runs, series.readings, series.tolerance)
}

pub spec fn is_alone_size(size: Int, series: Series) -> Bool {
  opaque
  every stored: Record {
    if is_alone(stored, series) { size == format.size_of(stored) }
  }
}

pub spec fn are_alone(records: [Record], sensors: [Series]) -> Bool {
  records.size == sensors.size
    and every sensor, stored in records { is_alone(stored, sensors[sensor]) }
}

// Each follower is smaller than it would be alone, any other sensor that doesn't lead is just that
// size, and the whole is no larger.
pub spec fn are_smaller(records: [Record], baseline: [Record]) -> Bool {
  records.size == baseline.size
    and records.sum(each => format.size_of(each)) <= baseline.sum(each => format.size_of(each))
    and every sensor, stored in records {
      if stored.link is not none {
        format.size_of(stored) < format.size_of(baseline[sensor])
      } else {
        window.has_follower(records, sensor)
          or format.size_of(stored) == format.size_of(baseline[sensor])
      }
    }
}

pub spec fn save_bytes(records: [Record], sensors: [Series]) -> Bool {
  opaque
  every baseline: Contents {
    if are_alone(baseline.records, sensors) { are_smaller(records, baseline.records) }
  }
}

pub spec fn describes(all: Contents, sensors: [Series]) -> Bool {
  have_samples(sensors, all.samples)
    and describe_all(all.records, sensors)
    and save_bytes(all.records, sensors)
}

// The bytes are a window whose records describe these sensors, once their gaps are filled.
pub spec fn is_window_for(bytes: [u8], sensors: [Series], table: [List<Run>]) -> Bool {
  any all: Contents { window.stores(bytes, all, table) and describes(all, sensors) }
}

pub fn alone(sensors: [Series], sensor: Size) -> List<u8> {
  claim stand_for(result, sensors, as_other(sensors, sensor, none))
  claim is_alone_size(result.size, sensors[sensor])

  stored = record.alone(sensors[sensor].readings, sensors[sensor].tolerance)
  bytes = stored.bytes()
  prove every other: Record {
    if is_alone(other, sensors[sensor]) { other == stored }
  } by {
    runs.greedy_is_unique(other.runs, stored.runs, sensors[sensor].readings, stored.tolerance)
  }

  bytes
}

// Returns how many bytes each of a few sensors takes alone, mostly without making them.
pub fn alone_sizes(sensors: [Series]) -> List<Size> {
  claim result.size == sensors.size
  claim every sensor, size in result { is_alone_size(size, sensors[sensor]) }

  measures =
    measure.measure(sensors.map(each => each.readings[..]), sensors.map(each => each.tolerance))
  List<Size>.filled_by(sensors.size, sensor => alone_size(sensors, sensor, measures[sensor]))
}

fn alone_size(sensors: [Series], sensor: Size, measured: measure.Measure?) -> Size {
  require sensor < sensors.size
  proved require if measured is some(found) {
    found.is_of(sensors[sensor].readings, sensors[sensor].tolerance)
  }

  claim is_alone_size(result, sensors[sensor])

  found = measured else return alone(sensors, sensor).size
  record.size(sensors[sensor].tolerance, none, found)
}

pub fn leading(sensors: [Series], sensor: Size) -> List<u8> {
  claim stand_for(result, sensors, as_leader(sensor))

  stored = record.alone(sensors[sensor].readings, 0)
  bytes = stored.bytes()
  bytes
}

pub fn following(sensors: [Series], sensor: Size, link: Link, leader: Source) -> List<u8> {
  proved require link.leader < sensors.size and leader.readings == sensors[link.leader].readings
  proved require sensor < sensors.size and sensors[sensor].may_follow(link.leader)
  claim stand_for(result, sensors, as_other(sensors, sensor, link.leader))

  Series { tolerance, readings, missing, .. } = sensors[sensor]
  stored = record.following(readings, tolerance, link, leader, missing)
  bytes = stored.bytes()
  bytes
}
