// The package's rules, in terms of its public calls. Nothing has to call these functions. Each one
// makes the calls that a user would, and its claims are proved for every window.

part src/proofs/rules

import ./racksensors { Role, Series, Watch, Window, decode, encode }
import ./src/encoding { describes }
import ./src/format { Contents }
import ./src/gap_table
import ./src/gaps
import ./src/record { Record }
import ./src/runs { Run }
import ./src/series
import ./src/window

// The sensors all have the same number of readings, and there are no more than the limit in all.
// A sensor with no readings counts as one. No sample that's marked as missing is past the end, and
// each leader that's named is another of the sensors.
pub spec fn is_allowed(sensors: [Series], max_readings: Int) -> Bool {
  series.have_valid_leaders(sensors) and every each in sensors {
    each.readings.size == sensors[0].readings.size
      and each.has_valid_marks()
      and sensors.size * max(each.readings.size, 1) <= max_readings
  }
}

// `decode` accepts what `encode` writes, if it's allowed that many readings.
pub fn round_trip(sensors: [Series], max_readings: Size) -> Window {
  claim succeeds == is_allowed(sensors, max_readings)
  claim if succeeds { is_made_from(result, series.fill_all(sensors)) }
  claim if succeeds {
    result.has_table(series.table_of(sensors)) and has_gaps_of(result, sensors)
  }

  decode(encode(sensors), max_readings)
}

// Rule 1. Exactly the readings that went in missing come back missing, and every other comes back
// within its sensor's tolerance.
pub fn readings_with_gaps(sensors: [Series], max_readings: Size, sensor: Size) -> List<i32?> {
  require sensor < sensors.size
  claim succeeds == is_allowed(sensors, max_readings)
  claim if succeeds { shows(result, sensors[sensor], sensors[sensor].tolerance) }

  stored = round_trip(sensors, max_readings)
  proof rebuilt_is_near(stored, series.fill_all(sensors), sensor)
  stored.readings_with_gaps(sensor)
}

pub fn all_readings_with_gaps(sensors: [Series], max_readings: Size) -> List<List<i32?>> {
  claim succeeds == is_allowed(sensors, max_readings)
  claim if succeeds {
    result.size == sensors.size
      and every sensor, own in sensors { shows(result[sensor], own, own.tolerance) }
  }

  stored = round_trip(sensors, max_readings)
  proof all_are_near(stored, series.fill_all(sensors), sensors)
  stored.all_readings_with_gaps()
}

pub fn missing(sensors: [Series], max_readings: Size, sensor: Size) -> List<Size> {
  require sensor < sensors.size
  claim succeeds == is_allowed(sensors, max_readings)
  claim if succeeds {
    every at: Size { result.has(at) == sensors[sensor].missing.has(at) }
  }

  round_trip(sensors, max_readings).missing(sensor)
}

// Rule 1 again. The calls that can't show a gap refuse just when there is one.
pub fn readings(sensors: [Series], max_readings: Size, sensor: Size) -> List<i32> {
  require sensor < sensors.size
  claim succeeds == (is_allowed(sensors, max_readings) and sensors[sensor].missing.is_empty())
  claim if succeeds {
    are_within(result, sensors[sensor].readings, sensors[sensor].tolerance)
  }

  stored = round_trip(sensors, max_readings)
  proof rebuilt_is_near(stored, series.fill_all(sensors), sensor)
  stored.readings(sensor)
}

pub fn all_readings(sensors: [Series], max_readings: Size) -> List<List<i32>> {
  claim succeeds
    == (is_allowed(sensors, max_readings) and every each in sensors { each.missing.is_empty() })
  claim if succeeds {
    result.size == sensors.size
      and every sensor, own in sensors { are_within(result[sensor], own.readings, own.tolerance) }
  }

  stored = round_trip(sensors, max_readings)
  proof all_are_near(stored, series.fill_all(sensors), sensors)
  stored.all_readings()
}

// Rule 9. What's left in place of the missing readings changes no byte, and so no answer.
pub fn placeholders_are_ignored(first: [Series], second: [Series]) -> Bool {
  proved require first.size == second.size, every i, each in first { each.matches(second[i]) }
  claim if succeeds { result }

  (bytes, other) = (encode(first), encode(second))
  proof series.filling_hides_placeholders(first, second)
  bytes == other
}

// A leader's readings come back exactly.
pub fn leader_is_exact(sensors: [Series], max_readings: Size, sensor: Size) -> Bool {
  require sensor < sensors.size
  claim succeeds == is_allowed(sensors, max_readings)
  claim if succeeds { result }

  stored = round_trip(sensors, max_readings)
  proof rebuilt_is_near(stored, series.fill_all(sensors), sensor)
  Series { readings: given, missing: marks, .. } = sensors[sensor]
  exact = List<i32?>.filled_by(given.size, at => if marks.has(at) { none } else { some(given[at]) })
  stored.role(sensor) is not :leader or stored.readings_with_gaps(sensor) == exact
}

// Rule 2. In any window that's accepted, a follower's one leader is a leader, and so follows
// nobody.
pub fn follows_a_leader(stored: Window, sensor: Size) -> Bool {
  require sensor < stored.sensors()
  claim result

  :follower(leader) = stored.role(sensor) else return true
  leader < stored.sensors() and stored.role(leader) is :leader
}

// Rule 10. A sensor that names a leader never follows a different one.
pub fn role(sensors: [Series], max_readings: Size, sensor: Size) -> Role {
  require sensor < sensors.size
  claim succeeds == is_allowed(sensors, max_readings)
  claim if succeeds and result is :follower(leader) and sensors[sensor].leader is some(named) {
    leader == named
  }

  round_trip(sensors, max_readings).role(sensor)
}

// Rule 3. A follower takes fewer bytes than it would alone. The second case shows that this is
// really what a sensor takes when it's alone. The list of its gaps is the same either way.
pub fn following_pays(sensors: [Series], max_readings: Size, sensor: Size) -> Bool {
  require sensor < sensors.size
  claim succeeds == is_allowed(sensors, max_readings)
  claim if succeeds { result }

  stored = round_trip(sensors, max_readings)
  filled = series.fill_all(sensors)
  baseline = all_alone(filled)
  alone = baseline[sensor].bytes().size + gap_table.share_of(gaps.of(sensors[sensor].missing))
  proof sizes_compare(stored, filled, Contents { samples: 0, records: baseline }, sensor)
  match stored.role(sensor) {
    :follower(_) => stored.stored_size(sensor) < alone
    :alone => stored.stored_size(sensor) == alone
    :leader => true
  }
}

// A window never takes more bytes than it would with every sensor alone.
pub fn window_pays(sensors: [Series]) -> Bool {
  claim succeeds
    == (series.have_valid_leaders(sensors) and every each in sensors {
      each.readings.size == sensors[0].readings.size and each.has_valid_marks()
    })

  claim if succeeds { result }

  bytes = encode(sensors)
  samples = sensors.first()?.readings.size else 0
  (filled, table) = (series.fill_all(sensors), series.table_of(sensors))
  baseline = all_alone(filled)
  alone = write_all(samples, baseline, table)
  proof totals_compare(bytes, alone, filled, table, Contents { samples, records: baseline })
  bytes.size <= alone.size
}

// Rule 4. A correction only starts at a reading that the line misses by more than the tolerance.
pub fn corrected(sensors: [Series], max_readings: Size, sensor: Size) -> Window {
  require sensor < sensors.size
  claim succeeds == is_allowed(sensors, max_readings)
  claim if succeeds {
    result.sensors() == sensors.size and every run in result.corrections(sensor) {
      is_missed(result, sensors[sensor], sensor, run.start)
    }
  }

  stored = round_trip(sensors, max_readings)
  spec filled = series.fill_all(sensors)
  prove every all: Contents {
    if window.holds(stored, all) and describes(all, filled) {
      every run in stored.corrections(sensor) {
        is_missed(stored, filled[sensor], sensor, run.start)
      }
    }
  } by {
    corrections_are_needed(stored, all, filled, sensor)
  }

  stored
}

pub spec fn is_missed(stored: Window, own: Series, sensor: Int, at: Int) -> Bool {
  0 <= at < own.readings.size
    and not own.missing.has(at)
    and (own.readings[at] - stored.predicted(sensor, at)).abs() > own.tolerance
}

// Rule 5. If a window is accepted, it's refused once any one of its bytes has been changed.
pub fn change_is_refused(bytes: [u8], max_readings: Size, at: Size, byte: u8) -> Bool {
  require at < bytes.size, byte != bytes[at]
  claim never panics
  claim result

  _ = decode(bytes, max_readings) catch _ { return true }
  var changed = copy bytes
  changed[at] = byte
  proof window.change_breaks_seal(bytes, at, byte)
  _ = decode(changed, max_readings) catch _ { return true }
  false
}

// No bytes can make any of the calls on a window panic, whatever the watch has seen before.
pub fn read_everything(bytes: [u8], max_readings: Size, sensor: Size, edit watch: Watch) {
  claim never panics

  stored = decode(bytes, max_readings)
  _ = stored.all_readings() catch _ {}
  _ = stored.all_readings_with_gaps()
  if sensor < stored.sensors() {
    _ = stored.readings(sensor) catch _ {}
    _ = (stored.readings_with_gaps(sensor), stored.missing(sensor))
    _ = (stored.role(sensor), stored.corrections(sensor))
    _ = (stored.tolerance(sensor), stored.stored_size(sensor))
  }

  _ = watch.observe(stored)
}

// Nor can the watch's other calls panic, whatever it's given and has seen.
pub fn manage_watch(racks: [Int], margin: u32, min_readings: Int, rack: Int, edit watch: Watch) {
  claim never panics

  if min_readings > 0 { _ = Watch(racks, margin, min_readings) }
  _ = (watch.companions(rack), watch.unchecked())
  watch.forget(rack)
}

// The record that the encoder would make for each sensor, if none had a leader.
fn all_alone(sensors: [Series]) -> List<Record> {
  claim encoding.are_alone(result, sensors)
  claim every sensor, stored in result { stored.describes(sensors[sensor].readings, [], []) }

  sensors.map(each => record.alone(each.readings, each.tolerance))
}

fn write_all(samples: Size, records: [Record], table: [List<Run>]) -> List<u8> {
  claim if gap_table.is_valid(table, samples)
      and every each in records { format.can_hold(each, samples) } {
    window.stores(result, Contents { samples, records }, table)
  }

  parts = records.map(each => each.bytes())
  window.write(samples, parts.map(each => each[..]), table)
}

pub spec fn are_within(rebuilt: [i32], readings: [i32], tolerance: Int) -> Bool {
  rebuilt.size == readings.size
    and every at in 0..readings.size { (Int(rebuilt[at]) - readings[at]).abs() <= tolerance }
}

pub spec fn shows(shown: [i32?], own: Series, tolerance: Int) -> Bool {
  shown.size == own.readings.size and every at, reading in own.readings {
    match shown[at] {
      none => own.missing.has(at)
      some(rebuilt) => not own.missing.has(at) and (Int(rebuilt) - reading).abs() <= tolerance
    }
  }
}
