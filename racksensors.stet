// Stores a data center's temperatures as a few leading sensors, and scaled copies of them.
//
//     bytes = racksensors.encode(sensors)
//     readings = racksensors.decode(bytes).readings(7)

pub module

import system

import ./src/encoding
import ./src/gap_table { Table }
import ./src/leaders
import ./src/runs
import ./src/series
import ./src/watch
import ./src/window

pub type Series = series.Series
pub type Window = window.Window
pub type Role = window.Role
pub type Correction = runs.Run
pub type Damaged = window.Damaged
pub type HasGaps = window.HasGaps
pub type Watch = watch.Watch
pub type Breakaway = watch.Breakaway
pub type Unchecked = watch.Unchecked
pub type Reason = watch.Reason
pub type WrongSensorCount = watch.WrongSensorCount
pub type TooShortToLearn = watch.TooShortToLearn

// The type of a Correction's amount. It has to be exported, since callers read that field.
pub type Amount = runs.Amount

// A sensor whose number of readings isn't the same as the first sensor's.
pub data Uneven { sensor: Size, readings: Size, expected: Size }

Uneven is Shown {
  fn text(self) -> Text {
    "sensor {@sensor} has {@readings} readings, but sensor 0 has {@expected}"
  }
}

// A sample that's marked as missing, but is past the end of its sensor's readings.
pub data NoSuchSample { sensor: Size, sample: Size }

NoSuchSample is Shown {
  fn text(self) -> Text {
    "sensor {@sensor} has sample {@sample} marked as missing, which is past the window's end"
  }
}

// A sensor that names itself as its leader, or a position that isn't in the window.
pub data InvalidLeader { sensor: Size, leader: Size }

InvalidLeader is Shown {
  fn text(self) -> Text {
    "sensor {@sensor} names {@leader} as its leader, which isn't another sensor in the window"
  }
}

// Compresses one window. A sensor is known by its position, and all are read at the same times.
pub fn encode(sensors: [Series]) -> List<u8> fails Uneven | NoSuchSample | InvalidLeader {
  spec is_uneven = sensors.any(each => each.readings.size != sensors[0].readings.size)
  spec has_bad_mark = any each in sensors { not each.has_valid_marks() }

  claim fails Uneven == is_uneven
  claim fails NoSuchSample == (not is_uneven and has_bad_mark)
  claim fails InvalidLeader
    == (not is_uneven and not has_bad_mark and not series.have_valid_leaders(sensors))

  // proved.stet says what these mean for a caller.
  claim if succeeds {
    result == bytes_for(series.fill_all(sensors), series.table_of(sensors))
  }

  claim if succeeds {
    encoding.is_window_for(result, series.fill_all(sensors), series.table_of(sensors))
  }

  samples = sensors.first()?.readings.size else 0
  if sensors.find_where(each => each.readings.size != samples) is some(sensor) {
    fail Uneven { sensor, readings: sensors[sensor].readings.size, expected: samples }
  }

  for sensor, each in sensors {
    if each.missing.first_where(at => at >= samples) is some(sample) {
      fail NoSuchSample { sensor, sample }
    }
  }

  for sensor, each in sensors {
    if each.leader is some(leader) and (leader == sensor or leader >= sensors.size) {
      fail InvalidLeader { sensor, leader }
    }
  }

  // With nothing to fill, the readings needn't be copied.
  table = series.table_of(sensors)
  if table.is_empty() {
    bytes_for(sensors, table)
  } else {
    bytes_for(series.fill_all(sensors), table)
  }
}

fn bytes_for(filled: [Series], table: Table) -> List<u8> {
  claim every samples: Size {
    if encoding.have_samples(filled, samples) and gap_table.is_valid(table, samples) {
      encoding.is_window_for(result, filled, table)
    }
  }

  records = leaders.records(filled)
  window.write(filled.first()?.readings.size else 0, records.map(bytes => bytes[..]), table)
}

// Reads and checks one window. A few bytes can stand for any number of steady readings, so if they
// come from someone you don't trust, set max_readings to the most that you'd hold in memory. A
// sensor with no readings counts as one, and a missing reading counts too. README.md says how much
// memory decoding can then take.
pub fn decode(bytes: [u8], max_readings: Size = system.default_decode_limit) -> Window
    fails Damaged {
  window.read(bytes, max_readings)
}
