import parallel

import ./gap_table { Table }
import ./gaps

// One sensor's readings in a window, oldest first. They can be in any unit, such as hundredths of a
// degree. The tolerance is in the same unit, and 0 keeps the readings exactly. `missing` has the
// samples at which there's no reading, in any order, and whatever `readings` has there is ignored.
// `leader` is the position of the sensor that it's to follow, or none to let the encoder choose. It
// never follows any other, but it's stored alone if following wouldn't save bytes (see README.md).
pub data Series {
  tolerance: u32,
  readings: List<i32>,
  missing: List<Size> = [],
  leader: Size? = none,
}

pub spec fn Series.has_valid_marks(self) -> Bool {
  every at in @missing { at < @readings.size }
}

pub fn Series.may_follow(self, leader: Size) -> Bool { @leader is none or @leader == leader }

// Each leader that's named is another sensor in the window.
pub spec fn have_valid_leaders(sensors: [Series]) -> Bool {
  every sensor, each in sensors {
    if each.leader is some(leader) { leader != sensor and leader < sensors.size }
  }
}

// It's the same as the other, but for what's in place of the missing readings.
pub spec fn Series.matches(self, other: Series) -> Bool {
  @tolerance == other.tolerance
    and @missing == other.missing
    and @leader == other.leader
    and @readings.size == other.readings.size
    and every at, reading in @readings { @missing.has(at) or reading == other.readings[at] }
}

// Returns the sensors with a filler in place of each missing reading. The rest of the encoder only
// sees these, so nothing that a caller left in those places can change a byte.
pub fn fill_all(sensors: [Series]) -> List<Series> {
  proved require every each in sensors { each.has_valid_marks() }
  claim never panics
  claim terminates
  claim result.size == sensors.size
  claim every sensor, own in sensors {
    result[sensor] == own.filled() and result[sensor].matches(own)
  }

  claim if every each in sensors { each.missing.is_empty() } { result == sensors }

  parallel.filled_by(sensors.size, sensor => sensors[sensor].filled())
}

// A filler repeats the last reading, or the first if there's none before it, so it needs no run.
fn Series.filled(self) -> Series {
  proved require @has_valid_marks()
  claim never panics
  claim terminates
  claim result.matches(self)

  missing = gaps.of(@missing)
  first = if missing.first() is some(gap) and gap.start == 0 { gap.end } else { 0 }
  var readings = copy @readings
  gaps.bridge(edit readings, missing, @readings.get(first) else 0)
  Series { tolerance: @tolerance, readings, missing: @missing, leader: @leader }
}

// Returns each sensor's gaps, or an empty table if nothing is missing.
pub fn table_of(sensors: [Series]) -> Table {
  proved require every each in sensors { each.has_valid_marks() }
  claim never panics
  claim terminates
  claim result.is_empty() == every each in sensors { each.missing.is_empty() }
  claim result.is_empty()
    or (result.size == sensors.size
      and every sensor, each in sensors { result[sensor] == gaps.of(each.missing) })
  claim every samples: Size {
    if every each in sensors { each.readings.size == samples } {
      gap_table.is_valid(result, samples)
    }
  }

  if sensors.all(each => each.missing.is_empty()) { return [] }
  parallel.filled_by(sensors.size, sensor => gaps.of(sensors[sensor].missing))
}

pub proof fn filling_hides_placeholders(first: [Series], second: [Series]) {
  require first.size == second.size
  require every i, each in first { each.has_valid_marks() and each.matches(second[i]) }
  claim fill_all(first) == fill_all(second) and table_of(first) == table_of(second)

  prove every i, each in first { each.filled() == second[i].filled() } by {
    fillers_match(each, second[i])
  }
}

proof fn fillers_match(first: Series, second: Series) {
  require first.has_valid_marks(), first.matches(second)
  claim first.filled() == second.filled()

  prove every at in 0..first.readings.size {
    first.filled().readings[at] == second.filled().readings[at]
  }
}
