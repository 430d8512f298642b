// "The row" is 16 racks with one sensor each, exactly in step, over 240 samples. This has its
// windows, a watch for such racks, and what that's expected to say.

import racksensors { Breakaway, Reason, Series, Unchecked, Watch }

import ./helpers { observe }

pub const racks = 16
const samples = 240

pub type Row { pub readonly sensors: List<Series> }

pub fn wave(at: Int) -> Int { (at % 40 - 20).abs() - 10 }

pub fn Row.new(width: Size = racks, gain: Int = 10) -> Row {
  Row.with_gains(List.filled(width, gain))
}

// Each rack sees the air with a gain of its own.
pub fn Row.with_gains(gains: [Int]) -> Row {
  sensors = List.filled_by(gains.size, rack => {
    readings = List.filled_by(samples, at => i32(2000 + 10 * rack + gains[rack] * wave(at)))
    Series { tolerance: 0, readings }
  })

  Row { sensors }
}

// These ranges include both ends.
pub fn Row.without(take self, rack: Int, first: Size = 0, last: Size = samples - 1) -> Row {
  var row = self
  for at in first..=last { row.sensors[rack].missing.push(at) }
  row
}

pub fn Row.warmed(
  take self,
  rack: Int,
  first: Size = 0,
  last: Size = samples - 1,
  heat: i32 = 400,
) -> Row {
  var row = self
  for at in first..=last { row.sensors[rack].readings[at] += heat }
  row
}

pub fn Row.without_all(take self, silent: [Int]) -> Row {
  var row = self
  for rack in silent { row = row.without(rack) }
  row
}

pub fn Row.warmed_all(take self, hot: [Int], first: Size = 0, heat: i32 = 400) -> Row {
  var row = self
  for rack in hot { row = row.warmed(rack, first, heat: heat) }
  row
}

pub fn Row.with_reading(take self, rack: Int, at: Size, reading: i32) -> Row {
  var row = self
  row.sensors[rack].readings[at] = reading
  row
}

pub fn first_racks(count: Size) -> List<Int> { List.filled_by(count, rack => rack) }

pub fn new_watch(width: Size = racks, min_readings: Int = 10) -> Watch {
  Watch(first_racks(width), margin: 100, min_readings)
}

// Returns a watch that has seen these sensors so many times, and listed nothing.
pub fn watch_after(
  windows: Int,
  sensors: [Series] = Row().sensors,
  min_readings: Int = 10,
) -> Watch {
  var watch = new_watch(sensors.size, min_readings)
  for _ in 0..windows { expect observe(edit watch, sensors) == [] }
  watch
}

pub fn show(edit watch: Watch, row: Row) -> List<Breakaway> { observe(edit watch, row.sensors) }

pub fn listing(rack: Int, first_sample: Size, deviation: Int = 400) -> Breakaway {
  Breakaway { rack, sensors: [rack], first_sample, deviation }
}

pub fn carried(rack: Int) -> Breakaway { Breakaway { ..listing(rack, 0), is_carried_over: true } }

pub fn unchecked(numbers: [Int], reason: Reason) -> List<Unchecked> {
  numbers.map(rack => Unchecked { rack, reason })
}
