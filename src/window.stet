// A stored window, and its bytes:
//
//   3 bytes   "RSL"
//   1 byte    the version, 1
//   the number of sensors, and then of samples, as codes of order 12, padded to a whole byte
//   a record for each sensor, in order (see record.stet)
//   4 bytes   the CRC-32 of all that came before, lowest byte first

import crc
import parallel
import cursor/low_bits

import ./codes
import ./line { Line, unit_scale }
import ./narrow { NarrowLine, Range, Source }
import ./pieces
import ./record { Link, Record }
import ./runs { Run }

const magic = "RSL"
const version = 1
const header_size = 4
const checksum_size = 4
const size_order = 12

pub type Damaged =
  | not_a_window
  | unknown_version(u8)
  | wrong_checksum
  | malformed
  | too_many_readings(Size)

Damaged is Shown {
  fn text(self) -> Text {
    match self {
      :not_a_window => "these bytes aren't a window of readings"
      :unknown_version(found) => "the window has version {found}, and only {version} can be read"
      :wrong_checksum => "the window's checksum is wrong, so it was changed or cut short"
      :malformed => "the window's checksum is right, but its contents are impossible"
      :too_many_readings(limit) => "the window has more than max_readings, which is {limit}"
    }
  }
}

// A leader is stored exactly, and has followers. A sensor that's alone has none, and no leader.
pub type Role = leader | follower(Size) | alone

// A window that has been read and checked. Its readings are rebuilt when they're asked for.
pub type Window {
  pub readonly samples: Size,
  records: List<Record>,
  sizes: List<Size>,
  is_leader: List<Bool>,
} where sizes.size == records.size and is_leader.size == records.size
  claim every each in @records { runs.are_in_order(each.runs, @samples) }
  // A follower's leader is in the window, and depends on nobody.
  claim every each in @records {
    if each.link is some(link) {
      link.leader < @records.size and @records[link.leader].link is none and @is_leader[link.leader]
    }
  }
  claim every sensor, each in @records { not @is_leader[sensor] or each.link is none }

// The readings that the window holds for a sensor.
pub spec fn Window.rebuilt(self, sensor: Int) -> [i32] {
  stored = @records.get(sensor) else return []
  link = stored.link else return stored.rebuilt(@samples, [])
  leader = @records.get(link.leader) else return []
  stored.rebuilt(@samples, leader.rebuilt(@samples, []))
}

pub fn Window.sensors(self) -> Size { @records.size }

pub fn Window.role(self, sensor: Int) -> Role {
  require 0 <= sensor < @sensors()
  claim never panics
  claim if result is :follower(leader) { leader < @sensors() }

  if @records[sensor].link is some(link) { return :follower(link.leader) }
  if @is_leader[sensor] { :leader } else { :alone }
}

// Returns the stretches in which a follower left its line. Other sensors have none.
pub fn Window.corrections(self, sensor: Int) -> [Run] {
  require 0 <= sensor < @sensors()

  if @records[sensor].link is none { [] } else { @records[sensor].runs }
}

// Returns how many of the window's bytes are this sensor's.
pub fn Window.stored_size(self, sensor: Int) -> Size {
  require 0 <= sensor < @sensors()

  @sizes[sensor]
}

// Returns how far this sensor's rebuilt readings can be from the true ones.
pub fn Window.tolerance(self, sensor: Int) -> u32 {
  require 0 <= sensor < @sensors()

  @records[sensor].tolerance
}

pub fn Window.readings(self, sensor: Int) -> List<i32> {
  require 0 <= sensor < @sensors()
  claim never panics
  claim result == @rebuilt(sensor)

  stored = @records[sensor]
  link = stored.link else return stored.rebuild_alone(@samples)
  stored.rebuild_from(Source(@records[link.leader].rebuild_alone(@samples)))
}

// Returns every sensor's readings. It's faster than asking for each, as a leader is rebuilt once.
pub fn Window.all_readings(self) -> List<List<i32>> {
  claim never panics
  claim result.size == @sensors()
  claim every sensor, readings in result { readings == @rebuilt(sensor) }

  rebuilder = Rebuilder(self)
  parallel.filled_by(@records.size, sensor => rebuilder.readings(sensor))
}

// Holds a window's leaders, to rebuild many sensors from.
pub type Rebuilder { pub readonly window: read Window, leaders: List<Source?> }
  claim @leaders.size == @window.records.size
  claim every sensor, leader in @leaders {
    if @window.is_leader[sensor] {
      leader is some(source) and source.readings == @window.rebuilt(sensor)
    } else {
      leader is none
    }
  }

pub fn Rebuilder.new(window: read Window) -> Rebuilder {
  claim identical(result.window, window)

  leaders = parallel.filled_by(window.records.size, sensor => {
    if not window.is_leader[sensor] { return none }
    some(Source(window.records[sensor].rebuild_alone(window.samples)))
  })

  Rebuilder { window, leaders }
}

pub fn Rebuilder.readings(self, sensor: Size) -> List<i32> {
  require sensor < @window.sensors()
  claim never panics
  claim result == @window.rebuilt(sensor) and result.size == @window.samples

  stored = @window.records[sensor]
  link = stored.link else return stored.rebuild_alone(@window.samples)
  stored.rebuild_from(@leaders[link.leader] else panic("every follower's leader was rebuilt"))
}

// What a leader or a follower reads, in brief. `ends` is what its line gives at the leader's lowest
// and highest readings, and `corrections` includes 0.
pub type Outline {
  pub readonly leader: Size,
  pub readonly ends: [i32; 2],
  pub readonly corrections: Range,
}
  // Adding a correction to an end can't overflow.
  claim every end in @ends { Int(end).abs() < narrow.limit }
  claim -narrow.limit < @corrections.low <= @corrections.high < narrow.limit

// Returns none for a sensor that's alone, or whose numbers are so large that they might be clamped.
pub fn Rebuilder.outline(self, sensor: Size) -> Outline? {
  require sensor < @window.sensors()
  claim never panics

  link = @window.records[sensor].link
    else Link { leader: sensor, line: Line { scale: unit_scale, offset: 0 } }
  range = try @leaders[link.leader]?.range
  fast = try NarrowLine.of(link.line, range)

  var low = 0, high = 0
  for run in @window.corrections(sensor) {
    invariant -(1 << 49) <= low <= 0 <= high

    (low, high) = (min(low, run.amount), max(high, run.amount))
  }

  if max(-low, high) >= narrow.limit { return none }

  Outline {
    leader: link.leader,
    ends: [fast.predict(range.low), fast.predict(range.high)],
    corrections: Range { low: i32(low), high: i32(high) },
  }
}

// Joins the bytes of each sensor's record into a window.
pub fn write(samples: Size, records: [[u8]]) -> List<u8> {
  var writer = low_bits.Writer.append_to(concat([magic, [u8(version)]]))
  codes.put(edit writer, records.size, size_order)
  codes.put(edit writer, samples, size_order)

  var bytes = writer.finish()
  for each in records { bytes.extend(each) }
  bytes.put_le32(crc.crc32(0, bytes))
  bytes
}

pub fn read(bytes: [u8], max_readings: Size) -> Window fails Damaged {
  claim never panics
  claim if succeeds { result.sensors() * result.samples <= max_readings }

  contents = checked_contents(bytes)
  var reader = low_bits.reader(contents)
  sensors = codes.get(edit reader, size_order) else fail :malformed
  samples = codes.get(edit reader, size_order) else fail :malformed
  _ = reader.align()
  if i128(sensors) * samples > max_readings { fail :too_many_readings(max_readings) }

  found = pieces.read_all(contents[reader.position / 8..], samples) else fail :malformed
  if found.size != sensors { fail :malformed }

  sizes = found.map(each => Size(each.end - each.start))
  var records = List<Record>()
  records.reserve_exact(sensors)
  for each in take found { records.push(take each.record) }

  var is_leader = List.filled(records.size, false)
  for sensor, each in records {
    invariant is_leader.size == records.size
    invariant every i, other in records { not is_leader[i] or other.link is none }
    invariant every other in records[..sensor] {
      if other.link is some(link) { link.leader < records.size and is_leader[link.leader] }
    }

    link = each.link else continue
    if link.leader >= records.size or records[link.leader].link is not none { fail :malformed }
    is_leader[link.leader] = true
  }

  Window { samples, records, sizes, is_leader }
}

// Returns what's between the header and the checksum.
fn checked_contents(bytes: [u8]) -> [u8] fails Damaged {
  if bytes.size < header_size + checksum_size or not bytes.starts_with(magic) { fail :not_a_window }
  if bytes[magic.size] != version { fail :unknown_version(bytes[magic.size]) }

  end = bytes.size - checksum_size
  if bytes.load_le32(end) != crc.crc32(0, bytes[..end]) { fail :wrong_checksum }
  bytes[header_size..end]
}
