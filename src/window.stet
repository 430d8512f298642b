// A stored window, and its bytes:
//
//   3 bytes   "RSL"
//   1 byte    the version, which is 2 if any reading is missing, and otherwise 1
//   the number of sensors, and then of samples, as codes of order 12, padded to a whole byte
//   in version 2, each sensor's gaps (see gap_table.stet)
//   a record for each sensor, in order (see record.stet)
//   4 bytes   the CRC-32 of all that came before, lowest byte first
//
// A record rebuilds to a value at every sample. One that's in a gap is only a filler, which a
// leader's followers are predicted from, and no caller is ever given it.

import crc
import parallel
import cursor/low_bits

import ./bits
import ./codes { Code }
import ./format { Contents }
import ./gap_table { Table }
import ./gaps
import ./line { Line, unit_scale }
import ./narrow { NarrowLine, Range, Source }
import ./pieces
import ./record { Link, Record }
import ./runs { Run }

const magic = "RSL"
const complete_version = 1
const gaps_version = 2
const header_size = 4
const checksum_size = 4
const size_order = 12

pub type Damaged =
  | not_a_window
  | unknown_version(u8)
  | wrong_checksum
  | malformed
  | too_many_readings(Size)

Damaged is Shown {
  fn text(self) -> Text {
    match self {
      :not_a_window => "these bytes aren't a window of readings"
      :unknown_version(found) =>
        "the window has version {found}, and only {complete_version} and {gaps_version} can be read"
      :wrong_checksum => "the window's checksum is wrong, so it was changed or cut short"
      :malformed => "the window's checksum is right, but its contents are impossible"
      :too_many_readings(limit) => "the window has more than max_readings, which is {limit}"
    }
  }
}

// A sensor with missing readings, for which a call that returns only numbers has no answer.
pub data HasGaps { sensor: Size }

HasGaps is Shown {
  fn text(self) -> Text {
    "sensor {@sensor} has missing readings, which only readings_with_gaps can show"
  }
}

// A leader is stored exactly, and has followers. A sensor that's alone has none, and no leader.
pub type Role = leader | follower(Size) | alone

// A window that has been read and checked. Its readings are rebuilt when they're asked for.
pub type Window {
  pub readonly samples: Size,
  records: List<Record>,
  sizes: List<Size>,
  is_leader: List<Bool>,
  table: Table,
} where sizes.size == records.size and is_leader.size == records.size
  claim every size in @sizes { size <= 1 << 48 }
  claim gap_table.is_valid(@table, @samples) and @samples < 1 << 56
  claim every each in @records { runs.are_in_order(each.runs, @samples) }
  // A follower's leader is in the window, and depends on nobody.
  claim every each in @records {
    if each.link is some(link) {
      link.leader < @records.size and @records[link.leader].link is none and @is_leader[link.leader]
    }
  }
  claim every sensor, each in @records { not @is_leader[sensor] or each.link is none }
  claim every sensor in 0..@records.size {
    not @is_leader[sensor] or has_follower(@records, sensor)
  }

pub spec fn has_follower(records: [Record], leader: Int) -> Bool {
  any each in records { each.link is some(link) and link.leader == leader }
}

// Each follower's leader is among the records, and follows nobody.
pub spec fn are_linked_well(records: [Record]) -> Bool {
  every each in records {
    if each.link is some(link) {
      link.leader < records.size and records[link.leader].link is none
    }
  }
}

// This isn't a method, or the package would have to export Contents and every type in it.
pub spec fn holds(window: Window, all: Contents) -> Bool {
  window.samples == all.samples
    and window.records == all.records
    and every sensor, each in window.records { window.sizes[sensor] == format.size_of(each) }
}

pub spec fn Window.has_table(self, table: [List<Run>]) -> Bool { @table == table }

pub spec fn Window.is_missing(self, sensor: Int, at: Int) -> Bool { gaps.has(@gaps(sensor), at) }

// The readings that the window holds for a sensor, with fillers in its gaps.
pub spec fn Window.rebuilt(self, sensor: Int) -> [i32] {
  stored = @records.get(sensor) else return []
  link = stored.link else return stored.rebuilt(@samples, [])
  leader = @records.get(link.leader) else return []
  stored.rebuilt(@samples, leader.rebuilt(@samples, []))
}

// What a follower's line gives at a sample, before it's corrected.
pub spec fn Window.predicted(self, sensor: Int, at: Int) -> Int {
  link = @records.get(sensor)?.link else return 0
  record.prediction(link, @rebuilt(link.leader), at)
}

pub fn Window.sensors(self) -> Size { @records.size }

pub fn Window.role(self, sensor: Int) -> Role {
  require 0 <= sensor < @sensors()
  claim never panics
  claim if result is :follower(leader) { leader < @sensors() }

  if @records[sensor].link is some(link) { return :follower(link.leader) }
  if @is_leader[sensor] { :leader } else { :alone }
}

// Returns the stretches in which a follower left its line. Other sensors have none.
pub fn Window.corrections(self, sensor: Int) -> [Run] {
  require 0 <= sensor < @sensors()

  if @records[sensor].link is none { [] } else { @records[sensor].runs }
}

// Returns how many of the window's bytes are this sensor's, with the list of its gaps.
pub fn Window.stored_size(self, sensor: Int) -> Size {
  require 0 <= sensor < @sensors()
  claim never panics

  @sizes[sensor] + gap_table.share_of(@gaps(sensor))
}

// Returns how far this sensor's rebuilt readings can be from the true ones.
pub fn Window.tolerance(self, sensor: Int) -> u32 {
  require 0 <= sensor < @sensors()

  @records[sensor].tolerance
}

// A window in which nothing is missing has an empty table.
internal fn Window.gaps(self, sensor: Int) -> [Run] {
  claim runs.are_in_order(result, @samples) and gaps.fit(result, @samples)

  if 0 <= sensor < @table.size { @table[sensor] } else { [] }
}

// Returns the stretches in which either of two sensors has no readings.
internal fn Window.gaps_of_pair(self, first: Int, second: Int) -> List<Run> {
  claim gaps.fit(result, @samples)

  @gaps(first) + @gaps(second)
}

// Returns at how many samples both sensors have readings.
internal fn Window.shared(self, first: Int, second: Int) -> Size {
  claim never panics
  claim result == range_list(0, @samples)
    .count(at => not @is_missing(first, at) and not @is_missing(second, at))

  if @table.is_empty() { return @samples }
  gaps.count_outside(@gaps_of_pair(first, second), @samples)
}

// Returns the samples at which a sensor has no reading, in order.
pub fn Window.missing(self, sensor: Int) -> List<Size> {
  require 0 <= sensor < @sensors()
  claim never panics
  claim every at: Size { result.has(at) == @is_missing(sensor, at) }

  is_missing = gaps.mask(@gaps(sensor), @samples)
  List<Size>.filled_by(@samples, at => at).filter(at => is_missing[at])
}

// Fails if any of the sensor's readings is missing.
pub fn Window.readings(self, sensor: Int) -> List<i32> fails HasGaps {
  require 0 <= sensor < @sensors()
  claim never panics
  claim succeeds == @gaps(sensor).is_empty()
  claim if succeeds { result == @rebuilt(sensor) }

  if not @gaps(sensor).is_empty() { fail HasGaps { sensor } }
  @rebuild(sensor)
}

// Has none for each reading that's missing.
pub fn Window.readings_with_gaps(self, sensor: Int) -> List<i32?> {
  require 0 <= sensor < @sensors()
  claim never panics
  claim gaps.are_shown(result, @rebuilt(sensor), @gaps(sensor))

  gaps.shown_in(@rebuild(sensor), @gaps(sensor))
}

fn Window.rebuild(self, sensor: Int) -> List<i32> {
  require 0 <= sensor < @sensors()
  claim never panics
  claim result == @rebuilt(sensor) and result.size == @samples

  stored = @records[sensor]
  link = stored.link else return stored.rebuild_alone(@samples)
  stored.rebuild_from(Source(@records[link.leader].rebuild_alone(@samples)))
}

// Returns every sensor's readings, or fails if any is missing. It's faster than asking for each, as
// a leader is rebuilt once.
pub fn Window.all_readings(self) -> List<List<i32>> fails HasGaps {
  claim never panics
  claim succeeds == every each in @table { each.is_empty() }
  claim if succeeds {
    result.size == @sensors() and every sensor, readings in result { readings == @rebuilt(sensor) }
  }

  if @table.find_where(each => not each.is_empty()) is some(sensor) { fail HasGaps { sensor } }

  rebuilder = Rebuilder(self)
  parallel.filled_by(@records.size, sensor => rebuilder.readings(sensor))
}

// The same, but with none for each reading that's missing.
pub fn Window.all_readings_with_gaps(self) -> List<List<i32?>> {
  claim never panics
  claim result.size == @sensors()
  claim every sensor, shown in result { gaps.are_shown(shown, @rebuilt(sensor), @gaps(sensor)) }

  rebuilder = Rebuilder(self)
  parallel.filled_by(
    @records.size,
    sensor => gaps.shown_in(rebuilder.readings(sensor), @gaps(sensor)),
  )
}

// Holds a window's leaders, to rebuild many sensors from.
pub type Rebuilder { pub readonly window: read Window, leaders: List<Source?> }
  claim @leaders.size == @window.records.size
  claim every sensor, leader in @leaders {
    if @window.is_leader[sensor] {
      leader is some(source) and source.readings == @window.rebuilt(sensor)
    } else {
      leader is none
    }
  }

pub fn Rebuilder.new(window: read Window) -> Rebuilder {
  claim identical(result.window, window)

  leaders = parallel.filled_by(window.records.size, sensor => {
    if not window.is_leader[sensor] { return none }
    some(Source(window.records[sensor].rebuild_alone(window.samples)))
  })

  Rebuilder { window, leaders }
}

pub fn Rebuilder.readings(self, sensor: Size) -> List<i32> {
  require sensor < @window.sensors()
  claim never panics
  claim result == @window.rebuilt(sensor) and result.size == @window.samples

  stored = @window.records[sensor]
  link = stored.link else return stored.rebuild_alone(@window.samples)
  stored.rebuild_from(@leaders[link.leader] else panic("every follower's leader was rebuilt"))
}

// What a leader or a follower reads, in brief. `ends` is what its line gives at the leader's lowest
// and highest readings, and `corrections` includes 0.
pub type Outline {
  pub readonly leader: Size,
  pub readonly ends: [i32; 2],
  pub readonly corrections: Range,
  pub readonly line: ProofOnly<Line>,
  pub readonly range: ProofOnly<Range>,  // Of the leader's readings.
}
  claim @ends[0] == @line.predict(@range.low) and @ends[1] == @line.predict(@range.high)
  // Adding a correction to an end can't overflow.
  claim every end in @ends { Int(end).abs() < narrow.limit }
  claim -narrow.limit < @corrections.low <= @corrections.high < narrow.limit

// The sensor can read y where its leader reads x.
pub spec fn Outline.allows(self, x: i32, y: i32) -> Bool {
  @range.has(x) and @corrections.has(y - @line.predict(x))
}

pub spec fn Outline.describes(self, readings: [i32], leader: [i32]) -> Bool {
  readings.size == leader.size and every at, x in leader { @allows(x, readings[at]) }
}

// The outline is true of one of the window's sensors.
pub spec fn Rebuilder.has_outline(self, sensor: Int, outline: Outline) -> Bool {
  @range_of(outline.leader) == outline.range
    and outline.describes(@window.rebuilt(sensor), @window.rebuilt(outline.leader))
}

pub spec fn Rebuilder.range_of(self, leader: Size) -> Range? {
  if leader < @leaders.size { @leaders[leader]?.range } else { none }
}

// Returns none for a sensor that's alone, or whose numbers are so large that they might be clamped.
pub fn Rebuilder.outline(self, sensor: Size) -> Outline? {
  require sensor < @window.sensors()
  claim never panics
  claim if result is some(found) { @has_outline(sensor, found) }

  link = @window.records[sensor].link
    else Link { leader: sensor, line: Line { scale: unit_scale, offset: 0 } }
  range = try @leaders[link.leader]?.range
  fast = try NarrowLine.of(link.line, range)

  var low = 0, high = 0
  corrections = @window.corrections(sensor)
  for i, run in corrections {
    invariant -(1 << 49) <= low <= 0 <= high
    invariant every at in 0..@window.samples { low <= runs.amount_at(corrections, i, at) <= high }

    (low, high) = (min(low, run.amount), max(high, run.amount))
  }

  if max(-low, high) >= narrow.limit { return none }

  Outline {
    leader: link.leader,
    ends: [fast.predict(range.low), fast.predict(range.high)],
    corrections: Range { low: i32(low), high: i32(high) },
    line: proof_only(link.line),
    range: proof_only(range),
  }
}

// The bytes start as a window does, and end with the checksum of the rest.
pub spec fn is_sealed(bytes: [u8]) -> Bool {
  end = bytes.size - checksum_size
  end >= header_size
    and bytes[..magic.size] == magic.bytes
    and (bytes[magic.size] == complete_version or bytes[magic.size] == gaps_version)
    and bytes.load_le32(end) == crc.crc32_of(0, bytes[..end])
}

// What's between the header and the checksum.
pub spec fn body_of(bytes: [u8]) -> [u8] {
  if bytes.size < header_size + checksum_size {
    []
  } else {
    bytes[header_size..bytes.size - checksum_size]
  }
}

pub spec fn counts_bits(sensors: Int, samples: Int) -> [Bool] {
  codes.bits_of(format.as_code(sensors), size_order)
    + codes.bits_of(format.as_code(samples), size_order)
}

// The bytes are the window with these contents and gaps.
pub spec fn stores(bytes: [u8], all: Contents, table: [List<Run>]) -> Bool {
  opaque
  body = body_of(bytes)
  counts = counts_bits(all.records.size, all.samples)
  start = (counts.size + 7) / 8
  is_sealed(bytes)
    and bytes[magic.size] == version_for(table)
    and (table.size == 0 or table.size == all.records.size)
    and all.records.size < 1 << 56
    and 0 <= all.samples < 1 << 56
    and start <= body.size
    and bits.agrees(body, 0, counts)
    and gap_table.is_at(body[start..], table, all.samples)
    and format.are_records_at(body[start + gap_table.size_of(table)..], 0, all, 0)
}

fn version_for(table: [List<Run>]) -> u8 {
  if table.is_empty() { complete_version } else { gaps_version }
}

// A window takes this many bytes besides its gaps and its records.
pub spec fn overhead(sensors: Int, samples: Int) -> Int {
  header_size + (counts_bits(sensors, samples).size + 7) / 8 + checksum_size
}

pub proof fn size_is_sum(bytes: [u8], all: Contents, table: [List<Run>]) {
  require stores(bytes, all, table)
  claim bytes.size
    == overhead(all.records.size, all.samples)
      + gap_table.size_of(table)
      + all.records.sum(each => format.size_of(each))

  spec start = (counts_bits(all.records.size, all.samples).size + 7) / 8 + gap_table.size_of(table)
  format.records_fill(body_of(bytes)[start..], 0, all, 0)
}

// Joins the bytes of each sensor's record into a window, with its gaps if any reading is missing.
pub fn write(samples: Size, records: [[u8]], table: [List<Run>] = []) -> List<u8> {
  require table.is_empty() or table.size == records.size
  claim every all: Contents {
    if all.samples == samples
        and format.are_bytes_of(records, all)
        and gap_table.is_valid(table, samples) {
      stores(result, all, table)
    }
  }

  var writer = bits.start(0)
  codes.put(edit writer, records.size, size_order)
  codes.put(edit writer, samples, size_order)
  counts = bits.finish(writer)

  missing = gap_table.write(table)
  var bytes = concat([magic, [version_for(table)], counts, missing])
  for each in records { bytes.extend(each) }

  bytes.put_le32(crc.crc32(0, bytes))
  spec body = body_of(bytes)
  prove body == counts + missing + format.joined_from(records, 0)
  proof bits.slice_agrees(body, 0, counts.size, counts_bits(records.size, samples))
  spec start = counts.size + missing.size
  proof bits.slice_agrees(body[counts.size..], 0, missing.size, gap_table.bits_from(table, 0))
  prove every all: Contents {
    if format.are_bytes_of(records, all) { format.are_records_at(body[start..], 0, all, 0) }
  } by {
    format.joined_records(body[start..], 0, records, all, 0)
  }

  bytes
}

pub fn read(bytes: [u8], max_readings: Size) -> Window fails Damaged {
  claim never panics
  claim if succeeds {
    is_sealed(bytes) and result.sensors() * max(result.samples, 1) <= max_readings
  }

  // It has as many sensors and samples as the header counts.
  claim every counts: (Code, Code) {
    if succeeds and bits.agrees(body_of(bytes), 0, counts_bits(counts.0, counts.1)) {
      result.sensors() == counts.0 and result.samples == counts.1
    }
  }

  // A window that was written reads back, if it's within the limit.
  claim every all: Contents {
    every table: Table {
      if stores(bytes, all, table)
          and are_linked_well(all.records)
          and all.records.size * max(all.samples, 1) <= max_readings {
        succeeds and holds(result, all) and result.has_table(table)
      }
    }
  }

  contents = checked_contents(bytes)
  Counts { sensors, samples, size } = read_counts(contents) else fail :malformed

  // A sensor takes memory even if it has no readings, so it counts as at least one.
  if i128(sensors) * max(samples, 1) > max_readings { fail :too_many_readings(max_readings) }

  listed = if bytes[magic.size] == gaps_version { sensors } else { 0 }
  (table, table_size) = gap_table.read(contents[size..], listed, samples) else fail :malformed
  found = pieces.read_all(contents[size + table_size..], sensors, samples) else fail :malformed
  sizes = found.map(each => Size(each.end - each.start))
  records = records_in(found)
  is_leader = find_leaders(records) else fail :malformed
  Window { samples, records, sizes, is_leader, table }
}

// `size` is how many bytes the two counts take.
data Counts { sensors: Code, samples: Code, size: Size }

fn read_counts(contents: [u8]) -> Counts? {
  claim if result is some(found) { found.size <= contents.size }
  claim every sensors: Code {
    every samples: Code {
      if bits.agrees(contents, 0, counts_bits(sensors, samples)) {
        if result is some(found) {
          found.sensors == sensors
            and found.samples == samples
            and found.size == (counts_bits(sensors, samples).size + 7) / 8
        } else {
          counts_bits(sensors, samples).size > 8 * contents.size
        }
      }
    }
  }

  var reader = low_bits.reader(contents)
  prove bits.data_of(reader) == contents
  sensors = try codes.get(edit reader, size_order)
  samples = try codes.get(edit reader, size_order)
  _ = reader.align()
  Counts { sensors, samples, size: reader.position / 8 }
}

fn records_in(take found: List<pieces.Stored>) -> List<Record> {
  claim result == (old found).map(each => each.record)

  var records = List<Record>()
  records.reserve_exact(found.size)
  for each in take found { records.push(take each.record) }
  records
}

// Returns whether each sensor has a follower, or none if a follower's leader is impossible.
fn find_leaders(records: [Record]) -> List<Bool>? {
  claim (result is not none) == are_linked_well(records)
  claim if result is some(found) {
    found.size == records.size
      and every i in 0..records.size { found[i] == has_follower(records, i) }
  }

  var is_leader = List.filled(records.size, false)
  for each in records {
    link = each.link else continue
    if link.leader >= records.size or records[link.leader].link is not none { return none }
    is_leader[link.leader] = true
  }

  is_leader
}

// Returns what's between the header and the checksum.
fn checked_contents(bytes: [u8]) -> [u8] fails Damaged {
  claim succeeds == is_sealed(bytes)
  claim if succeeds { result == body_of(bytes) }

  if bytes.size < header_size + checksum_size or not bytes.starts_with(magic) { fail :not_a_window }
  version = bytes[magic.size]
  if version != complete_version and version != gaps_version { fail :unknown_version(version) }

  end = bytes.size - checksum_size
  if bytes.load_le32(end) != crc.crc32(0, bytes[..end]) { fail :wrong_checksum }
  bytes[header_size..end]
}

// If any one byte of a window is changed, the checksum shows it.
pub proof fn change_breaks_seal(bytes: [u8], at: Int, byte: u8) {
  require is_sealed(bytes), 0 <= at < bytes.size, byte != bytes[at]
  claim not is_sealed(bytes.with_item_at(at, byte))

  spec end = bytes.size - checksum_size
  if at < end { crc.crc32_shows_change(0, bytes[..end], at, byte) }
}
