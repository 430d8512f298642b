// A stored window, and its bytes:
//
//   3 bytes   "RSL"
//   1 byte    the version, 1
//   the number of sensors, and then of samples, as codes of order 12, padded to a whole byte
//   a record for each sensor, in order (see record.stet)
//   4 bytes   the CRC-32 of all that came before, lowest byte first

import crc
import cursor/low_bits

import ./codes
import ./record { Record }

const magic = "RSL"
const version = 1
const header_size = 4
const checksum_size = 4
const size_order = 12

pub type Damaged =
  | not_a_window
  | unknown_version(u8)
  | wrong_checksum
  | malformed
  | too_many_readings(Size)

Damaged is Shown {
  fn text(self) -> Text {
    match self {
      :not_a_window => "these bytes aren't a window of readings"
      :unknown_version(found) => "the window has version {found}, and only {version} can be read"
      :wrong_checksum => "the window's checksum is wrong, so it was changed or cut short"
      :malformed => "the window's checksum is right, but its contents are impossible"
      :too_many_readings(limit) => "the window has more than max_readings, which is {limit}"
    }
  }
}

// A window that has been read and checked. Its readings are rebuilt when they're asked for.
pub type Window { pub readonly samples: Size, records: List<Record> }

pub fn Window.sensors(self) -> Size { @records.size }

// Returns how far this sensor's rebuilt readings can be from the true ones.
pub fn Window.tolerance(self, sensor: Int) -> u32 {
  require 0 <= sensor < @sensors()

  @records[sensor].tolerance
}

pub fn Window.readings(self, sensor: Int) -> List<i32> {
  require 0 <= sensor < @sensors()

  @records[sensor].rebuild(@samples)
}

// Joins the bytes of each sensor's record into a window.
pub fn write(samples: Size, records: [List<u8>]) -> List<u8> {
  var writer = low_bits.Writer.append_to(concat([magic, [u8(version)]]))
  codes.put(edit writer, records.size, size_order)
  codes.put(edit writer, samples, size_order)

  var bytes = writer.finish()
  for each in records { bytes.extend(each) }
  bytes.put_le32(crc.crc32(0, bytes))
  bytes
}

pub fn read(bytes: [u8], max_readings: Size) -> Window fails Damaged {
  var reader = low_bits.reader(checked_contents(bytes))
  sensors = codes.get(edit reader, size_order) else fail :malformed
  samples = codes.get(edit reader, size_order) else fail :malformed
  _ = reader.align()
  if i128(sensors) * samples > max_readings { fail :too_many_readings(max_readings) }

  var records = List<Record>()
  for _ in 0..sensors {
    records.push(record.read(edit reader, samples) else fail :malformed)
  }

  if reader.remaining() > 0 { fail :malformed }
  Window { samples, records }
}

// Returns what's between the header and the checksum.
fn checked_contents(bytes: [u8]) -> [u8] fails Damaged {
  if bytes.size < header_size + checksum_size or not bytes.starts_with(magic) { fail :not_a_window }
  if bytes[magic.size] != version { fail :unknown_version(bytes[magic.size]) }

  end = bytes.size - checksum_size
  if bytes.load_le32(end) != crc.crc32(0, bytes[..end]) { fail :wrong_checksum }
  bytes[header_size..end]
}
