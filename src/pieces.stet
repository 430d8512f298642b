// Reads a window's records on several cores.
//
// Nothing says where a record starts but the end of the one before. So each core starts at the top
// of its own piece as if a record did, and soon falls into step with the true ones by chance. What
// it reads is only a guess, which is used if the true records turn out to reach its first byte.
//
// A record can take 100 times its size in memory, and forged bytes can hold far more records than
// the header counts. So the header's counts limit what's kept, both of guesses and of true records.

import parallel
import cursor/low_bits

import ./bits
import ./format { Contents, are_records_at, is_record_at }
import ./record { Record }
import ./runs

const default_piece_size = 32 * 1024

// Besides its runs, a record takes about as much memory as this many more would.
const record_weight = 4

// A record, and the bytes that it takes.
pub data Stored { record: Record, start: Size, end: Size } where start <= end <= 1 << 48

pub spec fn Stored.fits(self, samples: Int) -> Bool { runs.are_in_order(@record.runs, samples) }

// Whatever record was written where this one starts, this is it.
spec fn Stored.is_read_from(self, bytes: [u8], samples: Int) -> Bool {
  opaque
  every written: Record {
    if is_record_at(bytes, @start, written, samples) {
      @record == written and @end == @start + format.size_of(written)
    }
  }
}

// These are a window's first records, with their sizes.
pub spec fn begins(found: [Stored], all: Contents) -> Bool {
  found.size <= all.records.size and every i, each in found {
    each.record == all.records[i] and each.end - each.start == format.size_of(all.records[i])
  }
}

// If the bytes were written from some records, these are the first few, and the rest start at `at`.
spec fn is_on_track(found: [Stored], bytes: [u8], at: Int, samples: Int) -> Bool {
  opaque
  every all: Contents {
    if all.samples == samples and are_records_at(bytes, 0, all, 0) {
      begins(found, all) and are_records_at(bytes, at, all, found.size)
    }
  }
}

spec fn was_written(bytes: [u8], sensors: Int, samples: Int) -> Bool {
  any all: Contents {
    all.records.size == sensors and all.samples == samples and are_records_at(bytes, 0, all, 0)
  }
}

// Returns none unless the bytes are exactly one record for each sensor.
pub fn read_all(
  bytes: [u8],
  sensors: Size,
  samples: Size,
  piece_size: Size = default_piece_size,
) -> List<Stored>? {
  require piece_size > 0
  claim if result is some(all) {
    all.size == sensors and every each in all { each.fits(samples) }
  }

  // Records read back, however the bytes are cut into pieces.
  claim every all: Contents {
    if all.records.size == sensors and all.samples == samples and are_records_at(bytes, 0, all, 0) {
      result is some(found) and begins(found, all)
    }
  }

  // A guess can pass its allowance by one record, so there are no more of them than sensors. That
  // loses little, as a record that's longer than a piece can't be guessed.
  count = min(bytes.size.ceil_div(piece_size), sensors)
  guesses = parallel.filled_by(count, piece => {
    // It's twice an even share of the most that the window could weigh, as pieces differ.
    allowance = 2 * i128(sensors) * (record_weight + samples) / count
    guess(bytes, piece * piece_size, piece_size, samples, allowance)
  })

  var found = List<Stored>(), at: Size = 0
  for piece in take guesses {
    // A guess is only used where a true record starts, and is then that record.
    invariant is_on_track(found, bytes, at, samples) and found.size <= sensors

    found.reserve(piece.size)
    for stored in take piece {
      at = try read_up_to(stored.start, bytes, at, sensors, samples, edit found)
      if at == stored.start and found.size < sensors {
        proof stays_on_track(found, stored, bytes, samples)
        at = stored.end
        found.push(stored)
      }
    }
  }

  _ = try read_up_to(bytes.size, bytes, at, sensors, samples, edit found)
  if found.size == sensors { found } else { none }
}

// Reads the records that start before a limit, and returns where the last one ends. Returns none as
// soon as there would be more records than sensors.
fn read_up_to(
  limit: Size,
  bytes: [u8],
  start: Size,
  sensors: Size,
  samples: Size,
  edit found: List<Stored>,
) -> Size? {
  proved require every each in found { each.fits(samples) }
  proved require is_on_track(found, bytes, start, samples), found.size <= sensors
  claim found.size <= sensors and every each in found { each.fits(samples) }
  claim if result is some(end) {
    end >= min(limit, bytes.size) and is_on_track(found, bytes, end, samples)
  } else {
    not was_written(bytes, sensors, samples)
  }

  var at = start
  while at < min(limit, bytes.size) {
    invariant is_on_track(found, bytes, at, samples)
    decreases bytes.size - at

    if found.size == sensors { return none }
    (stored, _) = read_one(bytes, at, bytes.size, samples)
    next = try stored
    at = next.end
    found.push(next)
  }

  at
}

// Reads what look like records from one piece. It wastes no more than about two pieces' time on
// bytes that turn out not to be one, so that a forged window can't make it slow. It also stops once
// what it has found weighs as much as its allowance, which is in runs.
fn guess(
  bytes: [u8],
  start: Size,
  piece_size: Size,
  samples: Size,
  allowance: i128,
) -> List<Stored> {
  claim every each in result { each.fits(samples) }
  claim every each in result {
    each.start < bytes.size and each.is_read_from(bytes, samples)
  }

  var found = List<Stored>(), at = start, wasted = 0, room = allowance
  while at < min(start + piece_size, bytes.size) and wasted < piece_size and room > 0 {
    decreases bytes.size - at

    (next, size) = read_one(bytes, at, min(at + piece_size, bytes.size), samples)
    if take next is some(stored) {
      room -= record_weight + stored.record.runs.size
      found.push(stored)
      at += size
    } else {
      wasted += size
      at += 1
    }
  }

  found
}

// Reads a record from some of the bytes. Also returns how many were read, even if it's refused.
inline fn read_one(bytes: [u8], start: Size, end: Size, samples: Size) -> (Stored?, Size) {
  require start <= end <= bytes.size
  claim result.1 <= end - start
  claim if result.0 is some(found) {
    found.start == start
      and found.end == start + result.1
      and result.1 > 0
      and found.fits(samples)
      and found.is_read_from(bytes, samples)
  }

  claim if result.0 is none and end == bytes.size {
    every written: Record { not is_record_at(bytes, start, written, samples) }
  }

  var reader = low_bits.reader(bytes[start..end])

  next = record.read(edit reader, samples) else return (none, reader.position / 8)
  size = reader.position / 8
  (Stored { record: next, start, end: start + size }, size)
}

proof fn stays_on_track(found: [Stored], next: Stored, bytes: [u8], samples: Int) {
  require is_on_track(found, bytes, next.start, samples)
  require next.start < bytes.size, next.is_read_from(bytes, samples)
  claim is_on_track(found + [next], bytes, next.end, samples)
}
