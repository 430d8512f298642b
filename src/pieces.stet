// Reads a window's records on several cores.
//
// Nothing says where a record starts but the end of the one before. So each core starts at the top
// of its own piece as if a record did, and soon falls into step with the true ones by chance. What
// it reads is only a guess, which is used if the true records turn out to reach its first byte.

import parallel
import cursor/low_bits

import ./bits
import ./format { Contents, are_records_at, is_record_at }
import ./record { Record }
import ./runs

const default_piece_size = 32 * 1024

// A record, and the bytes that it takes.
pub data Stored { record: Record, start: Size, end: Size } where start <= end

pub spec fn Stored.fits(self, samples: Int) -> Bool { runs.are_in_order(@record.runs, samples) }

// Whatever record was written where this one starts, this is it.
spec fn Stored.is_read_from(self, bytes: [u8], samples: Int) -> Bool {
  opaque
  every written: Record {
    if is_record_at(bytes, @start, written, samples) {
      @record == written and @end == @start + format.size_of(written)
    }
  }
}

// These are a window's first records, with their sizes.
pub spec fn begins(found: [Stored], all: Contents) -> Bool {
  found.size <= all.records.size and every i, each in found {
    each.record == all.records[i] and each.end - each.start == format.size_of(all.records[i])
  }
}

// If the bytes were written from some records, these are the first few, and the rest start at `at`.
spec fn is_on_track(found: [Stored], bytes: [u8], at: Int, samples: Int) -> Bool {
  opaque
  every all: Contents {
    if all.samples == samples and are_records_at(bytes, 0, all, 0) {
      begins(found, all) and are_records_at(bytes, at, all, found.size)
    }
  }
}

spec fn was_written(bytes: [u8], samples: Int) -> Bool {
  any all: Contents { all.samples == samples and are_records_at(bytes, 0, all, 0) }
}

// Returns none unless the bytes are a whole number of records.
pub fn read_all(
  bytes: [u8],
  samples: Size,
  piece_size: Size = default_piece_size,
) -> List<Stored>? {
  require piece_size > 0
  claim if result is some(all) {
    every each in all { each.fits(samples) }
  }

  // Records read back, however the bytes are cut into pieces.
  claim every all: Contents {
    if all.samples == samples and are_records_at(bytes, 0, all, 0) {
      result is some(found) and found.size == all.records.size and begins(found, all)
    }
  }

  guesses = parallel.filled_by(bytes.size.ceil_div(piece_size), piece => {
    guess(bytes, piece * piece_size, piece_size, samples)
  })

  var found = List<Stored>(), at: Size = 0
  for piece in take guesses {
    // A guess is only used where a true record starts, and is then that record.
    invariant is_on_track(found, bytes, at, samples)

    found.reserve(piece.size)
    for stored in take piece {
      at = try read_up_to(stored.start, bytes, at, samples, edit found)
      if at == stored.start {
        proof stays_on_track(found, stored, bytes, samples)
        at = stored.end
        found.push(stored)
      }
    }
  }

  _ = try read_up_to(bytes.size, bytes, at, samples, edit found)
  found
}

// Reads the records that start before a limit, and returns where the last one ends.
fn read_up_to(
  limit: Size,
  bytes: [u8],
  start: Size,
  samples: Size,
  edit found: List<Stored>,
) -> Size? {
  proved require every each in found { each.fits(samples) }
  proved require is_on_track(found, bytes, start, samples)
  claim every each in found { each.fits(samples) }
  claim if result is some(end) {
    end >= min(limit, bytes.size) and is_on_track(found, bytes, end, samples)
  } else {
    not was_written(bytes, samples)
  }

  var at = start
  while at < min(limit, bytes.size) {
    invariant is_on_track(found, bytes, at, samples)
    decreases bytes.size - at

    (stored, _) = read_one(bytes, at, bytes.size, samples)
    next = try stored
    at = next.end
    found.push(next)
  }

  at
}

// Reads what look like records from one piece. It wastes no more than about two pieces' time on
// bytes that turn out not to be one, so that a forged window can't make it slow.
fn guess(bytes: [u8], start: Size, piece_size: Size, samples: Size) -> List<Stored> {
  claim every each in result { each.fits(samples) }
  claim every each in result {
    each.start < bytes.size and each.is_read_from(bytes, samples)
  }

  var found = List<Stored>(), at = start, wasted = 0
  while at < min(start + piece_size, bytes.size) and wasted < piece_size {
    decreases bytes.size - at

    (next, size) = read_one(bytes, at, min(at + piece_size, bytes.size), samples)
    if take next is some(stored) {
      found.push(stored)
      at += size
    } else {
      wasted += size
      at += 1
    }
  }

  found
}

// Reads a record from some of the bytes. Also returns how many were read, even if it's refused.
inline fn read_one(bytes: [u8], start: Size, end: Size, samples: Size) -> (Stored?, Size) {
  require start <= end <= bytes.size
  claim result.1 <= end - start
  claim if result.0 is some(found) {
    found.start == start
      and found.end == start + result.1
      and result.1 > 0
      and found.fits(samples)
      and found.is_read_from(bytes, samples)
  }

  claim if result.0 is none and end == bytes.size {
    every written: Record { not is_record_at(bytes, start, written, samples) }
  }

  var reader = low_bits.reader(bytes[start..end])

  next = record.read(edit reader, samples) else return (none, reader.position / 8)
  size = reader.position / 8
  (Stored { record: next, start, end: start + size }, size)
}

proof fn stays_on_track(found: [Stored], next: Stored, bytes: [u8], samples: Int) {
  require is_on_track(found, bytes, next.start, samples)
  require next.start < bytes.size, next.is_read_from(bytes, samples)
  claim is_on_track(found + [next], bytes, next.end, samples)
}
