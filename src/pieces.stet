// Reads a window's records on several cores.
//
// Nothing says where a record starts but the end of the one before. So each core starts at the top
// of its own piece as if a record did, and soon falls into step with the true ones by chance. What
// it reads is only a guess, which is used if the true records turn out to reach its first byte.

import parallel
import cursor/low_bits

import ./record { Record }
import ./runs

const default_piece_size = 32 * 1024

// A record, and the bytes that it takes.
pub data Stored { record: Record, start: Size, end: Size } where start <= end

pub spec fn Stored.fits(self, samples: Int) -> Bool { runs.are_in_order(@record.runs, samples) }

// Returns none unless the bytes are a whole number of records.
pub fn read_all(
  bytes: [u8],
  samples: Size,
  piece_size: Size = default_piece_size,
) -> List<Stored>? {
  require piece_size > 0
  claim if result is some(all) {
    every each in all { each.fits(samples) }
  }

  guesses = parallel.filled_by(bytes.size.ceil_div(piece_size), piece => {
    guess(bytes, piece * piece_size, piece_size, samples)
  })

  var found = List<Stored>(), at: Size = 0
  for piece in take guesses {
    found.reserve(piece.size)
    for stored in take piece {
      at = try read_up_to(stored.start, bytes, at, samples, edit found)
      if at == stored.start {
        at = stored.end
        found.push(stored)
      }
    }
  }

  _ = try read_up_to(bytes.size, bytes, at, samples, edit found)
  found
}

// Reads the records that start before a limit, and returns where the last one ends.
fn read_up_to(
  limit: Size,
  bytes: [u8],
  start: Size,
  samples: Size,
  edit found: List<Stored>,
) -> Size? {
  proved require every each in found { each.fits(samples) }
  claim every each in found { each.fits(samples) }

  var at = start
  while at < min(limit, bytes.size) {
    decreases bytes.size - at

    var reader = low_bits.reader(bytes[at..])
    next = try record.read(edit reader, samples)
    found.push(Stored { record: next, start: at, end: at + reader.position / 8 })
    at += reader.position / 8
  }

  at
}

// Reads what look like records from one piece. It wastes no more than about two pieces' time on
// bytes that turn out not to be one, so that a forged window can't make it slow.
fn guess(bytes: [u8], start: Size, piece_size: Size, samples: Size) -> List<Stored> {
  claim every each in result { each.fits(samples) }

  var found = List<Stored>(), at = start, wasted = 0
  while at < min(start + piece_size, bytes.size) and wasted < piece_size {
    decreases bytes.size - at

    var reader = low_bits.reader(bytes[at..].first_items(piece_size))
    if take record.read(edit reader, samples) is some(next) {
      found.push(Stored { record: next, start: at, end: at + reader.position / 8 })
      at += reader.position / 8
    } else {
      wasted += reader.position / 8
      at += 1
    }
  }

  found
}
