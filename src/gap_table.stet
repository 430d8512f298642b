// The part of a window that says which readings are missing. It's one stream of bits, which is
// padded to a whole byte. Each sensor's gaps come in turn, as runs with a step of 1 (see
// record.stet), so a sensor that has none takes one bit.

import cursor/low_bits

import ./bits { comes_next, output_of }
import ./format
import ./record
import ./runs { Run }

// Each sensor's gaps. It's empty in a window that has none at all.
pub type Table = List<List<Run>>

// The bits of the sensors from one of them on.
pub spec fn bits_from(table: [List<Run>], first: Int) -> [Bool] {
  decreases table.size - first

  if not 0 <= first < table.size { return [] }
  format.runs_bits(table[first], 1) + bits_from(table, first + 1)
}

pub spec fn size_of(table: [List<Run>]) -> Int { (bits_from(table, 0).size + 7) / 8 }

pub spec fn is_valid(table: [List<Run>], samples: Int) -> Bool {
  every gaps in table {
    runs.are_in_order(gaps, samples) and every gap in gaps { gap.amount == 0 }
  }
}

pub fn write(table: [List<Run>]) -> List<u8> {
  claim bits.holds(result, bits_from(table, 0))

  var writer = bits.start(0)
  for sensor, gaps in table {
    invariant output_of(writer) + bits_from(table, sensor) == bits_from(table, 0)

    record.put_runs(edit writer, gaps, 1)
  }

  bits.finish(writer)
}

// Returns how many whole bytes one sensor's gaps take.
pub fn share_of(gaps: [Run]) -> Size {
  proved require runs.are_in_order(gaps, (1 << 56) - 1)
  claim never panics
  claim result <= 1 << 49

  var writer = bits.start(0)
  record.put_runs(edit writer, gaps, 1)
  writer.out.size + writer.pending / 8
}

// Returns the table at the start of some bytes, and how many of them it takes.
pub fn read(bytes: [u8], sensors: Size, samples: Size) -> (Table, Size)? {
  claim never panics
  claim if result is some((found, size)) {
    found.size == sensors and is_valid(found, samples) and size <= bytes.size
  }

  // A table reads back.
  claim every table: Table {
    if table.size == sensors and is_at(bytes, table, samples) {
      result is some((found, size)) and found == table and size == size_of(table)
    }
  }

  var reader = low_bits.reader(bytes), found = Table()
  for sensor in 0..sensors {
    invariant found.size == sensor and is_valid(found, samples) and bits.data_of(reader) == bytes
    invariant every table: Table {
      if table.size == sensors and is_at(bytes, table, samples) {
        found == table[..sensor]
          and comes_next(reader, bits_from(table, sensor))
          and reader.position + bits_from(table, sensor).size == bits_from(table, 0).size
      }
    }

    gaps = try record.get_runs(edit reader, 1, samples)
    if gaps.any(gap => gap.amount != 0) { return none }
    found.push(gaps)
  }

  _ = reader.align()
  (found, reader.position / 8)
}

// The bytes start with this table.
pub spec fn is_at(bytes: [u8], table: [List<Run>], samples: Int) -> Bool {
  samples < 1 << 56
    and is_valid(table, samples)
    and size_of(table) <= bytes.size
    and bits.agrees(bytes, 0, bits_from(table, 0))
}
