// The bits of a record, for claims. It says in full what the top of record.stet says in words. The
// writer claims to write these bits, and the reader to turn them back into the same record.

part proofs/format

import ./bits
import ./codes { Code, Order }
import ./line
import ./record { Link, Record }
import ./runs { Run, Step }

pub const tolerance_order = 4
pub const leader_order = 10
pub const scale_order = 14
pub const offset_order = 10
pub const count_order = 0
pub const order_order = 2

// The orders of a record's runs. Spaces have none if they're all 0, and aren't written then.
pub data Layout { spaces: Order?, lengths: Order, changes: Order }

// A run's space, its length less one, and its change.
pub type Fields = (Code, Code, Code)

// Any other record has a part that its bits leave out.
pub spec fn can_hold(stored: Record, samples: Int) -> Bool {
  can_hold_runs(stored.runs, Int(stored.tolerance) + 1, samples)
    and if stored.link is some(link) { link.leader < 1 << 56 } else { true }
}

pub spec fn can_hold_runs(list: [Run], step: Step, samples: Int) -> Bool {
  samples < 1 << 56 and runs.are_in_order(list, samples) and runs.are_on_grid(list, step - 1)
}

// What a window holds.
pub spec data Contents { samples: Int, records: List<Record> }

// The records from one of them on fill the bytes from a position to the end.
pub spec fn are_records_at(bytes: [u8], at: Int, all: Contents, first: Int) -> Bool {
  decreases all.records.size - first

  if not 0 <= first < all.records.size { return first == all.records.size and at == bytes.size }
  stored = all.records[first]
  is_record_at(bytes, at, stored, all.samples)
    and are_records_at(bytes, at + size_of(stored), all, first + 1)
}

// Each part is the bytes of its record.
pub spec fn are_bytes_of(parts: [[u8]], all: Contents) -> Bool {
  parts.size == all.records.size and every i, stored in all.records {
    can_hold(stored, all.samples) and bits.holds(parts[i], record_bits(stored))
  }
}

pub spec fn is_record_at(bytes: [u8], at: Int, stored: Record, samples: Int) -> Bool {
  0 <= at
    and at + size_of(stored) <= bytes.size
    and can_hold(stored, samples)
    and bits.agrees(bytes, 8 * at, record_bits(stored))
}

// How many bytes a record takes.
pub spec fn size_of(stored: Record) -> Int {
  claim result > 0

  (record_bits(stored).size + 7) / 8
}

pub spec fn record_bits(stored: Record) -> [Bool] {
  opaque
  codes.bits_of(stored.tolerance, tolerance_order) + (
    [stored.link is not none] + link_bits(stored.link)
      + runs_bits(stored.runs, Int(stored.tolerance) + 1)
  )
}

pub spec fn link_bits(link: Link?) -> [Bool] {
  opaque
  found = link else return []
  codes.bits_of(as_code(found.leader), leader_order) + (
    codes.bits_of(zigzag(Int(found.line.scale) - line.unit_scale), scale_order)
      + codes.bits_of(zigzag(found.line.offset), offset_order)
  )
}

pub spec fn runs_bits(list: [Run], step: Step) -> [Bool] {
  opaque
  fields = all_fields(list, step)
  layout = layout_for(fields)
  codes.bits_of(as_code(list.size), count_order)
    + if list.size == 0 { [] } else { layout_bits(layout) + bits_from(fields, 0, layout) }
}

pub spec fn layout_bits(layout: Layout) -> [Bool] {
  opaque
  [layout.spaces is not none] + (
    (if layout.spaces is some(order) { codes.bits_of(order, order_order) } else { [] })
      + (codes.bits_of(layout.lengths, order_order) + codes.bits_of(layout.changes, order_order))
  )
}

// The bits of the runs from one of them on.
pub spec fn bits_from(fields: [Fields], first: Int, layout: Layout) -> [Bool] {
  decreases fields.size - first
  claim first < 0 or result.size >= 2 * (fields.size - first)

  if not 0 <= first < fields.size { return [] }
  codes.bits_of_three(fields[first], layout.spaces, layout.lengths, layout.changes)
    + bits_from(fields, first + 1, layout)
}

pub spec fn all_fields(list: [Run], step: Step) -> [Fields] {
  opaque

  claim result.size == list.size
  claim every i in 0..list.size { result[i] == fields_of(list, i, step) }

  range_list(0, list.size).map(i => fields_of(list, i, step))
}

pub spec fn fields_of(list: [Run], i: Int, step: Step) -> Fields {
  opaque
  run = list.get(i) else return (0, 0, 0)
  space = run.start - runs.end_of(list, i)
  from = if space == 0 { level_of(list, i, step) } else { 0 }
  (as_code(space), as_code(run.end - run.start - 1), zigzag(level_of(list, i + 1, step) - from))
}

// The amount of the last of the first so many runs, in steps.
pub spec fn level_of(list: [Run], count: Int, step: Step) -> Int {
  claim result.abs() <= 1 << 49

  if 0 < count <= list.size { list[count - 1].amount / step } else { 0 }
}

pub spec fn layout_for(fields: [Fields]) -> Layout {
  opaque
  Layout {
    spaces: if space_widths(fields) > 0 {
      codes.usual_order(space_widths(fields), fields.size)
    } else {
      none
    },
    lengths: codes.usual_order(length_widths(fields), fields.size),
    changes: codes.usual_order(change_widths(fields), fields.size),
  }
}

pub spec fn space_widths(fields: [Fields]) -> Int { fields.sum(each => each.0.bit_width()) }

pub spec fn length_widths(fields: [Fields]) -> Int { fields.sum(each => each.1.bit_width()) }

pub spec fn change_widths(fields: [Fields]) -> Int { fields.sum(each => each.2.bit_width()) }

pub spec fn zigzag(number: Int) -> Code {
  as_code(if number < 0 { -2 * number - 1 } else { 2 * number })
}

pub spec fn as_code(number: Int) -> Code {
  if 0 <= number < 1 << 56 { number } else { 0 }
}
