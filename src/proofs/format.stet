// How a reader finds each part of a record's bits.

part of format

// The runs from one of them on are at this position, in a layout that leaves out no space.
pub spec fn are_runs_at(
  data: [u8],
  position: Int,
  list: [Run],
  first: Int,
  layout: Layout,
  step: Step,
  samples: Int,
) -> Bool {
  opaque
  can_hold_runs(list, step, samples)
    and (layout.spaces is not none or every each in all_fields(list, step) { each.0 == 0 })
    and bits.agrees(data, position, bits_from(all_fields(list, step), first, layout))
}

pub spec fn is_list_at(data: [u8], position: Int, list: [Run], step: Step, samples: Int) -> Bool {
  layout = layout_for(all_fields(list, step))
  count = codes.bits_of(as_code(list.size), count_order)
  rest = bits_from(all_fields(list, step), 0, layout)
  list.size <= max(samples, 0)
    and bits.agrees(data, position, count)
    and if list.size == 0 {
      runs_bits(list, step).size == count.size
    } else {
      runs_bits(list, step).size == count.size + layout_bits(layout).size + rest.size
        and bits.agrees(data, position + count.size, layout_bits(layout))
        and are_runs_at(
          data,
          position + count.size + layout_bits(layout).size,
          list,
          0,
          layout,
          step,
          samples,
        )
    }
}

pub proof fn list_in_parts(data: [u8], position: Int, list: [Run], step: Step, samples: Int) {
  require can_hold_runs(list, step, samples), bits.agrees(data, position, runs_bits(list, step))
  claim is_list_at(data, position, list, step, samples)

  spec fields = all_fields(list, step)
  prove every i in 0..list.size + 1 { i <= runs.end_of(list, i) }
  prove every i, each in fields { each.0.bit_width() <= space_widths(fields) } by {
    sum_without(fields, i, other => other.0.bit_width())
  }
}

// A run's fields come next, and give it back.
pub proof fn next_run(
  data: [u8],
  position: Int,
  list: [Run],
  i: Int,
  layout: Layout,
  step: Step,
  samples: Int,
) {
  require 0 <= i < list.size, are_runs_at(data, position, list, i, layout, step, samples)

  spec fields = fields_of(list, i, step)
  spec own = codes.bits_of_three(fields, layout.spaces, layout.lengths, layout.changes)
  claim bits.agrees(data, position, own) and (layout.spaces is not none or fields.0 == 0)
  claim are_runs_at(data, position + own.size, list, i + 1, layout, step, samples)
  claim bits_from(all_fields(list, step), i, layout).size
    == own.size + bits_from(all_fields(list, step), i + 1, layout).size
  claim list[i].start == runs.end_of(list, i) + fields.0
    and list[i].end == list[i].start + fields.1 + 1
    and list[i].end <= samples
  claim list[i].amount
    == (if i > 0 and fields.0 == 0 { list[i - 1].amount } else { 0 })
      + codes.to_signed(fields.2) * step

  prove all_fields(list, step)[i] == fields
  prove list[i].amount == level_of(list, i + 1, step) * step
  prove i == 0 or list[i - 1].amount == level_of(list, i, step) * step
}

// The parts from one of them on, end to end.
pub spec fn joined_from(parts: [[u8]], first: Int) -> [u8] {
  decreases parts.size - first

  if 0 <= first < parts.size { parts[first] + joined_from(parts, first + 1) } else { [] }
}

pub proof fn joined_records(bytes: [u8], at: Int, parts: [[u8]], all: Contents, first: Int) {
  require are_bytes_of(parts, all), 0 <= first <= parts.size
  require 0 <= at <= bytes.size, bytes[at..] == joined_from(parts, first)
  claim are_records_at(bytes, at, all, first)
  decreases parts.size - first

  if first < parts.size {
    spec end = at + parts[first].size
    joined_records(bytes, end, parts, all, first + 1)
  }
}

pub proof fn records_fill(bytes: [u8], at: Int, all: Contents, first: Int) {
  require 0 <= first <= all.records.size, are_records_at(bytes, at, all, first)
  claim bytes.size == at + all.records[first..].sum(each => size_of(each))
  decreases all.records.size - first

  if first < all.records.size {
    records_fill(bytes, at + size_of(all.records[first]), all, first + 1)
  }
}
