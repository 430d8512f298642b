// Why a record's size follows from the measure of its runs.

part of record

// The least that one run takes.
spec fn least_bits(found: Measure) -> Int {
  found.orders.lengths
    + found.orders.changes
    + 2
    + if found.has_spaces { found.orders.spaces + 1 } else { 0 }
}

spec fn layout_of(found: Measure) -> Layout {
  Layout {
    spaces: if found.has_spaces { found.orders.spaces } else { none },
    lengths: found.orders.lengths,
    changes: found.orders.changes,
  }
}

proof fn measure_gives_size(list: [Run], step: Step, found: Measure) {
  require found.describes(format.all_fields(list, step))
  claim format.runs_bits(list, step).size
    == codes.size_of(format.as_code(found.runs), count_order)
      + if found.runs == 0 {
        0
      } else {
        format.layout_bits(layout_of(found)).size
          + found.extra_bits
          + found.runs * least_bits(found)
      }

  spec fields = format.all_fields(list, step)
  if found.runs > 0 {
    prove format.layout_for(fields) == layout_of(found)
    prove every i, each in fields { each.0.bit_width() <= format.space_widths(fields) }

    fields_add_up(fields, 0, found)
  }
}

proof fn fields_add_up(fields: [Fields], first: Int, found: Measure) {
  require 0 <= first <= fields.size, found.has_spaces or every each in fields { each.0 == 0 }
  claim format.bits_from(fields, first, layout_of(found)).size
    == fields[first..].sum(each => measure.extra_bits_in(each, found.orders))
      + (fields.size - first) * least_bits(found)
  decreases fields.size - first

  if first < fields.size {
    spec layout = layout_of(found)
    prove codes.bits_of_three(fields[first], layout.spaces, layout.lengths, layout.changes).size
      == measure.extra_bits_in(fields[first], found.orders) + least_bits(found)
    fields_add_up(fields, first + 1, found)
  }
}
