// One sensor's part of a window, and its bytes. These fields are in a stream of bits, which is
// padded to a whole byte. A number in brackets is the order of a code (see codes.stet).
//
//   the tolerance (4)
//   1 bit, set for a follower, which then has:
//     its leader's position (10), its scale less 1.0 (14, signed) and its offset (10, signed)
//   the number of runs (0), and if there are any:
//     1 bit, set if any run has a space before it
//     the orders for spaces (2) if that's set, for lengths (2), and for changes (2)
//     for each run: its space if that's set, its length less one, and its change
//
// A run's space is how many samples come before it that no run covers. That has nothing to do with
// a gap, which is missing readings. A change is signed and in steps. It's from the run before, or
// from 0 after a space.

part proofs/record

import cpu/simd512
import cursor/low_bits { Reader, Writer }

import ./bits { comes_next, has_advanced, has_read, output_of }
import ./codes { Code, Order }
import ./format {
  Fields, Layout, count_order, leader_order, offset_order, order_order, scale_order,
  tolerance_order,
}
import ./gaps
import ./line { Line, Offset }
import ./measure { Measure, Orders }
import ./narrow { NarrowLine, Range, Source }
import ./runs { Amount, Residual, Run, Step }

// Room for more runs than this isn't made until they've been read, in case the count is false.
const max_reserved_runs = 4096

// The bits for this many readings can be counted in a u32.
const floor_block = 1 << 16

// A follower's runs correct what its line predicts. With no link, the runs are the readings.
pub data Record { tolerance: u32, link: Link?, runs: List<Run> }
pub data Link { leader: Size, line: Line }

// What's left of some readings once a link's line has predicted them from its leader's.
pub spec fn residuals_of(readings: [i32], link: Link?, leader: [i32]) -> [Int] {
  range_list(0, readings.size).map(at => readings[at] - prediction(link, leader, at))
}

pub spec fn prediction(link: Link?, leader: [i32], at: Int) -> Int {
  if link is some(each) and 0 <= at < leader.size { each.line.predict(leader[at]) } else { 0 }
}

// The record stands for these readings, but for any that are missing. One with no link ignores the
// leader's.
pub spec fn Record.describes(self, readings: [i32], leader: [i32], missing: [Size]) -> Bool {
  runs.covers(@runs, residuals_of(readings, @link, leader), @tolerance, missing)
}

// The readings that the record gives back.
pub spec fn Record.rebuilt(self, samples: Size, leader: [i32]) -> [i32] {
  range_list(0, samples)
    .map(at => clamped(prediction(@link, leader, at) + runs.amount_at(@runs, @runs.size, at)))
}

spec fn clamped(estimate: Int) -> i32 { i32(min(max(estimate, i32.min_value()), i32.max_value())) }

pub spec fn are_within(rebuilt: [i32], readings: [i32], tolerance: Int, missing: [Size]) -> Bool {
  rebuilt.size == readings.size and every at in 0..readings.size {
    missing.has(at) or (Int(rebuilt[at]) - readings[at]).abs() <= tolerance
  }
}

pub proof fn rebuilding_keeps_tolerance(
  stored: Record,
  readings: [i32],
  leader: [i32],
  missing: [Size],
) {
  require stored.describes(readings, leader, missing), readings.size <= 1 << 56
  claim are_within(stored.rebuilt(readings.size, leader), readings, stored.tolerance, missing)
}

// Describes readings with no help from another sensor.
pub fn alone(readings: [i32], tolerance: u32) -> Record {
  claim result.tolerance == tolerance and result.link is none and result.describes(readings, [], [])
  claim runs.are_greedy(result.runs, readings, tolerance)

  spec residuals = residuals_of(readings, none, [])
  if tolerance < narrow.limit and Range.of(readings).is_narrow() {
    found = runs.cover_narrow(readings, tolerance)
    prove residuals == readings
    proof runs.sound_runs_cover(found, residuals, tolerance)
    return Record { tolerance, link: none, runs: found }
  }

  values: List<Residual> = readings.map(reading => Int(reading))
  found = runs.cover(values, tolerance)

  // The wide values are the same residuals.
  proof runs.sound_runs_cover(found, residuals, tolerance)
  Record { tolerance, link: none, runs: found }
}

// Returns a size that these readings' exact record can't be under, far faster than making it. Each
// run takes a bit for its length, and a bit more than the width of its change.
pub simd fn exact_size_floor(readings: [i32]) -> Size {
  simd512.enable()
  var bits = 0
  for first in 1..readings.size by floor_block {
    after = readings[first..].first_items(floor_block)
    before = readings[first - 1..][..after.size]
    var block_bits = u32(0)
    for at, reading in after {
      // A change's code is twice its distance, which is one less for a fall, and fits in a u32.
      earlier = before[at]
      distance = if reading < earlier { ~(reading -% earlier) } else { reading -% earlier }
      starts_run = (reading != earlier) & (reading != 0)
      block_bits = block_bits
        +% if starts_run { 3 + u32(u32.wrap(distance).bit_width()) } else { 0 }
    }

    bits += block_bits
  }

  bits / 8
}

// Describes readings as a copy of a leader's. Any line will do, but a poor one needs more runs.
// A missing reading takes the residual before it, so that it neither starts a run nor ends one.
pub fn following(
  readings: [i32],
  tolerance: u32,
  link: Link,
  leader: Source,
  missing: [Size] = [],
) -> Record {
  require leader.readings.size == readings.size
  claim result.tolerance == tolerance and result.link == link
  claim result.describes(readings, leader.readings, missing)

  xs = leader.readings
  own_gaps = gaps.of(missing)
  spec residuals = residuals_of(readings, link, xs)
  if tolerance < narrow.limit
      and take narrow.residuals(link.line, leader, readings) is some(exact) {
    var values = exact
    gaps.bridge(edit values, own_gaps, 0)
    found = runs.cover_narrow(values, tolerance)
    proof runs.bridged_runs_cover(found, values, residuals, tolerance, missing)
    return Record { tolerance, link, runs: found }
  }

  var values =
    List<Residual>.filled_by(readings.size, at => link.line.residual(xs[at], readings[at]))
  gaps.bridge(edit values, own_gaps, 0)
  found = runs.cover(values, tolerance)

  // The wide values are the same residuals.
  proof runs.bridged_runs_cover(found, values, residuals, tolerance, missing)
  Record { tolerance, link, runs: found }
}

pub fn Record.rebuild_alone(self, samples: Size) -> List<i32> {
  require @link is none
  claim result == @rebuilt(samples, [])

  var readings = List.filled(samples, i32(0))
  for i, run in @runs {
    invariant readings.size == samples
    invariant every at in 0..samples { readings[at] == clamped(runs.amount_at(@runs, i, at)) }

    // Most of a leader's runs have one reading, and a call would take longer than that store.
    readings[run.start] = to_reading(run.amount)
    if run.end > run.start + 1 { readings[run.start..run.end].fill(to_reading(run.amount)) }
  }

  readings
}

pub simd fn Record.rebuild_from(self, leader: Source) -> List<i32> {
  claim result.size == leader.readings.size
  claim if runs.are_in_order(@runs, result.size) {
    result == @rebuilt(result.size, leader.readings)
  }

  simd512.enable()
  link = @link else panic("only a follower is rebuilt from a leader")
  xs = leader.readings
  if NarrowLine.of(link.line, leader.range) is some(fast) and @has_narrow_amounts() {
    // A prediction and an amount are both under the limit, so their sum fits.
    var readings = xs.map(x => fast.predict(x))

    for i, run in @runs {
      invariant if runs.are_in_order(@runs, xs.size) {
        every at, x in xs {
          readings[at] == link.line.predict(x) + runs.amount_at(@runs, i, at)
        }
      }

      prove if runs.are_in_order(@runs, xs.size) {
        every at in run.start..run.end { runs.amount_at(@runs, i, at) == 0 }
      } by {
        runs.nothing_follows_runs(@runs, xs.size, i)
      }

      add_to_all(edit readings[run.start..run.end], i32.wrap(run.amount))
    }

    return readings
  }

  var readings = xs.map(x => to_reading(link.line.predict(x)))
  for i, run in @runs {
    invariant every at, x in xs {
      readings[at] == clamped(link.line.predict(x) + runs.amount_at(@runs, i, at))
    }

    for at in run.start..run.end {
      readings[at] = to_reading(link.line.predict(xs[at]) + run.amount)
    }
  }

  readings
}

inline fn add_to_all(edit readings: [i32], amount: i32) {
  claim every at, reading in old readings { readings[at] == reading +% amount }

  for edit reading in readings { reading = reading +% amount }
}

fn Record.has_narrow_amounts(self) -> Bool { @runs.all(run => run.amount.abs() < narrow.limit) }

// An estimate can be past the end of a reading's range. The true reading isn't, so clamping only
// brings the two closer.
inline fn to_reading(estimate: Int) -> i32 { i32(estimate.clamp(i32.min_value(), i32.max_value())) }

pub fn Record.bytes(self) -> List<u8> {
  claim bits.holds(result, format.record_bits(self))

  // This is nearly always enough.
  var writer = bits.start(16 + 3 * @runs.size)
  codes.put(edit writer, @tolerance, tolerance_order)
  put_link(edit writer, @link)
  put_runs(edit writer, @runs, runs.step_for(@tolerance))
  bits.finish(writer)
}

// Returns how many bytes a record would take, given the measure of its runs.
pub fn size(tolerance: u32, link: Link?, found: Measure) -> Size {
  claim every stored: Record {
    if stored.tolerance == tolerance
        and stored.link == link
        and found.describes(format.all_fields(stored.runs, Int(tolerance) + 1)) {
      result == format.size_of(stored)
    }
  }

  var total = codes.size(tolerance, tolerance_order) + 1
  if link is some(each) {
    [leader, scale, offset] = link_codes(each)
    total += codes.size(leader.0, leader.1)
      + codes.size(scale.0, scale.1)
      + codes.size(offset.0, offset.1)
  }

  prove total == codes.size_of(tolerance, tolerance_order) + 1 + format.link_bits(link).size
  (total + runs_size(found)).ceil_div(8)
}

// Returns how many bits the runs would take.
inline fn runs_size(found: Measure) -> Size {
  claim every list: List<Run> {
    every step: Step {
      if found.describes(format.all_fields(list, step)) {
        result == format.runs_bits(list, step).size
      }
    }
  } by {
    measure_gives_size(list, step, found)
  }

  count = codes.size(found.runs, count_order)
  if found.runs == 0 { return count }

  Orders { spaces, lengths, changes } = found.orders
  count
    + 1
    + found.extra_bits
    + column_size(lengths, found.runs)
    + column_size(changes, found.runs)
    + if found.has_spaces { column_size(spaces, found.runs) } else { 0 }
}

// Returns the bits for an order, and the least that so many codes of that order take.
inline fn column_size(order: Order, count: Size) -> Size {
  codes.size(order, order_order) + count * (order + 1)
}

// Returns none if the record is cut short, or doesn't fit a window with this many samples.
pub fn read(edit reader: Reader, samples: Size) -> Record? {
  claim reader.position >= old reader.position
  claim if result is not none { reader.position / 8 > old reader.position / 8 }
  claim if result is some(found) { runs.are_in_order(found.runs, samples) }

  // A record reads back, unless the bytes stop partway through it.
  claim every stored: Record {
    if format.can_hold(stored, samples) and comes_next(old reader, format.record_bits(stored)) {
      if result is some(found) {
        found == stored
          and reader.position / 8 == (old reader.position + format.record_bits(stored).size + 7) / 8
      } else {
        format.record_bits(stored).size > (old reader).remaining()
      }
    }
  }

  prove every stored: Record {
    format.record_bits(stored)
      == codes.bits_of(stored.tolerance, tolerance_order) + (
        [stored.link is not none] + format.link_bits(stored.link)
          + format.runs_bits(stored.runs, Int(stored.tolerance) + 1)
      )
  }

  tolerance = try u32.of(try codes.get(edit reader, tolerance_order))
  link: Link? = if try bits.get_flag(edit reader) { try get_link(edit reader) } else { none }
  found = try get_runs(edit reader, runs.step_for(tolerance), samples)
  _ = reader.align()
  Record { tolerance, link, runs: found }
}

fn link_codes(link: Link) -> [(Code, Order); 3] {
  [
    (link.leader, leader_order),
    (codes.from_signed(Int(link.line.scale) - line.unit_scale), scale_order),
    (codes.from_signed(link.line.offset), offset_order),
  ]
}

inline fn put_link(edit writer: Writer, link: Link?) {
  claim output_of(writer) == output_of(old writer) + ([link is not none] + format.link_bits(link))

  bits.put_flag(edit writer, link is not none)
  if link is some(found) {
    [leader, scale, offset] = link_codes(found)
    codes.put(edit writer, leader.0, leader.1)
    codes.put(edit writer, scale.0, scale.1)
    codes.put(edit writer, offset.0, offset.1)
  }
}

fn get_link(edit reader: Reader) -> Link? {
  claim has_advanced(old reader, reader)
  claim every link: Link {
    if link.leader < 1 << 56 and comes_next(old reader, format.link_bits(link)) {
      has_read(old reader, reader, format.link_bits(link), result is not none)
        and (result is none or result == link)
    }
  }

  leader = try codes.get(edit reader, leader_order)
  scale = codes.to_signed(try codes.get(edit reader, scale_order)) + line.unit_scale
  offset = codes.to_signed(try codes.get(edit reader, offset_order))
  Link { leader, line: Line { scale: try i32.of(scale), offset: try Offset.of(offset) } }
}

pub fn put_runs(edit writer: Writer, list: [Run], step: Step) {
  claim output_of(writer) == output_of(old writer) + format.runs_bits(list, step)

  codes.put(edit writer, list.size, count_order)
  if list.is_empty() { return }

  (fields, layout) = lay_out(list, step)
  put_layout(edit writer, layout)
  put_fields(edit writer, fields, layout)
}

inline fn lay_out(list: [Run], step: Step) -> (List<Fields>, Layout) {
  require not list.is_empty()
  claim result.0 == format.all_fields(list, step) and result.1 == format.layout_for(result.0)

  var fields = List<Fields>(), end = 0, level = 0
  var space_widths = 0, length_widths = 0, change_widths = 0
  fields.reserve(list.size)
  for i, run in list {
    invariant end == runs.end_of(list, i) and level == format.level_of(list, i, step)
    invariant fields.size == i and every k in 0..i { fields[k] == format.fields_of(list, k, step) }
    invariant space_widths == format.space_widths(fields)
    invariant length_widths == format.length_widths(fields)
    invariant change_widths == format.change_widths(fields)
    invariant max(space_widths, max(length_widths, change_widths)) <= 56 * i

    (space, length) = (run.start - end, run.end - run.start - 1)
    next_level = if step == 1 { run.amount } else { run.amount / step }
    change = codes.from_signed(next_level - level * Int(space == 0))
    fields.push((space, length, change))
    space_widths += space.bit_width()
    length_widths += length.bit_width()
    change_widths += change.bit_width()
    (end, level) = (run.end, next_level)
  }

  layout = Layout {
    spaces: if space_widths > 0 { codes.order_for(space_widths, list.size) } else { none },
    lengths: codes.order_for(length_widths, list.size),
    changes: codes.order_for(change_widths, list.size),
  }

  (fields, layout)
}

inline fn put_layout(edit writer: Writer, layout: Layout) {
  claim output_of(writer) == output_of(old writer) + format.layout_bits(layout)

  bits.put_flag(edit writer, layout.spaces is not none)
  if layout.spaces is some(order) { codes.put(edit writer, order, order_order) }
  codes.put(edit writer, layout.lengths, order_order)
  codes.put(edit writer, layout.changes, order_order)
}

inline fn put_fields(edit writer: Writer, fields: [Fields], layout: Layout) {
  claim output_of(writer) == output_of(old writer) + format.bits_from(fields, 0, layout)

  for i, field in fields {
    invariant output_of(writer) + format.bits_from(fields, i, layout)
      == output_of(old writer) + format.bits_from(fields, 0, layout)

    codes.put_three(edit writer, field, layout.spaces, layout.lengths, layout.changes)
  }
}

pub fn get_runs(edit reader: Reader, step: Step, samples: Size) -> List<Run>? {
  claim has_advanced(old reader, reader)
  claim if result is some(found) { runs.are_in_order(found, samples) }
  claim every list: List<Run> {
    if format.can_hold_runs(list, step, samples)
        and comes_next(old reader, format.runs_bits(list, step)) {
      has_read(old reader, reader, format.runs_bits(list, step), result is not none)
        and (result is none or result == list)
    }
  }

  prove every list: List<Run> {
    if format.can_hold_runs(list, step, samples)
        and comes_next(reader, format.runs_bits(list, step)) {
      format.is_list_at(bits.data_of(reader), reader.position, list, step, samples)
    }
  } by {
    format.list_in_parts(bits.data_of(reader), reader.position, list, step, samples)
  }

  count = try codes.get(edit reader, count_order)
  if count == 0 { return List<Run>() }

  // Each run takes at least a sample and two bits.
  if count > min(samples, reader.remaining() / 2) { return none }
  layout = try get_layout(edit reader)
  get_list(edit reader, count, layout, step, samples)
}

inline fn get_layout(edit reader: Reader) -> Layout? {
  claim has_advanced(old reader, reader)
  claim every layout: Layout {
    if comes_next(old reader, format.layout_bits(layout)) {
      has_read(old reader, reader, format.layout_bits(layout), result is not none)
        and (result is none or result == layout)
    }
  }

  spaces: Order? = if try bits.get_flag(edit reader) { try get_order(edit reader) } else { none }
  lengths = try get_order(edit reader)
  Layout { spaces, lengths, changes: try get_order(edit reader) }
}

inline fn get_list(
  edit reader: Reader,
  count: Size,
  layout: Layout,
  step: Step,
  samples: Size,
) -> List<Run>? {
  claim has_advanced(old reader, reader)
  claim if result is some(found) { runs.are_in_order(found, samples) }
  claim every list: List<Run> {
    if list.size == count
        and format.are_runs_at(
          bits.data_of(old reader),
          old reader.position,
          list,
          0,
          layout,
          step,
          samples,
        ) {
      has_read(
        old reader,
        reader,
        format.bits_from(format.all_fields(list, step), 0, layout),
        result is not none,
      ) and (result is none or result == list)
    }
  }

  var found = List<Run>(), end: Size = 0, amount: Amount = 0
  found.reserve_exact(min(count, max_reserved_runs))
  for i in 0..count {
    invariant runs.are_in_order(found, samples) and found.size == i
    invariant end == runs.end_of(found, i)
      and amount == if i == 0 { 0 } else { found[i - 1].amount }

    // This is the claim, for the runs so far.
    invariant every list: List<Run> {
      if list.size == count
          and format.are_runs_at(
            bits.data_of(old reader),
            old reader.position,
            list,
            0,
            layout,
            step,
            samples,
          ) {
        found == list[..i]
          and format.are_runs_at(
            bits.data_of(reader),
            reader.position,
            list,
            i,
            layout,
            step,
            samples,
          )
          and reader.position + format.bits_from(format.all_fields(list, step), i, layout).size
            == old reader.position + format.bits_from(format.all_fields(list, step), 0, layout).size
      }
    }

    run = try get_run(edit reader, end, amount, layout, step, samples)
    found.push(run)
    (end, amount) = (run.end, run.amount)
  }

  found
}

// Reads the run that follows one with this end and amount.
inline fn get_run(
  edit reader: Reader,
  end: Size,
  amount: Amount,
  layout: Layout,
  step: Step,
  samples: Size,
) -> Run? {
  claim has_advanced(old reader, reader)
  claim if result is some(run) { end <= run.start and run.end <= samples }
  claim every list: List<Run> {
    every i in 0..list.size {
      if format.are_runs_at(
        bits.data_of(old reader),
        old reader.position,
        list,
        i,
        layout,
        step,
        samples,
      )
          and end == runs.end_of(list, i)
          and amount == (if i == 0 { 0 } else { list[i - 1].amount }) {
        if result is some(run) {
          run == list[i]
            and format.are_runs_at(
              bits.data_of(reader),
              reader.position,
              list,
              i + 1,
              layout,
              step,
              samples,
            )
            and reader.position
                + format.bits_from(format.all_fields(list, step), i + 1, layout).size
              == old reader.position
                + format.bits_from(format.all_fields(list, step), i, layout).size
        } else {
          format.bits_from(format.all_fields(list, step), i, layout).size > (old reader).remaining()
        }
      }
    }
  } by {
    format.next_run(bits.data_of(old reader), old reader.position, list, i, layout, step, samples)
  }

  (space, last, change) =
    try codes.get_three(edit reader, layout.spaces, layout.lengths, layout.changes)
  length = last + 1
  if end + space + length > samples { return none }

  from = amount * Int(space == 0)
  next = try Amount.of(try from.checked_add(try codes.to_signed(change).checked_mul(step)))
  Run { start: end + space, end: end + space + length, amount: next }
}

fn get_order(edit reader: Reader) -> Order? { Order.of(try codes.get(edit reader, order_order)) }
