// Makes a sensor's record a reading at a time, and a code at a time.

import cursor/low_bits { Writer }

import /src/codes
import /src/record { Link }
import /src/runs { Run }

import ./fit

pub fn cover(values: [Int], tolerance: u32) -> List<Run> {
  step = Int(tolerance) + 1
  var found = List<Run>(), start = reach(values, 0, 0, tolerance)
  while start < values.size {
    below = values[start].round_down(step)
    end_below = reach(values, start, below, tolerance)
    end_above = reach(values, start, below + step, tolerance)
    end = max(end_below, end_above)
    found.push(Run { start, end, amount: if end_above > end_below { below + step } else { below } })
    start = reach(values, end, 0, tolerance)
  }

  found
}

fn reach(values: [Int], start: Size, amount: Int, tolerance: u32) -> Size {
  var at = start
  while at < values.size and (values[at] - amount).abs() <= tolerance { at += 1 }
  at
}

pub fn alone(readings: [i32], tolerance: u32) -> List<u8> {
  bytes_of(tolerance, none, cover(readings.map(reading => Int(reading)), tolerance))
}

pub fn following(
  readings: [i32],
  tolerance: u32,
  link: Link,
  leader: [i32],
  missing: [Size] = [],
) -> List<u8> {
  var residuals =
    List.filled_by(readings.size, at => readings[at] - fit.predict(link.line, leader[at]))
  for at in missing.sorted() { residuals[at] = residuals.get(at - 1) else 0 }
  bytes_of(tolerance, link, cover(residuals, tolerance))
}

pub fn rebuilt(link: Link, corrections: [Run], leader: [i32]) -> List<i32> {
  var estimates = leader.map(x => fit.predict(link.line, x))
  for run in corrections {
    for edit estimate in estimates[run.start..run.end] { estimate += run.amount }
  }

  estimates.map(estimate => i32(estimate.clamp(i32.min_value(), i32.max_value())))
}

pub fn exact_size_floor(readings: [i32]) -> Size {
  var bits = 0
  for at in 1..readings.size {
    change = Int(readings[at]) - readings[at - 1]
    if change != 0 and readings[at] != 0 { bits += 2 + codes.from_signed(change).bit_width() }
  }

  bits / 8
}

fn bytes_of(tolerance: u32, link: Link?, list: [Run]) -> List<u8> {
  var writer = Writer.new()
  codes.put(edit writer, tolerance, 4)
  writer.put(Int(link is not none), 1)
  if link is some(found) {
    codes.put(edit writer, found.leader, 10)
    codes.put(edit writer, codes.from_signed(Int(found.line.scale) - 65_536), 14)
    codes.put(edit writer, codes.from_signed(found.line.offset), 10)
  }

  codes.put(edit writer, list.size, 0)
  if not list.is_empty() { put_runs(edit writer, list, Int(tolerance) + 1) }
  writer.finish()
}

fn put_runs(edit writer: Writer, list: [Run], step: Int) {
  var spaces = List<Int>(), lengths = List<Int>(), changes = List<Int>(), end = 0, level = 0
  for run in list {
    spaces.push(run.start - end)
    lengths.push(run.end - run.start - 1)
    changes.push(codes.from_signed(run.amount / step - if run.start > end { 0 } else { level }))
    (end, level) = (run.end, run.amount / step)
  }

  has_spaces = spaces.any(space => space > 0)
  writer.put(Int(has_spaces), 1)

  columns: List<List<Int>> = if has_spaces {
    [spaces, lengths, changes]
  } else {
    [lengths, changes]
  }

  orders = columns.map(column => {
    max(column.sum(code => code.bit_width()) - list.size / 4, 0) / list.size
  })

  for order in orders { codes.put(edit writer, order, 2) }
  for i in 0..list.size {
    for k, column in columns { codes.put(edit writer, column[i], orders[k]) }
  }
}
