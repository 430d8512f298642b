// Works with a line in 32 bits, which fits twice as many readings in a vector as an Int does, and
// multiplies them far faster. That's exact for any likely temperatures. Where it wouldn't be, these
// functions return none, and the caller uses the line itself.

import cpu/simd512

import ./line { Line, unit_scale }

// Predictions and residuals are under this in size, so that a sum of a few can't overflow.
pub const limit = 1 << 29

// Some readings are all from low to high.
pub data Range { low: i32, high: i32 }

pub spec fn Range.has(self, reading: Int) -> Bool { @low <= reading <= @high }

pub simd fn Range.of(readings: [i32]) -> Range {
  claim result.low <= result.high
  claim every reading in readings { result.has(reading) }

  simd512.enable()
  var low = readings.first() else 0, high = low
  for reading in readings { (low, high) = (min(low, reading), max(high, reading)) }
  Range { low, high }
}

pub inline fn Range.span(self) -> Int { Int(@high) - @low }

pub inline fn Range.middle(self) -> i32 { i32((Int(@low) + @high + 1) >> 1) }

pub inline fn Range.is_narrow(self) -> Bool { -limit < @low and @high < limit }

// Readings that others are predicted from, with their range worked out once.
pub type Source { pub readonly readings: List<i32>, pub readonly range: Range }
  claim @range.low <= @range.high
  claim every reading in @readings { @range.has(reading) }

pub fn Source.new(take readings: List<i32>) -> Source {
  claim result.readings == old readings

  Source { range: Range.of(readings), readings }
}

// Returns a source for some of these readings. The same range covers them, which saves a pass.
pub fn Source.with_only(self, take kept: List<i32>) -> Source {
  proved require every reading in kept { @readings.has(reading) }
  claim result.readings == old kept

  Source { readings: kept, range: @range }
}

// A line for the readings in one range. It's moved so that the start of the range is at zero, where
// the products are small.
pub type NarrowLine { scale: i32, bias: i32, offset: i32 }

// For each reading in the range, it predicts just what the line does, and that's under the limit.
pub spec fn NarrowLine.stands_for(self, line: Line, xs: Range) -> Bool {
  opaque
  every x: i32 {
    if xs.has(x) {
      @predict(x) == line.predict(x) and line.predict(x).abs() < limit
    }
  }
}

pub inline fn NarrowLine.of(line: Line, xs: Range) -> NarrowLine? {
  claim if result is some(fast) { fast.stands_for(line, xs) }

  rise = Int(line.scale) * xs.high - Int(line.scale) * xs.low
  start = line.predict(xs.low)
  if rise.abs() > i32.max_value() - unit_scale or start.abs() > limit - unit_scale { return none }

  product = Int(line.scale) * xs.low
  fast = NarrowLine {
    scale: line.scale,
    bias: i32.wrap(-product.round_down(unit_scale)),
    offset: i32(start),
  }

  prove every x: i32 {
    if xs.has(x) {
      fast.predict(x) == line.predict(x) and line.predict(x).abs() < limit
    }
  } by {
    prove (Int(line.scale) * x - product).abs() <= rise.abs()
  }

  fast
}

// The same, but also none if a residual of these ys could wrap.
pub inline fn NarrowLine.between(line: Line, xs: Range, ys: Range) -> NarrowLine? {
  if ys.is_narrow() { NarrowLine.of(line, xs) } else { none }
}

// The product and the bias may each have wrapped, but their true sum fits.
pub inline fn NarrowLine.predict(self, x: i32) -> i32 { ((@scale *% x +% @bias) >> 16) +% @offset }

// This wraps for a reading that's near an end of its type's range, but then it's still at least
// twice the limit in size.
pub inline fn NarrowLine.residual(self, x: i32, y: i32) -> i32 { y -% @predict(x) }

// Returns how far a number is from zero.
pub inline fn size_of(number: i32) -> u32 {
  claim result == Int(number).abs()

  u32.wrap(max(number, 0 -% number))
}

// Returns none unless they're all under the limit.
pub simd fn NarrowLine.residuals(self, xs: [i32], ys: [i32]) -> List<i32>? {
  require xs.size == ys.size
  claim if result is some(found) {
    found.size == xs.size and every at in 0..xs.size {
      found[at] == @residual(xs[at], ys[at]) and Int(found[at]).abs() < limit
    }
  }

  simd512.enable()
  var found = List<i32>(), sizes = u32(0)
  found.reserve_exact(xs.size)
  for at, x in xs {
    invariant found.size == at
    invariant every i in 0..at {
      found[i] == @residual(xs[i], ys[i]) and (sizes >= limit or Int(found[i]).abs() < limit)
    }

    residual = @residual(x, ys[at])
    found.push(residual)
    sizes |= size_of(residual)
  }

  if sizes < limit { found } else { none }
}

// Returns a line's residuals, or none unless they can all be worked out in 32 bits.
pub inline fn residuals(line: Line, leader: Source, ys: [i32]) -> List<i32>? {
  require leader.readings.size == ys.size
  claim if result is some(found) {
    found.size == ys.size
      and every at, x in leader.readings { found[at] == ys[at] - line.predict(x) }
  }

  NarrowLine.of(line, leader.range)?.residuals(leader.readings, ys)
}
