// What a sensor is expected to read, given a companion in another rack.

part proofs/tie

import cpu/simd512

import ./fit
import ./gaps
import ./line { Line, unit_scale }
import ./narrow { NarrowLine, Source }
import ./points { Points }
import ./runs { Residual, Run }
import ./window { Outline, Rebuilder }

// Misses are counted in 32 bits, and tested against the limit, this many readings at a time.
const block_size = 512

// Noise alone can give a swing of up to one part in this many of the margin.
const calm_parts = 3

// A new tie has to hold within one part in this many of the margin. The rest is kept for what its
// first window doesn't show.
const learning_parts = 2

// Stray readings can sway the cheapest line, so it's only learned if its scale is within one part
// in this many of the agreed one.
const alike_parts = 16

// A tie whose scale is under this can hold while the companion is off by more than the margin.
const min_strong_scale = unit_scale * 7 / 8

// How far out of step two sensors may be. A reading is off if it's beyond both the margin and what
// rounding could explain. They part company in a window if at least min_readings of their readings
// are off, or all of them are in a shorter window. `rounding` is set for each tie as it's checked.
pub data Strictness { margin: u32, min_readings: Int where it > 0, rounding: Size = 0 }

pub fn Strictness.limit(self) -> Size { max(@rounding, @margin) }

// How many readings are enough to compare two sensors by, or to part them, in a window.
pub fn Strictness.enough(self, samples: Size) -> Size { min(@min_readings, samples) }

// The line is never fitted again, so a drift adds up until it's noticed, however slow it is.
pub data Tie { companion: Size, line: Line, is_usual: Bool = false }

// The first reading that's out of step, and the one that's furthest out, as reading less expected.
pub data Parting { first_sample: Size, deviation: Residual }

// The points that stand for a sensor's readings, and how far those move.
pub data Movement { points: Points, swing: Int }

pub fn Movement.of(points: Points) -> Movement { Movement { points, swing: points.swing() } }

pub data Sensor { source: read Source, movement: read Movement }

// A sensor and its companion, at just the samples where both have readings.
pub data Pair { own: Sensor, other: Sensor }

// If either sensor moves no more than noise can, the readings can't show how the two move together.
pub fn Pair.is_calm(self, margin: u32) -> Bool {
  min(@own.movement.swing, @other.movement.swing) < Int(margin).ceil_div(calm_parts)
}

// How many of a sensor's first readings are off by more than the limit, outside the pair's gaps.
pub spec fn Tie.misses(
  self,
  own: [i32],
  other: [i32],
  skipped: [Run],
  limit: Int,
  count: Int,
) -> Int {
  decreases count
  claim 0 <= result <= max(count, 0)

  if not 0 < count <= min(own.size, other.size) { return 0 }
  at = count - 1
  @misses(own, other, skipped, limit, at)
    + Int(not gaps.has(skipped, at) and @line.residual(other[at], own[at]).abs() > limit)
}

pub spec fn Tie.is_broken(
  self,
  own: [i32],
  other: [i32],
  skipped: [Run],
  strictness: Strictness,
) -> Bool {
  limit = max(strictness.rounding, strictness.margin)
  @misses(own, other, skipped, limit, own.size) >= max(min(strictness.min_readings, own.size), 1)
}

// The true readings behind these rebuilt ones could have been exactly in step.
pub spec fn Tie.is_explained(
  self,
  own: i32,
  other: i32,
  own_tolerance: u32,
  other_tolerance: u32,
) -> Bool {
  any truth: i32 {
    (Int(truth) - other).abs() <= other_tolerance
      and @line.residual(truth, own).abs() <= own_tolerance
  }
}

// Returns the most that two sensors' tolerances could add to a residual.
pub fn Tie.rounding(self, own_tolerance: u32, other_tolerance: u32) -> Size {
  claim never panics

  // It's the sensor's own tolerance, plus the companion's times the size of the scale, rounded up.
  claim 0
    <= (result - own_tolerance) * unit_scale - other_tolerance * Int(@line.scale).abs()
    < unit_scale

  // It covers every difference that they can explain.
  claim every own: i32 {
    every other: i32 {
      if @is_explained(own, other, own_tolerance, other_tolerance) {
        @line.residual(other, own).abs() <= result
      }
    }
  }

  own_tolerance + (Int(@line.scale).abs() * other_tolerance).ceil_div(unit_scale)
}

pub fn Tie.is_weak(self) -> Bool { Int(@line.scale).abs() < min_strong_scale }

// Returns what a companion's parting means for a sensor that kept in step with it, or none if no
// reading could be that far off.
pub fn Tie.passed_on(self, parting: Parting) -> Parting? {
  claim never panics

  scaled = try parting.deviation.mul_div(@line.scale, unit_scale, :half_even)
  Parting { ..parting, deviation: try Residual.of(scaled) }
}

// Returns a tie if the pair isn't calm, and one line keeps it in step all through this window.
pub fn learn(pair: Pair, companion: Size, strictness: Strictness) -> Tie? {
  require pair.own.source.readings.size == pair.other.source.readings.size
  require pair.own.movement.points.size == pair.other.movement.points.size
  claim never panics
  claim if result is some(found) { found.companion == companion }

  margin = strictness.margin
  if pair.is_calm(margin) { return none }

  strict = Strictness { ..strictness, margin: margin / learning_parts }
  Pair { own, other } = pair
  (xs, ys) = (other.movement.points, own.movement.points)
  agreed = Tie { companion, line: try fit.agreed_line(xs, ys) }
  if not agreed.has_parted(own.source, other.source, strict) { return agreed }

  // In heavy noise, only the line that's cheapest to correct may stay close enough.
  cheapest = Tie { companion, line: try fit.cheapest_line(xs, ys, strict.margin) }
  difference = Int(cheapest.line.scale) - agreed.line.scale
  if alike_parts * difference.abs() > Int(agreed.line.scale).abs() { return none }
  if cheapest.has_parted(own.source, other.source, strict) { none } else { cheapest }
}

// Returns true if the outlines alone show that no reading is off by more than the margin.
pub fn Tie.surely_holds(self, own: Outline, other: Outline, margin: u32) -> Bool {
  claim never panics
  claim if result { own.leader == other.leader }
  claim if result and own.range == other.range { @has_room_for(own, other, margin) }

  if own.leader != other.leader { return false }

  // Without rounding, a residual would be a straight line in the leader's reading and in each
  // correction, so it would be largest at their ends. Each of the three lines rounds down by less
  // than 1, and the companion's rounding is then scaled.
  room = Int(margin) - (3 + Int(@line.scale).abs() / unit_scale)
  for end in 0..2 {
    for correction in [other.corrections.low, other.corrections.high] {
      residual = @line.residual(other.ends[end] + correction, own.ends[end])
      if residual + own.corrections.high > room or residual + own.corrections.low < -room {
        return false
      }
    }
  }

  true
}

// Returns none if the two kept in step, outside the gaps that either has.
pub simd fn Tie.parting(
  self,
  own: Source,
  other: Source,
  strictness: Strictness,
  skipped: [Run] = [],
) -> Parting? {
  require own.readings.size == other.readings.size
  proved require gaps.fit(skipped, own.readings.size)
  claim never panics
  claim (result is not none) == @is_broken(own.readings, other.readings, skipped, strictness)
  claim if result is some(found) {
    at = found.first_sample
    at < own.readings.size
      and not gaps.has(skipped, at)
      and @line.residual(other.readings[at], own.readings[at]).abs() > strictness.limit()
  }

  simd512.enable()

  // This quick count includes fillers, so it can only be too high.
  proof @gaps_only_hide_misses(own.readings, other.readings, skipped, strictness.limit())
  if not @has_parted(own, other, strictness) { return none }

  xs = other.readings
  is_skipped = gaps.mask(skipped, xs.size)
  residuals = List<Residual>.filled_by(xs.size, at => {
    if is_skipped[at] { 0 } else { @line.residual(xs[at], own.readings[at]) }
  })

  misses = residuals.count(residual => residual.abs() > strictness.limit())
  if misses < strictness.enough(xs.size) { return none }

  var furthest = 0
  for at, residual in residuals {
    invariant at == 0 and furthest == 0 or any each in residuals { each.abs() == furthest }

    furthest = max(furthest, residual.abs())
  }

  Parting {
    first_sample: try residuals.find_where(residual => residual.abs() > strictness.limit()),
    deviation: try residuals.first_where(residual => residual.abs() == furthest),
  }
}

simd fn Tie.has_parted(self, own: Source, other: Source, strictness: Strictness) -> Bool {
  require own.readings.size == other.readings.size
  claim never panics
  claim result == @is_broken(own.readings, other.readings, [], strictness)

  simd512.enable()
  xs = other.readings[..]
  ys = own.readings[..]
  limit = strictness.limit()
  needed = strictness.enough(xs.size)
  fast = NarrowLine.between(@line, other.range, own.range) else {
    var misses = 0
    for at, x in xs {
      invariant misses == @misses(ys, xs, [], limit, at)

      misses += Int(@line.residual(x, ys[at]).abs() > limit)
    }

    return misses > 0 and misses >= needed
  }

  // Every residual fits in 32 bits here, so none can be past a limit that doesn't.
  narrow_limit = u32.of(limit) else u32.max_value()
  var misses = 0
  for block in 0..xs.size.ceil_div(block_size) {
    invariant misses == @misses(ys, xs, [], limit, min(block * block_size, xs.size))
      and (block == 0 or misses < needed)

    first = block * block_size
    some_xs = xs[first..].first_items(block_size)
    some_ys = ys[first..][..some_xs.size]
    var count = u32(0)
    for at, x in some_xs {
      invariant count <= at and misses + count == @misses(ys, xs, [], limit, first + at)

      prove fast.residual(x, some_ys[at]) == @line.residual(xs[first + at], ys[first + at])
      count = count +% u32(Int(narrow.size_of(fast.residual(x, some_ys[at])) > narrow_limit))
    }

    misses += count
    if misses >= needed { return true }
  }

  false
}
