// What a sensor is expected to read, given a companion in another rack.

import ./fit
import ./line { Line }
import ./points { Points }

// How far out of step two sensors may be. They part company in a window if at least min_readings of
// their readings are off by more than the margin, or all of them are in a shorter window.
pub data Strictness { margin: u32, min_readings: Size where it > 0 }

// The line is never fitted again, so a drift adds up until it's noticed, however slow it is.
pub data Tie { companion: Size, line: Line, is_usual: Bool = false }

// The first reading that's out of step, and the one that's furthest out, as reading less expected.
pub data Parting { first_sample: Size, deviation: Int }

// Returns a tie if one line keeps two sensors in step all through this window.
pub fn learn(own: [i32], companion: Size, other: [i32], strictness: Strictness) -> Tie? {
  require own.size == other.size

  // Half the margin is kept for what this window doesn't show.
  strict = Strictness { ..strictness, margin: strictness.margin / 2 }
  tie = Tie { companion, line: try fit.fit(Points.of(other), Points.of(own), strict.margin) }

  if tie.parting(own, other, strict) is none { tie } else { none }
}

// Returns none if the two kept in step.
pub simd fn Tie.parting(self, own: [i32], other: [i32], strictness: Strictness) -> Parting? {
  require own.size == other.size

  var misses = 0
  for at, x in other {
    misses += Int(@line.residual(x, own[at]).abs() > strictness.margin)
  }

  if misses == 0 or misses < min(strictness.min_readings, own.size) { return none }

  var parting = Parting { first_sample: own.size, deviation: 0 }
  for at, x in other {
    residual = @line.residual(x, own[at])
    if residual.abs() > strictness.margin { parting.first_sample = min(parting.first_sample, at) }
    if residual.abs() > parting.deviation.abs() { parting.deviation = residual }
  }

  parting
}
