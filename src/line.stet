// A scale and an offset that turn one sensor's readings into another's, and how to find them.

import ./runs { Residual }

const fraction_bits = 16

// The scale that leaves a reading as it is.
pub const unit_scale = 1 << fraction_bits

// A fit looks at no more readings than this, so it takes the same time in any window.
pub const max_points = 256

// A rack that breaks away for under half of a window leaves one of this many parts alone.
const parts = 4
const max_refits = 3

pub type Offset = Int where -(1 << 47) <= it <= 1 << 47

// The scale is in 65,536ths. Only integers are used, so every machine rebuilds the same readings.
pub data Line { scale: i32, offset: Offset }

pub inline fn Line.predict(self, x: i32) -> Int { ((Int(@scale) * x) >> fraction_bits) + @offset }

pub inline fn Line.residual(self, x: i32, y: i32) -> Residual { y - @predict(x) }

// Finds a line that gives most of ys from xs, to within the tolerance if it can. Least squares
// alone would be pulled off every reading by a glitch or a breakaway, so those are left out of the
// fit. Returns none if xs is flat.
pub fn fit(xs: [i32], ys: [i32], tolerance: u32) -> Line? {
  require xs.size == ys.size <= max_points

  var part_sums = [Sums {}; parts], all_sums = Sums {}
  for part in 0..parts {
    (start, end) = (xs.size * part / parts, xs.size * (part + 1) / parts)
    part_sums[part] = sums_where(xs[start..end], ys[start..end], (_, _) => true)
    all_sums = all_sums.plus(part_sums[part])
  }

  var best = score(try all_sums.line(), xs, ys, tolerance)
  for sums in part_sums {
    if best.loss == 0 { return best.line }
    if sums.line() is some(line) { best = better(best, score(line, xs, ys, tolerance)) }
  }

  for _ in 0..max_refits {
    near = sums_where(xs, ys, (x, y) => best.line.residual(x, y).abs() <= best.band)
    refit = score(near.line() else break, xs, ys, tolerance)
    if refit.loss >= best.loss { break }
    best = refit
  }

  best.line
}

// The loss is roughly the bits that a line's corrections would need. Points whose residuals are
// within the band count as usual, and the rest as outliers.
data Scored { line: Line, loss: Int, band: Int }

fn better(a: Scored, b: Scored) -> Scored {
  if b.loss < a.loss { b } else { a }
}

fn score(line: Line, xs: [i32], ys: [i32], tolerance: u32) -> Scored {
  require xs.size == ys.size <= max_points

  var count_by_width = [0; 50], misses = 0
  for at, x in xs {
    distance = line.residual(x, ys[at]).abs()
    count_by_width[distance.bit_width()] += 1
    misses += Int(distance > tolerance)
  }

  var loss = misses, median_width = 0, seen = 0
  for width, count in count_by_width {
    loss += count * max(width - Int(tolerance).bit_width(), 0)
    if 2 * seen < xs.size { median_width = width }
    seen += count
  }

  Scored { line, loss, band: max(2 << median_width, tolerance) }
}

// All that least squares needs to know about some points.
data Sums { count: Int = 0, x: Int = 0, y: Int = 0, xx: i128 = 0, xy: i128 = 0 }

inline fn sums_where(xs: [i32], ys: [i32], is_kept: fn(i32, i32) -> Bool) -> Sums {
  require xs.size == ys.size <= max_points

  var sums = Sums {}
  for at in 0..xs.size {
    // A weight of 0 or 1 is faster than a branch that can't be predicted.
    weight = Int(is_kept(xs[at], ys[at]))
    (x, y) = (weight * xs[at], weight * ys[at])
    sums = sums.plus(Sums { count: weight, x, y, xx: x * x, xy: x * y })
  }

  sums
}

inline fn Sums.plus(self, other: Sums) -> Sums {
  Sums {
    count: @count + other.count,
    x: @x + other.x,
    y: @y + other.y,
    xx: @xx + other.xx,
    xy: @xy + other.xy,
  }
}

fn Sums.line(self) -> Line? {
  variance = @xx * @count - i128(@x) * @x
  covariance = @xy * @count - i128(@x) * @y
  slope = try (covariance * unit_scale).div_round(variance, :half_even)

  // A huge glitch can make the slope too steep to store. The steepest line is then the best one
  // there is, and it still tells that glitch from the other points.
  scale = i32(slope.clamp(i32.min_value(), i32.max_value()))

  // A prediction is rounded down, so half a unit is added here to round it to the nearest.
  rest = i128(@y) * unit_scale - i128(@x) * scale + i128(@count) * (unit_scale / 2 - 1)
  offset = try rest.div_round(i128(@count) * unit_scale, :half_even)
  Line { scale, offset: Int(offset) }
}
