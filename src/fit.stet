// Finds the line that turns one sensor's readings (xs) into another's (ys). There are four ways to,
// since storage wants few bytes, and the watch wants a line that still holds in later windows.
//
// For storage (trial.stet):
// - `cheapest_line` is for a leader that the encoder chose. Its corrections take the fewest bits.
// - `line_despite_strays` is for a named leader, whose stray readings mustn't tilt the line.
// - `shifted_line` is for a named leader that's too steady to give a scale.
//
// For the watch (tie.stet):
// - `agreed_line` has the scale that most readings agree on. If noise keeps a pair from holding to
//   it, the watch tries `cheapest_line` too.

import cpu/simd512

import ./lanes { width }
import ./line { Line, Offset, unit_scale }
import ./narrow { NarrowLine, Range }
import ./points { Points, max_points }

// A rack that breaks away for under half of a window leaves one of this many parts alone.
const parts = 4
const max_refits = 3

// This many stray readings can't keep the right line from being found, wherever they fall.
const max_strays = 9

// Two scales agree if they're within one part in this many of each other.
const agreement_parts = 8

// How many points are added to a loss before it's compared with the one to beat.
const loss_block = 128

// Finds a line that gives most of ys from xs, to within the tolerance if it can. Least squares
// alone would be pulled off every reading by a glitch or a breakaway, so those are left out of the
// fit. Returns none if xs is flat.
pub simd fn cheapest_line(xs: Points, ys: Points, tolerance: u32) -> Line? {
  require xs.size == ys.size
  claim never panics
  claim terminates

  simd512.enable()
  var part_sums = [Sums {}; parts], all_sums = Sums {}
  for part in 0..parts {
    invariant all_sums.is_of(xs, ys, xs.size * part / parts)
    invariant every sums in part_sums { sums.is_of(xs, ys, max_points) }

    (start, end) = (xs.size * part / parts, xs.size * (part + 1) / parts)
    part_sums[part] = sums_where(xs, ys, start, end, _ => true)
    all_sums = all_sums.plus(part_sums[part])
  }

  var best = try all_sums.line(xs, ys), least_loss = loss(best, xs, ys, tolerance, Int.max_value())
  for sums in part_sums {
    if least_loss == 0 { return best }
    line = sums.line(xs, ys) else continue
    found = loss(line, xs, ys, tolerance, least_loss)
    if found < least_loss { (best, least_loss) = (line, found) }
  }

  (best, least_loss) = refined(best, least_loss, xs, ys, tolerance)

  // A stray reading in xs drags the line of its whole part to itself, and every part may have one.
  // That's only worth the time to look for if the line is poor.
  if least_loss <= xs.size { return best }
  for line in far_lines(xs, ys, max_strays + 1) {
    found = loss(line, xs, ys, tolerance, least_loss)
    if found < least_loss { (best, least_loss) = refined(line, found, xs, ys, tolerance) }
  }

  best
}

// Returns a line that misses nothing but stray readings if it finds one, however far off they are.
// So corrections to it show where the two sensors really differed. Failing that, it returns the
// cheapest line that it saw.
pub fn line_despite_strays(xs: Points, ys: Points, tolerance: u32) -> Line? {
  require xs.size == ys.size

  cheapest = try cheapest_line(xs, ys, tolerance)
  cheapest_loss = loss(cheapest, xs, ys, tolerance, Int.max_value())
  if cheapest_loss == 0 { return cheapest }

  candidate =
    try with_fewest_misses([cheapest] + far_lines(xs, ys, max_strays + 1), xs, ys, tolerance)
  is_better = miss_count(candidate, xs, ys, tolerance) <= max_strays
    or loss(candidate, xs, ys, tolerance, cheapest_loss) < cheapest_loss
  if is_better { candidate } else { cheapest }
}

// Returns the line with a scale of 1 and the median offset, or none if there are no points.
pub fn shifted_line(xs: Points, ys: Points) -> Line? {
  require xs.size == ys.size

  offsets = List.filled_by(xs.size, at => Int(ys.values[at]) - xs.values[at]).sorted()
  Line { scale: unit_scale, offset: try offsets.get(offsets.size / 2) }
}

// Finds the line that two sensors truly keep to, which needn't be the one with the fewest
// corrections. Pairs of a low and a high point each give a scale. The median is taken if more of
// them agree with it than strays could account for, and least squares then uses the points that are
// near it.
pub simd fn agreed_line(xs: Points, ys: Points) -> Line? {
  claim never panics

  simd512.enable()
  pairs = xs.far_pairs(2 * max_strays + 1)
  scales = pairs.filter_map(((low, high)) => {
    (run, rise) = (Int(xs.values[high]) - xs.values[low], Int(ys.values[high]) - ys.values[low])
    if run <= 0 { none } else { i32.of(rise * unit_scale / run) }
  })

  scale = try median(scales)
  agreeing = scales.count(each => agreement_parts * (Int(each) - scale).abs() <= Int(scale).abs())
  if agreeing <= max_strays { return none }

  slope = Line { scale, offset: 0 }
  offsets = pairs.map(((low, high)) => {
    first = slope.residual(xs.values[low], ys.values[low])
    (first + slope.residual(xs.values[high], ys.values[high])) / 2
  })

  median_line = Line { scale, offset: try Offset.of(try median(offsets)) }
  usual_sums(median_line, xs, ys, 0).line(xs, ys) else median_line
}

// For so few values, counting is faster than sorting.
inline fn median<T: Plain + Ordered>(values: [T]) -> T? {
  var found = try values.min()
  for value in values {
    if values.count(each => each < value) <= values.size / 2 { found = max(found, value) }
  }

  found
}

// Returns the line that misses the fewest points. That may be tilted as far as they allow, and miss
// the readings between them. So it's fitted again to the points near it, unless that misses more.
fn with_fewest_misses(lines: [Line], xs: Points, ys: Points, tolerance: u32) -> Line? {
  picked = try lines.min_by(line => miss_count(line, xs, ys, tolerance))
  straightened = usual_sums(picked, xs, ys, tolerance).line(xs, ys) else picked
  [straightened, picked].min_by(line => miss_count(line, xs, ys, tolerance))
}

simd fn miss_count(line: Line, xs: Points, ys: Points, tolerance: u32) -> Int {
  simd512.enable()
  fast = NarrowLine.between(line, xs.range, ys.range)
    else return distances(line, xs, ys).count(each => each > tolerance)

  var count = u32(0)
  for at in 0..xs.size {
    distance = narrow.size_of(fast.residual(xs.values[at], ys.values[at]))
    count = count +% u32(Int(distance > tolerance))
  }

  count
}

// Fits a line again without its outliers, so long as that lowers its loss.
simd fn refined(line: Line, its_loss: Int, xs: Points, ys: Points, tolerance: u32) -> (Line, Int) {
  require xs.size == ys.size
  claim never panics

  simd512.enable()
  var best = line, least_loss = its_loss
  for _ in 0..max_refits {
    refit = usual_sums(best, xs, ys, tolerance).line(xs, ys) else break
    if refit == best { break }
    found = loss(refit, xs, ys, tolerance, least_loss)
    if found >= least_loss { break }
    (best, least_loss) = (refit, found)
  }

  (best, least_loss)
}

// Returns the lines through so many pairs of a low and a high point, apart from any that are flat.
fn far_lines(xs: Points, ys: Points, count: Size) -> List<Line> {
  claim never panics

  xs.far_pairs(count).filter_map(((low, high)) => {
    sums = wide_sums(xs, ys, low, low + 1, _ => true)
    sums.plus(wide_sums(xs, ys, high, high + 1, _ => true)).line(xs, ys)
  })
}

// Returns roughly the bits that a line's corrections would need. It may stop counting once that
// reaches the loss to beat.
simd fn loss(line: Line, xs: Points, ys: Points, tolerance: u32, to_beat: Int) -> Int {
  require xs.size == ys.size
  claim never panics

  simd512.enable()
  fast = NarrowLine.between(line, xs.range, ys.range) else return wide_loss(line, xs, ys, tolerance)

  // A miss costs 1, and each bit by which it's wider than the tolerance.
  most_per_point = 1 + u32(tolerance.leading_zeros())
  var total = 0
  for first in 0..xs.size by loss_block {
    some_xs = xs.values[first..min(first + loss_block, xs.size)]
    some_ys = ys.values[first..][..some_xs.size]
    var sum = u32(0)
    for at, x in some_xs {
      distance = narrow.size_of(fast.residual(x, some_ys[at]))
      cost = most_per_point -% u32(distance.leading_zeros())
      sum = sum +% if distance > tolerance { cost } else { 0 }
    }

    total += sum
    if total >= to_beat { break }
  }

  total
}

fn wide_loss(line: Line, xs: Points, ys: Points, tolerance: u32) -> Int {
  claim never panics

  distances(line, xs, ys)
    .sum(each => (each >> tolerance.bit_width()).bit_width() + Int(each > tolerance))
}

fn distances(line: Line, xs: Points, ys: Points) -> List<Int> {
  claim result.size == xs.size
  claim every each in result { 0 <= each <= 1 << 48 }

  List.filled_by(xs.size, at => line.residual(xs.values[at], ys.values[at]).abs())
}

// Adds up the points that aren't outliers. Those are within the tolerance of the line, or within
// twice the first power of two that half of the points are under.
simd fn usual_sums(line: Line, xs: Points, ys: Points, tolerance: u32) -> Sums {
  claim never panics
  claim result.is_of(xs, ys, max_points)

  simd512.enable()

  // Any lower power would give the same band.
  var power = 1 << max(tolerance.bit_width() - 2, 0)
  fast = NarrowLine.between(line, xs.range, ys.range) else {
    found = distances(line, xs, ys)
    while 2 * found.count(each => each < power) < xs.size {
      invariant 0 < power <= 1 << 49
      decreases (1 << 49) - power

      power *= 2
    }

    return wide_sums(xs, ys, 0, xs.size, at => found[at] <= max(2 * power, tolerance))
  }

  var found = [u32(0); max_points]
  for at in 0..max_points {
    invariant every distance in found { distance < 2 * narrow.limit }

    found[at] = narrow.size_of(fast.residual(xs.values[at], ys.values[at]))
  }

  while 2 * count_under(found[..xs.size], u32(power)) < xs.size {
    decreases 4 * narrow.limit - power

    power *= 2
  }

  band = max(u32(2 * power), tolerance)
  sums_where(xs, ys, 0, xs.size, at => found[at] <= band)
}

inline fn count_under(distances: [u32], bound: u32) -> Int {
  claim if distances.size <= max_points { result == distances.count(each => each < bound) }

  var count = u32(0)
  for each in distances { count = count +% u32(Int(each < bound)) }
  count
}

// All that least squares needs to know about some points. They're measured from the middles of
// their ranges, which keeps the numbers small.
data Sums { count: Int = 0, x: Int = 0, y: Int = 0, xx: i128 = 0, xy: i128 = 0 }

// They could be the sums of at most so many points, which keeps a line's arithmetic in range.
spec fn Sums.is_of(self, xs: Points, ys: Points, most: Int) -> Bool {
  0 <= @count <= most
    and is_sum_of(@x, @count, xs.range.middle())
    and is_sum_of(@y, @count, ys.range.middle())
    and -most * (1 << 64) <= @xx <= most * (1 << 64)
    and -most * (1 << 64) <= @xy <= most * (1 << 64)
}

spec fn is_sum_of(sum: Int, count: Int, middle: Int) -> Bool {
  sum.abs() <= count * (1 << 32) and (sum + count * middle).abs() <= count * (1 << 31)
}

inline fn sums_where(
  xs: Points,
  ys: Points,
  start: Size,
  end: Size,
  is_kept: fn(Size) -> Bool,
) -> Sums {
  require start <= end <= max_points
  claim result.is_of(xs, ys, end - start)

  // The wider the ranges are, the fewer products can be added up in 32 bits.
  reach = max(xs.range.span(), ys.range.span()) / 2 + 1
  var block = max_points
  while reach > 1 << 16 or reach * reach * block > i32.max_value() {
    invariant block is 16 | 32 | 64 | 128 | 256
    decreases block

    if block == width { return wide_sums(xs, ys, start, end, is_kept) }
    block /= 2
  }

  (middle_x, middle_y) = (xs.range.middle(), ys.range.middle())
  var sums = Sums {}, first = start
  while first < end {
    invariant start <= first and sums.is_of(xs, ys, min(first, end) - start)
    decreases end + block - first

    var count = i32(0), x = i32(0), y = i32(0), xx = i32(0), xy = i32(0)
    for at in first..min(first + block, end) {
      invariant 0 <= count <= at - first
      invariant Int(x).abs() <= count * (1 << 16) and is_sum_of(x, count, middle_x)
      invariant Int(y).abs() <= count * (1 << 16) and is_sum_of(y, count, middle_y)

      is_in = is_kept(at)
      dx = if is_in { xs.values[at] -% middle_x } else { 0 }
      dy = if is_in { ys.values[at] -% middle_y } else { 0 }
      (count, x, y) = (count +% i32(Int(is_in)), x +% dx, y +% dy)
      (xx, xy) = (xx +% dx *% dx, xy +% dx *% dy)
    }

    sums = sums.plus(Sums { count, x, y, xx, xy })
    first += block
  }

  sums
}

fn wide_sums(xs: Points, ys: Points, start: Size, end: Size, is_kept: fn(Size) -> Bool) -> Sums {
  require start <= end <= max_points
  claim result.is_of(xs, ys, end - start)

  var sums = Sums {}
  for at in start..end {
    invariant sums.is_of(xs, ys, at - start)

    if not is_kept(at) { continue }
    (x, y) = (Int(xs.values[at]) - xs.range.middle(), Int(ys.values[at]) - ys.range.middle())
    sums = sums.plus(Sums { count: 1, x, y, xx: x * x, xy: x * y })
  }

  sums
}

inline fn Sums.plus(self, other: Sums) -> Sums {
  Sums {
    count: @count + other.count,
    x: @x + other.x,
    y: @y + other.y,
    xx: @xx + other.xx,
    xy: @xy + other.xy,
  }
}

fn Sums.line(self, xs: Points, ys: Points) -> Line? {
  proved require @is_of(xs, ys, max_points)
  claim never panics

  prove @x.abs() <= 1 << 40 and @y.abs() <= 1 << 40
  variance = @xx * @count - i128(@x) * @x
  covariance = @xy * @count - i128(@x) * @y
  slope = try nearest_quotient(covariance * unit_scale, variance)

  // A huge glitch can make the slope too steep to store. The steepest line is then the best one
  // there is, and it still tells that glitch from the other points.
  scale = i32(slope.clamp(i32.min_value(), i32.max_value()))

  // A prediction is rounded down, so half a unit is added here to round it to the nearest.
  (x, y) = (@x + @count * xs.range.middle(), @y + @count * ys.range.middle())
  rest = i128(y * unit_scale + @count * (unit_scale / 2 - 1)) - i128(x) * scale
  prove (x * scale).abs() <= x.abs() * (1 << 31)
  offset = try nearest_quotient(rest, @count * unit_scale)
  prove @count > 0
  prove -@count * (1 << 47) <= offset * @count <= @count * (1 << 47)
  Line { scale, offset: Int(offset) }
}

// Rounds a half to the even side. Most quotients only need 64 bits, which is several times faster.
inline fn nearest_quotient(dividend: i128, divisor: i128) -> i128? {
  claim if result is some(quotient) and divisor > 0 {
    (quotient * divisor - dividend).abs() <= divisor
  }

  claim if divisor == 0 { result is none }

  if not (-(1 << 62) < dividend < 1 << 62 and 0 < divisor < 1 << 62) {
    return dividend.div_round(divisor, :half_even)
  }

  (size, by) = (Int(dividend).abs(), Int(divisor))
  (quotient, rest) = (size / by, size % by)
  rounded = quotient + Int(2 * rest + quotient % 2 > by)
  i128(if dividend < 0 { -rounded } else { rounded })
}
