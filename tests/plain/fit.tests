// Fits a line a point at a time, in numbers that are wide enough for any readings.

import /src/line { Line, Offset }

const unit_scale = 65_536
const parts = 4
const max_refits = 3

pub fn predict(line: Line, x: i32) -> Int {
  (Int(line.scale) * x).floor_div(unit_scale) + line.offset
}

pub fn cheapest_line(xs: [i32], ys: [i32], tolerance: u32) -> Line? {
  var part_sums = [Sums {}; parts], all_sums = Sums {}
  for part in 0..parts {
    (start, end) = (xs.size * part / parts, xs.size * (part + 1) / parts)
    part_sums[part] = sums_where(xs[start..end], ys[start..end], (_, _) => true)
    all_sums = all_sums.plus(part_sums[part])
  }

  var best = score(try all_sums.line(), xs, ys, tolerance)
  for sums in part_sums {
    if best.loss == 0 { return best.line }
    if sums.line() is some(line) { best = better(best, score(line, xs, ys, tolerance)) }
  }

  best = refined(best, xs, ys, tolerance)
  if best.loss <= xs.size { return best.line }

  for line in far_lines(xs, ys, 10) {
    found = score(line, xs, ys, tolerance)
    if found.loss < best.loss { best = refined(found, xs, ys, tolerance) }
  }

  best.line
}

pub fn line_despite_strays(xs: [i32], ys: [i32], tolerance: u32) -> Line? {
  cheapest = score(try cheapest_line(xs, ys, tolerance), xs, ys, tolerance)
  if cheapest.misses == 0 { return cheapest.line }

  var best = cheapest
  for line in far_lines(xs, ys, 10) {
    found = score(line, xs, ys, tolerance)
    if found.misses < best.misses { best = found }
  }

  if refit_of(best, xs, ys, tolerance) is some(refit) and refit.misses <= best.misses {
    best = refit
  }

  if best.misses <= 9 or best.loss < cheapest.loss { best.line } else { cheapest.line }
}

fn refit_of(first: Scored, xs: [i32], ys: [i32], tolerance: u32) -> Scored? {
  near = sums_where(xs, ys, (x, y) => (y - predict(first.line, x)).abs() <= first.band)
  score(try near.line(), xs, ys, tolerance)
}

fn refined(first: Scored, xs: [i32], ys: [i32], tolerance: u32) -> Scored {
  var best = first
  for _ in 0..max_refits {
    refit = refit_of(best, xs, ys, tolerance) else break
    if refit.loss >= best.loss { break }
    best = refit
  }

  best
}

// Returns none unless ten of nineteen far pairs have about the median scale.
pub fn agreed_line(xs: [i32], ys: [i32]) -> Line? {
  pairs = far_pairs(xs, 19)
  scales = pairs
    .filter(ends => xs[ends[0]] != xs[ends[1]])
    .filter_map(([a, b]) => i32.of((Int(ys[b]) - ys[a]) * unit_scale / (Int(xs[b]) - xs[a])))
  scale = try scales.sorted().get(scales.size / 2)
  if scales.count(each => (Int(each) - scale).abs() <= Int(scale).abs() / 8) < 10 { return none }

  offsets =
    pairs.map(ends => ends.sum(at => ys[at] - predict(Line { scale, offset: 0 }, xs[at])) / 2)
  offset = try Offset.of(offsets.sorted()[pairs.size / 2])
  rough = score(Line { scale, offset }, xs, ys, 0)
  (refit_of(rough, xs, ys, 0) else rough).line
}

// Pairs so many of the lowest points with as many of the highest.
fn far_pairs(xs: [i32], count: Size) -> List<[Int; 2]> {
  positions = List.filled_by(xs.size, at => at)
  wanted = min(count, xs.size / 2)
  lows = positions.sorted_by(at => Int(xs[at]))[..wanted].sorted()
  highs = positions.sorted_by(at => -Int(xs[at]))[..wanted].sorted()
  List.filled_by(wanted, i => [lows[i], highs[i]])
}

fn far_lines(xs: [i32], ys: [i32], count: Size) -> List<Line> {
  far_pairs(xs, count).filter_map(ends => {
    sums_where(ends.map(at => xs[at]), ends.map(at => ys[at]), (_, _) => true).line()
  })
}

data Scored { line: Line, loss: Int, misses: Int, band: Int }

fn better(a: Scored, b: Scored) -> Scored {
  if b.loss < a.loss { b } else { a }
}

fn score(line: Line, xs: [i32], ys: [i32], tolerance: u32) -> Scored {
  var count_by_width = [0; 50], misses = 0
  for at, x in xs {
    distance = (ys[at] - predict(line, x)).abs()
    count_by_width[distance.bit_width()] += 1
    misses += Int(distance > tolerance)
  }

  var loss = misses, median_width = 0, seen = 0
  for width, count in count_by_width {
    loss += count * max(width - Int(tolerance).bit_width(), 0)
    if 2 * seen < xs.size { median_width = width }
    seen += count
  }

  Scored { line, loss, misses, band: max(2 << median_width, tolerance) }
}

data Sums { count: Int = 0, x: Int = 0, y: Int = 0, xx: i128 = 0, xy: i128 = 0 }

fn sums_where(xs: [i32], ys: [i32], is_kept: fn(i32, i32) -> Bool) -> Sums {
  var sums = Sums {}
  for at in 0..xs.size {
    weight = Int(is_kept(xs[at], ys[at]))
    (x, y) = (weight * xs[at], weight * ys[at])
    sums = sums.plus(Sums { count: weight, x, y, xx: x * x, xy: x * y })
  }

  sums
}

fn Sums.plus(self, other: Sums) -> Sums {
  Sums {
    count: @count + other.count,
    x: @x + other.x,
    y: @y + other.y,
    xx: @xx + other.xx,
    xy: @xy + other.xy,
  }
}

fn Sums.line(self) -> Line? {
  variance = @xx * @count - i128(@x) * @x
  covariance = @xy * @count - i128(@x) * @y
  slope = try (covariance * unit_scale).div_round(variance, :half_even)

  scale = i32(slope.clamp(i32.min_value(), i32.max_value()))

  rest = i128(@y) * unit_scale - i128(@x) * scale + i128(@count) * (unit_scale / 2 - 1)
  offset = try rest.div_round(i128(@count) * unit_scale, :half_even)
  Line { scale, offset: Int(offset) }
}
