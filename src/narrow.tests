test "a narrow line gives the line's own residuals, or none" (
  line: Line,
  shifts: (u8, u8, u8),
  start: i32,
  points: List<(i32, i32)>,
) {
  small = Line { scale: line.scale >> (shifts.0 % 32), offset: line.offset >> (shifts.1 % 48) }
  xs = points.map(point => start +% (point.0 >> (shifts.2 % 32)))
  ys = List.filled_by(xs.size, at => i32.wrap(small.predict(xs[at]) + (points[at].1 >> 3)))
  narrow = NarrowLine.of(small, Range.of(xs)) else return

  for x in xs { expect narrow.predict(x) == small.predict(x) }
  expect narrow.residuals(xs, ys)?.map(each => Int(each))
    == List.filled_by(xs.size, at => small.residual(xs[at], ys[at]))
}

test "the ends of the range are exact, for the steepest line that's accepted" {
  line = Line { scale: each(i32(32_767), -32_767), offset: 5 }
  low = each(i32(-1_000_001), 0, 77)
  narrow = NarrowLine.of(line, Range { low, high: low + 65_535 }) else panic("it fits")
  for x in [low, low + 65_535] { expect narrow.predict(x) == line.predict(x) }
  expect NarrowLine.of(line, Range { low, high: low + 65_536 }) is none
}

test "residuals that don't fit are refused" {
  line = Line { scale: 65_536, offset: each(-100, 100) }
  narrow = NarrowLine.of(line, Range { low: 0, high: 0 }) else panic("it fits")
  expect narrow.residuals([0], [each(i32.min_value(), i32.max_value(), i32(limit + 100))]) is none
}
