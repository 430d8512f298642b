const wave = List.filled_by(200, at => i32(2200 + (at * 37) % 101 * 4))

fn misses(line: Line, ys: [i32], tolerance: u32) -> List<Int> {
  List.filled_by(ys.size, at => at).filter(at => line.residual(wave[at], ys[at]).abs() > tolerance)
}

test "an exact copy gets its own scale and offset" {
  (scale, offset) = (each(-3, 1, 2), each(-7, 0, 500, 501))
  ys = wave.map(x => i32(x * scale + offset))
  expect fit(wave, ys, 0) == Line { scale: i32(scale * unit_scale), offset }
}

test "a scale can be a fraction" {
  ys = wave.map(x => x * 7 / 10 + 300)
  expect fit(wave, ys, 1) is some(line) and misses(line, ys, 1) == []
}

test "a breakaway doesn't pull the line off the other readings" {
  start = each(0, 30, 75, 120)
  var ys = wave.map(x => x / 2 + 900)
  for at in start..start + 80 { ys[at] += i32(50 + 10 * (at - start)) }

  expect fit(wave, ys, 5) is some(line)
    and misses(line, ys, 5) == List.filled_by(80, at => start + at)
}

test "nor do glitches all through the window" {
  var ys = wave.map(x => x + 40)
  glitch = each(i32(-12_700), i32.min_value())
  for at in 10..200 by 40 { ys[at] = glitch }

  expect fit(wave, ys, 5) is some(line) and misses(line, ys, 5) == [10, 50, 90, 130, 170]
}

test "there's no line from a flat sensor" {
  expect fit([], [], 0) is none
  expect fit([5, 5, 5], [1, 2, 3], 0) is none
}

test "a line that's too steep gets the largest scale" {
  expect fit([0, 1], [0, 40_000], 0)?.scale == i32.max_value()
}

test "no readings overflow a fit" (points: List<(i32, i32)>, tolerance: u32) {
  kept = points.first_items(max_points)
  xs = kept.map(point => point.0)
  _ = fit(xs, kept.map(point => point.1), tolerance)
  if xs.min() != xs.max() {
    expect fit(xs, xs, tolerance) == Line { scale: 65_536, offset: 0 }
  }
}
