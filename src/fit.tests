import /tests/plain/fit as plain
import /tests/plain/shapes
import /tests/samples

const wave = List.filled_by(200, at => i32(2200 + (at * 37) % 101 * 4))

fn fitted(xs: [i32], ys: [i32], tolerance: u32) -> Line? {
  cheapest_line(Points.of(xs), Points.of(ys), tolerance)
}

fn misses(line: Line, ys: [i32], tolerance: u32) -> List<Int> {
  List.filled_by(ys.size, at => at).filter(at => line.residual(wave[at], ys[at]).abs() > tolerance)
}

test "an exact copy gets its own scale and offset" {
  (scale, offset) = (each(-3, 1, 2), each(-7, 0, 500, 501))
  ys = wave.map(x => i32(x * scale + offset))
  expect fitted(wave, ys, 0) == Line { scale: i32(scale * unit_scale), offset }
}

test "a scale can be a fraction" {
  ys = wave.map(x => x * 7 / 10 + 300)
  expect fitted(wave, ys, 1) is some(line) and misses(line, ys, 1) == []
}

test "a breakaway doesn't pull the line off the other readings" {
  start = each(0, 30, 75, 120)
  var ys = wave.map(x => x / 2 + 900)
  for at in start..start + 80 { ys[at] += i32(50 + 10 * (at - start)) }

  expect fitted(wave, ys, 5) is some(line)
    and misses(line, ys, 5) == List.filled_by(80, at => start + at)
}

test "nor do glitches all through the window" {
  var ys = wave.map(x => x + 40)
  glitch = each(i32(-12_700), i32.min_value())
  for at in 10..200 by 40 { ys[at] = glitch }

  expect fitted(wave, ys, 5) is some(line) and misses(line, ys, 5) == [10, 50, 90, 130, 170]
}

test "there's no line from a flat sensor" {
  expect fitted([], [], 0) is none
  expect fitted([5, 5, 5], [1, 2, 3], 0) is none
}

test "a line that's too steep gets the largest scale" {
  expect fitted([0, 1], [0, 40_000], 0)?.scale == i32.max_value()
}

test "no readings overflow a fit" (pairs: List<(i32, i32)>, tolerance: u32) {
  kept = pairs.first_items(max_points)
  xs = kept.map(point => point.0)
  ys = kept.map(point => point.1)
  expect fitted(xs, ys, tolerance) == plain.cheapest_line(xs, ys, tolerance)
  if xs.min() != xs.max() {
    expect fitted(xs, xs, tolerance) == Line { scale: 65_536, offset: 0 }
  }
}

test "a line is the one that the plain version finds" (seed: u32) {
  window = samples.any_window(seed, 5, 400)
  for from in window {
    for to in window {
      (xs, ys) = (shapes.points(from.readings), shapes.points(to.readings))
      expect fitted(from.readings, to.readings, to.tolerance)
        == plain.cheapest_line(xs, ys, to.tolerance)
    }
  }
}

test "sums are exact for the widest ranges that each size of block takes, and just beyond" {
  span = i32(2 * each(2896, 4096, 5792, 8192, 11_585) + each(-2, -1, 0, 1))
  xs = List.filled_by(max_points, at => if at == 9 { span } else { 0 })
  ys = List.filled_by(max_points, at => if at % 50 == 9 { 0 } else { span })
  expect fitted(xs, ys, 3) == plain.cheapest_line(xs, ys, 3)
}

test "a quotient is rounded to the nearest, and a half to even" {
  for dividend in -20..=20 {
    for divisor in 0..=6 {
      expect nearest_quotient(dividend, divisor) == i128(dividend).div_round(divisor, :half_even)
    }
  }
}
