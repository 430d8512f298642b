fn amount_at(runs: [Run], at: Int) -> Int {
  runs.filter(run => run.start <= at < run.end).sum(run => run.amount)
}

fn expect_good_cover(values: [Residual], tolerance: u32) {
  runs = cover(values, tolerance)
  for at, value in values { expect (value - amount_at(runs, at)).abs() <= tolerance }
  for i, run in runs {
    expect values[run.start].abs() > tolerance
    expect run.amount != 0 and run.amount % (Int(tolerance) + 1) == 0
    expect run.end <= if runs.get(i + 1) is some(next) { next.start } else { values.size }
  }
}

test "values within the tolerance of zero need no runs" {
  expect cover([], 0) == []
  expect cover([0, 9, -9, 3], 9) == []
}

test "a run takes the level that lasts longer" {
  expect cover([0, 15, 12, 3, 0], 9) == [Run { start: 1, end: 4, amount: 10 }]
  expect cover([0, 15, 12, 25, 0], 9) == [Run { start: 1, end: 4, amount: 20 }]
  expect cover([-15, -25], 9) == [Run { start: 0, end: 2, amount: -20 }]
}

test "with no tolerance, runs are exact" {
  expect cover([7, 7, 0, -1], 0)
    == [Run { start: 0, end: 2, amount: 7 }, Run { start: 3, end: 4, amount: -1 }]
}

test "runs cover any values, and only start at a miss" (values: List<Residual>, tolerance: u32) {
  expect_good_cover(values, tolerance)
}

test "runs cover a long walk" (moves: List<(i8, u8)>, tolerance: u8) {
  var values = List<Residual>(), value = 0
  for (move, repeats) in moves {
    value += move
    values.grow_by(repeats % 40, value)
  }

  expect_good_cover(values, tolerance)
}

test "narrow values get the same runs" (moves: List<(i8, u8)>, tolerance: u8, scale: u8) {
  unit = 1 << (scale % 22)
  var values = List<i32>(), value = 0
  for (move, repeats) in moves {
    value = (value + move).clamp(-255, 255)
    values.grow_by(repeats % 70, i32(value * unit))
  }

  wide: List<Residual> = values.map(each => Int(each))
  expect cover_narrow(values, u32(tolerance * unit)) == cover(wide, u32(tolerance * unit))
}
