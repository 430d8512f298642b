const strictness = Strictness { margin: 10, min_readings: 2 }
const other = [i32(100), 300, 200, 500, 400, 600]
const doubled = Tie { companion: 7, line: Line { scale: 131_072, offset: 0 } }

test "a tie is learned from a copy, and not from a stranger or a flat sensor" {
  expect learn([200, 600, 400, 1000, 800, 1200], 7, other, strictness) == doubled
  expect learn([900, 100, 500, 700, 0, 300], 7, other, strictness) is none
  expect learn(other, 7, [5, 5, 5, 5, 5, 5], strictness) is none
}

test "sensors part when enough readings are past the margin" {
  expect doubled.parting([210, 590, 410, 990, 810, 1190], other, strictness) is none
  expect doubled.parting([200, 600, 9000, 1000, 800, 1200], other, strictness) is none
  expect doubled.parting([200, 610, 411, 1000, 770, 1200], other, strictness)
    == Parting { first_sample: 2, deviation: -30 }
}

test "in a short window, all of the readings are enough" {
  expect doubled.parting([250], [100], strictness) == Parting { first_sample: 0, deviation: 50 }
  expect doubled.parting([], [], strictness) is none
}
