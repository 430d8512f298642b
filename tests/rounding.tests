// What storage rounds away mustn't get a rack listed, however far a sensor moves.

import racksensors { Series, Watch }

import ./helpers { observe }
import ./row { watch_after }

// Eight racks with one sensor each. They're exactly in step, but rack 7 moves eight times as far.
fn window_with(step: Int) -> List<Series> {
  List.filled_by(8, rack => {
    gain = if rack == 7 { 8 } else { 1 }
    readings = List.filled_by(240, at => i32(2000 + gain * step * ((at % 40 - 20).abs() - 10)))
    Series { tolerance: 25, readings }
  })
}

test "a sensor that moves far isn't listed for its companions' rounding" {
  var watch = watch_after(2, window_with(10))
  expect watch.companions(7) != []
  expect observe(edit watch, window_with(2)) == []
}

test "a real fault is still listed, and alone" {
  (rack, heat) = each((7, i32(600)), (3, i32(200)))
  var watch = watch_after(2, window_with(10)), sensors = window_with(2)
  for edit reading in sensors[rack].readings { reading += heat }
  expect observe(edit watch, sensors).map(found => (found.rack, found.first_sample)) == [(rack, 0)]
}

test "the tolerances that count are those of the window that's being checked" {
  var watch = watch_after(2, window_with(10))
  var sensors = window_with(2).map(series => Series { ..series, tolerance: 0 })
  for edit reading in sensors[7].readings[30..] { reading += 101 }
  expect observe(edit watch, sensors).map(found => (found.rack, found.first_sample)) == [(7, 30)]
}

// A sensor that's an exact copy of the air. Its gain is a power of two, so that the watch can learn
// its lines with no error of their own. Its tolerance only applies after that.
data Probe { doublings: Int where 0 <= it <= 5, is_inverted: Bool, tolerance: u8 }

fn copies(probes: [Probe], air: [i8], is_exact: Bool) -> List<Series> {
  probes.map(probe => {
    gain = (if probe.is_inverted { -1 } else { 1 }) * (1 << probe.doublings)
    Series {
      tolerance: if is_exact { 0 } else { probe.tolerance },
      readings: air.map(value => i32(2000 + gain * value)),
    }
  })
}

test "exact copies are never listed, whatever their gains and tolerances" (
  probes: [Probe; 6],
  air: List<i8>,
) {
  var watch = Watch([0, 1, 2, 3, 4, 5], margin: 2)
  lesson = List.filled_by(100, at => i8.wrap(at * at))
  for _ in 0..2 {
    expect observe(edit watch, copies(probes, lesson, is_exact: true)) == []
  }

  expect observe(edit watch, copies(probes, air, is_exact: false)) == []
}
