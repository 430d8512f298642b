// The watch on windows with gaps.

import racksensors { Breakaway, Series, TooShortToLearn, Unchecked, Watch }

import ./helpers { observe }
import ./row { Row, carried, first_racks, listing, racks, show, unchecked, watch_after }
import ./samples as drawn

fn all_companions(watch: Watch) -> List<List<Int>> {
  List.filled_by(racks, rack => watch.companions(rack))
}

test "every rack is unchecked until a window begins with usual companions" {
  expect watch_after(each(0, 1, 2)).unchecked() == unchecked(first_racks(racks), :no_companion)
  expect watch_after(3).unchecked() == []
}

test "a refused window, or one with no samples, leaves the unchecked racks as they were" {
  var watch = watch_after(0)
  _ = show(edit watch, Row().without(5))
  before = copy watch
  expect before.unchecked()[5] == Unchecked { rack: 5, reason: :silent }

  expect observe(edit watch, List.filled(racks, Series { tolerance: 0, readings: [] })) == []

  expect observe(edit watch, List.filled(racks, Series {
    tolerance: 0,
    readings: [1],
  })) fails TooShortToLearn { samples: 1 }

  expect observe(edit watch, Row().sensors[1..]) fails _
  expect watch == before
}

test "a rack is only silent if all of its sensors are, and racks come in order" {
  var watch = Watch([9, 9, -4, -4, 2], margin: 100)
  _ = observe(edit watch, Row().without(0).without(1).without(2).sensors[..5])
  expect watch.unchecked() == unchecked([-4, 2], :no_companion) + unchecked([9], :silent)
}

test "gaps get nobody listed, and cost nobody a companion" {
  var watch = watch_after(2)
  before = all_companions(watch)
  expect show(edit watch, Row().without(3, 50, 169).without(5)) == []
  expect watch.unchecked() == unchecked([5], :silent)
  expect show(edit watch, Row()) == [] and watch.unchecked() == []
  expect all_companions(watch) == before
}

test "only the readings that are there count against a rack, and they keep their numbers" {
  var watch = watch_after(2)
  last = each(239, 128, 129)
  listed = show(edit watch, Row().warmed(3, 100, last).without(3, 100, 119))
  if last == 128 { expect listed == [] } else { expect listed == [listing(3, 120)] }
}

test "silent companions don't outvote the one that's left" {
  var watch = watch_after(2)
  silent = watch.companions(3)[1..]
  expect show(edit watch, Row().warmed(3).without_all(silent)) == [listing(3, 0)]
}

test "a new companion waits for a window with 60 shared readings" {
  var watch = watch_after(1)
  expect show(edit watch, Row().without(3, first: 59)) == []
  expect watch.companions(3) == [] and all_companions(watch).all(each => not each.has(3))
  expect show(edit watch, Row()) == []
  expect watch.unchecked() == unchecked([3], :no_companion) and watch.companions(3) != []

  var other = watch_after(1)
  expect show(edit other, Row().without(3, first: 60)) == []
  expect other.companions(3) != []
}

test "it isn't ruled out meanwhile, even if it's out of step" {
  var watch = watch_after(1)
  expect show(edit watch, Row().warmed(3).without(3, first: 59)) == []
  expect show(edit watch, Row()) == []
  expect all_companions(watch) == all_companions(watch_after(2))
}

test "taking one on needs 60 too, or min_readings if that's more" {
  (min_readings, needed) = each((10, 60), (100, 100))
  shared = needed - each(0, 1)
  var watch = watch_after(0, min_readings: min_readings)
  expect show(edit watch, Row().without(3, first: shared)) == [] and show(edit watch, Row()) == []
  expect (watch.companions(3) != []) == (shared == needed)
}

test "a rack whose companions all fall silent is watched by stand-ins, until they're back" {
  var watch = watch_after(2)
  before = all_companions(watch)
  silent = before[0]
  expect silent.size == 5
  stranded = first_racks(racks).filter(rack => before[rack] == silent)
  expected = unchecked(silent, :silent) + unchecked(stranded, :no_companion)
  for _ in 0..2 {
    expect show(edit watch, Row().without_all(silent)) == []
    expect watch.unchecked() == expected.sorted_by(each => each.rack)
  }

  expect show(edit watch, Row().without_all(silent).warmed(0)) == [listing(0, 0)]
  expect watch.unchecked() == unchecked(silent, :silent)
  expect silent.all(rack => watch.companions(0).has(rack))

  expect show(edit watch, Row()) == [] and all_companions(watch) == before
}

test "a fault that its stand-ins learn as usual is listed once a rack's companions are back" {
  var watch = watch_after(2)
  silent = [3, 5, 7, 12, 14]
  expect watch.companions(0) == silent
  for window in 2..=5 {
    expect show(edit watch, Row().warmed(0).without_all(silent)) == []
    expect watch.unchecked().any(each => each.rack == 0) == (window <= 3)
  }

  expect show(edit watch, Row().warmed(0)) == [listing(0, 0)]
}

test "a silent stand-in is kept, and gets a stand-in of its own" {
  var watch = watch_after(2)
  first = watch.companions(0)
  for _ in 0..2 { _ = show(edit watch, Row().without_all(first)) }
  both = watch.companions(0)
  expect both.size == 10

  _ = show(edit watch, Row().without_all(first_racks(racks)))
  expect watch.companions(0) == both

  for _ in 0..2 { _ = show(edit watch, Row().without_all(both)) }
  expect show(edit watch, Row().without_all(both).warmed(0)) == [listing(0, 0)]
}

test "silent stand-ins give way to new ones, so that a sensor has no more than ten" {
  var watch = watch_after(2)
  first = watch.companions(0)
  for _ in 0..2 { expect show(edit watch, Row().without_all(first)) == [] }
  both = watch.companions(0)
  expect first.size == 5 and both.size == 10

  for _ in 0..2 { expect show(edit watch, Row().without_all(both)) == [] }
  others = List.filled_by(racks - 1, i => i + 1).filter(rack => not both.has(rack))
  expect others.size == 5 and watch.companions(0) == (first + others).sorted()
  expect show(edit watch, Row().without_all(both).warmed(0)) == [listing(0, 0)]
}

fn watch_that_listed_rack_3() -> Watch {
  var watch = watch_after(2)
  expect show(edit watch, Row().warmed(3, first: 100).without(3, 100, 119)) == [listing(3, 120)]
  watch
}

test "a listed rack that falls silent is carried over, until it's seen in step" {
  var watch = watch_that_listed_rack_3()
  for _ in 0..each(1, 3) {
    expect show(edit watch, Row().without(3, first: 9)) == [carried(3)]
  }

  expect watch.unchecked() == unchecked([3], :silent)
  expect show(edit watch, Row().without(3, first: 10)) == [] and watch.unchecked() == []
}

test "so is one whose companions fall silent, whoever else keeps in step with it" {
  var watch = watch_that_listed_rack_3()
  silent = watch.companions(3)
  for _ in 0..3 {
    expect show(edit watch, Row().without_all(silent)) == [carried(3)]
  }

  expect show(edit watch, Row()) == []
}

test "forgetting it ends that" {
  var watch = watch_that_listed_rack_3()
  watch.forget(3)
  expect show(edit watch, Row().without(3, first: 9)) == []
}

test "forgetting its companions only ends that once it isn't silent" {
  var watch = watch_that_listed_rack_3()
  for rack in watch.companions(3) { watch.forget(rack) }
  expect show(edit watch, Row().without(3)) == [carried(3)]
  expect show(edit watch, Row().warmed(3)) == []
}

test "a checked rack is carried over if its companions fail too, and theirs are silent" {
  sound = Row(64)
  var watch = watch_after(2, sound.sensors)
  expect show(edit watch, sound.warmed(0)) == [listing(0, 0)]

  companions = [2, 21, 30, 50, 56]
  silent = [8, 9, 14, 15, 17, 22, 23, 24, 32, 33, 37, 41, 42, 49, 52, 53, 58]
  expect watch.companions(0) == companions
  expect show(edit watch, sound.warmed(0).warmed_all(companions).without_all(silent))
    == [carried(0)]
  expect watch.unchecked().all(each => each.rack != 0)
  expect show(edit watch, sound) == []
}

test "a listing's figures come from the sensors that were compared, if there are any" {
  // Sensors 2 and 3 share a rack.
  var watch =
    Watch(List.filled_by(racks, sensor => if sensor == 2 { 3 } else { sensor }), margin: 100)
  for _ in 0..2 { _ = show(edit watch, Row()) }
  both = Breakaway { rack: 3, sensors: [2, 3], first_sample: 0, deviation: 800 }
  expect show(edit watch, Row().warmed(2).warmed(2).warmed(3)) == [both]
  expect show(edit watch, Row().without(2).warmed(3, first: 70))
    == [Breakaway { ..both, first_sample: 70, deviation: 400 }]
  expect show(edit watch, Row().without(2)) == [Breakaway { ..carried(3), sensors: [2] }]
}

test "whatever is missing, a sound row is never listed, and a hot rack never leaves the list" (
  seeds: [u32; 4],
) {
  set_time_limit(120s)
  var sound = watch_after(0), hot = watch_that_listed_rack_3()
  for seed in seeds {
    expect observe(edit sound, drawn.with_gaps(Row().sensors, seed)) == []
    listed = observe(edit hot, drawn.with_gaps(Row().warmed(3).sensors, seed))
    expect listed.any(found => found.rack == 3 and found.deviation == 400)
  }
}
