// A few bad readings while the watch learns mustn't get a rack listed later.

import racksensors { Series }
import random { Rng }

import ./helpers { observe }
import ./row { Row, first_racks, listing, new_watch, racks, show, wave }

// Every rack reads 300 more from halfway through.
fn risen(take row: Row) -> Row { row.warmed_all(first_racks(racks), first: 120, heat: 300) }

test "a stray reading or an open door in calm air gets no rack listed when the zone warms" {
  calm = Row(gain: 2)
  first = if each(true, false) { calm.with_reading(3, 8, 8500) } else { calm.warmed(3, 0, 4) }
  var watch = new_watch()
  for row in [first, calm, calm, risen(calm)] { expect show(edit watch, row) == [] }
}

test "wherever a stray reading falls, the rack is soon checked, and only listed if it's hot" {
  sound = Row(gain: 5)
  var watch = new_watch()
  for row in [sound.with_reading(3, each(0..240), 8500), sound, sound, risen(sound)] {
    expect show(edit watch, row) == []
  }

  expect watch.unchecked() == []
  expect show(edit watch, sound.warmed(3)) == [listing(3, 0)]
}

// A fault gives a fixed value, or adds to the reading.
type Fault = reads(Value) | adds(Amount)
type Value = Int where -12_700 <= it <= 8500
type Amount = Int where -400 <= it <= 400

// Bad readings come one after another, or anywhere, or where they can tilt a line the most.
type Places = in_a_row | anywhere | warmest | coolest

// Rack 0 has up to nine bad readings in one of the windows that teach the watch. Others may too.
data Blip {
  fault: Fault,
  count: Int where 1 <= it <= 9,
  places: Places,
  window: Int where 0 <= it <= 1,
  others: Others,
  is_named: Bool,
  is_noisy: Bool,
  seed: u32,
}

type Others = sound | at_the_same_samples | at_their_own

fn Blip.samples(self, air: [Int], edit rng: Rng) -> List<Int> {
  var all = List.filled_by(air.size, at => at)
  match @places {
    :in_a_row => all.remove_range(0, rng.below(air.size - @count))
    :anywhere => rng.shuffle(edit all)
    :warmest => all.sort_by(at => -air[at])
    :coolest => all.sort_by(at => air[at])
  }

  copy all[..@count]
}

fn Blip.spoil(self, edit sensors: [Series], air: [Int], edit rng: Rng) {
  var places = @samples(air, edit rng)
  for edit series in sensors {
    for at in places {
      series.readings[at] = match @fault {
        :reads(value) => i32(value)
        :adds(amount) => series.readings[at] + i32(amount)
      }
    }

    match @others {
      :sound => return
      :at_the_same_samples => {}
      :at_their_own => places = @samples(air, edit rng)
    }
  }
}

// Eight racks that each see the air with a gain of their own.
fn Blip.racks(self, air: [Int], edit rng: Rng) -> List<Series> {
  var sensors = List<Series>()
  for rack, gain in [10, 7, 8, 9, 10, 11, 12, 13] {
    var readings = List<i32>()
    for level in air {
      readings.push(i32(2000 + gain * level / 10 + if @is_noisy { rng.below(9) } else { 0 }))
    }

    leader: Size? = if @is_named and rack > 0 { 0 } else { none }
    sensors.push(Series { tolerance: if @is_noisy { 8 } else { 0 }, readings, leader })
  }

  sensors
}

test "up to nine bad readings get no rack listed later, and delay it by at most a window" (
  blip: Blip,
) {
  set_time_limit(120s)
  var rng = random.new(blip.seed), watch = new_watch(8)
  (samples, gain) = ([60, 100, 240, 600][rng.below(4)], 7 + rng.below(6))
  for window in 0..6 {
    air = List.filled_by(samples, at => gain * wave(at) + if window is 3 | 4 { 300 } else { 0 })
    var sensors = blip.racks(air, edit rng)
    if window == blip.window { blip.spoil(edit sensors, air, edit rng) }
    if window == 5 {
      for edit reading in sensors[0].readings { reading += 400 }
    }

    listed = observe(edit watch, sensors).map(found => found.rack)
    if window < 5 { expect listed == [] } else { expect listed == [0] }

    // Two racks with bad readings of their own may have over nine between them.
    if window >= 3 + Int(blip.others is :at_their_own) { expect watch.unchecked() == [] }
  }
}
