// The watch has to say exactly what the plain one does.

import racksensors { Series, TooShortToLearn, Watch }
import random

import /demo/hall { Hall, Layout }

import ./plain/watch { PlainWatch }
import ./samples

// Returns how many times a rack was listed.
fn compare(days: [List<Series>], racks: [Int], margin: u32, min_readings: Int) -> Int {
  var fast = Watch(racks, margin, min_readings), plain = PlainWatch(racks, margin, min_readings)
  var listings = 0
  for sensors in days {
    window = racksensors.decode(racksensors.encode(sensors))
    if plain.observe(window) is some(breakaways) {
      expect fast.observe(window) == breakaways
      listings += breakaways.size
    } else {
      expect fast.observe(window) fails TooShortToLearn { samples: window.samples }
    }

    expect fast.unchecked() == plain.unchecked
    for rack in Set.of(racks) { expect fast.companions(rack) == plain.companions(rack) }
  }

  listings
}

test "any history gets the plain watch's answers" (seed: u32) {
  set_time_limit(120s)
  var rng = random.new(seed)

  // Five windows are long enough to learn from, and four short ones come anywhere among them.
  var lengths = List.filled_by(9, i => if i < 5 { 60 + rng.below(21) } else { rng.below(60) })
  rng.shuffle(edit lengths)
  history = samples.any_window(seed, 40, lengths.sum(), min_samples: lengths.sum())
  first = history.first() else return
  days = List.filled_by(lengths.size, day => {
    start = lengths[..day].sum()
    history.map(each => Series { ..each, readings: each.readings[start..start + lengths[day]] })
  })

  margin = u32.wrap(Int(first.tolerance) * (1 + rng.below(8)) + rng.below(200))
  _ = compare(days, history.map(_ => rng.below(20) - 5), margin, 1 + rng.below(12))
}

test "a hall whose racks wander and fail gets the plain watch's answers" {
  set_time_limit(120s)
  var room = Hall(Layout { zones: each(1, 2), racks: 70, wander: 10.0 })
  for rack in 0..70 by 9 { room.break_fan(rack, 550 + 9 * rack) }

  days = List.filled_by(4, _ => room.next_window(300))
  expect compare(days, room.rack_of_each_sensor(), each(u32(60), 100), 10) > 0
}

test "so does a hall with gaps, whose racks fail and are mended" (seed: u32) {
  set_time_limit(120s)
  var rng = random.new(seed), days = List<List<Series>>()
  racks = 3 + rng.below(14)
  var room = Hall(Layout { zones: 1, racks, tolerance: 10, seed })
  for day in 0..9 {
    if day >= 2 and rng.below(2) == 0 { room.break_fan(rng.below(racks), 0) }
    room.mend_fan(rng.below(racks))

    // Most racks have just one sensor here, so that a few gaps can leave one with nobody to ask.
    all = room.next_window(if rng.below(5) == 0 { rng.below(60) } else { 60 + rng.below(60) })
    sensors = List.filled_by(racks, rack => all[4 * rack]) + all[1..3]
    days.push(
      if rng.below(4) == 0 { sensors } else { samples.with_gaps(sensors, rng.below(1 << 32)) }
    )
  }

  min_readings = if rng.below(4) == 0 { 1 + rng.below(90) } else { 10 }
  _ = compare(days, List.filled_by(racks, rack => rack) + [0, 0], 100, min_readings)
}

test "so does a hall whose racks fall silent in turn, until stand-ins have to give way" (
  seed: u32,
) {
  set_time_limit(120s)
  var rng = random.new(seed), days = List<List<Series>>()
  var room = Hall(Layout { zones: 1, racks: 30, tolerance: 10, seed })
  var order = List.filled_by(30, rack => rack)
  rng.shuffle(edit order)
  for day in 0..10 {
    if rng.below(4) == 0 { room.break_fan(rng.below(30), 0) }
    all = room.next_window(60)
    var sensors = List.filled_by(30, rack => all[4 * rack])
    for rack in order[..3 * day] {
      if rng.below(10) > 0 { sensors[rack].missing = List<Size>.filled_by(60, at => at) }
    }

    days.push(sensors)
  }

  _ = compare(days, List.filled_by(30, rack => rack), 100, 10)
}
