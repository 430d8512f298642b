// The watch has to say exactly what the plain one does.

import racksensors { Series, Watch }
import random

import /demo/hall { Hall, Layout }

import ./plain/watch { PlainWatch }
import ./samples

// Returns how many times a rack was listed.
fn compare(days: [List<Series>], racks: [Int], margin: u32, min_readings: Int) -> Int {
  var fast = Watch(racks, margin, min_readings), plain = PlainWatch(racks, margin, min_readings)
  var listings = 0
  for sensors in days {
    window = racksensors.decode(racksensors.encode(sensors))
    breakaways = plain.observe(window)
    expect fast.observe(window) == breakaways
    for rack in Set.of(racks) { expect fast.companions(rack) == plain.companions(rack) }
    listings += breakaways.size
  }

  listings
}

test "any history gets the plain watch's answers" (seed: u32) {
  set_time_limit(120s)
  var rng = random.new(seed)
  history = samples.any_window(seed, 40, 400)
  first = history.first() else return
  length = first.readings.size / 5
  days = List.filled_by(5, day => {
    history.map(each => Series { ..each, readings: each.readings.chunk(day, length) })
  })

  margin = u32.wrap(Int(first.tolerance) * (1 + rng.below(8)) + rng.below(200))
  _ = compare(days, history.map(_ => rng.below(20) - 5), margin, 1 + rng.below(12))
}

test "a hall whose racks wander and fail gets the plain watch's answers" {
  set_time_limit(120s)
  var room = Hall(Layout { zones: each(1, 2), racks: 70, wander: 10.0 })
  for rack in 0..70 by 9 { room.break_fan(rack, 550 + 9 * rack) }

  days = List.filled_by(4, _ => room.next_window(300))
  expect compare(days, room.rack_of_each_sensor(), each(u32(60), 100), 10) > 0
}
