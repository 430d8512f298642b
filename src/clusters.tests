import random

import /demo/hall { Hall, Layout }
import /src/series { Series }
import /tests/samples

import ./points { Points }

// Checks that no pair that matches is ruled out, and returns the share of all pairs that are left.
fn checked_share(window: [Series], sensors: [Size]) -> F64 {
  shapes = window.map(each => Shape.of(Points.of(each.readings), each.tolerance))
  clusters = Clusters.of(shapes, sensors)

  var grouped = List<Size>(), pairs = 0
  for group in clusters.groups() {
    (members, near) = (clusters.members(group), clusters.near(group))
    expect near == sensors.filter(sensor => near.has(sensor))
    for other in sensors.filter(sensor => not near.has(sensor)) {
      expect members.all(member => shapes[member].mismatch(shapes[other]) > first_bar)
    }

    grouped.extend(members)
    pairs += members.size * near.size
  }

  expect grouped.sorted() == sensors.filter(sensor => not shapes[sensor].is_flat())
  F64(pairs) / F64(sensors.size * sensors.size)
}

fn positions(count: Size) -> List<Size> { List.filled_by(count, i => i) }

test "no pair that matches is ruled out" (seed: u32) {
  set_time_limit(120s)
  window = samples.any_window(seed, 150, 64)
  _ = checked_share(window, positions(window.size).filter(sensor => sensor % 7 != 3))
}

test "most of a hall's pairs are ruled out, in whatever order its sensors come" {
  set_time_limit(120s)
  var room = Hall(Layout { zones: 40, racks: 120, wander: 10.0 }), rng = random.new(1)
  var window = room.next_window(1440)
  if each(false, true) { rng.shuffle(edit window) }
  expect checked_share(window, positions(window.size)) < 0.1
}

test "when pivots don't pay, the rest are strays that could match anyone" {
  set_time_limit(120s)
  var rng = random.new(1)
  window = List.filled_by(200, _ => {
    Series { tolerance: 0, readings: List.filled_by(24, _ => i32(rng.below(999))) }
  })

  expect checked_share(window, positions(window.size)) > 0.9
}
