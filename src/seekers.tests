import random

import /tests/samples

import ./points { Points }

// The seekers as a plain list.
type Model { shapes: [Shape], seekers: List<Change> }

fn Model.estimate(self, sensor: Size, cost: F32) -> Candidate? {
  var profit = -cost
  for chunk in @seekers.chunks(128) {
    var part = F32(0.0)
    for seeker in chunk {
      mismatch = @shapes[seeker.sensor].mismatch(@shapes[sensor])
      part += F32(seeker.stake) / seeker.bar * max(seeker.bar - mismatch, 0.0)
    }

    profit += part
  }

  if profit > 0.0 { Candidate { sensor, profit } } else { none }
}

fn Model.likely_followers(self, leader: Size) -> List<(Size, F32)> {
  @seekers.filter_map(seeker => {
    mismatch = @shapes[leader].mismatch(@shapes[seeker.sensor])
    if seeker.sensor != leader and mismatch < seeker.bar { (seeker.sensor, mismatch) } else { none }
  })
}

test "estimates are the plain sums to the last bit, whichever neighborhoods are kept" (seed: u32) {
  set_time_limit(120s)
  var rng = random.new(seed)
  shapes = samples.any_window(seed, 300, 64)
    .map(each => Shape.of(Points.of(each.readings), each.tolerance))
  stakes =
    List<Size>.filled_by(shapes.size, _ => if rng.below(9) == 0 { 0 } else { rng.below(300) })
  var costs = List.filled_by(shapes.size, _ => F32(rng.below(3000)))
  all = List.filled_by(shapes.size, sensor => Change {
    sensor,
    bar: 0.8,
    stake: stakes[sensor],
    cost: costs[sensor],
  })

  var model = Model { shapes, seekers: all.filter(each => each.stake > 0) }

  (found, candidates) = Seekers.survey(shapes, stakes, costs, max_neighbors: rng.below(400))
  expect candidates.sorted_by(each => each.sensor)
    == model.seekers.filter_map(each => model.estimate(each.sensor, costs[each.sensor]))

  var seekers = found, sensors = candidates.map(each => each.sensor)
  for _ in 0..4 {
    var changes = List<Change>()
    for edit seeker in model.seekers {
      if rng.below(3) == 0 { continue }
      seeker.bar *= F32(1 + rng.below(99)) / 100.0
      seeker.stake = if rng.below(5) == 0 { 0 } else { 1 + rng.below(seeker.stake) }
      seeker.cost /= 9.0
      costs[seeker.sensor] = seeker.cost
      changes.push(seeker)
    }

    model.seekers.retain(seeker => seeker.stake > 0)
    seekers.apply(changes)
    rng.shuffle(edit sensors)

    batch = sensors.first_items(16).sorted()
    expect seekers.estimate(batch).sorted_by(each => each.sensor)
      == batch.filter_map(sensor => model.estimate(sensor, costs[sensor]))
    for sensor in batch {
      expect seekers.likely_followers(sensor) == model.likely_followers(sensor)
    }
  }
}
