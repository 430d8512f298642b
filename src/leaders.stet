// Chooses a window's leaders, and fits the other sensors to them.
//
// The search is greedy. Sketches give an estimate of how many bytes each sensor would save as a
// leader, and the best one gets a trial, in which its likely followers are really encoded. It
// becomes a leader if they save more than its exact record costs. Estimates only fall as the search
// goes on, so an old one is an upper bound, and only the best few have to be worked out again.

import parallel

import ./fit
import ./lanes { width }
import ./measure
import ./narrow { Source }
import ./plan { Plan, Slot }
import ./points { Points, Sampler }
import ./queue { Queue }
import ./record { Link }
import ./seekers { Change, Seekers }
import ./series { Series }
import ./sketch { Shape }

// About what a follower with no corrections takes. A sensor that's this small has nothing to gain.
const plain_follower_size = 8

// Each attempt lowers a sensor's bar by at least this factor, which bounds its attempts.
const bar_decay: F32 = 0.85

// How many leaders are tried for a sensor that the search left alone.
const last_chances = 3

// How many candidates are estimated again before the best one is looked at.
const batch_size = 16

// What's worked out once for each sensor.
data Profile { alone_size: Size, exact_size_floor: Size }

type Search {
  sensors: [Series],
  sampler: Sampler,
  profiles: [Profile],
  shapes: [Shape],
  plan: Plan,
}

// Returns each sensor's record.
pub fn records(sensors: [Series]) -> List<List<u8>> {
  var found = choose(sensors).into_records()
  found.parallel_each((sensor, edit bytes) => {
    if bytes.is_empty() { bytes = alone_record(sensors[sensor]) }
  })

  found
}

fn alone_record(series: Series) -> List<u8> {
  record.alone(series.readings, series.tolerance).bytes()
}

fn choose(sensors: [Series]) -> Plan {
  sampler = Sampler(sensors.first()?.readings.size else 0)
  var profiles = List.filled(sensors.size, Profile { alone_size: 0, exact_size_floor: 0 })
  var shapes = List.filled(sensors.size, Shape.flat())
  parallel.each_index(sensors.size.ceil_div(width), k => {
    some_sensors = sensors.chunk_up_to(k, width)
    describe(
      some_sensors,
      sampler,
      edit profiles.chunk_up_to(k, width),
      edit shapes.chunk_up_to(k, width),
    )
  })

  var search = Search {
    sensors,
    sampler,
    profiles,
    shapes,
    plan: Plan(profiles.map(profile => profile.alone_size)),
  }

  search.add_leaders()
  search.plan.disband_losers()
  search.place_loners()
  take search.plan
}

// Does everything that needs a few sensors' readings while those are in the cache.
fn describe(sensors: [Series], sampler: Sampler, edit profiles: [Profile], edit shapes: [Shape]) {
  measures =
    measure.measure(sensors.map(each => each.readings[..]), sensors.map(each => each.tolerance))
  for i, series in sensors {
    alone_size = if measures[i] is some(found) {
      record.size(series.tolerance, none, found)
    } else {
      alone_record(series).size
    }

    profiles[i] = Profile { alone_size, exact_size_floor: record.exact_size_floor(series.readings) }
    shapes[i] = Shape.of(sampler.points(series.readings), series.tolerance)
  }
}

fn Search.add_leaders(edit self) {
  stakes = @plan.slots.map(slot => stake_in(slot))
  costs = List.filled_by(@sensors.size, sensor => @cost_to_lead(sensor))
  (found, candidates) = Seekers.survey(@shapes, stakes, costs)

  var seekers = found, queue = Queue(candidates), batch = List<Size>()
  while queue.peek() is not none {
    batch.clear()
    while batch.size < batch_size and queue.pop() is some(sensor) { batch.push(sensor) }
    for candidate in seekers.estimate(batch, sensor => @cost_to_lead(sensor)) {
      queue.push(candidate)
    }

    if queue.peek() is some(best) and batch.has(best) {
      _ = queue.pop()
      seekers.apply(@try_leader(best, seekers))
    }
  }
}

// What an estimate starts by taking off. A sensor matches itself perfectly, but it can't be its own
// follower, so that includes its own stake.
fn Search.cost_to_lead(self, sensor: Size) -> F32 {
  growth = @profiles[sensor].exact_size_floor - @size_of(sensor)
  F32(max(growth, 0) + stake_in(@plan.slots[sensor]))
}

fn Search.size_of(self, sensor: Size) -> Size { @plan.slots[sensor].size() }

// A seeker, encoded as the follower of the leader that's on trial.
data Attempt { sensor: Size, mismatch: F32, bytes: List<u8>? }

// Returns what the trial changed for the seekers.
fn Search.try_leader(edit self, leader: Size, seekers: Seekers) -> List<Change> {
  on_trial = @leader(leader)
  attempts = parallel.map(seekers.likely_followers(leader), ((sensor, mismatch)) => {
    Attempt { sensor, mismatch, bytes: @as_follower(sensor, on_trial) }
  })

  savings = attempts.sum(attempt => {
    bytes = attempt.bytes else return 0
    max(@size_of(attempt.sensor) - bytes.size, 0)
  })

  var changes = List<Change>()
  exact = record.alone(@sensors[leader].readings, 0).bytes()
  is_chosen = savings > max(exact.size - @size_of(leader), 0)
  if is_chosen {
    @plan.promote(leader, exact)
    changes.push(Change { sensor: leader, bar: 0.0, stake: 0 })
  }

  for attempt in take attempts {
    (sensor, mismatch) = (attempt.sensor, attempt.mismatch)
    has_moved =
      is_chosen and take attempt.bytes is some(bytes) and @plan.offer(sensor, leader, bytes)

    // After a failure, the bar only goes partway, as the fault may have been this leader's.
    bar = bar_decay * if has_moved { mismatch } else { (seekers.bar(sensor) * mismatch).sqrt() }
    changes.push(Change { sensor, bar, stake: stake_in(@plan.slots[sensor]) })
  }

  changes
}

// A sensor can be left alone because its leader didn't pay, or because it broke away so badly that
// it matched nobody. Either may still be smaller as a follower.
fn Search.place_loners(edit self) {
  var leaders = List<Size>(), loners = List<Size>()
  for sensor, slot in @plan.slots {
    if slot.is_leader() { leaders.push(sensor) }
    if slot.form is :alone and stake_in(slot) > 0 { loners.push(sensor) }
  }

  shapes = leaders.map(leader => @shapes[leader])
  offers = parallel.map(loners, sensor => {
    closest(@shapes[sensor], shapes)
      .filter_map(i => { (leaders[i], try @as_follower(sensor, @leader(leaders[i]))) })
  })

  for i, sensor in loners {
    for (leader, bytes) in offers[i] { _ = @plan.offer(sensor, leader, bytes) }
  }
}

// Returns the positions of the few others that match a shape best.
fn closest(shape: Shape, others: [Shape]) -> List<Size> {
  mismatches = others.map(other => shape.mismatch(other))
  var positions = List<Size>.filled_by(others.size, i => i)
  positions.sort_by(i => mismatches[i])
  positions.truncate(last_chances)
  positions
}

// A sensor that others are being fitted to.
data Leader { sensor: Size, source: Source, points: Points }

fn Search.leader(self, sensor: Size) -> Leader {
  readings = @sensors[sensor].readings
  Leader { sensor, source: Source(readings), points: @sampler.points(readings) }
}

fn Search.as_follower(self, sensor: Size, leader: Leader) -> List<u8>? {
  Series { tolerance, readings } = @sensors[sensor]
  line = try fit.fit(leader.points, @sampler.points(readings), tolerance)
  record.following(readings, tolerance, Link { leader: leader.sensor, line }, leader.source).bytes()
}

fn stake_in(slot: Slot) -> Size {
  if slot.is_leader() { 0 } else { max(slot.size() - plain_follower_size, 0) }
}
