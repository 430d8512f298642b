// Chooses a window's leaders, and fits the other sensors to them.
//
// The search is greedy. Sketches give an estimate of how many bytes each sensor would save as a
// leader, and the best one gets a trial, in which its likely followers are really encoded. It
// becomes a leader if they save more than its exact record costs. Estimates only fall as the search
// goes on, so an old one is an upper bound, and only the best few have to be worked out again.

import parallel

import ./line
import ./plan { Plan, Slot }
import ./record { Link }
import ./series { Series }
import ./sketch { Batch, Shape, batch_size }

// About what a follower with no corrections takes. A sensor that's this small has nothing to gain.
const plain_follower_size = 8

// Sensors that match worse than this aren't worth encoding together.
const first_bar: F32 = 0.8

// Each attempt lowers a sensor's bar by at least this factor, which bounds its attempts.
const bar_decay: F32 = 0.85

// How many leaders are tried for a sensor that the search left alone.
const last_chances = 3

// How many sensors one core compares with a batch.
const chunk_size = 128

// What's worked out once for each sensor.
data Profile { points: List<i32>, shape: Shape, alone: List<u8>, exact_size_floor: Size }

// A sensor that might still shrink. A leader is only tried for it if their mismatch is under the
// bar, and the stake is the most that it could save.
data Seeker { sensor: Size, bar: F32, stake: F32 }

data Candidate { sensor: Size, profit: F32 }

type Search { sensors: [Series], profiles: [Profile], plan: Plan, seekers: List<Seeker> }

pub fn choose(sensors: [Series]) -> Plan {
  profiles = parallel.map(sensors, Profile.of)
  var search = Search {
    sensors,
    profiles,
    plan: Plan(profiles.map(profile => profile.alone)),
    seekers: List.filled_by(sensors.size, sensor => Seeker { sensor, bar: first_bar, stake: 0.0 }),
  }

  search.update_seekers()
  search.add_leaders()
  search.plan.disband_losers()
  search.place_loners()
  take search.plan
}

fn Profile.of(series: Series) -> Profile {
  points = sketch.points(series.readings)
  Profile {
    shape: Shape.of(points, series.tolerance),
    points,
    alone: record.alone(series.readings, series.tolerance).bytes(),
    exact_size_floor: record.exact_size_floor(series.readings),
  }
}

fn Search.add_leaders(edit self) {
  var queue = Heap<Candidate>()
  for seeker in @seekers {
    queue.push(Candidate { sensor: seeker.sensor, profit: F32.infinity() }, is_better)
  }

  while queue.peek() is not none {
    var batch = List<Size>()
    while batch.size < batch_size and queue.pop(is_better) is some(candidate) {
      batch.push(candidate.sensor)
    }

    for candidate in @estimate(batch) {
      if candidate.profit > 0.0 { queue.push(candidate, is_better) }
    }

    if queue.peek() is some(best) and batch.has(best.sensor) {
      sensor = best.sensor
      _ = queue.pop(is_better)
      @try_leader(sensor)
    }
  }
}

fn is_better(a: Candidate, b: Candidate) -> Bool { (a.profit, b.sensor) > (b.profit, a.sensor) }

// Estimates the bytes that each of a batch of sensors would save by becoming a leader.
fn Search.estimate(self, batch: [Size]) -> List<Candidate> {
  shapes = Batch.of(batch.map(sensor => @profiles[sensor].shape))
  parts = parallel.map(
    @seekers.chunks(chunk_size).list(),
    seekers => likely_savings(seekers, @profiles, shapes),
  )
  List.filled_by(batch.size, i => {
    cost = @profiles[batch[i]].exact_size_floor - @size_of(batch[i])

    // A sensor matches itself perfectly, but it can't be its own follower.
    var profit = -F32(max(cost, 0) + stake_in(@plan.slots[batch[i]]))
    for part in parts { profit += part[i] }
    Candidate { sensor: batch[i], profit }
  })
}

// Supposes that a sensor's corrections shrink in step with its mismatch.
simd fn likely_savings(
  seekers: [Seeker],
  profiles: [Profile],
  leaders: Batch,
) -> [F32; batch_size] {
  var savings = [F32(0.0); batch_size]
  for seeker in seekers {
    mismatches = leaders.mismatches(profiles[seeker.sensor].shape)
    rate = seeker.stake / seeker.bar
    for i in 0..batch_size { savings[i] += rate * max(seeker.bar - mismatches[i], 0.0) }
  }

  savings
}

fn Search.size_of(self, sensor: Size) -> Size { @plan.slots[sensor].bytes().size }

// A seeker, by its position among them, encoded as the follower of the leader that's on trial.
data Attempt { position: Size, mismatch: F32, bytes: List<u8>? }

fn Search.try_leader(edit self, leader: Size) {
  var likely = List<(Size, F32)>()
  for position, seeker in @seekers {
    mismatch = @profiles[leader].shape.mismatch(@profiles[seeker.sensor].shape)
    if seeker.sensor != leader and mismatch < seeker.bar { likely.push((position, mismatch)) }
  }

  attempts = parallel.map(likely, ((position, mismatch)) => {
    Attempt { position, mismatch, bytes: @as_follower(@seekers[position].sensor, leader) }
  })

  savings = attempts.sum(attempt => {
    bytes = attempt.bytes else return 0
    max(@size_of(@seekers[attempt.position].sensor) - bytes.size, 0)
  })

  exact = record.alone(@sensors[leader].readings, 0).bytes()
  is_chosen = savings > max(exact.size - @size_of(leader), 0)
  if is_chosen { @plan.promote(leader, exact) }
  for attempt in take attempts {
    edit seeker = @seekers[attempt.position]
    has_moved =
      is_chosen and attempt.bytes is some(bytes) and @plan.offer(seeker.sensor, leader, bytes)

    // After a failure, the bar only goes partway, as the fault may have been this leader's.
    seeker.bar = bar_decay
      * if has_moved { attempt.mismatch } else { (seeker.bar * attempt.mismatch).sqrt() }
  }

  @update_seekers()
}

// A sensor can be left alone because its leader didn't pay, or because it broke away so badly that
// it matched nobody. Either may still be smaller as a follower.
fn Search.place_loners(edit self) {
  var leaders = List<Size>(), loners = List<Size>()
  for sensor, slot in @plan.slots {
    if slot.is_leader() { leaders.push(sensor) }
    if slot.form is :alone and stake_in(slot) > 0 { loners.push(sensor) }
  }

  shapes = leaders.map(leader => @profiles[leader].shape)
  offers = parallel.map(loners, sensor => {
    closest(@profiles[sensor].shape, shapes)
      .filter_map(i => { (leaders[i], try @as_follower(sensor, leaders[i])) })
  })

  for i, sensor in loners {
    for (leader, bytes) in offers[i] { _ = @plan.offer(sensor, leader, bytes) }
  }
}

// Returns the positions of the few others that match a shape best.
fn closest(shape: Shape, others: [Shape]) -> List<Size> {
  mismatches = others.map(other => shape.mismatch(other))
  var positions = List<Size>.filled_by(others.size, i => i)
  positions.sort_by(i => mismatches[i])
  positions.truncate(last_chances)
  positions
}

fn Search.as_follower(self, sensor: Size, leader: Size) -> List<u8>? {
  series = @sensors[sensor]
  fitted = try line.fit(@profiles[leader].points, @profiles[sensor].points, series.tolerance)
  link = Link { leader, line: fitted }
  record.following(series.readings, series.tolerance, link, @sensors[leader].readings).bytes()
}

fn Search.update_seekers(edit self) {
  for edit seeker in @seekers { seeker.stake = F32(stake_in(@plan.slots[seeker.sensor])) }
  @seekers.retain(seeker => seeker.stake > 0.0)
}

fn stake_in(slot: Slot) -> Size {
  if slot.is_leader() { 0 } else { max(slot.bytes().size - plain_follower_size, 0) }
}
