// Chooses a window's leaders, and fits the other sensors to them.
//
// The search is greedy. Sketches give an estimate of how many bytes each sensor would save as a
// leader, and the best one gets a trial, in which its likely followers are really encoded. It
// becomes a leader if they save more than its exact record costs. Estimates only fall as the search
// goes on, so an old one is an upper bound, and only the best few have to be worked out again.
//
// Leaders that the caller named are put in place first, and the search starts from there. It only
// places the sensors that name nobody. One that names a leader is tried with just that one, before
// the search and again after it.

part proofs/leaders

import parallel

import ./encoding
import ./format { Contents }
import ./measure
import ./names { Name }
import ./plan { Plan, Slot }
import ./points { Sampler }
import ./queue { Queue }
import ./record
import ./seekers { Change, Seekers }
import ./series { Series }
import ./sketch { Shape }
import ./trial { Attempt, Offer, Trial }

// About what a follower with no corrections takes. A sensor that's this small has nothing to gain.
const plain_follower_size = 8

// Each attempt lowers a sensor's bar by at least this factor, which bounds its attempts.
const bar_decay: F32 = 0.85

// How many leaders are tried for a sensor that the search left alone.
const last_chances = 3

// How many candidates are estimated again before the best one is looked at.
const batch_size = 16

// What's worked out once for each sensor.
data Profile { alone_size: Size, exact_size_floor: Size }

type Search {
  sensors: [Series],
  sampler: Sampler,
  profiles: [Profile],
  shapes: [Shape],
  plan: Plan,
}
  claim suit(@plan.slots, @sensors)

// Each slot has its sensor's true size alone, and any bytes in it are that sensor's, in its form.
spec fn suit(slots: [Slot], sensors: [Series]) -> Bool {
  slots.size == sensors.size and every sensor, slot in slots {
    encoding.is_alone_size(slot.alone_size, sensors[sensor]) and match slot.form {
      :alone => true
      :leader(bytes) | :follower(_, bytes) =>
        encoding.stand_for(bytes, sensors, part_for(slot, sensors, sensor))
    }
  }
}

spec fn part_for(slot: Slot, sensors: [Series], sensor: Int) -> encoding.Part {
  if slot.is_leader() {
    encoding.as_leader(sensor)
  } else {
    encoding.as_other(sensors, sensor, slot.leader())
  }
}

// Returns each sensor's record.
pub fn records(sensors: [Series]) -> List<List<u8>> {
  claim every samples: Size {
    if encoding.have_samples(sensors, samples) {
      any all: Contents {
        all.samples == samples
          and format.are_bytes_of(result, all)
          and encoding.describes(all, sensors)
      }
    }
  }

  chosen = choose(sensors)
  spec slots = chosen.slots
  var found = chosen.into_records()
  found.parallel_each((sensor, edit bytes) => {
    if bytes.is_empty() { bytes = encoding.alone(sensors, sensor) }
  })

  // A sensor that's alone now has a record of just the size that was measured.
  prove are_filled(found, slots, sensors) and are_sized(found, slots, sensors)
  prove every samples: Size {
    if encoding.have_samples(sensors, samples) {
      any all: Contents {
        all.samples == samples
          and format.are_bytes_of(found, all)
          and encoding.describes(all, sensors)
      }
    }
  } by {
    plan_has_contents(found, slots, sensors, samples)
  }

  found
}

fn choose(sensors: [Series]) -> Plan {
  claim suit(result.slots, sensors) and plan.are_worthwhile(result.slots)

  sampler = Sampler(sensors.first()?.readings.size else 0)
  (profiles, shapes) = describe_all(sensors, sampler)
  var search = Search {
    sensors,
    sampler,
    profiles,
    shapes,
    plan: Plan(profiles.map(profile => profile.alone_size)),
  }

  named = Set.of(sensors.filter_map(each => each.leader)).keys().sorted()
  search.start_from(named)
  search.add_paying_groups()

  // If a named group was broken up, the sensors in it haven't had their turn in the search.
  if named.any(leader => search.plan.slots[leader].form is :alone) { search.add_paying_groups() }

  search.give_last_chances()
  take search.plan
}

fn describe_all(sensors: [Series], sampler: Sampler) -> (List<Profile>, List<Shape>) {
  claim result.0.size == sensors.size
  claim every i, series in sensors { encoding.is_alone_size(result.0[i].alone_size, series) }

  var profiles = List.filled(sensors.size, Profile { alone_size: 0, exact_size_floor: 0 })
  var shapes = parallel.filled_by(sensors.size, _ => Shape.flat())

  // Series that are too long to measure side by side are shared among the cores.
  per_job = if sampler.samples > measure.max_samples { 1 } else { measure.batch_size }
  parallel.each_index(sensors.size.ceil_div(per_job), k => {
    invariant every i in 0..min(k * per_job, sensors.size) {
      encoding.is_alone_size(profiles[i].alone_size, sensors[i])
    }

    some_sensors = sensors.chunk_up_to(k, per_job)
    describe(
      some_sensors,
      sampler,
      edit profiles.chunk_up_to(k, per_job),
      edit shapes.chunk_up_to(k, per_job),
    )
  })

  (profiles, shapes)
}

// Does everything that needs a few sensors' readings while those are in the cache.
fn describe(sensors: [Series], sampler: Sampler, edit profiles: [Profile], edit shapes: [Shape]) {
  claim every i, series in sensors { encoding.is_alone_size(profiles[i].alone_size, series) }

  sizes = encoding.alone_sizes(sensors)
  for i, series in sensors {
    profiles[i] = Profile {
      alone_size: sizes[i],
      exact_size_floor: record.exact_size_floor(series.readings),
    }

    shapes[i] =
      Shape.of(sampler.points(series.readings), series.tolerance, not series.missing.is_empty())
  }
}

// Forms the named leaders' groups. Sensors that name nobody may join those, before any other leader
// is chosen.
fn Search.start_from(edit self, named: [Size]) {
  if named.is_empty() { return }

  @follow_names(named)
  @offer_leaders_to(@loners_where(sensor => @stake_of(sensor) > 0))
}

// Makes leaders of the sensors that were named, and followers of those that named them.
fn Search.follow_names(edit self, named: [Size]) {
  offers = parallel
    .filled_by(@sensors.size, sensor => {
      if @sensors[sensor].leader is some(leader) { @offers_to(sensor, [leader]) } else { [] }
    })
    .flatten()

  // A sensor that wouldn't shrink has no offer, so its name stands in nobody's way.
  follows = names.settle(
    offers.map(((leader, offer)) => Name { sensor: offer.sensor, leader }),
    @sensors.size,
  )
  leaders = named.filter(leader => not follows[leader])
  exact = parallel.map(leaders, leader => encoding.leading(@sensors, leader))
  for i, bytes in take exact { @promote(leaders[i], bytes) }
  for (leader, offer) in take offers {
    if follows[offer.sensor] { @accept(leader, offer) }
  }
}

// Searches for more leaders, and then breaks up the groups that don't pay. One that follows a name
// is spared if the others can pay for it.
fn Search.add_paying_groups(edit self) {
  claim plan.are_worthwhile(@plan.slots)

  @add_leaders()
  pinned = List<Size>.filled_by(@sensors.size, i => i).filter(i => @names_a_leader(i))
  @plan.disband_losers(pinned)
}

fn Search.add_leaders(edit self) {
  stakes = List<Size>.filled_by(@sensors.size, sensor => @stake_of(sensor))
  costs = List.filled_by(@sensors.size, sensor => @cost_to_lead(sensor))
  (found, candidates) = Seekers.survey(@shapes, stakes, costs)

  var seekers = found, queue = Queue(candidates), batch = List<Size>()
  while queue.peek() is not none {
    batch.clear()
    while batch.size < batch_size and queue.pop() is some(sensor) { batch.push(sensor) }
    for candidate in seekers.estimate(batch) { queue.push(candidate) }

    if queue.peek() is some(best) and batch.has(best) {
      _ = queue.pop()
      seekers.apply(@try_leader(best, seekers))
    }
  }
}

// What an estimate starts by taking off. A sensor matches itself perfectly, but it can't be its own
// follower, so that includes its own stake.
fn Search.cost_to_lead(self, sensor: Size) -> F32 {
  growth = @profiles[sensor].exact_size_floor - @size_of(sensor)
  F32(max(growth, 0) + @stake_of(sensor))
}

// What the search could save on a sensor. It can't move a leader, or one that names its own.
fn Search.stake_of(self, sensor: Size) -> Size {
  if @plan.slots[sensor].is_leader() or @names_a_leader(sensor) { return 0 }
  max(@size_of(sensor) - plain_follower_size, 0)
}

fn Search.names_a_leader(self, sensor: Size) -> Bool { @sensors[sensor].leader is not none }

fn Search.size_of(self, sensor: Size) -> Size { @plan.slots[sensor].size() }

// Returns what the trial changed for the seekers.
fn Search.try_leader(edit self, leader: Size, seekers: Seekers) -> List<Change> {
  attempts = seekers.likely_followers(leader)
    .map(((sensor, mismatch)) => { Attempt { sensor, mismatch, size: @size_of(sensor) } })

  (exact, offers) = Trial(@sensors, @sampler, leader).run(attempts)
  savings = offers.sum(offer => @size_of(offer.sensor) - offer.bytes.size)

  var changes = List<Change>()
  if savings > max(exact.size - @size_of(leader), 0) {
    @promote(leader, exact)
    changes.push(@change(leader, 0.0))
    for offer in take offers { @accept(leader, offer) }
  }

  for attempt in attempts {
    Attempt { sensor, mismatch, size } = attempt

    // After a failure, the bar only goes partway, as the fault may have been this leader's.
    has_moved = @size_of(sensor) < size
    bar = bar_decay * if has_moved { mismatch } else { (seekers.bar(sensor) * mismatch).sqrt() }
    changes.push(@change(sensor, bar))
  }

  changes
}

fn Search.promote(edit self, leader: Size, take exact: List<u8>) {
  proved require encoding.stand_for(exact, @sensors, encoding.as_leader(leader))

  @plan.promote(leader, exact)
}

fn Search.accept(edit self, leader: Size, take offer: Offer) {
  proved require offer.follows(@sensors, leader)

  _ = @plan.offer(offer.sensor, leader, take offer.bytes)
}

fn Search.change(self, sensor: Size, bar: F32) -> Change {
  Change { sensor, bar, stake: @stake_of(sensor), cost: @cost_to_lead(sensor) }
}

// Offers the final leaders to the sensors that are still alone, since those may yet be smaller as
// followers.
fn Search.give_last_chances(edit self) {
  claim if plan.are_worthwhile(old @plan.slots) { plan.are_worthwhile(@plan.slots) }

  // The search can leave one alone because its leader didn't pay, or because it broke away so badly
  // that it matched nobody.
  @offer_leaders_to(@loners_where(sensor => @stake_of(sensor) > 0))

  // One that names a leader may have led a group that's now broken up, or the search may have made
  // a leader of the one that it names.
  @offer_leaders_to(@loners_where(sensor => @names_a_leader(sensor)))
}

// Returns the sensors that are alone, and pass a test.
inline fn Search.loners_where(self, is_wanted: fn(Size) -> Bool) -> List<Size> {
  List<Size>
    .filled_by(@sensors.size, i => i)
    .filter(i => @plan.slots[i].form is :alone and is_wanted(i))
}

// Has each of these sensors follow one of the leaders so far, if that's smaller.
fn Search.offer_leaders_to(edit self, loners: [Size]) {
  proved require every sensor in loners {
    sensor < @plan.slots.size and @plan.slots[sensor].form is :alone
  }

  claim if plan.are_worthwhile(old @plan.slots) { plan.are_worthwhile(@plan.slots) }

  leaders = List<Size>.filled_by(@sensors.size, i => i).filter(i => @plan.slots[i].is_leader())
  offers = parallel.map(loners, sensor => @offers_to(sensor, leaders)).flatten()
  prove every each in offers {
    each.1.sensor < @plan.slots.size and @plan.slots[each.1.sensor].form is :alone
  }

  for (leader, offer) in offers {
    invariant if plan.are_worthwhile(old @plan.slots) {
      @plan.slots.sum(slot => slot.size()) <= @plan.slots.sum(slot => slot.alone_size)
    }

    invariant every sensor, slot in old @plan.slots {
      if slot.form is :alone {
        not @plan.slots[sensor].is_leader()
      } else {
        @plan.slots[sensor] == slot
      }
    }

    @accept(leader, offer)
  }
}

fn Search.offers_to(self, sensor: Size, leaders: [Size]) -> List<(Size, Offer)> {
  claim every each in result { each.1.sensor == sensor and each.1.follows(@sensors, each.0) }

  @closest(sensor, leaders).filter_map(((leader, mismatch)) => {
    attempt = Attempt { sensor, mismatch, size: @size_of(sensor) }
    (leader, try Trial(@sensors, @sampler, leader).offer(attempt))
  })
}

// Returns the few leaders that match a sensor best, of those that it may follow, with their
// mismatches.
fn Search.closest(self, sensor: Size, leaders: [Size]) -> List<(Size, F32)> {
  var found = List<(Size, F32)>()
  for leader in leaders {
    if not @sensors[sensor].may_follow(leader) { continue }
    mismatch = @shapes[sensor].mismatch(@shapes[leader])
    found.insert(found.count(each => each.1 <= mismatch), (leader, mismatch))
    found.truncate(last_chances)
  }

  found
}
