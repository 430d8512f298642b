// The right racks have to be listed in halls whose racks have loads of their own. The answers come
// from which fans were broken, and not from another watch.

import racksensors { Watch }
import random

import /demo/hall { Hall, Layout, sensors_per_rack }

import ./row { first_racks }
import ./site { Site }

// A settled site whose watch has the margin that README.md advises.
fn advised_site(layout: Layout, minutes: Size) -> Site {
  own_movement = (layout.wander + layout.noise).to_int() else panic("it's finite")
  Site.settled(layout, minutes, margin: 4 * layout.tolerance + u32(8 * own_movement))
}

// Returns the rack that a sensor's leader was in, in the last window.
fn Site.leading_rack(self, sensor: Size) -> Int {
  role = @last?.role(sensor) else panic("there was a window")
  expect role is not :alone
  (if role is :follower(leader) { leader } else { sensor }) / sensors_per_rack
}

test "failed racks are listed until they're mended, and no others, as every rack wanders" {
  layout = Layout { zones: 2, racks: 16, wander: each(10.0, 20.0), seed: each(1, 2) }
  var site = advised_site(layout, each(100, 1440))
  expect site.next() == []

  site.room.break_fan(3, 0)
  expect site.next() == [3]
  site.room.break_fan(4, site.minutes - 70)
  site.room.break_fan(12, site.minutes / 4)
  expect site.next() == [3, 4, 12]
  site.room.mend_fan(3)
  expect site.next() == [4, 12]
  for rack in [4, 12] { site.room.mend_fan(rack) }
  expect site.next() == []
}

test "the leader's rack is listed alone, and so is the next leader's" {
  layout = Layout { zones: 1, racks: 8, wander: 10.0, seed: each(0..4) }
  var site = advised_site(layout, each(200, 1440))
  first = site.leading_rack(0)
  site.room.break_fan(first, site.minutes / 2)
  expect site.next() == [first]

  second = site.leading_rack((first + 1) % 8 * sensors_per_rack)
  expect second != first
  site.room.break_fan(second, site.minutes / 2)
  expect site.next() == [min(first, second), max(first, second)]
}

test "a fan that fails at any time of day is reported from soon after, by about its heat" {
  var site = advised_site(Layout { zones: 1, racks: 6, wander: 10.0 }, hall.minutes_per_day)
  minute = each(0, 490, 1000, 1380)
  site.room.break_fan(2, minute)

  [found] = site.observe(site.room.next_window(site.minutes)) else panic("one rack is listed")
  expect found.rack == 2 and found.sensors == [8, 9, 10, 11]

  // It warms by 500 over 60 minutes, and the margin is 212.
  expect minute + 15 <= found.first_sample <= minute + 35 and 450 <= found.deviation <= 650
}

test "bad readings add up over a whole day, however far apart they are" {
  var site = advised_site(Layout { zones: 1, racks: 6, wander: 10.0 }, hall.minutes_per_day)
  var sensors = site.room.next_window(site.minutes)
  (count, jump) = (each(9, 10), each(i32(400), -400))
  for i in 0..count { sensors[5].readings[1439 - 159 * i] += jump }

  listed = site.observe(sensors).map(found => (found.rack, found.sensors, found.first_sample))
  if count == 9 { expect listed == [] } else { expect listed == [(1, [5], 8)] }
}

test "nearly a third of a wandering zone can fail at once" {
  var site = advised_site(Layout { zones: 1, racks: 16, wander: 10.0, seed: each(1, 2, 3) }, 600)
  failed = [0, 1, 6, 7, 13]
  for rack in failed { site.room.break_fan(rack, 300) }
  expect site.next() == failed and site.next() == failed
}

test "the end rack of every row is listed, and no other" {
  set_time_limit(120s)
  (racks, row) = each((256, 16), (64, 8))
  var site = advised_site(Layout { zones: 1, racks }, 100)
  failed = List.filled_by(racks / row, i => i * row)
  for rack in failed { site.room.break_fan(rack, 0) }
  expect site.next() == failed
}

// A zone's racks stand in rows, and the one at the same place in each row fails.
data Rows { count: Int where 4 <= it <= 16, length: Int where 6 <= it <= 16, place: Size }
  where place < length

test "racks that fail at any regular spacing are listed, and no others" (rows: Rows) {
  set_time_limit(120s)
  var site = advised_site(Layout { zones: 1, racks: rows.count * rows.length }, 100)
  failed = List.filled_by(rows.count, row => row * rows.length + rows.place)
  for rack in failed { site.room.break_fan(rack, 0) }
  expect site.next() == failed
}

// Sensor 289, in rack 72, has all five of its companions among the failed racks.
test "a sound rack isn't blamed when one of its sensors has only failed companions" {
  var site = advised_site(Layout { zones: 1, racks: 96 }, 100)
  failed = List.filled_by(16, row => 6 * row + 2)
  for rack in failed { site.room.break_fan(rack, 0) }
  expect site.next() == failed and site.next() == failed
}

test "a rack isn't blamed when one neighbor fails just after another is mended" {
  var site = advised_site(Layout { zones: 1, racks: 3 }, 100)
  site.room.break_fan(0, 0)
  expect site.next() == [0]
  site.room.mend_fan(0)
  expect site.next() == []
  site.room.break_fan(1, 0)
  expect site.next() == [1] and site.next() == [1]
}

test "a slow drift is listed, though the other racks each have a bad window meanwhile" {
  var site = advised_site(Layout { zones: 1, racks: 8 }, 100)
  for window in 0..40 {
    var heat = List.filled(8, i32(0))
    heat[0] = i32(5 * window)
    if window % 2 == 0 { heat[1 + window / 2 % 7] = 400 }
    _ = site.next_warmed(rack => heat[rack])
  }

  expect site.next([0], 200) == [0]
}

// In each window, at most one rack is far too warm or cold. Rack 0 may also be drifting, if that
// leaves a sound majority.
data History { racks: Int where 3 <= it <= 9, is_drifting: Bool, faults: [Fault?; 20] }
data Fault { rack: u8, is_cold: Bool }

test "whatever has failed before, the racks that are off now are listed" (history: History) {
  set_time_limit(120s)
  var site = advised_site(Layout { zones: 1, racks: history.racks }, 100)
  is_drifting = history.is_drifting and history.racks >= 5
  for window, fault in history.faults {
    var heat = List.filled(history.racks, i32(0))
    if fault is some(found) {
      heat[found.rack % heat.size] = if found.is_cold { -400 } else { 400 }
    }

    if is_drifting { heat[0] = i32(12 * window) }

    // The margin is 132, and a drift that's near it may be listed or not.
    listed = site.next_warmed(rack => heat[rack])
    for rack, amount in heat {
      if amount.abs() <= 60 { expect not listed.has(rack) }
      if amount.abs() >= 200 { expect listed.has(rack) }
    }
  }
}

test "lost polls hide no broken fan, leave no rack unchecked, and take few bytes" {
  set_time_limit(120s)
  var room = Hall(Layout { zones: 8, racks: 128, seed: 1 }), rng = random.new(each(1, 2))
  var watch = Watch(room.rack_of_each_sensor(), margin: 150)
  room.break_fan(40, 2 * hall.minutes_per_day + 600)
  for day in 1..=4 {
    var sensors = room.next_window(hall.minutes_per_day)
    complete = racksensors.encode(sensors).size
    hall.lose_readings(edit sensors, 100, edit rng)
    bytes = racksensors.encode(sensors)
    expect bytes.size <= complete + 3 * sensors.sum(each => each.missing.size)

    listed = watch.observe(racksensors.decode(bytes)).map(breakaway => breakaway.rack)
    if day <= 2 { expect listed == [] } else { expect listed == [40] and watch.unchecked() == [] }
  }
}

test "two-hour outages get no sound rack listed, and hide no failed one" {
  set_time_limit(120s)
  seed = each(1, 2, 3)
  var site = advised_site(Layout { zones: 2, racks: 24, wander: 10.0, seed }, hall.minutes_per_day)
  var rng = random.new(seed)
  site.room.break_fan(7, site.minutes + 600)
  for day in 0..3 {
    var sensors = site.room.next_window(site.minutes)
    for rack in 0..24 {
      start = rng.below(site.minutes - 120)
      for edit series in sensors.chunk(rack, sensors_per_rack) {
        series.missing = List<Size>.filled_by(120, i => start + i)
      }
    }

    listed = site.observe(sensors).map(breakaway => breakaway.rack)
    if day == 0 { expect listed == [] } else { expect listed == [7] }
    expect site.watch.unchecked() == []
  }
}

test "a blip in the first window gets no rack of an ordinary hall listed in the next two days" {
  set_time_limit(120s)
  var site = Site(Layout { zones: 2, racks: 32, seed: each(1, 2, 3) }, 100, margin: 150)
  var sensors = site.room.next_window(100)
  for rack in 0..32 by 2 { sensors[sensors_per_rack * rack].readings[3 * rack] = 0 }
  expect site.observe(sensors) == []
  for _ in 0..28 { expect site.next() == [] }
  expect site.watch.unchecked() == []
}

test "a wide failure in a wandering hall leaves no wrong listing once it's mostly mended" {
  set_time_limit(120s)
  var site = advised_site(Layout { zones: 1, racks: 16, wander: 10.0, seed: each(1..=6) }, 240)
  for hot in reverse 4..=13 { _ = site.next(first_racks(hot), 400) }

  _ = site.next(first_racks(4), 400)
  expect site.next(first_racks(4), 400) == [0, 1, 2, 3]
}
