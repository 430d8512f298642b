import racksensors

import /demo/hall { Layout }
import /tests/site { Site }

import ./record

test "companions are other racks in the zone, once they've held for a second window" {
  var site = Site(Layout { zones: 2, racks: 12 })
  expect site.next() == [] and site.observe(site.room.next_window(0)) == []
  expect site.watch.companions(1) == []
  expect site.next() == []
  expect site.watch.companions(1) == [0, 2, 3, 4, 5]
  expect site.watch.companions(6) == [7, 8, 9, 10, 11]
}

test "a sound hall is never listed, though its leaders change" (seed: u8) {
  var site = Site(Layout { zones: 2, racks: 8, seed })
  for _ in 0..6 { expect site.next() == [] }
}

// Every rack has its turn, so one of them held the last window's leader.
test "a failed rack is listed until it's mended, and no other is blamed" {
  var site = Site.settled(Layout { zones: 1, racks: each(3, 6) })
  rack = each(0..site.watch.racks.size / 4)
  site.room.break_fan(rack, 100)

  [found] = site.observe(site.room.next_window(site.minutes)) else panic("one rack is listed")
  expect found.rack == rack and found.sensors == List.filled_by(4, i => 4 * rack + i)

  // It warms by 500 over 60 minutes, so it passes the margin after about 12.
  expect 105 <= found.first_sample <= 115 and 450 <= found.deviation <= 550

  // It now has the same shape as the others again, but it's still hot.
  expect site.next() == [rack] and site.next() == [rack]
  site.room.mend_fan(rack)
  expect site.next() == []
}

test "racks that fail together don't hide each other, or outvote the sound ones" {
  var site = Site.settled(Layout { zones: 1, racks: 24 })
  failed = [1, 2, 5, 9, 10, 16, 21]
  expect site.next(failed, each(i32(300), -300)) == failed
}

test "a drift that's too slow to see in one window is listed in the end" {
  var site = Site.settled(Layout { zones: 1, racks: 8 })
  for window in 1..=14 {
    listed = site.next([2], i32(10 * window))
    if window <= 6 { expect listed == [] }
    if window >= 12 { expect listed == [2] }
    expect listed == [] or listed == [2]
  }
}

test "a stuck sensor is listed, and a short glitch isn't" {
  var site = Site.settled(Layout { zones: 1, racks: 8 })
  var sensors = site.room.next_window(site.minutes)
  sensors[9].readings.fill(0)
  sensors[20].readings[50..59].fill(-12_700)
  expect site.observe(sensors).map(found => (found.rack, found.sensors)) == [(2, [9])]
}

test "a rack that's forgotten learns its new habits" {
  var site = Site.settled(Layout { zones: 1, racks: 8 })
  expect site.next([2], 300) == [2]
  site.watch.forget(2)
  expect site.watch.companions(2) == []
  for _ in 0..2 { expect site.next([2], 300) == [] }
  expect site.next() == [2]
}

test "two racks that only have each other are both listed" {
  var site = Site.settled(Layout { zones: 1, racks: 2, tolerance: 15 })
  expect site.next([1], 300) == [0, 1]
}

test "a window from another hall is refused" {
  var watch = Watch([0, 0, 1], margin: 100)
  expect watch.observe(racksensors.decode(racksensors.encode([]))) fails WrongSensorCount {
    sensors: 0,
    expected: 3,
  }
}

test "racks that fail one after another stay listed, and the rest find new companions" {
  var site = Site.settled(Layout { zones: 1, racks: 12 })
  var failed = List<Int>()
  for rack in 0..8 {
    site.room.break_fan(rack, 50)
    failed.push(rack)
    expect site.next() == failed
  }

  expect site.watch.companions(8) == [9, 10, 11]
}

// A few bytes can count this many samples, and with no sensors even max_readings lets them through.
test "a forged window with the most samples that a header can count is watched" {
  sensors = each(0, 1)
  steady = record.alone([0], 0).bytes()
  bytes = window.write(each(1 << 55, (1 << 56) - 1), List.filled_by(sensors, _ => steady[..]))
  var watch = Watch(List.filled(sensors, 7), margin: 100)
  expect watch.observe(racksensors.decode(bytes, max_readings: sensors << 56)) == []
}

test "a rack that's forgotten is nobody's companion, and the others keep the rest of theirs" {
  var site = Site.settled(Layout { zones: 1, racks: 4 })
  site.watch.forget(2)
  expect [0, 1, 2, 3].map(rack => site.watch.companions(rack)) == [[1, 3], [0, 3], [], [0, 1]]
}

test "a sensor has up to five companions, each in a different rack and none in its own" {
  racks = each(3, 6, 20)
  var site = Site.settled(Layout { zones: 1, racks, wander: 10.0 })
  for _ in 0..3 { expect site.next() == [] }
  for sensor, ties in site.watch.ties {
    others = Set.of(ties.map(tie => tie.companion / 4))
    expect ties.size == min(racks - 1, 5)
      and others.size == ties.size
      and not others.has(sensor / 4)
  }
}

test "a listed rack gains no companions, and becomes nobody's" {
  var site = Site.settled(Layout { zones: 1, racks: 5 })
  site.watch.forget(0)
  for _ in 0..3 { expect site.next([4], 300) == [4] }
  expect site.watch.companions(4) == [1, 2, 3] and site.watch.companions(0) == [1, 2, 3]
}

data Pick { racks: Int where 20 <= it <= 48, sensor: Size } where sensor < 4 * racks

// Returns whether a sensor is compared with any in a sound rack, in either direction.
fn Watch.has_sound_partner(self, sensor: Size, failed: [Int]) -> Bool {
  for other, ties in @ties {
    if not failed.has(other / 4) and ties.any(tie => tie.companion == sensor) { return true }
  }

  @ties[sensor].any(tie => not failed.has(tie.companion / 4))
}

test "a sensor that a sound rack still follows isn't blamed for its companions" (pick: Pick) {
  set_time_limit(120s)
  var site = Site.settled(Layout { zones: 1, racks: pick.racks })
  failed = site.watch.ties[pick.sensor].map(tie => tie.companion / 4).sorted()

  // A sensor with no sound partner looks just like one that has failed, and is listed to be safe.
  unproven = List<Size>
    .filled_by(4 * pick.racks, sensor => sensor)
    .filter(sensor => not site.watch.has_sound_partner(sensor, failed))
  expect site.next(failed, 300)
    == Set.of(failed + unproven.map(sensor => sensor / 4)).keys().sorted()
}

test "a sensor that fails in its own way is listed, though all of its companions fail too" {
  var site = Site.settled(Layout { zones: 1, racks: 24 })
  sensor = 7 * each(0..14)
  failed = site.watch.ties[sensor].map(tie => tie.companion / 4)
  var sensors = site.room.next_window(site.minutes)
  for other, edit series in sensors {
    change: i32 = if other == sensor { -400 } else if failed.has(other / 4) { 300 } else { 0 }
    for edit reading in series.readings { reading += change }
  }

  expect site.observe(sensors).map(found => found.rack) == (failed + [sensor / 4]).sorted()
}

test "a companion that fails has a stand-in, until it's back in step" {
  var site = Site.settled(Layout { zones: 1, racks: 12 })
  usual = copy site.watch.ties[0]
  failed = usual[1].companion / 4
  for _ in 0..2 { expect site.next([failed], 300) == [failed] }
  expect site.watch.ties[0].size == 6 and site.watch.ties[0][..5] == usual
  expect not site.watch.companions(0).has(failed)

  expect site.next() == []
  expect site.watch.ties[0] == usual and site.watch.companions(0).has(failed)
}

fn Site.next_without(edit self, silent: [Size]) -> List<Breakaway> {
  var sensors = @room.next_window(@minutes)
  for sensor in silent {
    sensors[sensor].missing = List<Size>.filled_by(@minutes, at => at)
  }

  @observe(sensors)
}

test "only the oldest silent stand-in gives way, and only to one that's taken on" {
  var site = Site.settled(Layout { zones: 1, racks: 24 })
  first = site.watch.ties[0].map(tie => tie.companion)
  for _ in 0..2 { expect site.next_without(first) == [] }
  ten = site.watch.ties[0].map(tie => tie.companion)
  expect ten.size == 10

  // With every other rack silent, there's nobody to take on.
  expect site.next_without(List<Size>.filled_by(92, i => 4 + i)) == []
  expect site.watch.ties[0].map(tie => tie.companion) == ten

  // One companion is back, so two silent stand-ins only need one in their place.
  expect site.next_without(first[1..] + [ten[6], ten[8]]) == []
  now = site.watch.ties[0].map(tie => tie.companion)
  expect now[..9] == ten[..6] + ten[7..] and now.size == 10 and not ten.has(now[9])
}

test "a short window brings no stand-in, but sends one away once it isn't needed" {
  var site = Site.settled(Layout { zones: 1, racks: 12 })
  usual = copy site.watch.ties[0]
  failed = usual[1].companion / 4
  expect site.next([failed], 300, minutes: 30) == [failed] and site.watch.ties[0] == usual

  expect site.next([failed], 300) == [failed] and site.watch.ties[0].size == 6
  expect site.next(minutes: 30) == [] and site.watch.ties[0] == usual
}

test "a new companion waits for the next long window, whatever short ones show" {
  var site = Site.settled(Layout { zones: 1, racks: 4 })
  site.watch.forget(2)
  expect site.next() == []

  before = copy site.watch
  expect site.next([2], 300, minutes: 30) == [] and site.next(minutes: 30) == []
  expect site.watch == before
  expect site.next() == [] and site.watch.companions(2) == [0, 1, 3]
}

// Noise can leave a sensor with few companions, or with none and so no way to be found astray.
test "a sensor isn't blamed by its only companion, when that one fails unnoticed" {
  var site = Site.settled(Layout { zones: 1, racks: 8 })
  companion = site.watch.ties[0][0].companion
  site.watch.ties[0].truncate(1)
  site.watch.ties[companion].clear()
  expect site.next([companion / 4], 300) == [companion / 4]
}

type TieCount = Int where 0 <= it <= 5

// Each sensor of a zone of 8 racks keeps only so many of its companions.
data Thinning { kept: [TieCount; 32], failed: Int where 0 <= it < 8 }

test "however few companions sensors have, one failure doesn't outvote two followers" (
  thinning: Thinning,
) {
  var site = Site.settled(Layout { zones: 1, racks: 8 })
  for sensor, edit ties in site.watch.ties { ties.truncate(thinning.kept[sensor]) }

  // A follower with fewer than three companions could be in doubt itself.
  var sound_followers = List.filled(32, 0)
  for sensor, ties in site.watch.ties {
    if sensor / 4 == thinning.failed or ties.size < 3 { continue }
    for tie in ties { sound_followers[tie.companion] += 1 }
  }

  var sensors = site.room.next_window(site.minutes)
  for edit series in sensors.chunk(thinning.failed, 4) {
    for edit reading in series.readings { reading += 500 }
  }

  astray = site.observe(sensors).flat_map(found => found.sensors)
  for sensor in 0..32 {
    if sensor / 4 == thinning.failed {
      expect astray.has(sensor) == (thinning.kept[sensor] > 0)
    } else if sound_followers[sensor] >= 2 {
      expect not astray.has(sensor)
    }
  }
}
