// A window of under 60 readings is checked, but teaches the watch nothing.

import racksensors { TooShortToLearn, WrongSensorCount }

import /demo/hall { Layout }

import ./site { Site }

const racks = 128

fn new_site() -> Site { Site(Layout { zones: 8, racks, seed: 1 }, margin: 150) }

test "a new watch refuses short windows, and learns nothing from them" {
  set_time_limit(120s)
  var site = new_site()
  for _ in 0..96 {
    expect site.next(minutes: 15) fails TooShortToLearn { samples: 15 }
  }

  expect racks.all_below(rack => site.watch.companions(rack) == [])

  expect site.next(minutes: 59) fails TooShortToLearn { samples: 59 }
  expect site.next(minutes: 0) == []
  expect site.observe(site.room.next_window(15)[1..]) fails WrongSensorCount {
    sensors: 511,
    expected: 512,
  }
}

test "one long window isn't enough, and the refusal says what's needed" {
  var site = new_site()
  expect site.next(minutes: 120) == []
  expect site.next(minutes: 15) fails TooShortToLearn { samples: 15 }
  expect "{TooShortToLearn { samples: 15 }}"
    == "the window has 15 readings, but the watch must first learn from windows of at least 60"

  expect site.next(minutes: 120) == [] and site.next(minutes: 15) == []
}

test "a watch that learned from long windows gives quick warnings from short ones" {
  set_time_limit(120s)
  var site = new_site()
  for _ in 0..2 { expect site.next(minutes: 120) == [] }
  for _ in 0..48 { expect site.next(minutes: 15) == [] }

  // The rack is still warming up in the first of these.
  site.room.break_fan(40, 0)
  expect site.next(minutes: 15).all(rack => rack == 40)
  for _ in 0..47 { expect site.next(minutes: 15) == [40] }
}

test "a rack that's forgotten only finds companions again in long windows" {
  set_time_limit(120s)
  var site = new_site()
  for _ in 0..2 { _ = site.next(minutes: 60) }
  expect site.watch.companions(40) != []

  site.watch.forget(40)
  for _ in 0..20 { _ = site.next(minutes: 30) }
  expect site.watch.companions(40) == []

  for _ in 0..2 { _ = site.next(minutes: 120) }
  expect site.watch.companions(40) != []
}
