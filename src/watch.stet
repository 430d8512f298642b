// Remembers each sensor's usual companions from window to window, and lists the racks that leave
// them. Leaders change between windows, and a leader's own rack can fail, so they're only used to
// find companions. After that, a sensor is judged by a vote of its own companions, and its zone's
// sound majority decides which of those can be trusted.
//
// This file has the public calls. Each window goes through the parts in the order below.

part watch/comparing, watch/vote, watch/listings, watch/upkeep

import parallel
import random

import ./camps { Bond, Outcome, Standing }
import ./points { Sampler }
import ./shelf { Shelf }
import ./tie { Parting, Strictness, Tie }
import ./watch/jobs { Job, groups_in, jobs_for }
import ./watch/troubles { Check, Trouble, Troubles }
import ./window { Outline, Rebuilder, Window }

// Each is in a different rack, so that one or two failures can't outvote the rest. A sensor
// keeps one that's away, which is astray or silent, and takes a stand-in for it until it's back.
const max_companions = 5

// Companions and stand-ins together.
const max_ties = 2 * max_companions

// Over fewer shared readings than this, racks in different zones often move alike by chance.
const min_samples_to_learn = 60

// A rack with sensors that have left their usual companions. The first sample is where that first
// shows in this window. The deviation is the furthest that a reading was above what the companions
// suggest, or below if it's negative. If none of those sensors had a companion to measure it by,
// the listing is carried over, with a first sample of 0 and the deviation that was last listed.
pub data Breakaway {
  rack: Int,
  sensors: List<Size>,
  first_sample: Size,
  deviation: Int,
  is_carried_over: Bool = false,
}

// A rack none of whose sensors was compared with a usual companion. It's silent if they all were.
pub data Unchecked { rack: Int, reason: Reason }
pub type Reason = silent | no_companion

pub data WrongSensorCount { sensors: Size, expected: Size }

WrongSensorCount is Shown {
  fn text(self) -> Text {
    "the window has {@sensors} sensors, but the watch has {@expected}"
  }
}

// A window that's too short to learn from, when the watch has no usual companions to check it with.
pub data TooShortToLearn { samples: Size }

TooShortToLearn is Shown {
  fn text(self) -> Text {
    length = @samples.with_noun("reading", "readings")
    "the window has {length}, but the watch must first learn from windows of at least {min_samples_to_learn}"
  }
}

// What a window showed of a sensor. It was compared with a companion that was already usual, or it
// didn't have enough readings, or it had them but no such companion shared enough.
type Coverage = compared | silent | no_companion

pub type Watch {
  racks: List<Int>,
  strictness: Strictness,
  ties: List<List<Tie>>,  // Each sensor's oldest come first, so any stand-ins are last.
  coverage: List<Coverage>,  // In the latest window.
  listed: List<Breakaway> = [],  // The latest window's, in order, apart from forgotten racks'.
  turn: u32 = 0,  // It counts long windows, so each one's interviews start at a different place.
} where ties.size == racks.size and coverage.size == racks.size
  claim every ties in @ties { are_among(ties, @racks.size) }
  claim are_listed_among(@listed, @racks.size)

  // A sensor never has more than ten companions and stand-ins together.
  claim every ties in @ties { ties.size <= 10 }

spec fn are_listed_among(listed: [Breakaway], sensors: Int) -> Bool {
  every each in listed {
    every sensor in each.sensors { sensor < sensors }
  }
}

spec fn are_among(ties: [Tie], sensors: Int) -> Bool {
  every tie in ties { tie.companion < sensors }
}

spec fn has_no_usual_ties(all: [List<Tie>]) -> Bool {
  every ties in all {
    every tie in ties { not tie.is_usual }
  }
}

spec fn has_no_new_ties(now: [List<Tie>], before: [List<Tie>]) -> Bool {
  now.size == before.size and every sensor, ties in now {
    every tie in ties { before[sensor].has(tie) }
  }
}

spec fn shared_by(sensor: Int, other: Int, window: Window) -> Int {
  range_list(0, window.samples)
    .count(at => not window.is_missing(sensor, at) and not window.is_missing(other, at))
}

spec fn is_silent(sensor: Int, window: Window, min_readings: Int) -> Bool {
  shared_by(sensor, sensor, window) < min(min_readings, window.samples)
}

spec fn is_earned(tie: Tie, sensor: Int, before: [Tie], window: Window) -> Bool {
  before.has(tie) or shared_by(sensor, tie.companion, window) >= 60
}

spec fn are_earned(now: [List<Tie>], before: [List<Tie>], window: Window) -> Bool {
  now.size == before.size and every sensor, ties in now {
    every tie in ties { is_earned(tie, sensor, before[sensor], window) }
  }
}

// `racks` has the number of each sensor's rack. A sensor is out of step with a companion when
// min_readings of a window's readings are off by more than both the margin and what their two
// tolerances could explain. Make the margin at least four times the sensors' tolerance, and add
// room for what a sound rack does by itself. It learns from windows of at least 60 readings, and
// 100 are safer. The middle two thirds of a sensor's readings in one have to span a third of the
// margin, or it's too calm to learn from.
pub fn Watch.new(racks: [Int], margin: u32, min_readings: Int = 10) -> Watch {
  require min_readings > 0

  Watch {
    racks,
    strictness: Strictness { margin, min_readings },
    ties: List.filled(racks.size, List<Tie>()),
    coverage: List.filled(racks.size, Coverage.no_companion),
  }
}

// Takes the next window, and returns the racks that were away from their usual companions in it, in
// order of their numbers. A rack is listed in every window until it's seen back in step, or is
// forgotten. `unchecked` says which racks couldn't be looked at. A window of under 60 readings
// teaches nothing, and is refused if no sensor has a usual companion.
pub fn Watch.observe(edit self, window: Window) -> List<Breakaway>
    fails WrongSensorCount | TooShortToLearn {
  claim never panics
  claim fails WrongSensorCount == (window.sensors() != old @racks.size)
  claim fails TooShortToLearn
    == (window.sensors() == old @racks.size
      and 0 < window.samples < 60
      and has_no_usual_ties(old @ties))
  claim if fails { identical(self, old self) }

  // After a window of under 60 readings, each tie is one that the sensor had before, and is no more
  // usual than it was.
  claim if window.samples < 60 { has_no_new_ties(@ties, old @ties) }

  // Nor does any other window change that for two sensors that share under 60 readings.
  claim are_earned(@ties, old @ties, window)

  // A listed rack never leaves the list by falling silent.
  claim if succeeds and window.samples > 0 {
    @listed == result and every last in old @listed {
      if any sensor in last.sensors { is_silent(sensor, window, @strictness.min_readings) } {
        any each in result { each.rack == last.rack }
      }
    }
  }

  if window.sensors() != @racks.size {
    fail WrongSensorCount { sensors: window.sensors(), expected: @racks.size }
  }

  // An empty window mustn't count as keeping in step.
  if window.samples == 0 { return [] }

  // With nothing to check a short window against, an empty list would read as "all is well".
  if window.samples < min_samples_to_learn and not @has_learned() {
    fail TooShortToLearn { samples: window.samples }
  }

  rebuilder = Rebuilder(window)
  sampler = Sampler(window.samples)
  groups = groups_in(window)
  jobs = jobs_for(groups)
  troubles = @troubles(jobs, rebuilder, sampler)
  @coverage = parallel.filled_by(@racks.size, sensor => @coverage_of(sensor, window))
  ruling = @hold_vote(troubles, window)
  @listed = listings(ruling.verdicts, @carried_over(ruling.uncleared), @racks)
  @keep_up_ties(troubles, jobs, rebuilder, sampler)
  @listed
}

fn Watch.has_learned(self) -> Bool { @ties.any(ties => ties.any(tie => tie.is_usual)) }

// Returns the racks that this one usually moves with, apart from any that have left it. If it has
// found none, it can't be listed.
pub fn Watch.companions(self, rack: Int) -> List<Int> {
  var found = Set<Int>()
  for sensor, its_rack in @racks {
    if its_rack != rack { continue }
    for tie in @ties[sensor] {
      has_left = @is_astray(tie.companion) and not @is_astray(sensor)
      if tie.is_usual and not has_left { found.add(@racks[tie.companion]) }
    }
  }

  found.keys().sorted()
}

// Returns the racks that the latest window left unchecked, in order of their numbers. That one
// wasn't listed says nothing about it. Before any window, that's all of them.
pub fn Watch.unchecked(self) -> List<Unchecked> {
  var checked = Set<Int>(), heard = Set<Int>()
  for sensor, rack in @racks {
    if @coverage[sensor] is :compared { checked.add(rack) }
    if @coverage[sensor] is not :silent { heard.add(rack) }
  }

  Set.of(@racks).keys().sorted().filter(rack => not checked.has(rack)).map(rack => {
    Unchecked { rack, reason: if heard.has(rack) { :no_companion } else { :silent } }
  })
}

// Lets a rack find new companions. Call it when a rack has been moved or changed on purpose.
pub fn Watch.forget(edit self, rack: Int) {
  claim @listed == (old @listed).filter(breakaway => breakaway.rack != rack)

  @listed.retain(breakaway => breakaway.rack != rack)
  for sensor, edit ties in @ties {
    ties.retain(tie => @racks[sensor] != rack and @racks[tie.companion] != rack)
  }
}
