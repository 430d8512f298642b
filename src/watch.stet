// Remembers each sensor's usual companions from window to window, and lists the racks that leave
// them. Leaders change between windows, and a leader's own rack can fail, so they're only used to
// find companions. After that, a sensor is judged by a vote of its own companions, and its zone's
// sound majority decides which of those can be trusted.

part watch/comparing, watch/vote, watch/listings

import parallel
import random

import ./camps { Bond, Outcome, Standing }
import ./points { Sampler }
import ./shelf { Shelf }
import ./tie { Parting, Strictness, Tie }
import ./watch/jobs { Job, groups_in, jobs_for }
import ./window { Outline, Rebuilder, Window }

// Each is in a different rack, so that one or two failures can't outvote the rest. A sensor
// keeps one that's away, which is astray or silent, and takes a stand-in for it until it's back.
const max_companions = 5

// Companions and stand-ins together.
const max_ties = 2 * max_companions

// How many of its group a sensor that needs companions looks at in one window.
const max_interviews = 16

// Neighbors tend to fail together, so interviews jump around the group. This is a prime that's
// above max_interviews, so no stretch of it is missed.
const interview_stride = 23

// Over fewer shared readings than this, racks in different zones often move alike by chance.
const min_samples_to_learn = 60

// A rack with sensors that have left their usual companions. The first sample is where that first
// shows in this window. The deviation is the furthest that a reading was above what the companions
// suggest, or below if it's negative. If none of those sensors had a companion to measure it by,
// the listing is carried over, with a first sample of 0 and the deviation that was last listed.
pub data Breakaway {
  rack: Int,
  sensors: List<Size>,
  first_sample: Size,
  deviation: Int,
  is_carried_over: Bool = false,
}

// A rack none of whose sensors was compared with a usual companion. It's silent if they all were.
pub data Unchecked { rack: Int, reason: Reason }
pub type Reason = silent | no_companion

pub data WrongSensorCount { sensors: Size, expected: Size }

WrongSensorCount is Shown {
  fn text(self) -> Text {
    "the window has {@sensors} sensors, but the watch has {@expected}"
  }
}

// A window that's too short to learn from, when the watch has no usual companions to check it with.
pub data TooShortToLearn { samples: Size }

TooShortToLearn is Shown {
  fn text(self) -> Text {
    length = @samples.with_noun("reading", "readings")
    "the window has {length}, but the watch must first learn from windows of at least {min_samples_to_learn}"
  }
}

// What a window showed of a sensor. It was compared with a companion that was already usual, or it
// didn't have enough readings, or it had them but no such companion shared enough.
type Coverage = compared | silent | no_companion

pub type Watch {
  racks: List<Int>,
  strictness: Strictness,
  ties: List<List<Tie>>,  // Each sensor's oldest come first, so any stand-ins are last.
  is_astray: List<Bool>,
  coverage: List<Coverage>,  // In the latest window.
  listed: List<Breakaway> = [],  // The latest window's, apart from racks that have been forgotten.
  turn: u32 = 0,  // It counts long windows, so each one's interviews start at a different place.
} where ties.size == racks.size and is_astray.size == racks.size and coverage.size == racks.size
  claim every ties in @ties { are_among(ties, @racks.size) }
  claim are_listed_among(@listed, @racks.size)

  // A sensor never has more than ten companions and stand-ins together.
  claim every ties in @ties { ties.size <= 10 }

spec fn are_listed_among(listed: [Breakaway], sensors: Int) -> Bool {
  every each in listed {
    every sensor in each.sensors { sensor < sensors }
  }
}

spec fn are_among(ties: [Tie], sensors: Int) -> Bool {
  every tie in ties { tie.companion < sensors }
}

spec fn has_no_usual_ties(all: [List<Tie>]) -> Bool {
  every ties in all {
    every tie in ties { not tie.is_usual }
  }
}

spec fn has_no_new_ties(now: [List<Tie>], before: [List<Tie>]) -> Bool {
  now.size == before.size and every sensor, ties in now {
    every tie in ties { before[sensor].has(tie) }
  }
}

spec fn shared_by(sensor: Int, other: Int, window: Window) -> Int {
  range_list(0, window.samples)
    .count(at => not window.is_missing(sensor, at) and not window.is_missing(other, at))
}

spec fn is_silent(sensor: Int, window: Window, min_readings: Int) -> Bool {
  shared_by(sensor, sensor, window) < min(min_readings, window.samples)
}

spec fn is_earned(tie: Tie, sensor: Int, before: [Tie], window: Window) -> Bool {
  before.has(tie) or shared_by(sensor, tie.companion, window) >= 60
}

spec fn are_earned(now: [List<Tie>], before: [List<Tie>], window: Window) -> Bool {
  now.size == before.size and every sensor, ties in now {
    every tie in ties { is_earned(tie, sensor, before[sensor], window) }
  }
}

// `racks` has the number of each sensor's rack. A sensor is out of step with a companion when
// min_readings of a window's readings are off by more than both the margin and what their two
// tolerances could explain. Make the margin at least four times the sensors' tolerance, and add
// room for what a sound rack does by itself. It learns from windows of at least 60 readings, and
// 100 are safer. The middle two thirds of a sensor's readings in one have to span a third of the
// margin, or it's too calm to learn from.
pub fn Watch.new(racks: [Int], margin: u32, min_readings: Int = 10) -> Watch {
  require min_readings > 0

  Watch {
    racks,
    strictness: Strictness { margin, min_readings },
    ties: List.filled(racks.size, List<Tie>()),
    is_astray: List.filled(racks.size, false),
    coverage: List.filled(racks.size, Coverage.no_companion),
  }
}

// Takes the next window, and returns the racks that were away from their usual companions in it, in
// order of their numbers. A rack is listed in every window until it's seen back in step, or is
// forgotten. `unchecked` says which racks couldn't be looked at. A window of under 60 readings
// teaches nothing, and is refused if no sensor has a usual companion.
pub fn Watch.observe(edit self, window: Window) -> List<Breakaway>
    fails WrongSensorCount | TooShortToLearn {
  claim never panics
  claim fails WrongSensorCount == (window.sensors() != old @racks.size)
  claim fails TooShortToLearn
    == (window.sensors() == old @racks.size
      and 0 < window.samples < 60
      and has_no_usual_ties(old @ties))
  claim if fails { identical(self, old self) }

  // After a window of under 60 readings, each tie is one that the sensor had before, and is no more
  // usual than it was.
  claim if window.samples < 60 { has_no_new_ties(@ties, old @ties) }

  // Nor does any other window change that for two sensors that share under 60 readings.
  claim are_earned(@ties, old @ties, window)

  // A listed rack never leaves the list by falling silent.
  claim if succeeds and window.samples > 0 {
    @listed == result and every last in old @listed {
      if any sensor in last.sensors { is_silent(sensor, window, @strictness.min_readings) } {
        any each in result { each.rack == last.rack }
      }
    }
  }

  if window.sensors() != @racks.size {
    fail WrongSensorCount { sensors: window.sensors(), expected: @racks.size }
  }

  // An empty window mustn't count as keeping in step.
  if window.samples == 0 { return [] }

  // With nothing to check a short window against, an empty list would read as "all is well".
  is_short = window.samples < min_samples_to_learn
  if is_short and not @has_learned() { fail TooShortToLearn { samples: window.samples } }

  rebuilder = Rebuilder(window)
  sampler = Sampler(window.samples)
  groups = groups_in(window)
  jobs = jobs_for(groups)
  troubles = @troubles(jobs, rebuilder, sampler)
  @coverage = parallel.filled_by(@racks.size, sensor => @coverage_of(sensor, window))
  (verdicts, uncleared) = @verdicts(troubles, window)
  breakaways = listings(verdicts, @carried_over(uncleared), @racks)
  @list(breakaways)

  is_away =
    List.filled_by(@racks.size, sensor => @is_astray[sensor] or @coverage[sensor] is :silent)
  if is_short {
    @review_stand_ins(is_away)
    return breakaways
  }

  calm = parallel.map(jobs, job => @calm_pairs(job, Shelf(rebuilder, sampler))).flatten()
  @review_ties(troubles, window, Set.of(calm))
  @review_stand_ins(is_away)
  @add_ties(jobs, Set.of(breakaways.map(breakaway => breakaway.rack)), is_away, rebuilder, sampler)
  @turn = @turn +% 1
  breakaways
}

fn Watch.has_learned(self) -> Bool { @ties.any(ties => ties.any(tie => tie.is_usual)) }

// Two sensors that can't be compared can't be seen to keep in step, however much they share.
fn can_learn(sensor: Size, other: Size, window: Window, strictness: Strictness) -> Bool {
  claim if result { shared_by(sensor, other, window) >= 60 }

  window.shared(sensor, other) >= max(min_samples_to_learn, strictness.enough(window.samples))
}

// Returns each sensor and new companion for which this window is too calm to learn from.
fn Watch.calm_pairs(self, job: Job, take empty: Shelf) -> List<(Size, Size)> {
  proved require job.is_among(@racks.size), empty.sensors() == @racks.size
  claim never panics

  var shelf = empty, found = List<(Size, Size)>()
  for sensor in job.sensors {
    for tie in @ties[sensor] {
      if not tie.is_usual and @is_calm(sensor, tie.companion, edit shelf) {
        found.push((sensor, tie.companion))
      }
    }
  }

  found
}

fn Watch.is_calm(self, sensor: Size, other: Size, edit shelf: Shelf) -> Bool {
  proved require sensor < shelf.sensors(), other < shelf.sensors()
  claim never panics
  claim identical(shelf.rebuilder, old shelf.rebuilder)

  margin = @strictness.margin
  skipped = shelf.rebuilder.window.gaps_of_pair(sensor, other)
  if skipped.is_empty() {
    shelf.load_movements([sensor, other])
    return shelf.sensor(sensor).movement.is_calm(margin)
      or shelf.sensor(other).movement.is_calm(margin)
  }

  shelf.load([sensor, other])
  tie.is_calm_around(skipped, shelf.source(sensor).readings, shelf.source(other).readings, margin)
}

// A new tie becomes usual if it holds for a second window, and waits if there's too little to learn
// from. A usual one is kept whoever is to blame, or a drifting sensor could swap its companions one
// by one and never be listed.
fn Watch.review_ties(edit self, troubles: [Trouble], window: Window, calm: Set<(Size, Size)>) {
  proved require every trouble in troubles { trouble.is_among(@racks.size) }
  claim never panics
  claim are_earned(@ties, old @ties, window)

  // No tie of an astray sensor's becomes usual.
  claim every sensor, ties in @ties {
    if @is_astray[sensor] {
      every tie in ties { (old @ties)[sensor].has(tie) }
    }
  }

  (strictness, is_astray) = (@strictness, @is_astray)
  places = places_in(troubles, @racks.size)
  @ties.parallel_each((sensor, edit ties) => {
    if ties.all(tie => tie.is_usual) { return }

    ties = ties.filter_map(tie => {
      if tie.is_usual { return tie }
      if not can_learn(sensor, tie.companion, window, strictness) { return tie }
      if calm.has((sensor, tie.companion)) { return tie }

      has_parted = places[sensor] is some(place) and troubles[place].has_parted_from(tie.companion)
      if is_astray[sensor] or has_parted { none } else { Tie { ..tie, is_usual: true } }
    })
  })
}

fn Watch.review_stand_ins(edit self, is_away: [Bool]) {
  proved require is_away.size == @racks.size
  claim never panics
  claim has_no_new_ties(@ties, old @ties)

  for sensor, edit ties in @ties {
    if not @is_astray[sensor] { dismiss_stand_ins(edit ties, @is_astray, is_away) }
  }
}

// Returns whether a sensor with these ties has room for another.
fn has_room(ties: [Tie], is_away: [Bool]) -> Bool {
  proved require are_among(ties, is_away.size)
  claim never panics

  ties.count(tie => not is_away[tie.companion]) < max_companions
}

// Drops the stand-ins that are astray themselves, or aren't needed any more. Silence alone doesn't
// send one away, or an outage of the whole hall would undo what was learned.
fn dismiss_stand_ins(edit ties: List<Tie>, is_astray: [Bool], is_away: [Bool]) {
  proved require are_among(ties, is_astray.size), is_away.size == is_astray.size
  claim never panics
  claim are_among(ties, is_astray.size) and ties.size <= old ties.size
  claim ties.first_items(max_companions) == (old ties).first_items(max_companions)
  claim every tie in ties { (old ties).has(tie) }

  if ties.size <= max_companions { return }

  for tie in ties.split_off(max_companions) {
    if not is_astray[tie.companion] and has_room(ties, is_away) { ties.push(tie) }
  }
}

fn Watch.add_ties(
  edit self,
  jobs: [Job],
  listed: Set<Int>,
  is_away: [Bool],
  rebuilder: Rebuilder,
  sampler: Sampler,
) {
  require rebuilder.window.sensors() == @racks.size, sampler.samples == rebuilder.window.samples
  proved require every job in jobs { job.is_among(@racks.size) }
  proved require is_away.size == @racks.size
  claim never panics
  claim are_earned(@ties, old @ties, rebuilder.window)

  recruited =
    parallel.map(jobs, job => @recruit_all(job, listed, is_away, Shelf(rebuilder, sampler)))
  for found in take recruited {
    for (sensor, ties) in take found { @ties[sensor] = ties }
  }
}

fn Watch.recruit_all(
  self,
  job: Job,
  listed: Set<Int>,
  is_away: [Bool],
  take empty: Shelf,
) -> List<(Size, List<Tie>)> {
  proved require job.is_among(@racks.size), empty.sensors() == @racks.size == is_away.size
  claim never panics
  claim every each in result { each.0 < @racks.size and are_among(each.1, @racks.size) }
  claim every each in result { each.1.size <= max_ties }
  claim every each in result {
    every tie in each.1 {
      is_earned(tie, each.0, @ties[each.0], (old empty).rebuilder.window)
    }
  }

  var shelf = empty
  job.sensors.filter_map(sensor => {
    (sensor, try @recruit(sensor, job.group, listed, is_away, edit shelf))
  })
}

// Returns the racks that this one usually moves with, apart from any that have left it. If it has
// found none, it can't be listed.
pub fn Watch.companions(self, rack: Int) -> List<Int> {
  var found = Set<Int>()
  for sensor, ties in @ties {
    if @racks[sensor] != rack { continue }
    for tie in ties {
      has_left = @is_astray[tie.companion] and not @is_astray[sensor]
      if tie.is_usual and not has_left { found.add(@racks[tie.companion]) }
    }
  }

  found.keys().sorted()
}

// Returns the racks that the latest window left unchecked, in order of their numbers. That one
// wasn't listed says nothing about it. Before any window, that's all of them.
pub fn Watch.unchecked(self) -> List<Unchecked> {
  var checked = Set<Int>(), heard = Set<Int>()
  for sensor, rack in @racks {
    if @coverage[sensor] is :compared { checked.add(rack) }
    if @coverage[sensor] is not :silent { heard.add(rack) }
  }

  Set.of(@racks).keys().sorted().filter(rack => not checked.has(rack)).map(rack => {
    Unchecked { rack, reason: if heard.has(rack) { :no_companion } else { :silent } }
  })
}

// Lets a rack find new companions. Call it when a rack has been moved or changed on purpose.
pub fn Watch.forget(edit self, rack: Int) {
  claim @listed == (old @listed).filter(breakaway => breakaway.rack != rack)

  @listed.retain(breakaway => breakaway.rack != rack)
  for sensor, edit ties in @ties {
    ties.retain(tie => @racks[sensor] != rack and @racks[tie.companion] != rack)
  }
}

// Returns a sensor's ties with new ones added, or none if it can't have more. It looks at members
// that are spread across its group, and at different ones in each window. A listed rack gets no new
// ties in either direction, or its fault would be learned as usual.
fn Watch.recruit(
  self,
  sensor: Size,
  group: [Size],
  listed: Set<Int>,
  is_away: [Bool],
  edit shelf: Shelf,
) -> List<Tie>? {
  proved require sensor < @racks.size == shelf.sensors(), is_away.size == @racks.size
  proved require every member in group { member < @racks.size }
  claim never panics
  claim identical(shelf.rebuilder, old shelf.rebuilder)
  claim if result is some(ties) { ties.size <= max_ties }
  claim if result is some(ties) {
    are_among(ties, @racks.size) and every tie in ties {
      is_earned(tie, sensor, @ties[sensor], shelf.rebuilder.window)
    }
  }

  if not has_room(@ties[sensor], is_away) or group.size == 1 or listed.has(@racks[sensor]) {
    return none
  }

  var ties = List<Tie>()
  ties.reserve_exact(max(max_companions, @ties[sensor].size + 1))
  ties.extend(@ties[sensor])

  interviews = min(group.size, max_interviews)
  var rng = random.new(sensor)
  for i in 0..interviews {
    if not has_room(ties, is_away) { break }

    // Racks stand in rows, and can fail at a regular spacing. So each sensor picks its own place in
    // each stretch of the group, or a row's end might only be compared with other rows' ends.
    stretch = i * interview_stride % interviews
    (start, end) = (stretch * group.size / interviews, (stretch + 1) * group.size / interviews)
    other = group[(sensor + @turn + start + rng.below(end - start)) % group.size]
    rack = @racks[other]
    is_known = rack == @racks[sensor] or ties.any(tie => @racks[tie.companion] == rack)
    if is_known or listed.has(rack) { continue }

    if @interview(sensor, other, edit shelf) is some(new) { take_on(edit ties, new, is_away) }
  }

  ties
}

// Adds a tie, and if that would be one too many, the oldest silent stand-in gives way. The astray
// ones have been dismissed by now, so any stand-in that's away is silent.
fn take_on(edit ties: List<Tie>, new: Tie, is_away: [Bool]) {
  proved require are_among(ties, is_away.size), new.companion < is_away.size
  proved require has_room(ties, is_away), ties.size <= max_ties
  claim never panics
  claim are_among(ties, is_away.size) and ties.size <= max_ties
  claim every tie in ties { tie == new or (old ties).has(tie) }

  if ties.size == max_ties {
    oldest = ties[max_companions..].find_where(tie => is_away[tie.companion])
      else panic("five stand-ins that aren't away would leave no room")
    _ = ties.remove(max_companions + oldest)
  }

  ties.push(new)
}

// Returns a tie if two sensors share enough readings to learn from, and keep in step in those.
fn Watch.interview(self, sensor: Size, other: Size, edit shelf: Shelf) -> Tie? {
  proved require sensor < shelf.sensors(), other < shelf.sensors()
  claim never panics
  claim identical(shelf.rebuilder, old shelf.rebuilder)
  claim if result is some(found) {
    found.companion == other and shared_by(sensor, other, shelf.rebuilder.window) >= 60
  }

  window = shelf.rebuilder.window
  if not can_learn(sensor, other, window, @strictness) { return none }

  skipped = window.gaps_of_pair(sensor, other)
  if skipped.is_empty() {
    shelf.load_movements([sensor, other])
    return tie.learn(shelf.sensor(sensor), other, shelf.sensor(other), @strictness)
  }

  shelf.load([sensor, other])
  tie.learn_around(
    skipped,
    shelf.source(sensor).readings,
    other,
    shelf.source(other).readings,
    @strictness,
  )
}
