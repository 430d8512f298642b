// Keeps up each sensor's companions. It confirms or drops the new ones, sends away stand-ins that
// aren't needed, and finds more for a sensor that has room.

part of watch

// How many of its group a sensor that needs companions looks at in one window.
const max_interviews = 16

// Neighbors tend to fail together, so interviews jump around the group. This is a prime that's
// above max_interviews, so no stretch of it is missed.
const interview_stride = 23

// It goes by the coverage and the listings, so those have to be this window's. A window that's too
// short to learn from can only send stand-ins away.
fn Watch.keep_up_ties(
  edit self,
  troubles: Troubles,
  jobs: [Job],
  rebuilder: Rebuilder,
  sampler: Sampler,
) {
  proved require rebuilder.window.sensors() == @racks.size,
    sampler.samples == rebuilder.window.samples
  proved require troubles.sensors() == @racks.size
  proved require every job in jobs { job.is_among(@racks.size) }
  claim never panics
  claim if rebuilder.window.samples < 60 { has_no_new_ties(@ties, old @ties) }
  claim are_earned(@ties, old @ties, rebuilder.window)

  is_astray = @astray_mask()
  is_away = List.filled_by(@racks.size, sensor => is_astray[sensor] or @coverage[sensor] is :silent)
  if rebuilder.window.samples < min_samples_to_learn {
    @review_stand_ins(is_astray, is_away)
    return
  }

  calm = parallel.map(jobs, job => @calm_pairs(job, Shelf(rebuilder, sampler))).flatten()
  @review_ties(troubles, is_astray, rebuilder.window, Set.of(calm))
  @review_stand_ins(is_astray, is_away)
  @add_ties(jobs, Set.of(@listed.map(breakaway => breakaway.rack)), is_away, rebuilder, sampler)
  @turn = @turn +% 1
}

// Two sensors that can't be compared can't be seen to keep in step, however much they share.
fn can_learn(sensor: Size, other: Size, window: Window, strictness: Strictness) -> Bool {
  claim if result { shared_by(sensor, other, window) >= 60 }

  window.shared(sensor, other) >= max(min_samples_to_learn, strictness.enough(window.samples))
}

// Returns each sensor and new companion for which this window is too calm to learn from.
fn Watch.calm_pairs(self, job: Job, take empty: Shelf) -> List<(Size, Size)> {
  proved require job.is_among(@racks.size), empty.sensors() == @racks.size
  claim never panics

  var shelf = empty, found = List<(Size, Size)>()
  for sensor in job.sensors {
    for tie in @ties[sensor] {
      if not tie.is_usual and @is_calm(sensor, tie.companion, edit shelf) {
        found.push((sensor, tie.companion))
      }
    }
  }

  found
}

fn Watch.is_calm(self, sensor: Size, other: Size, edit shelf: Shelf) -> Bool {
  proved require sensor < shelf.sensors(), other < shelf.sensors()
  claim never panics
  claim identical(shelf.rebuilder, old shelf.rebuilder)

  shelf.with_pair(sensor, other, pair => pair.is_calm(@strictness.margin))
}

// A new tie becomes usual if it holds for a second window, and waits if there's too little to learn
// from. A usual one is kept whoever is to blame, or a drifting sensor could swap its companions one
// by one and never be listed.
fn Watch.review_ties(
  edit self,
  troubles: Troubles,
  is_astray: [Bool],
  window: Window,
  calm: Set<(Size, Size)>,
) {
  proved require troubles.sensors() == @racks.size == is_astray.size
  proved require is_mask_of(is_astray, @listed)
  claim never panics
  claim are_earned(@ties, old @ties, window)

  // No tie of an astray sensor's becomes usual.
  claim every sensor, ties in @ties {
    if is_astray[sensor] {
      every tie in ties { (old @ties)[sensor].has(tie) }
    }
  }

  strictness = @strictness
  @ties.parallel_each((sensor, edit ties) => {
    if ties.all(tie => tie.is_usual) { return }

    ties = ties.filter_map(tie => {
      if tie.is_usual { return tie }
      if not can_learn(sensor, tie.companion, window, strictness) { return tie }
      if calm.has((sensor, tie.companion)) { return tie }

      has_parted = troubles.has_parted(sensor, tie.companion)
      if is_astray[sensor] or has_parted { none } else { Tie { ..tie, is_usual: true } }
    })
  })
}

fn Watch.review_stand_ins(edit self, is_astray: [Bool], is_away: [Bool]) {
  proved require is_astray.size == @racks.size == is_away.size
  claim never panics
  claim has_no_new_ties(@ties, old @ties)

  for sensor, edit ties in @ties {
    if not is_astray[sensor] { dismiss_stand_ins(edit ties, is_astray, is_away) }
  }
}

// Drops the stand-ins that are astray themselves, or aren't needed any more. Silence alone doesn't
// send one away, or an outage of the whole hall would undo what was learned.
fn dismiss_stand_ins(edit ties: List<Tie>, is_astray: [Bool], is_away: [Bool]) {
  proved require are_among(ties, is_astray.size), is_away.size == is_astray.size
  claim never panics
  claim are_among(ties, is_astray.size) and ties.size <= old ties.size
  claim ties.first_items(max_companions) == (old ties).first_items(max_companions)
  claim every tie in ties { (old ties).has(tie) }

  if ties.size <= max_companions { return }

  for tie in ties.split_off(max_companions) {
    if not is_astray[tie.companion] and has_room(ties, is_away) { ties.push(tie) }
  }
}

// Returns whether a sensor with these ties has room for another.
fn has_room(ties: [Tie], is_away: [Bool]) -> Bool {
  proved require are_among(ties, is_away.size)
  claim never panics

  ties.count(tie => not is_away[tie.companion]) < max_companions
}

fn Watch.add_ties(
  edit self,
  jobs: [Job],
  listed: Set<Int>,
  is_away: [Bool],
  rebuilder: Rebuilder,
  sampler: Sampler,
) {
  require rebuilder.window.sensors() == @racks.size, sampler.samples == rebuilder.window.samples
  proved require every job in jobs { job.is_among(@racks.size) }
  proved require is_away.size == @racks.size
  claim never panics
  claim are_earned(@ties, old @ties, rebuilder.window)

  recruited =
    parallel.map(jobs, job => @recruit_all(job, listed, is_away, Shelf(rebuilder, sampler)))
  for found in take recruited {
    for (sensor, ties) in take found { @ties[sensor] = ties }
  }
}

fn Watch.recruit_all(
  self,
  job: Job,
  listed: Set<Int>,
  is_away: [Bool],
  take empty: Shelf,
) -> List<(Size, List<Tie>)> {
  proved require job.is_among(@racks.size), empty.sensors() == @racks.size == is_away.size
  claim never panics
  claim every each in result { each.0 < @racks.size and are_among(each.1, @racks.size) }
  claim every each in result { each.1.size <= max_ties }
  claim every each in result {
    every tie in each.1 {
      is_earned(tie, each.0, @ties[each.0], (old empty).rebuilder.window)
    }
  }

  var shelf = empty
  job.sensors.filter_map(sensor => {
    (sensor, try @recruit(sensor, job.group, listed, is_away, edit shelf))
  })
}

// Returns a sensor's ties with new ones added, or none if it can't have more. It looks at members
// that are spread across its group, and at different ones in each window. A listed rack gets no new
// ties in either direction, or its fault would be learned as usual.
fn Watch.recruit(
  self,
  sensor: Size,
  group: [Size],
  listed: Set<Int>,
  is_away: [Bool],
  edit shelf: Shelf,
) -> List<Tie>? {
  proved require sensor < @racks.size == shelf.sensors(), is_away.size == @racks.size
  proved require every member in group { member < @racks.size }
  claim never panics
  claim identical(shelf.rebuilder, old shelf.rebuilder)
  claim if result is some(ties) { ties.size <= max_ties }
  claim if result is some(ties) {
    are_among(ties, @racks.size) and every tie in ties {
      is_earned(tie, sensor, @ties[sensor], shelf.rebuilder.window)
    }
  }

  if not has_room(@ties[sensor], is_away) or group.size == 1 or listed.has(@racks[sensor]) {
    return none
  }

  var ties = List<Tie>()
  ties.reserve_exact(max(max_companions, @ties[sensor].size + 1))
  ties.extend(@ties[sensor])

  interviews = min(group.size, max_interviews)
  var rng = random.new(sensor)
  for i in 0..interviews {
    if not has_room(ties, is_away) { break }

    // Racks stand in rows, and can fail at a regular spacing. So each sensor picks its own place in
    // each stretch of the group, or a row's end might only be compared with other rows' ends.
    stretch = i * interview_stride % interviews
    (start, end) = (stretch * group.size / interviews, (stretch + 1) * group.size / interviews)
    other = group[(sensor + @turn + start + rng.below(end - start)) % group.size]
    rack = @racks[other]
    is_known = rack == @racks[sensor] or ties.any(tie => @racks[tie.companion] == rack)
    if is_known or listed.has(rack) { continue }

    if @interview(sensor, other, edit shelf) is some(new) { take_on(edit ties, new, is_away) }
  }

  ties
}

// Returns a tie if two sensors share enough readings to learn from, and keep in step in those.
fn Watch.interview(self, sensor: Size, other: Size, edit shelf: Shelf) -> Tie? {
  proved require sensor < shelf.sensors(), other < shelf.sensors()
  claim never panics
  claim identical(shelf.rebuilder, old shelf.rebuilder)
  claim if result is some(found) {
    found.companion == other and shared_by(sensor, other, shelf.rebuilder.window) >= 60
  }

  if not can_learn(sensor, other, shelf.rebuilder.window, @strictness) { return none }
  shelf.with_pair(sensor, other, pair => tie.learn(pair, other, @strictness))
}

// Adds a tie, and if that would be one too many, the oldest silent stand-in gives way. The astray
// ones have been dismissed by now, so any stand-in that's away is silent.
fn take_on(edit ties: List<Tie>, new: Tie, is_away: [Bool]) {
  proved require are_among(ties, is_away.size), new.companion < is_away.size
  proved require has_room(ties, is_away), ties.size <= max_ties
  claim never panics
  claim are_among(ties, is_away.size) and ties.size <= max_ties
  claim every tie in ties { tie == new or (old ties).has(tie) }

  if ties.size == max_ties {
    oldest = ties[max_companions..].find_where(tie => is_away[tie.companion])
      else panic("five stand-ins that aren't away would leave no room")
    _ = ties.remove(max_companions + oldest)
  }

  ties.push(new)
}
