// Remembers each sensor's usual companions from window to window, and lists the racks that leave
// them. Leaders change between windows, and a leader's own rack can fail, so they're only used to
// find companions. After that, a sensor is judged by a vote of its own companions.

import parallel

import ./tie { Parting, Strictness, Tie }
import ./window { Window }

// Each is in a different rack, so that one or two failures can't outvote the rest.
const max_companions = 5

// How many of its group a sensor that needs companions looks at in one window.
const max_interviews = 16

// Neighbors tend to fail together, so interviews jump around the group. This is a prime that's
// above max_interviews, so no place is missed.
const interview_stride = 23

// A vote could go back and forth forever, though it nearly always settles before this.
const max_revotes = 8

// A rack with sensors that have left their usual companions. The first sample is where that first
// shows in this window. The deviation is the furthest that a reading was above what the companions
// suggest, or below if it's negative.
pub data Breakaway { rack: Int, sensors: List<Size>, first_sample: Size, deviation: Int }

pub data WrongSensorCount { sensors: Size, expected: Size }

WrongSensorCount is Shown {
  fn text(self) -> Text {
    "the window has {@sensors} sensors, but the watch has {@expected}"
  }
}

pub type Watch {
  racks: List<Int>,
  strictness: Strictness,
  ties: List<List<Tie>>,
  is_astray: List<Bool>,
  windows: Size = 0,
} where ties.size == racks.size and is_astray.size == racks.size

// `racks` has the number of each sensor's rack. A sensor is out of step with a companion when
// min_readings of a window's readings are off by more than the margin. The watch sees rebuilt
// readings, so make the margin at least four times the sensors' tolerance.
pub fn Watch.new(racks: [Int], margin: u32, min_readings: Int = 10) -> Watch {
  require min_readings > 0

  strictness = Strictness { margin, min_readings: Size(min_readings) }
  Watch {
    racks,
    strictness,
    ties: List.filled(racks.size, List<Tie>()),
    is_astray: List.filled(racks.size, false),
  }
}

// Takes the next window, and returns the racks that were away from their usual companions in it, in
// order of their numbers. A rack is listed in every window until it's back in step, or forgotten.
pub fn Watch.observe(edit self, window: Window) -> List<Breakaway> fails WrongSensorCount {
  if window.sensors() != @racks.size {
    fail WrongSensorCount { sensors: window.sensors(), expected: @racks.size }
  }

  // An empty window mustn't count as keeping in step.
  if window.samples == 0 { return [] }

  readings = window.all_readings()
  checks = parallel.filled_by(@ties.size, sensor => {
    @ties[sensor].map(tie => {
      Check { tie, parting: tie.parting(readings[sensor], readings[tie.companion], @strictness) }
    })
  })

  verdicts = judge(checks, @is_astray)
  breakaways = by_rack(verdicts, @racks)
  @is_astray = verdicts.map(each => each is not none)

  listed = Set.of(breakaways.map(breakaway => breakaway.rack))
  groups = groups_in(window)
  @ties = parallel.filled_by(checks.size, sensor => {
    var ties = ties_to_keep(checks[sensor], @is_astray[sensor], @is_astray)
    @recruit(sensor, edit ties, groups[group_of(window, sensor)], readings, listed)
    ties
  })

  @windows += 1
  breakaways
}

// Returns the racks that this one usually moves with. If there are none, it can't be listed.
pub fn Watch.companions(self, rack: Int) -> List<Int> {
  var found = Set<Int>()
  for sensor, ties in @ties {
    if @racks[sensor] != rack { continue }
    for tie in ties {
      if tie.is_usual { found.add(@racks[tie.companion]) }
    }
  }

  found.keys().sorted()
}

// Lets a rack find new companions. Call it when a rack has been moved or changed on purpose.
pub fn Watch.forget(edit self, rack: Int) {
  for sensor, edit ties in @ties {
    ties.retain(tie => @racks[sensor] != rack and @racks[tie.companion] != rack)
  }
}

// How a tie fared in this window.
data Check { tie: Tie, parting: Parting? }

// Failed racks could outvote a sound one, or vouch for each other. So the vote is held again
// without the sensors that lost it, or that were astray in the last window, until it settles.
fn judge(checks: [List<Check>], was_astray: [Bool]) -> List<Parting?> {
  var verdicts = checks.map(own => vote(own, was_astray))
  for _ in 0..max_revotes {
    is_suspect =
      List.filled_by(checks.size, sensor => was_astray[sensor] or verdicts[sensor] is not none)
    next = checks.map(own => vote(own, is_suspect))
    if next == verdicts { break }
    verdicts = next
  }

  verdicts
}

// Suspects only vote if there's nobody else.
fn vote(checks: [Check], is_suspect: [Bool]) -> Parting? {
  has_voters = checks.any(check => check.tie.is_usual and not is_suspect[check.tie.companion])
  verdict(checks, companion => not has_voters or not is_suspect[companion])
}

// A sensor is astray if it parted from most of the usual companions that can vote. Returns the
// mildest of those partings, as a worse one may be partly the companion's doing.
fn verdict(checks: [Check], can_vote: fn(Size) -> Bool) -> Parting? {
  voters = checks.filter(check => check.tie.is_usual and can_vote(check.tie.companion))
  partings = voters.filter_map(check => check.parting)
  if 2 * partings.size <= voters.size { return none }
  partings.min_by(parting => parting.deviation.abs())
}

// A new tie becomes usual if it holds for a second window. A usual one is only given up when the
// companion is to blame, or a drifting sensor could swap its companions one by one and never be
// listed.
fn ties_to_keep(checks: [Check], is_own_fault: Bool, is_astray: [Bool]) -> List<Tie> {
  checks.filter_map(check => {
    if is_own_fault {
      return if check.tie.is_usual { check.tie } else { none }
    }

    if check.parting is none { return Tie { ..check.tie, is_usual: true } }
    if check.tie.is_usual and not is_astray[check.tie.companion] { check.tie } else { none }
  })
}

// Adds new ties to members of a sensor's group. It looks at ones that are spread across the group,
// and at different ones in each window. A listed rack gets no new ties in either direction, or its
// fault would be learned as usual.
fn Watch.recruit(
  self,
  sensor: Size,
  edit ties: List<Tie>,
  group: [Size],
  readings: [List<i32>],
  listed: Set<Int>,
) {
  if listed.has(@racks[sensor]) { return }

  interviews = min(group.size, max_interviews)
  for i in 0..interviews {
    if ties.size == max_companions { return }

    place = i * interview_stride % interviews
    other = group[(sensor + @windows + place * group.size / interviews) % group.size]
    rack = @racks[other]
    is_known = rack == @racks[sensor] or ties.any(tie => @racks[tie.companion] == rack)
    if is_known or listed.has(rack) { continue }
    if tie.learn(readings[sensor], other, readings[other], @strictness) is some(new) {
      ties.push(new)
    }
  }
}

// A group is a leader and its followers, and is known by that leader.
fn group_of(window: Window, sensor: Size) -> Size {
  if window.role(sensor) is :follower(leader) { leader } else { sensor }
}

fn groups_in(window: Window) -> List<List<Size>> {
  var groups = List.filled(window.sensors(), List<Size>())
  for sensor in 0..window.sensors() { groups[group_of(window, sensor)].push(sensor) }
  groups
}

fn by_rack(verdicts: [Parting?], racks: [Int]) -> List<Breakaway> {
  var found = Map<Int, Breakaway>()
  for sensor, each in verdicts {
    Parting { first_sample, deviation } = each else continue
    rack = racks[sensor]
    edit breakaway =
      found.get_or_insert(rack, Breakaway { rack, sensors: [], first_sample, deviation })
    breakaway.sensors.push(sensor)
    breakaway.first_sample = min(breakaway.first_sample, first_sample)
    if deviation.abs() > breakaway.deviation.abs() { breakaway.deviation = deviation }
  }

  found.values().sorted_by(breakaway => breakaway.rack)
}
