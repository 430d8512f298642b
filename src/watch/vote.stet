// Decides which sensors are astray, from how they compared with their companions.
//
// 1. camps.stet finds each sensor's standing with its zone's sound majority.
// 2. That decides who's on trial, and which companions are suspects from the start.
// 3. The companions of each sensor on trial vote on it, until the verdicts settle.
// 4. A sensor that only kept in step with astray companions shares their verdict.
// 5. One that was astray, and has no verdict, may still not have been cleared.

part of watch

// A vote could go back and forth forever, though it nearly always settles before this.
const max_revotes = 8

// A sensor that's found astray, and how far.
data Verdict { sensor: Size, parting: Parting }

spec fn are_verdicts_among(verdicts: [Verdict], sensors: Int) -> Bool {
  every verdict in verdicts { verdict.sensor < sensors }
}

// The verdicts are in order of sensor. The uncleared sensors were astray, and are still away from
// the sound ones, though their own companions can't say how far.
data Ruling { verdicts: List<Verdict> = [], uncleared: Set<Size> = Set() }

// The sensors whose word only counts when there's nobody else's.
type Suspects { is_suspect: List<Bool> }

fn Suspects.sensors(self) -> Size { @is_suspect.size }

fn Suspects.has(self, sensor: Size) -> Bool {
  proved require sensor < @sensors()

  @is_suspect[sensor]
}

// A sensor that's found astray is a suspect too.
fn Suspects.plus(self, verdicts: [Verdict]) -> Suspects {
  proved require are_verdicts_among(verdicts, @sensors())
  claim never panics
  claim result.sensors() == @sensors()

  var is_suspect = copy @is_suspect
  for verdict in verdicts { is_suspect[verdict.sensor] = true }
  Suspects { is_suspect }
}

fn Watch.hold_vote(self, troubles: Troubles, window: Window) -> Ruling {
  proved require troubles.sensors() == @racks.size
  claim never panics
  claim are_verdicts_among(result.verdicts, @racks.size)

  if troubles.all.is_empty() { return Ruling {} }

  was_astray = @astray_mask()
  standings = camps.standings(@bonds(troubles, window), @racks, was_astray)

  // Keeping in step with failed companions isn't enough to clear these.
  needs_clearing =
    List.filled_by(@racks.size, sensor => was_astray[sensor] or standings[sensor] is :outside)
  on_trial = @on_trial(troubles, needs_clearing, standings, window)
  suspects = @first_suspects(standings, was_astray)

  var verdicts = settled_verdicts(on_trial, suspects)
  to_clear = on_trial.filter(trouble => needs_clearing[trouble.sensor])
  share_verdicts(edit verdicts, to_clear, suspects, @strictness.margin)
  verdicts.sort_by(verdict => verdict.sensor)

  Ruling { uncleared: uncleared_among(to_clear, verdicts, standings, was_astray), verdicts }
}

fn Watch.bonds(self, troubles: Troubles, window: Window) -> List<Bond> {
  proved require troubles.sensors() == @racks.size
  claim never panics
  claim camps.are_among(result, @racks.size)

  parallel.filled_by(@racks.size, sensor => @bonds_of(sensor, troubles, window)).flatten()
}

// Stand-ins are left out, since they're learned while something is wrong.
fn Watch.bonds_of(self, sensor: Size, troubles: Troubles, window: Window) -> List<Bond> {
  proved require sensor < @racks.size == troubles.sensors()
  claim never panics
  claim camps.are_among(result, @racks.size)

  @ties[sensor].first_items(max_companions).filter_map(tie => {
    if not tie.is_usual { return none }

    outcome = @outcome(sensor, tie.companion, troubles, window)
    Bond { sensor, companion: tie.companion, outcome, is_weak: tie.is_weak() }
  })
}

// Returns the sensors that are voted on, each with the checks that may count. They're those that
// parted from a companion, and then any others that need clearing.
fn Watch.on_trial(
  self,
  troubles: Troubles,
  needs_clearing: [Bool],
  standings: [Standing],
  window: Window,
) -> List<Trouble> {
  proved require troubles.sensors() == @racks.size == needs_clearing.size == standings.size
  claim never panics
  claim every trouble in result { trouble.is_among(@racks.size) }

  var found = troubles.all.map(trouble => without_false_stand_ins(trouble, standings))
  for sensor, ties in @ties {
    if needs_clearing[sensor] and not troubles.has(sensor) {
      found.push(@trouble(sensor, List<Parting?>.filled(ties.size, none), window))
    }
  }

  found
}

// A stand-in's line is wrong if it was learned while either sensor had a fault that wasn't listed.
// So one in the majority doesn't vote against where the sensor's own companions put it.
fn without_false_stand_ins(trouble: Trouble, standings: [Standing]) -> Trouble {
  proved require trouble.is_among(standings.size)
  claim never panics
  claim result.is_among(standings.size)

  var checks = trouble.checks.first_items(max_companions).map(check => check)
  is_placed = checks.any(check => check.can_vote())
  for check in trouble.checks[checks.size..] {
    denied = if check.parting is none { Standing.outside } else { Standing.in_majority }
    is_false =
      standings[check.tie.companion] is :in_majority and standings[trouble.sensor] == denied
    if not (is_placed and is_false) { checks.push(check) }
  }

  Trouble { sensor: trouble.sensor, checks, witnesses: trouble.witnesses }
}

// A sensor is a suspect from the start if it wasn't compared with a usual companion that could show
// that it has failed. Otherwise its zone's majority decides, and only where that says nothing does
// it count that it was astray in the last window.
fn Watch.first_suspects(self, standings: [Standing], was_astray: [Bool]) -> Suspects {
  proved require standings.size == @racks.size == was_astray.size
  claim result.sensors() == @racks.size

  is_suspect = List.filled_by(@racks.size, sensor => {
    @coverage[sensor] is not :compared or match standings[sensor] {
      :in_majority => false
      :outside => true
      :unknown => was_astray[sensor]
    }
  })

  Suspects { is_suspect }
}

// Failed racks could outvote a sound one, or vouch for each other. So the vote is held again, with
// the sensors that lost the last round as suspects too, until it settles.
fn settled_verdicts(on_trial: [Trouble], first_suspects: Suspects) -> List<Verdict> {
  proved require every trouble in on_trial { trouble.is_among(first_suspects.sensors()) }
  claim never panics
  claim are_verdicts_among(result, first_suspects.sensors())

  var verdicts = one_round(on_trial, first_suspects)
  for _ in 0..max_revotes {
    next = one_round(on_trial, first_suspects.plus(verdicts))
    if next == verdicts { break }
    verdicts = next
  }

  verdicts
}

fn one_round(on_trial: [Trouble], suspects: Suspects) -> List<Verdict> {
  proved require every trouble in on_trial { trouble.is_among(suspects.sensors()) }
  claim never panics
  claim are_verdicts_among(result, suspects.sensors())

  on_trial.filter_map(trouble => vote_on(trouble, suspects))
}

// A sensor is astray if it parted from most of its voters. Suspects only vote if there's nobody
// else, and one witness that isn't a suspect is then enough to clear it.
fn vote_on(trouble: Trouble, suspects: Suspects) -> Verdict? {
  proved require trouble.is_among(suspects.sensors())
  claim never panics
  claim if result is some(verdict) { verdict.sensor == trouble.sensor }

  only_suspects = not has_sound_voter(trouble, suspects)
  if only_suspects and trouble.witnesses.any(witness => not suspects.has(witness)) { return none }

  voters = trouble.checks.filter(
    check => check.can_vote() and (only_suspects or not suspects.has(check.tie.companion))
  )
  partings = voters.filter_map(check => check.parting)
  if 2 * partings.size <= voters.size { return none }
  Verdict { sensor: trouble.sensor, parting: try mildest(partings) }
}

fn has_sound_voter(trouble: Trouble, suspects: Suspects) -> Bool {
  proved require trouble.is_among(suspects.sensors())
  claim never panics

  trouble.checks.any(check => check.can_vote() and not suspects.has(check.tie.companion))
}

// A verdict has the mildest parting, as a worse one may be partly the companion's doing.
fn mildest(partings: [Parting]) -> Parting? { partings.min_by(parting => parting.deviation.abs()) }

// Adds each sensor that only has suspects to vote on it, and kept in step with one that's astray.
// It's then off by as much as its line makes of that one's deviation.
fn share_verdicts(
  edit verdicts: List<Verdict>,
  to_clear: [Trouble],
  first_suspects: Suspects,
  margin: u32,
) {
  proved require every trouble in to_clear { trouble.is_among(first_suspects.sensors()) }
  proved require are_verdicts_among(verdicts, first_suspects.sensors())
  claim never panics
  claim are_verdicts_among(verdicts, first_suspects.sensors())

  for _ in 0..max_revotes {
    suspects = first_suspects.plus(verdicts)
    astray = Map.of(verdicts, verdict => (verdict.sensor, verdict.parting))
    found = to_clear.filter_map(trouble => {
      if astray.has(trouble.sensor) or has_sound_voter(trouble, suspects) { return none }

      shared = trouble.checks
        .filter(check => check.vouches())
        .filter_map(check => check.tie.passed_on(try astray.get(check.tie.companion)))
        .filter(parting => parting.deviation.abs() > margin)
      Verdict { sensor: trouble.sensor, parting: try mildest(shared) }
    })

    if found.is_empty() { break }
    verdicts.extend(found)
  }
}

// Returns the sensors that were astray and have no verdict, if their camp has left and they kept in
// step with no companion in the majority.
fn uncleared_among(
  to_clear: [Trouble],
  verdicts: [Verdict],
  standings: [Standing],
  was_astray: [Bool],
) -> Set<Size> {
  proved require standings.size == was_astray.size
  proved require every trouble in to_clear { trouble.is_among(standings.size) }
  claim never panics

  astray = Set.of(verdicts.map(verdict => verdict.sensor))
  var uncleared = Set<Size>()
  for Trouble { sensor, checks, .. } in to_clear {
    is_cleared = standings[sensor] is not :outside
      or checks.any(check => check.vouches() and standings[check.tie.companion] is :in_majority)
    if was_astray[sensor] and not is_cleared and not astray.has(sensor) { uncleared.add(sensor) }
  }

  uncleared
}
