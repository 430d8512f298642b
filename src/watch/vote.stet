// Decides which sensors are astray, from how they compared with their companions.

part of watch

// A vote could go back and forth forever, though it nearly always settles before this.
const max_revotes = 8

// Returns the sensors that are found astray, in order. Then come any others that were astray, and
// are still away from the sound ones, though their own companions can't say how far.
fn Watch.verdicts(self, troubles: Troubles, window: Window) -> (List<(Size, Parting)>, Set<Size>) {
  proved require troubles.sensors() == @racks.size
  claim never panics
  claim every verdict in result.0 { verdict.0 < @racks.size }

  if troubles.all.is_empty() { return ([], Set()) }

  was_astray = @astray_mask()
  standings = camps.standings(@bonds(troubles, window), @racks, was_astray)

  // Keeping in step with failed companions isn't enough to clear these.
  is_accused =
    List.filled_by(@racks.size, sensor => was_astray[sensor] or standings[sensor] is :outside)
  var all = troubles.all.map(trouble => without_false_stand_ins(trouble, standings))
  for sensor, ties in @ties {
    if is_accused[sensor] and not troubles.has(sensor) {
      all.push(@trouble(sensor, List<Parting?>.filled(ties.size, none), window))
    }
  }

  is_doubted = @doubts(standings, was_astray)
  var verdicts = judge(all, is_doubted)
  accused = all.filter(trouble => is_accused[trouble.sensor])
  add_accomplices(edit verdicts, accused, is_doubted, @strictness.margin)

  found = Set.of(verdicts.map(verdict => verdict.0))
  var uncleared = Set<Size>()
  for trouble in accused {
    sensor = trouble.sensor
    if was_astray[sensor] and is_still_away(trouble, standings) and not found.has(sensor) {
      uncleared.add(sensor)
    }
  }

  (verdicts.sorted_by(verdict => verdict.0), uncleared)
}

// Its camp has left, and it kept in step with no companion in the majority.
fn is_still_away(trouble: Trouble, standings: [Standing]) -> Bool {
  proved require trouble.is_among(standings.size)

  standings[trouble.sensor] is :outside and not trouble.checks.any(check => {
    check.can_vote() and check.parting is none and standings[check.tie.companion] is :in_majority
  })
}

// Stand-ins are left out, since they're learned while something is wrong.
fn Watch.bonds(self, troubles: Troubles, window: Window) -> List<Bond> {
  proved require troubles.sensors() == @racks.size
  claim never panics
  claim camps.are_among(result, @racks.size)

  parallel
    .filled_by(@racks.size, sensor => {
      @ties[sensor].first_items(max_companions).filter_map(tie => {
        if not tie.is_usual { return none }

        outcome = @outcome(sensor, tie.companion, troubles, window)
        Bond { sensor, companion: tie.companion, outcome, is_weak: tie.is_weak() }
      })
    })
    .flatten()
}

// A stand-in's line is wrong if it was learned while either sensor had a fault that wasn't listed.
// So one in the majority doesn't vote against where the sensor's own companions put it.
fn without_false_stand_ins(trouble: Trouble, standings: [Standing]) -> Trouble {
  proved require trouble.is_among(standings.size)
  claim never panics
  claim result.is_among(standings.size)

  var checks = trouble.checks.first_items(max_companions).map(check => check)
  is_placed = checks.any(check => check.can_vote())
  for check in trouble.checks[checks.size..] {
    denied = if check.parting is none { Standing.outside } else { Standing.in_majority }
    is_false =
      standings[check.tie.companion] is :in_majority and standings[trouble.sensor] == denied
    if not (is_placed and is_false) { checks.push(check) }
  }

  Trouble { sensor: trouble.sensor, checks, witnesses: trouble.witnesses }
}

// Returns whether each sensor is a suspect from the start. It is if it wasn't compared with a usual
// companion that could show that it has failed. Otherwise its zone's majority decides, and only
// where that says nothing does it count that it was astray in the last window.
fn Watch.doubts(self, standings: [Standing], was_astray: [Bool]) -> List<Bool> {
  proved require standings.size == @racks.size == was_astray.size
  claim result.size == @racks.size

  List.filled_by(@racks.size, sensor => {
    @coverage[sensor] is not :compared or match standings[sensor] {
      :in_majority => false
      :outside => true
      :unknown => was_astray[sensor]
    }
  })
}

// Adds each accused sensor that only has suspects to vote on it, and kept in step with one that's
// astray. It's then off by as much as its line makes of that one's deviation.
fn add_accomplices(
  edit verdicts: List<(Size, Parting)>,
  accused: [Trouble],
  is_doubted: [Bool],
  margin: u32,
) {
  proved require every trouble in accused { trouble.is_among(is_doubted.size) }
  proved require every verdict in verdicts { verdict.0 < is_doubted.size }
  claim never panics
  claim every verdict in verdicts { verdict.0 < is_doubted.size }

  for _ in 0..max_revotes {
    astray = Map.of(verdicts, verdict => verdict)
    found = accused.filter_map(trouble => {
      voters = trouble.checks.filter(check => check.can_vote())
      has_sound_voter = voters.any(check => {
        not is_doubted[check.tie.companion] and not astray.has(check.tie.companion)
      })

      if has_sound_voter or astray.has(trouble.sensor) { return none }

      shared = voters
        .filter(check => check.parting is none)
        .filter_map(check => check.tie.passed_on(try astray.get(check.tie.companion)))
        .filter(parting => parting.deviation.abs() > margin)
      (trouble.sensor, try shared.min_by(parting => parting.deviation.abs()))
    })

    if found.is_empty() { break }
    verdicts.extend(found)
  }
}

// Returns the sensors that are astray. Failed racks could outvote a sound one, or vouch for each
// other. So the vote is held again, with the sensors that lost it as suspects too, until it
// settles.
fn judge(troubles: [Trouble], is_doubted: [Bool]) -> List<(Size, Parting)> {
  proved require every trouble in troubles { trouble.is_among(is_doubted.size) }
  claim never panics
  claim every verdict in result { verdict.0 < is_doubted.size }

  var verdicts = losers(troubles, is_doubted)
  for _ in 0..max_revotes {
    var is_suspect = copy is_doubted
    for (sensor, _) in verdicts { is_suspect[sensor] = true }

    next = losers(troubles, is_suspect)
    if next == verdicts { break }
    verdicts = next
  }

  verdicts
}

fn losers(troubles: [Trouble], is_suspect: [Bool]) -> List<(Size, Parting)> {
  proved require every trouble in troubles { trouble.is_among(is_suspect.size) }
  claim never panics
  claim every verdict in result { verdict.0 < is_suspect.size }

  troubles.filter_map(trouble => { (trouble.sensor, try vote(trouble, is_suspect)) })
}

// If all of the companions that can vote are suspects, one witness that isn't is enough to clear
// it. Suspects only vote if there's nobody else.
fn vote(trouble: Trouble, is_suspect: [Bool]) -> Parting? {
  checks = trouble.checks
  has_voters = checks.any(check => check.can_vote() and not is_suspect[check.tie.companion])
  if not has_voters and trouble.witnesses.any(witness => not is_suspect[witness]) { return none }
  verdict(checks, companion => not has_voters or not is_suspect[companion])
}

// A sensor is astray if it parted from most of the usual companions that can vote. Returns the
// mildest of those partings, as a worse one may be partly the companion's doing.
fn verdict(checks: [Check], can_vote: fn(Size) -> Bool) -> Parting? {
  voters = checks.filter(check => check.can_vote() and can_vote(check.tie.companion))
  partings = voters.filter_map(check => check.parting)
  if 2 * partings.size <= voters.size { return none }
  partings.min_by(parting => parting.deviation.abs())
}
