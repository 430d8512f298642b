// The watch, with every sensor rebuilt, and every tie checked at every reading.

import racksensors { Breakaway, Unchecked, Window }
import random

import /src/camps { Bond, Outcome, Standing }
import /src/line { Line }

import ./camps as plain_camps
import ./fit
import ./shapes

data Tie { companion: Size, line: Line, is_usual: Bool }
data Parting { first_sample: Size, deviation: Int }
data Check { tie: Tie, shared: Int, is_calm: Bool, parting: Parting? }

pub type PlainWatch {
  racks: List<Int>,
  margin: u32,
  min_readings: Int,
  ties: List<List<Tie>>,
  is_astray: List<Bool>,
  is_silent: List<Bool> = [],
  deviations: Map<Int, Int> = Map(),
  pub readonly unchecked: List<Unchecked>,
  windows: Size = 0,
}

pub fn PlainWatch.new(racks: [Int], margin: u32, min_readings: Int) -> PlainWatch {
  PlainWatch {
    racks,
    margin,
    min_readings,
    ties: racks.map(_ => List<Tie>()),
    is_astray: racks.map(_ => false),
    unchecked: Set.of(racks).keys().sorted().map(rack => Unchecked { rack, reason: :no_companion }),
  }
}

// Returns none if the window is refused.
pub fn PlainWatch.observe(edit self, window: Window) -> List<Breakaway>? {
  if window.samples == 0 { return List<Breakaway>() }
  if window.samples < 60 and @ties.flatten().all(tie => not tie.is_usual) { return none }

  readings = List.filled_by(window.sensors(), sensor => window.readings_with_gaps(sensor))
  enough = min(@min_readings, window.samples)
  @is_silent = readings.map(own => own.count(each => each is not none) < enough)
  checks = List.filled_by(@ties.size, sensor => @ties[sensor].map(tie => {
    scaled = Int(window.tolerance(tie.companion)) * Int(tie.line.scale).abs()
    limit = max(Int(@margin), window.tolerance(sensor) + (scaled + 65_535) / 65_536)
    pairs = pairs_of(readings[sensor], readings[tie.companion])
    parting = parting_in(pairs, tie.line, limit, enough)
    Check { tie, shared: pairs.size, is_calm: not tie.is_usual and @is_calm(pairs), parting }
  }))

  compared = checks.map(own => own.filter(check => check.tie.is_usual and check.shared >= enough))

  @unchecked = Set.of(@racks).keys().sorted().filter_map(rack => {
    sensors = List<Size>.filled_by(@racks.size, i => i).filter(i => @racks[i] == rack)
    if sensors.any(i => not compared[i].is_empty()) { return none }
    Unchecked {
      rack,
      reason: if sensors.all(i => @is_silent[i]) { :silent } else { :no_companion },
    }
  })

  standings = plain_camps.standings(bonds_in(checks, enough), @racks, @is_astray)
  is_doubted = List.filled_by(checks.size, i => {
    compared[i].is_empty()
      or standings[i] is :outside
      or (@is_astray[i] and standings[i] is not :in_majority)
  })

  ballots = List.filled_by(checks.size, i => @without_false_stand_ins(i, compared[i], standings))
  var verdicts = List.filled_by(checks.size, i => vote(i, ballots[i], compared, is_doubted))
  for _ in 0..8 {
    is_suspect = List.filled_by(checks.size, i => is_doubted[i] or verdicts[i] is not none)
    verdicts = List.filled_by(checks.size, i => vote(i, ballots[i], compared, is_suspect))
  }

  for _ in 0..8 {
    verdicts = List.filled_by(checks.size, i => {
      is_accused = @is_astray[i] or standings[i] is :outside
      if verdicts[i] is not none or not is_accused { return verdicts[i] }
      @shared_parting(ballots[i], verdicts, is_doubted)
    })
  }

  @is_astray = List.filled_by(checks.size, i => {
    is_cleared = standings[i] is not :outside
      or ballots[i].any(
        check => check.parting is none and standings[check.tie.companion] is :in_majority
      )
    verdicts[i] is not none or (@is_astray[i] and (compared[i].is_empty() or not is_cleared))
  })

  breakaways = Set.of(@racks).keys().sorted().filter_map(rack => @breakaway(rack, verdicts))
  for each in breakaways { @deviations[each.rack] = each.deviation }
  if window.samples < 60 {
    @ties = List.filled_by(@ties.size, sensor => @still_wanted(sensor))
    return breakaways
  }

  listed = breakaways.map(each => each.rack)
  heads = List.filled_by(window.sensors(), i => if window.role(i) is :follower(leader) {
    leader
  } else {
    i
  })

  for sensor, own in checks {
    @ties[sensor] = @kept(sensor, own, enough)
    group = List<Size>.filled_by(heads.size, i => i).filter(i => heads[i] == heads[sensor])
    if not listed.has(@racks[sensor]) { @recruit(sensor, group, readings, listed, enough) }
  }

  @windows += 1
  breakaways
}

pub fn PlainWatch.companions(self, rack: Int) -> List<Int> {
  var found = Set<Int>()
  for sensor, ties in @ties {
    for tie in ties {
      if @is_astray[tie.companion] and not @is_astray[sensor] { continue }
      if @racks[sensor] == rack and tie.is_usual { found.add(@racks[tie.companion]) }
    }
  }

  found.keys().sorted()
}

// A sample at which two sensors both have readings.
data Pair { at: Size, own: i32, other: i32 }

fn pairs_of(own: [i32?], other: [i32?]) -> List<Pair> {
  var pairs = List<Pair>()
  for at in 0..own.size {
    if own[at] is some(y) and other[at] is some(x) { pairs.push(Pair { at, own: y, other: x }) }
  }

  pairs
}

// The middle two thirds of either one's points span under a third of the margin.
fn PlainWatch.is_calm(self, pairs: [Pair]) -> Bool {
  [pairs.map(pair => pair.own), pairs.map(pair => pair.other)].any(readings => {
    points = shapes.points(readings).sorted()
    middle = points[points.size / 6..points.size - points.size / 6]
    middle.is_empty() or 3 * (Int(middle[middle.size - 1]) - middle[0]) < @margin
  })
}

fn parting_in(pairs: [Pair], line: Line, limit: Int, enough: Int) -> Parting? {
  residuals = pairs.map(pair => pair.own - fit.predict(line, pair.other))
  if residuals.count(each => each.abs() > limit) < enough { return none }

  first_sample = pairs[try residuals.find_where(each => each.abs() > limit)].at
  Parting { first_sample, deviation: try residuals.min_by(each => -each.abs()) }
}

fn has_witness(sensor: Size, checks: [List<Check>], is_suspect: [Bool]) -> Bool {
  for other, own in checks {
    for Check { tie, parting, .. } in own {
      if tie.companion == sensor and parting is none and not is_suspect[other] { return true }
    }
  }

  false
}

fn bonds_in(checks: [List<Check>], enough: Int) -> List<Bond> {
  var bonds = List<Bond>()
  for sensor, own in checks {
    for Check { tie, shared, parting, .. } in own.first_items(5) {
      var outcome = if parting is none { Outcome.in_step } else { Outcome.parted }
      if shared < enough { outcome = :not_compared }
      is_weak = Int(tie.line.scale).abs() < 57_344
      if tie.is_usual {
        bonds.push(Bond { sensor, companion: tie.companion, outcome, is_weak })
      }
    }
  }

  bonds
}

fn PlainWatch.without_false_stand_ins(
  self,
  sensor: Size,
  compared: [Check],
  standings: [Standing],
) -> List<Check> {
  companions = @ties[sensor].first_items(5)
  if not compared.any(check => companions.has(check.tie)) { return compared }

  compared.filter(check => {
    found = (standings[sensor], standings[check.tie.companion], check.parting is none)
    companions.has(check.tie)
      or found is not (:in_majority, :in_majority, false) | (:outside, :in_majority, true)
  })
}

// A sensor with no sound companion is as far off as an astray one that it kept in step with.
fn PlainWatch.shared_parting(
  self,
  checks: [Check],
  verdicts: [Parting?],
  is_doubted: [Bool],
) -> Parting? {
  var shared = List<Parting>()
  for Check { tie, parting, .. } in checks {
    if verdicts[tie.companion] is some(theirs) {
      deviation = theirs.deviation.mul_div(tie.line.scale, 65_536, :half_even) else continue
      if parting is none and @margin < deviation.abs() <= 1 << 48 {
        shared.push(Parting { ..theirs, deviation })
      }
    } else if not is_doubted[tie.companion] {
      return none
    }
  }

  shared.min_by(each => each.deviation.abs())
}

// It's only given the usual companions that were compared.
fn vote(sensor: Size, usual: [Check], checks: [List<Check>], is_suspect: [Bool]) -> Parting? {
  trusted = usual.filter(check => not is_suspect[check.tie.companion])
  if trusted.is_empty() and has_witness(sensor, checks, is_suspect) { return none }

  voters = if trusted.is_empty() { usual } else { trusted }
  partings = voters.filter_map(check => check.parting)
  if 2 * partings.size <= voters.size { return none }
  partings.min_by(parting => parting.deviation.abs())
}

fn PlainWatch.breakaway(self, rack: Int, verdicts: [Parting?]) -> Breakaway? {
  sensors =
    List<Size>.filled_by(@racks.size, i => i).filter(i => @racks[i] == rack and @is_astray[i])
  partings = sensors.filter_map(sensor => verdicts[sensor])
  if partings.is_empty() and not sensors.is_empty() {
    deviation = @deviations.get(rack) else panic("it was listed")
    return Breakaway { rack, sensors, first_sample: 0, deviation, is_carried_over: true }
  }

  first_sample = try partings.map(each => each.first_sample).min()
  deviation = try partings.map(each => each.deviation).min_by(each => -each.abs())
  Breakaway { rack, sensors, first_sample, deviation }
}

fn PlainWatch.kept(self, sensor: Size, checks: [Check], enough: Int) -> List<Tie> {
  var ties = List<Tie>()
  for Check { tie, shared, is_calm, parting } in checks {
    if not @is_astray[sensor] and not @is_wanted(tie, ties) { continue }
    if tie.is_usual or shared < 60 or shared < enough or is_calm {
      ties.push(tie)
    } else if parting is none and not @is_astray[sensor] {
      ties.push(Tie { ..tie, is_usual: true })
    }
  }

  ties
}

fn PlainWatch.still_wanted(self, sensor: Size) -> List<Tie> {
  if @is_astray[sensor] { return @ties[sensor] }

  var ties = List<Tie>()
  for tie in @ties[sensor] {
    if @is_wanted(tie, ties) { ties.push(tie) }
  }

  ties
}

fn PlainWatch.is_wanted(self, tie: Tie, older: [Tie]) -> Bool {
  older.size < 5 or (@sound(older) < 5 and not @is_astray[tie.companion])
}

fn PlainWatch.sound(self, ties: [Tie]) -> Int {
  ties.count(tie => not @is_astray[tie.companion] and not @is_silent[tie.companion])
}

fn PlainWatch.recruit(
  edit self,
  sensor: Size,
  group: [Size],
  readings: [List<i32?>],
  listed: [Int],
  enough: Int,
) {
  interviews = min(group.size, 16)
  bounds = List.filled_by(interviews + 1, i => i * group.size / interviews)
  var rng = random.new(sensor)
  for i in 0..interviews {
    stretch = i * 23 % interviews
    place = bounds[stretch] + rng.below(bounds[stretch + 1] - bounds[stretch])
    other = group[(sensor + @windows + place) % group.size]
    taken = @ties[sensor].map(tie => @racks[tie.companion]) + listed + [@racks[sensor]]
    if @sound(@ties[sensor]) == 5 or taken.has(@racks[other]) { continue }

    pairs = pairs_of(readings[sensor], readings[other])
    if pairs.size < 60 or pairs.size < enough or @is_calm(pairs) { continue }

    (xs, ys) = (pairs.map(pair => pair.other), pairs.map(pair => pair.own))
    agreed = fit.agreed_line(shapes.points(xs), shapes.points(ys)) else continue
    closest = fit.cheapest_line(shapes.points(xs), shapes.points(ys), @margin / 2) else agreed
    lines = [agreed, closest]
      .filter(line => (Int(line.scale) - agreed.scale).abs() <= Int(agreed.scale).abs() / 16)
      .filter(line => parting_in(pairs, line, @margin / 2, enough) is none)
    if lines.first() is some(line) {
      if @ties[sensor].size == 10 {
        oldest = @ties[sensor][5..].filter(tie => @is_silent[tie.companion])[0]
        @ties[sensor].retain(tie => tie != oldest)
      }

      @ties[sensor].push(Tie { companion: other, line, is_usual: false })
    }
  }
}
