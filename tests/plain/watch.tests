// The watch, with every sensor rebuilt, and every tie checked at every reading.

import racksensors { Breakaway, Window }
import random

import /src/line { Line }

import ./fit
import ./shapes

data Tie { companion: Size, line: Line, is_usual: Bool }
data Parting { first_sample: Size, deviation: Int }
data Check { tie: Tie, parting: Parting? }

pub type PlainWatch {
  racks: List<Int>,
  margin: u32,
  min_readings: Int,
  ties: List<List<Tie>>,
  is_astray: List<Bool>,
  windows: Size = 0,
}

pub fn PlainWatch.new(racks: [Int], margin: u32, min_readings: Int) -> PlainWatch {
  PlainWatch {
    racks,
    margin,
    min_readings,
    ties: racks.map(_ => List<Tie>()),
    is_astray: racks.map(_ => false),
  }
}

// Returns none if the window is refused.
pub fn PlainWatch.observe(edit self, window: Window) -> List<Breakaway>? {
  if window.samples == 0 { return List<Breakaway>() }
  if window.samples < 60 and @ties.flatten().all(tie => not tie.is_usual) { return none }

  readings = List.filled_by(window.sensors(), sensor => window.readings(sensor))
  checks = List.filled_by(@ties.size, sensor => @ties[sensor].map(tie => {
    scaled = Int(window.tolerance(tie.companion)) * Int(tie.line.scale).abs()
    limit = max(Int(@margin), window.tolerance(sensor) + (scaled + 65_535) / 65_536)
    Check { tie, parting: @parting(tie.line, readings[sensor], readings[tie.companion], limit) }
  }))

  is_doubted =
    List.filled_by(checks.size, i => @is_astray[i] or @ties[i].all(tie => not tie.is_usual))
  var verdicts = List.filled_by(checks.size, sensor => vote(sensor, checks, is_doubted))
  for _ in 0..8 {
    is_suspect = List.filled_by(checks.size, i => is_doubted[i] or verdicts[i] is not none)
    verdicts = List.filled_by(checks.size, sensor => vote(sensor, checks, is_suspect))
  }

  @is_astray = verdicts.map(each => each is not none)
  breakaways = Set.of(@racks).keys().sorted().filter_map(rack => @breakaway(rack, verdicts))
  if window.samples < 60 {
    @ties = List.filled_by(@ties.size, sensor => @still_wanted(sensor))
    return breakaways
  }

  listed = breakaways.map(each => each.rack)
  heads = List.filled_by(window.sensors(), i => if window.role(i) is :follower(leader) {
    leader
  } else {
    i
  })

  for sensor, own in checks {
    @ties[sensor] = @kept(sensor, own)
    group = List<Size>.filled_by(heads.size, i => i).filter(i => heads[i] == heads[sensor])
    if not listed.has(@racks[sensor]) { @recruit(sensor, group, readings, listed) }
  }

  @windows += 1
  breakaways
}

pub fn PlainWatch.companions(self, rack: Int) -> List<Int> {
  var found = Set<Int>()
  for sensor, ties in @ties {
    for tie in ties {
      if @is_astray[tie.companion] and not @is_astray[sensor] { continue }
      if @racks[sensor] == rack and tie.is_usual { found.add(@racks[tie.companion]) }
    }
  }

  found.keys().sorted()
}

fn PlainWatch.parting(self, line: Line, own: [i32], other: [i32], limit: Int) -> Parting? {
  residuals = List.filled_by(own.size, at => own[at] - fit.predict(line, other[at]))
  if residuals.count(each => each.abs() > limit) < min(@min_readings, own.size) { return none }

  first_sample = try residuals.find_where(each => each.abs() > limit)
  Parting { first_sample, deviation: try residuals.min_by(each => -each.abs()) }
}

fn has_witness(sensor: Size, checks: [List<Check>], is_suspect: [Bool]) -> Bool {
  for other, own in checks {
    for Check { tie, parting } in own {
      if tie.companion == sensor and tie.is_usual and parting is none and not is_suspect[other] {
        return true
      }
    }
  }

  false
}

fn vote(sensor: Size, checks: [List<Check>], is_suspect: [Bool]) -> Parting? {
  usual = checks[sensor].filter(check => check.tie.is_usual)
  trusted = usual.filter(check => not is_suspect[check.tie.companion])
  if trusted.is_empty() and has_witness(sensor, checks, is_suspect) { return none }

  voters = if trusted.is_empty() { usual } else { trusted }
  partings = voters.filter_map(check => check.parting)
  if 2 * partings.size <= voters.size { return none }
  partings.min_by(parting => parting.deviation.abs())
}

fn PlainWatch.breakaway(self, rack: Int, verdicts: [Parting?]) -> Breakaway? {
  sensors = List<Size>
    .filled_by(@racks.size, i => i)
    .filter(i => @racks[i] == rack and verdicts[i] is not none)
  partings = sensors.filter_map(sensor => verdicts[sensor])
  first_sample = try partings.map(each => each.first_sample).min()
  deviation = try partings.map(each => each.deviation).min_by(each => -each.abs())
  Breakaway { rack, sensors, first_sample, deviation }
}

fn PlainWatch.kept(self, sensor: Size, checks: [Check]) -> List<Tie> {
  if @is_astray[sensor] {
    return checks.map(check => check.tie).filter(tie => tie.is_usual)
  }

  var ties = List<Tie>()
  for Check { tie, parting } in checks {
    if @is_wanted(tie, ties) and (tie.is_usual or parting is none) {
      ties.push(Tie { ..tie, is_usual: true })
    }
  }

  ties
}

fn PlainWatch.still_wanted(self, sensor: Size) -> List<Tie> {
  if @is_astray[sensor] { return @ties[sensor] }

  var ties = List<Tie>()
  for tie in @ties[sensor] {
    if @is_wanted(tie, ties) { ties.push(tie) }
  }

  ties
}

fn PlainWatch.is_wanted(self, tie: Tie, older: [Tie]) -> Bool {
  older.size < 5 or (@sound(older) < 5 and not @is_astray[tie.companion])
}

fn PlainWatch.sound(self, ties: [Tie]) -> Int { ties.count(tie => not @is_astray[tie.companion]) }

fn PlainWatch.recruit(
  edit self,
  sensor: Size,
  group: [Size],
  readings: [List<i32>],
  listed: [Int],
) {
  interviews = min(group.size, 16)
  bounds = List.filled_by(interviews + 1, i => i * group.size / interviews)
  var rng = random.new(sensor)
  for i in 0..interviews {
    stretch = i * 23 % interviews
    place = bounds[stretch] + rng.below(bounds[stretch + 1] - bounds[stretch])
    other = group[(sensor + @windows + place) % group.size]
    taken = @ties[sensor].map(tie => @racks[tie.companion]) + listed + [@racks[sensor]]
    if @sound(@ties[sensor]) == 5 or taken.has(@racks[other]) { continue }

    line = fit.fit(shapes.points(readings[other]), shapes.points(readings[sensor]), @margin / 2)
      else continue
    if @parting(line, readings[sensor], readings[other], @margin / 2) is none {
      @ties[sensor].push(Tie { companion: other, line, is_usual: false })
    }
  }
}
