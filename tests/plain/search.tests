// The greedy search for leaders, in which each estimate looks at every seeker, and each attempt
// makes a whole record. The package has to choose exactly what this does.

import /src/line { Line }
import /src/record { Link }
import /src/series { Series }

import ./fit
import ./records
import ./shapes { Shape }

data Sensor {
  series: Series,
  shape: Shape,
  alone: List<u8>,
  bytes: List<u8>,
  head: Size?,  // Its leader, which for a leader is itself.
}

data Seeker { sensor: Size, bar: F32 }
data Candidate { sensor: Size, profit: F32 }
type Search { sensors: List<Sensor>, seekers: List<Seeker> }

// Returns each sensor's record.
pub fn choose(window: [Series]) -> List<List<u8>> {
  sensors = window.map(given => {
    series = filled(given)
    alone = records.alone(series.readings, series.tolerance)
    shape = shapes.shape_of(series.readings, series.tolerance, not series.missing.is_empty())
    Sensor { series, shape, alone, bytes: alone, head: none }
  })

  var search = Search { sensors, seekers: [] }
  search.follow_names()
  search.place_loners()
  search.add_leaders()
  search.disband_losers()
  if window.any(each => each.leader is some(leader) and search.sensors[leader].head is none) {
    search.add_leaders()
    search.disband_losers()
  }

  search.place_loners()
  search.sensors.map(each => each.bytes)
}

// Each missing reading repeats the last one that's there, or else the first.
fn filled(series: Series) -> Series {
  present = present_in(series.readings.size, series.missing)
  readings = List.filled_by(series.readings.size, at => {
    count = present.partition_point(each => each <= at)
    if present.get(max(count - 1, 0)) is some(source) { series.readings[source] } else { i32(0) }
  })

  Series { ..series, readings }
}

fn present_in(samples: Size, missing: [Size]) -> List<Size> {
  if missing.is_empty() { return List<Size>.filled_by(samples, at => at) }
  marked = Set.of(missing)
  List<Size>.filled_by(samples, at => at).filter(at => not marked.has(at))
}

fn Search.follow_names(edit self) {
  var names = List<(Size, Size, List<u8>)>()
  for sensor, own in @sensors {
    leader = own.series.leader else continue
    bytes = @as_follower(sensor, leader) else continue
    if bytes.size < own.alone.size { names.push((sensor, leader, bytes)) }
  }

  for is_named in [false, true] {
    for (sensor, leader, bytes) in names {
      if names.any(name => name.1 == sensor) != is_named { continue }
      if @sensors[sensor].head is none and (@sensors[leader].head else leader) == leader {
        @lead(leader)
        _ = @offer(sensor, leader, bytes)
      }
    }
  }

  for leader in @sensors.filter_map(each => each.series.leader) {
    if @sensors[leader].head is none { @lead(leader) }
  }
}

fn Search.lead(edit self, leader: Size) {
  @sensors[leader].bytes = records.alone(@sensors[leader].series.readings, 0)
  @sensors[leader].head = leader
}

fn Search.stake(self, sensor: Size) -> Size {
  if @sensors[sensor].series.leader is not none { return 0 }
  if @sensors[sensor].head == sensor { 0 } else { max(@sensors[sensor].bytes.size - 8, 0) }
}

fn Search.drop_seekers(edit self) {
  @seekers = @seekers.filter(seeker => @stake(seeker.sensor) > 0)
}

fn Search.add_leaders(edit self) {
  @seekers = List.filled_by(@sensors.size, sensor => Seeker { sensor, bar: 0.8 })
  @drop_seekers()
  var queue = @seekers.map(seeker => Candidate { sensor: seeker.sensor, profit: F32.infinity() })
  while not queue.is_empty() {
    batch = queue.first_items(16).map(candidate => candidate.sensor)
    queue.remove_range(0, batch.size)
    queue.append(batch.map(sensor => @estimate(sensor)).filter(candidate => candidate.profit > 0.0))
    queue.sort_by(candidate => (-candidate.profit, candidate.sensor))
    if not queue.is_empty() and batch.has(queue[0].sensor) { @try_leader(queue.remove(0).sensor) }
  }
}

fn Search.estimate(self, sensor: Size) -> Candidate {
  own = @sensors[sensor]
  cost = records.exact_size_floor(own.series.readings) - own.bytes.size
  var profit = -F32(max(cost, 0) + @stake(sensor))
  for chunk in @seekers.chunks(128) {
    var part = F32(0.0)
    for seeker in chunk {
      mismatch = shapes.mismatch(@sensors[seeker.sensor].shape, own.shape)
      part += F32(@stake(seeker.sensor)) / seeker.bar * max(seeker.bar - mismatch, 0.0)
    }

    profit += part
  }

  Candidate { sensor, profit }
}

fn Search.try_leader(edit self, leader: Size) {
  var attempts = List<(Size, F32, List<u8>?)>(), savings = 0
  for position, seeker in @seekers {
    mismatch = shapes.mismatch(@sensors[leader].shape, @sensors[seeker.sensor].shape)
    if seeker.sensor == leader or mismatch >= seeker.bar { continue }
    attempt = @as_follower(seeker.sensor, leader)
    if attempt is some(bytes) {
      savings += max(@sensors[seeker.sensor].bytes.size - bytes.size, 0)
    }

    attempts.push((position, mismatch, attempt))
  }

  exact = records.alone(@sensors[leader].series.readings, 0)
  is_chosen = savings > max(exact.size - @sensors[leader].bytes.size, 0)
  if is_chosen { @lead(leader) }

  for (position, mismatch, attempt) in attempts {
    Seeker { sensor, bar } = @seekers[position]
    has_moved = is_chosen and attempt is some(bytes) and @offer(sensor, leader, bytes)
    @seekers[position].bar = 0.85 * if has_moved { mismatch } else { (bar * mismatch).sqrt() }
  }

  @drop_seekers()
}

fn Search.as_follower(self, sensor: Size, leader: Size) -> List<u8>? {
  Series { tolerance, readings, missing, leader: named } = @sensors[sensor].series
  xs = @sensors[leader].series.readings
  shared = present_in(xs.size, missing + @sensors[leader].series.missing)
  from = shapes.points(shared.map(at => xs[at]))
  to = shapes.points(shared.map(at => readings[at]))
  fitted = if named == leader {
    fit.line_despite_strays(from, to, tolerance)
  } else {
    fit.cheapest_line(from, to, tolerance)
  }

  line = fitted else {
    if named != leader or shared.is_empty() { return none }
    Line { scale: 65_536, offset: Int(to.sorted()[to.size / 2]) - from[0] }
  }

  records.following(readings, tolerance, Link { leader, line }, xs, missing)
}

fn Search.offer(edit self, sensor: Size, leader: Size, bytes: [u8]) -> Bool {
  if bytes.size >= @sensors[sensor].bytes.size { return false }
  @sensors[sensor].bytes = bytes
  @sensors[sensor].head = leader
  true
}

fn Search.leaders(self) -> List<Size> {
  List<Size>.filled_by(@sensors.size, i => i).filter(i => @sensors[i].head == i)
}

fn Search.saving(self, leader: Size) -> Int {
  @sensors.sum(each => if each.head == leader { each.alone.size - each.bytes.size } else { 0 })
}

fn Search.disband(edit self, leader: Size) {
  for edit each in @sensors {
    if each.head == leader { each = Sensor { ..each, bytes: each.alone, head: none } }
  }
}

fn Search.disband_losers(edit self) {
  for leader in @leaders() {
    is_named = @sensors.any(each => each.head == leader and each.series.leader == leader)
    pays = @sensors.count(each => each.head == leader) > 1 and @saving(leader) > 0
    if not is_named and not pays { @disband(leader) }
  }

  while @sensors.sum(each => each.bytes.size) > @sensors.sum(each => each.alone.size) {
    @disband(@leaders().sorted_by(leader => (@saving(leader), -leader))[0])
  }
}

fn Search.place_loners(edit self) {
  leaders = @leaders()
  for sensor in 0..@sensors.size {
    named = @sensors[sensor].series.leader
    if @sensors[sensor].head is not none or (named is none and @stake(sensor) == 0) { continue }
    closest = leaders
      .filter(i => (named else i) == i)
      .sorted_by(i => shapes.mismatch(@sensors[sensor].shape, @sensors[i].shape))
    for leader in closest.first_items(3) {
      if @as_follower(sensor, leader) is some(bytes) { _ = @offer(sensor, leader, bytes) }
    }
  }
}
