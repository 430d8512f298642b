// The greedy search for leaders, in which each estimate looks at every seeker, and each attempt
// makes a whole record. The package has to choose exactly what this does.

import /src/record { Link }
import /src/series { Series }

import ./fit
import ./records
import ./shapes { Shape }

data Sensor {
  series: Series,
  shape: Shape,
  alone: List<u8>,
  bytes: List<u8>,
  head: Size?,  // Its leader, which for a leader is itself.
}

data Seeker { sensor: Size, bar: F32 }
data Candidate { sensor: Size, profit: F32 }
type Search { sensors: List<Sensor>, seekers: List<Seeker> }

// Returns each sensor's record.
pub fn choose(window: [Series]) -> List<List<u8>> {
  sensors = window.map(given => {
    series = filled(given)
    alone = records.alone(series.readings, series.tolerance)
    shape = shapes.shape_of(series.readings, series.tolerance, not series.missing.is_empty())
    Sensor { series, shape, alone, bytes: alone, head: none }
  })

  var search = Search {
    seekers: List.filled_by(sensors.size, sensor => Seeker { sensor, bar: 0.8 }),
    sensors,
  }

  search.drop_seekers()
  search.add_leaders()
  search.disband_losers()
  search.place_loners()
  search.sensors.map(each => each.bytes)
}

// Each missing reading repeats the last one that's there, or else the first.
fn filled(series: Series) -> Series {
  present = present_in(series.readings.size, series.missing)
  readings = List.filled_by(series.readings.size, at => {
    count = present.partition_point(each => each <= at)
    if present.get(max(count - 1, 0)) is some(source) { series.readings[source] } else { i32(0) }
  })

  Series { ..series, readings }
}

fn present_in(samples: Size, missing: [Size]) -> List<Size> {
  if missing.is_empty() { return List<Size>.filled_by(samples, at => at) }
  marked = Set.of(missing)
  List<Size>.filled_by(samples, at => at).filter(at => not marked.has(at))
}

fn Search.stake(self, sensor: Size) -> Size {
  if @sensors[sensor].head == sensor { 0 } else { max(@sensors[sensor].bytes.size - 8, 0) }
}

fn Search.drop_seekers(edit self) {
  @seekers = @seekers.filter(seeker => @stake(seeker.sensor) > 0)
}

fn Search.add_leaders(edit self) {
  var queue = @seekers.map(seeker => Candidate { sensor: seeker.sensor, profit: F32.infinity() })
  while not queue.is_empty() {
    batch = queue.first_items(16).map(candidate => candidate.sensor)
    queue.remove_range(0, batch.size)
    queue.append(batch.map(sensor => @estimate(sensor)).filter(candidate => candidate.profit > 0.0))
    queue.sort_by(candidate => (-candidate.profit, candidate.sensor))
    if not queue.is_empty() and batch.has(queue[0].sensor) { @try_leader(queue.remove(0).sensor) }
  }
}

fn Search.estimate(self, sensor: Size) -> Candidate {
  own = @sensors[sensor]
  cost = records.exact_size_floor(own.series.readings) - own.bytes.size
  var profit = -F32(max(cost, 0) + @stake(sensor))
  for chunk in @seekers.chunks(128) {
    var part = F32(0.0)
    for seeker in chunk {
      mismatch = shapes.mismatch(@sensors[seeker.sensor].shape, own.shape)
      part += F32(@stake(seeker.sensor)) / seeker.bar * max(seeker.bar - mismatch, 0.0)
    }

    profit += part
  }

  Candidate { sensor, profit }
}

fn Search.try_leader(edit self, leader: Size) {
  var attempts = List<(Size, F32, List<u8>?)>(), savings = 0
  for position, seeker in @seekers {
    mismatch = shapes.mismatch(@sensors[leader].shape, @sensors[seeker.sensor].shape)
    if seeker.sensor == leader or mismatch >= seeker.bar { continue }
    attempt = @as_follower(seeker.sensor, leader)
    if attempt is some(bytes) {
      savings += max(@sensors[seeker.sensor].bytes.size - bytes.size, 0)
    }

    attempts.push((position, mismatch, attempt))
  }

  exact = records.alone(@sensors[leader].series.readings, 0)
  is_chosen = savings > max(exact.size - @sensors[leader].bytes.size, 0)
  if is_chosen {
    (@sensors[leader].bytes, @sensors[leader].head) = (exact, leader)
  }

  for (position, mismatch, attempt) in attempts {
    Seeker { sensor, bar } = @seekers[position]
    has_moved = is_chosen and attempt is some(bytes) and @offer(sensor, leader, bytes)
    @seekers[position].bar = 0.85 * if has_moved { mismatch } else { (bar * mismatch).sqrt() }
  }

  @drop_seekers()
}

fn Search.as_follower(self, sensor: Size, leader: Size) -> List<u8>? {
  Series { tolerance, readings, missing, .. } = @sensors[sensor].series
  xs = @sensors[leader].series.readings
  shared = present_in(xs.size, missing + @sensors[leader].series.missing)
  line = try fit.fit(
    shapes.points(shared.map(at => xs[at])),
    shapes.points(shared.map(at => readings[at])),
    tolerance,
  )
  records.following(readings, tolerance, Link { leader, line }, xs, missing)
}

fn Search.offer(edit self, sensor: Size, leader: Size, bytes: [u8]) -> Bool {
  if bytes.size >= @sensors[sensor].bytes.size { return false }
  @sensors[sensor].bytes = bytes
  @sensors[sensor].head = leader
  true
}

fn Search.disband_losers(edit self) {
  for leader in 0..@sensors.size {
    group = @sensors.filter(each => each.head == leader)
    if group.size > 1 and group.sum(each => each.alone.size - each.bytes.size) > 0 { continue }
    for edit each in @sensors {
      if each.head == leader { each = Sensor { ..each, bytes: each.alone, head: none } }
    }
  }
}

fn Search.place_loners(edit self) {
  leaders = List<Size>.filled_by(@sensors.size, i => i).filter(i => @sensors[i].head == i)
  for sensor in 0..@sensors.size {
    if @sensors[sensor].head is not none or @stake(sensor) == 0 { continue }
    closest = leaders.sorted_by(i => shapes.mismatch(@sensors[sensor].shape, @sensors[i].shape))
    for leader in closest.first_items(3) {
      if @as_follower(sensor, leader) is some(bytes) { _ = @offer(sensor, leader, bytes) }
    }
  }
}
