// The sensors that might still shrink, and what they'd be likely to save under each leader.
//
// A leader is only tried for a seeker if their mismatch is under the seeker's bar. A seeker's stake
// is the most that it could save.

import bitset { BitSet }
import parallel

import ./clusters { Clusters }
import ./lanes { width }
import ./neighborhood { Kept, Neighborhood, Terms, first_bar }
import ./queue { Candidate }
import ./sketch { Batch, Shape }

// An estimate adds up this many seekers at a time, and then adds up those parts.
const chunk_size = 128

// A larger neighborhood isn't kept, or memory would grow with the square of the sensor count. Its
// members are compared with their neighbors again each time.
const default_max_neighbors = 4096

// A position in one of the neighborhoods.
data Place { neighborhood: Size, position: Size }

// Where a candidate's neighbors are kept.
type Member = neighborhood(Place) | crowd(Size)

pub type Seekers {
  shapes: [Shape],
  sensors: List<Size>,
  chunk_ends: List<Size> = [],
  neighborhoods: List<Neighborhood> = [],
  crowds: List<BitSet> = [],

  // These have an item for each of the window's sensors. The bar is 0 for one that isn't a seeker.
  bars: List<F32>,
  rates: List<F32>,
  costs: List<F32>,
  as_member: List<Member?>,

  // Each sensor's places as a neighbor, which are in `places` from its start up to the next one's.
  places: List<Place> = [],
  place_starts: List<Size> = [],
}

// A seeker's new terms, and its cost as a leader. It stops being one if its stake is 0.
pub data Change { sensor: Size, bar: F32, stake: Size, cost: F32 }

// Returns the seekers, and those of them that are likely to make a profit as leaders.
pub fn Seekers.survey(
  shapes: [Shape],
  stakes: [Size],
  costs: [F32],
  max_neighbors: Size = default_max_neighbors,
) -> (Seekers, List<Candidate>) {
  var seekers = Seekers {
    shapes,
    sensors: List<Size>.filled_by(stakes.size, i => i).filter(i => stakes[i] > 0),
    bars: stakes.map(stake => if stake > 0 { first_bar } else { 0.0 }),
    rates: stakes.map(stake => F32(stake) / first_bar),
    costs,
    as_member: List<Member?>.filled(stakes.size, none),
  }

  var terms = seekers.rates.map(rate => Terms { bar: first_bar, rate, chunk: 0 })
  for position, sensor in seekers.sensors { terms[sensor].chunk = position / chunk_size }

  sensors = copy seekers.sensors
  clusters = Clusters.of(shapes, sensors)
  groups = clusters.groups()
  surveys = parallel.map(groups, group => {
    members = clusters.members(group)
    own_costs = members.map(sensor => costs[sensor])
    neighborhood.survey(shapes, terms, members, own_costs, clusters.near(group), max_neighbors)
  })

  var candidates = List<Candidate>()
  for i, survey in take surveys {
    members = clusters.members(groups[i])
    for k, profit in survey.profits {
      if profit > 0.0 { candidates.push(Candidate { sensor: members[k], profit }) }
    }

    seekers.keep(members, take survey.kept)
  }

  seekers.find_places()
  seekers.find_chunk_ends()
  (seekers, candidates)
}

fn Seekers.keep(edit self, members: [Size], take kept: Kept) {
  match take kept {
    :neighborhood(found) => {
      for position, sensor in members {
        @as_member[sensor] =
          Member.neighborhood(Place { neighborhood: @neighborhoods.size, position })
      }

      @neighborhoods.push(found)
    }
    :crowd(neighbors) => {
      for sensor in members { @as_member[sensor] = Member.crowd(@crowds.size) }
      @crowds.push(neighbors)
    }
    :nothing => {}
  }
}

fn Seekers.member(self, candidate: Size) -> Member {
  @as_member[candidate] else panic("a candidate's neighbors were kept")
}

fn Seekers.find_places(edit self) {
  // Each of these is first a count, then an end, and then steps back to the start.
  var starts = List<Size>.filled(@shapes.size + 1, 0)
  for found in @neighborhoods {
    for sensor in found.neighbors { starts[sensor] += 1 }
  }

  for sensor in 1..starts.size { starts[sensor] += starts[sensor - 1] }
  @places = List.filled(starts[@shapes.size], Place { neighborhood: 0, position: 0 })
  for number, found in @neighborhoods {
    for position, sensor in found.neighbors {
      starts[sensor] -= 1
      @places[starts[sensor]] = Place { neighborhood: number, position }
    }
  }

  @place_starts = starts
}

fn Seekers.find_chunk_ends(edit self) {
  @chunk_ends.clear()
  for position in chunk_size..@sensors.size by chunk_size { @chunk_ends.push(@sensors[position]) }
  @chunk_ends.push(@shapes.size)
}

pub fn Seekers.bar(self, sensor: Size) -> F32 { @bars[sensor] }

// Returns those of up to 16 candidates that would still make a profit as leaders.
pub fn Seekers.estimate(self, batch: [Size]) -> List<Candidate> {
  require batch.size <= width

  for sensor in batch {
    :neighborhood(place) = @member(sensor) else continue
    found = @neighborhoods[place.neighborhood]
    row = found.row(place.position)
    for tile in found.open_tiles { row.prefetch(tile) }
  }

  var candidates = List<Candidate>(), crowded = List<Size>(), neighbors = BitSet()
  for sensor in batch {
    match @member(sensor) {
      :neighborhood(place) => {
        found = @neighborhoods[place.neighborhood]
        profit = found.profit(place.position, @costs[sensor], @chunk_ends) else continue
        candidates.push(Candidate { sensor, profit })
      }
      :crowd(number) => {
        crowded.push(sensor)
        neighbors.add_all(@crowds[number])
      }
    }
  }

  if crowded.is_empty() { return candidates }

  shapes = Batch<width>.of(@shapes, crowded)
  parts = @map_chunks(neighbors, chunk => @savings(chunk, shapes))
  for lane, sensor in crowded {
    var profit = -@costs[sensor]
    for part in parts { profit += part[lane] }
    if profit > 0.0 { candidates.push(Candidate { sensor, profit }) }
  }

  candidates
}

// Calls f on all cores, with those of each chunk of seekers that are in a crowd.
inline fn Seekers.map_chunks<T: Owned>(self, crowd: BitSet, f: pure fn([Size]) -> T) -> List<T> {
  parallel.map(@sensors.chunks(chunk_size).list(), chunk => {
    var found = List<Size>()
    found.reserve(chunk.size)
    crowd.each_in(chunk[0], chunk[chunk.size - 1] + 1, sensor => {
      if @bars[sensor] > 0.0 { found.push(sensor) }
    })

    f(found)
  })
}

simd fn Seekers.savings(self, chunk: [Size], leaders: Batch<width>) -> [F32; width] {
  var found = [[F32(0.0); width]; chunk_size], sums = [F32(0.0); width]
  leaders.correlate(@shapes, chunk, edit found[..chunk.size])
  for i, sensor in chunk {
    (bar, rate) = (@bars[sensor], @rates[sensor])
    correlations = found[i]
    for lane in 0..width {
      sums[lane] += neighborhood.saving(bar, rate, sketch.to_mismatch(correlations[lane]))
    }
  }

  sums
}

// Returns, in order, each seeker whose mismatch with a leader is under its bar, and that mismatch.
pub fn Seekers.likely_followers(self, leader: Size) -> List<(Size, F32)> {
  place = match @member(leader) {
    :neighborhood(place) => place
    :crowd(number) =>
      return @map_chunks(@crowds[number], chunk => @under_bars(leader, chunk)).flatten()
  }

  found = @neighborhoods[place.neighborhood]
  row = found.row(place.position)
  var near = List<Size>()
  for i in found.open_tiles {
    tile = found.tiles[i]
    for k, bar in tile.bars {
      if bar > 0.0 and row[i][k] < bar + neighborhood.rounding { near.push(tile.sensors[k]) }
    }
  }

  for sensor in near { @shapes.prefetch(sensor) }
  @under_bars(leader, near)
}

fn Seekers.under_bars(self, leader: Size, sensors: [Size]) -> List<(Size, F32)> {
  sensors.filter_map(sensor => {
    mismatch = @shapes[leader].mismatch(@shapes[sensor])
    if sensor != leader and mismatch < @bars[sensor] { (sensor, mismatch) } else { none }
  })
}

// A change to a sensor that isn't a seeker is ignored.
pub fn Seekers.apply(edit self, changes: [Change]) {
  var leaving = List<Size>(), touched = List<Size>()
  for change in changes {
    sensor = change.sensor
    if @bars[sensor] == 0.0 { continue }
    if change.stake == 0 {
      leaving.push(@sensors.partition_point(each => each < sensor))
    }

    @costs[sensor] = change.cost
    bar: F32 = if change.stake == 0 { 0.0 } else { change.bar }
    rate: F32 = if change.stake == 0 { 0.0 } else { F32(change.stake) / bar }
    (@bars[sensor], @rates[sensor]) = (bar, rate)
    for place in @places[@place_starts[sensor]..@place_starts[sensor + 1]] {
      @neighborhoods[place.neighborhood].set_terms(place.position, bar, rate)
      touched.push_unique(place.neighborhood)
    }
  }

  for number in touched { @neighborhoods[number].close_tiles() }
  remove_all(edit @sensors, leaving.sorted())
  @find_chunk_ends()
}

// The positions have to be in order.
fn remove_all(edit items: List<Size>, positions: [Size]) {
  for i, position in positions {
    end = positions.get(i + 1) else items.size
    items.copy_items(position + 1, position - i, end - position - 1)
  }

  items.truncate(items.size - positions.size)
}
