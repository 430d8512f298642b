// Sorts sensors into clusters of similar shapes, to rule out most pairs without comparing them.
// It only saves time: no pair that could match is ever ruled out.
//
// Each cluster is gathered around a pivot, and every sensor is compared with every pivot. Think of
// shapes as vectors of length 1, so that a correlation is a dot product. A sensor a with the pivot
// p is (a.p) p plus a short remainder, and likewise b with the pivot q. Then
//
//   a.b = (a.p)(b.p) + (b.q)(a.q - (a.p)(p.q)) + the dot product of the two remainders
//
// and that last term can't be larger than the product of their lengths.

import masks
import parallel
import cpu/simd512
import sorted/numbers

import ./neighborhood { first_bar }
import ./sketch { Batch, Shape }

// A cluster with more members than this is split into several groups.
const group_size = 128

// How many pivots are chosen, and then compared with every sensor, in one round.
const round_size = 32

// This bounds the table of correlations. Any sensors that are still uncovered become strays.
const max_rounds = 32

// A pivot covers the sensors whose correlation with it is at least this.
const least_cover: F32 = 0.9

// A round that covers fewer sensors than this hasn't paid for itself.
const least_yield = 8 * round_size

// Covers all of the rounding in a bound, many times over.
const slack: F32 = 0.001

// No pair whose correlation is nearer to zero than this can match.
const least_match: F32 = (1.0 - first_bar).sqrt() - slack

type Round = [F32; round_size]

// The table holds a correlation as so many of these, which is precise enough for a bound.
const table_unit: F32 = 1.0 / 32_000.0

type Stored = [i16; round_size]

// A sensor's closest pivot, its correlation with it, and the length of its remainder.
data Home { pivot: Size = 0, along: F32 = 0.0, rest: F32 = 1.0 }

// Its members are in order. Strays have no pivot, and could match anyone.
pub type Group { members: List<Size>, pivot: Size? }

// Sensors are known here by their positions in `sensors`. `table` has a list for each round, with
// each sensor's correlations with that round's pivots.
pub type Clusters {
  sensors: [Size],
  pivots: List<Size> = [],
  table: List<List<Stored>> = [],
  homes: List<Home>,
  clusters: List<Cluster> = [],
  strays: List<Size> = [],
}

// For each round, `reach` has the largest size of any member's correlation with each pivot.
data Cluster { members: List<Size>, longest_rest: F32, reach: List<Round> }

// The sensors have to be in order.
pub fn Clusters.of(shapes: [Shape], sensors: [Size]) -> Clusters {
  var found = Clusters { sensors, homes: List.filled(sensors.size, Home {}) }

  // A flat shape matches nothing, so no pivot could cover it.
  var uncovered = List<Size>.filled_by(sensors.size, i => i)
  uncovered.retain(i => not shapes[sensors[i]].is_flat())
  while not uncovered.is_empty() and found.table.size < max_rounds {
    found.add_round(shapes, pivots_among(shapes, sensors, uncovered))
    before = uncovered.size
    uncovered.retain(i => found.homes[i].along.abs() < least_cover)

    // Each stray has to be compared with everyone, so a last few are worth covering anyway.
    if before - uncovered.size < least_yield and uncovered.size > sensors.size / 16 { break }
  }

  var members = List.filled(found.pivots.size, List<Size>())
  for i, home in found.homes {
    if home.along.abs() >= least_cover { members[home.pivot].push(i) }
  }

  found.clusters = parallel.map(members, each => found.cluster_of(each))
  found.strays = uncovered
  found
}

// Chooses a round's pivots from all over the list, so that none covers another.
fn pivots_among(shapes: [Shape], sensors: [Size], uncovered: [Size]) -> List<Size> {
  var pivots = List<Size>()
  tries = min(uncovered.size, 4 * round_size)
  for i in 0..tries {
    candidate = uncovered[i * uncovered.size / tries]
    shape = shapes[sensors[candidate]]
    if pivots.any(
      pivot => shape.mismatch(shapes[sensors[pivot]]) < 1.0 - least_cover * least_cover
    ) {
      continue
    }

    pivots.push(candidate)
    if pivots.size == round_size { break }
  }

  pivots
}

fn Clusters.add_round(edit self, shapes: [Shape], pivots: [Size]) {
  batch = Batch<round_size>.of(shapes, pivots.map(pivot => @sensors[pivot]))
  first_pivot = @pivots.size
  sensors = @sensors

  var found = parallel.filled_by(sensors.size, _ => [i16(0); round_size]), homes = @homes.take()
  parallel.each_index(sensors.size.ceil_div(group_size), k => {
    some_sensors = sensors.chunk_up_to(k, group_size)
    var correlations = List<Round>.filled(some_sensors.size, [0.0; round_size])
    batch.correlate(shapes, some_sensors, edit correlations)
    move_homes(correlations, first_pivot, edit homes.chunk_up_to(k, group_size))
    store(correlations, edit found.chunk_up_to(k, group_size))
  })

  // A spare lane is correlated with nothing, so it never gets a member.
  @pivots.extend(pivots)
  @pivots.grow_to(first_pivot + round_size, 0)
  @table.push(found)
  @homes = homes
}

simd fn store(found: [Round], edit table: [Stored]) {
  require found.size == table.size

  simd512.enable()
  for i, edit row in table {
    for k in 0..round_size {
      row[k] =
        i16((found[i][k] * (1.0 / table_unit)).to_int_clamped(i16.min_value(), i16.max_value()))
    }
  }
}

inline fn load(row: Stored) -> Round {
  var found: Round = [0.0; round_size]
  for k in 0..round_size { found[k] = F32(row[k]) * table_unit }
  found
}

simd fn move_homes(found: [Round], first_pivot: Size, edit homes: [Home]) {
  require found.size == homes.size

  simd512.enable()
  for i, edit home in homes {
    correlations = found[i]
    var closer = masks.bitmask_x32(k => correlations[k].abs() >= least_cover)
    while closer != 0 {
      lane = closer.trailing_zeros()
      along = correlations[lane]
      if along.abs() > home.along.abs() {
        home = Home {
          pivot: first_pivot + lane,
          along,
          rest: (1.0 + slack / 10.0 - along * along).sqrt(),
        }
      }

      closer &= closer - 1
    }
  }
}

simd fn Clusters.cluster_of(self, members: [Size]) -> Cluster {
  simd512.enable()
  var cluster = Cluster { members, longest_rest: 0.0, reach: [] }
  for i in members {
    cluster.longest_rest = max(cluster.longest_rest, @homes[i].rest)
  }

  for found in @table {
    var reach: Round = [0.0; round_size]
    for i in members { raise(edit reach, load(found[i])) }
    cluster.reach.push(reach)
  }

  cluster
}

inline fn raise(edit reach: Round, values: Round) {
  for k in 0..round_size {
    reach[k] = if values[k].abs() > reach[k] { values[k].abs() } else { reach[k] }
  }
}

inline fn Clusters.correlation(self, sensor: Size, pivot: Size) -> F32 {
  F32(@table[pivot / round_size][sensor][pivot % round_size]) * table_unit
}

// Every sensor is in one of these, unless it's flat.
pub fn Clusters.groups(self) -> List<Group> {
  var groups = List<Group>()
  for members in @strays.chunks(group_size) { groups.push(Group { members, pivot: none }) }
  for pivot, cluster in @clusters {
    for members in cluster.members.chunks(group_size) { groups.push(Group { members, pivot }) }
  }

  groups
}

pub fn Clusters.members(self, group: Group) -> List<Size> { group.members.map(i => @sensors[i]) }

// Returns, in order, sensors that include all of those that match any member of the group.
pub simd fn Clusters.near(self, group: Group) -> List<Size> {
  simd512.enable()
  pivot = group.pivot else return @sensors

  // A member's lean toward another pivot is its remainder's dot product with that pivot.
  var alongs = [F32(0.0); group_size], rests = [F32(0.0); group_size], longest_rest = F32(0.0)
  for k, i in group.members {
    (alongs[k], rests[k]) = (@homes[i].along, @homes[i].rest)
    longest_rest = max(longest_rest, rests[k])
  }

  var found = @strays.map(i => Int(@sensors[i])), leans = [F32(0.0); group_size]
  for round, correlations in @table {
    between = load(correlations[@pivots[pivot]])
    var most_lean: Round = [0.0; round_size]
    for k, i in group.members {
      var lean = load(correlations[i])
      for lane in 0..round_size { lean[lane] -= alongs[k] * between[lane] }
      raise(edit most_lean, lean)
    }

    for lane, cluster in @clusters.chunk(round, round_size) {
      // First try to rule out the whole cluster, then a sensor, and then each of its pairs.
      reach = cluster.reach[pivot / round_size][pivot % round_size]
      if reach + most_lean[lane] + longest_rest * cluster.longest_rest < least_match { continue }

      for k, i in group.members {
        leans[k] = F32(correlations[i][lane]) * table_unit - alongs[k] * between[lane]
      }

      for other in cluster.members {
        Home { along, rest, .. } = @homes[other]
        toward = @correlation(other, pivot)
        if toward.abs() + most_lean[lane] + longest_rest * rest < least_match { continue }

        var matches = i32(0)
        for k in 0..group_size {
          bound = (alongs[k] * toward + along * leans[k]).abs() + rests[k] * rest
          matches |= if bound >= least_match { 1 } else { 0 }
        }

        if matches != 0 { found.push(@sensors[other]) }
      }
    }
  }

  numbers.sort_ints(edit found)
  found.map(sensor => Size(sensor))
}
