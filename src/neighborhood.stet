// A group of candidates, and their mismatches with each seeker that could follow any of them.
// Other seekers add exactly nothing to their estimates, so those needn't be looked at again.

import bitset { BitSet }
import masks
import cpu/simd512

import ./lanes { width }
import ./sketch { Batch, Shape }

// Sensors that match worse than this aren't worth encoding together.
pub const first_bar: F32 = 0.8

// A mismatch depends a little on which of its two shapes comes first, but by far less than this.
pub const rounding: F32 = 0.00001

const batch_size = 2 * width

// How many seekers are compared with a batch before the results are used, so they stay in cache.
const slab_size = 128

// A seeker would save up to its rate for each unit by which a mismatch is under its bar. Its chunk
// is the part of an estimate that it's added to.
pub data Terms { bar: F32, rate: F32, chunk: Size }

// Supposes that a sensor's corrections shrink in step with its mismatch.
pub inline fn saving(bar: F32, rate: F32, mismatch: F32) -> F32 {
  room = bar - mismatch
  rate * if room > 0.0 { room } else { 0.0 }
}

// Some neighbors side by side, in order. `least` has each one's lowest mismatch with any member.
// Lanes that are left over repeat the last neighbor, with a bar of 0.
pub data Tile {
  sensors: [Size; width],
  bars: [F32; width],
  rates: [F32; width],
  least: [F32; width],
}

// `mismatches` has a row for each member, with an item for each tile. A tile is open as long as any
// of its neighbors could still follow a member.
pub data Neighborhood {
  neighbors: List<Size>,
  tiles: List<Tile>,
  open_tiles: List<Size>,
  mismatches: List<[F32; width]>,
}

// The members' first estimates, and what's kept for later ones.
pub data Survey { profits: List<F32>, kept: Kept }

// If there are too many neighbors, it's just who they are. If no member would make a profit, there
// won't be any later estimates.
pub type Kept = neighborhood(Neighborhood) | crowd(BitSet) | nothing

// Compares members with seekers, which have to be in order. Each member's profit starts as minus
// its cost.
pub simd fn survey(
  shapes: [Shape],
  terms: [Terms],
  members: [Size],
  costs: [F32],
  seekers: [Size],
  max_neighbors: Size,
) -> Survey {
  require costs.size == members.size

  simd512.enable()
  var tallies = List<Tally>(), neighbors = List<Size>()
  for first in 0..members.size by batch_size {
    var tally = Tally { batch: Batch.of(shapes, members[first..].first_items(batch_size)) }
    for lane, cost in costs[first..].first_items(batch_size) { tally.profits[lane] = -cost }
    tally.kept.reserve(min(seekers.size, max_neighbors))
    tallies.push(tally)
  }

  for slab in seekers.chunks(slab_size) {
    var is_near = [false; slab_size]
    for edit tally in tallies { tally.add(shapes, terms, slab, edit is_near) }

    for i, seeker in slab {
      if not is_near[i] { continue }
      neighbors.push(seeker)
      if neighbors.size > max_neighbors { continue }
      for edit tally in tallies { tally.kept.push(tally.slab[i]) }
    }
  }

  profits = List.filled_by(members.size, i => {
    tally = tallies[i / batch_size]
    tally.profits[i % batch_size] + tally.parts[i % batch_size]
  })

  if profits.all(profit => profit <= 0.0) { return Survey { profits, kept: :nothing } }
  if neighbors.size > max_neighbors {
    return Survey { profits, kept: :crowd(BitSet.of(neighbors)) }
  }

  var tiles = tiles_of(neighbors, terms)
  mismatches = rows_of(tallies, members.size, edit tiles)
  neighborhood = Neighborhood {
    neighbors,
    open_tiles: List.filled_by(tiles.size, i => i),
    mismatches,
    tiles,
  }

  Survey { profits, kept: :neighborhood(neighborhood) }
}

// A batch of members' estimates so far. `parts` has the current chunk, and `profits` the earlier
// ones. `slab` has the mismatches of the latest seekers, and `kept` those of the neighbors.
data Tally {
  batch: Batch<batch_size>,
  profits: [F32; batch_size] = [0.0; batch_size],
  parts: [F32; batch_size] = [0.0; batch_size],
  chunk: Size = 0,
  slab: List<[F32; batch_size]> = [],
  kept: List<[F32; batch_size]> = [],
}

simd fn Tally.add(
  edit self,
  shapes: [Shape],
  terms: [Terms],
  seekers: [Size],
  edit is_near: [Bool],
) {
  simd512.enable()
  @slab.grow_to(seekers.size, [0.0; batch_size])
  @batch.correlate(shapes, seekers, edit @slab[..seekers.size])

  var parts = @parts
  for i, seeker in seekers {
    Terms { bar, rate, chunk } = terms[seeker]
    if chunk != @chunk {
      for lane in 0..batch_size { @profits[lane] += parts[lane] }
      (parts, @chunk) = ([0.0; batch_size], chunk)
    }

    var found = @slab[i]
    for lane in 0..batch_size { found[lane] = sketch.to_mismatch(found[lane]) }
    for lane in 0..batch_size { parts[lane] += saving(bar, rate, found[lane]) }
    if masks.bitmask_x32(lane => found[lane] < first_bar + rounding) != 0 { is_near[i] = true }
    @slab[i] = found
  }

  @parts = parts
}

fn tiles_of(neighbors: [Size], terms: [Terms]) -> List<Tile> {
  empty = Tile {
    sensors: [neighbors.last() else 0; width],
    bars: [0.0; width],
    rates: [0.0; width],
    least: [1.0; width],
  }

  var tiles = List.filled(neighbors.size.ceil_div(width), empty)
  for i, sensor in neighbors {
    edit tile = tiles[i / width]
    tile.sensors[i % width] = sensor
    tile.bars[i % width] = terms[sensor].bar
    tile.rates[i % width] = terms[sensor].rate
  }

  tiles
}

// The tallies have a row for each neighbor, but later estimates are for one member at a time. This
// also finds each tile's least mismatches.
simd fn rows_of(tallies: [Tally], members: Size, edit tiles: [Tile]) -> List<[F32; width]> {
  simd512.enable()
  count = tiles.size
  var rows = List.filled(members * count, [F32(0.0); width])
  for first in 0..members by width {
    kept = tallies[first / batch_size].kept[..]
    start = first % batch_size
    for number, edit tile in tiles {
      var square = [[F32(0.0); width]; width]
      for i in 0..width {
        found = kept[min(number * width + i, kept.size - 1)][start..start + width]
        for k in 0..width { square[i][k] = found[k] }
      }

      turned = lanes.transposed(square)
      var least = tile.least
      for i in 0..width {
        if first + i < members { rows[(first + i) * count + number] = turned[i] }
        for k in 0..width {
          least[k] = if turned[i][k] < least[k] { turned[i][k] } else { least[k] }
        }
      }

      tile.least = least
    }
  }

  rows
}

pub fn Neighborhood.row(self, member: Size) -> [[F32; width]] {
  @mismatches.chunk(member, @tiles.size)
}

// Changes a neighbor's terms, given its position among them. A bar never rises.
pub fn Neighborhood.set_terms(edit self, position: Size, bar: F32, rate: F32) {
  edit tile = @tiles[position / width]
  tile.bars[position % width] = bar
  tile.rates[position % width] = rate
}

pub simd fn Neighborhood.close_tiles(edit self) {
  simd512.enable()
  @open_tiles.retain(i => {
    tile = @tiles[i]
    masks.bitmask_x16(k => tile.least[k] < tile.bars[k] + rounding) != 0
  })
}

// Estimates a member's profit again, or returns none if it has none. Floats are added in the
// seekers' order, a chunk at a time, since another order could round differently and change which
// of two close candidates wins. `chunk_ends` has the first sensor that's past each chunk.
pub simd fn Neighborhood.profit(self, member: Size, cost: F32, chunk_ends: [Size]) -> F32? {
  simd512.enable()
  row = @row(member)

  // Most candidates are estimated again only to be dropped, which a rough sum can show.
  var sums = [F32(0.0); width], rough = F32(0.0)
  for i in @open_tiles {
    tile = @tiles[i]
    found = row[i]
    for k in 0..width { sums[k] += saving(tile.bars[k], tile.rates[k], found[k]) }
  }

  for sum in sums { rough += sum }
  if rough * (1.0 + F32(@neighbors.size + 2 * width) * F32.epsilon() * 2.0) < cost { return none }

  var profit = -cost, part = F32(0.0), chunk = 0
  for i in @open_tiles {
    tile = @tiles[i]
    found = row[i]
    var savings = [F32(0.0); width]
    for k in 0..width { savings[k] = saving(tile.bars[k], tile.rates[k], found[k]) }
    if masks.bitmask_x16(k => savings[k] > 0.0) == 0 { continue }

    if tile.sensors[width - 1] < chunk_ends[chunk] {
      for each in savings { part += each }
      continue
    }

    for k in 0..width {
      if tile.sensors[k] >= chunk_ends[chunk] {
        (profit, part) = (profit + part, 0.0)
        chunk = chunk_of(tile.sensors[k], chunk_ends, chunk)
      }

      part += savings[k]
    }
  }

  if profit + part > 0.0 { profit + part } else { none }
}

// Finds a sensor's chunk, given one that it's past. It's most often the very next.
inline fn chunk_of(sensor: Size, chunk_ends: [Size], past: Size) -> Size {
  if sensor < chunk_ends[past + 1] {
    past + 1
  } else {
    chunk_ends.partition_point(end => end <= sensor)
  }
}
