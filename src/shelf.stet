// The rebuilt readings of the few sensors that one core is comparing. A window's worth would take
// far longer to write out and read back than to rebuild.

import ./narrow { Source }
import ./overlap { Overlap }
import ./points { Sampler, max_points }
import ./runs { Run }
import ./tie { Movement, Pair, Sensor }
import ./window { Rebuilder }

// A day's readings for this many sensors fit in a core's cache.
pub const capacity = 256

pub type Shelf {
  pub readonly rebuilder: read Rebuilder,
  sampler: read Sampler,
  pub readonly sources: Map<Size, Source> = Map(),
  pub readonly movements: Map<Size, Movement> = Map(),
}
  claim @sampler.samples == @rebuilder.window.samples
  claim every sensor, source in @sources {
    source.readings == @rebuilder.window.rebuilt(sensor)
      and source.readings.size == @sampler.samples
  }
  claim every _, each in @movements { each.points.size == min(@sampler.samples, max_points) }

pub fn Shelf.new(rebuilder: read Rebuilder, sampler: read Sampler) -> Shelf {
  require sampler.samples == rebuilder.window.samples
  claim identical(result.rebuilder, rebuilder)

  Shelf { rebuilder, sampler }
}

pub fn Shelf.sensors(self) -> Size { @rebuilder.window.sensors() }

// Gets two sensors' readings ready. That may clear away any others.
pub fn Shelf.load(edit self, pair: [Size; 2]) {
  require pair[0] < @sensors(), pair[1] < @sensors()
  claim never panics
  claim @sources.has(pair[0]) and @sources.has(pair[1])

  if @sources.size > capacity {
    @sources.clear()
    @movements.clear()
  }

  for sensor in pair {
    if not @sources.has(sensor) { @sources[sensor] = Source(@rebuilder.readings(sensor)) }
  }
}

// Gets their movements ready too.
fn Shelf.load_movements(edit self, pair: [Size; 2]) {
  require pair[0] < @sensors(), pair[1] < @sensors()
  claim never panics
  claim every sensor in pair { @sources.has(sensor) and @movements.has(sensor) }

  @load(pair)
  for sensor in pair {
    if @movements.has(sensor) { continue }
    @movements[sensor] = Movement.of(@sampler.points(@source(sensor).readings))
  }
}

// Shows `look` the readings that two sensors share. Without gaps, those are the ones on the shelf.
pub inline fn Shelf.with_pair<T: Owned>(
  edit self,
  own: Size,
  other: Size,
  look: fn(Pair) -> T,
) -> T {
  skipped = @rebuilder.window.gaps_of_pair(own, other)
  if skipped.is_empty() {
    @load_movements([own, other])
    return look(Pair { own: @sensor(own), other: @sensor(other) })
  }

  @load([own, other])
  (own_kept, other_kept) = @outside(skipped, own, other)
  look(Pair { own: own_kept.sensor(), other: other_kept.sensor() })
}

// What's left of a sensor outside a pair's gaps.
data Kept { source: Source, movement: Movement }

fn Kept.sensor(self) -> Sensor { Sensor { source: @source, movement: @movement } }

fn Shelf.outside(self, skipped: [Run], own: Size, other: Size) -> (Kept, Kept) {
  shared = Overlap(@source(own).readings, @source(other).readings, skipped)
  (
    Kept {
      source: @source(own).with_only(take shared.own.readings),
      movement: Movement.of(shared.own.points),
    },
    Kept {
      source: @source(other).with_only(take shared.other.readings),
      movement: Movement.of(shared.other.points),
    },
  )
}

pub fn Shelf.source(self, sensor: Size) -> read Source {
  @sources.get(sensor) else panic("it was loaded")
}

fn Shelf.sensor(self, sensor: Size) -> Sensor {
  Sensor {
    source: @source(sensor),
    movement: @movements.get(sensor) else panic("its movement was loaded"),
  }
}
