// The rebuilt readings of the few sensors that one core is comparing. A window's worth would take
// far longer to write out and read back than to rebuild.

import ./narrow { Source }
import ./points { Points, Sampler }
import ./tie { Sensor }
import ./window { Rebuilder }

// A day's readings for this many sensors fit in a core's cache.
pub const capacity = 256

pub type Shelf {
  rebuilder: read Rebuilder,
  sampler: read Sampler,
  sources: Map<Size, Source> = Map(),
  points: Map<Size, Points> = Map(),
}

pub fn Shelf.new(rebuilder: read Rebuilder, sampler: read Sampler) -> Shelf {
  Shelf { rebuilder, sampler }
}

// Gets two sensors' readings ready. That may clear away any others.
pub fn Shelf.load(edit self, pair: [Size; 2]) {
  if @sources.size > capacity {
    @sources.clear()
    @points.clear()
  }

  for sensor in pair {
    if not @sources.has(sensor) { @sources[sensor] = Source(@rebuilder.readings(sensor)) }
  }
}

// Gets their points ready too.
pub fn Shelf.load_points(edit self, pair: [Size; 2]) {
  @load(pair)
  for sensor in pair {
    if not @points.has(sensor) { @points[sensor] = @sampler.points(@source(sensor).readings) }
  }
}

pub fn Shelf.source(self, sensor: Size) -> read Source {
  @sources.get(sensor) else panic("it was loaded")
}

pub fn Shelf.sensor(self, sensor: Size) -> Sensor {
  Sensor {
    source: @source(sensor),
    points: @points.get(sensor) else panic("its points were loaded"),
  }
}
