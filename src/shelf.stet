// The rebuilt readings of the few sensors that one core is comparing. A window's worth would take
// far longer to write out and read back than to rebuild.

import ./narrow { Source }
import ./points { Points, Sampler, max_points }
import ./tie { Sensor }
import ./window { Rebuilder }

// A day's readings for this many sensors fit in a core's cache.
pub const capacity = 256

pub type Shelf {
  pub readonly rebuilder: read Rebuilder,
  sampler: read Sampler,
  pub readonly sources: Map<Size, Source> = Map(),
  pub readonly points: Map<Size, Points> = Map(),
}
  claim @sampler.samples == @rebuilder.window.samples
  claim every sensor, source in @sources {
    source.readings == @rebuilder.window.rebuilt(sensor)
      and source.readings.size == @sampler.samples
  }
  claim every _, each in @points { each.size == min(@sampler.samples, max_points) }

pub fn Shelf.new(rebuilder: read Rebuilder, sampler: read Sampler) -> Shelf {
  require sampler.samples == rebuilder.window.samples
  claim identical(result.rebuilder, rebuilder)

  Shelf { rebuilder, sampler }
}

pub fn Shelf.sensors(self) -> Size { @rebuilder.window.sensors() }

// Gets two sensors' readings ready. That may clear away any others.
pub fn Shelf.load(edit self, pair: [Size; 2]) {
  require pair[0] < @sensors(), pair[1] < @sensors()
  claim never panics
  claim @sources.has(pair[0]) and @sources.has(pair[1])

  if @sources.size > capacity {
    @sources.clear()
    @points.clear()
  }

  for sensor in pair {
    if not @sources.has(sensor) { @sources[sensor] = Source(@rebuilder.readings(sensor)) }
  }
}

// Gets their points ready too.
pub fn Shelf.load_points(edit self, pair: [Size; 2]) {
  require pair[0] < @sensors(), pair[1] < @sensors()
  claim never panics
  claim every sensor in pair { @sources.has(sensor) and @points.has(sensor) }

  @load(pair)
  for sensor in pair {
    if not @points.has(sensor) { @points[sensor] = @sampler.points(@source(sensor).readings) }
  }
}

pub fn Shelf.source(self, sensor: Size) -> read Source {
  @sources.get(sensor) else panic("it was loaded")
}

pub fn Shelf.sensor(self, sensor: Size) -> Sensor {
  Sensor {
    source: @source(sensor),
    points: @points.get(sensor) else panic("its points were loaded"),
  }
}
