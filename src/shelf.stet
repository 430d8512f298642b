// The rebuilt readings of the few sensors that one core is comparing. A window's worth would take
// far longer to write out and read back than to rebuild.

import ./narrow { Source }
import ./points { Sampler, max_points }
import ./tie { Movement, Sensor }
import ./window { Rebuilder }

// A day's readings for this many sensors fit in a core's cache.
pub const capacity = 256

pub type Shelf {
  pub readonly rebuilder: read Rebuilder,
  sampler: read Sampler,
  pub readonly sources: Map<Size, Source> = Map(),
  pub readonly movements: Map<Size, Movement> = Map(),
}
  claim @sampler.samples == @rebuilder.window.samples
  claim every sensor, source in @sources {
    source.readings == @rebuilder.window.rebuilt(sensor)
      and source.readings.size == @sampler.samples
  }
  claim every _, each in @movements { each.points.size == min(@sampler.samples, max_points) }

pub fn Shelf.new(rebuilder: read Rebuilder, sampler: read Sampler) -> Shelf {
  require sampler.samples == rebuilder.window.samples
  claim identical(result.rebuilder, rebuilder)

  Shelf { rebuilder, sampler }
}

pub fn Shelf.sensors(self) -> Size { @rebuilder.window.sensors() }

// Gets two sensors' readings ready. That may clear away any others.
pub fn Shelf.load(edit self, pair: [Size; 2]) {
  require pair[0] < @sensors(), pair[1] < @sensors()
  claim never panics
  claim @sources.has(pair[0]) and @sources.has(pair[1])

  if @sources.size > capacity {
    @sources.clear()
    @movements.clear()
  }

  for sensor in pair {
    if not @sources.has(sensor) { @sources[sensor] = Source(@rebuilder.readings(sensor)) }
  }
}

// Gets their movements ready too.
pub fn Shelf.load_movements(edit self, pair: [Size; 2]) {
  require pair[0] < @sensors(), pair[1] < @sensors()
  claim never panics
  claim every sensor in pair { @sources.has(sensor) and @movements.has(sensor) }

  @load(pair)
  for sensor in pair {
    if @movements.has(sensor) { continue }
    @movements[sensor] = Movement.of(@sampler.points(@source(sensor).readings))
  }
}

pub fn Shelf.source(self, sensor: Size) -> read Source {
  @sources.get(sensor) else panic("it was loaded")
}

pub fn Shelf.sensor(self, sensor: Size) -> Sensor {
  Sensor {
    source: @source(sensor),
    movement: @movements.get(sensor) else panic("its movement was loaded"),
  }
}
