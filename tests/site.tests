// A made-up hall and its watch.

import racksensors { Breakaway, Series, Watch, Window }

import /demo/hall { Hall, Layout, sensors_per_rack }

// `minutes` is how long a window usually is, and `last` is the latest one.
pub data Site { room: Hall, watch: Watch, minutes: Size, last: Window? = none }

pub fn Site.new(layout: Layout, minutes: Size = 200, margin: u32 = 100) -> Site {
  room = Hall(layout)
  Site { watch: Watch(room.rack_of_each_sensor(), margin), room, minutes }
}

// Gives the watch two windows to learn from.
pub fn Site.settled(layout: Layout, minutes: Size = 200, margin: u32 = 100) -> Site {
  var site = Site(layout, minutes, margin)
  for _ in 0..2 { expect site.next() == [] }
  site
}

pub fn Site.observe(edit self, sensors: [Series]) -> List<Breakaway> {
  window = racksensors.decode(racksensors.encode(sensors))
  found = @watch.observe(window)
  @last = window
  found
}

// Returns the racks that are listed in the next window, with some racks warmer all through it.
pub fn Site.next(
  edit self,
  warmer: [Int] = [],
  degrees: i32 = 0,
  minutes: Size? = none,
) -> List<Int> {
  @next_warmed(rack => if warmer.has(rack) { degrees } else { 0 }, minutes)
}

// The same, with each rack warmer by an amount of its own.
pub fn Site.next_warmed(edit self, heat_of: fn(Int) -> i32, minutes: Size? = none) -> List<Int> {
  var sensors = @room.next_window(minutes else @minutes)
  for sensor, edit series in sensors {
    heat = heat_of(sensor / sensors_per_rack)
    for edit reading in series.readings { reading += heat }
  }

  @observe(sensors).map(breakaway => breakaway.rack)
}
