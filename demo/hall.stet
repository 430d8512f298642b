// A made-up data hall, for the demo, the benchmark and the tests. Each zone has its own cooler, and
// each of its sensors sees that air with its own gain, offset and noise. Readings are in hundredths
// of a degree, a minute apart.

import math { tau }
import racksensors { Series }
import random { Rng }

pub const sensors_per_rack = 4
pub const minutes_per_day = 1440

// The share of a rack's own load that's left a minute later, so that it lasts for about an hour.
const load_memory = 0.98

// Noise is a sensor's own, and wander is shared by a rack. Both are standard deviations.
pub data Layout {
  zones: Size where it > 0,
  racks: Size,
  tolerance: u32 = 25,
  noise: F64 = 4.0,
  wander: F64 = 0.0,
  seed: Int = 1,
}

pub type Hall { layout: Layout, rng: Rng, minute: Int, zones: List<Zone>, racks: List<Rack> }

data Zone { cycle_minutes: F64, load: F64 }
data Rack { probes: List<Probe>, load: F64 = 0.0, fan_fails_at: Int? = none }
data Probe { base: F64, gain: F64, noise: F64 }

pub fn Hall.new(layout: Layout) -> Hall {
  var rng = random.new(layout.seed), zones = List<Zone>(), racks = List<Rack>()
  for _ in 0..layout.zones {
    zones.push(Zone { cycle_minutes: 25.0 + 60.0 * rng.float(), load: 0.0 })
  }

  for _ in 0..layout.racks {
    var probes = List<Probe>()
    for height in 0..sensors_per_rack {
      probes.push(Probe {
        base: 2000.0 + 250.0 * F64(height) + 300.0 * rng.float(),
        gain: 0.6 + 0.8 * rng.float(),
        noise: layout.noise * (0.5 + rng.float()),
      })
    }

    racks.push(Rack { probes })
  }

  Hall { layout, rng, minute: 0, zones, racks }
}

// Returns the rack that each sensor is in.
pub fn Hall.rack_of_each_sensor(self) -> List<Int> {
  List.filled_by(@racks.size * sensors_per_rack, sensor => sensor / sensors_per_rack)
}

pub fn Hall.zone_of(self, rack: Int) -> Int { rack * @zones.size / @racks.size }

// The rack then warms by five degrees over an hour, and stays hot until it's mended.
pub fn Hall.break_fan(edit self, rack: Int, after_minutes: Int) {
  @racks[rack].fan_fails_at = @minute + after_minutes
}

pub fn Hall.mend_fan(edit self, rack: Int) { @racks[rack].fan_fails_at = none }

pub fn Hall.next_window(edit self, minutes: Size) -> List<Series> {
  var air = List<List<F64>>(), sensors = List<Series>()
  for edit zone in @zones { air.push(zone.air(@minute, minutes, edit @rng)) }

  for position in 0..@racks.size {
    zone_air = air[@zone_of(position)]
    edit rack = @racks[position]
    loads = rack.loads(@layout.wander, minutes, edit @rng)
    for probe in rack.probes {
      var readings = List<i32>()
      for at, degrees in zone_air {
        noise = probe.noise * @rng.normal()
        heat = loads[at] + rack.extra_heat(@minute + at)
        value = probe.base + probe.gain * degrees + heat + noise
        readings.push(i32(value.round().to_int() else panic("a temperature is finite")))
      }

      sensors.push(Series { tolerance: @layout.tolerance, readings })
    }
  }

  @minute += minutes
  sensors
}

// Marks each reading as missing with a chance of one in so many, and leaves -127 degrees there.
pub fn lose_readings(edit sensors: [Series], one_in: Int, edit rng: Rng) {
  for edit series in sensors {
    for at, edit reading in series.readings {
      if rng.below(one_in) != 0 { continue }
      series.missing.push(at)
      reading = -12_700
    }
  }
}

// The whole hall warms by day. On top of that come the zone's own load and its cooler's cycle.
fn Zone.air(edit self, start: Int, minutes: Size, edit rng: Rng) -> List<F64> {
  var air = List<F64>()
  for minute in start..start + minutes {
    @load = 0.98 * @load + 15.0 * rng.normal()
    day = 200.0 * (tau * F64(minute) / F64(minutes_per_day)).sin()
    air.push(day + @load + 70.0 * (tau * F64(minute) / @cycle_minutes).sin())
  }

  air
}

// How much warmer or cooler a rack's own work makes it in each minute.
fn Rack.loads(edit self, wander: F64, minutes: Size, edit rng: Rng) -> List<F64> {
  if wander == 0.0 { return List.filled(minutes, 0.0) }

  kick = wander * (1.0 - load_memory * load_memory).sqrt()
  var loads = List<F64>()
  for _ in 0..minutes {
    @load = load_memory * @load + kick * rng.normal()
    loads.push(@load)
  }

  loads
}

fn Rack.extra_heat(self, minute: Int) -> F64 {
  failed_at = @fan_fails_at else return 0.0
  500.0 * F64((minute - failed_at).clamp(0, 60)) / 60.0
}
