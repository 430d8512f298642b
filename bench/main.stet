// Times the package on halls of thousands of sensors, and checks its answers at that size. It exits
// with 1 if a reading is out of tolerance, a sensor doesn't follow the leader that it names, or the
// racks that are listed aren't the ones that failed.

import racksensors { Series, Watch }

import /demo/hall { Hall, Layout }

import ./checks { WrongAnswer }

data Case { name: Text, layout: Layout, minutes: Size = 1440, has_names: Bool = false }

// One rack in this many has its fan fail.
const failure_interval = 50

fn main() {
  for case in [
    Case { name: "a day", layout: Layout { zones: 32, racks: 1024 } },
    Case { name: "an hour", layout: Layout { zones: 32, racks: 1024 }, minutes: 60 },
    Case { name: "noisy", layout: Layout { zones: 32, racks: 1024, noise: 10.0 } },
    Case { name: "lossless", layout: Layout { zones: 32, racks: 1024, tolerance: 0 } },
    Case { name: "unrelated", layout: Layout { zones: 1024, racks: 1024 } },
    Case { name: "large", layout: Layout { zones: 128, racks: 4096 } },
    Case { name: "named", layout: Layout { zones: 128, racks: 4096 }, has_names: true },
  ] {
    run(case)
  }
}

// With names, each zone's first sensor is to lead the rest.
fn Case.next_window(self, edit room: Hall, minutes: Size) -> List<Series> {
  var sensors = room.next_window(minutes)
  per_zone = sensors.size / @layout.zones
  for sensor, edit each in sensors {
    if @has_names and sensor % per_zone != 0 { each.leader = sensor.round_down(per_zone) }
  }

  sensors
}

fn run(case: Case) {
  // The watch learns from two days, and then the fans fail in the window that's timed.
  var room = Hall(case.layout)
  var watch = Watch(room.rack_of_each_sensor(), margin: 100)
  for _ in 0..2 {
    _ = watch.observe(
      racksensors.decode(racksensors.encode(case.next_window(edit room, hall.minutes_per_day)))
    )
  }

  var expected = List<Int>()
  for rack in 0..case.layout.racks by failure_interval {
    room.break_fan(rack, case.minutes * (rack % 7) / 14)

    // A rack with a zone to itself has no companions to leave.
    if case.layout.zones < case.layout.racks { expected.push(rack) }
  }

  sensors = case.next_window(edit room, case.minutes)
  started = Clock.monotonic()
  bytes = racksensors.encode(sensors)
  encoded = Clock.monotonic()
  window = racksensors.decode(bytes)
  rebuilt = window.all_readings()
  decoded = Clock.monotonic()
  listed = watch.observe(window).map(breakaway => breakaway.rack)
  watched = Clock.monotonic()

  if not checks.is_within_tolerance(sensors, rebuilt) {
    fail WrongAnswer { case: case.name, problem: "a reading is off" }
  }

  for sensor, each in sensors {
    if each.leader is some(leader) and window.role(sensor) != :follower(leader) {
      fail WrongAnswer { case: case.name, problem: "sensor {sensor} doesn't follow {leader}" }
    }
  }

  if listed != expected {
    fail WrongAnswer { case: case.name, problem: "listed {listed}" }
  }

  alone = sensors.sum(
    each => racksensors.decode(racksensors.encode([Series { ..each, leader: none }])).stored_size(0)
  )
  sizes = "{bytes.size.with_commas()} bytes ({alone.with_commas()} alone)"
  times = "encode {(encoded - started).ms()} ms, decode {(decoded - encoded).ms()} ms, watch {(watched - decoded).ms()} ms"
  Console.print("{case.name}: {sensors.size} x {case.minutes}, {sizes}, {times}")
}
