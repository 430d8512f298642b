// Times a week of a large site's history. Each day is encoded, decoded, rebuilt in full and shown
// to the watch. Making up the readings isn't timed. It exits with 1 if a reading is out of
// tolerance, or the racks that are listed on any day aren't the ones that have failed.
//
// Given a number n, it loses one reading in n, and then no rack may be left unchecked either.
//
// Its last line is a checksum of every answer, for comparing one build with another.

import codec
import crc
import racksensors { Breakaway, Series, Watch }
import random

import /demo/hall { Hall, Layout }

import ./checks { WrongAnswer }

const days = 7
const layout = Layout { zones: 128, racks: 4096, wander: 10.0 }

// One rack in this many has its fan fail.
const failure_interval = 50

// The watch needs this long to learn each rack's companions.
const quiet_days = 2

// A rack whose fan failed this long ago is fully hot.
const minutes_to_show = 60

data Failure { rack: Int, minute: Int }

data Times {
  encode: Duration = 0s,
  decode: Duration = 0s,
  rebuild: Duration = 0s,
  watch: Duration = 0s,
}

type Readings = complete(List<List<i32>>) | with_gaps(List<List<i32?>>)

fn Readings.are_right(self, sensors: [Series]) -> Bool {
  match self {
    :complete(all) => checks.is_within_tolerance(sensors, all)
    :with_gaps(all) => checks.shows_gaps(sensors, all)
  }
}

fn Readings.totals(self) -> List<Int> {
  match self {
    :complete(all) => all.map(each => each.sum(reading => Int(reading)))
    :with_gaps(all) => all.map(each => each.sum(reading => Int(reading else 0)))
  }
}

fn main() {
  one_in = Env.args().first().map(arg => arg.to_int() else panic("n is a number"))
  var rng = random.new(1)
  var room = Hall(layout), failures = List<Failure>()
  for rack in 0..layout.racks by failure_interval {
    // The failures are scattered over the other days, and the last has an hour to show.
    minute = quiet_days * hall.minutes_per_day
      + rack * 7919 % ((days - quiet_days) * hall.minutes_per_day - minutes_to_show)
    room.break_fan(rack, minute)
    failures.push(Failure { rack, minute })
  }

  var watch = Watch(room.rack_of_each_sensor(), margin: 100)
  var times = Times {}, listed = List<Int>(), size = 0, checksum = u32(0)
  for day in 1..=days {
    var sensors = room.next_window(hall.minutes_per_day)
    if one_in is some(n) { hall.lose_readings(edit sensors, n, edit rng) }

    started = Clock.monotonic()
    bytes = racksensors.encode(sensors)
    encoded = Clock.monotonic()
    window = racksensors.decode(bytes)
    decoded = Clock.monotonic()
    readings: Readings = if one_in is none {
      :complete(window.all_readings())
    } else {
      :with_gaps(window.all_readings_with_gaps())
    }

    rebuilt = Clock.monotonic()
    breakaways = watch.observe(window)
    watched = Clock.monotonic()

    times.encode += encoded - started
    times.decode += decoded - encoded
    times.rebuild += rebuilt - decoded
    times.watch += watched - rebuilt

    if not readings.are_right(sensors) {
      fail WrongAnswer { case: "day {day}", problem: "a reading is off" }
    }

    listed = breakaways.map(breakaway => breakaway.rack)
    if not is_right(listed, failures, day * hall.minutes_per_day) {
      fail WrongAnswer { case: "day {day}", problem: "listed {listed}" }
    }

    if one_in is not none and day > quiet_days and not watch.unchecked().is_empty() {
      fail WrongAnswer { case: "day {day}", problem: "left {watch.unchecked()} unchecked" }
    }

    size += bytes.size
    checksum = crc.crc32(checksum, "{codec.hex(bytes)} {readings.totals()} {text_of(breakaways)}")
  }

  if listed != failures.map(failure => failure.rack) {
    fail WrongAnswer { case: "the week", problem: "listed {listed}" }
  }

  total = times.encode + times.decode + times.rebuild + times.watch
  Console.print(
    "{total.ms()} ms: encode {times.encode.ms()}, decode {times.decode.ms()}, rebuild {times.rebuild.ms()}, watch {times.watch.ms()}"
  )
  Console.print(
    "{size.with_commas()} bytes, {listed.size} racks listed, checksum {checksum.hex(8)}"
  )
}

// It's how a list printed before listings could be carried over, so old checksums still compare.
fn text_of(breakaways: [Breakaway]) -> Text {
  "{breakaways}".replace(", is_carried_over: false", "")
}

// Only racks that have failed by now are listed, and none is left out once it has had time to show.
fn is_right(listed: [Int], failures: [Failure], now: Int) -> Bool {
  listed.all(rack => failures.any(failure => failure.rack == rack and failure.minute < now))
    and failures.all(failure => failure.minute + minutes_to_show > now or listed.has(failure.rack))
}
