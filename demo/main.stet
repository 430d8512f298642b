// Stores a week of a made-up data hall, a day at a time. Two fans fail, and one is mended.

import racksensors { Breakaway, Watch, Window }

import ./hall { Hall, Layout }

fn main() {
  var room = Hall(Layout { zones: 16, racks: 512 })
  var watch = Watch(room.rack_of_each_sensor(), margin: 100)

  for day in 1..=7 {
    if day == 4 { room.break_fan(137, 14 * 60) }
    if day == 5 { room.break_fan(402, 3 * 60 + 30) }
    if day == 6 { room.mend_fan(137) }

    bytes = racksensors.encode(room.next_window(hall.minutes_per_day))
    window = racksensors.decode(bytes)
    Console.print("Day {day}: {summary(window, bytes.size)}")
    for breakaway in watch.observe(window) { Console.print("  {warning(breakaway)}") }
  }
}

fn summary(window: Window, size: Size) -> Text {
  roles = List.filled_by(window.sensors(), sensor => window.role(sensor))
  leaders = roles.count(role => role is :leader)
  followers = roles.count(role => role is :follower(_))
  readings = window.sensors() * window.samples
  "{readings.with_commas()} readings in {size.with_commas()} bytes, with {leaders} leaders and {followers.with_commas()} followers"
}

fn warning(breakaway: Breakaway) -> Text {
  time = "{(breakaway.first_sample / 60).zero_pad(2)}:{(breakaway.first_sample % 60).zero_pad(2)}"
  degrees = (F64(breakaway.deviation.abs()) / 100.0).to_fixed(1)
  direction = if breakaway.deviation > 0 { "warmer" } else { "cooler" }
  "rack {breakaway.rack} is up to {degrees} °C {direction} than its companions suggest, from {time}"
}
