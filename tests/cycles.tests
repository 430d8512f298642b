// Copies have to find a leader, whatever the length of the cycle that they share.

import racksensors { Series }

fn copies(count: Size, signal: [Int]) -> List<Series> {
  List.filled_by(count, sensor => {
    readings = signal.map(value => i32(2000 + 10 * sensor + (40 + sensor) * value))
    Series { tolerance: 25, readings }
  })
}

fn followers_in(bytes: [u8]) -> Int {
  window = racksensors.decode(bytes)
  List
    .filled_by(window.sensors(), sensor => window.role(sensor))
    .count(role => role is :follower(_))
}

test "copies of a short cycle find a leader" {
  (cycle, samples) = each((8, 256), (4, 256), (3, 120))
  bytes = racksensors.encode(copies(96, List.filled_by(samples, at => at % cycle)))
  expect followers_in(bytes) >= 90 and bytes.size < 1500
}

test "so do copies of a pulse that falls between the points of a long window" {
  bytes = racksensors.encode(copies(96, List.filled_by(512, at => 4 * Int(at % 68 == 34))))
  expect followers_in(bytes) >= 90 and bytes.size < 1500
}
