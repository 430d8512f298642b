// Measures the memory that `decode` takes on forged windows. It exits with 1 if that's too much, or
// a window isn't refused as it should be.

import crc
import racksensors { Damaged }
import unix { Process }
import cursor/low_bits { Writer }

import /src/codes { Code }

import ./checks { WrongAnswer }

const megabyte = 1_000_000

fn main() {
  // Each of these bytes is a sensor with a tolerance of 0 and no runs.
  expect_refusal(forge(1, 1, [0x41], 10 * megabyte), :malformed)
  expect_refusal(forge(10_000_000, 0, [0x41], 10 * megabyte), :too_many_readings(1000))
  Console.print("two forged windows: {peak_memory().with_commas()} bytes at the peak")
  if peak_memory() >= 60 * megabyte {
    fail WrongAnswer { case: "two forged windows", problem: "they took 60 MB or more" }
  }
}

fn expect_refusal(bytes: [u8], expected: Damaged) {
  _ = racksensors.decode(bytes, max_readings: 1000) catch damaged {
    if damaged == expected { return }
  }

  fail WrongAnswer { case: "a forged window", problem: "it wasn't refused with \"{expected}\"" }
}

// Returns a window with a right checksum, whose records are so many copies of some bytes.
fn forge(sensors: Code, samples: Code, unit: [u8], copies: Size) -> List<u8> {
  var writer = Writer.new()
  for count in [sensors, samples] { codes.put(edit writer, count, 12) }

  // With no spare room, making it doesn't raise the peak past what's still in use.
  var bytes = concat(["RSL", [u8(1)], writer.finish()])
  bytes.reserve_exact(unit.size * copies + 4)
  for _ in 0..copies { bytes.extend(unit) }
  bytes.put_le32(crc.crc32(0, bytes))
  bytes
}

fn peak_memory() -> Int {
  :ok(_, _, peak) = Process.resource_usage() else panic("a process can read its own usage")
  peak
}
