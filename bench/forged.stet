// Measures the memory that `decode` takes on forged windows. It exits with 1 if that's too much, or
// a window isn't refused as it should be.
//
// Given a seed, it draws one forgery and checks README.md's bound. A process only has one peak, so
// each needs its own run. With a second argument, the forgery has gaps too.

import cores
import crc
import racksensors { Damaged }
import random { Rng }
import unix { Process }
import cursor/low_bits { Writer }

import /src/codes { Code }

import ./checks { WrongAnswer }

const megabyte = 1_000_000

fn main() {
  args = Env.args()
  seed = args.first() else return check_ten_megabytes()
  check_drawn(seed.to_int() else panic("a seed is a number"), has_gaps: args.size > 1)
}

fn check_ten_megabytes() {
  // Each of these bytes is a sensor with a tolerance of 0 and no runs.
  expect_refusal(forge(1, 1, [0x41], 10 * megabyte), :malformed)
  expect_refusal(forge(10_000_000, 0, [0x41], 10 * megabyte), :too_many_readings(1000))
  Console.print("two forged windows: {peak_memory().with_commas()} bytes at the peak")
  if peak_memory() >= 60 * megabyte {
    fail WrongAnswer { case: "two forged windows", problem: "they took 60 MB or more" }
  }
}

fn expect_refusal(bytes: [u8], expected: Damaged) {
  _ = racksensors.decode(bytes, max_readings: 1000) catch damaged {
    if damaged == expected { return }
  }

  fail WrongAnswer { case: "a forged window", problem: "it wasn't refused with \"{expected}\"" }
}

// The records may be far more than the header counts, or just as many. They're as dense as they can
// be, or else noise. The limit is the lowest that lets the header through.
fn check_drawn(seed: Int, has_gaps: Bool) {
  var rng = random.new(seed)
  runs = pick(edit rng, [0, 0, 1, 5, 100, 1000, 4097, 33_000, 130_000, 1_000_000])
  unit = if rng.below(6) == 0 {
    List.filled_by(100_000, _ => u8(rng.below(256)))
  } else {
    dense_record(runs)
  }

  copies = pick(edit rng, [30_000, megabyte, 10 * megabyte]).ceil_div(unit.size)
  sensors = pick(edit rng, [0, 1, 1, 3, 30, 300, 10_000, copies / 3, copies])
  samples = runs + pick(edit rng, [0, 0, 1])
  max_readings = sensors * max(samples, 1)
  gaps = if has_gaps { dense_gaps(pick(edit rng, [sensors, copies]), runs) } else { [] }
  bytes = forge(sensors, samples, unit, copies, gaps)

  before = peak_memory()
  _ = racksensors.decode(bytes, max_readings) catch _ {}
  taken = peak_memory() - before

  case = "seed {seed}, {sensors} x {samples} in {bytes.size.with_commas()} bytes"
  bound = 1000 * max_readings + bytes.size + cores.count() * megabyte
  report = "took {taken.with_commas()} of {bound.with_commas()}"
  if taken > bound { fail WrongAnswer { case, problem: report } }
  Console.print("{case}: {report}")
}

fn pick(edit rng: Rng, choices: [Size]) -> Size { choices[rng.below(choices.size)] }

// A sensor that's alone, with runs of two bits each.
fn dense_record(runs: Code) -> List<u8> {
  var writer = Writer.new()
  codes.put(edit writer, 0, 4)
  writer.put(0, 1)
  put_dense_runs(edit writer, runs)
  writer.finish()
}

// So many sensors' gaps, or as many as fit in 10 MB, with two bits to a gap.
fn dense_gaps(sensors: Size, gaps: Code) -> List<u8> {
  var writer = Writer.new()
  for _ in 0..sensors {
    if writer.out.size > 10 * megabyte { break }
    put_dense_runs(edit writer, gaps)
  }

  writer.finish()
}

fn put_dense_runs(edit writer: Writer, runs: Code) {
  codes.put(edit writer, runs, 0)
  if runs > 0 {
    writer.put(0, 1)
    for _ in 0..2 { codes.put(edit writer, 0, 2) }
    for _ in 0..2 * runs { codes.put(edit writer, 0, 0) }
  }
}

// Returns a window with a right checksum, whose records are so many copies of some bytes.
fn forge(sensors: Code, samples: Code, unit: [u8], copies: Size, gaps: [u8] = []) -> List<u8> {
  var writer = Writer.new()
  for count in [sensors, samples] { codes.put(edit writer, count, 12) }

  // With no spare room, making it doesn't raise the peak past what's still in use.
  var bytes = concat(["RSL", [if gaps.is_empty() { u8(1) } else { 2 }], writer.finish()])
  bytes.reserve_exact(gaps.size + unit.size * copies + 4)
  bytes.extend(gaps)
  for _ in 0..copies { bytes.extend(unit) }
  bytes.put_le32(crc.crc32(0, bytes))
  bytes
}

fn peak_memory() -> Int {
  :ok(_, _, peak) = Process.resource_usage() else panic("a process can read its own usage")
  peak
}
