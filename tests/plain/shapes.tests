// Sketches sensors, and compares them one pair at a time.

pub data Shape { changes: List<i32>, inverse_length: F32 }

pub fn points(readings: [i32]) -> List<i32> {
  if readings.size <= 256 { return readings }

  var picked = List.filled_by(256, i => {
    (start, end) = (readings.size * i / 256, readings.size * (i + 1) / 256)
    readings[start + i * 40_503 % 65_536 * (end - start) / 65_536]
  })

  if picked.min() == picked.max() and readings.find_where(x => x != picked[0]) is some(at) {
    picked[at * 256 / readings.size] = readings[at]
  }

  picked
}

pub fn shape_of(readings: [i32], tolerance: u32, has_gaps: Bool = false) -> Shape {
  picked = points(readings)
  lag = max(picked.size / 32, 1)
  count = max(picked.size - lag, 0)
  usual = List.filled_by(count, i => Int(picked[i + lag]) - picked[i])
  shorter = List.filled_by(count, i => Int(picked[i + lag]) - picked[i + 1])
  is_hidden = [if has_gaps { count } else { 32 }, count].all(n => {
    shorter.first_items(n).sum(each => each.abs())
      > 2 * usual.first_items(n).sum(each => each.abs())
  })

  changes = if is_hidden { shorter } else { usual }
  sizes = changes.map(change => change.abs()).sorted()
  limit = max(2 * (sizes.get(sizes.size * 7 / 8) else 0), Int(tolerance) + 1)
  tamed = changes.map(change => F64(change.clamp(-limit, limit)))

  var squares = 0.0
  for change in tamed { squares += change * change }
  if squares == 0.0 {
    return Shape { changes: tamed.map(_ => i32(0)), inverse_length: 0.0 }
  }

  scale = 32_000.0 / squares.sqrt()
  scaled = tamed.map(change => i32((change * scale).round().to_int() else panic("it's finite")))
  Shape { inverse_length: 1.0 / F32(dot(scaled, scaled)).sqrt(), changes: scaled }
}

// Swapping the two can change the last bit.
pub fn mismatch(first: Shape, second: Shape) -> F32 {
  correlation =
    F32(dot(first.changes, second.changes)) * first.inverse_length * second.inverse_length
  max(1.0 - correlation * correlation, 0.00001)
}

fn dot(a: [i32], b: [i32]) -> i32 {
  var sum = i32(0)
  for i, x in a { sum += x * b[i] }
  sum
}
