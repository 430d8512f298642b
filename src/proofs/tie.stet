// Why a tie that holds at the corners of two outlines holds at every reading.

part of tie

// A residual with no rounding, times 2^32, given the leader's reading and the companion's
// correction.
spec fn unrounded(line: Line, own: Line, other: Line, x: Int, correction: Int) -> Int {
  (Int(own.scale) * unit_scale - Int(line.scale) * other.scale) * x
    - Int(line.scale) * unit_scale * correction
    + ((own.offset - line.offset) * unit_scale - Int(line.scale) * other.offset) * unit_scale
}

spec fn rounded(line: Line, own: Line, other: Line, x: i32, correction: Int) -> Int {
  own.predict(x)
    - (Int(line.scale) * (other.predict(x) + correction)).floor_div(unit_scale)
    - line.offset
}

proof fn rounding_is_small(line: Line, own: Line, other: Line, x: i32, correction: Int) {
  spec error = rounded(line, own, other, x, correction) * (1 << 32)
    - unrounded(line, own, other, x, correction)
  claim min(line.scale, 0) * unit_scale - (1 << 32)
    <= error
    <= max(line.scale, 0) * unit_scale + (1 << 32)
}

proof fn ends_are_furthest(factor: Int, low: Int, x: Int, high: Int) {
  require low <= x <= high
  claim min(factor * low, factor * high) <= factor * x <= max(factor * low, factor * high)
}

// The residual is within `room` at this corner, whatever the sensor's own correction is.
spec fn has_room(
  line: Line,
  own: Outline,
  other: Outline,
  x: i32,
  correction: Int,
  room: Int,
) -> Bool {
  residual = rounded(line, own.line, other.line, x, correction)
  residual + own.corrections.high <= room and residual + own.corrections.low >= -room
}

pub spec fn Tie.has_room_for(self, own: Outline, other: Outline, margin: u32) -> Bool {
  line = @line
  room = margin - (3 + Int(line.scale).abs() / unit_scale)
  has_room(line, own, other, own.range.low, other.corrections.low, room)
    and has_room(line, own, other, own.range.low, other.corrections.high, room)
    and has_room(line, own, other, own.range.high, other.corrections.low, room)
    and has_room(line, own, other, own.range.high, other.corrections.high, room)
}

proof fn corners_decide(
  tie: Tie,
  own: Outline,
  other: Outline,
  margin: u32,
  x: i32,
  y: i32,
  z: i32,
) {
  require tie.has_room_for(own, other, margin)
  require own.allows(x, y), other.allows(x, z)
  claim tie.line.residual(z, y).abs() <= margin

  spec line = tie.line
  spec correction = z - other.line.predict(x)
  spec (low, high) = (own.range.low, own.range.high)
  spec (least, most) = (other.corrections.low, other.corrections.high)
  ends_are_furthest(
    Int(own.line.scale) * unit_scale - Int(line.scale) * other.line.scale,
    low,
    x,
    high,
  )
  ends_are_furthest(Int(line.scale) * unit_scale, least, correction, most)
  rounding_is_small(line, own.line, other.line, x, correction)

  // Rounding is just as small at each of the four corners.
  rounding_is_small(line, own.line, other.line, low, least)
  rounding_is_small(line, own.line, other.line, low, most)
  rounding_is_small(line, own.line, other.line, high, least)
  rounding_is_small(line, own.line, other.line, high, most)
}

pub proof fn Tie.holds_in_outline(
  self,
  rebuilder: Rebuilder,
  sensor: Int,
  own: Outline,
  other: Outline,
  skipped: [Run],
  strictness: Strictness,
) {
  require rebuilder.has_outline(sensor, own), rebuilder.has_outline(@companion, other)
  require own.leader == other.leader, @has_room_for(own, other, strictness.margin)

  spec (ys, zs) = (rebuilder.window.rebuilt(sensor), rebuilder.window.rebuilt(@companion))
  claim not @is_broken(ys, zs, skipped, strictness)

  spec leader = rebuilder.window.rebuilt(own.leader)
  prove every at, x in leader { @line.residual(zs[at], ys[at]).abs() <= strictness.margin } by {
    corners_decide(self, own, other, strictness.margin, x, ys[at], zs[at])
  }

  prove every count in 0..ys.size + 1 { @misses(ys, zs, skipped, strictness.limit(), count) == 0 }
}

proof fn Tie.gaps_only_hide_misses(self, own: [i32], other: [i32], skipped: [Run], limit: Int) {
  claim every count in 0..own.size + 1 {
    @misses(own, other, skipped, limit, count) <= @misses(own, other, [], limit, count)
  }
}
