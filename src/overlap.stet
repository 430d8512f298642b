// What two sensors have to go by when either has gaps, since fillers would pull a line off the
// readings.

import ./gaps
import ./points { Points, Sampler }
import ./runs { Run }

// One sensor's readings at the samples that both have, and the points that stand for those.
pub data Side { readings: List<i32>, points: Points }

pub data Overlap { own: Side, other: Side }

// `skipped` has the gaps of both sensors.
pub fn Overlap.new(own: [i32], other: [i32], skipped: [Run]) -> Overlap {
  require own.size == other.size, skipped.all(gap => gap.end <= own.size)
  claim never panics
  claim result.own.readings.size == result.other.readings.size
  claim result.own.points.size == result.other.points.size
  claim every reading in result.own.readings { own.has(reading) }
  claim every reading in result.other.readings { other.has(reading) }

  (ys, xs) = gaps.outside(own, other, skipped)
  sampler = Sampler(xs.size)
  Overlap {
    own: Side { points: sampler.points(ys), readings: ys },
    other: Side { points: sampler.points(xs), readings: xs },
  }
}
