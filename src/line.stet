// A scale and an offset that turn one sensor's readings into another's.

import ./runs { Residual }

const fraction_bits = 16

// The scale that leaves a reading as it is.
pub const unit_scale = 1 << fraction_bits

pub type Offset = Int where -(1 << 47) <= it <= 1 << 47

// The scale is in 65,536ths. Only integers are used, so every machine rebuilds the same readings.
pub data Line { scale: i32, offset: Offset }

pub inline fn Line.predict(self, x: i32) -> Int { ((Int(@scale) * x) >> fraction_bits) + @offset }

pub inline fn Line.residual(self, x: i32, y: i32) -> Residual { y - @predict(x) }
