// One sensor's readings in a window, oldest first. They can be in any unit, such as hundredths of a
// degree. The tolerance is in the same unit, and 0 keeps the readings exactly.
pub data Series { tolerance: u32, readings: List<i32> }
