# Notes

## Open questions
- **Should a short window be able to rule out a companion that isn't usual yet?** We assume not, since it "teaches nothing". The companion waits for the next window of at least 60 readings, even if the two were out of step in between.

## Rules that must always hold
1. Every reading comes back within its sensor's tolerance.
2. A follower depends on exactly one leader, and a leader depends on nobody.
3. A sensor only becomes a follower when that takes fewer bytes than storing it alone, and a window never takes more bytes than it would with every sensor alone.
4. A correction only starts at a reading that the follower's line misses by more than the tolerance.
5. Damaged bytes are refused, and no bytes can crash the reader.
6. A rack that leaves its usual companions is listed, and the racks that it left aren't blamed, even if it was their leader. This needs a sound majority to compare with (see README.md).
7. A window of under 60 readings never gives a sensor a new usual companion.
8. A difference that the two tolerances can explain never counts against a rack.
9. No bytes make `decode` take more memory than README.md's bound.

## Other rules
- A leader is stored with no error at all, so that its rounding doesn't turn into corrections for its followers. A sensor that's alone is stored within its own tolerance, and that smaller form is the one that a follower has to beat.
- For now, no reading is missing. A caller fills any gap, and a marker such as -127 °C is stored like any other reading.
- A rack's usual companions are sensors in other racks that shared a leader with it, and then kept in step for a further window. The caller says how far out of step is too far.
- The caller's margin has to cover a rack's own load. The watch can't tell that from a fault, and doesn't learn a margin for each rack.
- A sensor may be listed when all that it's compared with has failed, since a wrong listing costs less than a missed one.
- A sensor has up to five companions, each in a different rack, and never in its own. It keeps them until `forget`. While one is astray, it may take a stand-in, and `companions` leaves the one that's astray out. A window of any length sends away a stand-in that's astray or no longer needed.
- A companion is only taken on if the two stay within half the margin, with no allowance for rounding. It counts as usual after one more window in step, which does allow for it. Both windows need at least 60 readings.
- A sensor is astray if it parts from more than half of its usual companions. Companions that look astray themselves, were in the last window, or have no usual companions of their own don't vote unless there are no others. Even then, it's cleared if a sensor that looks sound has it as a usual companion, and kept in step with it. The vote is repeated until it settles.
- A rack is listed if any of its sensors is astray, whether too warm or too cold. While it's listed, it gains no companions and becomes nobody's.
- In a window that's shorter than `min_readings`, all of the readings have to be off. A window with no readings lists nothing and teaches nothing.
- The same readings always give the same bytes, on any number of cores.
