# Notes

## Rules that must always hold
1. Exactly the readings that went in missing come back missing, and every other comes back within its sensor's tolerance. No call passes off an invented number as a reading. It shows the gap, or refuses.
2. A follower depends on exactly one leader, and a leader depends on nobody.
3. A sensor only becomes a follower when that takes fewer bytes than storing it alone, and a window never takes more bytes than it would with every sensor alone.
4. A correction only starts at a reading that the follower's line misses by more than the tolerance.
5. Damaged bytes are refused. No bytes can crash the reader, or make `decode` take more memory than README.md's bound.
6. A rack that leaves its usual companions is listed, and the racks that it left aren't blamed, even if it was their leader. This needs a sound majority to compare with (see README.md).
7. A window in which two sensors share under 60 readings never makes one the other's companion, or makes it usual.
8. A difference that the two tolerances can explain never counts against a rack.
9. A missing reading never counts for or against a rack, so a listed rack never leaves the list by falling silent. Any value left in its place changes no byte and no answer.
10. A sensor that names a leader never follows a different one.
11. A sensor never has more than ten companions and stand-ins together.
12. Neither a brief blip nor a calm spell while the watch learns gets a sound rack listed later, within README.md's limits.
13. While three quarters of a zone are sound, a listed rack that's still as far off stays listed, and an earlier, wider failure leaves no lasting wrong listing, within README.md's limits. A silent rack doesn't count as sound.

## Other rules

### Storing a window
- The same readings always give the same bytes, on any number of cores.
- Sensors with gaps can lead and follow. Where a leader has a gap, its followers' lines start from its last reading before the gap, or from its first if there's none before.
- If a named leader doesn't change over the readings that they share, its follower's line has a scale of 1 and their median difference.
- Chains and rings of names are settled among the sensors that would be smaller as followers. Those that none of the others names go first, and then the rest, in order of position. Each is to follow, unless it's already to lead, or the one that it names is already to follow.
- Sensors that name nobody are offered the named leaders before any others are chosen. If a named group is broken up, those in it are placed again, and what that saves brings no group back.
- A named sensor that doesn't follow the leader that it names can still lead. One that's left with no followers is placed like one that wasn't named, but if it names a leader itself, it only follows one that still leads.

### Comparing sensors
- Samples keep their numbers, whatever is missing. Two sensors that don't share enough readings neither accuse nor clear each other, even as a witness.
- In a window that's shorter than `min_readings`, all of the readings have to be off.
- A window with no samples lists nothing, and changes nothing. Being too short to learn from goes by a window's length, and not by how much of it is missing.

### Companions
- A sensor has up to five companions, each in a different rack, and never in its own. It keeps them until `forget`. `companions` leaves out one that's astray, but not one that's silent.
- A companion is only taken on if the two share a leader and stay within half the margin, with no allowance for rounding. It counts as usual after one more window in step, which does allow for it. The two need 60 shared readings in each window, or enough to be compared if that's more. With fewer, in a window of any length, or if the window is too calm for the pair, a new companion waits, neither confirmed nor ruled out.
- A pair's line needs ten of 19 pairs of the companion's lowest and highest readings to agree on its scale, to within an eighth. That doesn't change with `min_readings`. If that line doesn't keep them close enough, the one with the fewest misses may be learned, if its scale is within a 16th of it.
- A sensor may take a stand-in for a companion that's astray, as for one that's silent. A window of any length sends away a stand-in that's astray or no longer needed. A silent stand-in is kept, and may get a stand-in of its own.
- While a rack is listed, it gains no companions and becomes nobody's.

### The zone's majority
- Sensors that kept in step with their first five companions, directly or through others, are a camp. A companion whose scale is under 7/8 joins no two sensors. A camp's zone is its own racks and those that it shares such companions with, either way, even if they're silent. A camp that seven in ten of those racks go along with is the majority.
- Another camp has left if it parted from the majority more often than it kept in step with that or itself. If it has a sensor that was astray, partings from sensors of any larger camp count too, unless those were astray.

### The vote
- A sensor is astray if it parts from more than half of the usual companions that it was compared with. The vote is repeated until it settles.
- A companion is a suspect if it looks astray itself, has left the majority, was astray in the last window and isn't in the majority now, or wasn't compared with any usual companion of its own. Suspects don't vote unless there are no others. They then do, since a wrong listing costs less than a missed one, but the sensor is cleared if one that looks sound has it as a usual companion, and kept in step with it.
- A stand-in in the majority can't accuse a sensor that's in it too, or clear one that has left it, if any of the sensor's first five companions was compared.
- A sensor that was astray, or whose camp has left, is astray if it only has suspects to vote on it, and kept in step with one that's astray. Its first sample is then that one's, and its deviation is that one's times the scale between them, which has to be over the margin.
- Whatever the vote or any witness says, an astray sensor stays astray if its camp has left and it kept in step with no companion in the majority, if gaps leave it no usual companion to compare with, or if it's silent, even once all of its companions have been forgotten. Forgetting its own rack ends that.

### Listings
- A rack is listed if any of its sensors is astray, whether too warm or too cold. Its first sample and deviation come from the sensors that the vote found astray, and the listing is only carried over if there are none.
- Before any window, every rack is unchecked, with no companion. `forget` doesn't change what the latest window left unchecked.
