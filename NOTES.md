# Notes

## Open questions
- **Does a silent rack count toward the three quarters of a zone that are sound?** We assume not, since the watch can't tell. So wrong listings from a wider failure only end once about three quarters are both heard and sound. And if gaps leave a listed rack and its failed companions almost nobody else to be compared with, they can clear each other.

## Rules that must always hold
1. Exactly the readings that went in missing come back missing, and every other comes back within its sensor's tolerance.
2. A follower depends on exactly one leader, and a leader depends on nobody.
3. A sensor only becomes a follower when that takes fewer bytes than storing it alone, and a window never takes more bytes than it would with every sensor alone.
4. A correction only starts at a reading that the follower's line misses by more than the tolerance.
5. Damaged bytes are refused, and no bytes can crash the reader.
6. A rack that leaves its usual companions is listed, and the racks that it left aren't blamed, even if it was their leader. This needs a sound majority to compare with (see README.md).
7. A window in which two sensors share under 60 readings never makes one the other's companion, or makes it usual.
8. A difference that the two tolerances can explain never counts against a rack.
9. No bytes make `decode` take more memory than README.md's bound.
10. A missing reading never counts for or against a rack, and any value left in its place changes no byte and no answer.
11. A listed rack never leaves the list by falling silent.
12. No call passes off an invented number as a reading. It shows the gap, or refuses.
13. A sensor that names a leader never follows a different one.
14. A sensor never has more than ten companions and stand-ins together.
15. Neither a brief blip nor a calm spell while the watch learns gets a sound rack listed later, within README.md's limit.
16. While three quarters of a zone are sound, a listed rack that's still as far off stays listed, and an earlier, wider failure leaves no lasting wrong listing.

## Other rules
- A leader is stored with no error at all, so that its rounding doesn't turn into corrections for its followers. A sensor that's alone is stored within its own tolerance, and that smaller form is the one that a follower has to beat.
- Any of a sensor's readings can be marked as missing, even all. No value is reserved, so an unmarked -127 °C is a reading. Missing readings count against `max_readings`.
- A window with gaps has version 2 of the format, which older readers refuse. Any other still has version 1.
- Sensors with gaps can lead and follow. Where a leader has a gap, its followers' lines start from its last reading before the gap, or from its first if there's none before.
- A sensor can name its leader, by position. It follows that one unless rule 2 or 3 forbids it, or they share no readings to fit a line to. Then it's stored alone, unless it was named itself.
- If a named leader doesn't change over the readings that they share, its follower's line has a scale of 1 and their median difference.
- A window in which a sensor names itself, or a position past the last, is refused for the first such sensor. Uneven readings and marks past the end are reported before that.
- A named leader's group is kept even if it loses bytes, so long as the window's other groups save as many. If they don't, the groups that lose most are broken up. Their sensors that name nobody are then placed again, and what that saves brings no group back.
- Sensors that name nobody are offered the named leaders before any others are chosen. A named sensor that's left with no followers is placed like one that wasn't named, but if it names a leader itself, it only follows one that still leads.
- Chains and rings of names are settled among the sensors that would be smaller as followers. Those that none of the others names go first, and then the rest, in order of position. Each is to follow, unless it's already to lead, or the one that it names is already to follow.
- "Enough" readings is `min_readings`, or the window's length if that's less. Two sensors are only compared at samples where both have readings, and samples keep their numbers. If they don't share enough, neither accuses nor clears the other, even as a witness.
- A sensor is silent in a window if it doesn't have enough readings.
- A rack's usual companions are sensors in other racks that shared a leader with it, and then kept in step for a further window. The caller says how far out of step is too far.
- The caller's margin has to cover a rack's own load. The watch can't tell that from a fault, and doesn't learn a margin for each rack.
- A sensor may be listed when all that it's compared with has failed, since a wrong listing costs less than a missed one.
- A sensor has up to five companions, each in a different rack, and never in its own. It keeps them until `forget`. While one is astray or silent, it may take a stand-in. `companions` leaves out one that's astray, but not one that's silent. A window of any length sends away a stand-in that's astray or no longer needed. A silent stand-in is kept, and may get a stand-in of its own. If a sensor that has ten in all takes on another, its oldest silent stand-in gives way.
- A pair's line needs ten of 19 pairs of the companion's lowest and highest readings to agree on its scale, to within an eighth. That doesn't change with `min_readings`. If that line doesn't keep them close enough, the one with the fewest misses may be learned, if its scale is within a 16th of it.
- A companion is only taken on if the two stay within half the margin, with no allowance for rounding. It counts as usual after one more window in step, which does allow for it. The two need 60 shared readings in each window, or enough to be compared if that's more. With fewer, in a window of any length, a new companion waits, neither confirmed nor ruled out. It also waits if the window is too calm for the pair, but usual companions are still compared in one.
- Sensors that kept in step with their first five companions, directly or through others, are a camp. A companion whose scale is under 7/8 joins no two sensors. A camp's zone is its own racks and those that it shares such companions with, either way, even if they're silent. A camp that seven in ten of those racks go along with is the majority.
- Another camp has left if it parted from the majority more often than it kept in step with that or itself. If it has a sensor that was astray, partings from sensors of any larger camp count too, unless those were astray.
- A sensor that was astray, or whose camp has left, is astray if it only has suspects to vote on it, and kept in step with one that's astray. Its first sample is then that one's, and its deviation is that one's times the scale between them, which has to be over the margin.
- An astray sensor whose camp has left stays astray unless it kept in step with a companion in the majority. If the vote gives it no figures, it's carried over.
- A stand-in in the majority can't accuse a sensor that's in it too, or clear one that has left it, if any of the sensor's first five companions was compared.
- A sensor is astray if it parts from more than half of the usual companions that it was compared with. Companions that look astray themselves, have left the majority, were astray in the last window and aren't in the majority now, or weren't compared with any usual companion of their own don't vote unless there are no others. If only such companions can vote, a sensor is also cleared if one that looks sound has it as a usual companion, and kept in step with it. The vote is repeated until it settles.
- An astray sensor stays astray if gaps leave it no usual companion to compare with, whatever any witness says. So does a silent one whose companions have all been forgotten. Forgetting its own rack ends that.
- If all of a rack's astray sensors are like that, its listing is carried over, with first sample 0 and the deviation last listed for the rack. Otherwise those two figures come from the sensors that the vote found astray.
- A rack is unchecked if none of its sensors was compared with a companion that was usual when the latest window began. The reason is "silent" if all of its sensors were, and otherwise "no companion". Before any window, every rack is unchecked, with no companion. `forget` doesn't change what the latest window left unchecked.
- A rack is listed if any of its sensors is astray, whether too warm or too cold. While it's listed, it gains no companions and becomes nobody's.
- In a window that's shorter than `min_readings`, all of the readings have to be off. A window with no samples lists nothing, and like a refused one, changes nothing. Being too short to learn from goes by a window's length, and not by how much of it is missing.
- The same readings always give the same bytes, on any number of cores.
