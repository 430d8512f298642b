# Reviews

## 2027-01-07, of e040f12
Readings are in hundredths of a degree. Everything is counted from 0, and ranges include both ends. "The row" is TICKET.md's.

### Bug: with a named leader, a calm spell teaches the watch to list sound racks
**Input.** There are 17 sensors with a tolerance of 10, and sensor s is in rack s. Sensors 0 to 15 name sensor 16, their cooler. The watch has a margin of 100 and the default minimum, which meets README.md's advice for this noise. Windows have 240 samples. At sample t of window w, with n = 240 × w + t, sensor s reads

    2000 + 10 × s + ((n × n × (s + 1)) mod 251) mod 17 − 8 + air

So each has noise of up to 8, and all see exactly the same air. In windows 0 and 1 the cooler holds steady, and air is 0. In window 2, air is 300 from sample 120 on. Each window is encoded, decoded and observed.

**Right answer.** Nothing is listed. README.md says "If a whole zone warms together, nobody has broken away", and no rack left any other. With the names taken off, the same readings list nothing.

**What it did.** Window 2 lists racks 1, 2, 4, 5, 6, 12, 14, 15 and 16. The cooler has a deviation of 2,197, from sample 22, though no reading moved by more than 316, and the air was steady until sample 120.

- It doesn't wear off. Give windows 2 to 11 an air of 8 × (|t mod 40 − 20| − 10), and have window 12 warm as above. That lists eight racks. With no names it lists none, and every rack is checked.
- It can take the whole zone. With 64 sensors that all name the first, a tolerance of 10, normal noise of 4, three steady windows of 1,440 samples and then a shared rise of 300 over 60 samples, all 64 racks were listed. If the air in those windows swung by 8 each way, 40 were, and at 12, none. With no names, none was listed in any of these.

### Gaps for the owner to decide
None of these breaks a written rule, but each could hurt a user.
1. **A follower with no corrections may still have left its cooler.** README.md only says to check its role. In the row, with the rest naming 9, sensor 3 is `:follower(9)` with no corrections if it reads 400 more throughout, and also if it reads 4000 less its usual reading, and so moves opposite to its cooler. If it reads 400 more from sample 100 on, its one correction is −400 over samples 0 to 99, when it was sound. No call shows a follower's line.
2. **A cooler's gap shows as a sound rack's corrections.** In the same row, with 9 missing samples 50 to 59, sensor 3 has ten corrections there, of −10 to −100. NOTES.md's rule on a leader's gaps implies this, but README.md's "Naming a leader" doesn't warn of it.
3. **Names are dropped in a window that ends up far smaller than with every sensor alone.** Take a day of demo/hall.stet with 16 zones, 512 racks and a wander of 5, in which each rack's other three sensors name its first. Only 48 of the 1,536 names are followed, though the window takes 396 KB against 500 KB all alone. With no names it takes 46 KB. NOTES.md allows this, but README.md says that a group is kept if the others save as many bytes as it loses.
4. **A fault that's learned as usual is shown as checked and sound.** After two windows of the row, rack 0's five companions fall silent, and it reads 400 more from then on. It's never listed while they're silent, and from the third such window it isn't unchecked either. In the window in which all five come back, it's 400 off from each of them and still isn't listed. It is in the next. Likewise, a new watch that first sees rack 0 hot doesn't list it, and then does once it's mended.
5. **If most of a zone fails alike, the sound racks are blamed.** With racks 0 to 11 of the row 400 warmer, just 12 to 15 are listed. README.md says so.

### Also tried, with no bug found
- 80,000 drawn windows of up to 600 sensors, with names, gaps, readings at the ends of `i32`, tolerances up to the largest and 0 to 700 samples, each also shown to a watch. Nothing panicked, the bytes repeated, and every reading and gap came back.
- Each of the 21,539 hot stretches of under half a window, for one sensor of the named row. Each gave just the right correction, and so did repeated pulses.
- Made-up halls with failed fans, in windows of 100, 240 and 1,440, with and without lost polls, under four ways of naming and with none. The right racks were listed in all 30.
- 65,536 copies with no names, in a ring of names and all naming one, 16,384 sensors with half of their readings lost, and a year in one window. No call took over about 4 s.
- A window cut short, and two joined together. Both were refused.

## 2027-01-07, of 7e06e4c
The code is the same as in the review above, and so are the units and "the row". A rack that's "hot" reads 400 more throughout a window. Each window is encoded, decoded and observed, and no leader is named unless it says so.

### Bug 1: after a wide failure is mostly mended, the sound racks stay listed and the hot ones never are
**Input.** A new watch sees two windows of the row. In window 2, racks 0 to 11 are hot. One is then mended in each window, from rack 11 down, so from window 11 on just racks 0, 1 and 2 are hot. Nothing is ever missing.

**Right answer.** Racks 0, 1 and 2 are listed, at least after a few windows. Thirteen of the 16 read just as they did when the watch learned, so rule 6 has its sound majority. README.md only excuses this while most of a zone has failed. A watch that never saw the wider failure lists those three, and so does one that sees all nine mended at once.

**What it did.** Each rack is listed as it's mended. Every window from 11 to 99, the last tried, lists racks 3 to 15 as too cold, and none of the hot ones. No rack is unchecked.

It's the same if four stay hot. With two, it comes right in window 15. A made-up zone of 32 racks with four sensors each did recover.

### Bug 2: one brief blip while the watch learns gets a sound rack listed long afterward
**Input.** This is the row in calmer air, so rack r reads 2000 + 10 × r + 2 × (|t mod 40 − 20| − 10). In window 0, sample 8 of rack 3 reads 8500. In window 3, every rack reads 300 more from sample 120 on.

**Right answer.** Nothing is listed. README.md says "If a whole zone warms together, nobody has broken away", and one reading is under the minimum of 10. Nothing is listed if that reading is sound, is marked as missing, or comes in window 1.

**What it did.** Window 3 lists rack 3, from sample 120, with a deviation of −284. After ten windows of the ordinary row, the same rise lists it again, from sample 0, with −348.

- It needs no wild reading. If rack 3 just reads 400 more over samples 0 to 4 of window 0, as if a door were opened, a rise in window 2 lists it with −326. Of 231 places for those five samples, 171 got a listing.
- It happens in demo/hall.stet's ordinary air, with 4 zones, 128 racks and a margin of 150. In each of ten halls, 16 racks had one bad reading in the first window, and a week followed with nothing wrong. With windows of 240 and a reading of 8500, 10 of those 160 racks were listed, 75 times in all. With windows of 100 and a reading of 0, 30 were, 464 times. With no bad reading, none was.

### Bug 3: four stray readings from a named cooler have every name dropped
**Input.** In the row, every other sensor names 9. Sensor 9 reads 8500 at samples 30, 90, 150 and 210.

**Right answer.** Sensor 9 leads and the other 15 follow it, each with four corrections. None of the exceptions under README.md's "Naming a leader" applies, since following is far smaller. If the last stray reading is at 170 instead, they do follow, and the window takes 545 bytes, of which sensor 3 takes 20.

**What it did.** All 16 are `:alone`. The window takes 3,485 bytes, and sensor 3 takes 216. The readings do come back.

Stray readings of 0 or −12700 do the same. In a day of the made-up hall with 16 zones of 128 sensors, each naming its zone's first, 15 such readings at random in each named sensor left about a whole zone alone in two halls of six.

### More on the last review's bug
It doesn't need a named leader, as README.md implies that it does. Take 64 sensors in their own racks, with a tolerance of 10, normal noise of 4, a margin of 112, and air that swings by 10 each way for three windows of 240. In ten such zones, a shared rise of 300 over 60 samples then listed 49 of the 640 racks, and a rise of 1,000 listed 535. With a swing of 50, neither listed any.

### A gap for the owner to decide
**A hot rack can be missed, or leave the list, when others fail alike.** NOTES.md's vote allows this, but README.md only warns that sound racks may be listed.
- Widen the row to 64 racks. Rack 0 is hot from window 2 on, and is listed. In windows 3 to 6 its companions (2, 21, 30, 50 and 56) are hot too. Just those five are listed, and rack 0 shows as checked and sound, with under a tenth of the zone failed. In window 7 it's the only hot rack, and nothing is listed. It's back on the list in window 8.
- With racks failing at random in that row, 27 of 6,300 hot racks were missed when a third failed at once, and as many four windows later. With a fifth it was 1 of 3,600, and with a tenth, none.

### Also tried, with no bug found
- Using the package from another project, through `stet add`.
- 1,200 windows of 1 to 1,440 samples in wandering halls, with one failure at a time, repairs and `forget`. Each listed just the right rack, or none.
- A day of 16,384 sensors in 1 to 4,096 zones, with tolerances of 0 to 25 and heavy wander, and with stray readings, ramps, steps and shifted cycles. No `encode` took over 3 s, and nothing panicked.
