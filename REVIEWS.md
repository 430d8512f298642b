# Reviews

## 2027-01-07, of e040f12
Readings are in hundredths of a degree. Everything is counted from 0, and ranges include both ends. "The row" is TICKET.md's.

### Bug: with a named leader, a calm spell teaches the watch to list sound racks
**Input.** There are 17 sensors with a tolerance of 10, and sensor s is in rack s. Sensors 0 to 15 name sensor 16, their cooler. The watch has a margin of 100 and the default minimum, which meets README.md's advice for this noise. Windows have 240 samples. At sample t of window w, with n = 240 × w + t, sensor s reads

    2000 + 10 × s + ((n × n × (s + 1)) mod 251) mod 17 − 8 + air

So each has noise of up to 8, and all see exactly the same air. In windows 0 and 1 the cooler holds steady, and air is 0. In window 2, air is 300 from sample 120 on. Each window is encoded, decoded and observed.

**Right answer.** Nothing is listed. README.md says "If a whole zone warms together, nobody has broken away", and no rack left any other. With the names taken off, the same readings list nothing.

**What it did.** Window 2 lists racks 1, 2, 4, 5, 6, 12, 14, 15 and 16. The cooler has a deviation of 2,197, from sample 22, though no reading moved by more than 316, and the air was steady until sample 120.

- It doesn't wear off. Give windows 2 to 11 an air of 8 × (|t mod 40 − 20| − 10), and have window 12 warm as above. That lists eight racks. With no names it lists none, and every rack is checked.
- It can take the whole zone. With 64 sensors that all name the first, a tolerance of 10, normal noise of 4, three steady windows of 1,440 samples and then a shared rise of 300 over 60 samples, all 64 racks were listed. If the air in those windows swung by 8 each way, 40 were, and at 12, none. With no names, none was listed in any of these.

### Gaps for the owner to decide
None of these breaks a written rule, but each could hurt a user.
1. **A follower with no corrections may still have left its cooler.** README.md only says to check its role. In the row, with the rest naming 9, sensor 3 is `:follower(9)` with no corrections if it reads 400 more throughout, and also if it reads 4000 less its usual reading, and so moves opposite to its cooler. If it reads 400 more from sample 100 on, its one correction is −400 over samples 0 to 99, when it was sound. No call shows a follower's line.
2. **A cooler's gap shows as a sound rack's corrections.** In the same row, with 9 missing samples 50 to 59, sensor 3 has ten corrections there, of −10 to −100. NOTES.md's rule on a leader's gaps implies this, but README.md's "Naming a leader" doesn't warn of it.
3. **Names are dropped in a window that ends up far smaller than with every sensor alone.** Take a day of demo/hall.stet with 16 zones, 512 racks and a wander of 5, in which each rack's other three sensors name its first. Only 48 of the 1,536 names are followed, though the window takes 396 KB against 500 KB all alone. With no names it takes 46 KB. NOTES.md allows this, but README.md says that a group is kept if the others save as many bytes as it loses.
4. **A fault that's learned as usual is shown as checked and sound.** After two windows of the row, rack 0's five companions fall silent, and it reads 400 more from then on. It's never listed while they're silent, and from the third such window it isn't unchecked either. In the window in which all five come back, it's 400 off from each of them and still isn't listed. It is in the next. Likewise, a new watch that first sees rack 0 hot doesn't list it, and then does once it's mended.
5. **If most of a zone fails alike, the sound racks are blamed.** With racks 0 to 11 of the row 400 warmer, just 12 to 15 are listed. README.md says so.

### Also tried, with no bug found
- 80,000 drawn windows of up to 600 sensors, with names, gaps, readings at the ends of `i32`, tolerances up to the largest and 0 to 700 samples, each also shown to a watch. Nothing panicked, the bytes repeated, and every reading and gap came back.
- Each of the 21,539 hot stretches of under half a window, for one sensor of the named row. Each gave just the right correction, and so did repeated pulses.
- Made-up halls with failed fans, in windows of 100, 240 and 1,440, with and without lost polls, under four ways of naming and with none. The right racks were listed in all 30.
- 65,536 copies with no names, in a ring of names and all naming one, 16,384 sensors with half of their readings lost, and a year in one window. No call took over about 4 s.
- A window cut short, and two joined together. Both were refused.
