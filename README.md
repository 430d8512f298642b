# racksensors
This Stet package stores a data center's temperature history in far fewer bytes, and tells the cooling team which racks have stopped moving with the others. Both jobs rest on the fact that sensors which share a cooler rise and fall together.

You give it the readings one **window** at a time. A window is a stretch of time, such as a day, in which every sensor was read at the same moments, called **samples**. Each sensor has a **tolerance**, which is how far a stored reading may be from the true one.

- **To store a window,** call `encode`, and to read it back, call `decode`. The encoder picks a few **leaders** and stores them exactly. Every other sensor becomes a **follower**, which is a scale and an offset of one leader, with **corrections** where that line misses by more than the tolerance. If following wouldn't save bytes, the sensor is stored **alone**, within its tolerance.
- **To watch the racks,** show each decoded window to a `Watch`, in order. From the first two or so, it learns each sensor's usual **companions**, which are sensors in other racks that move with it. After that, a sensor that's further from most of its companions than a **margin** that you choose is **astray**, and its rack is listed. The racks that share air in this way are a **zone**.

Before you rely on the list, read [the limits](#limits).

## An example
Add the package to your project with `stet add PATH/TO/THIS/FOLDER cooling/racksensors`. Then save this as example.stet, and run `stet run example.stet`.

```stet
import cooling/racksensors { Series, Watch }

// Four racks with one sensor each, in hundredths of a degree. Rack 2 gets hot in the third window.
fn collect(window: Int) -> List<Series> {
  List.filled_by(4, sensor => {
    readings = List.filled_by(100, minute => {
      heat = if window == 3 and sensor == 2 and minute >= 60 { 400 } else { 0 }
      i32(2000 + 50 * sensor + (minute * 37 + window) % 101 * (3 + sensor) + heat)
    })

    Series { tolerance: 10, readings }
  })
}

fn main() {
  var watch = Watch(racks: [0, 1, 2, 3], margin: 100)
  for number in 1..=3 {
    bytes = racksensors.encode(collect(number))  // Keep these, one file or row for each window.
    window = racksensors.decode(bytes)
    Console.print("{bytes.size} bytes, and sensor 3 began at {window.readings(3)[0]}")

    for breakaway in watch.observe(window) {
      Console.print("rack {breakaway.rack} broke away at sample {breakaway.first_sample}")
    }
  }
}
```

It prints this:

```text
167 bytes, and sensor 3 began at 2156
167 bytes, and sensor 3 began at 2162
171 bytes, and sensor 3 began at 2168
rack 2 broke away at sample 60
```

For a week of a hall with 2,048 sensors, run `stet build demo/main.stet -o tmp/demo && tmp/demo`.

## Calls
Readings are `i32`s in any unit, and a sensor is known by its position in the list.

| Call | What it does |
|-|-|
| `encode(sensors)` | It returns one window's bytes. It fails with `Uneven` if the sensors have different numbers of readings, or else with `NoSuchSample` if a sample past the end is marked as missing, or else with `InvalidLeader` for the first sensor that names itself or a position that isn't in the window. |
| `decode(bytes, max_readings)` | It checks the bytes, and returns a `Window` or fails with `Damaged`. A few bytes can stand for any number of steady readings, so pass the limit if you don't trust them. A sensor with no readings counts as one, and missing readings count too. Whatever the bytes are, `decode` takes at most 1,000 bytes of memory for each of `max_readings`, plus the size of the bytes and 1 MB for each core. |
| `window.readings(sensor)`, `all_readings()` | These rebuild one sensor, or all of them. They fail with `HasGaps` if any of those readings is missing. |
| `window.readings_with_gaps(sensor)`, `all_readings_with_gaps()` | These do the same, with `none` for each missing reading. |
| `window.missing(sensor)` | It returns the samples at which the sensor has no reading, in order. |
| `window.role(sensor)` | It returns `:leader`, `:follower(leader)` or `:alone`. |
| `window.corrections(sensor)`, `tolerance(sensor)`, `stored_size(sensor)` | These say where a follower left its line, how far off its readings can be, and how many whole bytes it takes, with the list of its gaps. A correction can span a gap. |
| `Watch(racks, margin, min_readings)` | It starts a watch, given each sensor's rack. Two sensors are out of step if `min_readings` (10 by default) of a window's readings are off by more than both `margin` and what rounding could explain. Make the margin at least four times the tolerance, and see [the limits](#what-a-cooling-team-must-act-on) if racks have loads of their own. |
| `watch.observe(window)` | It lists each rack that's away from its companions, with its sensors, since when and by how much. A rack is listed until it's seen back in step. It fails with `WrongSensorCount`, or else with `TooShortToLearn` if the window has 1 to 59 samples and no sensor has a usual companion. Either leaves the watch as it was. |
| `watch.unchecked()` | It returns the racks that the latest window left unchecked, in order, each with the reason `:silent` or `:no_companion`. An empty list from `observe` says nothing about these. |
| `watch.companions(rack)` | It returns the racks that this one usually moves with, apart from any that have left it. |
| `watch.forget(rack)` | It lets a rack that was changed on purpose find new companions. |

## Naming a leader
The leaders are whichever are cheapest, so they change from window to window. To have a sensor's corrections mean "left its cooler's supply air", set its `leader` to the position of that cooler's sensor. Either may have gaps.

```stet
air = List.filled_by(100, minute => i32(1800 + minute * 37 % 101))
rack = Series { tolerance: 10, readings: air.map(reading => reading + 500), leader: 1 }
cooler = Series { tolerance: 10, readings: air }
racksensors.decode(racksensors.encode([rack, cooler])).role(0)  // :follower(1)
```

Sensors that name nobody are placed as usual, and may follow a named leader. One that names a leader never follows another. But **a name isn't always followed, so check the sensor's `role`.** These are the exceptions.
- The sensor would be no smaller as a follower, or shares no readings with its leader. It's then `:alone`. That can happen to a rack that has left its cooler altogether, and to a steady one, more often in a short window.
- The window would be larger than with every sensor alone. A leader is stored exactly, so a small group may lose bytes. It's kept if the other groups save as many, and otherwise those that lose most are broken up. That's decided before their sensors are placed again, so **small named groups may be broken up even though the window ends up well under its size with every sensor alone.**
- It's in a chain or a ring of names, since no sensor can both lead and follow. If A names B and B names C, then B leads A, and doesn't follow C.

A named sensor that's left with no followers isn't a leader. Up to nine stray readings in a named leader only cost each follower a correction at each of them. Corrections are [no substitute for the watch](#what-corrections-dont-show).

## Missing readings
List the samples that a sensor lacks in `missing`, in any order, even if that's all of them. Whatever `readings` has in those places is ignored, and no value is reserved. A stretch of missing readings is a **gap**.

```stet
series = Series { tolerance: 0, readings: [2000, 0, 0, 2030], missing: [1, 2] }
racksensors.decode(racksensors.encode([series])).readings_with_gaps(0)  // [2000, none, none, 2030]
```

- A window with gaps has version 2 of the format, which earlier releases refuse. With nothing missing, it's still version 1.
- The watch only compares two sensors where both have readings, and only if they share **enough**. That's `min_readings`, or the window's length if that's less. To learn a companion, they also need 60.
- A sensor that doesn't have enough readings is **silent**. Those that it's a companion of keep it, and look for **stand-ins**, which take two windows to count. A sensor has at most ten companions and stand-ins together. If it has ten and takes on another, its oldest silent stand-in gives way.
- A rack is **unchecked** if none of its sensors was compared with a companion that was usual when the window began. The reason is `:silent` if all of its sensors were. Every rack is unchecked until the third window.
- A sensor that's astray stays so while gaps keep it from being compared, since overheating can kill a sensor. If that goes for all of a rack's astray sensors, its listing has `is_carried_over` set, a first sample of 0 and the deviation that was last listed. `forget` ends that. A listing is also carried over if the rack is still away from the sound ones, but its companions have failed too and can't say how far.

## Limits
The figures here come from made-up halls, and real ones will differ.

### What a cooling team must act on
1. **Keep your alarms on temperature.** The watch only compares racks with each other. If a whole zone warms together, nobody has broken away. If most of it fails in the same way, the sound racks may be listed in place of the failed ones.
2. **Look at `unchecked` as well as the list.** A rack that has found no `companions` is never listed, and an empty list says nothing about a rack that's unchecked.
3. **Start the watch while the racks are sound.** A fault that's there while a rack first learns is learned as usual. The rack is then listed once it's mended, until you `forget` it. A fault that starts while a rack is unchecked can be learned as usual by its stand-ins too.
4. **Leave room in the margin for a rack's own load and noise,** which the watch can't tell from a fault. Make it four times the tolerance, plus eight times the standard deviations of those two. With that margin, nothing failed and windows of 100 readings or more, no sound rack was listed. With less, one may be listed now and then, more often in a long window or a small zone, and racks that wander far may find no companions.
5. **Teach it with windows of 100 readings or more.** It learns nothing from one of under 60. A shorter window is still checked against the usual companions, so you can teach with long windows and get quick warnings from short ones.
6. **Replay the history after a restart,** because the watch isn't saved. Have it observe the stored windows again, starting from before any fault that's still there, and repeat any `forget`.
7. **Check a whole zone when several of its racks fail.** A rack that fails in the same window as its companions may be missed, and shows as checked. If wrong listings outlast a wide failure, `forget` those racks once they're all sound.
8. **Don't take a lack of corrections as good news,** for the reasons that come next.

### What corrections don't show
- A follower's line is fitted afresh in each window. So a follower with no corrections may be hot all through the window, or move opposite to its leader. If it's hot for over half of the window, the correction may cover its sound part.
- A leader's missing readings can show as corrections on its sound followers.
- A sensor may not be following the leader that it names at all (see [Naming a leader](#naming-a-leader)).

### When many racks fail
- Listings that are wrong because most of a zone failed come right within three windows of three quarters of it being sound again. A silent rack doesn't count as sound.
- The watch knows a zone only as the sensors that are linked by companions. So where a few of them had a leader to themselves, three quarters of those have to be sound. That, or companions that were first learned during the failure, left wrong listings in up to one zone in 100 when exactly a quarter stayed hot.
- With a third of a zone failed at once, under one failed rack in 1,000 was missed. A rack that's already listed stays so when its companions fail, but its deviation may then be measured against them.
- Each sensor is only compared with a few others, so a sound rack can be listed if most of those fail. That didn't happen with a tenth of a zone failed at once. With a fifth to a third failed, it happened to at most about one sound rack in 400.
- If gaps leave a sensor only failed companions to compare with, they decide whether it's listed. So a listed rack and its failed companions can clear each other when almost nobody else is heard.
- Two racks that only have each other are both listed if either fails.

### What the watch learns
- It learns companions from two windows in which racks share a leader. Windows that are too steady for a leader to pay teach it nothing.
- Racks in different zones can move alike for a while by chance, and are then companions for good. With a reading a minute, windows of 60 got the odd sound rack listed, and windows of 100 got none. The same goes for two sensors that share only a short part of a long window.
- It learns nothing about a pair from a window that's too **calm**. That's when, for either sensor, the middle two thirds of the readings that they share span less than a third of the margin. If they share over 256, it goes by 256 that are spread through them. Usual companions are still checked in a calm window, and a rack that has none is unchecked.
- A wide margin therefore needs livelier air. With windows of 100, the halls were nearly all checked from the third window at a margin of 150, and from the sixth at about 300.
- A rise far beyond what the watch learned from can still get sound racks listed, since an error in a scale grows with it. In zones that learned from air that was nearly too calm, with the margin advised above, a shared rise of three margins listed none. One of five listed up to one rack in 170, and one of ten up to one in 10.
- Up to nine bad readings while it learns get no rack listed later, but may delay that rack's learning by a window.

### Rounding
The watch sees rebuilt readings, so it ignores what rounding could explain. That's a sensor's own tolerance, plus its companion's times the size of the scale between them, rounded up, using the tolerances that the window reports. So a sensor that moves eight times as far as its companions may have to be off by nine times the tolerance. This doesn't cover an error in the scale itself, which was learned from rebuilt readings too.

## Size and speed
These are from `stet build bench/main.stet -o tmp/bench && tmp/bench`, on four cores with AVX-512. The hall is made up: it has 128 sensors to a cooler, noise of about 0.04 °C, a tolerance of 0.25 °C, and a failed fan in one rack in 50. Real halls will differ. Decoding includes rebuilding every reading.

| Window | Sensors × samples | Raw | All alone | Stored | Encode | Decode |
|-|-|-:|-:|-:|-:|-:|
| A day | 4,096 × 1,440 | 23.6 MB | 1,018 KB | 71 KB | 10 ms | 4 ms |
| An hour | 4,096 × 60 | 1.0 MB | 61 KB | 30 KB | 15 ms | 1 ms |
| Noise of 0.1 °C | 4,096 × 1,440 | 23.6 MB | 1,200 KB | 327 KB | 15 ms | 6 ms |
| A tolerance of 0 | 4,096 × 1,440 | 23.6 MB | 5,457 KB | 4,610 KB | 60 ms | 45 ms |
| A cooler for each rack | 4,096 × 1,440 | 23.6 MB | 1,020 KB | 1,020 KB | 105 ms | 15 ms |
| A larger hall | 16,384 × 1,440 | 94.4 MB | 4,064 KB | 293 KB | 45 ms | 12 ms |
| The same, with a named leader for each cooler | 16,384 × 1,440 | 94.4 MB | 4,064 KB | 364 KB | 20 ms | 12 ms |

bench/week.stet times a week of the larger hall, with each rack also wandering by about 0.1 °C. Encoding, decoding, rebuilding and watching all seven days takes 0.4 to 0.9 s, depending on how busy the machine is, and about 30% longer without AVX-512. It peaks at about 310 MB, of which 260 MB is the caller's own readings and the rebuilt ones.

With one reading in 100 missing (`tmp/week 100`), that week takes about twice as long, and each missing reading adds under 2 bytes. If anything is missing, `encode` works on a copy of the readings. A sensor that has only a small part of a window may be stored alone, and then finds no companions in it.

Encoding time depends on how many pairs of sensors move alike, since most other pairs are ruled out without being compared. A day of 65,536 sensors in 512 zones takes 0.7 s. If nearly all of the sensors move alike, or none do, the time grows with the square of their number, so split a very large site like that by hall. The search remembers the pairs that match, which takes about 1 KB for each sensor in the week above, and at most 16 KB. Sensors that name a leader skip the search, but each of the others is compared with every named leader. That day takes 0.15 s if each zone's sensors all name one of them, and 5 s if a third of the sensors name another third.

It's fastest when a sensor's readings in one window stay within about 16,000 units of its first, and the window has under 65,536 of them. Other readings get the same answers more slowly.

Sensors are matched by how they change over a 32nd of the window, or over a little less where that would hide a cycle, so copies find a leader whatever the length of their cycle. A change that shows in under an eighth of those comparisons is taken for a glitch. So noisy sensors that share nothing else, such as a brief pulse now and then, may be stored alone.

## What's proved
proved.stet states these in terms of the public calls. They hold for every input, and cover the 16-bit and 32-bit code that really runs.
- **A window reads back.** `encode` reports a failure exactly when the sensors have different numbers of readings, a sample past the end is marked as missing, or a sensor names itself or a position that isn't in the window. `decode` accepts what it writes, unless that has more than `max_readings` readings, counting a sensor with none as one.
- **Exactly the readings that went in missing come back missing, and every other comes back within its sensor's tolerance,** through `encode`, the bytes, `decode`, and any of the calls that rebuild them. A leader's come back exactly. `readings` and `all_readings` refuse just when one of theirs is missing.
- **What's left in place of a missing reading changes no byte,** and so no answer.
- **A follower has one leader, which follows nobody,** in any window that `decode` accepts.
- **A sensor that names a leader never follows a different one.**
- **A follower takes fewer bytes than the record that the encoder would make for it alone,** and a window never takes more than it would with every sensor alone.
- **A correction only starts at a reading that the follower's line misses** by more than the tolerance, and never at a missing one.
- **If any one byte of an accepted window is changed, it's refused.**
- **No bytes can make a reader panic,** short of running out of memory. That's `decode`, `all_readings`, `all_readings_with_gaps`, `observe`, and each call about a sensor that's in the window. Nor can `companions`, `unchecked` or `forget` panic, or `Watch` with a `min_readings` above zero. Without `max_readings`, a forged window can still ask for any amount of memory.

These are proved too, by claims in the files named.
- An accepted window has just as many sensors and samples as its header counts, and at most `max_readings` readings, counted in the same way (`read` in src/window.stet).
- A window of under 60 readings gives no sensor a new companion or stand-in, and makes none usual. Nor does any window do that for two sensors that share under 60 readings in it. `observe` refuses just the windows that the table of calls says, and the watch is then unchanged (`Watch.observe` in src/watch.stet).
- A sensor never has more than ten companions and stand-ins together (`Watch` in src/watch.stet).
- A rack that was listed and hasn't been forgotten is listed again in any window with samples in which one of its astray sensors is silent (`Watch.observe`).
- The watch finds a sensor out of step with a companion exactly when enough of its rebuilt readings miss the line that it learned for the pair, by more than both the margin and the rounding. A miss that the two tolerances can explain never counts, and nor does a sample that either sensor lacks. The first sample that it finds for the pair is never one of those (`Watch.check` in src/watch/comparing.stet, and `Tie.rounding` in src/tie.stet).

### Where the proofs stop
- They're about the calls of `encode` that return. That it never panics or runs forever is only tested. It checks its indexes, its plain arithmetic and that each follower's leader really leads as it runs, and would panic if one were wrong.
- An encoder that stored every sensor alone would satisfy them. That it finds good leaders and lines is only tested, and so is that a sensor does follow the leader that it names.
- **It isn't proved that a rack that breaks away is listed, or that a sound one isn't.** The proofs cover comparing one pair of sensors. It's only tested that the watch checks every sensor, that its vote blames the right rack, and that missing readings sway neither the vote nor the lines that it learns.
- Nothing proves that the line learned for a pair is right, and a wrong one puts sound racks out of step. It's only tested that calm air and bad readings don't teach a wrong one.
- They assume the claims of Stet's own libraries, and that parallel work gives a plain loop's result.

## What's only tested
- **The right racks are listed, and no others.** That runs on made-up halls, in windows of 100 to 1,440 readings, both with and without loads of the racks' own. It includes a leader's rack failing, nearly a third of a zone failing at once, the same place failing in every row, all of a sensor's companions failing, drawn histories of faults, repairs and drift, and each day of bench/week.stet. Drawn too are the air and the bad readings that it learns from, wide failures that are mended in any order, and faults that spread from a listed rack to its companions. The choice of companions and stand-ins, what `forget` does, and a breakaway's first sample and deviation are only tested too.
- With gaps, the right racks are listed in made-up halls with lost polls and two-hour outages. Drawn gaps never get a row of exact copies listed, or its hot rack off the list. Which racks are unchecked, a carried-over listing's figures, stand-ins for silent companions, that a new companion waits, and the bytes that gaps take are only tested.
- Names are followed, apart from the cases under "Naming a leader", and drawn stray readings in a named leader cost a correction each. Which sensor an `InvalidLeader` reports, the words of the refusals, and which stand-in gives way are only tested too.
- Copies find a leader. That runs on drawn cycles of up to 200 readings, and on each cycle of up to 9 in every window of 60 to 300.
- A lost ending is refused, and so is a field that's out of range in a window with a valid checksum. Damage to several bytes is left to the CRC-32, which misses about one random change in four billion.
- The bound on `decode`'s memory is measured on the built package, for 300 drawn forgeries of up to 20 MB (test/forged.sh). Large windows took up to about 300 bytes a reading, at worst with one reading to a sensor.
- The first example above runs in a new project that has added the package, and prints what's shown (test/readme.sh).
- The bytes are those of versions 1 and 2 of the format. The proofs would still pass if the writer, the reader and src/format.stet all changed together.
- The fast code gives the same bytes and breakaways as the plain versions in tests/plain, on generated windows and made-up halls, with and without gaps, and the same on one core as on all. The bytes are compared with drawn names too.
- The sums that compare sensors, fit lines and estimate savings work in 16 or 32 bits with no overflow checks, and that they're right is only tested. A slip there could give a worse leader, line or companion, but couldn't break anything that's proved above.

## Finding your way in the code
NOTES.md has the rules that a change must keep. Run `stet prove --thorough` and `stet test --thorough --scripts` before you land one.

- racksensors.stet has what callers import.
- src/leaders.stet chooses the leaders, and src/fit.stet finds the lines.
- src/watch.stet has the watch's calls. Its parts in src/watch compare the pairs, hold the vote, build the listings and keep up the companions.
- The format is described at the top of src/window.stet, src/gap_table.stet, src/record.stet and src/codes.stet, and src/format.stet has a record's bits in full.
- tests/helpers.tests, tests/row.tests, tests/site.tests and tests/samples.tests have what the tests share. tests/plain has slow versions to compare with, which must stay apart from the code that they check.
