# racksensors
Compresses a data center's temperature history, and lists the racks that have stopped following their usual companions.

For each window of time, it picks a few **leaders** and stores them exactly. Every other sensor becomes a **follower**, which is a scale and an offset of one leader, with corrections where that misses by more than the sensor's tolerance. If following wouldn't save bytes, the sensor is stored **alone**, within its tolerance.

Add it with `stet add PATH/TO/THIS/FOLDER cooling/racksensors`.

```stet
import cooling/racksensors { Series, Watch }

// Four racks with one sensor each, in hundredths of a degree. Rack 2 gets hot in the third window.
fn collect(window: Int) -> List<Series> {
  List.filled_by(4, sensor => {
    readings = List.filled_by(100, minute => {
      heat = if window == 3 and sensor == 2 and minute >= 60 { 400 } else { 0 }
      i32(2000 + 50 * sensor + (minute * 37 + window) % 101 * (3 + sensor) + heat)
    })

    Series { tolerance: 10, readings }
  })
}

fn main() {
  var watch = Watch(racks: [0, 1, 2, 3], margin: 100)
  for number in 1..=3 {
    bytes = racksensors.encode(collect(number))  // Keep these, one file or row for each window.
    window = racksensors.decode(bytes)
    Console.print("{bytes.size} bytes, and sensor 3 began at {window.readings(3)[0]}")

    for breakaway in watch.observe(window) {
      Console.print("rack {breakaway.rack} broke away at sample {breakaway.first_sample}")
    }
  }
}
```

For a week of a hall with 2,048 sensors, run `stet build demo/main.stet -o tmp/demo && tmp/demo`.

## Calls
Readings are `i32`s in any unit, and a sensor is known by its position in the list.

| Call | What it does |
|-|-|
| `encode(sensors)` | Returns one window's bytes. It fails if the sensors have different numbers of readings. |
| `decode(bytes, max_readings)` | Checks the bytes, and returns a `Window` or fails with `Damaged`. A few bytes can stand for any number of steady readings, so pass the limit if you don't trust them. |
| `window.readings(sensor)`, `all_readings()` | Rebuild one sensor, or all of them. |
| `window.role(sensor)` | Returns `:leader`, `:follower(leader)` or `:alone`. |
| `window.corrections(sensor)`, `tolerance(sensor)`, `stored_size(sensor)` | Say where a follower left its line, how far off its readings can be, and how many bytes it takes. |
| `Watch(racks, margin, min_readings)` | Starts a watch, given each sensor's rack. Two sensors are out of step if `min_readings` (10 by default) of a window's readings are off by more than `margin`. Make that at least four times the tolerance, and see below if racks have loads of their own. |
| `watch.observe(window)` | Lists each rack that's away from its companions, with its sensors, since when and by how much. It's listed until it's back in step. |
| `watch.companions(rack)` | Returns the racks that it usually moves with. |
| `watch.forget(rack)` | Lets a rack that was changed on purpose find new companions. |

The format is described at the top of src/window.stet, src/record.stet and src/codes.stet.

## What the watch can't see
It compares racks with each other, so it doesn't replace an alarm on temperature.
- If a whole zone warms together, nobody has broken away. If a third or more of it fails in the same way at once, sound racks may be listed, and if most of it does, they may be listed in place of the failed ones. Two racks that only have each other are both listed.
- It can't tell a rack's own load or noise from a fault. In the made-up halls, no sound rack was listed when the margin was four times the tolerance, plus eight times the standard deviations of those two. With less, a sound rack may be listed now and then, more often in a long window or a small zone, and racks that wander far may find no companions.
- It learns companions from two windows in which racks share a leader. Windows that are too short or too steady for a leader to pay teach it nothing. A rack with no `companions` is never listed.
- It isn't saved. After a restart, have it observe the stored windows again, starting from before any fault that's still there, and repeat any `forget`.

## Size and speed
These are from `stet build bench/main.stet -o tmp/bench && tmp/bench`, on four cores with AVX-512. The hall is made up: it has 128 sensors to a cooler, noise of about 0.04 °C, a tolerance of 0.25 °C, and a failed fan in one rack in 50. Real halls will differ. Decoding includes rebuilding every reading.

| Window | Sensors × samples | Raw | All alone | Stored | Encode | Decode |
|-|-|-:|-:|-:|-:|-:|
| A day | 4,096 × 1,440 | 23.6 MB | 1,018 KB | 71 KB | 10 ms | 4 ms |
| An hour | 4,096 × 60 | 1.0 MB | 61 KB | 30 KB | 15 ms | 1 ms |
| Noise of 0.1 °C | 4,096 × 1,440 | 23.6 MB | 1,200 KB | 327 KB | 15 ms | 6 ms |
| A tolerance of 0 | 4,096 × 1,440 | 23.6 MB | 5,457 KB | 4,612 KB | 60 ms | 45 ms |
| A cooler for each rack | 4,096 × 1,440 | 23.6 MB | 1,020 KB | 1,020 KB | 105 ms | 15 ms |
| A larger hall | 16,384 × 1,440 | 94.4 MB | 4,064 KB | 292 KB | 45 ms | 12 ms |

bench/week.stet times a week of the larger hall, with each rack also wandering by about 0.1 °C. Encoding, decoding, rebuilding and watching all seven days takes 0.6 to 0.9 s, depending on how busy the machine is, and about 30% longer without AVX-512. It peaks at about 305 MB, of which 260 MB is the caller's own readings and the rebuilt ones.

Encoding time depends on how many pairs of sensors move alike, since most other pairs are ruled out without being compared. A day of 65,536 sensors in 512 zones takes 0.7 s. If nearly all of the sensors move alike, or none do, the time grows with the square of their number, so split a very large site like that by hall. The search remembers the pairs that match, which takes about 1 KB for each sensor in the week above, and at most 16 KB.

It's fastest when a sensor's readings in one window stay within about 16,000 units of its first, and the window has under 65,536 of them. Other readings get the same answers more slowly.

## What's proved
- Corrections bring each value that they're given to within the tolerance, and each one starts at a value that was outside it. Taking the line off beforehand, the bytes, and adding it all back are only tested.
- In the encoder's plan, each follower has one leader, which follows nobody, and its record is shorter than the size that the plan holds for storing it alone. That the right sizes and records go into the plan, and from it into the window, is only tested.
- In any window that `decode` accepts, each follower's leader is in the window and follows nobody, and there are at most `max_readings` readings.
- No bytes can make `decode` panic, or `readings` for a sensor that's in the window, short of running out of memory. That `decode` accepts what `encode` writes is only tested.
- `encode` reports a failure exactly when the sensors have different numbers of readings.

## What's only tested
- Every reading comes back within its tolerance through `encode` and `decode`, leaders come back exactly, and a window is never larger than with every sensor alone. These run on generated windows and made-up halls, and the first also at the sizes above.
- A flipped bit or a lost ending is refused.
- The fast code gives the same bytes, readings and breakaways as the plain versions in tests/plain, on generated windows and made-up halls. That covers ruling out pairs, measuring a record without making it, reading a window on several cores, and the watch's shortcut for racks that are clearly in step.
- How good the leaders and lines are, and everything that the watch does.

Vector loops work in 16 or 32 bits with no overflow checks. The sums that compare sensors are scaled to fit, and the other loops test their input's range, and leave what's outside it to wider code that is checked as it runs. That those ranges are right is only tested.
