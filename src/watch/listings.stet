// Turns the sensors that are astray into a listing for each of their racks.

part of watch

// A sensor is astray for as long as its rack's listing has it.
fn Watch.is_astray(self, sensor: Size) -> Bool {
  proved require sensor < @racks.size
  claim never panics

  place = @listed.partition_point(each => each.rack < @racks[sensor])
  @listed.get(place) is some(each) and each.sensors.has(sensor)
}

spec fn is_mask_of(is_astray: [Bool], listed: [Breakaway]) -> Bool {
  every sensor, is_in in is_astray {
    is_in == any each in listed { each.sensors.has(sensor) }
  }
}

// Returns whether each sensor is astray, which is faster than asking about them one by one.
fn Watch.astray_mask(self) -> List<Bool> {
  claim never panics
  claim result.size == @racks.size and is_mask_of(result, @listed)

  var is_astray = List.filled(@racks.size, false)
  for breakaway in @listed {
    for sensor in breakaway.sensors { is_astray[sensor] = true }
  }

  is_astray
}

// Returns the last listings, each with just those of its sensors that gaps kept from being
// compared, or that no sound companion cleared. Overheating can kill a sensor, so those stay
// astray.
fn Watch.carried_over(self, uncleared: Set<Size>) -> List<Breakaway> {
  claim never panics
  claim are_listed_among(result, @racks.size)
  claim every last in @listed {
    if any sensor in last.sensors { @coverage[sensor] is :silent } {
      any each in result { each.rack == last.rack }
    }
  }

  @listed.filter_map(last => {
    sensors = last.sensors.filter(sensor => match @coverage[sensor] {
      :compared => uncleared.has(sensor)
      :silent => true
      :no_companion => @ties[sensor].any(tie => tie.is_usual)
    })

    if sensors.is_empty() { return none }
    Breakaway {
      rack: last.rack,
      sensors,
      first_sample: 0,
      deviation: last.deviation,
      is_carried_over: true,
    }
  })
}

// Returns one listing for each rack, in order. Where there's a fresh one, its figures are kept.
fn listings(verdicts: [Verdict], carried: [Breakaway], racks: [Int]) -> List<Breakaway> {
  proved require are_listed_among(carried, racks.size), are_verdicts_among(verdicts, racks.size)
  claim never panics
  claim are_listed_among(result, racks.size)
  claim every each in carried {
    any found in result { found.rack == each.rack }
  }

  var all = by_rack(verdicts, racks)
  for i, each in carried {
    invariant are_by_rack(all, racks.size)
      and every earlier in carried[..i] { all.has(earlier.rack) }

    if edit all.get(each.rack) is some(breakaway) {
      breakaway.sensors = (breakaway.sensors + each.sensors).sorted()
    } else {
      all[each.rack] = each
    }
  }

  all.values().sorted_by(breakaway => breakaway.rack)
}

spec fn are_by_rack(listed: Map<Int, Breakaway>, sensors: Int) -> Bool {
  every rack, each in listed {
    each.rack == rack and every sensor in each.sensors { sensor < sensors }
  }
}

fn by_rack(verdicts: [Verdict], racks: [Int]) -> Map<Int, Breakaway> {
  proved require are_verdicts_among(verdicts, racks.size)
  claim never panics
  claim are_by_rack(result, racks.size)

  var found = Map<Int, Breakaway>()
  for Verdict { sensor, parting } in verdicts {
    invariant every _, breakaway in found { breakaway.deviation.abs() <= 1 << 48 }
    invariant are_by_rack(found, racks.size)

    Parting { first_sample, deviation } = parting
    rack = racks[sensor]
    edit breakaway =
      found.get_or_insert(rack, Breakaway { rack, sensors: [], first_sample, deviation })
    breakaway.sensors.push(sensor)
    breakaway.first_sample = min(breakaway.first_sample, first_sample)
    if deviation.abs() > breakaway.deviation.abs() { breakaway.deviation = deviation }
  }

  found
}
