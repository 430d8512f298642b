// Finds the sound majority of each zone. A sensor's own companions can all fail alike, or all be
// listed by mistake, so the vote among them needs this wider view.
//
// A camp is a set of sensors that kept in step, directly or through others. Its zone is its own
// racks and those that it has bonds with.

// A majority has this many of every ten racks in its zone. That's a little under three quarters,
// since the odd sound sensor is only compared with failed ones.
const majority_in_ten = 7

// How a sensor and a usual companion of its own fared in a window. A weak bond can stay in step
// when only the companion has failed, so it doesn't put the two in one camp.
pub data Bond { sensor: Size, companion: Size, outcome: Outcome, is_weak: Bool = false }
pub type Outcome = in_step | parted | not_compared

inline fn Bond.both_ways(self) -> [(Size, Size); 2] {
  [(@sensor, @companion), (@companion, @sensor)]
}

// A sensor's camp is a majority, or has left the sound sensors, or is neither.
pub type Standing = in_majority | outside | unknown

pub spec fn are_among(bonds: [Bond], sensors: Int) -> Bool {
  every bond in bonds { bond.sensor < sensors and bond.companion < sensors }
}

// Returns each sensor's standing, given each one's rack and whether it was astray until now.
pub fn standings(bonds: [Bond], racks: [Int], was_astray: [Bool]) -> List<Standing> {
  proved require are_among(bonds, racks.size), was_astray.size == racks.size
  claim never panics
  claim result.size == racks.size

  camps = camps_of(bonds, racks.size)
  is_majority = majorities(bonds, camps, racks)

  var sizes = List.filled(racks.size, 0), has_astray = List.filled(racks.size, false)
  for sensor, camp in camps {
    sizes[camp] += 1
    if was_astray[sensor] { has_astray[camp] = true }
  }

  // A few chance bonds can join two zones, so a camp has only left if it parted from sound sensors
  // more often than it kept in step with itself or a majority.
  var partings = List.filled(racks.size, 0), in_step = List.filled(racks.size, 0)
  for bond in bonds {
    if bond.outcome is :in_step {
      (own, other) = (camps[bond.sensor], camps[bond.companion])
      if own == other or is_majority[other] { in_step[own] += 1 }
    } else if bond.outcome is :parted {
      for (member, other) in bond.both_ways() {
        // Gaps can leave no majority. A camp with an astray sensor then answers to any larger one.
        (camp, theirs) = (camps[member], camps[other])
        is_outnumbered = has_astray[camp] and not was_astray[other] and sizes[theirs] > sizes[camp]
        if is_majority[theirs] or is_outnumbered { partings[camp] += 1 }
      }
    }
  }

  List.filled_by(racks.size, sensor => {
    camp = camps[sensor]
    if is_majority[camp] { return Standing.in_majority }
    if partings[camp] > in_step[camp] { :outside } else { :unknown }
  })
}

// How a sensor's bonds within its own camp fared, in either direction.
data Tally { in_step: Size = 0, parted: Size = 0 }

inline fn Tally.add(edit self, outcome: Outcome) {
  @in_step += Int(outcome is :in_step)
  @parted += Int(outcome is :parted)
}

fn Tally.parted_in_most(self) -> Bool { @parted > @in_step }

fn Tally.parted_in_over_a_third(self) -> Bool { 3 * @parted > @in_step + @parted }

// Returns each sensor's camp, which is known by its first sensor. A sensor that's halfway between
// can be in step with both sides. So one that parted from most of its bonds in its camp joins
// nobody.
fn camps_of(bonds: [Bond], sensors: Size) -> List<Size> {
  proved require are_among(bonds, sensors)
  claim never panics
  claim result.size == sensors and every camp in result { camp < sensors }

  camps = joined(bonds, List.filled(sensors, false))
  is_left_out = tallies_in(camps, bonds).map(tally => tally.parted_in_most())
  if is_left_out.has(true) { joined(bonds, is_left_out) } else { camps }
}

// Returns each sensor's tally.
fn tallies_in(camps: [Size], bonds: [Bond]) -> List<Tally> {
  proved require are_among(bonds, camps.size)
  claim never panics
  claim result.size == camps.size

  var tallies = List.filled(camps.size, Tally {})
  for i, bond in bonds {
    invariant every tally in tallies { tally.in_step + tally.parted <= 2 * i }

    if camps[bond.sensor] != camps[bond.companion] { continue }
    tallies[bond.sensor].add(bond.outcome)
    tallies[bond.companion].add(bond.outcome)
  }

  tallies
}

// Joins the sensors that kept in step, apart from those that are left out.
fn joined(bonds: [Bond], is_left_out: [Bool]) -> List<Size> {
  proved require are_among(bonds, is_left_out.size)
  claim never panics
  claim result.size == is_left_out.size and point_back(result)

  var earlier = List<Size>.filled_by(is_left_out.size, sensor => sensor)
  for Bond { sensor, companion, outcome, is_weak } in bonds {
    if outcome is not :in_step or is_weak or is_left_out[sensor] or is_left_out[companion] {
      continue
    }

    (own, other) = (first_in_camp(edit earlier, sensor), first_in_camp(edit earlier, companion))
    earlier[max(own, other)] = min(own, other)
  }

  for sensor in 0..earlier.size { earlier[sensor] = earlier[earlier[sensor]] }
  earlier
}

// Each sensor points to an earlier one in its camp, or to itself if it's the first.
spec fn point_back(earlier: [Size]) -> Bool {
  every sensor, other in earlier { other <= sensor }
}

fn first_in_camp(edit earlier: [Size], sensor: Size) -> Size {
  proved require sensor < earlier.size, point_back(earlier)
  claim never panics
  claim result <= sensor and point_back(earlier)

  var at = sensor
  while earlier[at] != at {
    decreases at

    earlier[at] = earlier[earlier[at]]
    at = earlier[at]
  }

  at
}

// Returns whether each camp is a majority. A rack goes along with a camp if one of its sensors is
// in it, or kept in step with a companion that is, so a silent rack is only nearby. It's against if
// a sensor outside the camp parted from it, or one inside parted in over a third of its
// bonds there.
fn majorities(bonds: [Bond], camps: [Size], racks: [Int]) -> List<Bool> {
  proved require are_among(bonds, racks.size), camps.size == racks.size
  proved require every camp in camps { camp < racks.size }
  claim never panics
  claim result.size == racks.size

  var zones = List.filled(racks.size, Zone {})
  for sensor, tally in tallies_in(camps, bonds) {
    side: Side = if tally.parted_in_over_a_third() { :against } else { :along }
    zones[camps[sensor]].add(racks[sensor], side)
  }

  for bond in bonds {
    if camps[bond.sensor] == camps[bond.companion] { continue }
    for (member, other) in bond.both_ways() {
      zones[camps[member]].add(racks[other], match bond.outcome {
        :parted => :against
        :in_step if other == bond.sensor => :along
        else => :nearby
      })
    }
  }

  zones.map(zone => {
    10 * zone.sides.count((_, side) => side is :along) >= majority_in_ten * zone.sides.size
  })
}

// How each rack stands to a camp. A later case outweighs an earlier one.
type Zone { sides: Map<Int, Side> = Map() }
type Side = nearby | along | against

fn Zone.add(edit self, rack: Int, side: Side) {
  edit known = @sides.get_or_insert(rack, side)
  if Int(side) > Int(known) { known = side }
}
