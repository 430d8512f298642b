// Each sensor's standing, with its camp found by spreading numbers until nothing changes.

import /src/camps { Bond, Standing }

pub fn standings(bonds: [Bond], racks: [Int], was_astray: [Bool]) -> List<Standing> {
  held = bonds.filter(bond => bond.outcome is :in_step)
  parted = bonds.filter(bond => bond.outcome is :parted)
  strong = held.filter(bond => not bond.is_weak)
  rough = camps_of(strong, racks.size)
  is_loose = List.filled_by(racks.size, sensor => {
    count_within(parted, sensor, rough) > count_within(held, sensor, rough)
  })

  camps = camps_of(
    strong.filter(bond => not is_loose[bond.sensor] and not is_loose[bond.companion]),
    racks.size,
  )
  all = Set.of(camps).keys()
  majorities = Set.of(all.filter(camp => is_majority(camp, camps, bonds, racks)))
  left = all.filter(camp => {
    members = List.filled_by(racks.size, i => i).filter(i => camps[i] == camp)
    from_sound = neighbors(camp, camps, parted).count(other => {
      is_larger = camps.count(each => each == camps[other]) > members.size
      majorities.has(camps[other])
        or (is_larger and not was_astray[other] and members.any(i => was_astray[i]))
    })

    from_sound > held.count(bond => {
      camps[bond.sensor] == camp
        and (camps[bond.companion] == camp or majorities.has(camps[bond.companion]))
    })
  })

  camps.map(camp => {
    if majorities.has(camp) { return Standing.in_majority }
    if left.has(camp) { :outside } else { :unknown }
  })
}

fn camps_of(held: [Bond], sensors: Size) -> List<Int> {
  var camps = List.filled_by(sensors, sensor => sensor)
  while held.any(bond => camps[bond.sensor] != camps[bond.companion]) {
    for bond in held {
      least = min(camps[bond.sensor], camps[bond.companion])
      (camps[bond.sensor], camps[bond.companion]) = (least, least)
    }
  }

  camps
}

fn count_within(bonds: [Bond], sensor: Int, camps: [Int]) -> Int {
  bonds.count(bond => {
    (bond.sensor == sensor or bond.companion == sensor)
      and camps[bond.sensor] == camps[bond.companion]
  })
}

// Returns the far end of each of these bonds that has just one end in the camp.
fn neighbors(camp: Int, camps: [Int], bonds: [Bond]) -> List<Size> {
  bonds
    .filter(bond => (camps[bond.sensor] == camp) != (camps[bond.companion] == camp))
    .map(bond => if camps[bond.sensor] == camp { bond.companion } else { bond.sensor })
}

fn is_majority(camp: Int, camps: [Int], bonds: [Bond], racks: [Int]) -> Bool {
  held = bonds.filter(bond => bond.outcome is :in_step)
  parted = bonds.filter(bond => bond.outcome is :parted)
  members = List.filled_by(racks.size, i => i).filter(i => camps[i] == camp)
  along = held.filter(bond => camps[bond.companion] == camp).map(bond => bond.sensor)
  own = (members + along.map(i => Int(i))).map(i => racks[i])
  zone = Set.of(own + neighbors(camp, camps, bonds).map(i => racks[i]))
  split = neighbors(camp, camps, parted).map(i => racks[i])
  torn = members.filter(i => 2 * count_within(parted, i, camps) > count_within(held, i, camps))
  10 * Set.of(own).difference(Set.of(split + torn.map(i => racks[i]))).size >= 7 * zone.size
}
