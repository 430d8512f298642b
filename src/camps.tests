import /tests/plain/camps as plain

// Each sensor has a bond with each other one, and parts from those on the other side.
fn zone(first: Size, sound: Size, hot: Size) -> List<Bond> {
  var bonds = List<Bond>()
  for own in 0..sound + hot {
    for other in 0..sound + hot {
      outcome: Outcome = if (own < sound) == (other < sound) { :in_step } else { :parted }
      if own != other {
        bonds.push(Bond { sensor: first + own, companion: first + other, outcome })
      }
    }
  }

  bonds
}

fn numbers(count: Size) -> List<Int> { List.filled_by(count, rack => rack) }

// No sensor was astray before.
fn first_standings(bonds: [Bond], racks: [Int]) -> List<Standing> {
  standings(bonds, racks, racks.map(_ => false))
}

test "seven racks in ten are a majority, and the rest have left it" {
  expect first_standings(zone(0, 7, 3), numbers(10))
    == List.filled(7, Standing.in_majority) + List.filled(3, Standing.outside)
  expect first_standings(zone(0, 6, 3), numbers(9)) == List.filled(9, Standing.unknown)
}

test "it's racks that count, and not sensors" {
  found = first_standings(zone(0, 3, 9), [0, 1, 2] + List.filled(9, 3))
  expect found[..3] == List.filled(3, Standing.in_majority) and found[3] is not :in_majority
}

test "a small zone hasn't left a large one that it had a bond with by chance" {
  chance = Bond { sensor: 20, companion: 0, outcome: :parted }
  found = first_standings(zone(0, 20, 0) + zone(20, 2, 0) + [chance], numbers(22))
  expect found[0] is :in_majority and found[20..] == [:unknown, :unknown]
}

test "one bond in step doesn't join the failed racks to the sound ones" {
  var bonds = zone(0, 12, 4)
  bonds[14].outcome = :in_step
  expect bonds[14].companion == 15
  expect first_standings(bonds, numbers(16))[11..]
    == [Standing.in_majority] + List.filled(4, Standing.outside)
}

test "hot racks don't become a majority because the sound ones fall silent" {
  var bonds = zone(0, 12, 4)
  for edit bond in bonds {
    if min(bond.sensor, bond.companion) < 11 { bond.outcome = :not_compared }
  }

  expect first_standings(bonds, numbers(16)) == List.filled(16, Standing.unknown)
}

test "with no majority, a camp that has an astray sensor answers to a larger one" {
  was_astray = List.filled_by(9, sensor => sensor == 8)
  expect standings(zone(0, 6, 3), numbers(9), was_astray)
    == List.filled(6, Standing.unknown) + List.filled(3, Standing.outside)
}

type Sensor = Int where 0 <= it < 12

test "any bonds get the plain version's standings" (
  drawn: List<(Sensor, Sensor, Outcome, Bool)>,
  racks: [Sensor; 12],
  was_astray: [Bool; 12],
) {
  bonds = drawn
    .filter(each => each.0 != each.1)
    .map(((sensor, companion, outcome, is_weak)) => Bond { sensor, companion, outcome, is_weak })
  expect standings(bonds, racks.map(rack => Int(rack)), was_astray)
    == plain.standings(bonds, racks.map(rack => Int(rack)), was_astray)
}
