// Settles chains and rings of named leaders, since no sensor can both lead and follow.

// A sensor, and the leader that it names.
pub data Name { sensor: Size, leader: Size }

// Returns whether each sensor is to follow the one that it names. Those that nobody names go first,
// so a sensor leads its own group sooner than join another.
pub fn settle(names: [Name], sensors: Size) -> List<Bool> {
  named = Set.of(names.map(name => name.leader))
  var leads = List.filled(sensors, false), follows = List.filled(sensors, false)
  for name in names.sorted_by(name => (named.has(name.sensor), name.sensor)) {
    if leads[name.sensor] or follows[name.leader] { continue }
    (follows[name.sensor], leads[name.leader]) = (true, true)
  }

  follows
}
