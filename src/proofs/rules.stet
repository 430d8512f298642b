// How the claims of each part add up to the package's rules.

part of proved

spec fn is_made_from(stored: Window, sensors: [Series]) -> Bool {
  any all: Contents { stored.has(all) and describes(all, sensors) }
}

proof fn rebuilt_is_near(stored: Window, sensors: [Series], sensor: Size) {
  require is_made_from(stored, sensors), sensor < sensors.size
  claim stored.sensors() == sensors.size and stored.tolerance(sensor) <= sensors[sensor].tolerance
  claim are_within(stored.rebuilt(sensor), sensors[sensor].readings, stored.tolerance(sensor))

  prove every all: Contents {
    if stored.has(all) and describes(all, sensors) {
      are_within(stored.rebuilt(sensor), sensors[sensor].readings, stored.tolerance(sensor))
    }
  } by {
    record_is_near(stored, all, sensors, sensor)
  }
}

proof fn record_is_near(stored: Window, all: Contents, sensors: [Series], sensor: Size) {
  require stored.has(all), describes(all, sensors), sensor < sensors.size
  claim are_within(stored.rebuilt(sensor), sensors[sensor].readings, stored.tolerance(sensor))

  spec own = all.records[sensor]
  if own.link is some(link) {
    spec exact = sensors[link.leader].readings
    record.rebuilding_keeps_tolerance(all.records[link.leader], exact, [])
    prove all.records[link.leader].rebuilt(stored.samples, []) == exact
    record.rebuilding_keeps_tolerance(own, sensors[sensor].readings, exact)
  } else {
    record.rebuilding_keeps_tolerance(own, sensors[sensor].readings, [])
  }
}
