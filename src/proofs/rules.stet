// How the claims of each part add up to the package's rules.

part of proved

spec fn is_made_from(stored: Window, sensors: [Series]) -> Bool {
  any all: Contents { stored.has(all) and describes(all, sensors) }
}

proof fn rebuilt_is_near(stored: Window, sensors: [Series], sensor: Size) {
  require is_made_from(stored, sensors), sensor < sensors.size
  claim stored.sensors() == sensors.size and stored.tolerance(sensor) <= sensors[sensor].tolerance
  claim are_within(stored.rebuilt(sensor), sensors[sensor].readings, stored.tolerance(sensor))

  prove every all: Contents {
    if stored.has(all) and describes(all, sensors) {
      are_within(stored.rebuilt(sensor), sensors[sensor].readings, stored.tolerance(sensor))
    }
  } by {
    record_is_near(stored, all, sensors, sensor)
  }
}

proof fn record_is_near(stored: Window, all: Contents, sensors: [Series], sensor: Size) {
  require stored.has(all), describes(all, sensors), sensor < sensors.size
  claim are_within(stored.rebuilt(sensor), sensors[sensor].readings, stored.tolerance(sensor))

  spec own = all.records[sensor]
  if own.link is some(link) {
    spec exact = sensors[link.leader].readings
    record.rebuilding_keeps_tolerance(all.records[link.leader], exact, [], [])
    prove all.records[link.leader].rebuilt(stored.samples, []) == exact
    record.rebuilding_keeps_tolerance(own, sensors[sensor].readings, exact, sensors[sensor].missing)
  } else {
    record.rebuilding_keeps_tolerance(own, sensors[sensor].readings, [], [])
  }
}

proof fn sizes_compare(stored: Window, sensors: [Series], baseline: Contents, sensor: Size) {
  require is_made_from(stored, sensors),
    encoding.are_alone(baseline.records, sensors),
    sensor < sensors.size
  claim any all: Contents {
    stored.has(all) and encoding.are_smaller(all.records, baseline.records)
  }
}

proof fn totals_compare(bytes: [u8], alone: [u8], sensors: [Series], baseline: Contents) {
  require encoding.is_window_for(bytes, sensors, []), encoding.are_alone(baseline.records, sensors)
  require window.stores(alone, baseline, []),
    baseline.samples == (sensors.first()?.readings.size else 0)
  claim bytes.size <= alone.size

  window.size_is_sum(alone, baseline, [])
  prove every all: Contents {
    if window.stores(bytes, all, []) and describes(all, sensors) { bytes.size <= alone.size }
  } by {
    // Both windows have the same overhead.
    window.size_is_sum(bytes, all, [])
  }
}

proof fn corrections_are_needed(stored: Window, all: Contents, sensors: [Series], sensor: Size) {
  require stored.has(all), describes(all, sensors), sensor < sensors.size
  claim every run in stored.corrections(sensor) {
    is_missed(stored, sensors[sensor], sensor, run.start)
  }

  if all.records[sensor].link is some(link) {
    record_is_near(stored, all, sensors, link.leader)
    prove all.records[sensor].describes(
      sensors[sensor].readings,
      sensors[link.leader].readings,
      sensors[sensor].missing,
    )
  }
}
