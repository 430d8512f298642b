// How the claims of each part add up to the package's rules.

part of proved

spec fn is_made_from(stored: Window, sensors: [Series]) -> Bool {
  any all: Contents { window.holds(stored, all) and describes(all, sensors) }
}

spec fn has_gaps_of(stored: Window, sensors: [Series]) -> Bool {
  every sensor, own in sensors {
    every at: Size { stored.is_missing(sensor, at) == own.missing.has(at) }
  }
}

spec fn is_near(stored: Window, sensor: Int, own: Series, tolerance: Int) -> Bool {
  record.are_within(stored.rebuilt(sensor), own.readings, tolerance, own.missing)
}

proof fn all_are_near(stored: Window, filled: [Series], sensors: [Series]) {
  require is_made_from(stored, filled), filled.size == sensors.size
  require every sensor, own in sensors { filled[sensor].matches(own) }
  claim stored.sensors() == sensors.size
  claim every sensor, own in sensors { is_near(stored, sensor, own, own.tolerance) } by {
    rebuilt_is_near(stored, filled, sensor)
  }
}

proof fn rebuilt_is_near(stored: Window, sensors: [Series], sensor: Size) {
  require is_made_from(stored, sensors), sensor < sensors.size
  claim stored.sensors() == sensors.size and stored.tolerance(sensor) <= sensors[sensor].tolerance
  claim is_near(stored, sensor, sensors[sensor], stored.tolerance(sensor))

  prove every all: Contents {
    if window.holds(stored, all) and describes(all, sensors) {
      is_near(stored, sensor, sensors[sensor], stored.tolerance(sensor))
    }
  } by {
    record_is_near(stored, all, sensors, sensor)
  }
}

proof fn record_is_near(stored: Window, all: Contents, sensors: [Series], sensor: Size) {
  require window.holds(stored, all), describes(all, sensors), sensor < sensors.size
  claim is_near(stored, sensor, sensors[sensor], stored.tolerance(sensor))

  spec own = all.records[sensor]
  if own.link is some(link) {
    spec exact = sensors[link.leader].readings
    record.rebuilding_keeps_tolerance(all.records[link.leader], exact, [], [])
    prove all.records[link.leader].rebuilt(stored.samples, []) == exact
    record.rebuilding_keeps_tolerance(own, sensors[sensor].readings, exact, sensors[sensor].missing)
  } else {
    record.rebuilding_keeps_tolerance(own, sensors[sensor].readings, [], [])
  }
}

proof fn sizes_compare(stored: Window, sensors: [Series], baseline: Contents, sensor: Size) {
  require is_made_from(stored, sensors),
    encoding.are_alone(baseline.records, sensors),
    sensor < sensors.size
  claim any all: Contents {
    window.holds(stored, all) and encoding.are_smaller(all.records, baseline.records)
  }
}

proof fn totals_compare(
  bytes: [u8],
  alone: [u8],
  sensors: [Series],
  table: [List<Run>],
  baseline: Contents,
) {
  require encoding.is_window_for(bytes, sensors, table),
    encoding.are_alone(baseline.records, sensors)
  require window.stores(alone, baseline, table),
    baseline.samples == (sensors.first()?.readings.size else 0)
  claim bytes.size <= alone.size

  window.size_is_sum(alone, baseline, table)
  prove every all: Contents {
    if window.stores(bytes, all, table) and describes(all, sensors) { bytes.size <= alone.size }
  } by {
    // Both windows have the same overhead.
    window.size_is_sum(bytes, all, table)
  }
}

proof fn corrections_are_needed(stored: Window, all: Contents, sensors: [Series], sensor: Size) {
  require window.holds(stored, all), describes(all, sensors), sensor < sensors.size
  claim every run in stored.corrections(sensor) {
    is_missed(stored, sensors[sensor], sensor, run.start)
  }

  if all.records[sensor].link is some(link) {
    record.rebuilding_keeps_tolerance(
      all.records[link.leader],
      sensors[link.leader].readings,
      [],
      [],
    )
    prove stored.rebuilt(link.leader) == sensors[link.leader].readings
    prove all.records[sensor].describes(
      sensors[sensor].readings,
      sensors[link.leader].readings,
      sensors[sensor].missing,
    )
  }
}
