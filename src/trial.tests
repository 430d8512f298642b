import /tests/plain/fit as plain_fit
import /tests/plain/records
import /tests/plain/shapes
import /tests/samples

test "a sensor gets an offer exactly when it would shrink, even if it's a long shot" (seed: u32) {
  window = samples.any_window(seed, 24, 300)
  if window.is_empty() { return }

  leader = window[0].readings
  var attempts = List<Attempt>(), expected = List<Offer>()
  for sensor in 1..window.size {
    Series { tolerance, readings, .. } = window[sensor]
    line = plain_fit.cheapest_line(shapes.points(leader), shapes.points(readings), tolerance)
      else continue
    bytes = records.following(readings, tolerance, Link { leader: 0, line }, leader)

    // Half of them are a byte larger now, and half would only tie.
    attempts.push(Attempt {
      sensor,
      mismatch: if sensor % 5 == 0 { 0.1 } else { 0.7 },
      size: bytes.size + sensor % 2,
    })

    if sensor % 2 == 1 { expected.push(Offer { sensor, bytes }) }
  }

  sampler = Sampler(leader.size)
  expect Trial(window, sampler, 0).run(attempts) == (records.alone(leader, 0), expected)
}
