// Encodes sensors as the followers of one leader, to see which of them would shrink.

import ./encoding
import ./fit
import ./gaps
import ./line { Line }
import ./measure
import ./narrow { Source }
import ./overlap { Overlap }
import ./points { Points, Sampler }
import ./record { Link }
import ./series { Series }

// A sensor whose mismatch is over this will probably need too many corrections. So its record is
// measured first, and only made if it's small enough.
const long_shot: F32 = 0.3

// How many of the other sensors one core encodes at a time.
const attempts_per_job = 4

// How many readings fill a line of the processor's cache.
const cache_line = 16

pub type Trial {
  pub readonly sensors: [Series],
  sampler: read Sampler,
  pub readonly leader: Size,
  source: Source,
  points: Points,
}
  claim @leader < @sensors.size and @source.readings == @sensors[@leader].readings

// A sensor to be tried, with its mismatch and the bytes that it takes now.
pub data Attempt { sensor: Size, mismatch: F32, size: Size }

// A sensor's record as a follower, which is smaller than the one that it has.
pub data Offer { sensor: Size, bytes: List<u8> }

pub spec fn Offer.follows(self, sensors: [Series], leader: Size) -> Bool {
  encoding.stand_for(@bytes, sensors, encoding.as_other(sensors, @sensor, leader))
}

pub fn Trial.new(sensors: [Series], sampler: read Sampler, leader: Size) -> Trial {
  claim result.sensors == sensors and result.leader == leader

  readings = sensors[leader].readings
  Trial { sensors, sampler, leader, source: Source(readings), points: sampler.points(readings) }
}

// Returns the leader's exact record, and an offer for each sensor that would shrink, in order.
pub fn Trial.run(self, attempts: [Attempt]) -> (List<u8>, List<Offer>) {
  claim encoding.stand_for(result.0, @sensors, encoding.as_leader(@leader))
  claim every offer in result.1 { offer.follows(@sensors, @leader) }

  long_shots = attempts.filter(attempt => attempt.mismatch > long_shot)
  others = attempts.filter(attempt => attempt.mismatch <= long_shot)

  // Jobs are handed out one at a time, longest first, so that the cores finish together.
  var jobs: List<Job> = [:exact]
  for some_attempts in long_shots.chunks(measure.batch_size) { jobs.push(:measure(some_attempts)) }
  for some_attempts in others.chunks(attempts_per_job) { jobs.push(:encode(some_attempts)) }

  var results = List.filled(jobs.size, Work {}), offers = List<Offer>()
  results.threaded_each((i, edit found) => { found = @work(jobs[i]) })
  prove every each in results { each.is_for(@sensors, @leader) }
  exact = results[0].exact.take() else panic("the first job makes it")
  for found in take results { offers.append(take found.offers) }
  offers.sort_by(offer => offer.sensor)
  (exact, offers)
}

type Job = exact | measure([Attempt]) | encode([Attempt])

// What one job made.
data Work { exact: List<u8>? = none, offers: List<Offer> = [] }

spec fn Work.is_for(self, sensors: [Series], leader: Size) -> Bool {
  (if @exact is some(bytes) {
    encoding.stand_for(bytes, sensors, encoding.as_leader(leader))
  } else {
    true
  }) and every offer in @offers { offer.follows(sensors, leader) }
}

fn Trial.work(self, job: Job) -> Work {
  claim result.is_for(@sensors, @leader)

  match job {
    :exact => Work { exact: encoding.leading(@sensors, @leader) }
    :measure(attempts) => Work { offers: @measured_offers(attempts) }
    :encode(attempts) => {
      var offers = List<Offer>()
      for attempt in attempts {
        if @offer(attempt) is some(offer) { offers.push(offer) }
      }

      Work { offers }
    }
  }
}

pub fn Trial.offer(self, attempt: Attempt) -> Offer? {
  claim if result is some(offer) {
    offer.sensor == attempt.sensor and offer.follows(@sensors, @leader)
  }

  @offer_with(attempt, try @link(attempt.sensor))
}

spec fn Trial.allows(self, sensor: Size, link: Link) -> Bool {
  link.leader == @leader and sensor < @sensors.size and @sensors[sensor].may_follow(@leader)
}

fn Trial.link(self, sensor: Size) -> Link? {
  claim if result is some(link) { @allows(sensor, link) }

  if not @sensors[sensor].may_follow(@leader) { return none }

  Series { readings, missing, .. } = @sensors[sensor]
  for at in 0..readings.size by cache_line { readings.prefetch(at) }

  either = gaps.of(missing + @sensors[@leader].missing)
  if either.is_empty() {
    return Link { leader: @leader, line: try @line(sensor, @points, @sampler.points(readings)) }
  }

  Overlap { own, other } = Overlap(readings, @source.readings, either)
  Link { leader: @leader, line: try @line(sensor, other.points, own.points) }
}

// A sensor that names its leader has no other to turn to, if that one has stray readings or is too
// steady to give a scale.
fn Trial.line(self, sensor: Size, xs: Points, ys: Points) -> Line? {
  own = @sensors[sensor]
  if own.leader != @leader { return fit.cheapest_line(xs, ys, own.tolerance) }
  fit.line_despite_strays(xs, ys, own.tolerance) else fit.shifted_line(xs, ys)
}

fn Trial.offer_with(self, attempt: Attempt, link: Link) -> Offer? {
  proved require @allows(attempt.sensor, link)
  claim if result is some(offer) {
    offer.sensor == attempt.sensor and offer.follows(@sensors, @leader)
  }

  bytes = encoding.following(@sensors, attempt.sensor, link, @source)
  if bytes.size < attempt.size { Offer { sensor: attempt.sensor, bytes } } else { none }
}

fn Trial.measured_offers(self, attempts: [Attempt]) -> List<Offer> {
  claim every offer in result { offer.follows(@sensors, @leader) }

  var offers = List<Offer>(), linked = List<(Attempt, Link)>(), residuals = List<List<i32>>()
  for attempt in attempts {
    link = @link(attempt.sensor) else continue
    readings = @sensors[attempt.sensor].readings
    if take narrow.residuals(link.line, @source, readings) is some(found) {
      var values = found
      gaps.bridge(edit values, gaps.of(@sensors[attempt.sensor].missing), 0)
      linked.push((attempt, link))
      residuals.push(values)
    } else if @offer_with(attempt, link) is some(offer) {
      offers.push(offer)
    }
  }

  if linked.is_empty() { return offers }

  tolerances = linked.map(((attempt, _)) => @sensors[attempt.sensor].tolerance)
  measures = measure.measure(residuals.map(each => each[..]), tolerances)
  for i, (attempt, link) in linked {
    if measures[i] is some(found) and record.size(tolerances[i], link, found) >= attempt.size {
      continue
    }

    if @offer_with(attempt, link) is some(offer) { offers.push(offer) }
  }

  offers
}
