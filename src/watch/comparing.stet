// Compares each sensor with its companions, and finds those that parted from any.

part of watch

fn Watch.can_compare(self, sensor: Size, other: Size, window: Window) -> Bool {
  window.shared(sensor, other) >= @strictness.enough(window.samples)
}

fn Watch.coverage_of(self, sensor: Size, window: Window) -> Coverage {
  require sensor < @racks.size
  claim (result is :silent) == is_silent(sensor, window, @strictness.min_readings)

  if window.shared(sensor, sensor) < @strictness.enough(window.samples) { return :silent }
  is_compared =
    @ties[sensor].any(tie => tie.is_usual and @can_compare(sensor, tie.companion, window))
  if is_compared { :compared } else { :no_companion }
}

fn Watch.troubles(self, jobs: [Job], rebuilder: Rebuilder, sampler: Sampler) -> Troubles {
  require rebuilder.window.sensors() == @racks.size, sampler.samples == rebuilder.window.samples
  proved require every job in jobs { job.is_among(@racks.size) }
  claim never panics
  claim result.sensors() == @racks.size

  outlines = parallel.filled_by(@ties.size, sensor => rebuilder.outline(sensor))
  found = parallel.map(jobs, job => @check_all(job, outlines, Shelf(rebuilder, sampler))).flatten()
  var troubles = Troubles(found, @racks.size)
  @add_witnesses(edit troubles, rebuilder.window)
  troubles
}

fn Watch.add_witnesses(self, edit troubles: Troubles, window: Window) {
  proved require troubles.sensors() == @racks.size
  claim never panics
  claim troubles.sensors() == @racks.size

  for sensor, ties in @ties {
    for tie in ties {
      if not tie.is_usual or not troubles.has(tie.companion) { continue }
      if @outcome(sensor, tie.companion, troubles, window) is :in_step {
        troubles.add_witness(tie.companion, sensor)
      }
    }
  }
}

fn Watch.outcome(
  self,
  sensor: Size,
  companion: Size,
  troubles: Troubles,
  window: Window,
) -> Outcome {
  proved require sensor < troubles.sensors()
  claim never panics

  if not @can_compare(sensor, companion, window) { return :not_compared }
  if troubles.has_parted(sensor, companion) { :parted } else { :in_step }
}

spec fn are_outlines(outlines: [Outline?], rebuilder: Rebuilder) -> Bool {
  every sensor, each in outlines {
    if each is some(found) { rebuilder.has_outline(sensor, found) }
  }
}

fn Watch.check_all(self, job: Job, outlines: [Outline?], take empty: Shelf) -> List<Trouble> {
  proved require job.is_among(@racks.size), @racks.size == outlines.size == empty.sensors()
  proved require are_outlines(outlines, empty.rebuilder)
  claim never panics
  claim every trouble in result { trouble.is_among(@racks.size) }

  var shelf = empty
  job.sensors.filter_map(sensor => @check(sensor, outlines, edit shelf))
}

spec fn Watch.has_broken(self, each: Tie, sensor: Int, window: Window) -> Bool {
  0 <= sensor < window.sensors() and each.companion < window.sensors() and {
    rounding = each.rounding(window.tolerance(sensor), window.tolerance(each.companion))
    strictness = Strictness { ..@strictness, rounding }
    each.is_broken(
      window.rebuilt(sensor),
      window.rebuilt(each.companion),
      window.gaps_of_pair(sensor, each.companion),
      strictness,
    )
  }
}

// Both sensors have readings at this sample, and their tolerances can't explain how far apart.
spec fn is_real(each: Tie, sensor: Int, window: Window, at: Int) -> Bool {
  (own, other) = (window.rebuilt(sensor), window.rebuilt(each.companion))
  0 <= sensor < window.sensors()
    and each.companion < window.sensors()
    and 0 <= at < min(own.size, other.size)
    and not window.is_missing(sensor, at)
    and not window.is_missing(each.companion, at)
    and not each.is_explained(
      own[at],
      other[at],
      window.tolerance(sensor),
      window.tolerance(each.companion),
    )
}

// Returns none if all of a sensor's ties held.
fn Watch.check(self, sensor: Size, outlines: [Outline?], edit shelf: Shelf) -> Trouble? {
  proved require sensor < @racks.size, @racks.size == outlines.size == shelf.sensors()
  proved require are_outlines(outlines, shelf.rebuilder)
  claim never panics
  claim identical(shelf.rebuilder, old shelf.rebuilder)
  claim if result is some(trouble) { trouble.is_among(@racks.size) }

  // The vote and the next window get this sensor's own ties, and all of them.
  claim if result is some(trouble) {
    trouble.sensor == sensor and trouble.checks.map(check => check.tie) == @ties[sensor]
  }

  // It finds exactly the ties that broke, even those that it only looks at in outline.
  claim every i, each in @ties[sensor] {
    @has_broken(each, sensor, shelf.rebuilder.window)
      == (result is some(trouble)
        and i < trouble.checks.size
        and trouble.checks[i].parting is not none)
  }

  // No parting starts at a difference that storage could have made.
  claim if result is some(trouble) {
    every check in trouble.checks {
      if check.parting is some(found) {
        is_real(check.tie, sensor, shelf.rebuilder.window, found.first_sample)
      }
    }
  }

  ties = @ties[sensor]
  var partings = List<Parting?>.filled(ties.size, none)
  for i, tie in ties {
    invariant identical(shelf.rebuilder, old shelf.rebuilder)
    invariant every k in 0..ties.size {
      (partings[k] is not none) == (k < i and @has_broken(ties[k], sensor, shelf.rebuilder.window))
    }

    invariant every k in 0..ties.size {
      if partings[k] is some(found) {
        is_real(ties[k], sensor, shelf.rebuilder.window, found.first_sample)
      }
    }

    window = shelf.rebuilder.window
    rounding = tie.rounding(window.tolerance(sensor), window.tolerance(tie.companion))
    strictness = Strictness { ..@strictness, rounding }
    if outlines[sensor] is some(own)
        and outlines[tie.companion] is some(other)
        and tie.surely_holds(own, other, strictness.margin) {
      proof tie.holds_in_outline(
        shelf.rebuilder,
        sensor,
        own,
        other,
        window.gaps_of_pair(sensor, tie.companion),
        strictness,
      )
      continue
    }

    shelf.load([sensor, tie.companion])
    skipped = window.gaps_of_pair(sensor, tie.companion)
    partings[i] =
      tie.parting(shelf.source(sensor), shelf.source(tie.companion), strictness, skipped)
  }

  if partings.all(parting => parting is none) { return none }
  @trouble(sensor, partings, shelf.rebuilder.window)
}

// There's a parting, or none, for each of the sensor's ties.
inline fn Watch.trouble(self, sensor: Size, partings: [Parting?], window: Window) -> Trouble {
  proved require sensor < @racks.size, partings.size == @ties[sensor].size

  ties = @ties[sensor]
  Trouble {
    sensor,
    checks: List.filled_by(ties.size, i => Check {
      tie: ties[i],
      is_compared: @can_compare(sensor, ties[i].companion, window),
      parting: partings[i],
    }),
  }
}
