// The terms in which a sweep's public claims are stated. They're part of what's promised, so read
// them to judge it. Terms that only the proofs need are in src/proofs/sweep.stet.
part of sweep

spec fn always_rise(travels: [Micrometers]) -> Bool {
  every later in 0..travels.size {
    every earlier in 0..later { travels[earlier] < travels[later] }
  }
}

spec fn count_at(samples: [Sample], travel: Int) -> Int { samples.count(it => it.travel == travel) }

// With the samples at this travel in order, this is the reading that has `rank` of them before it.
spec fn has_rank(reading: Int, rank: Int, samples: [Sample], travel: Int) -> Bool {
  samples.count(it => it.travel == travel and it.reading < reading)
    <= rank
    < samples.count(it => it.travel == travel and it.reading <= reading)
}

// With an odd number of samples at this travel, the middle two are the same one.
spec fn are_middle_two(low: Int, high: Int, samples: [Sample], travel: Int) -> Bool {
  opaque

  count = count_at(samples, travel)
  has_rank(low, (count - 1) / 2, samples, travel) and has_rank(high, count / 2, samples, travel)
}

// This many parts of a count is exactly halfway between the middle two samples at this travel.
spec fn is_median(parts: Int, samples: [Sample], travel: Int) -> Bool {
  opaque

  any low: Reading, high: Reading {
    are_middle_two(low, high, samples, travel) and 2 * parts == (low + high) * parts_per_count
  }
}

// The reading is the mean of the middle two samples at this travel, and a half rounds up.
spec fn is_rounded_median(reading: Int, samples: [Sample], travel: Int) -> Bool {
  opaque

  any low: Reading, high: Reading {
    are_middle_two(low, high, samples, travel) and 0 <= 2 * reading - (low + high) <= 1
  }
}

// If this travel has three or more samples, then whichever one of them is wild, the reading is
// within the range of the others. It's in parts of a count.
spec fn outvotes_any_one(parts: Int, samples: [Sample], travel: Int) -> Bool {
  opaque

  count_at(samples, travel) < 3 or every wild in 0..samples.size {
    (any at, other in samples {
      at != wild and other.travel == travel and other.reading * parts_per_count <= parts
    })
      and any at, other in samples {
        at != wild and other.travel == travel and other.reading * parts_per_count >= parts
      }
  }
}

// This travel has an even number of samples, and the middle two are over a twentieth of the span
// apart.
spec fn disagree_at(samples: [Sample], travel: Int, span_size: Int) -> Bool {
  opaque

  count_at(samples, travel) % 2 == 0 and any low: Reading, high: Reading {
    are_middle_two(low, high, samples, travel) and 20 * (high - low) > span_size
  }
}

// Over half of the samples at each end are beyond that end, or within a fortieth of the span of it,
// to the nearest count.
spec fn most_reach_the_ends(span: Span, depth: Int, samples: [Sample]) -> Bool {
  opaque

  slack = (span.pressed - span.rest + 20) / 40
  at_rest = samples.count(it => it.travel == 0 and it.reading <= span.rest + slack)
  not_pressed = samples.count(it => it.travel == depth and it.reading < span.pressed - slack)
  2 * at_rest > count_at(samples, 0) and 2 * not_pressed < count_at(samples, depth)
}

// The median at the deepest travel is no higher than the median at rest.
spec fn ends_dont_rise(samples: [Sample]) -> Bool {
  every depth: Micrometers, rest: Reading, pressed: Reading {
    if samples.all(sample => sample.travel <= depth)
        and is_rounded_median(rest, samples, 0)
        and is_rounded_median(pressed, samples, depth) {
      pressed <= rest
    }
  }
}

// The sweep has two ends that rise, and its samples disagree at just these.
spec fn ends_disagree(samples: [Sample], at_rest: Bool, when_pressed: Bool) -> Bool {
  any depth: Micrometers, rest: Reading, pressed: Reading {
    samples.all(sample => sample.travel <= depth)
      and is_rounded_median(rest, samples, 0)
      and is_rounded_median(pressed, samples, depth)
      and rest < pressed
      and disagree_at(samples, 0, pressed - rest) == at_rest
      and disagree_at(samples, depth, pressed - rest) == when_pressed
  }
}

// The reading at this stop is no higher than the median at it or at some earlier stop, and no lower
// than the median at it or at some later one. The two ends don't count among those stops, but a
// reading may always be raised to the resting one, or lowered to the fully pressed one.
spec fn Sweep.is_bounded_by_medians(self, samples: [Sample], stop: Int) -> Bool {
  opaque

  require 0 <= stop < @travels.size

  reading = @readings[stop]
  isnt_too_high = reading == @readings[0] or any earlier in 1..stop + 1 {
    any median: Int {
      is_median(median, samples, @travels[earlier]) and reading <= median
    }
  }

  isnt_too_low = reading == @readings[@readings.size - 1] or any later in stop..@travels.size - 1 {
    any median: Int {
      is_median(median, samples, @travels[later]) and reading >= median
    }
  }

  isnt_too_high and isnt_too_low
}

// The straight line from the stop before this one to this one, at a travel between them.
spec fn Sweep.line_to(self, stop: Int, travel: Int) -> Int {
  require 1 <= stop < @travels.size

  gap = @travels[stop] - @travels[stop - 1]
  @readings[stop - 1]
    + (@readings[stop] - @readings[stop - 1]) * (travel - @travels[stop - 1]) / gap
}

spec fn is_nearest_count(reading: Int, parts: Int) -> Bool {
  -parts_per_count < 2 * (reading * parts_per_count - parts) <= parts_per_count
}
