// The lemmas behind a sweep's claims, and the terms that only they and the private helpers use.
// Nothing here is part of what's promised, which is in src/sweep.stet and src/specs/sweep.stet.
part of sweep

spec fn Pool.exact_mean(self) -> Int { @total / @samples }

spec fn Stop.is_of(self, samples: [Sample]) -> Bool {
  @samples == count_at(samples, @travel) and are_middle_two(@low, @high, samples, @travel)
}

spec fn travels_of(stops: [Stop]) -> [Micrometers] { stops.map(stop => stop.travel) }

// There's a stop for each travel that was sampled, from the shallowest.
spec fn are_stops_of(samples: [Sample], stops: [Stop]) -> Bool {
  always_rise(travels_of(stops))
    and (every stop in stops { stop.is_of(samples) })
    and every sample in samples { travels_of(stops).has(sample.travel) }
}

// The sweep has these stops. Each reading between its ends is no higher than an earlier stop's
// median and no lower than a later one's, unless that would take it past an end.
spec fn is_pooled_from(sweep: Sweep, stops: [Stop]) -> Bool {
  last = stops.size - 1
  sweep.travels == travels_of(stops) and every at in 1..last {
    reading = sweep.readings[at]
    (reading == sweep.readings[0]
        or any earlier in 1..at + 1 { reading <= stops[earlier].median() })
      and (reading == sweep.readings[last]
        or any later in at..last { reading >= stops[later].median() })
  }
}

spec fn lies_between_neighbors(reading: Int, pools: [Pool], at: Int) -> Bool {
  opaque

  0 <= at < pools.size
    and (any earlier in 0..at + 1 { reading <= pools[earlier].exact_mean() })
    and (any later in at..pools.size { reading >= pools[later].exact_mean() })
}

// A run only forms where the pools fall, so its mean lies between its first and its last.
spec fn is_run_of(pools: [Pool], run: Run) -> Bool {
  run.end <= pools.size
    and pools[run.start].exact_mean() >= run.pool.exact_mean() >= pools[run.end - 1].exact_mean()
}

// The runs cover the first `count` pools, in order, and their means never fall.
spec fn are_runs_of(pools: [Pool], runs: [Run], count: Int) -> Bool {
  if runs.is_empty() { return count == 0 }
  runs[0].start == 0
    and runs[runs.size - 1].end == count
    and (every run in runs { is_run_of(pools, run) })
    and every at in 1..runs.size {
      runs[at - 1].end == runs[at].start
        and runs[at - 1].pool.exact_mean() <= runs[at].pool.exact_mean()
    }
}

proof fn merged_mean_lies_between(low: Pool, high: Pool) {
  require low.exact_mean() < high.exact_mean()
  claim low.exact_mean()
    <= (low.total + high.total) / (low.samples + high.samples)
    <= high.exact_mean()
}

proof fn pooling_keeps_to_medians(sweep: Sweep, stops: [Stop], samples: [Sample]) {
  require are_stops_of(samples, stops), is_pooled_from(sweep, stops)
  claim every at in 1..stops.size - 1 { sweep.is_bounded_by_medians(samples, at) }

  prove every at, stop in stops { is_median(stop.median(), samples, sweep.travels[at]) }
}

proof fn sorting_ranks(samples: [Sample], travel: Int, in_order: [Sample], rank: Int) {
  require is_permutation(in_order, samples.filter(it => it.travel == travel))
  require every later in 0..in_order.size {
    every earlier in 0..later { in_order[earlier].reading <= in_order[later].reading }
  }

  require 0 <= rank < in_order.size
  claim has_rank(in_order[rank].reading, rank, samples, travel)

  reading = in_order[rank].reading
  prove in_order.count(it => it.reading < reading) <= rank
  prove in_order[..rank + 1].count(it => it.reading <= reading) == rank + 1
  prove in_order.count(it => it.reading <= reading) > rank

  prove in_order.count(it => it.reading < reading)
    == samples.count(it => it.travel == travel and it.reading < reading)
  prove in_order.count(it => it.reading <= reading)
    == samples.count(it => it.travel == travel and it.reading <= reading)
}

// Once the samples are in order of travel, a run with other travels on both sides has all of its
// own.
proof fn run_is_whole(stop: Stop, samples: [Sample], in_order: [Sample], start: Int, end: Int) {
  require is_permutation(in_order, samples), 0 <= start < end <= in_order.size
  require every at, sample in in_order {
    (sample.travel == in_order[start].travel) == (start <= at < end)
  }

  require stop.travel == in_order[start].travel, stop.is_of(in_order[start..end])
  claim stop.is_of(samples)

  prove in_order == in_order[..start] + in_order[start..end] + in_order[end..]
  prove stop.is_of(in_order)
}

// What `span_of` sees in the stops is true of the samples.
proof fn stops_give_the_ends(stops: [Stop], samples: [Sample]) {
  require are_stops_of(samples, stops)
  claim every stop in stops {
    is_rounded_median(stop.rounded_median(), samples, stop.travel)
      and outvotes_any_one(stop.rounded_median() * parts_per_count, samples, stop.travel)
  }

  claim every depth: Micrometers {
    (stops.last()?.travel == depth)
      == (samples.all(sample => sample.travel <= depth) and count_at(samples, depth) > 0)
  }

  claim every span: Span, at: Size {
    if at < stops.size {
      stops[at].disagrees(span) == disagree_at(samples, stops[at].travel, span.pressed - span.rest)
    }
  } by {
    stop_shows_disagreement(stops[at], span, samples)
  }
}

proof fn stop_shows_disagreement(stop: Stop, span: Span, samples: [Sample]) {
  require stop.is_of(samples)
  claim stop.disagrees(span) == disagree_at(samples, stop.travel, span.pressed - span.rest)
}

proof fn agreeing_ends_are_reached(span: Span, rest: Stop, pressed: Stop, samples: [Sample]) {
  require rest.is_of(samples), rest.travel == 0, pressed.is_of(samples)
  require span.rest == rest.rounded_median(), not rest.disagrees(span)
  require span.pressed == pressed.rounded_median(), not pressed.disagrees(span)
  claim most_reach_the_ends(span, pressed.travel, samples)

  slack = (span.pressed - span.rest + 20) / 40
  prove samples.count(it => it.travel == 0 and it.reading <= span.rest + slack)
    >= samples.count(it => it.travel == rest.travel and it.reading <= rest.high)
  prove samples.count(it => it.travel == pressed.travel and it.reading < span.pressed - slack)
    <= samples.count(it => it.travel == pressed.travel and it.reading < pressed.low)
}

proof fn median_is_unique(samples: [Sample], travel: Int, one: Int, other: Int) {
  about is_rounded_median(one, samples, travel), is_rounded_median(other, samples, travel)
  claim if is_rounded_median(one, samples, travel) and is_rounded_median(other, samples, travel) {
    one == other and count_at(samples, travel) > 0
  }
}

proof fn middle_outvotes(low: Int, high: Int, parts: Int, samples: [Sample], travel: Int) {
  about are_middle_two(low, high, samples, travel), outvotes_any_one(parts, samples, travel)
  claim if are_middle_two(low, high, samples, travel)
      and low * parts_per_count <= parts <= high * parts_per_count {
    outvotes_any_one(parts, samples, travel)
  }
}
