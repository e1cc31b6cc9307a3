// The lemmas behind a sweep's claims, and the terms that only they and the private helpers use.
// Nothing here is part of what's promised, which is in src/sweep.stet and src/specs/sweep.stet.
part of sweep

spec fn Pool.exact_mean(self) -> Int { @total / @samples }

spec fn Middle.is_of(self, samples: [Sample], travel: Int) -> Bool {
  @samples == count_at(samples, travel) and are_middle_two(@low, @high, samples, travel)
}

spec fn are_middles_of(samples: [Sample], travels: [Micrometers], middles: [Middle]) -> Bool {
  travels.size == middles.size
    and every at, middle in middles { middle.is_of(samples, travels[at]) }
}

spec fn lies_between_neighbors(reading: Int, stops: [Pool], at: Int) -> Bool {
  opaque

  0 <= at < stops.size
    and (any earlier in 0..at + 1 { reading <= stops[earlier].exact_mean() })
    and (any later in at..stops.size { reading >= stops[later].exact_mean() })
}

// A run only forms where the stops fall, so its mean lies between its first and its last.
spec fn is_run_of(stops: [Pool], run: Run) -> Bool {
  run.end <= stops.size
    and stops[run.start].exact_mean() >= run.pool.exact_mean() >= stops[run.end - 1].exact_mean()
}

// The runs cover the first `count` stops, in order, and their means never fall.
spec fn are_runs_of(stops: [Pool], runs: [Run], count: Int) -> Bool {
  if runs.is_empty() { return count == 0 }
  runs[0].start == 0
    and runs[runs.size - 1].end == count
    and (every run in runs { is_run_of(stops, run) })
    and every at in 1..runs.size {
      runs[at - 1].end == runs[at].start
        and runs[at - 1].pool.exact_mean() <= runs[at].pool.exact_mean()
    }
}

proof fn merged_mean_lies_between(low: Pool, high: Pool) {
  require low.exact_mean() < high.exact_mean()
  claim low.exact_mean()
    <= (low.total + high.total) / (low.samples + high.samples)
    <= high.exact_mean()
}

proof fn pooled_stop_stays(sweep: Sweep, samples: [Sample], stops: [Pool], stop: Int, pooled: Int) {
  require sweep.travels.size == stops.size + 2, 1 <= stop <= stops.size
  require every at, pool in stops { is_median(pool.exact_mean(), samples, sweep.travels[at + 1]) }
  require lies_between_neighbors(pooled, stops, stop - 1)
  require sweep.readings[stop]
    == min(max(pooled, sweep.readings[0]), sweep.readings[stops.size + 1])
  claim sweep.is_bounded_by_medians(samples, stop)
}

proof fn sorting_ranks(samples: [Sample], travel: Int, in_order: [Sample], rank: Int) {
  require is_permutation(in_order, samples.filter(it => it.travel == travel))
  require every later in 0..in_order.size {
    every earlier in 0..later { in_order[earlier].reading <= in_order[later].reading }
  }

  require 0 <= rank < in_order.size
  claim has_rank(in_order[rank].reading, rank, samples, travel)

  reading = in_order[rank].reading
  prove in_order.count(it => it.reading < reading) <= rank
  prove in_order[..rank + 1].count(it => it.reading <= reading) == rank + 1
  prove in_order.count(it => it.reading <= reading) > rank

  prove in_order.count(it => it.reading < reading)
    == samples.count(it => it.travel == travel and it.reading < reading)
  prove in_order.count(it => it.reading <= reading)
    == samples.count(it => it.travel == travel and it.reading <= reading)
}

// Once the samples are in order of travel, a run with other travels on both sides has all of its
// own.
proof fn run_is_whole(middle: Middle, samples: [Sample], in_order: [Sample], start: Int, end: Int) {
  require is_permutation(in_order, samples), 0 <= start < end <= in_order.size
  require every at, sample in in_order {
    (sample.travel == in_order[start].travel) == (start <= at < end)
  }

  require middle.is_of(in_order[start..end], in_order[start].travel)
  claim middle.is_of(samples, in_order[start].travel)

  travel = in_order[start].travel
  prove in_order == in_order[..start] + in_order[start..end] + in_order[end..]
  prove middle.is_of(in_order, travel)
}

proof fn middle_gives_medians(middle: Middle, samples: [Sample], travel: Int) {
  require middle.is_of(samples, travel)
  claim is_median(middle.median(), samples, travel)
  claim is_rounded_median(middle.rounded_median(), samples, travel)
  claim outvotes_any_one(middle.rounded_median() * parts_per_count, samples, travel)
}

proof fn middle_shows_disagreement(middle: Middle, span: Span, samples: [Sample], travel: Int) {
  require middle.is_of(samples, travel)
  claim middle.disagrees(span) == disagree_at(samples, travel, span.pressed - span.rest)
}

proof fn agreeing_ends_are_reached(
  span: Span,
  rest: Middle,
  pressed: Middle,
  samples: [Sample],
  depth: Int,
) {
  require rest.is_of(samples, 0), span.rest == rest.rounded_median(), not rest.disagrees(span)
  require pressed.is_of(samples, depth),
    span.pressed == pressed.rounded_median(),
    not pressed.disagrees(span)
  claim most_reach_the_ends(span, depth, samples)
}

proof fn median_is_unique(samples: [Sample], travel: Int, one: Int, other: Int) {
  about is_rounded_median(one, samples, travel), is_rounded_median(other, samples, travel)
  claim if is_rounded_median(one, samples, travel) and is_rounded_median(other, samples, travel) {
    one == other and count_at(samples, travel) > 0
  }
}

proof fn middle_outvotes(low: Int, high: Int, parts: Int, samples: [Sample], travel: Int) {
  about are_middle_two(low, high, samples, travel), outvotes_any_one(parts, samples, travel)
  claim if are_middle_two(low, high, samples, travel)
      and low * parts_per_count <= parts <= high * parts_per_count {
    outvotes_any_one(parts, samples, travel)
  }
}
