// What holds while the samples are gathered and pooled, and of their medians.
part of sweep

spec fn Pool.exact_mean(self) -> Int { @total * parts_per_count / @samples }

spec fn are_pools_of(samples: [Sample], travels: [Micrometers], stops: [Pool]) -> Bool {
  travels.size == stops.size
    and (every sample in samples { travels.has(sample.travel) })
    and every at, travel in travels {
      stops[at].samples == count_at(samples, travel)
        and stops[at].total == total_at(samples, travel)
    }
}

spec fn lies_between_neighbors(mean: Int, stops: [Pool], at: Int) -> Bool {
  opaque

  0 <= at < stops.size
    and (any earlier in 0..at + 1 { mean <= stops[earlier].exact_mean() })
    and (any later in at..stops.size { mean >= stops[later].exact_mean() })
}

// A run only forms where the stops fall, so its mean lies between its first and its last.
spec fn is_run_of(stops: [Pool], run: Run) -> Bool {
  run.end <= stops.size
    and stops[run.start].exact_mean() >= run.pool.exact_mean() >= stops[run.end - 1].exact_mean()
}

// The runs cover the first `count` stops, in order, and their means never fall.
spec fn are_runs_of(stops: [Pool], runs: [Run], count: Int) -> Bool {
  if runs.is_empty() { return count == 0 }
  runs[0].start == 0
    and runs[runs.size - 1].end == count
    and (every run in runs { is_run_of(stops, run) })
    and every at in 1..runs.size {
      runs[at - 1].end == runs[at].start
        and runs[at - 1].pool.exact_mean() <= runs[at].pool.exact_mean()
    }
}

proof fn merged_mean_lies_between(low: Pool, high: Pool) {
  require low.exact_mean() < high.exact_mean()
  claim low.exact_mean()
    <= (low.total + high.total) * parts_per_count / (low.samples + high.samples)
    <= high.exact_mean()
}

proof fn pooled_stop_stays(sweep: Sweep, samples: [Sample], stops: [Pool], stop: Int, pooled: Int) {
  require are_pools_of(samples, sweep.travels, stops), 1 <= stop < stops.size - 1
  require lies_between_neighbors(pooled, stops[1..stops.size - 1], stop - 1)
  require sweep.means[stop] == min(max(pooled, sweep.means[0]), sweep.means[stops.size - 1])
  claim sweep.stays_with(samples, stop)
}

proof fn sorting_ranks(samples: [Sample], travel: Int, in_order: [Sample], rank: Int) {
  require is_permutation(in_order, samples.filter(it => it.travel == travel))
  require every later in 0..in_order.size {
    every earlier in 0..later { in_order[earlier].reading <= in_order[later].reading }
  }

  require 0 <= rank < in_order.size
  claim has_rank(in_order[rank].reading, rank, samples, travel)

  reading = in_order[rank].reading
  prove in_order.count(it => it.reading < reading) <= rank
  prove in_order[..rank + 1].count(it => it.reading <= reading) == rank + 1
  prove in_order.count(it => it.reading <= reading) > rank by {
    count_join(in_order[..rank + 1], in_order[rank + 1..], it => it.reading <= reading)
  }

  prove in_order.count(it => it.reading < reading)
    == samples.count(it => it.travel == travel and it.reading < reading)
  prove in_order.count(it => it.reading <= reading)
    == samples.count(it => it.travel == travel and it.reading <= reading)
}

proof fn middle_two_give_median(samples: [Sample], travel: Int, low: Reading, high: Reading) {
  require has_rank(low, (count_at(samples, travel) - 1) / 2, samples, travel)
  require has_rank(high, count_at(samples, travel) / 2, samples, travel)
  claim is_median((low + high + 1) / 2, samples, travel)
}

proof fn median_is_unique(samples: [Sample], travel: Int, one: Int, other: Int) {
  about is_median(one, samples, travel), is_median(other, samples, travel)
  claim if is_median(one, samples, travel) and is_median(other, samples, travel) { one == other }
}

proof fn median_outvotes(median: Int, samples: [Sample], travel: Int) {
  about is_median(median, samples, travel)
  claim if is_median(median, samples, travel) {
    count_at(samples, travel) > 0 and outvotes_any_one(median * parts_per_count, samples, travel)
  }
}
