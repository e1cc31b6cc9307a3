// What holds while the samples are gathered and pooled.
part of sweep

spec fn Pool.exact_mean(self) -> Int { @total * parts_per_count / @samples }

spec fn are_pools_of(samples: [Sample], travels: [Micrometers], stops: [Pool]) -> Bool {
  travels.size == stops.size
    and (every sample in samples { travels.has(sample.travel) })
    and every at, travel in travels {
      stops[at].samples == count_at(samples, travel)
        and stops[at].total == total_at(samples, travel)
    }
}

spec fn lies_between_neighbors(mean: Int, stops: [Pool], at: Int) -> Bool {
  opaque

  0 <= at < stops.size
    and (any earlier in 0..at + 1 { mean <= stops[earlier].exact_mean() })
    and (any later in at..stops.size { mean >= stops[later].exact_mean() })
}

// A run only forms where the stops fall, so its mean lies between its first and its last.
spec fn is_run_of(stops: [Pool], run: Run) -> Bool {
  run.end <= stops.size
    and stops[run.start].exact_mean() >= run.pool.exact_mean() >= stops[run.end - 1].exact_mean()
}

// The runs cover the first `count` stops, in order, and their means never fall.
spec fn are_runs_of(stops: [Pool], runs: [Run], count: Int) -> Bool {
  if runs.is_empty() { return count == 0 }
  runs[0].start == 0
    and runs[runs.size - 1].end == count
    and (every run in runs { is_run_of(stops, run) })
    and every at in 1..runs.size {
      runs[at - 1].end == runs[at].start
        and runs[at - 1].pool.exact_mean() <= runs[at].pool.exact_mean()
    }
}

proof fn merged_mean_lies_between(low: Pool, high: Pool) {
  require low.exact_mean() < high.exact_mean()
  claim low.exact_mean()
    <= (low.total + high.total) * parts_per_count / (low.samples + high.samples)
    <= high.exact_mean()
}

proof fn pooled_stop_stays(sweep: Sweep, samples: [Sample], stops: [Pool], stop: Int, pooled: Int) {
  require are_pools_of(samples, sweep.travels, stops), 1 <= stop < stops.size - 1
  require lies_between_neighbors(pooled, stops[1..stops.size - 1], stop - 1)
  require sweep.means[stop] == min(max(pooled, sweep.means[0]), sweep.means[stops.size - 1])
  claim sweep.stays_with(samples, stop)
}
