// Turns a key's noisy calibration samples into a curve that never falls.
//
// A stop is a travel at which the key was sampled, on any number of passes. The first stop is at
// rest, and the last is fully pressed.
part specs/sweep, proofs/sweep

import ./curve { Micrometers, Reading, Span }

// A median, or a mean of medians, can fall between two counts. So it's kept in 256ths of a count.
pub const parts_per_count = 256
type FineReading = Int where 0 <= it <= 0xffff * parts_per_count

pub data Sample { travel: Micrometers, reading: Reading }

pub table Flaw      | message: Str {
  no_rest           | "has no sample at 0 mm"
  never_moves       | "has no sample beyond 0 mm"
  doesnt_rise       | "reads no higher when it's fully pressed than at rest"
  rest_disagrees    | "has samples that disagree at rest"
  pressed_disagrees | "has samples that disagree when it's fully pressed"
  both_disagree     | "has samples that disagree both at rest and when it's fully pressed"
}

// A reading at each stop, and straight lines between them. Each is the median of the stop's
// samples, unless it had to be pooled with its neighbors or kept between the two ends.
pub type Sweep { pub readonly span: Span, travels: List<Micrometers>, readings: List<FineReading> }
  where travels.size == readings.size, travels.size >= 2
  claim @readings.is_sorted()
  claim @travels[0] == 0 and always_rise(@travels)
  claim @readings[0] == @span.rest * parts_per_count
  claim @readings[@readings.size - 1] == @span.pressed * parts_per_count

// `low` and `high` are the middle two readings of its samples. With an odd number of samples, those
// two are the same one.
data Stop { travel: Micrometers, low: Reading, high: Reading, samples: Size }
  where low <= high, samples >= 1

fn Stop.median(self) -> FineReading { (Int(@low) + @high) * parts_per_count / 2 }

fn Stop.rounded_median(self) -> Reading { u16((Int(@low) + @high + 1) / 2) }

// The median would then fall between two camps of samples, and be close to neither.
fn Stop.disagrees(self, span: Span) -> Bool { 20 * Int(@high - @low) > span.pressed - span.rest }

fn Stop.pool(self) -> Pool { Pool { total: @median() * @samples, samples: @samples } }

// Samples that have been merged. Each adds its travel's median to the total.
data Pool { total: Size, samples: Size } where samples >= 1

fn Pool.mean(self) -> FineReading { @total / @samples }

fn Pool.plus(self, other: Pool) -> Pool {
  Pool { total: @total + other.total, samples: @samples + other.samples }
}

// The samples may be in any order, and from any number of passes over the key.
pub fn Sweep.new(samples: [Sample]) -> Sweep fails Flaw {
  // The ends are those of the samples.
  claim if succeeds {
    count_at(samples, result.depth()) > 0
      and samples.all(sample => sample.travel <= result.depth())
      and is_rounded_median(result.span.rest, samples, 0)
      and is_rounded_median(result.span.pressed, samples, result.depth())
  }

  // One wild sample can't carry an end away.
  claim if succeeds {
    outvotes_any_one(result.span.rest * parts_per_count, samples, 0)
      and outvotes_any_one(result.span.pressed * parts_per_count, samples, result.depth())
  }

  // On most passes, an untouched key reads as close to rest, and a pressed one as close to its end.
  claim if succeeds { most_reach_the_ends(result.span, result.depth(), samples) }

  // It has a reading for just the travels that were sampled.
  claim if succeeds {
    every travel: Micrometers {
      result.travels.has(travel) == (count_at(samples, travel) > 0)
    }
  }

  // A travel's median is raised no higher than some earlier one, and lowered no further than some
  // later one. So a median that agrees with the others isn't moved.
  claim if succeeds {
    every stop in 1..result.travels.size - 1 { result.is_bounded_by_medians(samples, stop) }
  }

  // A sweep is only refused for the flaw that's named.
  claim if fails :no_rest { count_at(samples, 0) == 0 }
  claim if fails :never_moves { samples.all(sample => sample.travel == 0) }
  claim if fails :doesnt_rise { ends_dont_rise(samples) }
  claim if fails :rest_disagrees { ends_disagree(samples, at_rest: true, when_pressed: false) }
  claim if fails :pressed_disagrees { ends_disagree(samples, at_rest: false, when_pressed: true) }
  claim if fails :both_disagree { ends_disagree(samples, at_rest: true, when_pressed: true) }

  // One whose samples disagree at an end is always refused.
  claim if succeeds { ends_disagree(samples, at_rest: false, when_pressed: false) }

  stops = gather(samples)
  proof stops_give_the_ends(stops, samples)
  span = span_of(stops)
  proof agreeing_ends_are_reached(span, stops[0], stops[stops.size - 1], samples)
  sweep = pool_between(span, stops)
  proof pooling_keeps_to_medians(sweep, stops, samples)
  sweep
}

// The medians at the two ends. A sweep is refused for the first of these flaws that it has.
fn span_of(stops: [Stop]) -> Span fails Flaw {
  if stops.first()?.travel != 0 { fail Flaw.no_rest }
  if stops.size < 2 { fail Flaw.never_moves }

  (rest, pressed) = (stops[0], stops[stops.size - 1])
  span = Span.of(rest.rounded_median(), pressed.rounded_median()) else fail Flaw.doesnt_rise
  match (rest.disagrees(span), pressed.disagrees(span)) {
    (true, true) => fail Flaw.both_disagree
    (true, false) => fail Flaw.rest_disagrees
    (false, true) => fail Flaw.pressed_disagrees
    (false, false) => span
  }
}

// The two ends stay out of the pools. Otherwise a low neighbor would drag the resting reading down,
// and a key that nobody is touching would read as slightly pressed.
fn pool_between(span: Span, stops: [Stop]) -> Sweep {
  proved require stops.size >= 2, stops[0].travel == 0, always_rise(travels_of(stops))
  claim result.span == span and is_pooled_from(result, stops)

  pooled = pool_neighbors(stops[1..stops.size - 1].map(stop => stop.pool()))
  Sweep { span, travels: stops.map(stop => stop.travel), readings: between_ends(span, pooled) }
}

// Returns the stops, from the shallowest.
fn gather(samples: [Sample]) -> List<Stop> {
  claim are_stops_of(samples, result)

  // One wild sample can't carry any travel's reading away.
  claim every stop in result { outvotes_any_one(stop.median(), samples, stop.travel) }

  in_order = samples.sorted_by(sample => sample.travel)
  var stops = List<Stop>(), start = 0
  for at, sample in in_order {
    invariant every done in 0..start { travels_of(stops).has(in_order[done].travel) }
    invariant always_rise(travels_of(stops)) and every stop in stops { stop.is_of(samples) }
    invariant if start < in_order.size {
      in_order[start].travel == in_order[at].travel
        and (start == 0 or in_order[start - 1].travel < in_order[start].travel)
        and every stop in stops { stop.travel < in_order[start].travel }
    }

    end = at + 1
    if end < in_order.size and in_order[end].travel == sample.travel { continue }
    stop = stop_of(in_order[start..end])
    proof run_is_whole(stop, samples, in_order, start, end)
    stops.push(stop)
    start = end
  }

  stops
}

fn stop_of(samples: [Sample]) -> Stop {
  proved require samples.size > 0, every sample in samples { sample.travel == samples[0].travel }
  claim result.travel == samples[0].travel and result.is_of(samples)

  travel = samples[0].travel
  in_order = samples.sorted_by(sample => sample.reading)
  (low, high) = ((samples.size - 1) / 2, samples.size / 2)
  proof sorting_ranks(samples, travel, in_order, low)
  proof sorting_ranks(samples, travel, in_order, high)
  Stop { travel, low: in_order[low].reading, high: in_order[high].reading, samples: samples.size }
}

// The pools from `start` up to, but not including, `end`, which share one mean.
data Run { pool: Pool, start: Size, end: Size } where start < end

// Merges each pool with those before it for as long as they read higher, and returns the reading
// for each pool. That's the closest curve that never falls, by least squares.
fn pool_neighbors(pools: [Pool]) -> List<FineReading> {
  claim result.is_sorted() and result.size == pools.size
  claim every at, reading in result { lies_between_neighbors(reading, pools, at) }

  var runs = List<Run>()
  for at, pool in pools {
    invariant are_runs_of(pools, runs, at)

    var run = Run { pool, start: at, end: at + 1 }
    while runs.size > 0 and runs[runs.size - 1].pool.mean() > run.pool.mean() {
      invariant run.end == at + 1 and is_run_of(pools, run) and are_runs_of(pools, runs, run.start)

      before = runs.remove(runs.size - 1)
      proof merged_mean_lies_between(run.pool, before.pool)
      run = Run { pool: run.pool.plus(before.pool), start: before.start, end: run.end }
    }

    runs.push(run)
  }

  var readings = List<FineReading>()
  for done, run in runs {
    invariant readings.size == if done == 0 { 0 } else { runs[done - 1].end }
    invariant done == 0 or readings[readings.size - 1] == runs[done - 1].pool.exact_mean()
    invariant every at, reading in readings { lies_between_neighbors(reading, pools, at) }

    readings.grow_by(run.end - run.start, run.pool.mean())
  }

  readings
}

// Adds the two ends, and flattens any part of the curve that strays past them.
fn between_ends(span: Span, inner: [FineReading]) -> List<FineReading> {
  claim if inner.is_sorted() { result.is_sorted() }
  claim result.size == inner.size + 2
  claim result[0] == span.rest * parts_per_count and result.last() == span.pressed * parts_per_count
  claim every at in 1..result.size - 1 {
    result[at] == min(max(inner[at - 1], result[0]), result[result.size - 1])
  }

  low = Int(span.rest) * parts_per_count
  high = Int(span.pressed) * parts_per_count
  var readings: List<FineReading> = [low]
  for reading in inner { readings.push(reading.clamp(low, high)) }
  readings.push(high)
  readings
}

pub fn Sweep.depth(self) -> Micrometers { @travels[@travels.size - 1] }

// The reading at each micrometer of travel, from 0 to the depth, before it's rounded.
pub fn Sweep.fine_reading_by_travel(self) -> List<FineReading> {
  claim result.is_sorted() and result.size == @depth() + 1
  claim every stop, travel in @travels { result[travel] == @readings[stop] }
  claim every stop in 1..@travels.size {
    every travel in @travels[stop - 1]..@travels[stop] { result[travel] == @line_to(stop, travel) }
  }

  var readings = List<FineReading>()
  for stop in 1..@travels.size {
    invariant readings.size == @travels[stop - 1]
    invariant every done in 1..stop {
      every travel in @travels[done - 1]..@travels[done] {
        readings[travel] == @line_to(done, travel)
      }
    }

    (low, high) = (@readings[stop - 1], @readings[stop])
    gap = Int(@travels[stop] - @travels[stop - 1])
    add_line(edit readings, low, high, gap)
  }

  readings.push(@readings[@readings.size - 1])
  readings
}

// Adds `count` readings along a line that starts at `low`, and would reach `high` with one more.
fn add_line(edit readings: List<FineReading>, low: FineReading, high: FineReading, count: Size) {
  proved require low <= high,
    readings.is_sorted(),
    readings.is_empty() or readings[readings.size - 1] <= low
  claim readings.is_sorted() and (readings.is_empty() or readings[readings.size - 1] <= high)
  claim readings.size == old readings.size + count and (old readings).is_prefix_of(readings)
  claim every at in old readings.size..readings.size {
    readings[at] == low + (high - low) * (at - old readings.size) / count
  }

  for done in 0..count { readings.push(low + (high - low) * done / count) }
}

// What the sensor would read at each micrometer of travel, from 0 to the depth.
pub fn Sweep.reading_by_travel(self) -> List<Reading> {
  claim result.is_sorted() and result.size == @depth() + 1
  claim result[0] == @span.rest and result[@depth()] == @span.pressed

  // It passes through the reading at each travel that was sampled, and runs straight between them.
  claim every stop, travel in @travels { is_nearest_count(result[travel], @readings[stop]) }
  claim every stop in 1..@travels.size {
    every travel in @travels[stop - 1]..@travels[stop] {
      is_nearest_count(result[travel], @line_to(stop, travel))
    }
  }

  claim never panics
  claim terminates

  @fine_reading_by_travel().map(fine => u16((fine + parts_per_count / 2) / parts_per_count))
}
