// Turns a key's noisy calibration samples into a curve that never falls.
import ./curve { Micrometers, Reading, Span }

// Means of readings are kept in 256ths of a count.
pub const parts_per_count = 256
type Mean = Int where 0 <= it <= 0xffff * parts_per_count

pub data Sample { travel: Micrometers, reading: Reading }

pub table Flaw | message: Str {
  no_rest      | "has no sample at 0 mm"
  never_moves  | "has no sample beyond 0 mm"
  doesnt_rise  | "reads no higher when it's fully pressed than at rest"
}

// The mean reading at each travel that was sampled, with straight lines between them.
pub type Sweep { pub readonly span: Span, travels: List<Micrometers>, means: List<Mean> }
  where travels.size == means.size, travels.size >= 2
  claim @means.is_sorted()
  claim @travels[0] == 0 and always_rise(@travels)
  claim @means[0] == @span.rest * parts_per_count
  claim @means[@means.size - 1] == @span.pressed * parts_per_count

spec fn always_rise(travels: [Micrometers]) -> Bool {
  every later in 0..travels.size {
    every earlier in 0..later { travels[earlier] < travels[later] }
  }
}

// Samples that have been merged, and how many distinct travels they cover.
data Pool { total: Size, samples: Size, travels: Size } where samples >= 1

fn Pool.mean(self) -> Mean { @total * parts_per_count / @samples }

fn Pool.rounded_mean(self) -> Reading { u16((@total + @samples / 2) / @samples) }

fn Pool.plus(self, other: Pool) -> Pool {
  Pool {
    total: @total + other.total,
    samples: @samples + other.samples,
    travels: @travels + other.travels,
  }
}

// The samples may be in any order, and from any number of passes over the key.
pub fn Sweep.new(samples: [Sample]) -> Sweep fails Flaw {
  (travels, stops) = gather(samples)
  if travels.first() != 0 { fail Flaw.no_rest }
  if travels.size < 2 { fail Flaw.never_moves }
  last = stops.size - 1
  span = Span.of(stops[0].rounded_mean(), stops[last].rounded_mean()) else fail Flaw.doesnt_rise

  // The two ends stay out of the pools. Otherwise a low neighbor would drag the resting reading
  // down, and a key that nobody is touching would read as slightly pressed.
  Sweep { span, travels, means: between_ends(span, pool_neighbors(stops[1..last])) }
}

// Returns each travel that was sampled, from the shallowest, and a pool of its samples.
fn gather(samples: [Sample]) -> (List<Micrometers>, List<Pool>) {
  claim result.0.size == result.1.size and every stop in result.1 { stop.travels == 1 }
  claim always_rise(result.0)

  var travels = List<Micrometers>(), stops = List<Pool>()
  for sample in samples.sorted_by(sample => sample.travel) {
    if travels.last() == sample.travel {
      edit stop = stops[stops.size - 1]
      stop = stop.plus(Pool { total: sample.reading, samples: 1, travels: 0 })
    } else {
      travels.push(sample.travel)
      stops.push(Pool { total: sample.reading, samples: 1, travels: 1 })
    }
  }

  (travels, stops)
}

// Merges each pool with those before it for as long as they read higher, and returns the mean at
// each travel. That's the closest curve that never falls, by least squares.
fn pool_neighbors(stops: [Pool]) -> List<Mean> {
  claim result.is_sorted() and result.size == stops.sum(stop => stop.travels)

  var pools = List<Pool>()
  for done, stop in stops {
    invariant never_fall(pools)
    invariant pools.sum(it => it.travels) == stops[..done].sum(it => it.travels)

    var pool = stop
    while pools.size > 0 and pools[pools.size - 1].mean() > pool.mean() {
      invariant pools.sum(it => it.travels) + pool.travels
        == stops[..done + 1].sum(it => it.travels)

      pool = pool.plus(pools.remove(pools.size - 1))
    }

    pools.push(pool)
  }

  var means = List<Mean>()
  for at, pool in pools {
    invariant means.is_empty() or (at > 0 and means[means.size - 1] <= pools[at - 1].exact_mean())
    invariant means.size == pools[..at].sum(it => it.travels)

    means.grow_by(pool.travels, pool.mean())
  }

  means
}

spec fn Pool.exact_mean(self) -> Int { @total * parts_per_count / @samples }

spec fn never_fall(pools: [Pool]) -> Bool {
  every at in 1..pools.size { pools[at - 1].exact_mean() <= pools[at].exact_mean() }
}

// Adds the two ends, and flattens any part of the curve that strays past them.
fn between_ends(span: Span, inner: [Mean]) -> List<Mean> {
  claim if inner.is_sorted() { result.is_sorted() }

  low = Int(span.rest) * parts_per_count
  high = Int(span.pressed) * parts_per_count
  var means: List<Mean> = [low]
  for mean in inner { means.push(mean.clamp(low, high)) }
  means.push(high)
  means
}

pub fn Sweep.depth(self) -> Micrometers { @travels[@travels.size - 1] }

// The straight line from the stop before this one to this one, at a travel between them.
spec fn Sweep.line_to(self, stop: Int, travel: Int) -> Int {
  require 1 <= stop < @travels.size

  gap = @travels[stop] - @travels[stop - 1]
  @means[stop - 1] + (@means[stop] - @means[stop - 1]) * (travel - @travels[stop - 1]) / gap
}

// The mean reading at each micrometer of travel, from 0 to the depth.
pub fn Sweep.mean_by_travel(self) -> List<Mean> {
  claim result.is_sorted() and result.size == @depth() + 1
  claim every stop, travel in @travels { result[travel] == @means[stop] }
  claim every stop in 1..@travels.size {
    every travel in @travels[stop - 1]..@travels[stop] { result[travel] == @line_to(stop, travel) }
  }

  var means = List<Mean>()
  for stop in 1..@travels.size {
    invariant means.size == @travels[stop - 1]
    invariant every done in 1..stop {
      every travel in @travels[done - 1]..@travels[done] { means[travel] == @line_to(done, travel) }
    }

    (low, high) = (@means[stop - 1], @means[stop])
    gap = Int(@travels[stop] - @travels[stop - 1])
    add_line(edit means, low, high, gap)
  }

  means.push(@means[@means.size - 1])
  means
}

// Adds `count` means along a line that starts at `low`, and would reach `high` with one more.
fn add_line(edit means: List<Mean>, low: Mean, high: Mean, count: Size) {
  proved require low <= high, means.is_sorted(), means.is_empty() or means[means.size - 1] <= low
  claim means.is_sorted() and (means.is_empty() or means[means.size - 1] <= high)
  claim means.size == old means.size + count and (old means).is_prefix_of(means)
  claim every at in old means.size..means.size {
    means[at] == low + (high - low) * (at - old means.size) / count
  }

  for done in 0..count { means.push(low + (high - low) * done / count) }
}

spec fn is_nearest_count(reading: Int, mean: Int) -> Bool {
  -parts_per_count < 2 * (reading * parts_per_count - mean) <= parts_per_count
}

// What the sensor would read at each micrometer of travel, from 0 to the depth.
pub fn Sweep.reading_by_travel(self) -> List<Reading> {
  claim result.is_sorted() and result.size == @depth() + 1
  claim result[0] == @span.rest and result[@depth()] == @span.pressed

  // It passes through the mean at each travel that was sampled, and runs straight between them.
  claim every stop, travel in @travels { is_nearest_count(result[travel], @means[stop]) }
  claim every stop in 1..@travels.size {
    every travel in @travels[stop - 1]..@travels[stop] {
      is_nearest_count(result[travel], @line_to(stop, travel))
    }
  }

  claim never panics
  claim terminates

  @mean_by_travel().map(mean => u16((mean + parts_per_count / 2) / parts_per_count))
}
