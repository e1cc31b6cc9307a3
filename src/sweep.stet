// Turns a key's noisy calibration samples into a curve that never falls.
import ./curve { Micrometers, Reading, Span }

// Means of readings are kept in 256ths of a count.
pub const parts_per_count = 256
type Mean = Int where 0 <= it <= 0xffff * parts_per_count

pub data Sample { travel: Micrometers, reading: Reading }

pub table Flaw | message: Str {
  no_rest      | "has no sample at 0 mm"
  never_moves  | "has no sample beyond 0 mm"
  doesnt_rise  | "reads no higher when it's fully pressed than at rest"
}

// The mean reading at each travel that was sampled, with straight lines between them.
pub type Sweep { pub readonly span: Span, travels: List<Micrometers>, means: List<Mean> }
  where travels.size == means.size, travels.size >= 2
  claim @means.is_sorted()

// Samples that have been merged, and how many distinct travels they cover.
data Pool { total: Size, samples: Size, travels: Size } where samples >= 1

fn Pool.mean(self) -> Mean { @total * parts_per_count / @samples }

fn Pool.rounded_mean(self) -> Reading { u16((@total + @samples / 2) / @samples) }

fn Pool.plus(self, other: Pool) -> Pool {
  Pool {
    total: @total + other.total,
    samples: @samples + other.samples,
    travels: @travels + other.travels,
  }
}

// The samples may be in any order, and from any number of passes over the key.
pub fn Sweep.new(samples: [Sample]) -> Sweep fails Flaw {
  var travels = List<Micrometers>(), stops = List<Pool>()
  for stop in samples.sorted_by(sample => sample.travel).chunks_by(sample => sample.travel) {
    travels.push(stop[0].travel)
    stops.push(Pool {
      total: stop.sum(sample => Int(sample.reading)),
      samples: stop.size,
      travels: 1,
    })
  }

  if travels.first() != 0 { fail Flaw.no_rest }
  if travels.size < 2 { fail Flaw.never_moves }
  last = stops.size - 1
  span = Span.of(stops[0].rounded_mean(), stops[last].rounded_mean()) else fail Flaw.doesnt_rise

  // The two ends stay out of the pools. Otherwise a low neighbor would drag the resting reading
  // down, and a key that nobody is touching would read as slightly pressed.
  Sweep { span, travels, means: between_ends(span, pool_neighbors(stops[1..last])) }
}

// Merges each pool with those before it for as long as they read higher, and returns the mean at
// each travel. That's the closest curve that never falls, by least squares.
fn pool_neighbors(stops: [Pool]) -> List<Mean> {
  claim result.is_sorted()

  var pools = List<Pool>()
  for stop in stops {
    invariant never_fall(pools)

    var pool = stop
    while pools.size > 0 and pools[pools.size - 1].mean() > pool.mean() {
      pool = pool.plus(pools.remove(pools.size - 1))
    }

    pools.push(pool)
  }

  var means = List<Mean>()
  for at, pool in pools {
    invariant means.is_empty() or (at > 0 and means[means.size - 1] <= pools[at - 1].exact_mean())

    means.grow_by(pool.travels, pool.mean())
  }

  means
}

spec fn Pool.exact_mean(self) -> Int { @total * parts_per_count / @samples }

spec fn never_fall(pools: [Pool]) -> Bool {
  every at in 1..pools.size { pools[at - 1].exact_mean() <= pools[at].exact_mean() }
}

// Adds the two ends, and flattens any part of the curve that strays past them.
fn between_ends(span: Span, inner: [Mean]) -> List<Mean> {
  claim if inner.is_sorted() { result.is_sorted() }

  low = Int(span.rest) * parts_per_count
  high = Int(span.pressed) * parts_per_count
  var means: List<Mean> = [low]
  for mean in inner { means.push(mean.clamp(low, high)) }
  means.push(high)
  means
}

pub fn Sweep.depth(self) -> Micrometers { @travels[@travels.size - 1] }

// The mean reading at each micrometer of travel, from 0 to the depth.
pub fn Sweep.mean_by_travel(self) -> List<Mean> {
  claim result.is_sorted()

  var means = List<Mean>()
  for stop in 1..@travels.size {
    (low, high) = (@means[stop - 1], @means[stop])
    gap = Int(@travels[stop] - @travels[stop - 1])
    add_line(edit means, low, high, gap)
  }

  means.push(@means[@means.size - 1])
  means
}

// Adds `count` means along a line that starts at `low`, and would reach `high` with one more.
fn add_line(edit means: List<Mean>, low: Mean, high: Mean, count: Size) {
  proved require low <= high, means.is_sorted(), means.is_empty() or means[means.size - 1] <= low
  claim means.is_sorted() and (means.is_empty() or means[means.size - 1] <= high)

  for done in 0..count { means.push(low + (high - low) * done / count) }
}

// What the sensor would read at each micrometer of travel, from 0 to the depth.
pub fn Sweep.reading_by_travel(self) -> List<Reading> {
  claim result.is_sorted()

  @mean_by_travel().map(mean => u16((mean + parts_per_count / 2) / parts_per_count))
}
