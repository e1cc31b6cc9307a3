// Chooses where one key's correction points go. It only proposes: whether a fit meets its tolerance
// is decided by `accuracy.measure`.
import ./accuracy { Goal }
import ./curve { Base, Reading, Span, knot_count, last_knot }
import ./keyboard { Correction, at_rest, can_be_drawn, full_level, fully_pressed }

// An error costs the square of its share of the tolerance, and less away from the trigger. Past
// `safe_share` it costs far more wherever the fit aims to meet the tolerance, so that comes first.
const far_weight = 0.1
const safe_share = 0.9
const excess_weight = 1000.0

// A correction that saves less than this moves the key by a fraction of a micrometer.
const least_gain = 0.01

const hoped_share = 0.25
const stretches_per_step = 4
const max_newton_steps = 8
const max_polishing_rounds = 4

// Where a fit has to meet the tolerance.
pub type Aim = everywhere | near_trigger

pub data Fit { corrections: List<Correction>, cost: F64 }

// Where the base puts a reading, in knots, and the level that the key was really at. `per_level` is
// the share of the tolerance that an error of one level takes.
data Point { place: F64, level: F64, per_level: F64, weight: F64, excess_weight: F64 }

// The points that a key's corrections should follow. Those from knot k on begin at `starts[k]`.
pub type Target { points: List<Point>, starts: List<Size> }
  claim @starts.size == knot_count and @starts.is_sorted() and @starts[last_knot] <= @points.size

// `readings` has what the sensor reads at each micrometer. Only the highest and the lowest error in
// each short stretch can be the worst, so the rest are left out.
pub fn Target.new(span: Span, readings: [Reading], base: Base, goal: Goal, aim: Aim) -> Target {
  require readings.size >= 2
  claim never panics

  depth = readings.size - 1
  levels_per_micrometer = F64(full_level) / F64(depth)
  stretch = depth.ceil_div(stretches_per_step * last_knot)
  var points = List<Point>(), run = List<Point>()
  for travel, reading in readings {
    if span.rest < reading < span.pressed {
      place = base.place(span.position(reading))
      run.push(Point {
        place: F64(place.step) + F64(place.fraction) / 65536.0,
        level: F64(travel) * levels_per_micrometer,
        per_level: 1.0 / (levels_per_micrometer * F64(goal.tolerance_at(travel))),
        weight: if goal.is_near(travel) { 1.0 } else { far_weight },
        excess_weight: if goal.is_near(travel) or aim is :everywhere { excess_weight } else { 0.0 },
      })
    }

    next = travel + 1
    if next % stretch == 0 or travel == depth or goal.is_near(next) != goal.is_near(travel) {
      add_extremes(edit points, run)
      run.clear()
    }
  }

  var starts = List<Size>(), start = 0
  for knot in 0..knot_count {
    invariant 0 <= start <= points.size and starts.size == knot
    invariant starts.is_sorted() and every earlier in starts { earlier <= start }

    start += points[start..].partition_point(it => it.place < F64(knot))
    starts.push(start)
  }

  Target { points, starts }
}

// Adds the points that are furthest above and below the base, in their order.
fn add_extremes(edit points: List<Point>, run: [Point]) {
  lowest = run.find_min_by(point => point.above_base()) else return
  highest = run.find_max_by(point => point.above_base()) else return
  points.extend([run[min(lowest, highest)], run[max(lowest, highest)]])
}

fn Point.above_base(self) -> F64 { @level - @place * F64(keyboard.levels_per_step) }

// The cost of the base as it is, with only the key's offset and scale.
pub fn Target.uncorrected_cost(self) -> F64 { @line(at_rest, fully_pressed).cost }

// Returns the best fit that it finds with no corrections, then with one, and so on up to `most`. It
// stops sooner when another wouldn't help.
pub fn Target.fits(self, most: Size) -> List<Fit> {
  claim result.size > 0 and are_usable(result)
  claim never panics

  var path: List<Correction> = [at_rest, fully_pressed]
  var fits: List<Fit> = [Fit { corrections: [], cost: @uncorrected_cost() }]
  while fits.size <= most and @add_best(edit path) {
    invariant is_path(path) and path.size == fits.size + 1 and are_usable(fits)

    @polish(edit path)
    var cost = 0.0
    for end in 1..path.size { cost += @line(path[end - 1], path[end]).cost }
    if cost > fits[fits.size - 1].cost - least_gain { break }
    fits.push(Fit { corrections: path[1..path.size - 1], cost })
  }

  fits
}

// A key can take any of these fits, and the one at each index has that many corrections.
pub spec fn are_usable(fits: [Fit]) -> Bool {
  every count, fit in fits {
    fit.corrections.size == count and can_be_drawn(fit.corrections)
  }
}

// It runs from rest to fully pressed, by rising knots, and never falls.
spec fn is_path(path: [Correction]) -> Bool {
  path.size >= 2
    and path[0] == at_rest
    and path[path.size - 1] == fully_pressed
    and every later in 0..path.size {
      every earlier in 0..later { leads_to(path[earlier], path[later]) }
    }
}

spec fn leads_to(first: Correction, second: Correction) -> Bool {
  first.knot < second.knot and first.level <= second.level
}

// Adds the correction that looks best. Returns false if every knot already has one.
fn Target.add_best(self, edit path: List<Correction>) -> Bool {
  proved require is_path(path)
  claim is_path(path) and path.size == old path.size + Int(result)

  var best: (Size, Correction)? = none, best_promise = -F64.infinity()
  for end in 1..path.size {
    bend = @best_bend(path[end - 1], path[end]) else continue
    cost = @line(path[end - 1], path[end]).cost

    // A line that cuts through an arc gains little from a bend until its ends move too, so some of
    // the cost that's left counts as promise.
    promise = cost - bend.cost + hoped_share * bend.cost
    if promise > best_promise { (best, best_promise) = ((end, bend.at), promise) }
  }

  (index, correction) = best else return false
  path.insert(index, correction)
  true
}

// Moves each correction in turn to the best spot between its neighbors.
fn Target.polish(self, edit path: List<Correction>) {
  proved require is_path(path)
  claim is_path(path) and path.size == old path.size

  for _ in 0..max_polishing_rounds {
    invariant is_path(path) and path.size == old path.size

    var gain = 0.0
    for index in 1..path.size - 1 {
      (before, after) = (path[index - 1], path[index + 1])
      cost = @line(before, path[index]).cost + @line(path[index], after).cost
      if @best_bend(before, after) is some(bend) and bend.cost < cost {
        path[index] = bend.at
        gain += cost - bend.cost
      }
    }

    if gain < least_gain { return }
  }
}

// A correction between two others, and the cost of the two lines that it joins.
data Bend { at: Correction, cost: F64 }

// Tries each knot between two corrections, and finds its level by Newton's method. The level stays
// between theirs, so the path never falls. Returns none if there's no knot between them.
fn Target.best_bend(self, before: Correction, after: Correction) -> Bend? {
  proved require leads_to(before, after)
  claim if result is some(bend) { leads_to(before, bend.at) and leads_to(bend.at, after) }

  var best: Bend? = none
  for knot in before.knot + 1..after.knot {
    rise = (after.level - before.level) * (knot - before.knot) / (after.knot - before.knot)
    var at = Correction { knot, level: before.level + rise }
    for _ in 0..max_newton_steps {
      invariant at.knot == knot and before.level <= at.level <= after.level

      (left, right) = (@line(before, at), @line(at, after))
      cost = left.cost + right.cost
      if cost < (best?.cost else F64.infinity()) { best = Bend { at, cost } }

      stiffness = left.end.stiffness + right.start.stiffness
      if stiffness == 0.0 { break }
      wanted = F64(at.level) - (left.end.slope + right.start.slope) / stiffness
      level = wanted.round().to_int_clamped(before.level, after.level)
      if level == at.level { break }
      at = Correction { knot, level }
    }
  }

  best
}

// Half of the first and second derivatives of a line's cost, by the level of one of its ends.
data Pull { slope: F64 = 0.0, stiffness: F64 = 0.0 }

data Line { cost: F64 = 0.0, start: Pull = Pull {}, end: Pull = Pull {} }

// The cost of a straight line between two corrections, over the points that lie between them.
inline fn Target.line(self, start: Correction, end: Correction) -> Line {
  proved require start.knot < end.knot

  per_knot = 1.0 / F64(end.knot - start.knot)
  var line = Line {}
  for point in @points[@starts[start.knot]..@starts[end.knot]] {
    along = (point.place - F64(start.knot)) * per_knot
    level = F64(start.level) + along * F64(end.level - start.level)
    share = (level - point.level) * point.per_level
    excess = share - share.clamp(-safe_share, safe_share)
    line.cost += point.weight * share * share + point.excess_weight * excess * excess

    slope = (point.weight * share + point.excess_weight * excess) * point.per_level
    stiffness =
      (point.weight + point.excess_weight * F64(Int(excess != 0.0))) * point.per_level.powi(2)
    line.start.add(slope, stiffness, 1.0 - along)
    line.end.add(slope, stiffness, along)
  }

  line
}

// `leverage` is how far a point's level moves when this end moves by one.
inline fn Pull.add(edit self, slope: F64, stiffness: F64, leverage: F64) {
  @slope += slope * leverage
  @stiffness += stiffness * leverage * leverage
}
