// Finds a few base curves that the keys' shapes gather around, by k-means.
import ./calibration { Calibration }
import ./curve { Base, Knots, full_position, knot_count, last_knot }
import ./sweep { parts_per_count }

// These only limit the search. It settles long before either on a real keyboard.
const max_rounds = 50
const max_candidates = 128

// Distances are squared, so an outlier is five times as far out as the usual shape.
const outlier_ratio = 25.0

// A sweep without its offset and scale: how far its reading has risen at each knot, from 0 to 1.
// It stays at 0 until the reading has passed the key's margin.
type Shape = [F64; knot_count]

// Returns a set of one base, then a set of two, and so on up to `most`. It stops sooner if every
// key already has a base of exactly its shape.
pub fn base_sets(keys: [Calibration], most: Size) -> List<List<Base>> {
  require keys.size > 0
  claim 1 <= result.size <= max(most, 1) and every at, bases in result { bases.size == at + 1 }
  claim never panics

  shapes = keys.map(key => shape_of(key))
  var sets = List<List<Base>>(), centers: List<Shape> = [shapes[0]]
  loop {
    invariant centers.size == sets.size + 1 and sets.size < max(most, 1)

    settle(edit centers, shapes)
    sets.push(centers.map(center => base_of(center)))
    if sets.size >= most { return sets }
    centers.push(most_useful_center(centers, shapes) else return sets)
  }
}

fn shape_by(value_at: fn(Int) -> F64) -> Shape {
  var shape = [0.0; knot_count]
  for knot in 0..knot_count { shape[knot] = value_at(knot) }
  shape
}

fn shape_of(key: Calibration) -> Shape {
  readings = key.sweep.fine_reading_by_travel()
  span = key.span()
  start = Int(span.rest) * parts_per_count
  swing = F64(Int(span.pressed - span.rest) * parts_per_count)
  shape_by(knot => {
    travel = (knot * key.sweep.depth() + last_knot / 2) / last_knot
    F64(max(readings[travel] - start, 0)) / swing
  })
}

// A base has to rise at every knot, so a flat stretch is tilted by one position for each.
fn base_of(shape: Shape) -> Base {
  claim never panics

  var positions: Knots = [0; knot_count]
  for knot in 1..last_knot {
    invariant positions[0] == 0 and positions[knot - 1] < full_position - (last_knot - knot)
    invariant every done in 1..knot { positions[done - 1] < positions[done] }

    lowest = Int(positions[knot - 1]) + 1
    highest = full_position - (last_knot - knot)
    positions[knot] =
      u16((shape[knot] * F64(full_position)).round().to_int_clamped(lowest, highest))
  }

  positions[last_knot] = full_position
  Base.of(positions) else panic("the positions were made to rise")
}

fn distance(a: Shape, b: Shape) -> F64 {
  var total = 0.0
  for knot in 0..knot_count { total += (a[knot] - b[knot]).powi(2) }
  total
}

fn nearest(centers: [Shape], shape: Shape) -> Size {
  require centers.size > 0
  claim result < centers.size

  centers.find_min_by(center => distance(center, shape)) else panic("there's always a center")
}

// Moves each center to the middle of the shapes that are nearest to it, until none changes sides.
fn settle(edit centers: List<Shape>, shapes: [Shape]) {
  require centers.size > 0
  claim centers.size == old centers.size

  var previous = List<Size>()
  for _ in 0..max_rounds {
    groups = shapes.map(shape => nearest(centers, shape))
    if groups == previous { return }

    var members = List.filled(centers.size, List<Shape>())
    for index, group in groups { members[group].push(shapes[index]) }
    for group, own in members {
      if not own.is_empty() { centers[group] = center_of(own) }
    }

    previous = groups
  }
}

// The mean of the shapes, without any that are far from the rest. One faulty key would otherwise
// bend the base that all the others use. Their median is too jagged to be the base itself.
fn center_of(shapes: [Shape]) -> Shape {
  require shapes.size > 0

  middle = shape_by(knot => median(shapes.map(shape => shape[knot])))
  usual_distance = median(shapes.map(shape => distance(shape, middle)))
  kept = shapes.filter(shape => distance(shape, middle) <= outlier_ratio * usual_distance)
  shape_by(knot => kept.sum(shape => shape[knot]) / F64(kept.size))
}

fn median(values: [F64]) -> F64 {
  require values.size > 0

  in_order = values.sorted_by(value => value)
  (in_order[(values.size - 1) / 2] + in_order[values.size / 2]) / 2.0
}

// Returns the shape that would bring the others closest if it became a center, or none if no shape
// would help. On a large board, it tries an even spread of them, and the one that's worst served.
fn most_useful_center(centers: [Shape], shapes: [Shape]) -> Shape? {
  require centers.size > 0

  distances = shapes.map(shape => distance(centers[nearest(centers, shape)], shape))
  var candidates: List<Int> = [try distances.find_max_by(it => it)]
  for index in 0..shapes.size by shapes.size.ceil_div(max_candidates) { candidates.push(index) }

  var best: Shape? = none, best_gain = 1.0 / F64(full_position).powi(2)
  for candidate in candidates {
    var gain = 0.0
    for index, shape in shapes {
      gain += max(distances[index] - distance(shapes[candidate], shape), 0.0)
    }

    if gain > best_gain { (best, best_gain) = (shapes[candidate], gain) }
  }

  best
}
