fn one_pass(readings: [u16]) -> List<Sample> {
  List.filled_by(readings.size, i => Sample { travel: u16(i), reading: readings[i] })
}

test "neighbors that fall share their mean" {
  expect Sweep(one_pass([0, 10, 30, 20, 40, 50])).reading_by_travel() == [0, 10, 25, 25, 40, 50]
  expect Sweep(one_pass([0, 20, 30, 1, 40, 50])).reading_by_travel() == [0, 17, 17, 17, 40, 50]
}

test "a travel with more samples has more weight" {
  samples = one_pass([0, 30, 10, 50]) + List.filled(2, Sample { travel: 1, reading: 30 })
  expect Sweep(samples).reading_by_travel() == [0, 25, 25, 50]
}

test "noise doesn't move the resting or the fully pressed reading" {
  sweep = Sweep(one_pass([100, 90, 150, 230, 200]))
  expect sweep.span.rest == 100 and sweep.span.pressed == 200
  expect sweep.reading_by_travel() == [100, 100, 150, 200, 200]
}

test "the ends are the medians of their samples, and gaps are filled with straight lines" {
  samples = [(4, 50), (0, 9), (4, 51), (0, 12), (0, 10), (4, 49)]
  sweep =
    Sweep(samples.map(((travel, reading)) => Sample { travel: u16(travel), reading: u16(reading) }))
  expect sweep.reading_by_travel() == [10, 20, 30, 40, 50]
}

fn at_travel(travel: u16, readings: [u16]) -> List<Sample> {
  readings.map(reading => Sample { travel, reading })
}

test "an end with an even number of samples is the mean of the middle two, and a half rounds up" {
  sweep = Sweep(at_travel(0, [13, 0, 900, 10]) + at_travel(1, [65535, 65534]))
  expect sweep.span.rest == 12 and sweep.span.pressed == 65535
}

test "a travel between the ends takes its median, as far as the ends allow" {
  ends = at_travel(0, [100, 0, 100]) + at_travel(4, [200, 200, 900])
  inner = at_travel(1, [90]) + at_travel(2, [120, 180, 120]) + at_travel(3, [210])
  expect Sweep(ends + inner).reading_by_travel() == [100, 100, 120, 200, 200]
}

test "between the ends, a median isn't rounded, and is pooled by its number of samples" {
  ends = at_travel(0, [0]) + at_travel(3, [100])
  even = at_travel(1, [51, 900, 0, 50])
  expect Sweep(ends + even).readings[1] == 101 * parts_per_count / 2

  // Four samples at 50.5 and three at 47 come to 49.
  expect Sweep(ends + even + at_travel(2, [47, 0, 47])).readings[1..3]
    == List.filled(2, 49 * parts_per_count)
}

test "a key rises just when its medians do, whatever its means do" {
  expect Sweep(at_travel(0, [5, 5, 900]) + at_travel(1, [6, 0, 6])).reading_by_travel() == [5, 6]
  expect Sweep(at_travel(0, [5, 6]) + at_travel(1, [6, 6, 900])) fails :doesnt_rise
}

test "the middle two samples at an end may be a twentieth of the span apart, and no more" {
  (rest, pressed) = (at_travel(0, [900, 1100]), at_travel(1, [0, 4900, 5100, 65535]))
  (wider_rest, wider_pressed) = (at_travel(0, [899, 1100]), at_travel(1, [4899, 5100]))
  expect Sweep(rest + pressed).reading_by_travel() == [1000, 5000]
  expect Sweep(wider_rest + pressed) fails :rest_disagrees
  expect Sweep(rest + wider_pressed) fails :pressed_disagrees
  expect Sweep(wider_rest + wider_pressed) fails :both_disagree

  // A twentieth of 3,999 is short of 200.
  expect Sweep(rest + at_travel(1, [4999])) fails :rest_disagrees
}

test "an odd number of samples never disagree, and nor do those between the ends" {
  ends = at_travel(0, [0, 1000, 4000]) + at_travel(2, [2000, 5000, 9000])
  expect Sweep(ends + at_travel(1, [0, 6000])).reading_by_travel() == [1000, 3000, 5000]
}

test "a sweep without two distinct ends is refused" {
  expect Sweep([]) fails :no_rest
  expect Sweep(one_pass([1, 2, 3])[1..]) fails :no_rest
  expect Sweep(one_pass([1])) fails :never_moves
  expect Sweep(one_pass([5, 9, 5])) fails :doesnt_rise
  expect Sweep(one_pass([9, 5, 1])) fails :doesnt_rise
}

// The textbook formula for the closest rising curve: at i, it's the largest over j <= i of the
// smallest over k >= i of the mean from j to k.
test "pooling matches the max-min formula" (drawn: List<(u16, List<u16>)>) {
  stops = drawn.map(((first, more)) => Pool {
    total: (first + more.sum(it => Int(it))) * parts_per_count,
    samples: 1 + more.size,
  })

  expected = List.filled_by(stops.size, i => {
    lowest_means = List.filled_by(i + 1, j => {
      means = List.filled_by(stops.size - i, extra => {
        run = stops[j..i + extra + 1]
        run.sum(it => Int(it.total)) / run.sum(it => Int(it.samples))
      })

      means.min() else panic("not empty")
    })

    lowest_means.max() else panic("not empty")
  })

  expect pool_neighbors(stops).map(mean => Int(mean)) == expected
}

test "any samples give a curve that rises from rest to fully pressed" (samples: List<Sample>) {
  sweep = Sweep(samples + [Sample { travel: 0, reading: 0 }]) catch _ { return }
  readings = sweep.reading_by_travel()
  expect readings.is_sorted() and readings.size == Int(sweep.depth()) + 1
  expect readings.first() == sweep.span.rest and readings.last() == sweep.span.pressed
}
