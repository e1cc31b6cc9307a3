import ./fixtures { simple_key, straight_base }

const goal = Goal { trigger: 1500, window: 200, near: 20, far: 100 }

// Measures a straight key whose sensor is off by `counts` at just one travel.
fn errors_with_blip(travel: Size, counts: Int) -> Errors {
  key = simple_key([]) else panic("valid")
  readings = List.filled_by(3101, at => u16(1000 + at + if at == travel { counts } else { 0 }))
  measure(key.curve, straight_base(), readings, goal)
}

test "the window includes both of its edges" {
  counts = each(-30, 30)
  expect errors_with_blip(each(1300, 1500, 1700), counts) == Errors { near: 30 }
  expect errors_with_blip(each(1299, 1701), counts) == Errors { far: 30 }
}

test "an error that equals the tolerance meets it" {
  expect errors_with_blip(1500, 20).meet(goal) and not errors_with_blip(1500, 21).meet(goal)
  expect errors_with_blip(500, 100).meet(goal) and not errors_with_blip(500, 101).meet(goal)
}
