// A key whose cost is as listed, and that meets its tolerance from `need` corrections on.
fn key_with(costs: [F64], need: Int) -> Outcomes {
  List.filled_by(costs.size, count => Outcome {
    cost: costs[count],
    grade: if count >= need { :good_everywhere } else { :off_near_trigger(1) },
  })
}

test "meeting a tolerance comes before any amount of precision" {
  needy = key_with([3.0, 2.9, 2.8], need: 2)
  hopeless = key_with([900.0, 500.0, 100.0], need: 9)
  expect share_out([hopeless, needy], 2) == [0, 2]
  expect share_out([hopeless, needy], 3) == [1, 2]
}

test "spare corrections go where they save the most, even if that takes two" {
  steady = key_with([9.0, 7.0, 5.0], need: 0)
  late = key_with([9.0, 8.9, 1.0], need: 0)
  expect share_out([steady, late], 1) == [1, 0]
  expect share_out([steady, late], 2) == [0, 2]
  expect share_out([steady, late], 99) == [2, 2]
}

test "a key that can't be mended gets its trigger right before others get more precise" {
  precise = key_with([900.0, 500.0, 100.0], need: 0)
  stalling: Outcomes = [
    Outcome { cost: 3.0, grade: :off_near_trigger(1) },
    Outcome { cost: 2.9, grade: :good_near_trigger },
    Outcome { cost: 0.1, grade: :off_near_trigger(1) },
  ]
  expect share_out([precise, stalling], 1) == [0, 1]
  expect share_out([precise, stalling], 99) == [2, 1]
}

test "a key that misses near its trigger stops at the count that misses by least" {
  outcomes: Outcomes = [(9.0, 30), (8.9, 5), (1.0, 10), (0.1, 40)].map(((cost, excess)) => {
    Outcome { cost, grade: :off_near_trigger(excess) }
  })

  expect share_out([outcomes], each(1, 2, 99)) == [1]
}

// Tries every way to share them out.
fn most_that_can_meet(keys: [Outcomes], spare: Int) -> Int {
  first = keys.first() else return 0
  var most = 0
  for count in 0..min(first.size, spare + 1) {
    most = max(
      most,
      Int(first[count].grade is :good_everywhere) + most_that_can_meet(keys[1..], spare - count),
    )
  }

  most
}

test "no other sharing brings more keys within tolerance" (drawn: [[(u8, Grade); 4]; 5], size: u8) {
  spare = Int(size) % 12
  keys: List<Outcomes> =
    drawn.map(key => key.map(((cost, grade)) => Outcome { cost: F64(cost), grade }))

  counts = share_out(keys, spare)
  var meeting = 0
  for key, count in counts { meeting += Int(keys[key][count].grade is :good_everywhere) }
  expect counts.sum() <= spare and meeting == most_that_can_meet(keys, spare)
}
