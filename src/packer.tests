import ./accuracy { Goal }
import ./calibration { Defaults }
import ./fixtures { calibration_of, sweep_of, usual_goal }
import ./sample
import ./screening { screened }
import ./sweep { Sample, Sweep }

fn pack_full(keys: [Calibration], limit: Size) -> Packed {
  pack(keys, Slots.full(keys.size), limit)
}

// The limit that `pack` asks for when it refuses 0 bytes.
fn smallest_limit(keys: [Calibration]) -> Int {
  pack_full(keys, 0).bytes.size catch too_small { too_small.bytes_needed }
}

fn sample_keys(count: Size) -> List<Calibration> {
  defaults = Defaults { trigger: none, window: 250, near: 20, far: 100 }
  calibration.combine(screened(sample.sweeps(count, 1, 1.5)), Map(), defaults)
}

fn key_shaped(shape: fn(F64) -> F64) -> Calibration { calibration_of(sweep_of(shape)) }

// This key has one count for each micrometer, so a margin swallows as many micrometers.
fn straight_key() -> Calibration { key_shaped(x => x) }

// A stretch in which the reading stands still, in shares of the whole travel.
data Stall { start: F64, width: F64 }

// A key that's straight but for these stalls, and rises as before after each.
fn stalling_key(stalls: [Stall]) -> Calibration {
  key_shaped(x => {
    var risen = x
    for stall in stalls { risen -= (x - stall.start).clamp(0.0, stall.width) }
    risen
  })
}

// The sensor is blind for this share of its travel, from the usual trigger on.
fn at_trigger(width: F64) -> Stall { Stall { start: 15.0 / 31.0, width } }

fn with_margin(keys: [Calibration], rest_margin: u16) -> List<Calibration> {
  keys.map(key => Calibration { ..key, rest_margin })
}

test "more memory brings more keys within tolerance, until all are" {
  keys = sample_keys(12)
  counts = [110, 125, 200].map(limit => pack_full(keys, limit).missed(keys).size)
  expect counts[0] > counts[1] > counts[2] and counts[2] == 0
}

test "a limit that's too small says the least that would do" {
  keys = sample_keys(3)
  needed = smallest_limit(keys)
  expect pack_full(keys, needed - 1) fails TooSmall { .. }
  expect pack_full(keys, needed).bytes.size == needed
}

test "empty slots cost a bit for each slot, which counts toward the limit, and change no curve" {
  keys = sample_keys(3)
  slots = Slots.of(List.filled_by(128, slot => slot is 1 | 2 | 100))
  needed = smallest_limit(keys)
  expect pack(keys, slots, needed + 15) fails TooSmall { bytes_needed }
    and bytes_needed == needed + 16

  limit = needed + each(0, 5, 200)
  (full, sparse) = (pack_full(keys, limit), pack(keys, slots, limit + 16))
  expect sparse.bytes.size == full.bytes.size + 16
  expect sparse.keyboard.keys == full.keyboard.keys and sparse.errors == full.errors
}

test "two shapes share two bases once that's cheaper than correcting them" {
  keys = List.filled_by(30, index => key_shaped(x => (x + x.powi(1 + 2 * (index % 2))) / 2.0))
  packed = pack_full(keys, 150)
  expect packed.keyboard.bases.size == 2 and packed.missed(keys).is_empty()
}

// It barely responds at first.
fn dud_key() -> Calibration { key_shaped(x => x.powi(6)) }

// Five straight keys, four that each need a correction, and a dud.
fn keys_with_a_dud() -> List<Calibration> {
  bends = [0.0, 0.0, 0.0, 0.0, 0.0, 0.02, 0.02, -0.02, -0.02]
  bends.map(bend => key_shaped(x => x + bend * min(x, 1.0 - x))) + [dud_key()]
}

// The plan with one base and the plan with two, and the limit that only just holds two.
fn rival_plans(keys: [Calibration], extra_bytes: Size) -> (Plan, Plan, Size) {
  [one, two] = grouping.base_sets(keys, 2) else panic("the shapes differ")
  slots = Slots.full(keys.size)
  limit = block.encode(uncorrected(two, keys, slots)).size + extra_bytes
  [first, second] =
    [one, two].filter_map(bases => plan_with(bases, keys, slots, limit)) else panic("both fit")
  (first, second, limit)
}

test "the bases are chosen for the fewest misses, even if other bases would cost less" {
  keys = keys_with_a_dud()
  (one, two, limit) = rival_plans(keys, extra_bytes: 0)

  // A base for the dud would shrink its huge errors, but take the other keys' corrections.
  expect two.score.cost < one.score.cost and (one.score.misses, two.score.misses) == (1, 5)
  packed = pack_full(keys, limit)
  expect packed.keyboard.bases.size == 1 and packed.missed(keys) == [9]
}

test "between bases with equal misses, the smaller errors win" {
  keys = keys_with_a_dud()
  (one, two, limit) = rival_plans(keys, extra_bytes: 20)
  expect two.score.cost < one.score.cost and (one.score.misses, two.score.misses) == (1, 1)
  expect pack_full(keys, limit).keyboard == two.keyboard

  // Here a second base would only crowd out corrections.
  similar = sample_keys(12)
  (cheaper, dearer, room) = rival_plans(similar, extra_bytes: 50)
  expect cheaper.score.cost < dearer.score.cost
    and (cheaper.score.misses, dearer.score.misses) == (0, 0)
  expect pack_full(similar, room).keyboard == cheaper.keyboard
}

test "the room of a base that no key joins goes to corrections, and the others are renumbered" {
  keys = sample_keys(12)
  slots = Slots.full(keys.size)
  [_, two] = grouping.base_sets(keys, 2) else panic("the shapes differ")
  var offered = copy two
  offered.insert(each(0, 1, 2), grouping.base_sets([dud_key()], 1)[0][0])
  limit = block.encode(uncorrected(offered, keys, slots)).size
  keyboard = plan_with(offered, keys, slots, limit)?.keyboard else panic("it fits")
  expect keyboard == plan_with(two, keys, slots, limit)?.keyboard
  expect keyboard.bases == two and keyboard.keys.any(key => key.corrections.size > 0)
}

test "a sensor that's blind at its trigger misses, with any amount of memory" {
  keys = [straight_key(), key_shaped(x => if 0.45 < x < 0.52 { 0.45 } else { x })]
  packed = pack_full(keys, 100_000)
  expect packed.missed(keys) == [1] and packed.needs == [:corrections(0), :none_found]
}

test "a sensor that saturates far from its trigger is still precise there" {
  keys = [straight_key(), key_shaped(x => min(1.25 * x, 1.0))]
  errors = pack_full(keys, 120).errors[1]
  expect errors.far > usual_goal.far and errors.near <= usual_goal.near
}

test "spare memory doesn't give up a key's trigger to shrink an error that it can't mend" {
  keys = [stalling_key([Stall { start: 0.58, width: 0.2 }])]
  expect pack_full(keys, 76).errors[0].near <= usual_goal.near
  expect pack_full(keys, 1024).errors[0].near <= usual_goal.near
}

// How many keys miss their tolerance, and how many of those miss it near the trigger.
fn shortfall(keys: [Calibration], limit: Size) -> (Int, Int) {
  errors = pack_full(keys, limit).errors
  (errors.count(it => not it.meet(usual_goal)), errors.count(it => it.near > usual_goal.near))
}

test "more memory never makes more keys miss, or else more of them miss near the trigger" (
  stall: (u8, u8),
  second_stall: (u8, u8)?,
  extra_bytes: u8,
) {
  stalls = [some(stall), second_stall].filter_map(it => it)
  keys = stalls.map(((start, width)) => {
    stalling_key([Stall { start: F64(start) / 256.0, width: F64(width) / 1024.0 }])
  })

  least = smallest_limit(keys)
  limits = [least, least + extra_bytes, 1024]
  expect limits.map(limit => shortfall(keys, limit)).reversed().is_sorted()
}

test "wherever else a sensor stalls, a few corrections make it precise at its trigger" {
  width = each(0.1, 0.2, 0.3)
  start = each(0.3 - width, 0.38 - width, 0.6, 0.65, 0.7)
  stalling = stalling_key([Stall { start, width }])

  // A second base wouldn't fit.
  expect shortfall([straight_key(), straight_key(), stalling], 130).1 == 0
}

test "on one base, more memory never leaves a key further out of tolerance near its trigger" (
  blind: u8,
  start: u8,
  width: u8,
  extra_bytes: u8,
) {
  later = Stall { start: 0.55 + F64(start) / 1024.0, width: F64(width) / 1024.0 }
  keys = [stalling_key([at_trigger(F64(blind) / 4096.0), later])]
  limits = [76, 76 + Int(extra_bytes) / 8, 1024]
  errors = limits.map(limit => max(pack_full(keys, limit).errors[0].near, usual_goal.near))
  expect errors.reversed().is_sorted()
}

test "a key that's blind at its trigger is corrected to what its sensor can resolve there" {
  // It's blind for 60 micrometers, so it has to be off by 30. A second base wouldn't fit.
  blind = stalling_key([at_trigger(0.02), Stall { start: each(0.58, 0.7), width: each(0.1, 0.2) }])
  expect pack_full([straight_key(), straight_key(), blind], 130).errors[2].near == 30
}

test "a second base isn't taken at the cost of triggers that miss" {
  keys = [
    stalling_key([at_trigger(0.02), Stall { start: 0.58, width: each(0.0, 0.1, 0.2) }]),
    stalling_key([at_trigger(each(0.015, 0.03)), Stall { start: 0.7, width: 0.1 }]),
  ]
  totals = [135, 1024].map(limit => pack_full(keys, limit).errors.sum(it => Int(it.near)))
  expect totals[1] <= totals[0]
}

test "a margin costs the travel that it swallows, and doesn't move the trigger" {
  margin = each(u16(1), 50, 99, 100, 101, 250, 1000)
  keys = with_margin([straight_key()], margin)
  packed = pack_full(keys, each(76, 1024))
  expect packed.errors == [Errors { near: 0, far: margin }]
  expect packed.missed(keys).is_empty() == (margin <= 100)
}

test "travel that's swallowed near the trigger is held to the near tolerance" {
  keys =
    with_margin([Calibration { ..straight_key(), goal: Goal { ..usual_goal, trigger: 100 } }], 30)
  packed = pack_full(keys, 1024)
  expect packed.errors[0].near == 30 and packed.missed(keys) == [0]
  expect packed.needs == [:none_found]
}

test "keys that share a base are corrected for the different travels that a margin swallows" {
  sweeps = [3100, 3100, 3100, 1000].map(swing => sweep_of(x => x, swing: swing))
  keys = sweeps.map(sweep => calibration_of(sweep, rest_margin: 30))
  packed = pack_full(keys, 100)
  expect packed.keyboard.bases.size == 1 and packed.missed(keys).is_empty()
  expect packed.errors.map(errors => errors.far) == [30, 30, 30, 94]
}

test "a margin doesn't change the smallest limit" {
  keys = sample_keys(5)
  needed = smallest_limit(keys)
  raised = with_margin(keys, each(u16(1), 6, 1000))
  expect pack_full(raised, needed - 1) fails TooSmall { .. }
  expect pack_full(raised, needed).bytes.size == needed
}

data DrawnKey { stops: List<(u8, u16)>, goal: Goal, margin: u16? }

test "any keys keep every rule" (drawn: [DrawnKey; 3], extra_bytes: u8, gaps: [u8?; 3]) {
  keys = drawn.filter_map(key => {
    samples = key.stops.map(((travel, reading)) => Sample { travel, reading })
    sweep = Sweep(samples + [Sample { travel: 0, reading: 0 }]) catch _ { return none }
    rest_margin = (key.margin else 0) % (sweep.span.pressed - sweep.span.rest)
    calibration_of(sweep, key.goal, rest_margin)
  })

  if keys.is_empty() { return }
  var has_key = List.filled(keys.size, true)
  for gap in gaps.filter_map(it => it) { has_key.insert(Int(gap) % (has_key.size + 1), false) }
  key_slots = List.filled_by(has_key.size, slot => slot).filter(slot => has_key[slot])
  limit = 95 + Int(extra_bytes)
  packed = pack(keys, Slots.of(has_key), limit)
  keyboard = block.load(packed.bytes)
  expect packed.bytes.size <= limit
  for index, key in keys {
    slot = key_slots[index]
    expect keyboard.travel(slot, key.sweep.span.rest) == 0
    expect keyboard.travel(slot, key.sweep.span.rest + key.rest_margin) == 0
    expect keyboard.travel(slot, key.sweep.span.pressed) == key.sweep.depth()
    var is_within = true
    for travel, reading in key.sweep.reading_by_travel() {
      allowed = if (travel - key.goal.trigger).abs() > key.goal.window {
        key.goal.far
      } else {
        key.goal.near
      }

      if (travel - keyboard.travel(slot, reading)).abs() > allowed { is_within = false }
    }

    expect packed.errors[index].meet(key.goal) == is_within
    expect packed.missed(keys).has(index) != is_within
  }
}
