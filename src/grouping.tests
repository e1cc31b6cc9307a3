import ./fixtures { calibration_of, sweep_of }
import ./sweep { Sweep }

fn keys_of(sweeps: [Sweep], rest_margin: u16 = 0) -> List<Calibration> {
  sweeps.map(sweep => calibration_of(sweep, rest_margin: rest_margin))
}

fn follows(base: Base, shape: fn(F64) -> F64) -> Bool {
  for knot, position in base.positions {
    if (F64(position) / 65535.0 - shape(F64(knot) / 31.0)).abs() > 0.001 { return false }
  }

  true
}

test "keys of two shapes get those two bases, whatever their offsets and scales" {
  var sweeps = List<Sweep>()
  for key in 0..6 {
    sweeps.push(sweep_of(x => x.powi(1 + key % 2), rest: 500 * key, swing: 2000 + 700 * key))
  }

  [[only], pair] = base_sets(keys_of(sweeps), 2) else panic("it makes a set of each size")
  expect follows(only, x => (x + x * x) / 2.0)
  expect pair.any(base => follows(base, x => x)) and pair.any(base => follows(base, x => x * x))
}

test "identical keys need only one base" {
  expect base_sets(keys_of(List.filled(5, sweep_of(x => x * x))), 8).size == 1
}

test "one odd key among hundreds gets a base of its own" {
  var sweeps = List.filled(300, sweep_of(x => x))
  sweeps[100] = sweep_of(x => x * x)
  expect base_sets(keys_of(sweeps), 8)[1].any(base => follows(base, x => x * x))
}

test "a sensor that only steps still gives a base" {
  at = each(0.001, 0.5, 0.999)
  expect base_sets(keys_of([sweep_of(x => if x < at { 0.0 } else { 1.0 })]), 8).size == 1
}

test "a faulty key doesn't bend the base of the healthy ones" {
  var sweeps = List.filled_by(9, key => sweep_of(x => x, swing: 2000 + 100 * key))
  sweeps.push(sweep_of(x => min(2.0 * x, 1.0)))
  expect follows(base_sets(keys_of(sweeps), 1)[0][0], x => x)
}

test "a base stays flat through the margin, and then rises with the sweep" {
  keys = keys_of([sweep_of(x => x)], rest_margin: 620)
  expect follows(base_sets(keys, 1)[0][0], x => max(x - 0.2, 0.0) / 0.8)
}
