import ./screening { screened }

test "the sample is valid input, and its seed decides it" {
  text = sweeps(5, seed: 1, noise: 2.0)
  keys = screened(text).sweeps
  expect keys.keys() == ["K0", "K1", "K2", "K3", "K4"]
  expect keys.all(
    (_, sweep) => sweep.depth() == 4000 and sweep.span.pressed > sweep.span.rest + 1000
  )
  expect text == sweeps(5, seed: 1, noise: 2.0) and text != sweeps(5, seed: 2, noise: 2.0)
}
