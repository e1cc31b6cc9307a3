import math { pi }
import ./accuracy { Errors, measure }
import ./fixtures { straight_base, sweep_of }
import ./keyboard { Key }
import ./sweep { Sample, Sweep }

const goal = Goal { trigger: 1500, window: 200, near: 20, far: 100 }

fn fits_of(sweep: Sweep, asked: Goal, most: Size) -> List<Fit> {
  Target(sweep.span, sweep.reading_by_travel(), straight_base(), asked, :everywhere).fits(most)
}

fn errors_of(sweep: Sweep, asked: Goal, fit: Fit) -> Errors {
  key = Key.of(sweep.span, sweep.depth(), 0, fit.corrections) else panic("the fit is invalid")
  measure(key.curve, straight_base(), sweep.reading_by_travel(), asked)
}

test "a key that matches its base gets no corrections" {
  expect fits_of(sweep_of(x => x), goal, 30).size == 1
}

test "a single kink is found exactly" {
  // The reading is at knot 10 when the key is at knot 15.
  sweep = sweep_of(x => max(x * 10.0 / 15.0, 1.0 - (1.0 - x) * 21.0 / 16.0))
  [_, fit] = fits_of(sweep, goal, 30) else panic("one correction is enough")
  expect fit.corrections == [Correction { knot: 10, level: 66 * 15 }]
}

test "a lone correction serves the trigger, wherever that is" {
  sweep = sweep_of(x => x + 0.015 * (2.0 * pi * x).sin())
  asked = Goal { ..goal, trigger: each(u16(700), 2400) }
  fits = fits_of(sweep, asked, 1)
  expect errors_of(sweep, asked, fits[0]).near > 40
  expect errors_of(sweep, asked, fits[1]).near <= 10
  expect errors_of(sweep, asked, fits[1]).meet(asked)
}

test "with every correction allowed, a very different shape is followed closely" {
  sweep = sweep_of(x => 0.5 * x + 0.5 * x * x)
  fit = fits_of(sweep, goal, 30).last() else panic("there's always a fit")
  errors = errors_of(sweep, goal, fit)
  expect errors.near <= 3 and errors.far <= 10
}

test "on any sweep, each fit is valid, has one more correction and costs less" (
  stops: List<(u8, u16)>,
  asked: Goal,
) {
  samples = stops.map(((travel, reading)) => Sample { travel, reading })
  sweep = Sweep(samples + [Sample { travel: 0, reading: 0 }]) catch _ { return }
  fits = fits_of(sweep, asked, 5)
  expect fits.size <= 6
  for count, fit in fits {
    _ = errors_of(sweep, asked, fit)
    expect fit.corrections.size == count and (count == 0 or fit.cost < fits[count - 1].cost)
  }
}
