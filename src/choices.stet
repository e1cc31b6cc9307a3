// Works out what one key could do with a set of bases: which of them it joins, and how it would
// fare there with each number of corrections.
import parallel
import ./accuracy { Grade, measure }
import ./budget { Outcome, Outcomes }
import ./calibration { Calibration }
import ./curve { Base, last_knot }
import ./fitting { Aim, Target }
import ./keyboard { Correction, can_be_drawn }
import ./specs/promises { keeps_trigger, serves }

// Both lists are indexed by the number of corrections.
pub data Choices { base: Size, corrections: List<List<Correction>>, outcomes: Outcomes }

// What a key was found to meet its tolerance with.
pub type Need =
  | corrections(Size)  // this many, on the bases that were chosen
  | bases(Size)        // another number of bases, since no corrections would do on these
  | none_found

// Each key joins one of the bases that are offered. Returns those that some key joined, and each
// key's choices on them.
pub fn join_bases(calibrations: [Calibration], offered: [Base]) -> (List<Base>, List<Choices>) {
  proved require calibrations.size > 0, offered.size > 0
  claim 1 <= result.0.size <= offered.size and result.1.size == calibrations.size
  claim every base in result.0 { offered.has(base) }
  claim every base in 0..result.0.size {
    any own in result.1 { own.base == base }
  }

  claim every index, own in result.1 { are_choices_for(own, calibrations[index], result.0) }
  claim never panics

  on_offered = choices_for_all(calibrations, offered)
  (bases, choices) = without_unused(offered, on_offered)
  prove every index, own in choices { are_choices_for(own, calibrations[index], bases) } by {
    renumbering_keeps_choices(own, bases, on_offered[index], offered, calibrations[index])
  }

  (bases, choices)
}

fn choices_for_all(calibrations: [Calibration], bases: [Base]) -> List<Choices> {
  require bases.size > 0
  claim result.size == calibrations.size
  claim every index, choices in result { are_choices_for(choices, calibrations[index], bases) }
  claim never panics

  // With `parallel.map`, the prover loses the fact that there's a base, and the claims don't prove.
  parallel.filled_by(calibrations.size, index => choices_for(calibrations[index], bases))
}

// A key that can't be mended is fitted again, for its trigger. Its corrections would otherwise give
// up the trigger to shrink an error elsewhere, though it misses anyway. The first fits are only
// kept if they reach a higher grade.
pub fn choices_for(calibration: Calibration, bases: [Base]) -> Choices {
  require bases.size > 0
  claim are_choices_for(result, calibration, bases)
  claim never panics

  choices = choices_aimed(:everywhere, calibration, bases)
  if choices.need() is not :none_found { return choices }
  for_trigger = choices_aimed(:near_trigger, calibration, bases)
  if for_trigger.best_grade().is_below(choices.best_grade()) { choices } else { for_trigger }
}

fn Choices.best_grade(self) -> Grade {
  claim never panics

  @outcomes.max_by(outcome => outcome.grade.rank())?.grade else panic("there's always an outcome")
}

// Choices only know of their own bases, so this is never `:bases`.
pub fn Choices.need(self) -> Need {
  count = budget.fewest_needed(@outcomes, :good_everywhere) else return :none_found
  :corrections(count)
}

// A key joins the base that suits it best before any correction, which favors its trigger.
fn choices_aimed(aim: Aim, calibration: Calibration, bases: [Base]) -> Choices {
  require bases.size > 0
  claim are_choices_for(result, calibration, bases)
  claim never panics

  readings = calibration.sweep.reading_by_travel()
  targets = bases.map(base => Target(calibration.span(), readings, base, calibration.goal, aim))
  base = targets.find_min_by(target => target.uncorrected_cost()) else panic("there's a base")
  fits = targets[base].fits(last_knot - 1)

  // With `map`, the prover loses the fact that each fit can be drawn, which `to_key` needs.
  outcomes = List.filled_by(fits.size, count => {
    fit = fits[count]
    errors = measure(
      calibration.to_key(base, fit.corrections).curve,
      bases[base],
      readings,
      calibration.goal,
    )
    Outcome { cost: fit.cost, grade: errors.grade(calibration.goal) }
  })

  Choices { base, corrections: fits.map(fit => fit.corrections), outcomes }
}

// Each choice can be stored, and its outcome is right about whether the key meets its tolerance.
// One whose grade is no lower than the first's keeps the key's trigger.
pub spec fn are_choices_for(choices: Choices, calibration: Calibration, bases: [Base]) -> Bool {
  choices.base < bases.size
    and choices.corrections.size == choices.outcomes.size
    and (every count, own in choices.corrections { own.size == count and can_be_drawn(own) })
    and (every count, outcome in choices.outcomes {
      (outcome.grade is :good_everywhere)
        == serves(calibration.to_key(choices.base, choices.corrections[count]), bases, calibration)
    })
    and every count, outcome in choices.outcomes {
      outcome.grade.is_below(choices.outcomes[0].grade)
        or keeps_trigger(
          calibration.to_key(choices.base, choices.corrections[count]),
          bases[choices.base],
          calibration,
        )
    }
}

// Leaves out the bases that no key has joined, and renumbers the rest.
fn without_unused(bases: [Base], choices: [Choices]) -> (List<Base>, List<Choices>) {
  proved require choices.size > 0, every own in choices { own.base < bases.size }
  claim 1 <= result.0.size <= bases.size and result.1.size == choices.size
  claim every base in result.0 { bases.has(base) }
  claim every base in 0..result.0.size {
    any own in result.1 { own.base == base }
  }

  claim every index, own in result.1 { is_renumbered(own, result.0, choices[index], bases) }
  claim never panics

  numbers = List.filled_by(bases.size, base => base)
  used = numbers.filter(base => choices.any(own => own.base == base))
  prove every own in choices { used.has(own.base) } by { prove numbers[own.base] == own.base }
  renumbered =
    choices.map(own => Choices { ..own, base: used.find(own.base) else panic("it's used") })
  (used.map(base => bases[base]), renumbered)
}

// They're the same choices, on the same base.
spec fn is_renumbered(own: Choices, bases: [Base], was: Choices, offered: [Base]) -> Bool {
  own.base < bases.size
    and was.base < offered.size
    and bases[own.base] == offered[was.base]
    and own.corrections == was.corrections
    and identical(own.outcomes, was.outcomes)
}

proof fn renumbering_keeps_choices(
  own: Choices,
  bases: [Base],
  was: Choices,
  offered: [Base],
  calibration: Calibration,
) {
  require is_renumbered(own, bases, was, offered), are_choices_for(was, calibration, offered)
  claim are_choices_for(own, calibration, bases)

  prove every corrections in own.corrections {
    calibration.to_key(own.base, corrections).curve
      == calibration.to_key(was.base, corrections).curve
  }
}
