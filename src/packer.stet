// Puts the steps together. It tries each number of bases, since a base takes as much memory as 28
// corrections, and keeps the plan in which the fewest keys miss their tolerance.
import parallel
import ./accuracy { Errors, Grade, measure }
import ./block
import ./budget { Outcome, Outcomes }
import ./calibration { Calibration }
import ./curve { Base, last_knot }
import ./fitting { Aim, Target }
import ./grouping
import ./keyboard { Correction, Key, Keyboard, can_be_drawn, max_bases }
import ./slots { Slots }
import ./specs/promises {
  are_misses, are_true, ends_of, keeps_ends, keeps_trigger, miss_count, serves, smallest_size,
  spoils_no_trigger,
}

// Not even one base and the keys' offsets and scales would fit.
pub data TooSmall { bytes_needed: Size }

pub data Packed {
  bytes: List<u8>,
  keyboard: Keyboard,    // what those bytes load as
  errors: List<Errors>,  // each key's, on that keyboard
  needs: List<Need>,     // each key's
}

// What a key was found to meet its tolerance with.
pub type Need =
  | corrections(Size)  // this many, on the bases that were chosen
  | bases(Size)        // another number of bases, since no corrections would do on these
  | none_found

// What one key could do with a set of bases. Both lists are indexed by the number of corrections.
data Choices { base: Size, corrections: List<List<Correction>>, outcomes: Outcomes }

data Plan {
  keyboard: Keyboard,
  needs: List<Size?>,
  misses: Size,
  trigger_misses: Size,
  trigger_excess: i128,  // how far past their tolerances those are, in all
  cost: F64,
}

// The calibrations are in slot order.
pub fn pack(calibrations: [Calibration], slots: Slots, limit: Size) -> Packed fails TooSmall {
  require 1 <= calibrations.size == slots.key_count

  // It makes a block whenever the limit holds the smallest one, and otherwise gives that size.
  claim fails == (limit < smallest_size(calibrations, slots))
  claim if fails too_small { too_small.bytes_needed == smallest_size(calibrations, slots) }
  claim never panics
  claim terminates

  claim if succeeds { result.bytes.size <= limit }
  claim if succeeds { block.load(result.bytes) == result.keyboard }
  claim if succeeds {
    result.keyboard.slots == slots and keeps_ends(result.keyboard, calibrations)
  }

  claim if succeeds { are_true(result.errors, result.keyboard, calibrations) }
  claim if succeeds { spoils_no_trigger(result.keyboard, calibrations) }
  claim if succeeds { result.keyboard.uses_every_base() }

  // No other number of bases that it tries would make fewer keys miss.
  claim if succeeds {
    every bases in grouping.base_sets(calibrations, max_bases) {
      if plan_with(bases, calibrations, slots, limit) is some(plan) {
        miss_count(result.keyboard, calibrations) <= miss_count(plan.keyboard, calibrations)
      }
    }
  }

  base_sets = grouping.base_sets(calibrations, max_bases)
  plans = base_sets.filter_map(bases => plan_with(bases, calibrations, slots, limit))
  prove every bases in base_sets {
    block.size_for(ends_of(calibrations), slots, bases.size, 0)
      >= smallest_size(calibrations, slots)
  }

  best = best_of(plans) else fail TooSmall {
    bytes_needed: block.encode(uncorrected(base_sets[0], calibrations, slots)).size,
  }

  // The errors are measured on the bytes themselves, as firmware would load them.
  bytes = block.encode(best.keyboard)
  keyboard = block.load(bytes) catch _ { panic("a block that was just made loads") }
  errors = measure_all(keyboard, calibrations)
  Packed { bytes, keyboard, errors, needs: needs_of(calibrations, best, base_sets) }
}

// It looks at every set of bases, even one that the limit has no room for.
fn needs_of(calibrations: [Calibration], plan: Plan, base_sets: [List<Base>]) -> List<Need> {
  proved require plan.needs.size == calibrations.size, every bases in base_sets { bases.size > 0 }
  claim result.size == calibrations.size
  claim never panics

  parallel.filled_by(calibrations.size, index => {
    if plan.needs[index] is some(count) { return Need.corrections(count) }
    mending = base_sets.first_where(bases => {
      choices_for(calibrations[index], bases).need(:good_everywhere) is not none
    })

    if mending is some(bases) { :bases(bases.size) } else { :none_found }
  })
}

// The plan with the fewest misses, then the fewest and the smallest near a trigger, and then the
// smallest errors.
fn best_of(plans: [Plan]) -> Plan? {
  claim (result is none) == plans.is_empty()
  claim if result is some(best) {
    (any plan in plans { identical(plan, best) })
      and every plan in plans { best.misses <= plan.misses }
  }

  fewest = try plans.map(plan => plan.misses).min()
  plans
    .filter(plan => plan.misses == fewest)
    .min_by(plan => (plan.trigger_misses, plan.trigger_excess, plan.cost))
}

// The keys that the report has to name.
pub fn Packed.missed(self, calibrations: [Calibration]) -> List<Int> {
  proved require are_true(@errors, @keyboard, calibrations)
  claim are_misses(result, @keyboard, calibrations)

  List
    .filled_by(calibrations.size, index => index)
    .filter(it => not @errors[it].meet(calibrations[it].goal))
}

fn measure_all(keyboard: Keyboard, calibrations: [Calibration]) -> List<Errors> {
  require keyboard.keys.size == calibrations.size
  claim are_true(result, keyboard, calibrations)

  List.filled_by(calibrations.size, index => {
    key = keyboard.keys[index]
    measure(
      key.curve,
      keyboard.bases[key.base],
      calibrations[index].sweep.reading_by_travel(),
      calibrations[index].goal,
    )
  })
}

// Returns none if the bases leave no room for the keys. The room of any that no key joins goes to
// corrections.
fn plan_with(offered: [Base], calibrations: [Calibration], slots: Slots, limit: Size) -> Plan? {
  require 1 <= offered.size <= max_bases, 1 <= calibrations.size == slots.key_count
  claim (result is none) == (limit < block.size_for(ends_of(calibrations), slots, offered.size, 0))
  claim if result is some(plan) {
    keyboard = plan.keyboard
    block.ends_of(keyboard) == ends_of(calibrations)
      and (every base in keyboard.bases { offered.has(base) })
      and keyboard.slots == slots
      and block.size_for(
        ends_of(calibrations),
        slots,
        keyboard.bases.size,
        keyboard.correction_count(),
      ) <= limit
  }

  claim if result is some(plan) { plan.keyboard.uses_every_base() }
  claim if result is some(plan) { plan.misses == miss_count(plan.keyboard, calibrations) }
  claim if result is some(plan) { spoils_no_trigger(plan.keyboard, calibrations) }
  claim if result is some(plan) { plan.needs.size == calibrations.size }
  claim never panics

  if block.spare_corrections(uncorrected(offered, calibrations, slots), limit) is none {
    return none
  }

  on_offered = choices_for_all(calibrations, offered)
  (bases, choices) = without_unused(offered, on_offered)
  prove every index, own in choices { are_choices_for(own, calibrations[index], bases) } by {
    renumbering_keeps_choices(own, bases, on_offered[index], offered, calibrations[index])
  }

  prove block.size_for(ends_of(calibrations), slots, bases.size, 0)
    <= block.size_for(ends_of(calibrations), slots, offered.size, 0)
  spare = block.spare_corrections(uncorrected(bases, calibrations, slots), limit)
    else panic("fewer bases take less room")
  counts = budget.share_out(choices.map(it => it.outcomes), spare)

  var chosen = List<Key>(), misses = 0, trigger_misses = 0, trigger_excess = i128(0), cost = 0.0
  for index, count in counts {
    invariant chosen.size == index
      and chosen.sum(key => key.corrections.size) == counts[..index].sum()
    invariant every at, key in chosen {
      calibrations[at].has_ends_of(key) and key.base == choices[at].base
    }

    invariant every at, key in chosen {
      (choices[at].outcomes[counts[at]].grade is :good_everywhere)
        == serves(key, bases, calibrations[at])
    }

    invariant every at, key in chosen { keeps_trigger(key, bases[key.base], calibrations[at]) }
    invariant misses == range_list(0, index)
      .count(at => choices[at].outcomes[counts[at]].grade is not :good_everywhere)

    own = choices[index]
    chosen.push(calibrations[index].to_key(own.base, own.corrections[count]))
    misses += Int(own.outcomes[count].grade is not :good_everywhere)
    if own.outcomes[count].grade is :off_near_trigger(excess) {
      trigger_misses += 1
      trigger_excess += excess
    }

    cost += own.outcomes[count].cost
  }

  needs = choices.map(it => it.need(:good_everywhere))
  Plan {
    keyboard: keyboard_from(bases, chosen, slots),
    needs,
    misses,
    trigger_misses,
    trigger_excess,
    cost,
  }
}

// Leaves out the bases that no key has joined, and renumbers the rest.
fn without_unused(bases: [Base], choices: [Choices]) -> (List<Base>, List<Choices>) {
  proved require choices.size > 0, every own in choices { own.base < bases.size }
  claim 1 <= result.0.size <= bases.size and result.1.size == choices.size
  claim every base in result.0 { bases.has(base) }
  claim every base in 0..result.0.size {
    any own in result.1 { own.base == base }
  }

  claim every index, own in result.1 { is_renumbered(own, result.0, choices[index], bases) }
  claim never panics

  numbers = List.filled_by(bases.size, base => base)
  used = numbers.filter(base => choices.any(own => own.base == base))
  prove every own in choices { used.has(own.base) } by { prove numbers[own.base] == own.base }
  renumbered =
    choices.map(own => Choices { ..own, base: used.find(own.base) else panic("it's used") })
  (used.map(base => bases[base]), renumbered)
}

// They're the same choices, on the same base.
spec fn is_renumbered(own: Choices, bases: [Base], was: Choices, offered: [Base]) -> Bool {
  own.base < bases.size
    and was.base < offered.size
    and bases[own.base] == offered[was.base]
    and own.corrections == was.corrections
    and identical(own.outcomes, was.outcomes)
}

proof fn renumbering_keeps_choices(
  own: Choices,
  bases: [Base],
  was: Choices,
  offered: [Base],
  calibration: Calibration,
) {
  require is_renumbered(own, bases, was, offered), are_choices_for(was, calibration, offered)
  claim are_choices_for(own, calibration, bases)

  prove every corrections in own.corrections {
    calibration.to_key(own.base, corrections).curve
      == calibration.to_key(was.base, corrections).curve
  }
}

// Each choice can be stored, and its outcome is right about whether the key meets its tolerance.
// One whose grade is no lower than the first's keeps the key's trigger.
spec fn are_choices_for(choices: Choices, calibration: Calibration, bases: [Base]) -> Bool {
  choices.base < bases.size
    and choices.corrections.size == choices.outcomes.size
    and (every count, own in choices.corrections { own.size == count and can_be_drawn(own) })
    and (every count, outcome in choices.outcomes {
      (outcome.grade is :good_everywhere)
        == serves(calibration.to_key(choices.base, choices.corrections[count]), bases, calibration)
    })
    and every count, outcome in choices.outcomes {
      outcome.grade.is_below(choices.outcomes[0].grade)
        or keeps_trigger(
          calibration.to_key(choices.base, choices.corrections[count]),
          bases[choices.base],
          calibration,
        )
    }
}

fn choices_for_all(calibrations: [Calibration], bases: [Base]) -> List<Choices> {
  require bases.size > 0
  claim result.size == calibrations.size
  claim every index, choices in result { are_choices_for(choices, calibrations[index], bases) }
  claim never panics

  parallel.filled_by(calibrations.size, index => choices_for(calibrations[index], bases))
}

// A key that can't be mended is fitted again, for its trigger. Its corrections would otherwise give
// up the trigger to shrink an error elsewhere, though it misses anyway. The first fits are only
// kept if they reach a higher grade.
fn choices_for(calibration: Calibration, bases: [Base]) -> Choices {
  require bases.size > 0
  claim are_choices_for(result, calibration, bases)
  claim never panics

  choices = choices_aimed(:everywhere, calibration, bases)
  if choices.need(:good_everywhere) is not none { return choices }
  for_trigger = choices_aimed(:near_trigger, calibration, bases)
  if for_trigger.best_grade().is_below(choices.best_grade()) { choices } else { for_trigger }
}

fn Choices.best_grade(self) -> Grade {
  claim never panics

  @outcomes.max_by(outcome => outcome.grade.rank())?.grade else panic("there's always an outcome")
}

fn Choices.need(self, grade: Grade) -> Size? { budget.fewest_needed(@outcomes, grade) }

// A key joins the base that suits it best before any correction, which favors its trigger.
fn choices_aimed(aim: Aim, calibration: Calibration, bases: [Base]) -> Choices {
  require bases.size > 0
  claim are_choices_for(result, calibration, bases)
  claim never panics

  readings = calibration.sweep.reading_by_travel()
  targets = bases.map(base => Target(calibration.span(), readings, base, calibration.goal, aim))
  base = targets.find_min_by(target => target.uncorrected_cost()) else panic("there's a base")
  fits = targets[base].fits(last_knot - 1)
  outcomes = List.filled_by(fits.size, count => {
    fit = fits[count]
    errors = measure(
      calibration.to_key(base, fit.corrections).curve,
      bases[base],
      readings,
      calibration.goal,
    )
    Outcome { cost: fit.cost, grade: errors.grade(calibration.goal) }
  })

  Choices { base, corrections: fits.map(fit => fit.corrections), outcomes }
}

// The smallest keyboard with these bases. Which of them a key uses doesn't change its size.
fn uncorrected(bases: [Base], calibrations: [Calibration], slots: Slots) -> Keyboard {
  require 1 <= bases.size <= max_bases, 1 <= calibrations.size == slots.key_count
  claim block.ends_of(result) == ends_of(calibrations)
    and result.bases == bases
    and result.slots == slots
  claim result.correction_count() == 0
  claim never panics

  keyboard_from(bases, calibrations.map(calibration => calibration.to_key(0, [])), slots)
}

fn keyboard_from(bases: [Base], take keys: List<Key>, slots: Slots) -> Keyboard {
  proved require 1 <= bases.size <= max_bases, 1 <= keys.size == slots.key_count
  proved require every key in keys { key.base < bases.size }
  claim never panics

  Keyboard.of(bases, keys, slots) else panic("the counts are in range, and each key has a base")
}
