// Puts the steps together. It tries each number of bases, since a base takes as much memory as 28
// corrections, and keeps the plan in which the fewest keys miss their tolerance.
import parallel
import ./accuracy { Errors, measure }
import ./block
import ./budget
import ./calibration { Calibration }
import ./choices {
  Need, are_choices_for, choices_for, choices_for_all, renumbering_keeps_choices, without_unused,
}
import ./curve { Base }
import ./grouping
import ./keyboard { Key, Keyboard, max_bases }
import ./slots { Slots }
import ./specs/promises {
  are_misses, are_true, ends_of, keeps_ends, keeps_trigger, miss_count, serves, smallest_size,
  spoils_no_trigger,
}

// Not even one base and the keys' offsets and scales would fit.
pub data TooSmall { bytes_needed: Size }

pub data Packed {
  bytes: List<u8>,
  keyboard: Keyboard,    // what those bytes load as
  errors: List<Errors>,  // each key's, on that keyboard
  needs: List<Need>,     // each key's
}

data Plan {
  keyboard: Keyboard,
  needs: List<Need>,
  misses: Size,
  trigger_misses: Size,
  trigger_excess: i128,  // how far past their tolerances those are, in all
  cost: F64,
}

// The calibrations are in slot order.
pub fn pack(calibrations: [Calibration], slots: Slots, limit: Size) -> Packed fails TooSmall {
  require 1 <= calibrations.size == slots.key_count

  // It makes a block whenever the limit holds the smallest one, and otherwise gives that size.
  claim fails == (limit < smallest_size(calibrations, slots))
  claim if fails too_small { too_small.bytes_needed == smallest_size(calibrations, slots) }
  claim never panics
  claim terminates

  claim if succeeds { result.bytes.size <= limit }
  claim if succeeds { block.load(result.bytes) == result.keyboard }
  claim if succeeds {
    result.keyboard.slots == slots and keeps_ends(result.keyboard, calibrations)
  }

  claim if succeeds { are_true(result.errors, result.keyboard, calibrations) }
  claim if succeeds { spoils_no_trigger(result.keyboard, calibrations) }
  claim if succeeds { result.keyboard.uses_every_base() }

  // No other number of bases that it tries would make fewer keys miss.
  claim if succeeds {
    every bases in grouping.base_sets(calibrations, max_bases) {
      if plan_with(bases, calibrations, slots, limit) is some(plan) {
        miss_count(result.keyboard, calibrations) <= miss_count(plan.keyboard, calibrations)
      }
    }
  }

  base_sets = grouping.base_sets(calibrations, max_bases)
  plans = base_sets.filter_map(bases => plan_with(bases, calibrations, slots, limit))
  prove every bases in base_sets {
    block.size_for(ends_of(calibrations), slots, bases.size, 0)
      >= smallest_size(calibrations, slots)
  }

  best = best_of(plans) else fail TooSmall {
    bytes_needed: block.encode(uncorrected(base_sets[0], calibrations, slots)).size,
  }

  // The errors are measured on the bytes themselves, as firmware would load them.
  bytes = block.encode(best.keyboard)
  keyboard = block.load(bytes) catch _ { panic("a block that was just made loads") }
  errors = measure_all(keyboard, calibrations)
  Packed { bytes, keyboard, errors, needs: needs_of(calibrations, best, base_sets) }
}

// It looks at every set of bases, even one that the limit has no room for.
fn needs_of(calibrations: [Calibration], plan: Plan, base_sets: [List<Base>]) -> List<Need> {
  proved require plan.needs.size == calibrations.size, every bases in base_sets { bases.size > 0 }
  claim result.size == calibrations.size
  claim never panics

  parallel.filled_by(calibrations.size, index => {
    if plan.needs[index] is not :none_found { return plan.needs[index] }
    mending = base_sets.first_where(bases => {
      choices_for(calibrations[index], bases).need() is not :none_found
    })

    if mending is some(bases) { :bases(bases.size) } else { :none_found }
  })
}

// The plan with the fewest misses, then the fewest and the smallest near a trigger, and then the
// smallest errors.
fn best_of(plans: [Plan]) -> Plan? {
  claim (result is none) == plans.is_empty()
  claim if result is some(best) {
    (any plan in plans { identical(plan, best) })
      and every plan in plans { best.misses <= plan.misses }
  }

  fewest = try plans.map(plan => plan.misses).min()
  plans
    .filter(plan => plan.misses == fewest)
    .min_by(plan => (plan.trigger_misses, plan.trigger_excess, plan.cost))
}

// The keys that the report has to name.
pub fn Packed.missed(self, calibrations: [Calibration]) -> List<Int> {
  proved require are_true(@errors, @keyboard, calibrations)
  claim are_misses(result, @keyboard, calibrations)

  List
    .filled_by(calibrations.size, index => index)
    .filter(it => not @errors[it].meet(calibrations[it].goal))
}

fn measure_all(keyboard: Keyboard, calibrations: [Calibration]) -> List<Errors> {
  require keyboard.keys.size == calibrations.size
  claim are_true(result, keyboard, calibrations)

  List.filled_by(calibrations.size, index => {
    key = keyboard.keys[index]
    measure(
      key.curve,
      keyboard.bases[key.base],
      calibrations[index].sweep.reading_by_travel(),
      calibrations[index].goal,
    )
  })
}

// Returns none if the bases leave no room for the keys. The room of any that no key joins goes to
// corrections.
fn plan_with(offered: [Base], calibrations: [Calibration], slots: Slots, limit: Size) -> Plan? {
  require 1 <= offered.size <= max_bases, 1 <= calibrations.size == slots.key_count
  claim (result is none) == (limit < block.size_for(ends_of(calibrations), slots, offered.size, 0))
  claim if result is some(plan) {
    keyboard = plan.keyboard
    block.ends_of(keyboard) == ends_of(calibrations)
      and (every base in keyboard.bases { offered.has(base) })
      and keyboard.slots == slots
      and block.size_for(
        ends_of(calibrations),
        slots,
        keyboard.bases.size,
        keyboard.correction_count(),
      ) <= limit
  }

  claim if result is some(plan) { plan.keyboard.uses_every_base() }
  claim if result is some(plan) { plan.misses == miss_count(plan.keyboard, calibrations) }
  claim if result is some(plan) { spoils_no_trigger(plan.keyboard, calibrations) }
  claim if result is some(plan) { plan.needs.size == calibrations.size }
  claim never panics

  if block.spare_corrections(uncorrected(offered, calibrations, slots), limit) is none {
    return none
  }

  on_offered = choices_for_all(calibrations, offered)
  (bases, choices) = without_unused(offered, on_offered)
  prove every index, own in choices { are_choices_for(own, calibrations[index], bases) } by {
    renumbering_keeps_choices(own, bases, on_offered[index], offered, calibrations[index])
  }

  prove block.size_for(ends_of(calibrations), slots, bases.size, 0)
    <= block.size_for(ends_of(calibrations), slots, offered.size, 0)
  spare = block.spare_corrections(uncorrected(bases, calibrations, slots), limit)
    else panic("fewer bases take less room")
  counts = budget.share_out(choices.map(it => it.outcomes), spare)

  var chosen = List<Key>(), misses = 0, trigger_misses = 0, trigger_excess = i128(0), cost = 0.0
  for index, count in counts {
    invariant chosen.size == index
      and chosen.sum(key => key.corrections.size) == counts[..index].sum()
    invariant every at, key in chosen {
      calibrations[at].has_ends_of(key) and key.base == choices[at].base
    }

    invariant every at, key in chosen {
      (choices[at].outcomes[counts[at]].grade is :good_everywhere)
        == serves(key, bases, calibrations[at])
    }

    invariant every at, key in chosen { keeps_trigger(key, bases[key.base], calibrations[at]) }
    invariant misses == range_list(0, index)
      .count(at => choices[at].outcomes[counts[at]].grade is not :good_everywhere)

    own = choices[index]
    chosen.push(calibrations[index].to_key(own.base, own.corrections[count]))
    misses += Int(own.outcomes[count].grade is not :good_everywhere)
    if own.outcomes[count].grade is :off_near_trigger(excess) {
      trigger_misses += 1
      trigger_excess += excess
    }

    cost += own.outcomes[count].cost
  }

  needs = choices.map(it => it.need())
  Plan {
    keyboard: keyboard_from(bases, chosen, slots),
    needs,
    misses,
    trigger_misses,
    trigger_excess,
    cost,
  }
}

// The smallest keyboard with these bases. Which of them a key uses doesn't change its size.
fn uncorrected(bases: [Base], calibrations: [Calibration], slots: Slots) -> Keyboard {
  require 1 <= bases.size <= max_bases, 1 <= calibrations.size == slots.key_count
  claim block.ends_of(result) == ends_of(calibrations)
    and result.bases == bases
    and result.slots == slots
  claim result.correction_count() == 0
  claim never panics

  keyboard_from(bases, calibrations.map(calibration => calibration.to_key(0, [])), slots)
}

fn keyboard_from(bases: [Base], take keys: List<Key>, slots: Slots) -> Keyboard {
  proved require 1 <= bases.size <= max_bases, 1 <= keys.size == slots.key_count
  proved require every key in keys { key.base < bases.size }
  claim never panics

  Keyboard.of(bases, keys, slots) else panic("the counts are in range, and each key has a base")
}
