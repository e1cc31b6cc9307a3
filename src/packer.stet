// Puts the steps together. It tries each number of bases, since a base takes as much memory as 28
// corrections, and keeps the plan in which the fewest keys miss their tolerance.
import parallel
import ./accuracy { Errors, measure }
import ./block
import ./calibration { Calibration }
import ./choices { Need, choices_for }
import ./curve { Base }
import ./grouping
import ./keyboard { Keyboard, max_bases }
import ./plan { Plan, best_of, plan_with, uncorrected }
import ./slots { Slots }
import ./specs/promises {
  are_misses, are_true, ends_of, keeps_ends, miss_count, smallest_size, spoils_no_trigger,
}

// Not even one base and the keys' offsets and scales would fit.
pub data TooSmall { bytes_needed: Size }

pub data Packed {
  bytes: List<u8>,
  keyboard: Keyboard,    // what those bytes load as
  errors: List<Errors>,  // each key's, on that keyboard
  needs: List<Need>,     // each key's
}

// The calibrations are in slot order.
pub fn pack(calibrations: [Calibration], slots: Slots, limit: Size) -> Packed fails TooSmall {
  require 1 <= calibrations.size == slots.key_count

  // It makes a block whenever the limit holds the smallest one, and otherwise gives that size.
  claim fails == (limit < smallest_size(calibrations, slots))
  claim if fails too_small { too_small.bytes_needed == smallest_size(calibrations, slots) }
  claim never panics
  claim terminates

  claim if succeeds { result.bytes.size <= limit }
  claim if succeeds { block.load(result.bytes) == result.keyboard }
  claim if succeeds {
    result.keyboard.slots == slots and keeps_ends(result.keyboard, calibrations)
  }

  claim if succeeds { are_true(result.errors, result.keyboard, calibrations) }
  claim if succeeds { spoils_no_trigger(result.keyboard, calibrations) }
  claim if succeeds { result.keyboard.uses_every_base() }

  // No other number of bases that it tries would make fewer keys miss.
  claim if succeeds {
    every bases in grouping.base_sets(calibrations, max_bases) {
      if plan_with(bases, calibrations, slots, limit) is some(plan) {
        miss_count(result.keyboard, calibrations) <= miss_count(plan.keyboard, calibrations)
      }
    }
  }

  base_sets = grouping.base_sets(calibrations, max_bases)
  plans = base_sets.filter_map(bases => plan_with(bases, calibrations, slots, limit))
  prove every bases in base_sets {
    block.size_for(ends_of(calibrations), slots, bases.size, 0)
      >= smallest_size(calibrations, slots)
  }

  best = best_of(plans) else fail TooSmall {
    bytes_needed: block.encode(uncorrected(base_sets[0], calibrations, slots)).size,
  }

  // The errors are measured on the bytes themselves, as firmware would load them.
  bytes = block.encode(best.keyboard)
  keyboard = block.load(bytes) catch _ { panic("a block that was just made loads") }
  errors = measure_all(keyboard, calibrations)
  Packed { bytes, keyboard, errors, needs: needs_of(calibrations, best, base_sets) }
}

// For a key that the plan's bases can't mend, it looks for the first set of bases that can, even if
// the limit has no room for it.
fn needs_of(calibrations: [Calibration], plan: Plan, base_sets: [List<Base>]) -> List<Need> {
  proved require plan.needs.size == calibrations.size, every bases in base_sets { bases.size > 0 }
  claim result.size == calibrations.size
  claim never panics

  parallel.filled_by(calibrations.size, index => {
    if plan.needs[index] is not :none_found { return plan.needs[index] }
    mending = base_sets.first_where(bases => {
      choices_for(calibrations[index], bases).need() is not :none_found
    })

    if mending is some(bases) { :bases(bases.size) } else { :none_found }
  })
}

// The keys that the report has to name.
pub fn Packed.missed(self, calibrations: [Calibration]) -> List<Int> {
  proved require are_true(@errors, @keyboard, calibrations)
  claim are_misses(result, @keyboard, calibrations)

  List
    .filled_by(calibrations.size, index => index)
    .filter(it => not @errors[it].meet(calibrations[it].goal))
}

fn measure_all(keyboard: Keyboard, calibrations: [Calibration]) -> List<Errors> {
  require keyboard.keys.size == calibrations.size
  claim are_true(result, keyboard, calibrations)

  List.filled_by(calibrations.size, index => {
    key = keyboard.keys[index]
    measure(
      key.curve,
      keyboard.bases[key.base],
      calibrations[index].sweep.reading_by_travel(),
      calibrations[index].goal,
    )
  })
}
