// What's promised of a finished block: the terms in which `pack` states its claims, both in
// src/packer.stet and in src/main.stet. None of this is built into the program.
import ../accuracy { Errors, is_accurate, is_within_near_trigger }
import ../block { Ends }
import ../calibration { Calibration }
import ../curve { Base }
import ../keyboard { Key, Keyboard }
import ../slots { Slots }

pub spec fn ends_of(calibrations: [Calibration]) -> List<Ends> {
  calibrations.map(calibration => Ends {
    span: calibration.span(),
    depth: calibration.sweep.depth(),
  })
}

// The size of a block with one base and no corrections.
pub spec fn smallest_size(calibrations: [Calibration], slots: Slots) -> Int {
  block.size_for(ends_of(calibrations), slots, 1, 0)
}

// Key i has the resting reading of the i-th sweep plus its margin, and that sweep's fully pressed
// reading and depth. The sweep's own two readings decode in its slot to exactly the two ends of its
// range.
pub spec fn keeps_ends(keyboard: Keyboard, calibrations: [Calibration]) -> Bool {
  keyboard.keys.size == calibrations.size
    and (every index, calibration in calibrations {
      curve = keyboard.keys[index].curve
      curve.span.rest == calibration.sweep.span.rest + calibration.rest_margin
        and curve.span.pressed == calibration.sweep.span.pressed
        and curve.depth() == calibration.sweep.depth()
    })
    and every slot, key_index in keyboard.slots.key_in {
      if key_index is some(index) {
        sweep = calibrations[index].sweep
        keyboard.travel(slot, sweep.span.rest) == 0
          and keyboard.travel(slot, sweep.span.pressed) == sweep.depth()
      }
    }
}

// The key decodes the whole of this sweep to within its tolerance.
pub spec fn serves(key: Key, bases: [Base], calibration: Calibration) -> Bool {
  opaque

  key.base < bases.size
    and is_accurate(
      key.curve,
      bases[key.base],
      calibration.sweep.reading_by_travel(),
      calibration.goal,
    )
}

spec fn is_accurate_on(keyboard: Keyboard, index: Int, calibration: Calibration) -> Bool {
  0 <= index < keyboard.keys.size and serves(keyboard.keys[index], keyboard.bases, calibration)
}

// The packer measures a key's curve on its base. This says that a scan gives those same travels, so
// a key misses just when firmware would decode some point of its sweep out of tolerance.
pub proof fn misses_are_the_scans(keyboard: Keyboard, slot: Size, calibration: Calibration) {
  require slot < keyboard.slots.count()
  claim if keyboard.slots.key_in[slot] is some(index) {
    is_accurate_on(keyboard, index, calibration)
      == every travel, reading in calibration.sweep.reading_by_travel() {
        (keyboard.travel(slot, reading) - travel).abs() <= calibration.goal.tolerance_at(travel)
      }
  }
}

pub spec fn miss_count(keyboard: Keyboard, calibrations: [Calibration]) -> Int {
  opaque

  range_list(0, calibrations.size)
    .count(index => not is_accurate_on(keyboard, index, calibrations[index]))
}

// The list has each key that misses its tolerance, once and in order, and nothing else.
pub spec fn are_misses(missed: [Int], keyboard: Keyboard, calibrations: [Calibration]) -> Bool {
  (every index in 0..calibrations.size {
    missed.has(index) == not is_accurate_on(keyboard, index, calibrations[index])
  })
    and (every index in missed { 0 <= index < calibrations.size })
    and every at in 1..missed.size { missed[at - 1] < missed[at] }
}

// Each key's errors meet its goal exactly when the keyboard decodes that key accurately.
pub spec fn are_true(errors: [Errors], keyboard: Keyboard, calibrations: [Calibration]) -> Bool {
  errors.size == calibrations.size
    and keyboard.keys.size == calibrations.size
    and every index in 0..calibrations.size {
      errors[index].meet(calibrations[index].goal)
        == is_accurate_on(keyboard, index, calibrations[index])
    }
}

// Near its trigger, the key is within its tolerance, or else no further off than it would be on
// this base with no corrections.
pub spec fn keeps_trigger(key: Key, base: Base, calibration: Calibration) -> Bool {
  opaque

  (readings, goal) = (calibration.sweep.reading_by_travel(), calibration.goal)
  plain = calibration.to_key(key.base, [])
  every allowed: Size {
    if allowed >= goal.near and is_within_near_trigger(allowed, plain.curve, base, readings, goal) {
      is_within_near_trigger(allowed, key.curve, base, readings, goal)
    }
  }
}

pub spec fn spoils_no_trigger(keyboard: Keyboard, calibrations: [Calibration]) -> Bool {
  keyboard.keys.size == calibrations.size and every index, key in keyboard.keys {
    keeps_trigger(key, keyboard.bases[key.base], calibrations[index])
  }
}
