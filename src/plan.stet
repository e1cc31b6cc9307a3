// Makes the best keyboard that it can from one set of bases, and ranks those of different sets.
import ./block
import ./budget { Outcome }
import ./calibration { Calibration }
import ./choices { Choices, Need, are_choices_for, join_bases }
import ./curve { Base }
import ./keyboard { Key, Keyboard, max_bases }
import ./slots { Slots }
import ./specs/promises { ends_of, keeps_trigger, miss_count, serves, spoils_no_trigger }

pub data Plan { keyboard: Keyboard, needs: List<Need>, score: Score }

// Less is better, and each field only settles a tie in those above it.
pub data Score {
  misses: Size = 0,          // how many keys miss their tolerance
  trigger_misses: Size = 0,  // how many of those miss it near their trigger
  trigger_excess: i128 = 0,  // how far past their tolerances those are there, in all
  cost: F64 = 0.0,           // the cost of all the keys' errors
}

fn Score.of(outcomes: [Outcome]) -> Score {
  claim result.misses == outcomes.count(outcome => outcome.grade is not :good_everywhere)
  claim never panics

  var score = Score {}
  for outcome in outcomes {
    score.misses += Int(outcome.grade is not :good_everywhere)
    if outcome.grade is :off_near_trigger(excess) {
      score.trigger_misses += 1
      score.trigger_excess += excess
    }

    score.cost += outcome.cost
  }

  score
}

// The first of the plans with the best score.
pub fn best_of(plans: [Plan]) -> Plan? {
  claim (result is none) == plans.is_empty()
  claim if result is some(best) {
    (any plan in plans { identical(plan, best) })
      and every plan in plans { best.score.misses <= plan.score.misses }
  }

  fewest = try plans.map(plan => plan.score.misses).min()
  plans
    .filter(plan => plan.score.misses == fewest)
    .min_by(plan => (plan.score.trigger_misses, plan.score.trigger_excess, plan.score.cost))
}

// Returns none if the bases leave no room for the keys. The room of any that no key joins goes to
// corrections.
pub fn plan_with(offered: [Base], calibrations: [Calibration], slots: Slots, limit: Size) -> Plan? {
  require 1 <= offered.size <= max_bases, 1 <= calibrations.size == slots.key_count
  claim (result is none) == (limit < block.size_for(ends_of(calibrations), slots, offered.size, 0))
  claim if result is some(plan) {
    keyboard = plan.keyboard
    block.ends_of(keyboard) == ends_of(calibrations)
      and (every base in keyboard.bases { offered.has(base) })
      and keyboard.slots == slots
      and block.size_for(
        ends_of(calibrations),
        slots,
        keyboard.bases.size,
        keyboard.correction_count(),
      ) <= limit
  }

  claim if result is some(plan) { plan.keyboard.uses_every_base() }
  claim if result is some(plan) { plan.score.misses == miss_count(plan.keyboard, calibrations) }
  claim if result is some(plan) { spoils_no_trigger(plan.keyboard, calibrations) }
  claim if result is some(plan) { plan.needs.size == calibrations.size }
  claim never panics

  if room_for_corrections(offered, calibrations, slots, limit) is none { return none }
  (bases, choices) = join_bases(calibrations, offered)
  prove block.size_for(ends_of(calibrations), slots, bases.size, 0)
    <= block.size_for(ends_of(calibrations), slots, offered.size, 0)
  room =
    room_for_corrections(bases, calibrations, slots, limit) else panic("fewer bases take less room")

  counts = budget.share_out(choices.map(own => own.outcomes), room)
  (keys, outcomes) = take_choices(calibrations, bases, choices, counts)
  Plan {
    keyboard: keyboard_from(bases, keys, slots),
    needs: choices.map(own => own.need()),
    score: Score.of(outcomes),
  }
}

// How many corrections the limit holds beside these bases, or none if it doesn't hold the bases.
fn room_for_corrections(
  bases: [Base],
  calibrations: [Calibration],
  slots: Slots,
  limit: Size,
) -> Size? {
  require 1 <= bases.size <= max_bases, 1 <= calibrations.size == slots.key_count

  block.spare_corrections(uncorrected(bases, calibrations, slots), limit)
}

// Returns each key with its count of corrections, and how it fares with them.
fn take_choices(
  calibrations: [Calibration],
  bases: [Base],
  choices: [Choices],
  counts: [Size],
) -> (List<Key>, List<Outcome>) {
  proved require choices.size == calibrations.size
  proved require every index, own in choices { are_choices_for(own, calibrations[index], bases) }
  proved require budget.spoil_no_key(counts, choices.map(own => own.outcomes))
  claim result.0.size == counts.size and result.1.size == counts.size
  claim result.0.sum(key => key.corrections.size) == counts.sum()
  claim every index, key in result.0 {
    key.base == choices[index].base and fares_as(key, result.1[index], bases, calibrations[index])
  }

  claim never panics

  var keys = List<Key>(), outcomes = List<Outcome>()
  for index, count in counts {
    invariant keys.size == index and outcomes.size == index
    invariant keys.sum(key => key.corrections.size) == counts[..index].sum()
    invariant every at, key in keys {
      key.base == choices[at].base and fares_as(key, outcomes[at], bases, calibrations[at])
    }

    own = choices[index]
    keys.push(calibrations[index].to_key(own.base, own.corrections[count]))
    outcomes.push(own.outcomes[count])
  }

  (keys, outcomes)
}

// The key has the calibration's ends and keeps its trigger, and the outcome is right about whether
// it meets its tolerance.
spec fn fares_as(key: Key, outcome: Outcome, bases: [Base], calibration: Calibration) -> Bool {
  key.base < bases.size
    and calibration.has_ends_of(key)
    and keeps_trigger(key, bases[key.base], calibration)
    and (outcome.grade is :good_everywhere) == serves(key, bases, calibration)
}

// The smallest keyboard with these bases. Which of them a key uses doesn't change its size.
pub fn uncorrected(bases: [Base], calibrations: [Calibration], slots: Slots) -> Keyboard {
  require 1 <= bases.size <= max_bases, 1 <= calibrations.size == slots.key_count
  claim block.ends_of(result) == ends_of(calibrations)
    and result.bases == bases
    and result.slots == slots
  claim result.correction_count() == 0
  claim never panics

  keyboard_from(bases, calibrations.map(calibration => calibration.to_key(0, [])), slots)
}

fn keyboard_from(bases: [Base], take keys: List<Key>, slots: Slots) -> Keyboard {
  proved require 1 <= bases.size <= max_bases, 1 <= keys.size == slots.key_count
  proved require every key in keys { key.base < bases.size }
  claim never panics

  Keyboard.of(bases, keys, slots) else panic("the counts are in range, and each key has a base")
}
