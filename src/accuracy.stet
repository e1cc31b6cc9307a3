// What a key's tolerance is, and how far a packed curve is from its sweep.
import ./curve { Base, Curve, Micrometers, Reading }

pub type Tolerance = Micrometers where it > 0

// `near` is the error that's allowed within `window` of the trigger, and `far` is for the rest.
pub data Goal { trigger: Micrometers, window: Micrometers, near: Tolerance, far: Tolerance }

pub fn Goal.is_near(self, travel: Size) -> Bool { (travel - @trigger).abs() <= @window }

pub fn Goal.tolerance_at(self, travel: Size) -> Tolerance {
  if @is_near(travel) { @near } else { @far }
}

// The worst errors near the trigger and away from it, in micrometers.
pub data Errors { near: Size = 0, far: Size = 0 }

pub fn Errors.meet(self, goal: Goal) -> Bool { @near <= goal.near and @far <= goal.far }

// How much of its goal a key meets, from the least to the most. Of two keys that are off near the
// trigger, the one that's further past its tolerance there has the lower grade.
pub type Grade = off_near_trigger(excess: Size) | good_near_trigger | good_everywhere

pub fn Grade.rank(self) -> Int {
  match self {
    :off_near_trigger(excess) => -excess
    :good_near_trigger => 1
    :good_everywhere => 2
  }
}

pub fn Grade.is_below(self, other: Grade) -> Bool { @rank() < other.rank() }

pub fn Errors.grade(self, goal: Goal) -> Grade {
  claim (result is :good_everywhere) == @meet(goal)

  if @near > goal.near { return :off_near_trigger(@near - goal.near) }
  if @far > goal.far { :good_near_trigger } else { :good_everywhere }
}

// Wherever the key is held, it decodes to within its tolerance.
pub spec fn is_accurate(curve: Curve, base: Base, readings: [Reading], goal: Goal) -> Bool {
  every travel in 0..readings.size {
    in_window = goal.trigger - goal.window <= travel <= goal.trigger + goal.window
    allowed = if in_window { goal.near } else { goal.far }
    travel - allowed <= curve.travel(base, readings[travel]) <= travel + allowed
  }
}

// Wherever the key is held near its trigger, it's off by no more than `allowed`.
pub spec fn is_within_near_trigger(
  allowed: Int,
  curve: Curve,
  base: Base,
  readings: [Reading],
  goal: Goal,
) -> Bool {
  every travel in 0..readings.size {
    if goal.trigger - goal.window <= travel <= goal.trigger + goal.window {
      travel - allowed <= curve.travel(base, readings[travel]) <= travel + allowed
    }
  }
}

// Runs the scan's own routine on what the sensor reads at each micrometer of travel. So the errors
// include its rounding, and any stretch where the sensor can't tell one travel from another.
pub fn measure(curve: Curve, base: Base, readings: [Reading], goal: Goal) -> Errors {
  claim result.meet(goal) == is_accurate(curve, base, readings, goal)
  claim every allowed: Size {
    (result.near <= allowed) == is_within_near_trigger(allowed, curve, base, readings, goal)
  }

  var errors = Errors {}
  for travel, reading in readings {
    error = (travel - curve.travel(base, reading)).abs()
    if goal.is_near(travel) {
      errors.near = max(errors.near, error)
    } else {
      errors.far = max(errors.far, error)
    }
  }

  errors
}
