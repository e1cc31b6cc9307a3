// Reads the sweeps, and gives each key its goal.
import csv
import ./accuracy { Goal, Tolerance }
import ./curve { Micrometers, Reading, Span }
import ./input { Mistake }
import ./keyboard { max_keys }
import ./layout { Layout }
import ./millimeters
import ./rows { Columns, at_line, cell, each_row, length_in, name_in }
import ./sweep { Sample, Sweep }
import ./triggers { Trigger }

// One key, the accuracy that's asked of it, and how many counts above its resting reading still
// decode to 0. The sweep stays as it was taken, since errors are measured against it.
pub data Calibration { name: Text, sweep: Sweep, goal: Goal, rest_margin: Reading = 0 }
  where rest_margin < sweep.span.pressed - sweep.span.rest

// The readings at which the key's curve starts and ends in the block.
pub fn Calibration.span(self) -> Span {
  claim result.rest == @sweep.span.rest + @rest_margin and result.pressed == @sweep.span.pressed
  claim never panics

  Span.of(@sweep.span.rest + @rest_margin, @sweep.span.pressed)
    else panic("the margin stops short of fully pressed")
}

const usual_far_tolerance = 100

// What every key is asked for, unless it says otherwise. With no trigger, it's halfway down. With
// no far tolerance, it's the usual one, or the key's near tolerance if that's looser.
pub data Defaults { trigger: Micrometers?, window: Micrometers, near: Tolerance, far: Tolerance? }

// Each key reads more than the margin higher when it's fully pressed than at rest.
spec fn all_rise_past(rest_margin: Reading, sweeps: Map<Text, Sweep>) -> Bool {
  every _, sweep in sweeps { sweep.span.rest + rest_margin < sweep.span.pressed }
}

// Returns each key's sweep, in slot order. With no layout, that's the order in which the keys first
// appear.
pub fn read_sweeps(
  text: Str,
  min_depth: Micrometers = 0,
  layout: Layout? = none,
  rest_margin: Reading = 0,
) -> Map<Text, Sweep> fails Mistake {
  claim if succeeds {
    every _, sweep in result { sweep.depth() >= min_depth }
  }

  claim if succeeds { all_rise_past(rest_margin, result) }

  claim if succeeds and layout is some(given) { result.keys() == given.key_names() }

  var samples = Map<Text, List<Sample>>()
  columns = Columns { required: ["key", "travel_mm", "reading"], ignores_others: true }
  each_row(text, columns, row => {
    sample = Sample { travel: length_in(row, "travel_mm"), reading: reading_in(row) }
    samples.get_or_insert(name_in(row), []).push(sample)
  })

  names = layout?.key_names() else samples.keys()
  if names.is_empty() { fail Mistake { message: "there are no samples" } }
  if names.size > max_keys {
    fail Mistake { message: "a block can't hold over {max_keys} keys" }
  }

  // Every flawed key is named, so that they can all be swept again in one go.
  var sweeps = Map<Text, Sweep>(), flaws = List<Text>()
  for done, name in names {
    invariant if flaws.is_empty() { sweeps.keys() == names[..done] }

    own_samples = samples.get(name) else {
      flaws.push("key {name} has a slot but no sweep")
      continue
    }

    sweep = Sweep(own_samples) catch flaw {
      flaws.push("key {name} {flaw.message}")
      continue
    }

    if sweep.depth() < min_depth {
      depth = millimeters.text(sweep.depth())
      flaws.push("key {name} was only swept to {depth} mm, which is short of --min-depth")
      continue
    }

    // Its fully pressed reading would have to decode to both 0 and its depth.
    largest_margin = sweep.span.pressed - sweep.span.rest - 1
    if rest_margin > largest_margin {
      flaws.push("key {name} has no travel left with a --rest-margin over {largest_margin}")
      continue
    }

    sweeps[name] = sweep
  }

  with_slot = Set.of(names)
  for name, _ in samples {
    if not with_slot.has(name) { flaws.push("key {name} has a sweep but no slot") }
  }

  if not flaws.is_empty() { fail Mistake { message: flaws.join("; ") } }
  sweeps
}

// Gives each key its goal and the margin.
pub fn combine(
  sweeps: Map<Text, Sweep>,
  triggers: Map<Text, Trigger>,
  defaults: Defaults,
  rest_margin: Reading = 0,
) -> List<Calibration> fails Mistake {
  proved require all_rise_past(rest_margin, sweeps)
  claim if succeeds {
    result.size == sweeps.size and every index, entry in sweeps.entry_list() {
      key = result[index]
      key.name == entry.key and key.sweep == entry.value and key.rest_margin == rest_margin
    }
  }

  claim if succeeds {
    every key in result { key.goal.trigger <= key.sweep.depth() }
  }

  // A key's own settings come before the defaults, and nothing else changes either.
  claim if succeeds {
    every key in result {
      own = triggers.get(key.name)
      key.goal.trigger == (own?.travel else defaults.trigger else key.sweep.depth() / 2)
        and key.goal.near == (own?.tolerance else defaults.near)
        and key.goal.window == defaults.window
        and key.goal.far == (defaults.far else max(key.goal.near, usual_far_tolerance))
    }
  }

  for name, _ in triggers {
    if not sweeps.has(name) {
      fail Mistake { message: "key {name} has a trigger but no sweep" }
    }
  }

  sweeps.map((name, sweep) => {
    own = triggers.get(name)
    trigger = own?.travel else defaults.trigger else sweep.depth() / 2
    if trigger > sweep.depth() {
      depth = millimeters.text(sweep.depth())
      fail Mistake { message: "key {name} only travels {depth} mm, which is short of its trigger" }
    }

    near = own?.tolerance else defaults.near
    far = defaults.far else max(near, usual_far_tolerance)
    goal = Goal { trigger, window: defaults.window, near, far }
    Calibration { name, sweep, goal, rest_margin }
  })
}

fn reading_in(row: csv.Reader) -> Reading {
  input.parse_reading(cell(row, "reading")) catch mistake { fail at_line(row, mistake.message) }
}
