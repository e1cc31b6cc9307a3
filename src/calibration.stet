// Reads the user's CSV files: the layout, the sweeps, and the keys with their own trigger or
// tolerance.
import csv
import ./accuracy { Goal, Tolerance }
import ./curve { Micrometers, Reading, Span }
import ./input { Mistake }
import ./keyboard { max_keys }
import ./millimeters
import ./rows { Columns, at_line, cell, each_row, length_in, name_in }
import ./slots { Slots, keys_among, max_slots }
import ./sweep { Sample, Sweep }

// One key, the accuracy that's asked of it, and how many counts above its resting reading still
// decode to 0. The sweep stays as it was taken, since errors are measured against it.
pub data Calibration { name: Text, sweep: Sweep, goal: Goal, rest_margin: Reading = 0 }
  where rest_margin < sweep.span.pressed - sweep.span.rest

// The readings at which the key's curve starts and ends in the block.
pub fn Calibration.span(self) -> Span {
  claim result.rest == @sweep.span.rest + @rest_margin and result.pressed == @sweep.span.pressed
  claim never panics

  Span.of(@sweep.span.rest + @rest_margin, @sweep.span.pressed)
    else panic("the margin stops short of fully pressed")
}

const usual_far_tolerance = 100

// What every key is asked for, unless it says otherwise. With no trigger, it's halfway down. With
// no far tolerance, it's the usual one, or the key's near tolerance if that's looser.
pub data Defaults { trigger: Micrometers?, window: Micrometers, near: Tolerance, far: Tolerance? }

pub data Trigger { travel: Micrometers?, tolerance: Tolerance? }

// The name of the key in each slot, or none if the slot is empty.
pub type Layout { pub readonly names: List<Text?> } where names.size <= max_slots
  // No key has two slots.
  claim every slot, name in @names { name is none or not @names[..slot].has(name) }

pub fn Layout.key_names(self) -> List<Text> {
  claim every index, name in result { not result[..index].has(name) }

  @names.filter_map(name => name)
}

// These are the slots for the layout's keys, when those are listed in slot order.
pub fn Layout.slots(self) -> Slots {
  claim @is_followed_by(result, @key_names())

  proof keys_keep_their_order(@names)
  Slots.of(@names.map(name => name is not none))
}

// Each slot holds the key that the layout names for it, and is empty if the layout names none.
pub spec fn Layout.is_followed_by(self, slots: Slots, key_names: [Text]) -> Bool {
  slots.count() == @names.size
    and slots.key_count == key_names.size
    and every slot, name in @names {
      if slots.key_in[slot] is some(index) { name == key_names[index] } else { name is none }
    }
}

// A key's index is the number of keys in the slots before it.
proof fn keys_keep_their_order(names: [Text?]) {
  decreases names.size
  claim names.filter_map(name => name).size == keys_among(names.map(name => name is not none))
  claim every slot, name in names {
    index = keys_among(names.map(it => it is not none)[..slot])
    name is none or names.filter_map(it => it).get(index) == name
  }

  if names.size > 0 { keys_keep_their_order(names[..names.size - 1]) }
}

pub fn read_layout(text: Str) -> Layout fails Mistake {
  var names = List<Text?>(), listed_slots = Set<Size>(), slot_of = Map<Text, Size>()
  each_row(text, Columns { required: ["key", "slot"] }, row => {
    invariant names.size <= max_slots and every at, listed in names {
      if listed is some(key) { slot_of.get(key) == at }
    }

    (slot, name) = (slot_in(row), cell(row, "key"))
    if not listed_slots.add(slot) { fail at_line(row, "slot {slot} is listed twice") }
    names.grow_to(slot + 1, none)
    if name.is_empty() { return }
    if slot_of.has(name) { fail at_line(row, "key {name} is listed twice") }
    slot_of[name] = slot
    names[slot] = name
  })

  if slot_of.is_empty() { fail Mistake { message: "the layout has no keys" } }
  Layout { names }
}

// Each key reads more than the margin higher when it's fully pressed than at rest.
spec fn all_rise_past(rest_margin: Reading, sweeps: Map<Text, Sweep>) -> Bool {
  every _, sweep in sweeps { sweep.span.rest + rest_margin < sweep.span.pressed }
}

// Returns each key's sweep, in slot order. With no layout, that's the order in which the keys first
// appear.
pub fn read_sweeps(
  text: Str,
  min_depth: Micrometers = 0,
  layout: Layout? = none,
  rest_margin: Reading = 0,
) -> Map<Text, Sweep> fails Mistake {
  claim if succeeds {
    every _, sweep in result { sweep.depth() >= min_depth }
  }

  claim if succeeds { all_rise_past(rest_margin, result) }

  claim if succeeds and layout is some(given) { result.keys() == given.key_names() }

  var samples = Map<Text, List<Sample>>()
  columns = Columns { required: ["key", "travel_mm", "reading"], ignores_others: true }
  each_row(text, columns, row => {
    sample = Sample { travel: length_in(row, "travel_mm"), reading: reading_in(row) }
    samples.get_or_insert(name_in(row), []).push(sample)
  })

  names = layout?.key_names() else samples.keys()
  if names.is_empty() { fail Mistake { message: "there are no samples" } }
  if names.size > max_keys {
    fail Mistake { message: "a block can't hold over {max_keys} keys" }
  }

  // Every flawed key is named, so that they can all be swept again in one go.
  var sweeps = Map<Text, Sweep>(), flaws = List<Text>()
  for done, name in names {
    invariant if flaws.is_empty() { sweeps.keys() == names[..done] }

    own_samples = samples.get(name) else {
      flaws.push("key {name} has a slot but no sweep")
      continue
    }

    sweep = Sweep(own_samples) catch flaw {
      flaws.push("key {name} {flaw.message}")
      continue
    }

    if sweep.depth() < min_depth {
      depth = millimeters.text(sweep.depth())
      flaws.push("key {name} was only swept to {depth} mm, which is short of --min-depth")
      continue
    }

    // Its fully pressed reading would have to decode to both 0 and its depth.
    largest_margin = sweep.span.pressed - sweep.span.rest - 1
    if rest_margin > largest_margin {
      flaws.push("key {name} has no travel left with a --rest-margin over {largest_margin}")
      continue
    }

    sweeps[name] = sweep
  }

  with_slot = Set.of(names)
  for name, _ in samples {
    if not with_slot.has(name) { flaws.push("key {name} has a sweep but no slot") }
  }

  if not flaws.is_empty() { fail Mistake { message: flaws.join("; ") } }
  sweeps
}

pub fn read_triggers(text: Str) -> Map<Text, Trigger> fails Mistake {
  var triggers = Map<Text, Trigger>()
  columns = Columns { required: ["key"], optional: ["trigger_mm", "tolerance_mm"] }
  each_row(text, columns, row => {
    name = name_in(row)
    if triggers.has(name) { fail at_line(row, "key {name} is listed twice") }
    own = Trigger { travel: trigger_in(row), tolerance: tolerance_in(row) }
    if own.travel is none and own.tolerance is none {
      fail at_line(row, "key {name} has neither a trigger nor a tolerance")
    }

    triggers[name] = own
  })

  triggers
}

// Gives each key its goal and the margin.
pub fn combine(
  sweeps: Map<Text, Sweep>,
  triggers: Map<Text, Trigger>,
  defaults: Defaults,
  rest_margin: Reading = 0,
) -> List<Calibration> fails Mistake {
  proved require all_rise_past(rest_margin, sweeps)
  claim if succeeds {
    result.size == sweeps.size and every index, entry in sweeps.entry_list() {
      key = result[index]
      key.name == entry.key and key.sweep == entry.value and key.rest_margin == rest_margin
    }
  }

  claim if succeeds {
    every key in result { key.goal.trigger <= key.sweep.depth() }
  }

  // A key's own settings come before the defaults, and nothing else changes either.
  claim if succeeds {
    every key in result {
      own = triggers.get(key.name)
      key.goal.trigger == (own?.travel else defaults.trigger else key.sweep.depth() / 2)
        and key.goal.near == (own?.tolerance else defaults.near)
        and key.goal.window == defaults.window
        and key.goal.far == (defaults.far else max(key.goal.near, usual_far_tolerance))
    }
  }

  for name, _ in triggers {
    if not sweeps.has(name) {
      fail Mistake { message: "key {name} has a trigger but no sweep" }
    }
  }

  sweeps.map((name, sweep) => {
    own = triggers.get(name)
    trigger = own?.travel else defaults.trigger else sweep.depth() / 2
    if trigger > sweep.depth() {
      depth = millimeters.text(sweep.depth())
      fail Mistake { message: "key {name} only travels {depth} mm, which is short of its trigger" }
    }

    near = own?.tolerance else defaults.near
    far = defaults.far else max(near, usual_far_tolerance)
    goal = Goal { trigger, window: defaults.window, near, far }
    Calibration { name, sweep, goal, rest_margin }
  })
}

fn reading_in(row: csv.Reader) -> Reading {
  input.parse_reading(cell(row, "reading")) catch mistake { fail at_line(row, mistake.message) }
}

fn slot_in(row: csv.Reader) -> Size {
  if cell(row, "slot").to_int() is some(slot) and 0 <= slot < max_slots { return slot }
  fail at_line(row, "slot must be a whole number from 0 to {max_slots - 1}")
}

fn trigger_in(row: csv.Reader) -> Micrometers? {
  if cell(row, "trigger_mm").is_empty() { none } else { length_in(row, "trigger_mm") }
}

fn tolerance_in(row: csv.Reader) -> Tolerance? {
  if cell(row, "tolerance_mm").is_empty() { return none }
  tolerance = Tolerance.of(length_in(row, "tolerance_mm"))
    else fail at_line(row, "tolerance_mm must be at least 0.001")
  tolerance
}
