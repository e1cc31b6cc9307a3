// Reads the layout, which gives each key its slot.
import csv
import ./input { Mistake }
import ./rows { Columns, at_line, cell, each_row }
import ./slots { Slots, keys_among, max_slots }

// The name of the key in each slot, or none if the slot is empty.
pub type Layout { pub readonly names: List<Text?> } where names.size <= max_slots
  // No key has two slots.
  claim every slot, name in @names { name is none or not @names[..slot].has(name) }

pub fn Layout.key_names(self) -> List<Text> {
  claim every index, name in result { not result[..index].has(name) }

  @names.filter_map(name => name)
}

// These are the slots for the layout's keys, when those are listed in slot order.
pub fn Layout.slots(self) -> Slots {
  claim @is_followed_by(result, @key_names())

  proof keys_keep_their_order(@names)
  Slots.of(@names.map(name => name is not none))
}

// Each slot holds the key that the layout names for it, and is empty if the layout names none.
pub spec fn Layout.is_followed_by(self, slots: Slots, key_names: [Text]) -> Bool {
  slots.count() == @names.size
    and slots.key_count == key_names.size
    and every slot, name in @names {
      if slots.key_in[slot] is some(index) { name == key_names[index] } else { name is none }
    }
}

// A key's index is the number of keys in the slots before it.
proof fn keys_keep_their_order(names: [Text?]) {
  decreases names.size
  claim names.filter_map(name => name).size == keys_among(names.map(name => name is not none))
  claim every slot, name in names {
    index = keys_among(names.map(it => it is not none)[..slot])
    name is none or names.filter_map(it => it).get(index) == name
  }

  if names.size > 0 { keys_keep_their_order(names[..names.size - 1]) }
}

pub fn read(text: Str) -> Layout fails Mistake {
  var names = List<Text?>(), listed_slots = Set<Size>(), slot_of = Map<Text, Size>()
  each_row(text, Columns { required: ["key", "slot"] }, row => {
    invariant names.size <= max_slots and every at, listed in names {
      if listed is some(key) { slot_of.get(key) == at }
    }

    (slot, name) = (slot_in(row), cell(row, "key"))
    if not listed_slots.add(slot) { fail at_line(row, "slot {slot} is listed twice") }
    names.grow_to(slot + 1, none)
    if name.is_empty() { return }
    if slot_of.has(name) { fail at_line(row, "key {name} is listed twice") }
    slot_of[name] = slot
    names[slot] = name
  })

  if slot_of.is_empty() { fail Mistake { message: "the layout has no keys" } }
  Layout { names }
}

fn slot_in(row: csv.Reader) -> Size {
  if cell(row, "slot").to_int() is some(slot) and 0 <= slot < max_slots { return slot }
  fail at_line(row, "slot must be a whole number from 0 to {max_slots - 1}")
}
