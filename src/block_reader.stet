// Reads a block's fields. Each reader claims that if a value's bits come next, it returns that
// value and moves past them.
part of block

fn read_fields(edit reader: Reader) -> Keyboard fails Damage {
  claim reader.bytes == old reader.bytes
  claim every stored: Keyboard {
    if (old reader).is_at(layout(stored)) {
      succeeds and result == stored and reader.has_passed(old reader, layout(stored))
    }
  }

  header = read_header(edit reader)
  bases = read_bases(edit reader, header.base_count)
  prove every stored: Keyboard {
    if (old reader).is_at(layout(stored)) {
      bases == stored.bases
        and reader.has_passed(old reader, header.layout() + bases.flat_map(base_layout))
        and is_at_keys(
          reader,
          stored.keys,
          header.slots.key_count,
          header.columns,
          bits_for(header.base_count - 1),
        )
    }
  } by {
    every_key_fits(stored)
  }

  keys =
    read_keys(edit reader, header.slots.key_count, header.columns, base_bits(header.base_count))
  Keyboard.of(bases, keys, header.slots) else fail Damage.impossible
}

fn read_header(edit reader: Reader) -> Header fails Damage {
  claim reader.bytes == old reader.bytes
  claim every stored: Header {
    if (old reader).is_at(stored.layout()) {
      succeeds and result == stored and reader.has_passed(old reader, stored.layout())
    }
  }

  slots = read_slots(edit reader)
  base_count = read(edit reader, 3) + 1
  Header { slots, base_count, columns: Columns.read_header(edit reader) }
}

fn read_slots(edit reader: Reader) -> Slots fails Damage {
  claim reader.bytes == old reader.bytes
  claim every stored: Slots {
    if (old reader).is_at(slots_layout(stored)) {
      succeeds and result == stored and reader.has_passed(old reader, slots_layout(stored))
    }
  }

  tag = read(edit reader, 8)
  if tag != full_tag and tag != sparse_tag { fail Damage.wrong_tag }
  count = read(edit reader, 16)
  if tag == full_tag { return Slots.full(count) }
  slots = Slots.of(read_flags(edit reader, count))
  if not slots.has_empty() { fail Damage.impossible }
  slots
}

fn read_flags(edit reader: Reader, count: Size) -> List<Bool> fails Damage {
  claim reader.bytes == old reader.bytes
  claim if succeeds { result.size == count }
  claim every stored: List<Bool> {
    if stored.size == count and (old reader).is_at(flags_layout(stored)) {
      succeeds and result == stored and reader.has_passed(old reader, flags_layout(stored))
    }
  }

  var flags = List<Bool>()
  for done in 0..count {
    invariant every stored: List<Bool> {
      if stored.size == count and (old reader).is_at(flags_layout(stored)) {
        flags == stored[..done] and reader.has_passed(old reader, flags_layout(stored[..done]))
      }
    }

    flags.push(read(edit reader, 1) == 1)
  }

  flags
}

fn read_bases(edit reader: Reader, count: Size) -> List<Base> fails Damage {
  claim reader.bytes == old reader.bytes
  claim every stored: List<Base> {
    if stored.size == count and (old reader).is_at(stored.flat_map(base_layout)) {
      succeeds and result == stored and reader.has_passed(old reader, stored.flat_map(base_layout))
    }
  }

  var bases = List<Base>()
  for done in 0..count {
    invariant every stored: List<Base> {
      if stored.size == count and (old reader).is_at(stored.flat_map(base_layout)) {
        bases == stored[..done]
          and reader.has_passed(old reader, stored[..done].flat_map(base_layout))
      }
    }

    bases.push(read_base(edit reader))
  }

  bases
}

fn read_base(edit reader: Reader) -> Base fails Damage {
  claim reader.bytes == old reader.bytes
  claim every stored: Base {
    if (old reader).is_at(base_layout(stored)) {
      succeeds and result == stored and reader.has_passed(old reader, base_layout(stored))
    }
  }

  var positions: Knots = [0; knot_count]
  for knot in 1..last_knot {
    invariant every stored: Base {
      if (old reader).is_at(base_layout(stored)) {
        positions[..knot] == stored.positions[..knot]
          and reader.has_passed(old reader, knots_layout(stored, knot))
      }
    }

    prove every stored: Base {
      knots_layout(stored, knot + 1).is_prefix_of(base_layout(stored))
    } by {
      knots_come_in_order(stored, knot + 1, last_knot)
    }

    positions[knot] = u16(read(edit reader, 16))
  }

  positions[last_knot] = full_position
  Base.of(positions) else fail Damage.impossible
}

fn read_keys(edit reader: Reader, count: Size, columns: Columns, base_width: Width) -> List<Key>
    fails Damage {
  claim reader.bytes == old reader.bytes
  claim every stored: List<Key> {
    if is_at_keys(old reader, stored, count, columns, base_width) {
      succeeds
        and result == stored
        and reader.has_passed(old reader, keys_layout(stored, columns, base_width))
    }
  }

  var keys = List<Key>()
  for done in 0..count {
    invariant every stored: List<Key> {
      if is_at_keys(old reader, stored, count, columns, base_width) {
        keys == stored[..done]
          and reader.has_passed(old reader, keys_layout(stored[..done], columns, base_width))
      }
    }

    keys.push(read_key(edit reader, columns, base_width))
  }

  keys
}

fn read_key(edit reader: Reader, columns: Columns, base_width: Width) -> Key fails Damage {
  claim reader.bytes == old reader.bytes
  claim every stored: Key {
    expected = key_layout(stored, columns, base_width)
    if fits(stored, columns, base_width) and (old reader).is_at(expected) {
      succeeds and result == stored and reader.has_passed(old reader, expected)
    }
  }

  rest = columns.rests.read(edit reader)
  pressed = rest.checked_add(columns.spans.read(edit reader)) else fail Damage.impossible
  span = Span.of(rest, pressed) else fail Damage.impossible
  depth = columns.depths.read(edit reader)
  base = read(edit reader, base_width)
  Key.of(span, depth, base, read_corrections(edit reader)) else fail Damage.impossible
}

fn read_corrections(edit reader: Reader) -> List<Correction> fails Damage {
  claim reader.bytes == old reader.bytes
  claim every stored: List<Correction> {
    if stored.size <= knot_count and (old reader).is_at(corrections_layout(stored)) {
      succeeds and result == stored and reader.has_passed(old reader, corrections_layout(stored))
    }
  }

  var corrections = List<Correction>()
  loop {
    decreases knot_count - corrections.size
    invariant every stored: List<Correction> {
      if stored.size <= knot_count and (old reader).is_at(corrections_layout(stored)) {
        corrections.is_prefix_of(stored)
          and reader.has_passed(old reader, corrections.flat_map(correction_layout))
      }
    }

    prove every stored: List<Correction> {
      if stored.size <= knot_count and (old reader).is_at(corrections_layout(stored)) {
        if corrections == stored {
          reader.is_at(bits(0, 1))
        } else {
          corrections.size < stored.size
            and reader.is_at(correction_layout(stored[corrections.size]))
        }
      }
    }

    next = read_correction(edit reader) else return corrections
    if corrections.size == knot_count { fail Damage.impossible }
    corrections.push(next)
  }
}

// Returns none at the 0 that ends a key's corrections.
fn read_correction(edit reader: Reader) -> Correction? fails Damage {
  claim reader.bytes == old reader.bytes
  claim if (old reader).is_at(bits(0, 1)) {
    succeeds and result is none and reader.has_passed(old reader, bits(0, 1))
  }

  claim every stored: Correction {
    if (old reader).is_at(correction_layout(stored)) {
      succeeds and result == stored and reader.has_passed(old reader, correction_layout(stored))
    }
  }

  if read(edit reader, 1) == 0 { return none }
  knot = read(edit reader, knot_bits)
  level = read(edit reader, level_bits)
  if level > full_level { fail Damage.impossible }
  Correction { knot, level }
}

fn read(edit reader: Reader, width: Width) -> Int fails Damage {
  claim reader.bytes == old reader.bytes
  claim if succeeds { 0 <= result < 1 << width }
  claim every stored in 0..1 << width {
    if (old reader).is_at(bits(stored, width)) {
      succeeds and result == stored and reader.has_passed(old reader, bits(stored, width))
    }
  }

  reader.next(width) else fail Damage.cut_short
}

fn Columns.read_header(edit reader: Reader) -> Columns fails Damage {
  claim reader.bytes == old reader.bytes
  claim every stored: Columns {
    if (old reader).is_at(stored.layout()) {
      succeeds and result == stored and reader.has_passed(old reader, stored.layout())
    }
  }

  rests = Column.read_header(edit reader)
  spans = Column.read_header(edit reader)
  Columns { rests, spans, depths: Column.read_header(edit reader) }
}

fn Column.read_header(edit reader: Reader) -> Column fails Damage {
  claim reader.bytes == old reader.bytes
  claim every stored: Column {
    if (old reader).is_at(stored.layout()) {
      succeeds and result == stored and reader.has_passed(old reader, stored.layout())
    }
  }

  smallest = u16(read(edit reader, 16))
  Column { smallest, width: Width.of(read(edit reader, 5)) else fail Damage.impossible }
}

fn Column.read(self, edit reader: Reader) -> u16 fails Damage {
  claim reader.bytes == old reader.bytes
  claim every stored: u16 {
    if @holds(stored) and (old reader).is_at(@value_layout(stored)) {
      succeeds and result == stored and reader.has_passed(old reader, @value_layout(stored))
    }
  }

  u16.of(read(edit reader, @width) + @smallest) else fail Damage.impossible
}
