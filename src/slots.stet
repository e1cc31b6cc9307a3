// A board's sensor inputs, in the order in which it scans them. Each has a key or is empty.
must not panic

// This limit comes from the width of the block's field.
pub const max_slots = 0xffff

// A keyboard lists its keys in slot order, with no gaps, and `key_in` gives each one's index there.
pub type Slots {
  pub readonly has_key: List<Bool>,
  pub readonly key_in: List<u16?>,
  pub readonly key_count: Size,
} where key_in.size == has_key.size, key_count <= has_key.size <= max_slots
  claim @key_count == keys_among(@has_key) and are_numbered(@key_in, @has_key)
  claim every key in @key_in {
    if key is some(index) { index < @key_count }
  }
  // Each key has a slot.
  claim every index in 0..@key_count {
    any key in @key_in { key == index }
  }

pub spec fn keys_among(has_key: [Bool]) -> Int { has_key.count(it => it) }

spec fn are_numbered(key_in: [u16?], has_key: [Bool]) -> Bool {
  key_in.size <= has_key.size and every slot, key in key_in {
    (key is not none) == has_key[slot]
      and if key is some(index) { index == keys_among(has_key[..slot]) }
  }
}

pub fn Slots.of(take has_key: List<Bool>) -> Slots {
  require has_key.size <= max_slots
  claim result.has_key == has_key

  var key_in = List<u16?>(), key_count = 0
  for is_used in has_key {
    key_in.push(if is_used { u16(key_count) } else { none })
    key_count += Int(is_used)
  }

  Slots { has_key, key_in, key_count }
}

// A slot for each key, and none that's empty.
pub fn Slots.full(key_count: Size) -> Slots {
  require key_count <= max_slots
  claim result.key_count == key_count and result.count() == key_count

  Slots.of(List.filled(key_count, true))
}

pub inline fn Slots.count(self) -> Size { @key_in.size }

pub fn Slots.has_empty(self) -> Bool { @key_count < @count() }

test "the keys are numbered in slot order, past the empty slots" {
  slots = Slots.of([false, true, true, false, true, false])
  expect slots.key_in == [none, 0, 1, none, 2, none]
  expect slots.key_count == 3 and slots.count() == 6 and slots.has_empty()
  expect Slots.full(2).key_in == [0, 1] and not Slots.full(2).has_empty()
}
