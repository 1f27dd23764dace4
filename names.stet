// The crew's names, and a table that finds them. A batch of swaps looks up two names for each, so
// this compares a name as three words, which takes about half as long as a Map does.

// Three words hold all of a name of up to this size. A longer one is compared in full as well.
const key_bytes = 24

data Key { size: Size, words: [u64; 3] }

// A slot is 0, or one more than a name's position. A name is in the first free slot from its hash
// on, and at least two thirds of the slots are free.
internal type Names { internal readonly texts: List<Text>, keys: List<Key>, slots: List<Size> }
  claim @keys.size == @texts.size and 3 * @keys.size <= @slots.size and @slots.size >= 4
  claim every at, text in @texts { @keys[at] == Key.of(text.bytes) }
  claim every later in 0..@texts.size {
    every at in 0..later { @texts[at] != @texts[later] }
  }
  claim holds_first(@slots, @keys, @keys.size)

// Whether the slots have just the first `count` keys, and a search from a key's hash finds it
// before any free slot.
spec fn holds_first(slots: [Size], keys: [Key], count: Int) -> Bool {
  count <= keys.size
    and slots.count(entry => entry != 0) == count
    and (every at in 0..count { slots.has(at + 1) })
    and every slot, entry in slots {
      entry <= count
        and (entry == 0 or is_full(slots, keys[entry - 1].first_slot(slots.size), slot))
    }
}

// Whether no slot is free in from..to, which may go round the end.
spec fn is_full(slots: [Size], from: Int, to: Int) -> Bool {
  every slot in 0..slots.size {
    if steps(from, slot, slots.size) < steps(from, to, slots.size) { slots[slot] != 0 }
  }
}

spec fn steps(from: Int, to: Int, size: Int) -> Int {
  if from <= to { to - from } else { to + size - from }
}

internal fn Names.new() -> Names {
  claim result.texts.is_empty()

  Names { texts: [], keys: [], slots: List.filled(4, 0) }
}

internal inline fn Names.position(self, name: Str) -> Size? {
  claim terminates
  claim if result is some(at) {
    at < @texts.size and @texts[at] == name
  } else {
    every text in @texts { text != name }
  }

  key = Key.of(name.bytes)
  var slot = key.first_slot(@slots.size)
  spec first = slot
  spec free = @slots.find(0) else 0
  while @slots[slot] != 0 {
    invariant every passed, entry in @slots {
      if steps(first, passed, @slots.size) < steps(first, slot, @slots.size) {
        entry != 0 and @texts[entry - 1] != name
      }
    }

    decreases steps(slot, free, @slots.size)

    at = @slots[slot] - 1
    proof short_keys_differ(@texts[at].bytes, name.bytes)
    if @keys[at].matches(key) and (name.size <= key_bytes or @texts[at] == name) { return at }
    slot = next_slot(slot, @slots.size)
  }

  none
}

internal fn Names.add(edit self, name: Str) {
  proved require every text in @texts { text != name }
  claim terminates
  claim @texts == old @texts + [name]

  @texts.push(name)
  @keys.push(Key.of(name.bytes))
  if 3 * @keys.size <= @slots.size {
    place(edit @slots, @keys, @keys.size - 1)
  } else {
    @slots = List.filled(2 * @slots.size, 0)
    for at in 0..@keys.size { place(edit @slots, @keys, at) }
  }
}

fn place(edit slots: [Size], keys: [Key], at: Size) {
  proved require at < keys.size and at < slots.size and holds_first(slots, keys, at)
  claim terminates
  claim holds_first(slots, keys, at + 1)

  var slot = keys[at].first_slot(slots.size)
  spec first = slot
  spec free = slots.find(0) else 0
  while slots[slot] != 0 {
    // It passes only full slots, so a search for this key will get as far.
    invariant slot < slots.size and is_full(slots, first, slot)
    decreases steps(slot, free, slots.size)

    slot = next_slot(slot, slots.size)
  }

  slots[slot] = at + 1
}

inline fn Key.first_slot(self, slots: Size) -> Size {
  claim slots == 0 or result < slots

  hash = mix(mix(@words[0] ^ u64(@size)) ^ mix(@words[1]).rotate_left(21) ^ @words[2])
  Size(hash.mul_high(u64(slots)))
}

inline fn next_slot(slot: Size, slots: Size) -> Size {
  if slot + 1 < slots { slot + 1 } else { 0 }
}

inline fn mix(word: u64) -> u64 { (word ^ (word >> 32)) *% 0x9e37_79b9_7f4a_7c15 }

// The words are the name's start, middle and end, which may overlap.
inline fn Key.of(name: [u8]) -> Key {
  claim result.size == name.size
  claim if name.size < 8 { result.words[0] == big_endian(name) }
  claim if 8 <= name.size <= key_bytes {
    result.words
      == [name.load_le64(0), name.load_le64((name.size - 8) / 2), name.load_le64(name.size - 8)]
  }

  size = name.size
  if size < 8 {
    var word: u64 = 0
    for byte in name { word = (word <<% 8) | u64(byte) }
    return Key { size, words: [word, 0, 0] }
  }

  var middle = name.load_le64((size - 8) / 2)
  if size > key_bytes {
    for at in 8..size - 8 by 8 { middle = mix(middle) ^ name.load_le64(at) }
  }

  Key { size, words: [name.load_le64(0), middle, name.load_le64(size - 8)] }
}

inline fn Key.matches(self, other: Key) -> Bool {
  claim result == (self == other)

  differences =
    (@words[0] ^ other.words[0]) | (@words[1] ^ other.words[1]) | (@words[2] ^ other.words[2])
  differences | u64(@size ^ other.size) == 0
}

// Names that fit in a key need no other comparison.
proof fn short_keys_differ(a: [u8], b: [u8]) {
  claim if b.size <= key_bytes and Key.of(a) == Key.of(b) { a == b }
}
