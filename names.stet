// The crew's names, and a table that finds them. A batch of swaps looks up two names for each, so
// this compares a name as three words, which takes about half as long as a Map does.

// Three words hold all of a name of up to this size. A longer one is compared in full as well.
const key_bytes = 24

data Key { size: Size, words: [u64; 3] }

// A slot is 0, or one more than a name's position. A name is in the first free slot from its hash
// on, and at least two thirds of the slots are free.
internal type Names { internal readonly texts: List<Text>, keys: List<Key>, slots: List<Size> }

internal fn Names.new() -> Names { Names { texts: [], keys: [], slots: List.filled(4, 0) } }

internal inline fn Names.position(self, name: Str) -> Size? {
  key = Key.of(name.bytes)
  var slot = @first_slot(key)
  while @slots[slot] != 0 {
    at = @slots[slot] - 1
    if @keys[at].matches(key) and (name.size <= key_bytes or @texts[at] == name) { return at }
    slot = @next_slot(slot)
  }

  none
}

// Adds a name that isn't there yet.
internal fn Names.add(edit self, name: Str) {
  @texts.push(name)
  @keys.push(Key.of(name.bytes))
  if 3 * @keys.size <= @slots.size {
    @place(@keys.size - 1)
  } else {
    @slots = List.filled(2 * @slots.size, 0)
    for at in 0..@keys.size { @place(at) }
  }
}

fn Names.place(edit self, at: Size) {
  var slot = @first_slot(@keys[at])
  while @slots[slot] != 0 { slot = @next_slot(slot) }
  @slots[slot] = at + 1
}

inline fn Names.first_slot(self, key: Key) -> Size {
  hash = mix(mix(key.words[0] ^ u64(key.size)) ^ mix(key.words[1]).rotate_left(21) ^ key.words[2])
  Size(hash.mul_high(u64(@slots.size)))
}

inline fn Names.next_slot(self, slot: Size) -> Size {
  if slot + 1 < @slots.size { slot + 1 } else { 0 }
}

inline fn mix(word: u64) -> u64 { (word ^ (word >> 32)) *% 0x9e37_79b9_7f4a_7c15 }

// The words are the name's start, middle and end, which may overlap.
inline fn Key.of(name: [u8]) -> Key {
  size = name.size
  if size < 8 {
    var word: u64 = 0
    for byte in name { word = (word <<% 8) | u64(byte) }
    return Key { size, words: [word, 0, 0] }
  }

  var middle = name.load_le64((size - 8) / 2)
  if size > key_bytes {
    for at in 8..size - 8 by 8 { middle = mix(middle) ^ name.load_le64(at) }
  }

  Key { size, words: [name.load_le64(0), middle, name.load_le64(size - 8)] }
}

inline fn Key.matches(self, other: Key) -> Bool {
  differences =
    (@words[0] ^ other.words[0]) | (@words[1] ^ other.words[1]) | (@words[2] ^ other.words[2])
  differences | u64(@size ^ other.size) == 0
}
