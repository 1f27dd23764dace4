// Sixty-four days of one person's rows. The earliest day is the lowest bit.
import ./duty { Duty, DutySet, day_shifts, nights, offshore, work }

internal const word_days = 64
internal type Bit = Int where 0 <= it < word_days

internal data Word { day: u64 = 0, night: u64 = 0, offshore: u64 = 0 }

// Returns a mask of the bits in from..to. Either end may be outside the word.
internal inline fn bits_between(from: Int, to: Int) -> u64 {
  claim every bit in 0..64 { has_bit(result, bit) == (from <= bit < to) } by bits

  bits_below(to) & ~bits_below(from)
}

internal inline fn bits_below(end: Int) -> u64 {
  claim every bit in 0..64 { has_bit(result, bit) == (bit < end) } by bits

  if end <= 0 { 0 } else if end >= word_days { u64.max_value() } else { (u64(1) << end) - 1 }
}

// Takes each bit from `if_set` where the mask has it, and otherwise from `if_clear`.
internal inline fn blend(mask: u64, if_set: u64, if_clear: u64) -> u64 {
  if_clear ^ (mask & (if_set ^ if_clear))
}

internal inline fn all_or_none(is_set: Bool) -> u64 {
  if is_set { u64.max_value() } else { 0 }
}

// Returns 64 days of the same duty.
internal fn Word.of(duty: Duty) -> Word {
  claim every bit in 0..64 { result.duty(bit) == duty }

  Word {
    day: all_or_none(duty.has_day_shift()),
    night: all_or_none(duty.has_night()),
    offshore: all_or_none(duty.is_offshore()),
  }
}

internal inline fn Word.duty(self, bit: Bit) -> Duty {
  Duty.all[Int((@day >> bit) & 1) + 2 * Int((@night >> bit) & 1) + 4 * Int((@offshore >> bit) & 1)]
}

// Returns this word with the other's duties on the masked days.
internal inline fn Word.taking(self, other: Word, days: u64) -> Word {
  claim every bit in 0..64 {
    result.duty(bit) == if has_bit(days, bit) { other.duty(bit) } else { @duty(bit) }
  }

  Word {
    day: blend(days, other.day, @day),
    night: blend(days, other.night, @night),
    offshore: blend(days, other.offshore, @offshore),
  }
}

// Returns the days that aren't rest.
internal inline fn Word.worked(self) -> u64 { @day | @night | @offshore }

// Returns the days on which the two have different duties.
internal inline fn Word.differences(self, other: Word) -> u64 {
  claim every bit in 0..64 { has_bit(result, bit) == (@duty(bit) != other.duty(bit)) }

  (@day ^ other.day) | (@night ^ other.night) | (@offshore ^ other.offshore)
}

// Returns the 64 days that start at a bit of this word, and go on into the next.
internal inline fn Word.followed_by(self, next: Word, start: Bit) -> Word {
  claim every bit in 0..64 {
    result.duty(bit)
      == if start + bit < 64 { @duty(start + bit) } else { next.duty(start + bit - 64) }
  }

  Word {
    day: bits_from(@day, next.day, start),
    night: bits_from(@night, next.night, start),
    offshore: bits_from(@offshore, next.offshore, start),
  }
}

internal inline fn bits_from(word: u64, next: u64, start: Bit) -> u64 {
  claim every bit in 0..64 {
    has_bit(result, bit)
      == if start + bit < 64 { has_bit(word, start + bit) } else { has_bit(next, start + bit - 64) }
  } by bits

  // There are two shifts, because one by 64 isn't allowed.
  (word >> start) | ((next <<% 1) <<% (63 - start))
}

// Looks up all 64 days in a truth table at once.
internal inline fn Word.look_up(self, masks: [u64; 8]) -> u64 {
  claim every bit in 0..64 { has_bit(result, bit) == has_bit(masks[Int(@duty(bit))], bit) }

  ashore = blend(@night, blend(@day, masks[3], masks[2]), blend(@day, masks[1], masks[0]))
  at_sea = blend(@night, blend(@day, masks[7], masks[6]), blend(@day, masks[5], masks[4]))
  blend(@offshore, at_sea, ashore)
}

// Returns the days whose duty is in the set.
internal inline fn Word.select(self, selector: Selector) -> u64 {
  claim every bit in 0..64 { has_bit(result, bit) == selector.set.has(@duty(bit)) }

  match selector.shortcut {
    some(:day) => @day
    some(:night) => @night
    some(:offshore) => @offshore
    some(:any_row) => @worked()
    none => @look_up(selector.masks)
  }
}

// The usual sets need no truth table.
internal type Shortcut = day | night | offshore | any_row

// Whether the rows that a shortcut reads have the duty.
internal spec fn Shortcut.has(self, duty: Duty) -> Bool {
  match self {
    :day => duty.has_day_shift()
    :night => duty.has_night()
    :offshore => duty.is_offshore()
    :any_row => duty is not :rest
  }
}

// A set of duties that's ready to be looked up. Each duty has a mask, which is full if it's in the
// set.
internal type Selector {
  internal readonly set: DutySet,
  internal readonly masks: [u64; 8],
  internal readonly shortcut: Shortcut?,
}
  claim every duty: Duty { @masks[Int(duty)] == all_or_none(@set.has(duty)) }
  claim if @shortcut is some(rows) {
    every duty: Duty { rows.has(duty) == @set.has(duty) }
  }

internal fn Selector.of(set: DutySet) -> Selector {
  claim result.set == set

  masks = [
    mask_for(set, :rest),
    mask_for(set, :day),
    mask_for(set, :night),
    mask_for(set, :double),
    mask_for(set, :offshore_no_shift),
    mask_for(set, :offshore_day),
    mask_for(set, :offshore_night),
    mask_for(set, :offshore_double),
  ]

  Selector { set, masks, shortcut: shortcut_to(set) }
}

inline fn mask_for(set: DutySet, duty: Duty) -> u64 { all_or_none(set.has(duty)) }

inline fn shortcut_to(set: DutySet) -> Shortcut? {
  claim if result is some(rows) {
    every duty: Duty { rows.has(duty) == set.has(duty) }
  }

  if set == day_shifts { return :day }
  if set == nights { return :night }
  if set == offshore { return :offshore }
  if set == work { :any_row } else { none }
}
