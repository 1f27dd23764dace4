// Sixty-four days of one person's rows. The earliest day is the lowest bit.
import ./duty { Duty, DutySet }

internal const word_days = 64
internal type Bit = Int where 0 <= it < word_days

// `known` has the days that the roster has a duty for. The rest are before the person's history, or
// after the roster's end.
internal data Word { day: u64 = 0, night: u64 = 0, offshore: u64 = 0, known: u64 = 0 }

// Returns a mask of the bits in from..to. Either end may be outside the word.
internal inline fn bits_between(from: Int, to: Int) -> u64 {
  claim every bit in 0..64 { has_bit(result, bit) == (from <= bit < to) } by bits

  bits_below(to) & ~bits_below(from)
}

internal inline fn bits_below(end: Int) -> u64 {
  if end <= 0 { 0 } else if end >= word_days { u64.max_value() } else { (u64(1) << end) - 1 }
}

// Takes each bit from `if_set` where the mask has it, and otherwise from `if_clear`.
internal inline fn blend(mask: u64, if_set: u64, if_clear: u64) -> u64 {
  if_clear ^ (mask & (if_set ^ if_clear))
}

internal inline fn all_or_none(is_set: Bool) -> u64 {
  if is_set { u64.max_value() } else { 0 }
}

// Returns 64 known days of the same duty.
internal fn Word.of(duty: Duty) -> Word {
  claim every bit in 0..64 { result.duty(bit) == duty }

  Word {
    day: all_or_none(duty.has_day_shift()),
    night: all_or_none(duty.has_night()),
    offshore: all_or_none(duty.is_offshore()),
    known: u64.max_value(),
  }
}

internal inline fn Word.duty(self, bit: Bit) -> Duty {
  Duty.all[Int((@day >> bit) & 1) + 2 * Int((@night >> bit) & 1) + 4 * Int((@offshore >> bit) & 1)]
}

// Returns this word with the other's duties on the masked days.
internal inline fn Word.taking(self, other: Word, days: u64) -> Word {
  claim every bit in 0..64 {
    result.duty(bit) == if has_bit(days, bit) { other.duty(bit) } else { @duty(bit) }
  }

  claim result.known == @known

  Word {
    day: blend(days, other.day, @day),
    night: blend(days, other.night, @night),
    offshore: blend(days, other.offshore, @offshore),
    known: @known,
  }
}

// Returns the days on which the two have different duties.
internal inline fn Word.differences(self, other: Word) -> u64 {
  claim every bit in 0..64 { has_bit(result, bit) == (@duty(bit) != other.duty(bit)) }

  (@day ^ other.day) | (@night ^ other.night) | (@offshore ^ other.offshore)
}

// Returns the 64 days that start at a bit of this word, and go on into the next.
internal inline fn Word.followed_by(self, next: Word, start: Bit) -> Word {
  Word {
    day: bits_from(@day, next.day, start),
    night: bits_from(@night, next.night, start),
    offshore: bits_from(@offshore, next.offshore, start),
    known: bits_from(@known, next.known, start),
  }
}

inline fn bits_from(word: u64, next: u64, start: Bit) -> u64 {
  claim every bit in 0..64 {
    has_bit(result, bit)
      == if start + bit < 64 { has_bit(word, start + bit) } else { has_bit(next, start + bit - 64) }
  } by bits

  // There are two shifts, because one by 64 isn't allowed.
  (word >> start) | ((next <<% 1) <<% (63 - start))
}

// Returns the known days whose duty is in the set, by looking up all 64 in its truth table at once.
internal inline fn Word.select(self, set: DutySet) -> u64 {
  claim every bit in 0..64 {
    has_bit(result, bit) == (has_bit(@known, bit) and set.has(@duty(bit)))
  }

  onshore = blend(@night, @by_day(set, :double, :night), @by_day(set, :day, :rest))
  offshore = blend(
    @night,
    @by_day(set, :offshore_double, :offshore_night),
    @by_day(set, :offshore_day, :offshore_no_shift),
  )

  @known & blend(@offshore, offshore, onshore)
}

inline fn Word.by_day(self, set: DutySet, with_day_shift: Duty, without: Duty) -> u64 {
  blend(@day, all_or_none(set.has(with_day_shift)), all_or_none(set.has(without)))
}
