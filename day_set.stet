// Sets of a roster's days, as bit rows. A row grows when days are set, so an unused one is free.
import ./crew { mask_of }
import ./span { Stretch }
import ./word { all_or_none, blend, word_days }

// No day after the last word is in the set.
internal type DaySet { words: List<u64> }

internal fn DaySet.new() -> DaySet { DaySet { words: [] } }

internal spec fn DaySet.has(self, day: Int) -> Bool {
  day >= 0 and @words.get(day / word_days) is some(word) and has_bit(word, day % word_days)
}

internal fn DaySet.is_unused(self) -> Bool { @words.is_empty() }

internal inline fn DaySet.word(self, at: Size) -> u64 {
  claim every bit in 0..64 { has_bit(result, bit) == @has(at * word_days + bit) }

  @words.get(at) else 0
}

internal fn DaySet.contains(self, day: Size) -> Bool {
  claim result == @has(day)

  (@word(day / word_days) >> (day % word_days)) & 1 == 1
}

// Puts the days in the set, or takes them out.
internal fn DaySet.set(edit self, days: Stretch, is_member: Bool) {
  proved require days.from >= 0
  claim every day: Int {
    @has(day) == if days.has(day) { is_member } else { (old self).has(day) }
  }

  if days.is_empty() { return }
  @words.grow_to(days.end_word(), 0)
  for at in days.first_word()..days.end_word() {
    invariant every day: Int {
      @has(day)
        == if days.has(day) and day < at * word_days { is_member } else { (old self).has(day) }
    }

    @words[at] = blend(mask_of(days, at), all_or_none(is_member), @words[at])
  }
}

// A set of days for each person. It's empty for anyone after the last row.
internal type CrewDays { rows: List<DaySet> }

internal fn CrewDays.new() -> CrewDays { CrewDays { rows: [] } }

internal spec fn CrewDays.has(self, person: Int, day: Int) -> Bool {
  @rows.get(person) is some(row) and row.has(day)
}

internal fn CrewDays.is_unused(self) -> Bool { @rows.is_empty() }

internal inline fn CrewDays.word(self, person: Size, at: Size) -> u64 {
  claim every bit in 0..64 { has_bit(result, bit) == @has(person, at * word_days + bit) }

  if @rows.get(person) is some(row) { row.word(at) } else { 0 }
}

internal fn CrewDays.contains(self, person: Size, day: Size) -> Bool {
  claim result == @has(person, day)

  @rows.get(person) is some(row) and row.contains(day)
}

internal fn CrewDays.set(edit self, person: Size, days: Stretch, is_member: Bool) {
  proved require days.from >= 0
  claim every other: Int {
    every day: Int {
      @has(other, day)
        == if other == person and days.has(day) { is_member } else { (old self).has(other, day) }
    }
  }

  @rows.grow_to(person + 1, DaySet.new())
  @rows[person].set(days, is_member)
}
