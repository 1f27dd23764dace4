// One person's bit rows, from the roster's first day to its last.
import ./duty { Duty, DutySet }
import ./span { Stretch, push_runs }
import ./word { Word, bits_between, word_days }

internal data Person { name: Text, known: Stretch, words: List<Word> }

// Returns someone who rests on all the known days, which run to the roster's end.
internal fn Person.new(name: Str, known: Stretch) -> Person {
  words = List.filled_by(known.to.ceil_div(word_days), at => Word { known: mask_of(known, at) })
  Person { name, known, words }
}

// Returns the bits of a row's word that are in the stretch.
inline fn mask_of(days: Stretch, at: Int) -> u64 {
  bits_between(days.from - at * word_days, days.to - at * word_days)
}

internal inline fn Person.duty(self, day: Size) -> Duty {
  @words[day / word_days].duty(day % word_days)
}

// Whether the person is known to have one of the duties on that day.
internal spec fn Person.is_on(self, day: Int, duties: DutySet) -> Bool {
  day >= @known.from and 0 <= day < @words.size * word_days and duties.has(@duty(day))
}

internal fn Person.assign(edit self, days: Stretch, duty: Duty) {
  for at in days.from / word_days..days.to.ceil_div(word_days) {
    @words[at] = @words[at].taking(Word.of(duty), mask_of(days, at))
  }
}

// Returns a word of the rows. Nothing is known of the days outside them.
internal inline fn Person.word(self, at: Int) -> Word { @words.get(at) else Word {} }

// Returns the 64 days from any day on.
internal inline fn Person.word_from(self, day: Int) -> Word {
  at = day.floor_div(word_days)
  @word(at).followed_by(@word(at + 1), day.floor_mod(word_days))
}

// Counts the known days in the stretch whose duty is in the set.
internal inline fn Person.count(self, set: DutySet, days: Stretch) -> Int {
  var count = 0
  for at in days.from / word_days..days.to.ceil_div(word_days) {
    count += (@words[at].select(set) & mask_of(days, at)).count_ones()
  }

  count
}

internal inline fn Person.differs(self, other: Person, days: Stretch) -> Bool {
  for at in days.from / word_days..days.to.ceil_div(word_days) {
    if @words[at].differences(other.words[at]) & mask_of(days, at) != 0 { return true }
  }

  false
}

// Returns the runs of known days, within the stretch, whose duty is in the set.
internal fn Person.runs(self, set: DutySet, days: Stretch) -> List<Stretch> {
  var runs = List<Stretch>()
  for at in days.from / word_days..days.to.ceil_div(word_days) {
    push_runs(edit runs, @word(at).select(set) & mask_of(days, at), at * word_days)
  }

  runs
}

// The days on which two people exchange duties. The stretches may overlap, and the second may be
// empty.
internal data SwapDays { first: Stretch, second: Stretch }

internal spec fn SwapDays.has(self, day: Int) -> Bool {
  @first.from <= day < @first.to or @second.from <= day < @second.to
}

// Returns the shortest stretch that has all of the days.
internal fn SwapDays.hull(self) -> Stretch {
  if @second.is_empty() { return @first }
  Stretch { from: min(@first.from, @second.from), to: max(@first.to, @second.to) }
}

// Returns which of the 64 days from `start` are exchanged.
internal inline fn SwapDays.mask_from(self, start: Int) -> u64 {
  claim every bit in 0..64 { has_bit(result, bit) == @has(start + bit) }

  bits_between(@first.from - start, @first.to - start)
    | bits_between(@second.from - start, @second.to - start)
}

// Returns this person as they'd be with the other's duties on those days.
internal fn Person.taking(self, other: Person, days: SwapDays) -> Person {
  require other.words.size == @words.size
  claim result.known == @known and result.words.size == @words.size
  claim every day in 0..@words.size * word_days {
    result.duty(day) == if days.has(day) { other.duty(day) } else { @duty(day) }
  }

  words = List.filled_by(
    @words.size,
    at => @words[at].taking(other.words[at], days.mask_from(at * word_days)),
  )
  Person { name: @name, known: @known, words }
}
