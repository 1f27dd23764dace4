// One person's bit rows, from the roster's first day to its last.
import ./duty { Duty }
import ./span { Stretch }
import ./word { Word, bits_between, word_days }

internal data Person { name: Text, known: Stretch, words: List<Word> }

// Returns someone who rests on all the known days, which run to the roster's end.
internal fn Person.new(name: Str, known: Stretch) -> Person {
  words = List.filled_by(known.to.ceil_div(word_days), at => Word { known: mask_of(known, at) })
  Person { name, known, words }
}

// Returns the bits of a row's word that are in the stretch.
inline fn mask_of(days: Stretch, at: Int) -> u64 {
  bits_between(days.from - at * word_days, days.to - at * word_days)
}

internal inline fn Person.duty(self, day: Size) -> Duty {
  @words[day / word_days].duty(day % word_days)
}

internal fn Person.assign(edit self, days: Stretch, duty: Duty) {
  for at in days.from / word_days..days.to.ceil_div(word_days) {
    @words[at] = @words[at].taking(Word.of(duty), mask_of(days, at))
  }
}
