// Reads a pattern of duties' symbols, 64 days at a time.
import masks
import ./duty { Duty }
import ./word { Word, word_days }

internal type Pattern { words: List<Word> }

internal data UnknownSymbol { symbol: Char }

// Every symbol is one byte, so a pattern that can be read has a day for each of its bytes.
internal simd fn Pattern.parse(text: Str) -> Pattern fails UnknownSymbol {
  var words = List<Word>()
  for start in 0..text.size by word_days {
    part = text.bytes[start..].first_items(word_days)
    var symbols = [u8(Int(Duty.rest.symbol)); word_days]
    symbols[..part.size].copy_from(part)

    var word = Word {}, unknown = u64.max_value()
    for duty in Duty.all {
      days = masks.bitmask_x64(bit => symbols[bit] == u8(Int(duty.symbol)))
      word = word.taking(Word.of(duty), days)
      unknown &= ~days
    }

    if unknown != 0 {
      fail UnknownSymbol { symbol: text[start + unknown.trailing_zeros()..].char_list()[0] }
    }

    words.push(word)
  }

  Pattern { words }
}

// Returns the 64 days from any day on. Those outside the pattern are rest.
internal fn Pattern.word_from(self, day: Int) -> Word {
  at = day.floor_div(word_days)
  (@words.get(at) else Word {}).followed_by(
    @words.get(at + 1) else Word {},
    day.floor_mod(word_days),
  )
}
