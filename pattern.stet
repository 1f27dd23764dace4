// Reads a pattern of duties' symbols, 64 days at a time.
import masks
import ./duty { Duty }
import ./word { Word, word_days }

internal type Pattern { words: List<Word> }

// The duty on any day, which is rest outside the pattern.
internal spec fn Pattern.duty(self, day: Int) -> Duty {
  (@words.get(day.floor_div(word_days)) else Word {}).duty(day.floor_mod(word_days))
}

internal spec fn is_symbol(byte: u8) -> Bool {
  any duty: Duty { Int(duty.symbol) == byte }
}

internal data UnknownSymbol { symbol: Char }

// Every symbol is one byte, so a pattern that can be read has a day for each of its bytes.
internal simd fn Pattern.parse(text: Str) -> Pattern fails UnknownSymbol {
  claim succeeds == every byte in text.bytes { is_symbol(byte) }
  claim if succeeds {
    every day, byte in text.bytes { Int(result.duty(day).symbol) == byte }
  }

  var words = List<Word>()
  for start in 0..text.size by word_days {
    invariant every day in 0..min(start, text.size) {
      Int(words[day / word_days].duty(day % word_days).symbol) == text.bytes[day]
    }

    part = text.bytes[start..].first_items(word_days)
    var symbols = [u8(Int(Duty.rest.symbol)); word_days]
    symbols[..part.size].copy_from(part)

    var word = Word {}, unknown = u64.max_value()
    for done, duty in Duty.all {
      invariant every bit in 0..64 {
        if has_bit(unknown, bit) {
          every at in 0..done { Int(Duty.all[at].symbol) != symbols[bit] }
        } else {
          Int(word.duty(bit).symbol) == symbols[bit]
        }
      }

      days = masks.bitmask_x64(bit => symbols[bit] == u8(Int(duty.symbol)))
      word = word.taking(Word.of(duty), days)
      unknown &= ~days
    }

    if unknown != 0 {
      fail UnknownSymbol { symbol: text[start + unknown.trailing_zeros()..].char_list()[0] }
    }

    words.push(word)
  }

  Pattern { words }
}

// Returns the 64 days from any day on. Those outside the pattern are rest.
internal fn Pattern.word_from(self, day: Int) -> Word {
  claim every bit in 0..64 { result.duty(bit) == @duty(day + bit) }

  at = day.floor_div(word_days)
  (@words.get(at) else Word {}).followed_by(
    @words.get(at + 1) else Word {},
    day.floor_mod(word_days),
  )
}
