// Many bit rows of the same length, side by side. Every operation works on all the days of all the
// rows at once, and takes the days before a row's start to be clear.
import ./duty { DutySet }
import ./span { Stretch, push_runs }
import ./word { Bit, Word, word_days }

internal type Lanes = Int where 1 <= it <= 1 << 32

// Each row is a lane, and its word number `at` is words[at * lanes + lane]. A shift then reads at a
// fixed distance, and no row's bits can reach another's, so each operation is a flat vector loop.
internal data Sheet { lanes: Lanes, words: List<u64> }

// People's duties, laid out like a sheet.
internal data Duties { lanes: Lanes, words: List<Word> }

// Returns how many rows of that many words to put in one sheet, so that a rule's sheets stay in the
// cache together.
internal fn lanes_for(row_words: Int) -> Lanes {
  require row_words >= 1

  max(512 / row_words, 1)
}

// Marks the known days whose duty is in the set.
internal simd fn Duties.select(self, set: DutySet) -> Sheet {
  Sheet { lanes: @lanes, words: @words.map(word => word.select(set)) }
}

// Returns the runs of marked days in one row, in order.
internal fn Sheet.runs(self, lane: Size) -> List<Stretch> {
  var runs = List<Stretch>()
  for at in 0..@words.size / @lanes {
    push_runs(edit runs, @words[at * @lanes + lane], at * word_days)
  }

  runs
}

internal fn Sheet.has_marks(self, lane: Size) -> Bool {
  var marks: u64 = 0
  for at in lane..@words.size by @lanes { marks |= @words[at] }
  marks != 0
}

internal fn Sheet.clear(self) -> Sheet {
  Sheet { lanes: @lanes, words: List.filled(@words.size, 0) }
}

// Moves a word's days later, and fills the gap with the last days of the word before it.
inline fn shift_in(word: u64, previous: u64, by: Bit) -> u64 {
  claim every bit in 0..64 {
    has_bit(result, bit)
      == if bit >= by { has_bit(word, bit - by) } else { has_bit(previous, bit - by + 64) }
  } by bits

  // There are two shifts, because one by 64 isn't allowed.
  (word <<% by) | ((previous >> 1) >> (63 - by))
}

// Marks each day that comes the given number of days after a marked one.
internal simd fn Sheet.later(self, days: Size) -> Sheet {
  var moved = @clear()
  by: Bit = days % word_days
  skipped = days / word_days * @lanes
  if skipped >= @words.size { return moved }

  from = @words[..@words.size - skipped]
  edit to = moved.words[skipped..]
  for i in 0..@lanes { to[i] = shift_in(from[i], 0, by) }
  for i in @lanes..from.size { to[i] = shift_in(from[i], from[i - @lanes], by) }
  moved
}

internal simd fn Sheet.both(take self, other: Sheet) -> Sheet {
  require other.words.size == @words.size

  for i in 0..@words.size { @words[i] &= other.words[i] }
  self
}

internal simd fn Sheet.either(take self, other: Sheet) -> Sheet {
  require other.words.size == @words.size

  for i in 0..@words.size { @words[i] |= other.words[i] }
  self
}

internal simd fn Sheet.without(take self, other: Sheet) -> Sheet {
  require other.words.size == @words.size

  for i in 0..@words.size { @words[i] &= ~other.words[i] }
  self
}

// The run detector. It marks each day that ends a window in which every day is marked.
internal fn Sheet.all_in(take self, window: Size) -> Sheet {
  @widen(window, (take rows, earlier) => rows.both(earlier))
}

// Marks each day that ends a window in which some day is marked.
internal fn Sheet.any_in(take self, window: Size) -> Sheet {
  @widen(window, (take rows, earlier) => rows.either(earlier))
}

// Doubles the days that each bit stands for until they fill the window. The last step overlaps.
fn Sheet.widen(take self, window: Size, join: fn(take Sheet, Sheet) -> Sheet) -> Sheet {
  require window >= 1

  var rows = self, covered = 1
  while covered < window {
    decreases window - covered

    step = min(covered, window - covered)
    earlier = rows.later(step)
    rows = join(rows, earlier)
    covered += step
  }

  rows
}
