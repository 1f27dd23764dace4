// Sixty-four days of sixteen rows, side by side. Each row is a lane, so every operation is a few
// vector instructions. A longer row is read a word at a time, from its earliest days on.
import masks
import ./duty { DutySet }
import ./history { History, Reading }
import ./word { Bit, Selector, Word, bits_below, blend, word_days }

internal const lanes = 16
internal type Lane = Int where 0 <= it < lanes

// A number for each lane.
internal type Counts = [Int; lanes]

internal data Bits<n> { words: [u64; n] = [0; n] }

internal spec fn Bits.has<n>(self, lane: Int, bit: Int) -> Bool {
  0 <= lane < n and has_bit(@words[lane], bit)
}

// Whether a lane marks just the days with those duties, of the history's 64 from `start`.
internal spec fn Bits.picks<n>(
  self,
  lane: Int,
  history: History,
  duties: DutySet,
  start: Int,
) -> Bool {
  every bit in 0..64 { @has(lane, bit) == history.has(duties, start + bit) }
}

internal type Marks = Bits<lanes>

// Both sides of sixteen swaps, with the people in the first half and their partners in the second.
internal const side_lanes = 2 * lanes
internal type Sides = Bits<side_lanes>

internal inline fn sides_of(people: Marks, partners: Marks) -> Sides {
  claim every lane in 0..lanes {
    result.words[lane] == people.words[lane] and result.words[lanes + lane] == partners.words[lane]
  }

  var words = [u64(0); side_lanes]
  for lane in 0..lanes { words[lane] = people.words[lane] }
  for lane in 0..lanes { words[lanes + lane] = partners.words[lane] }
  Sides { words }
}

internal inline fn either_side(sides: Sides) -> Marks {
  claim every lane in 0..lanes {
    every bit in 0..64 {
      result.has(lane, bit) == (sides.has(lane, bit) or sides.has(lanes + lane, bit))
    }
  }

  Marks.of(lane => sides.words[lane] | sides.words[lanes + lane])
}

internal inline fn Bits.of<n>(word: fn(Int) -> u64) -> Bits<n> {
  var words = [u64(0); n]
  for lane in 0..n { words[lane] = word(lane) }
  Bits { words }
}

// Going a lane at a time stores straight from the registers, where an assignment goes by the stack.
internal inline fn Bits.store<n>(edit self, marks: Bits<n>) {
  claim self == marks

  for lane in 0..n { @words[lane] = marks.words[lane] }
}

internal inline fn counts_of(count: fn(Lane) -> Int) -> Counts {
  var counts = [0; lanes]
  for lane in 0..lanes { counts[lane] = count(lane) }
  counts
}

internal inline fn Bits.both<n>(self, other: Bits<n>) -> Bits<n> {
  claim every lane in 0..n {
    every bit in 0..64 {
      result.has(lane, bit) == (@has(lane, bit) and other.has(lane, bit))
    }
  }

  Bits<n>.of(lane => @words[lane] & other.words[lane])
}

internal inline fn Bits.either<n>(self, other: Bits<n>) -> Bits<n> {
  claim every lane in 0..n {
    every bit in 0..64 {
      result.has(lane, bit) == (@has(lane, bit) or other.has(lane, bit))
    }
  }

  Bits<n>.of(lane => @words[lane] | other.words[lane])
}

internal inline fn Bits.without<n>(self, other: Bits<n>) -> Bits<n> {
  claim every lane in 0..n {
    every bit in 0..64 {
      result.has(lane, bit) == (@has(lane, bit) and not other.has(lane, bit))
    }
  }

  Bits<n>.of(lane => @words[lane] & ~other.words[lane])
}

// Marks each day that comes the given number of days after a marked one in the same word.
internal inline fn Bits.later<n>(self, days: Bit) -> Bits<n> {
  claim every lane in 0..n {
    every bit in 0..64 { result.has(lane, bit) == @has(lane, bit - days) }
  }

  Bits<n>.of(lane => @words[lane] <<% days)
}

internal inline fn Bits.earlier<n>(self, days: Bit) -> Bits<n> {
  claim every lane in 0..n {
    every bit in 0..64 { result.has(lane, bit) == @has(lane, bit + days) }
  }

  Bits<n>.of(lane => @words[lane] >> days)
}

// Returns these marks with the other's on the masked days.
internal inline fn Bits.taking<n>(self, other: Bits<n>, days: Bits<n>) -> Bits<n> {
  claim every lane in 0..n {
    every bit in 0..64 {
      result.has(lane, bit)
        == if days.has(lane, bit) { other.has(lane, bit) } else { @has(lane, bit) }
    }
  }

  Bits<n>.of(lane => blend(days.words[lane], other.words[lane], @words[lane]))
}

// Returns a bit for each lane that has a mark.
internal inline fn marked_lanes(marks: Marks) -> u64 {
  claim every lane in 0..64 {
    has_bit(result, lane) == (lane < lanes and marks.words[lane] != 0)
  }

  masks.bitmask_x16(lane => marks.words[lane] != 0)
}

// Whether any, or all, of a lane's bits in from..to are marked. None is outside the word.
internal spec fn Bits.has_any<n>(self, lane: Int, from: Int, to: Int) -> Bool {
  any bit in from..to { @has(lane, bit) }
}

internal spec fn Bits.has_all<n>(self, lane: Int, from: Int, to: Int) -> Bool {
  every bit in from..to { @has(lane, bit) }
}

// Which of a window's days have to be marked.
type Quantifier = any_day | every_day

spec fn Bits.meets<n>(self, quantifier: Quantifier, lane: Int, last: Int, window: Int) -> Bool {
  match quantifier {
    :any_day => @has_any(lane, last - window + 1, last + 1)
    :every_day => @has_all(lane, last - window + 1, last + 1)
  }
}

// Doubles the days that each bit stands for until they fill the window, or the word. The last step
// overlaps.
inline fn Bits.widen<n>(self, window: Int, quantifier: Quantifier) -> Bits<n> {
  claim if window >= 1 {
    every lane in 0..n {
      every bit in 0..64 {
        result.has(lane, bit) == @meets(quantifier, lane, bit, min(window, word_days))
      }
    }
  }

  days = min(window, word_days)
  var rows = self, covered = 1
  while covered < days {
    invariant 1 <= covered <= max(days, 1)
    invariant every lane in 0..n {
      every bit in 0..64 {
        rows.has(lane, bit) == @meets(quantifier, lane, bit, covered)
      }
    }

    decreases days - covered

    step = min(covered, days - covered)
    rows = if quantifier is :any_day {
      rows.either(rows.later(step))
    } else {
      rows.both(rows.later(step))
    }

    covered += step
  }

  rows
}

// Marks each day that ends a window in which some day of this word is marked.
internal inline fn Bits.any_in<n>(self, window: Int) -> Bits<n> {
  claim if window >= 1 {
    every lane in 0..n {
      every bit in 0..64 {
        result.has(lane, bit) == @has_any(lane, bit - window + 1, bit + 1)
      }
    }
  }

  @widen(window, :any_day)
}

// Marks each day that ends a window in which every day is marked, and is in this word.
internal inline fn Bits.all_in<n>(self, window: Bit) -> Bits<n> {
  claim if window >= 1 {
    every lane in 0..n {
      every bit in 0..64 {
        result.has(lane, bit) == @has_all(lane, bit - window + 1, bit + 1)
      }
    }
  }

  @widen(window, :every_day)
}

// Whether a day is marked in a longer row. Day 0 is the first word's lowest bit.
internal spec fn has_mark(row: [Marks], lane: Int, day: Int) -> Bool {
  day >= 0 and row.get(day / word_days) is some(marks) and marks.has(lane, day % word_days)
}

internal spec fn has_any_mark(row: [Marks], lane: Int, from: Int, to: Int) -> Bool {
  any day in from..to { has_mark(row, lane, day) }
}

internal spec fn has_all_marks(row: [Marks], lane: Int, from: Int, to: Int) -> Bool {
  every day in from..to { has_mark(row, lane, day) }
}

// Adding a word to a row leaves its earlier days as they were.
internal proof fn marks_are_added(row: [Marks], marks: Marks, lane: Int, day: Int) {
  about has_mark(row + [marks], lane, day)
  claim has_mark(row + [marks], lane, day)
    == (has_mark(row, lane, day) or marks.has(lane, day - row.size * word_days))
}

// A window that ends in a row's newest word has a part in that word, and a part before it.
proof fn window_splits(row: [Marks], marks: Marks, lane: Int, bit: Int, window: Int) {
  require 0 <= bit < 64, window >= 1

  spec start = row.size * word_days
  spec from = start + bit - window + 1
  claim has_any_mark(row + [marks], lane, from, start + bit + 1)
    == (has_any_mark(row, lane, from, start) or marks.has_any(lane, bit - window + 1, bit + 1))
  claim has_all_marks(row + [marks], lane, from, start + bit + 1)
    == (has_all_marks(row, lane, from, start)
      and marks.has_all(lane, max(bit - window + 1, 0), bit + 1))

  prove every at in 0..64 {
    has_mark(row + [marks], lane, start + at) == marks.has(lane, at)
  }
}

// Finds the windows in which some day is marked. `left` is how many days of the next word end a
// window that has a mark from the words before it.
internal type MarkDetector {
  left: Counts = [0; lanes],
  internal readonly seen: ProofOnly<List<Marks>> = proof_only([]),
}

// Whether it's ready to go on with windows of that length.
internal spec fn MarkDetector.is_for(self, window: Int) -> Bool {
  end = @seen.size * word_days
  window >= 1 and every lane in 0..lanes {
    last = end + @left[lane] - window
    @left[lane] < window
      and (@left[lane] <= 0 or has_mark(@seen, lane, last))
      and not has_any_mark(@seen, lane, max(last, end - window) + 1, end)
  }
}

internal fn MarkDetector.new() -> MarkDetector { MarkDetector {} }

internal inline fn MarkDetector.any_in(edit self, marks: Marks, window: Int) -> Marks {
  spec start = old @seen.size * word_days
  claim @seen == old @seen + [marks]
  claim if (old self).is_for(window) { @is_for(window) }
  claim every lane in 0..lanes {
    every bit in 0..64 {
      if (old self).is_for(window) {
        result.has(lane, bit)
          == has_any_mark(@seen, lane, start + bit - window + 1, start + bit + 1)
      }
    }
  } by {
    window_splits(old @seen, marks, lane, bit, window)
  }

  carried = Marks.of(lane => bits_below(@left[lane]))
  @left = counts_of(lane => {
    word = marks.words[lane]
    if word == 0 { @left[lane] - word_days } else { window - 1 - word.leading_zeros() }
  })

  @seen = proof_only(@seen + [marks])
  marks.any_in(window).either(carried)
}

// Finds the windows in which every day is marked. `run` is how many marked days in a row come just
// before the next word.
internal type RunDetector {
  run: Counts = [0; lanes],
  internal readonly seen: ProofOnly<List<Marks>> = proof_only([]),
}
  claim every lane in 0..lanes {
    end = @seen.size * word_days
    @run[lane] >= 0
      and has_all_marks(@seen, lane, end - @run[lane], end)
      and not has_mark(@seen, lane, end - @run[lane] - 1)
  }

internal fn RunDetector.new() -> RunDetector { RunDetector {} }

internal inline fn RunDetector.all_in(edit self, marks: Marks, window: Int) -> Marks {
  spec start = old @seen.size * word_days
  claim @seen == old @seen + [marks]
  claim every lane in 0..lanes {
    every bit in 0..64 {
      if window >= 1 {
        result.has(lane, bit)
          == has_all_marks(@seen, lane, start + bit - window + 1, start + bit + 1)
      }
    }
  } by {
    window_splits(old @seen, marks, lane, bit, window)
  }

  gaps = Marks.of(lane => ~marks.words[lane])
  too_soon = Marks.of(lane => bits_below(window - 1 - @run[lane]))
  @run = counts_of(lane => {
    word = gaps.words[lane]
    if word == 0 { @run[lane] + word_days } else { word.leading_zeros() }
  })

  @seen = proof_only(@seen + [marks])
  spoiled = gaps.any_in(window)
  Marks.of(lane => ~(spoiled.words[lane] | too_soon.words[lane]))
}

// Marks each day that comes straight after `days` marked ones in a row.
internal inline fn RunDetector.days_after(edit self, marks: Marks, days: Int) -> Marks {
  proved require days >= 1
  spec start = old @seen.size * word_days
  claim @seen == old @seen + [marks]
  claim every lane in 0..lanes {
    every bit in 0..64 {
      result.has(lane, bit) == has_all_marks(@seen, lane, start + bit - days, start + bit)
    }
  }

  carried = Marks.of(lane => if @run[lane] >= days { 1 } else { 0 })
  @all_in(marks, days).later(1).either(carried)
}

// Whether the run of marks that leads up to a day has one that the other row lacks.
internal spec fn is_longer_run(row: [Marks], other: [Marks], lane: Int, end: Int) -> Bool {
  any day in 0..end {
    has_all_marks(row, lane, day, end) and not has_mark(other, lane, day)
  }
}

// Given the next word of two rows, marks each day that a longer run leads up to in this one than in
// the other. Neither detector moves on.
internal inline fn RunDetector.outruns(
  self,
  marks: Marks,
  other: RunDetector,
  others: Marks,
) -> Marks {
  proved require other.seen.size == @seen.size
  claim every lane in 0..lanes {
    every bit in 0..64 {
      result.has(lane, bit)
        == is_longer_run(@seen + [marks], other.seen + [others], lane, @seen.size * word_days + bit)
    }
  }

  carried = Marks.of(k => carries(marks.words[k], others.words[k], @run[k] > other.run[k]))
  prove every lane in 0..lanes {
    every bit in 0..64 {
      carried.has(lane, bit)
        == is_longer_run(@seen + [marks], other.seen + [others], lane, @seen.size * word_days + bit)
    }
  } by {
    longer_run_is_carried_in(self, other, lane)
    longer_run_stays(@seen, marks, other.seen, others, lane, @seen.size * word_days)
    carries_are_longer_runs(@seen, marks, other.seen, others, carried.words[lane], lane, bit)
  }

  carried
}

// Returns the carries into each bit of a sum. One begins at each bit of a run that the others lack,
// and goes on to the end of that run.
inline fn carries(runs: u64, others: u64, is_carried_in: Bool) -> u64 {
  claim has_bit(result, 0) == is_carried_in and are_carries(result, runs, others) by bits

  added = runs & ~others
  (runs +% added +% u64(is_carried_in)) ^ runs ^ added
}

spec fn are_carries(carried: u64, runs: u64, others: u64) -> Bool {
  every bit in 0..63 {
    has_bit(carried, bit + 1)
      == (has_bit(runs, bit) and (has_bit(carried, bit) or not has_bit(others, bit)))
  }
}

proof fn longer_run_is_carried_in(one: RunDetector, other: RunDetector, lane: Int) {
  require other.seen.size == one.seen.size, 0 <= lane < lanes

  spec end = one.seen.size * word_days
  claim is_longer_run(one.seen, other.seen, lane, end) == (one.run[lane] > other.run[lane])
}

// Later words don't change the runs that lead up to a day.
internal proof fn longer_run_stays(
  row: [Marks],
  marks: Marks,
  other: [Marks],
  others: Marks,
  lane: Int,
  end: Int,
) {
  require other.size == row.size, end <= row.size * word_days
  claim is_longer_run(row + [marks], other + [others], lane, end)
    == is_longer_run(row, other, lane, end)
}

proof fn longer_run_goes_on(row: [Marks], other: [Marks], lane: Int, day: Int) {
  claim is_longer_run(row, other, lane, day + 1)
    == (has_mark(row, lane, day)
      and (is_longer_run(row, other, lane, day) or not has_mark(other, lane, day)))
}

proof fn carries_are_longer_runs(
  row: [Marks],
  marks: Marks,
  other: [Marks],
  others: Marks,
  carried: u64,
  lane: Int,
  bit: Int,
) {
  spec start = row.size * word_days

  require other.size == row.size, 0 <= lane < lanes, 0 <= bit < 64
  require are_carries(carried, marks.words[lane], others.words[lane]),
    has_bit(carried, 0) == is_longer_run(row + [marks], other + [others], lane, start)

  claim has_bit(carried, bit) == is_longer_run(row + [marks], other + [others], lane, start + bit)

  if bit > 0 {
    carries_are_longer_runs(row, marks, other, others, carried, lane, bit - 1)
    longer_run_goes_on(row + [marks], other + [others], lane, start + bit - 1)
  }
}

// Sixty-four days of sixteen people's duties. `known` leaves out the days before a person's history
// and after the roster's end, which are clear in the other rows.
internal data Duties {
  day: Marks = Marks {},
  night: Marks = Marks {},
  offshore: Marks = Marks {},
  known: Marks = Marks {},
}

internal inline fn Duties.word(self, lane: Lane) -> Word {
  Word { day: @day.words[lane], night: @night.words[lane], offshore: @offshore.words[lane] }
}

// Whether a day is known, or else clear in every row as it should be.
internal spec fn Duties.is_clear(self, lane: Lane, bit: Bit) -> Bool {
  @known.has(lane, bit) or @word(lane).duty(bit) is :rest
}

// Whether a lane has the history's 64 days from `start`.
internal spec fn Duties.shows(self, lane: Int, history: History, start: Int) -> Bool {
  0 <= lane < lanes and every bit in 0..64 {
    @known.has(lane, bit) == (history.duty(start + bit) is not none)
      and @word(lane).duty(bit) == (history.duty(start + bit) else :rest)
  }
}

internal spec fn Duties.shows_each(self, readings: [Reading], day: Int) -> Bool {
  every lane, each in readings { @shows(lane, each.history, each.origin + day) }
}

// Returns these duties with the other's on the masked days.
internal inline fn Duties.taking(self, other: Duties, days: Marks) -> Duties {
  claim result.known == @known
  claim every lane in 0..lanes {
    every bit in 0..64 {
      result.word(lane).duty(bit)
        == if days.has(lane, bit) { other.word(lane).duty(bit) } else { @word(lane).duty(bit) }
    }
  }

  Duties {
    day: @day.taking(other.day, days),
    night: @night.taking(other.night, days),
    offshore: @offshore.taking(other.offshore, days),
    known: @known,
  }
}

// Marks the known days whose duty is in the set.
internal inline fn Duties.select(self, selector: Selector) -> Marks {
  claim every lane in 0..lanes {
    every bit in 0..64 {
      if @is_clear(lane, bit) {
        result.has(lane, bit) == (@known.has(lane, bit) and selector.set.has(@word(lane).duty(bit)))
      }
    }
  }

  match selector.shortcut {
    some(:day) => @day
    some(:night) => @night
    some(:offshore) => @offshore
    some(:any_row) => @day.either(@night).either(@offshore)
    none => Marks.of(lane => @word(lane).look_up(selector.masks) & @known.words[lane])
  }
}
