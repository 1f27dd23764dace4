// A number for each of 64 days in every lane, with each binary digit in a word of its own. One
// operation on a digit's word works on that digit for all of the days.
import ./marks { Bits, Counts, Marks, Sides, counts_of }
import ./word { Bit, all_or_none, word_days }

// Rolling sums, for one word of days at a time. Each is kept as its difference from the total just
// before the word, so the work for a word is the same for any length of window.
internal type RollingSums {
  start: Counts,
  digits: List<Marks>,  // They're in two's complement, and the lowest comes first.
  size: Int,
} where 1 <= size <= digits.size

internal fn RollingSums.new() -> RollingSums {
  RollingSums { start: counts_of(_ => 0), digits: [Marks {}], size: 1 }
}

// Begins a row, given the total of the window that ends just before its first word.
internal inline fn RollingSums.restart(edit self, totals: Counts) {
  @start = totals
  @digits[0].store(Marks {})
  @size = 1
}

// Moves on to the next word. For each of a day's digits, `digit` gives the days that enter the
// window and those that leave it. No total may differ from another in the word by more than
// `range`.
internal inline fn RollingSums.advance(
  edit self,
  places: Int,
  range: Int,
  digit: fn(Int) -> (Marks, Marks),
) {
  require range >= 1, 1 <= places <= range.bit_width()

  @start = @last()
  most = range.bit_width() + 1
  if @digits.size < most { @digits.grow_to(most, Marks {}) }
  edit digits = @digits[..most]
  var borrow = Marks {}
  for place, edit change in digits[..places] {
    (entering, leaving) = digit(place)
    change.store(Marks.of(k => entering.words[k] ^ leaving.words[k] ^ borrow.words[k]))
    borrow = Marks.of(k => full_adder(~entering.words[k], leaving.words[k], borrow.words[k]).1)
  }

  // Each day's change becomes the sum of the changes up to it, in six doublings.
  var size = places + 1, sign = copy borrow
  for doubling in 0..6 {
    days = 1 << doubling
    var carry = Marks {}
    for edit change in digits[..size - 1] { add_earlier(edit change, days, edit carry) }

    // The sign stands for every digit above it too.
    if size < most {
      var top = copy sign
      add_earlier(edit top, days, edit carry)
      digits[size - 1].store(top)
      size += 1
    }

    add_earlier(edit sign, days, edit carry)
  }

  digits[size - 1].store(sign)
  @size = size
}

// Adds a digit and a carry to this digit, and leaves the carry for the next.
inline fn add_digit<n>(edit digit: Bits<n>, other: Bits<n>, edit carry: Bits<n>) {
  for k in 0..n {
    (digit.words[k], carry.words[k]) = full_adder(digit.words[k], other.words[k], carry.words[k])
  }
}

// Adds to each day's digit the one from that many days before it.
inline fn add_earlier<n>(edit digit: Bits<n>, days: Bit, edit carry: Bits<n>) {
  for k in 0..n {
    word = digit.words[k]
    (digit.words[k], carry.words[k]) = full_adder(word, word <<% days, carry.words[k])
  }
}

// Adds three bits in each of 64 columns, and returns the totals' low and high digits.
inline fn full_adder(a: u64, b: u64, c: u64) -> (u64, u64) {
  claim every bit in 0..64 {
    Int(has_bit(result.0, bit)) + 2 * Int(has_bit(result.1, bit))
      == Int(has_bit(a, bit)) + Int(has_bit(b, bit)) + Int(has_bit(c, bit))
  } by bits

  (a ^ b ^ c, (a & b) | (c & (a ^ b)))
}

// Returns the totals on the word's last day.
inline fn RollingSums.last(self) -> Counts {
  var change = counts_of(k => Int.wrap(@digits[@size - 1].words[k]) >> (word_days - 1))
  for digit in reverse @digits[..@size - 1] {
    change = counts_of(k => (change[k] <<% 1) | Int(digit.words[k] >> (word_days - 1)))
  }

  counts_of(k => @start[k] + change[k])
}

// Marks the days whose total is more than their lane's limit.
internal inline fn RollingSums.over(self, limits: Counts) -> Marks {
  top = @size - 1
  highest = Int.max_value() >> (63 - top)

  // Every change is above the lowest number that the digits can hold, and none is above the
  // highest. So a limit beyond those gives the same answers as they do.
  room = counts_of(k => max(min(limits[k] - @start[k], highest), ~highest))

  // A higher digit that differs from the limit's overrules all those below it.
  var is_over = Marks {}
  for place in 0..top {
    is_over = Marks.of(k => {
      full_adder(
        is_over.words[k],
        @digits[place].words[k],
        all_or_none((room[k] >> place) & 1 == 0),
      ).1
    })
  }

  Marks.of(k => full_adder(is_over.words[k], ~@digits[top].words[k], all_or_none(room[k] < 0)).1)
}

// Returns each lane's highest total in the word.
internal inline fn RollingSums.highest(self) -> Counts {
  // Going down from the sign, it keeps just the days that are still in the lead.
  sign = @digits[@size - 1]
  var leading = Marks.of(k => if ~sign.words[k] == 0 { sign.words[k] } else { ~sign.words[k] })
  var change = counts_of(k => if ~sign.words[k] == 0 { -1 } else { 0 })
  for digit in reverse @digits[..@size - 1] {
    ahead = leading.both(digit)
    leading = Marks.of(k => if ahead.words[k] == 0 { leading.words[k] } else { ahead.words[k] })
    change = counts_of(k => (change[k] <<% 1) | if ahead.words[k] == 0 { 0 } else { 1 })
  }

  counts_of(k => @start[k] + change[k])
}

// Rolling sums within a single word, which take the days before it to be empty. The lowest digit
// comes first, and `size` of the totals' digits are in use.
internal type WindowSums { weights: List<Sides>, totals: List<Sides>, size: Size }

internal fn WindowSums.new() -> WindowSums { WindowSums { weights: [], totals: [], size: 0 } }

// Adds up the window that ends on each day, given the digits of each day's number.
//
// It reads the window's length from its top bit down. Each bit doubles the days that are covered,
// and a set bit adds one more, so a window of n days takes at most 2 log n additions.
internal inline fn WindowSums.fill(
  edit self,
  places: Size,
  window: Int,
  heaviest: Int,
  digit: fn(Int) -> Sides,
) {
  require 1 <= window < word_days, heaviest >= 1

  room = (heaviest * window).bit_width() + 1
  if @totals.size < room {
    @weights.grow_to(room, Sides {})
    @totals.grow_to(room, Sides {})
  }

  edit weights = @weights[..places]
  edit totals = @totals[..room]
  for place in 0..places {
    weight = digit(place)
    weights[place].store(weight)
    totals[place].store(weight)
  }

  var size = places, covered = 1
  for bit in reverse 0..window.bit_width() - 1 {
    var carry = Sides {}
    for edit total in totals[..size] { add_earlier(edit total, covered, edit carry) }
    totals[size].store(carry)
    covered *= 2
    size = (heaviest * covered).bit_width()
    if (window >> bit) & 1 == 0 { continue }

    carry = Sides {}
    for place, edit total in totals[..places] {
      add_digit(edit total, weights[place].later(covered), edit carry)
    }

    for edit total in totals[places..size] { add_digit(edit total, Sides {}, edit carry) }
    totals[size].store(carry)
    covered += 1
    size = (heaviest * covered).bit_width()
  }

  @size = size
}

// Marks the days whose total is more than the limit.
internal inline fn WindowSums.over(self, limit: Int) -> Sides {
  require limit >= 0

  var is_over = Sides {}
  if limit.bit_width() > @size { return is_over }
  for place, total in @totals[..@size] {
    is_clear = all_or_none((limit >> place) & 1 == 0)
    is_over = Sides.of(k => full_adder(is_over.words[k], total.words[k], is_clear).1)
  }

  is_over
}
