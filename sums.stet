// A number for each of 64 days in every lane, with each binary digit in a word of its own. One
// operation on a digit's word works on that digit for all of the days.
import ./marks { Counts, Marks, counts_of }
import ./word { Bit, all_or_none, word_days }

const max_digits = 64

// Rolling sums, for one word of days at a time. Each is kept as its difference from the total just
// before the word, so the work for a word is the same for any length of window.
internal type RollingSums {
  start: Counts,
  digits: [Marks; max_digits],  // They're in two's complement, and the lowest comes first.
  size: Int,
} where 1 <= size <= max_digits

internal fn RollingSums.new() -> RollingSums {
  RollingSums { start: counts_of(_ => 0), digits: [Marks {}; max_digits], size: 1 }
}

// Begins a row, given the total of the window that ends just before its first word.
internal inline fn RollingSums.restart(edit self, totals: Counts) {
  @start = totals
  @digits[0] = Marks {}
  @size = 1
}

// Moves on to the next word. For each of a day's digits, `digit` gives the days that enter the
// window and those that leave it. No total may differ from another in the word by more than
// `range`.
internal inline fn RollingSums.advance(
  edit self,
  places: Int,
  range: Int,
  digit: fn(Int) -> (Marks, Marks),
) {
  require range >= 1, 1 <= places <= range.bit_width()

  @start = @last()
  var borrow = Marks {}
  for place in 0..places {
    (entering, leaving) = digit(place)
    @digits[place] = Marks.of(k => entering.words[k] ^ leaving.words[k] ^ borrow.words[k])
    borrow = Marks.of(k => full_adder(~entering.words[k], leaving.words[k], borrow.words[k]).1)
  }

  @digits[places] = borrow
  @size = places + 1

  // Each day's change becomes the sum of the changes up to it, in six doublings.
  for doubling in 0..6 {
    sign = @digits[@size - 1]
    if @size <= range.bit_width() {
      @digits[@size] = sign
      @size += 1
    }

    _ = add_later(edit @digits[..@size], 1 << doubling)
  }
}

// Adds to each day's number the one from that many days before it, and returns the last carry.
inline fn add_later(edit digits: [Marks], days: Bit) -> Marks {
  var carry = Marks {}
  for edit digit in digits { (digit, carry) = add_digit(digit, digit.later(days), carry) }
  carry
}

inline fn add_digit(a: Marks, b: Marks, carry: Marks) -> (Marks, Marks) {
  (
    Marks.of(k => full_adder(a.words[k], b.words[k], carry.words[k]).0),
    Marks.of(k => full_adder(a.words[k], b.words[k], carry.words[k]).1),
  )
}

// Adds three bits in each of 64 columns, and returns the totals' low and high digits.
inline fn full_adder(a: u64, b: u64, c: u64) -> (u64, u64) {
  claim every bit in 0..64 {
    Int(has_bit(result.0, bit)) + 2 * Int(has_bit(result.1, bit))
      == Int(has_bit(a, bit)) + Int(has_bit(b, bit)) + Int(has_bit(c, bit))
  } by bits

  (a ^ b ^ c, (a & b) | (c & (a ^ b)))
}

// Returns the totals on the word's last day.
inline fn RollingSums.last(self) -> Counts {
  var change = counts_of(k => Int.wrap(@digits[@size - 1].words[k]) >> (word_days - 1))
  for digit in reverse @digits[..@size - 1] {
    change = counts_of(k => (change[k] <<% 1) | Int(digit.words[k] >> (word_days - 1)))
  }

  counts_of(k => @start[k] + change[k])
}

// Marks the days whose total is more than their lane's limit.
internal inline fn RollingSums.over(self, limits: Counts) -> Marks {
  top = @size - 1
  highest = Int.max_value() >> (63 - top)

  // Every change is above the lowest number that the digits can hold, and none is above the
  // highest. So a limit beyond those gives the same answers as they do.
  room = counts_of(k => max(min(limits[k] - @start[k], highest), ~highest))

  // A higher digit that differs from the limit's overrules all those below it.
  var is_over = Marks {}
  for place in 0..top {
    is_over = Marks.of(k => {
      full_adder(
        is_over.words[k],
        @digits[place].words[k],
        all_or_none((room[k] >> place) & 1 == 0),
      ).1
    })
  }

  Marks.of(k => full_adder(is_over.words[k], ~@digits[top].words[k], all_or_none(room[k] < 0)).1)
}

// Returns each lane's highest total in the word.
internal inline fn RollingSums.highest(self) -> Counts {
  // Going down from the sign, it keeps just the days that are still in the lead.
  sign = @digits[@size - 1]
  var leading = Marks.of(k => if ~sign.words[k] == 0 { sign.words[k] } else { ~sign.words[k] })
  var change = counts_of(k => if ~sign.words[k] == 0 { -1 } else { 0 })
  for digit in reverse @digits[..@size - 1] {
    ahead = leading.both(digit)
    leading = Marks.of(k => if ahead.words[k] == 0 { leading.words[k] } else { ahead.words[k] })
    change = counts_of(k => (change[k] <<% 1) | if ahead.words[k] == 0 { 0 } else { 1 })
  }

  counts_of(k => @start[k] + change[k])
}

// One digit of the numbers for both sides of the swaps.
type Sides = [Marks; 2]

// Rolling sums within a single word, which take the days before it to be empty. The lowest digit
// comes first, and `size` of the totals' digits are in use.
internal type WindowSums { weights: List<Sides>, totals: List<Sides>, size: Size }

internal fn WindowSums.new() -> WindowSums { WindowSums { weights: [], totals: [], size: 0 } }

// Adds up the window that ends on each day, given the digits of each day's number.
//
// It reads the window's length from its top bit down. Each bit doubles the days that are covered,
// and a set bit adds one more, so a window of n days takes at most 2 log n additions.
internal inline fn WindowSums.fill(
  edit self,
  places: Size,
  window: Int,
  heaviest: Int,
  digit: fn(Int) -> Sides,
) {
  require 1 <= window < word_days, heaviest >= 1

  room = (heaviest * window).bit_width() + 1
  if @totals.size < room {
    @weights.grow_to(room, [Marks {}; 2])
    @totals.grow_to(room, [Marks {}; 2])
  }

  for place in 0..places {
    weight = digit(place)
    @weights[place] = weight
    @totals[place] = weight
  }

  var size = places, covered = 1
  for bit in reverse 0..window.bit_width() - 1 {
    var ours = Marks {}, theirs = Marks {}
    for edit total in @totals[..size] {
      (total[0], ours) = add_digit(total[0], total[0].later(covered), ours)
      (total[1], theirs) = add_digit(total[1], total[1].later(covered), theirs)
    }

    @totals[size] = [ours, theirs]
    covered *= 2
    size = (heaviest * covered).bit_width()
    if (window >> bit) & 1 == 0 { continue }

    (ours, theirs) = (Marks {}, Marks {})
    for place, edit total in @totals[..places] {
      (total[0], ours) = add_digit(total[0], @weights[place][0].later(covered), ours)
      (total[1], theirs) = add_digit(total[1], @weights[place][1].later(covered), theirs)
    }

    for edit total in @totals[places..size] {
      (total[0], ours) = add_digit(total[0], Marks {}, ours)
      (total[1], theirs) = add_digit(total[1], Marks {}, theirs)
    }

    @totals[size] = [ours, theirs]
    covered += 1
    size = (heaviest * covered).bit_width()
  }

  @size = size
}

// Marks the days whose total is more than the limit.
internal inline fn WindowSums.over(self, limit: Int) -> Sides {
  require limit >= 0

  var ours = Marks {}, theirs = Marks {}
  if limit.bit_width() > @size { return [ours, theirs] }
  for place, total in @totals[..@size] {
    is_clear = Marks.of(_ => all_or_none((limit >> place) & 1 == 0))
    ours = add_digit(ours, total[0], is_clear).1
    theirs = add_digit(theirs, total[1], is_clear).1
  }

  [ours, theirs]
}
