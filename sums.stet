// A number for each of 64 days in every lane, with each binary digit in a word of its own. One
// operation on a digit's word works on that digit for all of the days.
import ./marks { Bits, Counts, Lane, Marks, Sides, counts_of, lanes, side_lanes }
import ./word { Bit, all_or_none, word_days }

// What a digit is worth on a day of a lane.
spec fn worth<n>(digit: Bits<n>, place: Int, lane: Int, bit: Int) -> Int {
  if place >= 0 and digit.has(lane, bit) { 1 << place } else { 0 }
}

// The number that the digits spell on a day of a lane. The lowest digit comes first.
internal spec fn number<n>(digits: [Bits<n>], lane: Int, bit: Int) -> Int {
  claim 0 <= result < 1 << digits.size
  claim 0 <= bit < 64 or result == 0

  top = digits.last() else return 0
  number(digits[..digits.size - 1], lane, bit) + worth(top, digits.size - 1, lane, bit)
}

// The same in two's complement, with the sign above the digits.
spec fn signed(digits: [Marks], sign: Marks, lane: Int, bit: Int) -> Int {
  number(digits, lane, bit) - worth(sign, digits.size, lane, bit)
}

// What enters a window, less what leaves it, on that many of a word's first days.
internal spec fn net(entering: [Marks], leaving: [Marks], lane: Int, days: Int) -> Int {
  claim days > 0 or result == 0

  if days <= 0 { return 0 }
  net(entering, leaving, lane, days - 1)
    + number(entering, lane, days - 1)
    - number(leaving, lane, days - 1)
}

// Whether no total differs by more than `range` from another, in the word or just before it.
internal spec fn stays_within(entering: [Marks], leaving: [Marks], lane: Int, range: Int) -> Bool {
  every days in 0..=64 {
    every fewer in 0..=days {
      -range <= net(entering, leaving, lane, days) - net(entering, leaving, lane, fewer) <= range
    }
  }
}

// Rolling sums, for one word of days at a time. Each is kept as its difference from the total just
// before the word, so the work for a word is the same for any length of window.
internal type RollingSums {
  start: Counts,
  digits: List<Marks>,  // They're in two's complement, and the lowest comes first.
  size: Int,
} where 1 <= size <= digits.size
  claim @size <= 64

spec fn RollingSums.change(self, lane: Int, bit: Int) -> Int {
  signed(@digits[..@size - 1], @digits[@size - 1], lane, bit)
}

// The total of the window that ends on a day of the current word.
internal spec fn RollingSums.total_on(self, lane: Lane, bit: Int) -> Int {
  @start[lane] + @change(lane, bit)
}

// Whether every change is above the lowest number that the digits can hold.
internal spec fn RollingSums.has_room(self, lane: Int) -> Bool {
  every bit in 0..64 { @change(lane, bit) > -(1 << (@size - 1)) }
}

internal fn RollingSums.new() -> RollingSums {
  RollingSums { start: counts_of(_ => 0), digits: [Marks {}], size: 1 }
}

// Begins a row, given the total of the window that ends just before its first word.
internal inline fn RollingSums.restart(edit self, totals: Counts) {
  claim every lane in 0..lanes { @total_on(lane, 63) == totals[lane] }

  @start = totals
  @digits[0].store(Marks {})
  @size = 1
}

// Moves on to the next word. For each of a day's digits, `digit` gives the days that enter the
// window and those that leave it. No total may differ from another in the word by more than
// `range`.
internal inline fn RollingSums.advance(
  edit self,
  places: Int,
  range: Int,
  digit: fn(Int) -> (Marks, Marks),
) {
  require range >= 1, 1 <= places <= range.bit_width()
  spec entering = range_list(0, places).map(place => digit(place).0)
  spec leaving = range_list(0, places).map(place => digit(place).1)
  claim every lane in 0..lanes {
    every bit in 0..64 {
      if stays_within(entering, leaving, lane, range) {
        @total_on(lane, bit)
          == (old self).total_on(lane, 63) + net(entering, leaving, lane, bit + 1)
      }
    }
  }

  claim every lane in 0..lanes {
    if stays_within(entering, leaving, lane, range) { @has_room(lane) }
  }

  @start = @last()
  most = range.bit_width() + 1
  if @digits.size < most { @digits.grow_to(most, Marks {}) }
  edit digits = @digits[..most]
  var sign = subtract(edit digits[..places], digit)

  // Each day's change becomes the sum of the changes up to it, in six doublings.
  var size = places + 1
  for doubling in 0..6 {
    invariant places < size <= most
    invariant every lane in 0..lanes {
      every bit in 0..64 {
        if stays_within(entering, leaving, lane, range) {
          signed(digits[..size - 1], sign, lane, bit) > -(1 << (size - 1))
        }
      }
    }

    invariant every lane in 0..lanes {
      every bit in 0..64 {
        if stays_within(entering, leaving, lane, range) {
          signed(digits[..size - 1], sign, lane, bit)
            == net(entering, leaving, lane, bit + 1)
              - net(entering, leaving, lane, bit + 1 - (1 << doubling))
        }
      }
    }

    spec days = 1 << doubling
    prove 1 << (doubling + 1) == 2 * days and range < 1 << (most - 1)
    prove every lane in 0..lanes {
      every bit in 0..64 {
        if stays_within(entering, leaving, lane, range) {
          signed(digits[..size - 1], sign, lane, bit)
              + signed(digits[..size - 1], sign, lane, bit - days)
            == net(entering, leaving, lane, bit + 1)
              - net(entering, leaving, lane, max(bit + 1 - 2 * days, 0))
        }
      }
    }

    size = add_signed(edit digits, size, edit sign, 1 << doubling)
  }

  digits[size - 1].store(sign)
  @size = size
}

// Sets the digits to what enters less what leaves, and returns the sign.
inline fn subtract(edit digits: [Marks], digit: fn(Int) -> (Marks, Marks)) -> Marks {
  spec added = range_list(0, digits.size).map(place => digit(place).0)
  spec dropped = range_list(0, digits.size).map(place => digit(place).1)
  claim every lane in 0..lanes {
    every bit in 0..64 {
      signed(digits, result, lane, bit) == number(added, lane, bit) - number(dropped, lane, bit)
    }
  }

  var borrow = Marks {}
  for place, edit change in digits {
    invariant every lane in 0..lanes {
      every bit in 0..64 {
        signed(digits[..place], borrow, lane, bit)
          == number(added[..place], lane, bit) - number(dropped[..place], lane, bit)
      }
    }

    (entering, leaving) = digit(place)
    change.store(Marks.of(k => entering.words[k] ^ leaving.words[k] ^ borrow.words[k]))
    borrow = Marks.of(k => full_adder(~entering.words[k], leaving.words[k], borrow.words[k]).1)
  }

  borrow
}

// Adds to each day's number the one from that many days before it, and returns the new size, which
// counts the sign. It takes another digit if there's room for one.
inline fn add_signed(edit digits: [Marks], size: Int, edit sign: Marks, days: Bit) -> Int {
  proved require 1 <= size <= digits.size
  claim result == min(size + 1, digits.size)
  claim every lane in 0..lanes {
    every bit in 0..64 {
      sum = signed((old digits)[..size - 1], old sign, lane, bit)
        + signed((old digits)[..size - 1], old sign, lane, bit - days)
      if size < digits.size or -(1 << (size - 1)) <= sum < 1 << (size - 1) {
        signed(digits[..result - 1], sign, lane, bit) == sum
      }
    }
  }

  var carry = add_earlier_days(edit digits[..size - 1], days)

  // The sign stands for every digit above it too.
  if size < digits.size {
    var top = copy sign
    add_earlier(edit top, days, edit carry)
    digits[size - 1].store(top)
  }

  add_earlier(edit sign, days, edit carry)
  min(size + 1, digits.size)
}

// Adds to each day's number the one from that many days before it, and returns the carry.
inline fn add_earlier_days<n>(edit digits: [Bits<n>], days: Bit) -> Bits<n> {
  claim every lane in 0..n {
    every bit in 0..64 {
      number(digits, lane, bit) + worth(result, digits.size, lane, bit)
        == number(old digits, lane, bit) + number(old digits, lane, bit - days)
    }
  }

  var carry = Bits<n> {}
  for place, edit digit in digits {
    invariant every lane in 0..n {
      every bit in 0..64 {
        number(digits[..place], lane, bit) + worth(carry, place, lane, bit)
          == number((old digits)[..place], lane, bit)
            + number((old digits)[..place], lane, bit - days)
      }
    }

    add_earlier(edit digit, days, edit carry)
  }

  carry
}

// Adds a digit and a carry to this digit, and leaves the carry for the next.
inline fn add_digit<n>(edit digit: Bits<n>, other: Bits<n>, edit carry: Bits<n>) {
  claim every lane in 0..n {
    every bit in 0..64 {
      Int(digit.has(lane, bit)) + 2 * Int(carry.has(lane, bit))
        == Int((old digit).has(lane, bit))
          + Int(other.has(lane, bit))
          + Int((old carry).has(lane, bit))
    }
  }

  for k in 0..n {
    (digit.words[k], carry.words[k]) = full_adder(digit.words[k], other.words[k], carry.words[k])
  }
}

// Adds to each day's digit the one from that many days before it.
inline fn add_earlier<n>(edit digit: Bits<n>, days: Bit, edit carry: Bits<n>) {
  claim every lane in 0..n {
    every bit in 0..64 {
      Int(digit.has(lane, bit)) + 2 * Int(carry.has(lane, bit))
        == Int((old digit).has(lane, bit))
          + Int((old digit).has(lane, bit - days))
          + Int((old carry).has(lane, bit))
    }
  }

  for k in 0..n {
    word = digit.words[k]
    (digit.words[k], carry.words[k]) = full_adder(word, word <<% days, carry.words[k])
  }
}

// Adds three bits in each of 64 columns, and returns the totals' low and high digits.
inline fn full_adder(a: u64, b: u64, c: u64) -> (u64, u64) {
  claim every bit in 0..64 {
    Int(has_bit(result.0, bit)) + 2 * Int(has_bit(result.1, bit))
      == Int(has_bit(a, bit)) + Int(has_bit(b, bit)) + Int(has_bit(c, bit))
  } by bits

  (a ^ b ^ c, (a & b) | (c & (a ^ b)))
}

// The number that the sign and the digits from some place up would spell by themselves.
spec fn RollingSums.upper(self, place: Int, lane: Int, bit: Int) -> Int {
  decreases @size - place
  claim if 0 <= place < @size {
    -(1 << (@size - 1 - place)) <= result < 1 << (@size - 1 - place)
  }

  if not 0 <= place < @size - 1 { return -Int(@digits[@size - 1].has(lane, bit)) }
  2 * @upper(place + 1, lane, bit) + Int(@digits[place].has(lane, bit))
}

proof fn digits_split(sums: RollingSums, place: Int, lane: Int, bit: Int) {
  require 0 <= place < sums.size
  decreases sums.size - place
  claim sums.change(lane, bit)
    == sums.upper(place, lane, bit) * (1 << place) + number(sums.digits[..place], lane, bit)

  if place < sums.size - 1 { digits_split(sums, place + 1, lane, bit) }
}

proof fn shifts_in(high: Int, low: Int) {
  require -(1 << 62) <= high < 1 << 62, 0 <= low <= 1
  claim (high <<% 1) | low == 2 * high + low by bits
}

spec fn low_bits(value: Int, places: Int) -> Int {
  claim 0 <= result < 1 << max(places, 0)

  if places <= 0 {
    0
  } else {
    low_bits(value, places - 1)
      + if (value >> (places - 1)) & 1 == 0 { 0 } else { 1 << (places - 1) }
  }
}

proof fn low_bits_are_the_rest(value: Int, places: Int) {
  require 0 <= places < 64
  claim value == (value >> places) * (1 << places) + low_bits(value, places)

  if places > 0 { low_bits_are_the_rest(value, places - 1) }
}

// Returns the totals on the word's last day.
inline fn RollingSums.last(self) -> Counts {
  claim every lane in 0..lanes { result[lane] == @total_on(lane, 63) } by {
    digits_split(self, 0, lane, 63)
  }

  var change = counts_of(k => Int.wrap(@digits[@size - 1].words[k]) >> (word_days - 1))
  for place, digit in reverse @digits[..@size - 1] {
    invariant every lane in 0..lanes { change[lane] == @upper(place, lane, 63) }

    change = counts_of(k => (change[k] <<% 1) | Int(digit.words[k] >> (word_days - 1)))
  }

  counts_of(k => @start[k] + change[k])
}

// Marks the days whose total is more than their lane's limit.
internal inline fn RollingSums.over(self, limits: Counts) -> Marks {
  claim every lane in 0..lanes {
    every bit in 0..64 {
      if @has_room(lane) {
        result.has(lane, bit) == (@total_on(lane, bit) > limits[lane])
      }
    }
  }

  top = @size - 1
  highest = Int.max_value() >> (63 - top)

  prove highest == (1 << top) - 1 and ~highest == -(1 << top)

  // Every change is above the lowest number that the digits can hold, and none is above the
  // highest. So a limit beyond those gives the same answers as they do.
  room = counts_of(k => max(min(limits[k] - @start[k], highest), ~highest))

  // A higher digit that differs from the limit's overrules all those below it.
  var is_over = Marks {}
  for place in 0..top {
    invariant every lane in 0..lanes {
      every bit in 0..64 {
        is_over.has(lane, bit)
          == (number(@digits[..place], lane, bit) > low_bits(room[lane], place))
      }
    }

    is_over = Marks.of(k => {
      full_adder(
        is_over.words[k],
        @digits[place].words[k],
        all_or_none((room[k] >> place) & 1 == 0),
      ).1
    })
  }

  prove every lane in 0..lanes {
    room[lane] == low_bits(room[lane], top) - if room[lane] < 0 { 1 << top } else { 0 }
  } by {
    low_bits_are_the_rest(room[lane], top)
  }

  Marks.of(k => full_adder(is_over.words[k], ~@digits[top].words[k], all_or_none(room[k] < 0)).1)
}

// Returns each lane's highest total in the word.
internal inline fn RollingSums.highest(self) -> Counts {
  claim every lane in 0..lanes {
    every bit in 0..64 { @total_on(lane, bit) <= result[lane] }
  } by {
    digits_split(self, 0, lane, bit)
  }

  claim every lane in 0..lanes {
    any bit in 0..64 { @total_on(lane, bit) == result[lane] }
  }

  // Going down from the sign, it keeps just the days that are still in the lead.
  sign = @digits[@size - 1]
  var leading = Marks.of(k => if ~sign.words[k] == 0 { sign.words[k] } else { ~sign.words[k] })
  var change = counts_of(k => if ~sign.words[k] == 0 { -1 } else { 0 })
  for place, digit in reverse @digits[..@size - 1] {
    invariant every lane in 0..lanes {
      every bit in 0..64 {
        @upper(place, lane, bit) <= change[lane]
          and leading.has(lane, bit) == (@upper(place, lane, bit) == change[lane])
      }
    }

    invariant every lane in 0..lanes { leading.words[lane] != 0 }

    ahead = leading.both(digit)

    prove every lane in 0..lanes {
      every bit in 0..64 {
        if ahead.has(lane, bit) { ahead.words[lane] != 0 }
      }
    }

    spec higher = change
    leading = Marks.of(k => if ahead.words[k] == 0 { leading.words[k] } else { ahead.words[k] })
    change = counts_of(k => (change[k] <<% 1) | if ahead.words[k] == 0 { 0 } else { 1 })
    prove every lane in 0..lanes {
      change[lane] == 2 * higher[lane] + Int(ahead.words[lane] != 0)
    } by {
      shifts_in(higher[lane], Int(ahead.words[lane] != 0))
    }
  }

  prove every lane in 0..lanes {
    change[lane] == @change(lane, leading.words[lane].trailing_zeros())
  }

  counts_of(k => @start[k] + change[k])
}

// Rolling sums within a single word, which take the days before it to be empty. The lowest digit
// comes first, and `size` of the totals' digits are in use.
internal type WindowSums { weights: List<Sides>, totals: List<Sides>, size: Size }
  claim @size <= @totals.size and @size < 64

// The total of the window that ends on a day of the word.
internal spec fn WindowSums.total_on(self, lane: Int, bit: Int) -> Int {
  number(@totals[..@size], lane, bit)
}

// The sum of the numbers on that many of a word's first days.
internal spec fn running(digits: [Sides], lane: Int, days: Int) -> Int {
  claim days > 0 or result == 0

  if days <= 0 {
    0
  } else {
    running(digits, lane, days - 1) + number(digits, lane, days - 1)
  }
}

internal spec fn window_total(digits: [Sides], lane: Int, last: Int, window: Int) -> Int {
  running(digits, lane, last + 1) - running(digits, lane, last + 1 - window)
}

internal spec fn is_at_most(digits: [Sides], lane: Int, heaviest: Int) -> Bool {
  every bit in 0..64 { number(digits, lane, bit) <= heaviest }
}

proof fn window_is_bounded(digits: [Sides], lane: Int, last: Int, window: Int, heaviest: Int) {
  require window >= 0, heaviest >= 0
  claim if is_at_most(digits, lane, heaviest) {
    0 <= window_total(digits, lane, last, window) <= heaviest * window
  }

  if window > 0 { window_is_bounded(digits, lane, last, window - 1, heaviest) }
}

// Whether the totals are those of the windows of that length.
spec fn adds_up(totals: [Sides], weights: [Sides], window: Int, heaviest: Int) -> Bool {
  every lane in 0..side_lanes {
    every bit in 0..64 {
      if is_at_most(weights, lane, heaviest) {
        number(totals, lane, bit) == window_total(weights, lane, bit, window)
      }
    }
  }
}

// Of the digits and their carry, it's enough to keep as many as the heaviest window needs.
proof fn carry_may_be_dropped(
  totals: [Sides],
  weights: [Sides],
  window: Int,
  heaviest: Int,
  size: Int,
) {
  require window >= 0,
    heaviest >= 0,
    size >= 0,
    totals.size - 1 <= size <= totals.size,
    heaviest * window < 1 << size
  require adds_up(totals, weights, window, heaviest)
  claim adds_up(totals[..size], weights, window, heaviest)

  prove every lane in 0..side_lanes {
    every bit in 0..64 {
      if is_at_most(weights, lane, heaviest) {
        window_total(weights, lane, bit, window) < 1 << size
      }
    }
  } by {
    window_is_bounded(weights, lane, bit, window, heaviest)
  }
}

proof fn takes_one_more_digit_at_most(less: Int, more: Int) {
  require 1 <= less <= more <= 2 * less, more <= Int.max_value()
  claim less.bit_width() <= more.bit_width() <= less.bit_width() + 1
    and more < 1 << more.bit_width()
}

internal fn WindowSums.new() -> WindowSums { WindowSums { weights: [], totals: [], size: 0 } }

// Adds up the window that ends on each day, given the digits of each day's number.
//
// It reads the window's length from its top bit down. Each bit doubles the days that are covered,
// and a set bit adds one more, so a window of n days takes at most 2 log n additions.
internal inline fn WindowSums.fill(
  edit self,
  places: Size,
  window: Int,
  heaviest: Int,
  digit: fn(Int) -> Sides,
) {
  require 1 <= window < word_days, heaviest >= 1
  require places == heaviest.bit_width()
  spec daily = range_list(0, places).map(place => digit(place))
  claim every lane in 0..side_lanes {
    every bit in 0..64 {
      if is_at_most(daily, lane, heaviest) {
        @total_on(lane, bit) == window_total(daily, lane, bit, window)
      }
    }
  }

  room = (heaviest * window).bit_width() + 1
  if @totals.size < room {
    @weights.grow_to(room, Sides {})
    @totals.grow_to(room, Sides {})
  }

  edit weights = @weights[..places]
  edit totals = @totals[..room]
  for place in 0..places {
    invariant weights[..place] == daily[..place] and totals[..place] == daily[..place]

    weight = digit(place)
    weights[place].store(weight)
    totals[place].store(weight)
  }

  var size = places, covered = 1
  for bit in reverse 0..window.bit_width() - 1 {
    invariant covered == window >> bit and 1 <= covered <= window
    invariant size == (heaviest * covered).bit_width() and places <= size <= room
    invariant adds_up(totals[..size], daily, covered, heaviest)

    prove window >> bit == 2 * covered + ((window >> bit) & 1) and window >> bit <= window
    add_to_itself(edit totals[..size + 1], covered)
    prove adds_up(totals[..size + 1], daily, 2 * covered, heaviest)
    covered *= 2
    proof takes_one_more_digit_at_most(heaviest * (covered / 2), heaviest * covered)
    proof carry_may_be_dropped(
      totals[..size + 1],
      daily,
      covered,
      heaviest,
      (heaviest * covered).bit_width(),
    )
    size = (heaviest * covered).bit_width()
    if (window >> bit) & 1 == 0 { continue }

    add_later(edit totals[..size + 1], weights, covered)
    prove adds_up(totals[..size + 1], daily, covered + 1, heaviest)
    covered += 1
    proof takes_one_more_digit_at_most(heaviest * (covered - 1), heaviest * covered)
    proof carry_may_be_dropped(
      totals[..size + 1],
      daily,
      covered,
      heaviest,
      (heaviest * covered).bit_width(),
    )
    size = (heaviest * covered).bit_width()
  }

  @size = size
}

// Adds to each day's total the one from that many days before it. The top digit takes the carry.
inline fn add_to_itself(edit totals: [Sides], days: Bit) {
  spec size = totals.size - 1
  claim every lane in 0..side_lanes {
    every bit in 0..64 {
      number(totals, lane, bit)
        == number((old totals)[..size], lane, bit) + number((old totals)[..size], lane, bit - days)
    }
  }

  top = totals.size - 1
  carry = add_earlier_days(edit totals[..top], days)
  totals[top].store(carry)
}

// Adds to each day's total the weight from that many days before it. The top digit takes the carry.
inline fn add_later(edit totals: [Sides], weights: [Sides], days: Bit) {
  spec size = totals.size - 1
  claim every lane in 0..side_lanes {
    every bit in 0..64 {
      number(totals, lane, bit)
        == number((old totals)[..size], lane, bit) + number(weights, lane, bit - days)
    }
  }

  top = totals.size - 1
  var carry = Sides {}
  for place, edit total in totals[..weights.size] {
    invariant totals[place..] == (old totals)[place..]
    invariant every lane in 0..side_lanes {
      every bit in 0..64 {
        number(totals[..place], lane, bit) + worth(carry, place, lane, bit)
          == number((old totals)[..place], lane, bit) + number(weights[..place], lane, bit - days)
      }
    }

    add_digit(edit total, weights[place].later(days), edit carry)
  }

  for above, edit total in totals[weights.size..top] {
    spec place = weights.size + above

    invariant every lane in 0..side_lanes {
      every bit in 0..64 {
        number(totals[..place], lane, bit) + worth(carry, place, lane, bit)
          == number((old totals)[..place], lane, bit) + number(weights, lane, bit - days)
      }
    }

    add_digit(edit total, Sides {}, edit carry)
  }

  totals[top].store(carry)
}

// Marks the days whose total is more than the limit.
internal inline fn WindowSums.over(self, limit: Int) -> Sides {
  require limit >= 0
  claim every lane in 0..side_lanes {
    every bit in 0..64 { result.has(lane, bit) == (@total_on(lane, bit) > limit) }
  }

  var is_over = Sides {}
  if limit.bit_width() > @size { return is_over }
  for place, total in @totals[..@size] {
    invariant every lane in 0..side_lanes {
      every bit in 0..64 {
        is_over.has(lane, bit) == (number(@totals[..place], lane, bit) > low_bits(limit, place))
      }
    }

    is_clear = all_or_none((limit >> place) & 1 == 0)
    is_over = Sides.of(k => full_adder(is_over.words[k], total.words[k], is_clear).1)
  }

  proof low_bits_are_the_rest(limit, @size)
  is_over
}
