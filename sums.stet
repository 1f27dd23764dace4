// A number for every day of every row of a sheet, with each binary digit in a sheet of its own.
// One pass over a digit's words adds that digit for all of the days.
import ./sheet { Sheet }

// The lowest digit comes first.
internal data Sums { digits: List<Sheet> } where not digits.is_empty()

// Returns the total of the window that ends on each day. No day's number may exceed `largest`.
//
// It reads the window's length from its top bit down. Each bit doubles the days that are covered,
// and a set bit adds one more, so a window of n days takes at most 2 log n additions.
internal fn Sums.rolling(self, window: Size, largest: Int) -> Sums {
  require window >= 1, largest >= 1

  var totals = copy self, covered = 1
  for bit in reverse 0..window.bit_width() - 1 {
    earlier = totals.later(covered)
    covered *= 2
    totals.add(earlier, covered * largest)
    if (window >> bit) & 1 == 1 {
      totals.add(@later(covered), (covered + 1) * largest)
      covered += 1
    }
  }

  totals
}

fn Sums.later(self, days: Size) -> Sums { Sums { digits: @digits.map(digit => digit.later(days)) } }

// Adds numbers that have no more digits than these. The last carry is only kept if a total as high
// as `largest` needs it.
fn Sums.add(edit self, other: Sums, largest: Int) {
  require other.digits.size <= @digits.size

  var carry = @digits[0].clear()
  for place, digit in other.digits {
    add_digit(edit @digits[place].words, digit.words, edit carry.words)
  }

  for edit digit in @digits[other.digits.size..] { add_carry(edit digit.words, edit carry.words) }
  if largest.bit_width() > @digits.size { @digits.push(carry) }
}

// Adds three bits in each of 64 columns, and returns the totals' low and high digits.
inline fn full_adder(a: u64, b: u64, c: u64) -> (u64, u64) {
  claim every bit in 0..64 {
    Int(has_bit(result.0, bit)) + 2 * Int(has_bit(result.1, bit))
      == Int(has_bit(a, bit)) + Int(has_bit(b, bit)) + Int(has_bit(c, bit))
  } by bits

  (a ^ b ^ c, (a & b) | (c & (a ^ b)))
}

simd fn add_digit(edit digit: [u64], other: [u64], edit carry: [u64]) {
  require other.size == digit.size, carry.size == digit.size

  for i in 0..digit.size {
    (digit[i], carry[i]) = full_adder(digit[i], other[i], carry[i])
  }
}

simd fn add_carry(edit digit: [u64], edit carry: [u64]) {
  require carry.size == digit.size

  for i in 0..digit.size { (digit[i], carry[i]) = full_adder(digit[i], 0, carry[i]) }
}

// Marks the days whose number is more than the limit.
internal fn Sums.over(self, limit: Int) -> Sheet {
  require limit >= 0

  var is_over = @digits[0].clear()
  if limit.bit_width() > @digits.size { return is_over }

  // A higher digit that differs from the limit's overrules all those below it.
  for place, digit in @digits {
    is_over = if (limit >> place) & 1 == 1 { is_over.both(digit) } else { is_over.either(digit) }
  }

  is_over
}

// Marks the days whose number is more than the other's.
internal fn Sums.above(self, other: Sums) -> Sheet {
  require other.digits.size == @digits.size

  var is_above = @digits[0].clear()
  for place, digit in @digits {
    compare_digit(edit is_above.words, digit.words, other.digits[place].words)
  }

  is_above
}

simd fn compare_digit(edit is_above: [u64], digit: [u64], other: [u64]) {
  require digit.size == is_above.size, other.size == is_above.size

  // This digit decides where the two differ, and the lower ones where they're equal.
  for i in 0..digit.size {
    is_above[i] = (digit[i] & ~other[i]) | (is_above[i] & ~(digit[i] ^ other[i]))
  }
}
