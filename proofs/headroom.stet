// Lemmas about how much a swap can add to a window, which is what lets headroom skip a scan.
part of rule

// How much the masked days among a word's first few go up in weight, leaving out those that go
// down.
spec fn rise(digits: [Selector], before: Word, after: Word, mask: u64, days: Int) -> Int {
  if not 0 < days <= 64 { return 0 }
  change = weight_in(digits, after.duty(days - 1)) - weight_in(digits, before.duty(days - 1))
  rise(digits, before, after, mask, days - 1)
    + if has_bit(mask, days - 1) { max(change, 0) } else { 0 }
}

spec fn are_compared(
  digits: [Selector],
  before: Word,
  after: Word,
  mask: u64,
  same: u64,
  heavier: u64,
) -> Bool {
  every bit in 0..64 {
    change = weight_in(digits, after.duty(bit)) - weight_in(digits, before.duty(bit))
    has_bit(same, bit) == (has_bit(mask, bit) and change == 0)
      and has_bit(heavier, bit) == (has_bit(mask, bit) and change > 0)
  }
}

proof fn weight_from_lowest(digits: [Selector], duty: Duty) {
  require digits.size > 0
  claim weight_in(digits, duty) == 2 * weight_in(digits[1..], duty) + Int(digits[0].set.has(duty))

  if digits.size > 1 { weight_from_lowest(digits[..digits.size - 1], duty) }
}

proof fn no_digits_never_rise(before: Word, after: Word, mask: u64, days: Int) {
  claim rise([], before, after, mask, days) == 0
}

proof fn rise_by_digit(
  digits: [Selector],
  higher: [Selector],
  before: Word,
  after: Word,
  mask: u64,
  was: u64,
  now: u64,
  days: Int,
) {
  require 0 <= days <= 64, digits.size > 0
  require every duty: Duty {
    weight_in(digits, duty) == 2 * weight_in(higher, duty) + Int(digits[0].set.has(duty))
  }

  require every bit in 0..64 {
    is_heavier = has_bit(mask, bit)
      and weight_in(digits, after.duty(bit)) > weight_in(digits, before.duty(bit))
    has_bit(was, bit) == (is_heavier and digits[0].set.has(before.duty(bit)))
      and has_bit(now, bit) == (is_heavier and digits[0].set.has(after.duty(bit)))
  }

  claim rise(digits, before, after, mask, days)
    == 2 * rise(higher, before, after, mask, days)
      + (now & bits_below(days)).count_ones()
      - (was & bits_below(days)).count_ones()

  if days > 0 {
    rise_by_digit(digits, higher, before, after, mask, was, now, days - 1)
    one_more_bit(was, days - 1)
    one_more_bit(now, days - 1)
  }
}

proof fn risks_are_gain(rule: Rule, before: Word, after: Word, mask: u64, risks: u64, days: Int) {
  require 0 <= days <= 64,
    every bit in 0..64 {
      Int(has_bit(risks, bit))
        == if has_bit(mask, bit) { rule.gain_by(before.duty(bit), after.duty(bit)) } else { 0 }
    }

  claim (risks & bits_below(days)).count_ones() == rule.gained_in_word(before, after, mask, days)

  if days > 0 {
    risks_are_gain(rule, before, after, mask, risks, days - 1)
    one_more_bit(risks, days - 1)
  }
}

// A word's gain carries on from that of the span's days before it.
internal proof fn gain_goes_on(
  rule: Rule,
  before: History,
  after: History,
  span: Stretch,
  own: Word,
  given: Word,
  mask: u64,
  start: Int,
  days: Int,
) {
  require 0 <= days <= 64,
    every bit in 0..64 {
      has_bit(mask, bit) == span.has(start + bit)
        and (not span.has(start + bit)
          or (before.duty(start + bit) == own.duty(bit)
            and after.duty(start + bit) == given.duty(bit)))
    }

  claim rule.gained(before, after, span.from, min(span.to, start + days))
    == rule.gained(before, after, span.from, min(span.to, start))
      + rule.gained_in_word(own, given, mask, days)

  if days > 0 {
    gain_goes_on(rule, before, after, span, own, given, mask, start, days - 1)
  }
}

proof fn gain_is_bounded(
  rule: Rule,
  before: History,
  after: History,
  from: Int,
  middle: Int,
  to: Int,
) {
  require middle <= to
  decreases to - from
  claim rule.gained(before, after, from, middle)
    <= rule.gained(before, after, from, to)
    <= max(to - from, 0) * rule.heaviest()

  if from < to {
    gain_is_bounded(rule, before, after, from, min(middle, to - 1), to - 1)
  }
}

internal proof fn risk_is_a_gain(
  rule: Rule,
  before: History,
  after: History,
  span: Stretch,
  day: Int,
) {
  require span.has(day), rule.is_risk_on(before, after, day)
  claim rule.gained(before, after, span.from, span.to) > 0

  gain_is_bounded(rule, before, after, span.from, day + 1, span.to)
}

// Whether the two differ only on the days of the spans.
internal spec fn differ_only_on(
  before: History,
  after: History,
  first: Stretch,
  second: Stretch,
) -> Bool {
  before.has_days_of(after) and every day in before.first..before.first + before.duties.size {
    first.has(day) or second.has(day) or before.duty(day) == after.duty(day)
  }
}

proof fn total_rises_by_gain(
  rule: Rule,
  total: Total,
  before: History,
  after: History,
  first: Stretch,
  second: Stretch,
  from: Int,
  to: Int,
) {
  require rule.test == :total(total), differ_only_on(before, after, first, second)
  decreases to - from
  claim total.of_days(after, from, to)
    <= total.of_days(before, from, to)
      + rule.gained(before, after, first.from, min(first.to, to))
      + rule.gained(before, after, second.from, min(second.to, to))

  if from < to {
    total_rises_by_gain(rule, total, before, after, first, second, from, to - 1)
  }
}

// A swap that worsens a window gains more than the window could take, and so do the two bounds on
// its gain that are quicker to work out.
internal proof fn worse_window_lacks_room(
  rule: Rule,
  before: History,
  after: History,
  first: Stretch,
  second: Stretch,
  room: Int,
  last: Int,
) {
  require differ_only_on(before, after, first, second),
    rule.worsens(before, after, last),
    rule.can_take(before, room, last, last + 1)
  claim rule.gained(before, after, first.from, first.to)
      + rule.gained(before, after, second.from, second.to)
    > room
  claim (first.size() + second.size()) * rule.heaviest() > room
    and rule.window * rule.heaviest() > room

  worsening_has_cause(rule, before, after, last)
  prove every day in before.first..last + 1 {
    if rule.is_risk_on(before, after, day) {
      rule.gained(before, after, first.from, first.to)
          + rule.gained(before, after, second.from, second.to)
        > 0
    }
  } by {
    risk_is_a_gain(rule, before, after, if first.has(day) { first } else { second }, day)
  }

  gain_is_bounded(rule, before, after, first.from, min(first.to, last + 1), first.to)
  gain_is_bounded(rule, before, after, second.from, min(second.to, last + 1), second.to)
  if rule.test is :total(total) {
    total_rises_by_gain(rule, total, before, after, first, second, last - rule.window + 1, last + 1)
    days_are_bounded(total, after, last - rule.window + 1, last + 1)
  }
}
