// Lemmas that tie the words of a scan to the days of a history.
part of rule

proof fn days_split(total: Total, history: History, from: Int, middle: Int, to: Int) {
  require from <= middle <= to
  decreases to - middle
  claim total.of_days(history, from, to)
    == total.of_days(history, from, middle) + total.of_days(history, middle, to)

  if middle < to { days_split(total, history, from, middle, to - 1) }
}

proof fn days_are_bounded(total: Total, history: History, from: Int, to: Int) {
  require from <= to
  decreases to - from
  claim total.of_days(history, from, to) <= total.heaviest * (to - from)

  if from < to { days_are_bounded(total, history, from, to - 1) }
}

proof fn one_more_bit(word: u64, bit: Int) {
  require 0 <= bit < 64
  claim (word & bits_below(bit + 1)).count_ones()
    == (word & bits_below(bit)).count_ones() + Int(has_bit(word, bit))
}

proof fn bits_count_days(word: u64, history: History, duties: DutySet, start: Int, days: Int) {
  require 0 <= days <= 64,
    every bit in 0..64 { has_bit(word, bit) == history.has(duties, start + bit) }
  claim (word & bits_below(days)).count_ones() == history.count(duties, start, start + days)

  if days > 0 {
    bits_count_days(word, history, duties, start, days - 1)
    one_more_bit(word, days - 1)
  }
}

// What some of a total's lowest digits add up to, counted a digit at a time.
spec fn by_digits(digits: [Selector], history: History, from: Int, to: Int) -> Int {
  top = digits.last() else return 0
  by_digits(digits[..digits.size - 1], history, from, to)
    + history.count(top.set, from, to) * (1 << (digits.size - 1))
}

proof fn digits_add_a_day(digits: [Selector], history: History, from: Int, to: Int) {
  claim by_digits(digits, history, from, to)
    == if to <= from {
      0
    } else {
      by_digits(digits, history, from, to - 1)
        + if history.duty(to - 1) is some(duty) { weight_in(digits, duty) } else { 0 }
    }

  if digits.size > 0 {
    digits_add_a_day(digits[..digits.size - 1], history, from, to)
  }
}

proof fn digits_add_up(total: Total, history: History, from: Int, to: Int) {
  decreases to - from
  claim by_digits(total.digits, history, from, to) == total.of_days(history, from, to)

  digits_add_a_day(total.digits, history, from, to)
  if from < to { digits_add_up(total, history, from, to - 1) }
}

// Whether each of a lane's digits marks the days with that digit's duties.
spec fn spells<n>(
  marks: [Bits<n>],
  digits: [Selector],
  lane: Int,
  history: History,
  start: Int,
) -> Bool {
  marks.size == digits.size and every place in 0..digits.size {
    marks[place].picks(lane, history, digits[place].set, start)
  }
}

proof fn number_is_weight<n>(
  marks: [Bits<n>],
  digits: [Selector],
  lane: Int,
  history: History,
  start: Int,
  bit: Int,
) {
  require spells(marks, digits, lane, history, start), 0 <= bit < 64
  claim number(marks, lane, bit)
    == if history.duty(start + bit) is some(duty) { weight_in(digits, duty) } else { 0 }

  if digits.size > 0 {
    number_is_weight(marks[..digits.size - 1], digits[..digits.size - 1], lane, history, start, bit)
  }
}

proof fn net_is_change(
  total: Total,
  entering: [Marks],
  leaving: [Marks],
  lane: Int,
  history: History,
  start: Int,
  window: Int,
  days: Int,
) {
  require spells(entering, total.digits, lane, history, start),
    spells(leaving, total.digits, lane, history, start - window)
  require 0 <= days <= 64, window >= 1
  claim net(entering, leaving, lane, days)
    == total.of_days(history, start + days - window, start + days)
      - total.of_days(history, start - window, start)

  if days > 0 {
    net_is_change(total, entering, leaving, lane, history, start, window, days - 1)
    number_is_weight(entering, total.digits, lane, history, start, days - 1)
    number_is_weight(leaving, total.digits, lane, history, start - window, days - 1)
    days_split(total, history, start + days - 1 - window, start + days - window, start + days)
  }
}

// Two windows that are at most a word apart differ by at most a word's days.
proof fn windows_are_close(total: Total, history: History, earlier: Int, later: Int, window: Int) {
  require earlier <= later <= earlier + 64, window >= 1

  spec range = total.heaviest * min(window, 64)
  claim -range
    <= total.of_days(history, later - window, later)
      - total.of_days(history, earlier - window, earlier)
    <= range

  days_are_bounded(total, history, earlier, later)
  days_are_bounded(total, history, earlier - window, later - window)
  days_split(total, history, earlier - window, earlier, later)
  days_split(total, history, earlier - window, later - window, later)
}

proof fn word_rolls(
  total: Total,
  entering: [Marks],
  leaving: [Marks],
  lane: Int,
  history: History,
  start: Int,
  window: Int,
) {
  require spells(entering, total.digits, lane, history, start),
    spells(leaving, total.digits, lane, history, start - window),
    window >= 1
  claim stays_within(entering, leaving, lane, total.heaviest * min(window, 64))
  claim every days in 0..=64 {
    net(entering, leaving, lane, days)
      == total.of_days(history, start + days - window, start + days)
        - total.of_days(history, start - window, start)
  }

  prove every days in 0..=64 {
    net(entering, leaving, lane, days)
      == total.of_days(history, start + days - window, start + days)
        - total.of_days(history, start - window, start)
  } by {
    net_is_change(total, entering, leaving, lane, history, start, window, days)
  }

  spec range = total.heaviest * min(window, 64)
  prove every days in 0..=64 {
    every fewer in 0..=days {
      -range <= net(entering, leaving, lane, days) - net(entering, leaving, lane, fewer) <= range
    }
  } by {
    windows_are_close(total, history, start + fewer, start + days, window)
  }
}

proof fn marks_go_on(
  rule: Rule,
  row: [Marks],
  marks: Marks,
  lane: Int,
  history: History,
  start: Int,
) {
  spec day = start + row.size * word_days

  require rule.is_marked_in(row, lane, history, start)
  require every bit in 0..64 {
    agrees(
      marks.has(lane, bit),
      rule.breaks(history, day + bit),
      rule.is_whole(history, start, day + bit),
    )
  }

  claim rule.is_marked_in(row + [marks], lane, history, start)
}

proof fn row_goes_on(
  row: [Marks],
  marks: Marks,
  lane: Int,
  history: History,
  duties: DutySet,
  start: Int,
) {
  require is_row_of(row, lane, history, duties, start),
    marks.picks(lane, history, duties, start + row.size * word_days)
  claim is_row_of(row + [marks], lane, history, duties, start)
}

proof fn marks_lack_break(
  row: [Marks],
  lane: Int,
  history: History,
  duties: DutySet,
  start: Int,
  length: Int,
  window: Int,
  last: Int,
) {
  require is_row_of(row, lane, history, duties, start), last < row.size * word_days

  spec is_whole = last >= window - 1 or start <= history.first
  claim agrees(
    has_no_break(row, lane, length, window, last),
    lacks_break(history, duties, length, start + last - window + 1, start + last + 1),
    is_whole,
  )

  prove every at in last - window + length..last + 1 {
    agrees(
      has_any_mark(row, lane, at - length + 1, at + 1),
      history.has_any(duties, start + at + 1 - length, start + at + 1),
      is_whole,
    )
  }
}

proof fn marks_have_all(
  row: [Marks],
  lane: Int,
  history: History,
  duties: DutySet,
  start: Int,
  from: Int,
  to: Int,
) {
  require is_row_of(row, lane, history, duties, start), from < to <= row.size * word_days
  claim has_all_marks(row, lane, from, to)
    == (from >= 0 and history.has_all(duties, start + from, start + to))
}

proof fn marks_start_rest(
  gap: Gap,
  row: [Marks],
  lane: Int,
  history: History,
  start: Int,
  at: Int,
) {
  require is_row_of(row, lane, history, gap.after.set, start), at < row.size * word_days
  claim agrees(
    gap.starts_at(row, lane, at),
    gap.starts_on(history, start + at),
    at >= gap.shortest_run() or start <= history.first,
  )
  claim if gap.starts_at(row, lane, at) { at >= gap.shortest_run() }
}

proof fn marks_have_trigger(
  gap: Gap,
  row: [Marks],
  lane: Int,
  history: History,
  start: Int,
  last: Int,
) {
  require is_row_of(row, lane, history, gap.after.set, start), last < row.size * word_days

  spec is_whole = last >= gap.shortest_run() + gap.length - 1 or start <= history.first
  claim agrees(gap.rests_at(row, lane, last), gap.has_trigger(history, start + last), is_whole)
  claim agrees(
    gap.follows_run_at(row, lane, last),
    history.has_all(gap.after.set, start + last - gap.shortest_run(), start + last),
    is_whole,
  )

  marks_have_all(row, lane, history, gap.after.set, start, last - gap.shortest_run(), last)
  prove every at in last - gap.length + 1..last + 1 {
    agrees(gap.starts_at(row, lane, at), gap.starts_on(history, start + at), is_whole)
  } by {
    marks_start_rest(gap, row, lane, history, start, at)
  }
}

proof fn marks_are_risks(rule: Rule, row: [Marks], lane: Int, switch: Switch, last: Int) {
  require rule.has_risks_in(row, lane, switch), last < row.size * word_days

  spec from = switch.origin + max(last - rule.window + 1, 0)
  claim has_any_mark(row, lane, last - rule.window + 1, last + 1)
    == any day in from..switch.origin + last + 1 {
      rule.is_risk_on(switch.before, switch.after, day)
    }
}

spec fn are_rows_of(before: [Marks], after: [Marks], lane: Int, switch: Switch, gap: Gap) -> Bool {
  before.size == after.size
    and is_row_of(before, lane, switch.before, gap.after.set, switch.origin)
    and is_row_of(after, lane, switch.after, gap.after.set, switch.origin)
}

proof fn marks_have_grown(
  gap: Gap,
  before: [Marks],
  after: [Marks],
  lane: Int,
  switch: Switch,
  at: Int,
) {
  spec start = switch.origin

  require are_rows_of(before, after, lane, switch, gap), at < after.size * word_days

  claim gap.has_grown_at(before, after, lane, at) == any day in start..start + at {
    gap.adds_to_run(switch.before, switch.after, day, start + at)
  }
}

// Whether a duty on `last` comes too soon after a run that a day of the scan was added to.
spec fn Gap.follows_longer_run(self, switch: Switch, last: Int) -> Bool {
  any end in last - @length + 1..last + 1 {
    @is_too_soon(switch.after, end, last)
      and any day in switch.origin..end { @adds_to_run(switch.before, switch.after, day, end) }
  }
}

spec fn Gap.newly_starts_on(self, switch: Switch, end: Int) -> Bool {
  @starts_on(switch.after, end)
    and (not @starts_on(switch.before, end)
      or any day in switch.origin..end { @adds_to_run(switch.before, switch.after, day, end) })
}

proof fn marks_have_new_trigger(
  gap: Gap,
  before: [Marks],
  after: [Marks],
  lane: Int,
  switch: Switch,
  last: Int,
) {
  spec start = switch.origin

  require are_rows_of(before, after, lane, switch, gap), last < after.size * word_days

  spec is_whole = last >= gap.shortest_run() + gap.length - 1 or start <= switch.after.first
  claim agrees(
    gap.newly_rests_at(before, after, lane, last),
    any end in start + last - gap.length + 1..start + last + 1 { gap.newly_starts_on(switch, end) },
    is_whole,
  )

  prove every at in last - gap.length + 1..last + 1 {
    agrees(
      gap.newly_starts_at(before, after, lane, at),
      gap.newly_starts_on(switch, start + at),
      is_whole,
    )
  } by {
    marks_start_rest(gap, after, lane, switch.after, start, at)
    marks_have_grown(gap, before, after, lane, switch, at)
  }
}

proof fn marks_are_worse(
  rule: Rule,
  gap: Gap,
  before: [Marks],
  after: [Marks],
  lane: Int,
  switch: Switch,
  at: Int,
  on_duty: BeforeAfter<Bool>,
  double: BeforeAfter<Bool>,
) {
  spec start = switch.origin
  spec last = start + at

  require rule.test == :gap(gap),
    are_rows_of(before, after, lane, switch, gap),
    0 <= at < after.size * word_days
  require on_duty.before == switch.before.has(rule.counted.set, last),
    on_duty.after == switch.after.has(rule.counted.set, last)
  require double.before == switch.before.has(gap.doubles.set, last),
    double.after == switch.after.has(gap.doubles.set, last)

  claim rule.is_judged(gap.is_worse_at(before, after, lane, at, on_duty, double), switch, at)

  marks_have_trigger(gap, after, lane, switch.after, start, at)
  marks_have_new_trigger(gap, before, after, lane, switch, at)
  marks_have_grown(gap, before, after, lane, switch, at)
  marks_start_rest(gap, before, lane, switch.before, start, at)
  marks_have_all(before, lane, switch.before, gap.after.set, start, at - gap.shortest_run(), at)

  longer_run_lengthens(rule, gap, switch, last)
}

proof fn longer_run_lengthens(rule: Rule, gap: Gap, switch: Switch, last: Int) {
  require rule.test == :gap(gap)

  spec is_longer = switch.after.has(rule.counted.set, last) and gap.follows_longer_run(switch, last)
  claim if is_longer { rule.worsens(switch.before, switch.after, last) }
  claim every day in switch.origin..last + 1 {
    if rule.lengthens(switch.before, switch.after, day, last) { is_longer }
  }

  prove every end in last - gap.length + 1..last + 1 {
    every day in switch.origin..end {
      if switch.after.has(rule.counted.set, last)
          and gap.is_too_soon(switch.after, end, last)
          and gap.adds_to_run(switch.before, switch.after, day, end) {
        day >= switch.after.first and rule.lengthens(switch.before, switch.after, day, last)
      }
    }
  }
}
