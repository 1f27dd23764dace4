// What a rule means, a day at a time. The claims on checks and swaps are in these terms. None of
// this is built.
part of rule

// Whether the known days break the window that ends on `last`.
internal spec fn Rule.breaks(self, history: History, last: Int) -> Bool {
  match @test {
    :total(total) => total.of_days(history, last - @window + 1, last + 1) > total.limit
    :has_break(length) => lacks_break(history, @counted.set, length, last - @window + 1, last + 1)
    :gap(gap) => history.has(@counted.set, last) and gap.has_trigger(history, last)
  }
}

// The days at fault when the windows that end in the stretch are broken. For a gap, they're the
// counted days that end those windows, and otherwise all the counted days in them.
internal spec fn Rule.is_at_fault(self, history: History, ends: Stretch, day: Int) -> Bool {
  history.has(@counted.set, day)
    and if @test is :gap(_) { ends.has(day) } else { ends.from - @window < day < ends.to }
}

// A broken window has a known day.
internal proof fn breaks_are_known(rule: Rule, history: History, last: Int) {
  spec end = history.first + history.duties.size
  claim if rule.breaks(history, last) { history.first <= last and last - rule.window + 1 < end }

  // No later window needs judging, since it's only broken if the last one is.
  claim if rule.breaks(history, last) and last >= end + rule.overhang() {
    rule.overhang() == 0 and rule.breaks(history, end - 1)
  }

  match rule.test {
    :total(total) => {
      unknown_days_weigh_nothing(total, history, last - rule.window + 1, last + 1)
      if end <= last and last - rule.window + 1 < end {
        unknown_days_weigh_nothing(total, history, end, last + 1)
        days_split(total, history, last - rule.window + 1, end, last + 1)
        days_split(total, history, end - rule.window, last - rule.window + 1, end)
      }
    }
    :has_break(length) => {
      prove if rule.breaks(history, last) {
        history.has_any(rule.counted.set, last + 1 - length, last + 1)
      }
    }
    :gap(_) => {}
  }
}

proof fn unknown_days_weigh_nothing(total: Total, history: History, from: Int, to: Int) {
  decreases to - from
  claim if to <= history.first or from >= history.first + history.duties.size {
    total.of_days(history, from, to) == 0
  }

  if from < to { unknown_days_weigh_nothing(total, history, from, to - 1) }
}

// Whether each window that ends in from..to could gain that much weight, and not be broken. Any
// can gain none.
internal spec fn Rule.can_take(self, history: History, gain: Int, from: Int, to: Int) -> Bool {
  gain == 0
    or (gain > 0 and @test is :total(total) and every last in from..to {
      total.of_days(history, last - @window + 1, last + 1) + gain <= total.limit
    })
}

// The weight that the digits give a duty.
spec fn weight_in(digits: [Selector], duty: Duty) -> Int {
  claim 0 <= result < 1 << digits.size

  top = digits.last() else return 0
  weight_in(digits[..digits.size - 1], duty)
    + if top.set.has(duty) { 1 << (digits.size - 1) } else { 0 }
}

spec fn Total.on(self, history: History, day: Int) -> Int {
  claim 0 <= result <= @heaviest

  if history.duty(day) is some(duty) { weight_in(@digits, duty) } else { 0 }
}

spec fn Total.of_days(self, history: History, from: Int, to: Int) -> Int {
  decreases to - from
  claim result >= 0

  if to <= from { 0 } else { @of_days(history, from, to - 1) + @on(history, to - 1) }
}

// Whether each `length` days in a row, in from..to, have one of the duties.
spec fn lacks_break(history: History, duties: DutySet, length: Int, from: Int, to: Int) -> Bool {
  every end in from + length..to + 1 { history.has_any(duties, end - length, end) }
}

// Whether a rest has to begin on that day.
spec fn Gap.starts_on(self, history: History, day: Int) -> Bool {
  if @run is some(run) {
    history.has_all(@after.set, day - run, day) and not history.has(@after.set, day)
  } else {
    history.has(@after.set, day - 1)
  }
}

// Whether the day is in a rest.
spec fn Gap.has_trigger(self, history: History, day: Int) -> Bool {
  any start in day - @length + 1..day + 1 { @starts_on(history, start) }
}

// Whether changing one day's duty could break a window.
spec fn Test.is_risk(self, counted: DutySet, from: Duty, to: Duty) -> Bool {
  is_added = counted.has(to) and not counted.has(from)
  match self {
    :total(total) => weight_in(total.digits, to) > weight_in(total.digits, from)
    :has_break(_) => is_added
    :gap(gap) => is_added
      or (gap.after.set.has(to) and not gap.after.set.has(from))
      or (gap.run is not none and gap.after.set.has(from) and not gap.after.set.has(to))
  }
}

// Whether the test is about windows of that length, and counts just those duties.
spec fn Test.fits(self, window: Int, counted: DutySet) -> Bool {
  match self {
    :total(total) => every duty: Duty { counted.has(duty) == (weight_in(total.digits, duty) > 0) }
    :has_break(length) => length <= window
    :gap(gap) => window == (gap.run else 1) + gap.length
  }
}

// The microseconds that a duty counts for.
spec fn time_of(times: [(DutySet, Duration)], duty: Duty) -> Int {
  times.sum(((duties, time)) => if duties.has(duty) { time.micros() } else { 0 })
}

proof fn total_counts_days(total: Total, duties: DutySet, history: History, from: Int, to: Int) {
  decreases to - from
  require every duty: Duty { weight_in(total.digits, duty) == Int(duties.has(duty)) }
  claim total.of_days(history, from, to) == history.count(duties, from, to)

  if from < to { total_counts_days(total, duties, history, from, to - 1) }
}

proof fn total_counts_units(
  total: Total,
  unit: Int,
  weights: [Int],
  history: History,
  from: Int,
  to: Int,
) {
  decreases to - from
  require weights.size == 8,
    every duty: Duty { weight_in(total.digits, duty) * unit == weights[Int(duty)] }
  claim total.of_days(history, from, to) * unit == history.weigh(weights, from, to)

  if from < to {
    total_counts_units(total, unit, weights, history, from, to - 1)
  }
}

proof fn digits_spell(digits: [Selector], duty: Duty, weight: Int) {
  require weight >= 0, digits.size < 64
  require every place, digit in digits { digit.set.has(duty) == ((weight >> place) & 1 == 1) }
  claim weight == (weight >> digits.size) * (1 << digits.size) + weight_in(digits, duty)

  if digits.size > 0 { digits_spell(digits[..digits.size - 1], duty, weight) }
}

proof fn run_lacks_a_break(history: History, duties: DutySet, from: Int, to: Int) {
  claim lacks_break(history, duties, 1, from, to) == history.has_all(duties, from, to)

  prove every day in from..to {
    history.has(duties, day) == history.has_any(duties, day + 1 - 1, day + 1)
  }
}
