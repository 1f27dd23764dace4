// What a rule means, a day at a time. The claims on checks and swaps are in these terms. None of
// this is built.
part of rule

// Whether the known days break the window that ends on `last`.
internal spec fn Rule.breaks(self, history: History, last: Int) -> Bool {
  match @test {
    :total(total) => total.of_days(history, last - @window + 1, last + 1) > total.limit
    :has_break(length) => lacks_break(history, @counted.set, length, last - @window + 1, last + 1)
    :gap(gap) => history.has(@counted.set, last)
      and (gap.has_trigger(history, last) or gap.has_early_double(history, last))
  }
}

// Whether a change breaks the window, or makes it worse.
internal spec fn Rule.worsens(self, before: History, after: History, last: Int) -> Bool {
  claim not result or @breaks(after, last)

  @worsens_window(before, after, last)
    or any day in after.first..last { @lengthens(before, after, day, last) }
}

// Whether the window's own days show that. For a gap, it takes a trigger and a day at fault that
// weren't both there before. Otherwise it's a day that counts for more than it did.
internal spec fn Rule.worsens_window(self, before: History, after: History, last: Int) -> Bool {
  @breaks(after, last) and match @test {
    :gap(gap) => not before.has(@counted.set, last)
      or gap.has_new_trigger(before, after, last)
      or (gap.has_early_double(after, last) and not gap.is_too_soon(before, last, last))
    else => any day in last - @window + 1..last + 1 { @is_risk_on(before, after, day) }
  }
}

// Whether a change adds `day` to a run, and the duty on `last` comes too soon after that run. The
// day may be long before the window.
internal spec fn Rule.lengthens(
  self,
  before: History,
  after: History,
  day: Int,
  last: Int,
) -> Bool {
  @test is :gap(gap)
    and after.has(@counted.set, last)
    and any start in last - gap.length + 1..last + 1 {
      gap.is_too_soon(after, start, last) and gap.adds_to_run(before, after, day, start)
    }
}

// Whether a window is worsened, and the change on that day has a part in it.
internal spec fn Rule.is_worsened_by(
  self,
  before: History,
  after: History,
  day: Int,
  last: Int,
) -> Bool {
  @lengthens(before, after, day, last)
    or (@worsens_window(before, after, last)
      and last - @window < day <= last
      and @is_risk_on(before, after, day))
}

// Whether a day's change of duty could break a window.
internal spec fn Rule.is_risk_on(self, before: History, after: History, day: Int) -> Bool {
  before.duty(day) is some(from)
    and after.duty(day) is some(to)
    and @test.is_risk(@counted.set, from, to)
}

// Whether a change worsens none of the windows that are judged.
internal spec fn Rule.is_kept(self, before: History, after: History) -> Bool {
  every last in before.first..before.first + before.duties.size + @overhang() {
    not @worsens(before, after, last)
  }
}

// Whether a change is a risk to a window that reaches before the known days.
internal spec fn Rule.is_unseen_risk(self, before: History, after: History) -> Bool {
  any day in before.first..before.first + @window - 1 { @is_risk_on(before, after, day) }
}

// Whether someone is at least as well off in a window after a change as they were before it. It
// doesn't rely on `worsens`.
internal spec fn Rule.is_no_worse(self, before: History, after: History, last: Int) -> Bool {
  from = last - @window + 1
  not @breaks(after, last)
    or (@breaks(before, last) and match @test {
      :total(total) => total.of_days(after, from, last + 1) <= total.of_days(before, from, last + 1)
      :has_break(_) => every day in from..last + 1 {
        before.has(@counted.set, day) or not after.has(@counted.set, day)
      }
      :gap(gap) => every day in last - gap.length + 1..last + 1 {
        (gap.starts_on(before, day) or not gap.starts_on(after, day))
          and if gap.is_too_soon(after, day, last) {
            gap.is_too_soon(before, day, last) and gap.is_no_longer(before, after, day)
          } else {
            true
          }
      }
    })
}

// The days at fault when the windows that end in the stretch are broken. For a gap, they're the
// counted days that end those windows, and otherwise all the counted days in them.
internal spec fn Rule.is_at_fault(self, history: History, ends: Stretch, day: Int) -> Bool {
  history.has(@counted.set, day)
    and if @test is :gap(_) { ends.has(day) } else { ends.from - @window < day < ends.to }
}

// The day after the last that ends a judged window with any of the days, in a roster of that size.
internal spec fn Rule.end_around(self, days: Stretch, roster_size: Int) -> Int {
  min(days.to + @window - 1, roster_size + @overhang())
}

// Whether each window that ends in from..to could gain that much weight, and not be broken. Any
// can gain none.
internal spec fn Rule.can_take(self, history: History, gain: Int, from: Int, to: Int) -> Bool {
  gain == 0
    or (gain > 0 and @test is :total(total) and every last in from..to {
      total.of_days(history, last - @window + 1, last + 1) + gain <= total.limit
    })
}

// The most that changing a day's duty can add to a window. A rule that has no weights counts the
// days that could be a risk.
spec fn Rule.gain_by(self, from: Duty, to: Duty) -> Int {
  claim 0 <= result <= @heaviest() and (result > 0 or not @test.is_risk(@counted.set, from, to))

  is_added = @counted.set.has(to) and not @counted.set.has(from)
  match @test {
    :total(total) => max(weight_in(total.digits, to) - weight_in(total.digits, from), 0)
    :has_break(_) => Int(is_added)
    :gap(gap) => Int(
      is_added
        or (gap.doubles.set.has(to) and not gap.doubles.set.has(from))
        or gap.after.set.has(from) != gap.after.set.has(to)
    )
  }
}

internal spec fn Rule.gained(self, before: History, after: History, from: Int, to: Int) -> Int {
  decreases to - from
  claim result >= 0

  if to <= from { return 0 }
  @gained(before, after, from, to - 1)
    + if before.duty(to - 1) is some(was) and after.duty(to - 1) is some(now) {
      @gain_by(was, now)
    } else {
      0
    }
}

// The same for the masked days among a word's first few.
internal spec fn Rule.gained_in_word(self, before: Word, after: Word, mask: u64, days: Int) -> Int {
  if not 0 < days <= 64 { return 0 }
  @gained_in_word(before, after, mask, days - 1)
    + if has_bit(mask, days - 1) {
      @gain_by(before.duty(days - 1), after.duty(days - 1))
    } else {
      0
    }
}

// The weight that the digits give a duty.
spec fn weight_in(digits: [Selector], duty: Duty) -> Int {
  claim 0 <= result < 1 << digits.size

  top = digits.last() else return 0
  weight_in(digits[..digits.size - 1], duty)
    + if top.set.has(duty) { 1 << (digits.size - 1) } else { 0 }
}

spec fn Total.on(self, history: History, day: Int) -> Int {
  claim 0 <= result <= @heaviest

  if history.duty(day) is some(duty) { weight_in(@digits, duty) } else { 0 }
}

spec fn Total.of_days(self, history: History, from: Int, to: Int) -> Int {
  decreases to - from
  claim result >= 0

  if to <= from { 0 } else { @of_days(history, from, to - 1) + @on(history, to - 1) }
}

// Whether each `length` days in a row, in from..to, have one of the duties.
spec fn lacks_break(history: History, duties: DutySet, length: Int, from: Int, to: Int) -> Bool {
  every end in from + length..to + 1 { history.has_any(duties, end - length, end) }
}

// The fewest days in a row, of the `after` duties, that call for a rest.
spec fn Gap.shortest_run(self) -> Int {
  if @trigger is :end_of_run(run) { run } else { 1 }
}

// Whether a rest has to begin on that day.
spec fn Gap.starts_on(self, history: History, day: Int) -> Bool {
  if @trigger is :end_of_run(run) {
    history.has_all(@after.set, day - run, day) and not history.has(@after.set, day)
  } else {
    history.has(@after.set, day - 1)
  }
}

// Whether the day has one of the doubles, straight after a long enough run.
spec fn Gap.has_early_double(self, history: History, day: Int) -> Bool {
  history.has_all(@after.set, day - @shortest_run(), day) and history.has(@doubles.set, day)
}

// Whether a counted duty on `last`, within the gap's length of `start`, comes too soon after the
// run that leads up to `start`.
spec fn Gap.is_too_soon(self, history: History, start: Int, last: Int) -> Bool {
  @starts_on(history, start) or (start == last and @has_early_double(history, last))
}

// Whether a change adds the day to a run that leads up to `end`.
spec fn Gap.adds_to_run(self, before: History, after: History, day: Int, end: Int) -> Bool {
  @trigger is :end_of_run(_)
    and day < end
    and after.has_all(@after.set, day, end)
    and not before.has(@after.set, day)
}

// Whether a run that leads up to `end` after a change was all there before it, however long it is.
spec fn Gap.is_no_longer(self, before: History, after: History, end: Int) -> Bool {
  @trigger is :each_day or every from in after.first..end {
    before.has_all(@after.set, from, end) or not after.has_all(@after.set, from, end)
  }
}

// Whether the day is in a rest.
spec fn Gap.has_trigger(self, history: History, day: Int) -> Bool {
  any start in day - @length + 1..day + 1 { @starts_on(history, start) }
}

spec fn Gap.has_new_trigger(self, before: History, after: History, day: Int) -> Bool {
  any start in day - @length + 1..day + 1 {
    @starts_on(after, start) and not @starts_on(before, start)
  }
}

// Whether changing one day's duty could break a window.
spec fn Test.is_risk(self, counted: DutySet, from: Duty, to: Duty) -> Bool {
  is_added = counted.has(to) and not counted.has(from)
  match self {
    :total(total) => weight_in(total.digits, to) > weight_in(total.digits, from)
    :has_break(_) => is_added
    :gap(gap) => is_added
      or (gap.doubles.set.has(to) and not gap.doubles.set.has(from))
      or (gap.after.set.has(to) and not gap.after.set.has(from))
      or (gap.trigger is :end_of_run(_) and gap.after.set.has(from) and not gap.after.set.has(to))
  }
}

// Whether the test is about windows of that length, and counts just those duties.
spec fn Test.fits(self, window: Int, counted: DutySet) -> Bool {
  match self {
    :total(total) => every duty: Duty { counted.has(duty) == (weight_in(total.digits, duty) > 0) }
    :has_break(length) => length <= window
    :gap(gap) => window == gap.shortest_run() + gap.length
  }
}

// The microseconds that a duty counts for.
spec fn time_of(times: [(DutySet, Duration)], duty: Duty) -> Int {
  times.sum(((duties, time)) => if duties.has(duty) { time.micros() } else { 0 })
}
