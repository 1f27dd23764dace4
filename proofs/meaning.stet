// Lemmas about what rules mean, whatever the code does.
part of rule

proof fn total_counts_units(
  total: Total,
  unit: Int,
  weights: [Int],
  history: History,
  from: Int,
  to: Int,
) {
  decreases to - from
  require weights.size == 8,
    every duty: Duty { weight_in(total.digits, duty) * unit == weights[Int(duty)] }
  claim total.of_days(history, from, to) * unit == history.weigh(weights, from, to)

  if from < to {
    total_counts_units(total, unit, weights, history, from, to - 1)
  }
}

proof fn digits_spell(digits: [Selector], duty: Duty, weight: Int) {
  require weight >= 0, digits.size < 64
  require every place, digit in digits { digit.set.has(duty) == ((weight >> place) & 1 == 1) }
  claim weight == (weight >> digits.size) * (1 << digits.size) + weight_in(digits, duty)

  if digits.size > 0 { digits_spell(digits[..digits.size - 1], duty, weight) }
}

proof fn run_lacks_a_break(history: History, duties: DutySet, from: Int, to: Int) {
  claim lacks_break(history, duties, 1, from, to) == history.has_all(duties, from, to)

  prove every day in from..to {
    history.has(duties, day) == history.has_any(duties, day + 1 - 1, day + 1)
  }
}

// A broken window has a known day.
internal proof fn breaks_are_known(rule: Rule, history: History, last: Int) {
  spec end = history.first + history.duties.size
  claim if rule.breaks(history, last) { history.first <= last and last - rule.window + 1 < end }

  // No later window needs judging, since it's only broken if the last one is.
  claim if rule.breaks(history, last) and last >= end + rule.overhang() {
    rule.overhang() == 0 and rule.breaks(history, end - 1)
  }

  match rule.test {
    :total(total) => {
      unknown_days_weigh_nothing(total, history, last - rule.window + 1, last + 1)
      if end <= last and last - rule.window + 1 < end {
        days_split(total, history, last - rule.window + 1, end, last + 1)
        days_split(total, history, end - rule.window, last - rule.window + 1, end)
      }
    }
    :has_break(length) => {
      prove if rule.breaks(history, last) {
        history.has_any(rule.counted.set, last + 1 - length, last + 1)
      }
    }
    :gap(_) => {}
  }
}

proof fn unknown_days_weigh_nothing(total: Total, history: History, from: Int, to: Int) {
  decreases to - from
  claim if to <= history.first or from >= history.first + history.duties.size {
    total.of_days(history, from, to) == 0
  }

  if from < to { unknown_days_weigh_nothing(total, history, from, to - 1) }
}

// A window that isn't worsened is no worse.
proof fn no_worse_unless_worsened(rule: Rule, before: History, after: History, last: Int) {
  require before.has_days_of(after), not rule.worsens(before, after, last)
  claim rule.is_no_worse(before, after, last)

  spec from = last - rule.window + 1
  if rule.breaks(after, last) {
    match rule.test {
      :total(total) => {
        prove every day in from..last + 1 {
          not rule.is_risk_on(before, after, day) and total.on(after, day) <= total.on(before, day)
        }
      }
      :has_break(_) => {
        prove every day in from..last + 1 {
          not rule.is_risk_on(before, after, day)
            and (before.has(rule.counted.set, day) or not after.has(rule.counted.set, day))
        }
      }
      :gap(_) => {}
    }
  }
}

proof fn new_start_has_risk(rule: Rule, gap: Gap, before: History, after: History, start: Int) {
  require rule.test == :gap(gap),
    before.has_days_of(after),
    after.duty(start) is not none or after.duty(start - 1) is not none
  require gap.starts_on(after, start) and not gap.starts_on(before, start)
  claim any day in start - gap.shortest_run()..start + 1 { rule.is_risk_on(before, after, day) }

  prove every day in start - gap.shortest_run()..start {
    before.has(gap.after.set, day) or rule.is_risk_on(before, after, day)
  }
}

// Only a change that's a risk can worsen a window.
internal proof fn worse_window_has_risk(rule: Rule, before: History, after: History, last: Int) {
  require before.has_days_of(after), rule.worsens_window(before, after, last)
  claim any day in last - rule.window + 1..last + 1 { rule.is_risk_on(before, after, day) }

  if rule.test is :gap(gap) {
    prove every start in last - gap.length + 1..last + 1 {
      if gap.starts_on(after, start) and not gap.starts_on(before, start) {
        any day in start - gap.shortest_run()..start + 1 { rule.is_risk_on(before, after, day) }
      }
    } by {
      new_start_has_risk(rule, gap, before, after, start)
    }

    prove every day in last - gap.shortest_run()..last + 1 {
      if gap.has_early_double(after, last) and not rule.is_risk_on(before, after, day) {
        if day < last { before.has(gap.after.set, day) } else { before.has(gap.doubles.set, day) }
      }
    }
  }
}

// Whatever is worsened, some day has a part in it, and that day's change is a risk.
internal proof fn worsening_has_cause(rule: Rule, before: History, after: History, last: Int) {
  require before.has_days_of(after), rule.worsens(before, after, last)
  claim any day in before.first..last + 1 {
    rule.is_worsened_by(before, after, day, last) and rule.is_risk_on(before, after, day)
  }

  if rule.worsens_window(before, after, last) { worse_window_has_risk(rule, before, after, last) }
}

// Whether a change adds one of the duties on that day, and the next day had one already.
internal spec fn joins_run(before: History, after: History, duties: DutySet, day: Int) -> Bool {
  after.has(duties, day) and not before.has(duties, day) and before.has(duties, day + 1)
}

proof fn run_is_joined(before: History, after: History, duties: DutySet, from: Int, to: Int) {
  require from <= to, not before.has(duties, from), before.has(duties, to)
  require after.has_all(duties, from, to)
  decreases to - from
  claim any day in from..to { joins_run(before, after, duties, day) }

  if not joins_run(before, after, duties, from) {
    run_is_joined(before, after, duties, from + 1, to)
  }
}

// If a window's own days don't show that it's worse, it was broken already, and its run was joined.
internal proof fn longer_run_is_joined(rule: Rule, before: History, after: History, last: Int) {
  require rule.worsens(before, after, last), not rule.worsens_window(before, after, last)
  claim rule.breaks(before, last)
  claim rule.run_duties() is some(duties)
    and any day in after.first..last { joins_run(before, after, duties.set, day) }

  if rule.test is :gap(gap) {
    prove every day in after.first..last {
      every start in last - gap.length + 1..last + 1 {
        if gap.is_too_soon(after, start, last) and gap.adds_to_run(before, after, day, start) {
          any each in after.first..last { joins_run(before, after, gap.after.set, each) }
        }
      }
    } by {
      // The duty came too soon before as well, so the run's last day was already there.
      prove gap.is_too_soon(before, start, last)
      run_is_joined(before, after, gap.after.set, day, start - 1)
    }
  }
}

proof fn breaks_is_local(rule: Rule, one: History, other: History, last: Int) {
  require one.agrees_with(other, last - rule.window + 1, last + 1)
  claim rule.breaks(one, last) == rule.breaks(other, last)
  claim if rule.test is :gap(gap) {
    every day in last - gap.length + 1..last + 1 {
      gap.starts_on(one, day) == gap.starts_on(other, day)
    } and gap.has_early_double(one, last) == gap.has_early_double(other, last)
  }
}

// What a window shows depends on nothing but its own days.
internal proof fn worsens_is_local(
  rule: Rule,
  before: History,
  after: History,
  other_before: History,
  other_after: History,
  last: Int,
) {
  spec from = last - rule.window + 1

  require before.agrees_with(other_before, from, last + 1),
    after.agrees_with(other_after, from, last + 1)

  claim rule.worsens_window(before, after, last)
    == rule.worsens_window(other_before, other_after, last)

  breaks_is_local(rule, before, other_before, last)
  breaks_is_local(rule, after, other_after, last)
  prove every day in from..last + 1 {
    rule.is_risk_on(before, after, day) == rule.is_risk_on(other_before, other_after, day)
  }
}

internal proof fn judged_windows_are_enough(
  rule: Rule,
  before: History,
  after: History,
  last: Int,
) {
  require before.has_days_of(after), rule.is_kept(before, after)
  claim not rule.worsens(before, after, last)

  breaks_are_known(rule, after, last)
}

// A day that's added to a run is a known one, however far into the past the run goes.
proof fn added_day_is_known(
  rule: Rule,
  before: History,
  after: History,
  past: [Duty],
  day: Int,
  last: Int,
) {
  spec was = before.with_past(past)
  spec now = after.with_past(past)

  require before.has_days_of(after), last - rule.window + 1 >= after.first
  require rule.lengthens(was, now, day, last)

  claim day >= after.first and rule.lengthens(before, after, day, last)

  breaks_is_local(rule, after, now, last)
  if rule.test is :gap(gap) {
    prove every start in last - gap.length + 1..last + 1 {
      if gap.adds_to_run(was, now, day, start) { gap.adds_to_run(before, after, day, start) }
    }
  }
}

// A change that keeps a rule, and is no unseen risk to it, makes no window worse, whatever was
// worked before the known days.
internal proof fn safe_change_harms_nobody(
  rule: Rule,
  before: History,
  after: History,
  past: [Duty],
  last: Int,
) {
  require before.has_days_of(after),
    rule.is_kept(before, after),
    not rule.is_unseen_risk(before, after)
  claim rule.is_no_worse(before.with_past(past), after.with_past(past), last)

  spec was = before.with_past(past)
  spec now = after.with_past(past)
  spec from = last - rule.window + 1
  if from >= before.first {
    judged_windows_are_enough(rule, before, after, last)
    worsens_is_local(rule, before, after, was, now, last)
    prove every day in now.first..last {
      if rule.lengthens(was, now, day, last) {
        day >= after.first and rule.lengthens(before, after, day, last)
      }
    } by {
      added_day_is_known(rule, before, after, past, day, last)
    }
  } else if rule.worsens(was, now, last) {
    worsening_has_cause(rule, was, now, last)
  }

  no_worse_unless_worsened(rule, was, now, last)
}

internal proof fn no_change_is_safe(rule: Rule, history: History) {
  claim rule.is_kept(history, history) and not rule.is_unseen_risk(history, history)
}

proof fn time_only_grows(times: [(DutySet, Duration)], duty: Duty, done: Int) {
  require 0 <= done <= times.size, every each in times { each.1 >= 0s }
  decreases times.size - done
  claim time_of(times[..done], duty) <= time_of(times, duty)

  if done < times.size { time_only_grows(times, duty, done + 1) }
}
