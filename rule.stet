// Work and rest limits. scanning.stet and excerpts.stet test them, by shifts, run detectors and
// rolling sums.
//
// A rule judges windows of a fixed length, and a window's verdict is the bit of its last day. A day
// that isn't known is in no set of duties, so a window is only broken if its known days break it.

part meaning, scanning, totals, breaks, gaps, breaches, excerpts
part proofs/meaning, proofs/scanning, proofs/excerpts, proofs/headroom

import ./duty { DutyChangeSet, Duty, DutySet, day_shift_of }
import ./history { History, Reading, Switch, readings_after }
import ./marks {
  Bits, Counts, Duties, Lane, MarkDetector, Marks, RunDetector, Sides, counts_of, either_side,
  has_all_marks, has_any_mark, has_mark, is_longer_run, lanes, longer_run_stays, marked_lanes,
  side_lanes, sides_of,
}
import ./span { Day, Stretch, are_runs, covers, push_runs }
import ./sums {
  RollingSums, WindowSums, is_at_most, net, number, running, stays_within, window_total,
}
import ./word { Bit, Selector, Word, bits_below, word_days }

// The days in the years 0 to 9999, which are all that a Date can name.
const calendar_days = 3_652_425

type Days = Int where 1 <= it <= calendar_days

pub type Rule {
  pub readonly name: Text,
  pub readonly window: Days,
  internal readonly counted: Selector,  // A violation names the days that have these duties.
  internal readonly risks: DutyChangeSet,
  test: Test,
}
  claim @test.fits(@window, @counted.set)
  claim every from: Duty {
    every to: Duty {
      @risks.has(from, to) == @test.is_risk(@counted.set, from, to)
    }
  }

type Test = total(Total) | has_break(length: Days) | gap(Gap)

// Each duty has a weight, and digits[i] is the set of those whose weight has bit i.
type Total { digits: List<Selector>, heaviest: Int, limit: Int }
  claim @heaviest >= 1 and @digits.size == @heaviest.bit_width() and @limit >= 0
  claim every duty: Duty { weight_in(@digits, duty) <= @heaviest }

// None of the rule's counted duties may come in the `length` days after a trigger. Nor may one of
// the `doubles` come straight after a run that's long enough to be one, though it carries that on.
data Gap { after: Selector, trigger: Trigger, length: Days, doubles: Selector }

// For `min_gap`, each day with one of the `after` duties calls for a rest. For `rest_after`, the
// end of a run of them does, if it has at least that many days.
type Trigger = each_day | end_of_run(Days)

// Returns how many of the duties in a row it takes.
inline fn Trigger.days(self) -> Days {
  match self {
    :each_day => 1
    :end_of_run(run) => run
  }
}

pub data InvalidRule { rule: Text, reason: Text }

pub InvalidRule is Shown {
  fn text(self) -> Text { "the rule \"{@rule}\" is invalid: {@reason}" }
}

fn rule_of(name: Str, window: Days, counted: DutySet, take test: Test) -> Rule {
  proved require test.fits(window, counted)
  claim result.name == name
    and result.window == window
    and result.counted.set == counted
    and result.test == test

  Rule { name, window, counted: Selector.of(counted), risks: test.risks(counted), test }
}

// No more than `limit` days of these duties in any window.
pub fn Rule.max_days(name: Str, duties: DutySet, limit: Int, window: Int) -> Rule
    fails InvalidRule {
  claim succeeds == (limit >= 0 and 1 <= window <= calendar_days)
  claim if succeeds {
    result.name == name and result.window == window and result.counted.set == duties
  }

  claim every history: History {
    every last: Day {
      if succeeds {
        result.breaks(history, last) == (history.count(duties, last - window + 1, last + 1) > limit)
      }
    }
  }

  if limit < 0 {
    fail InvalidRule { rule: name, reason: "its limit is negative" }
  }

  total = Total { digits: [Selector.of(duties)], heaviest: 1, limit }
  prove every history: History {
    every last: Day {
      total.of_days(history, last - window + 1, last + 1)
        == history.count(duties, last - window + 1, last + 1)
    }
  }

  rule_of(name, days_in(name, "window", window), duties, :total(total))
}

// No more than `limit` of working time in any window. Each of `times` says how long the duties in a
// set count for, and a duty that's in several sets counts for their sum.
pub fn Rule.max_time(name: Str, times: [(DutySet, Duration)], limit: Duration, window: Int) -> Rule
    fails InvalidRule {
  spec weights = Duty.all.map(duty => time_of(times, duty))
  claim succeeds
    == (1 <= window <= calendar_days
      and limit >= 0s
      and (every each in times { each.1 >= 0s })
      and every duty: Duty { time_of(times, duty) <= Int.max_value() / window })
  claim if succeeds {
    result.name == name
      and result.window == window
      and every duty: Duty { result.counted.set.has(duty) == (time_of(times, duty) > 0) }
  }

  claim every history: History {
    every last: Day {
      if succeeds {
        result.breaks(history, last)
          == (history.weigh(weights, last - window + 1, last + 1) > limit.micros())
      }
    }
  }

  days = days_in(name, "window", window)
  if limit < 0s or times.any(((_, time)) => time < 0s) {
    fail InvalidRule { rule: name, reason: "it has a negative time" }
  }

  var micros = [0; 8]
  for done, (duties, time) in times {
    for at, duty in Duty.all {
      invariant every each: Duty {
        micros[Int(each)]
            == time_of(times[..done], each)
              + if Int(each) < at and duties.has(each) { time.micros() } else { 0 }
          and 0 <= micros[Int(each)] <= Int.max_value() / days
      }

      if not duties.has(duty) { continue }
      if time.micros() > Int.max_value() / days - micros[Int(duty)] {
        proof time_only_grows(times, duty, done + 1)
        fail InvalidRule { rule: name, reason: "its times are too long to add up" }
      }

      micros[Int(duty)] += time.micros()
    }
  }

  prove micros == weights
  counted = DutySet.matching(duty => micros[Int(duty)] > 0)
  rule_of(name, days, counted, :total(Total.of(micros, limit.micros())))
}

// Counts in the largest unit that divides every weight, so shifts of 8 and 12 hours take two
// digits.
fn Total.of(weights: [Int; 8], limit: Int) -> Total {
  proved require limit >= 0 and every weight in weights { weight >= 0 }
  claim every duty: Duty {
    (weight_in(result.digits, duty) > 0) == (weights[Int(duty)] > 0)
  }

  claim every history: History {
    every from: Int {
      every to: Int {
        (result.of_days(history, from, to) > result.limit)
          == (history.weigh(weights, from, to) > limit)
      }
    }
  }

  var unit = 0
  for done, weight in weights {
    invariant unit >= 0 and every at in 0..done {
      if unit == 0 { weights[at] == 0 } else { weights[at] % unit == 0 }
    }

    unit = unit.gcd(weight)
  }

  // If no duty has a weight, any unit will do.
  unit = max(unit, 1)
  var heaviest = 1
  for done, weight in weights {
    invariant heaviest >= 1 and every at in 0..done { weights[at] / unit <= heaviest }

    heaviest = max(heaviest, weight / unit)
  }

  digits = List.filled_by(heaviest.bit_width(), place => {
    Selector.of(DutySet.matching(duty => ((weights[Int(duty)] / unit) >> place) & 1 == 1))
  })

  prove every duty: Duty { weight_in(digits, duty) == weights[Int(duty)] / unit } by {
    digits_spell(digits, duty, weights[Int(duty)] / unit)
  }

  total = Total { digits, heaviest, limit: limit / unit }
  prove every history: History {
    every from: Int {
      every to: Int {
        total.of_days(history, from, to) * unit == history.weigh(weights, from, to)
      }
    }
  } by {
    total_counts_units(total, unit, weights, history, from, to)
  }

  total
}

// No more than `limit` days of these duties in a row.
pub fn Rule.max_run(name: Str, duties: DutySet, limit: Int) -> Rule fails InvalidRule {
  claim succeeds == (0 <= limit < calendar_days)
  claim if succeeds {
    result.name == name and result.window == limit + 1 and result.counted.set == duties
  }

  claim every history: History {
    every last: Day {
      if succeeds {
        result.breaks(history, last) == history.has_all(duties, last - limit, last + 1)
      }
    }
  } by {
    run_lacks_a_break(history, duties, last - limit, last + 1)
  }

  if not 0 <= limit < calendar_days {
    fail InvalidRule { rule: name, reason: "its limit must be from 0 to {calendar_days - 1} days" }
  }

  Rule.min_break(name, duties, 1, limit + 1)
}

// Every window has a break from these duties, of at least `length` days in a row.
pub fn Rule.min_break(name: Str, duties: DutySet, length: Int, window: Int) -> Rule
    fails InvalidRule {
  claim succeeds == (1 <= length <= window <= calendar_days)
  claim if succeeds {
    result.name == name and result.window == window and result.counted.set == duties
  }

  claim every history: History {
    every last: Day {
      if succeeds {
        result.breaks(history, last)
          == lacks_break(history, duties, length, last - window + 1, last + 1)
      }
    }
  }

  days = days_in(name, "window", window)
  test = Test.has_break(days_in(name, "break", length))
  if length > window {
    fail InvalidRule { rule: name, reason: "its break is longer than its window" }
  }

  rule_of(name, days, duties, test)
}

// Once a run of at least `run` of these duties has ended, the next `days` have none in `free_of`.
// Nor may a double in `free_of` carry on such a run, if its day shift alone would break the rule.
pub fn Rule.rest_after(name: Str, duties: DutySet, run: Int, free_of: DutySet, days: Int) -> Rule
    fails InvalidRule {
  claim succeeds == (run >= 1 and days >= 1 and run + days <= calendar_days)
  claim if succeeds {
    result.name == name and result.window == run + days and result.counted.set == free_of
  }

  claim every history: History {
    every last: Day {
      if succeeds {
        result.breaks(history, last)
          == (history.has(free_of, last)
            and ((any end in last - days + 1..last + 1 {
              history.has_all(duties, end - run, end) and not history.has(duties, end)
            })
              or (history.has_all(duties, last - run, last + 1)
                and history.duty(last) is some(duty)
                and day_shift_of(duty) is some(alone)
                and not duties.has(alone)
                and free_of.has(alone))))
      }
    }
  }

  doubles = DutySet.matching(duty => {
    day_shift_of(duty) is some(alone)
      and duties.has(duty)
      and not duties.has(alone)
      and free_of.has(duty)
      and free_of.has(alone)
  })

  gap = Gap {
    after: Selector.of(duties),
    trigger: :end_of_run(days_in(name, "run", run)),
    length: days_in(name, "rest", days),
    doubles: Selector.of(doubles),
  }

  rule_of(name, days_in(name, "window", run + days), free_of, :gap(gap))
}

// After each one of these duties, the next `days` have none in `free_of`. Unlike `rest_after`, it
// doesn't wait for a run to end.
pub fn Rule.min_gap(name: Str, duties: DutySet, free_of: DutySet, days: Int) -> Rule
    fails InvalidRule {
  claim succeeds == (1 <= days < calendar_days)
  claim if succeeds {
    result.name == name and result.window == days + 1 and result.counted.set == free_of
  }

  claim every history: History {
    every last: Day {
      if succeeds {
        result.breaks(history, last)
          == (history.has(free_of, last) and history.has_any(duties, last - days, last))
      }
    }
  }

  gap = Gap {
    after: Selector.of(duties),
    trigger: :each_day,
    length: days_in(name, "gap", days),
    doubles: Selector.of(DutySet.of([])),
  }

  rule_of(name, days_in(name, "window", days + 1), free_of, :gap(gap))
}

fn days_in(name: Str, what: Str, days: Int) -> Days fails InvalidRule {
  Days.of(days) else fail InvalidRule {
    rule: name,
    reason: "its {what} must be from 1 to {calendar_days} days",
  }
}

// Returns the changes of duty that could break a window. Any other is safe, whatever is around it.
fn Test.risks(self, counted: DutySet) -> DutyChangeSet {
  claim every from: Duty {
    every to: Duty { result.has(from, to) == @is_risk(counted, from, to) }
  }

  DutyChangeSet.matching((from, to) => {
    is_added = counted.has(to) and not counted.has(from)
    match self {
      :total(total) => total.weight(to) > total.weight(from)
      :has_break(_) => is_added

      // Taking a day out of a run is a risk too, since it ends the run sooner.
      :gap(gap) => is_added
        or (gap.doubles.set.has(to) and not gap.doubles.set.has(from))
        or (gap.after.set.has(to) != gap.after.set.has(from)
          and (gap.after.set.has(to) or gap.trigger is :end_of_run(_)))
    }
  })
}

inline fn Total.gain(self, before: Word, after: Word, days: u64) -> i128 {
  claim result == rise(@digits, before, after, days, 64)

  // Going down from the top, the first digit that differs decides whether a day is heavier.
  proof no_digits_never_rise(before, after, days, 64)
  var undecided = days, heavier: u64 = 0, gain: i128 = 0
  for place, digit in reverse @digits {
    invariant gain == rise(@digits[place..], before, after, days, 64)
    invariant are_compared(@digits[place..], before, after, days, undecided, heavier)

    (was, now) = (before.select(digit), after.select(digit))
    heavier |= undecided & now & ~was
    undecided &= ~(was ^ now)
    prove every duty: Duty {
      weight_in(@digits[place..], duty)
        == 2 * weight_in(@digits[place + 1..], duty) + Int(digit.set.has(duty))
    } by {
      weight_from_lowest(@digits[place..], duty)
    }

    prove are_compared(@digits[place..], before, after, days, undecided, heavier)
    proof rise_by_digit(
      @digits[place..],
      @digits[place + 1..],
      before,
      after,
      days,
      was & heavier,
      now & heavier,
      64,
    )
    gain = 2 * gain + (now & heavier).count_ones() - (was & heavier).count_ones()
  }

  gain
}

fn Total.weight(self, duty: Duty) -> Int {
  claim result == weight_in(@digits, duty)

  var weight = 0
  for place, digit in @digits { weight += Int(digit.set.has(duty)) << place }
  weight
}

// Returns the most that one day can weigh.
internal inline fn Rule.heaviest(self) -> Int {
  if @test is :total(total) { total.heaviest } else { 1 }
}

// Returns the most that changing the masked days can add to a window. A rule that has no weights
// counts the days that could be a risk.
internal inline fn Rule.gain(self, before: Word, after: Word, days: u64) -> i128 {
  claim result == @gained_in_word(before, after, days, 64)

  match @test {
    :total(total) => total.gain(before, after, days)
    :has_break(_) => {
      risks = after.select(@counted) & ~before.select(@counted) & days
      proof risks_are_gain(self, before, after, days, risks, 64)
      risks.count_ones()
    }
    :gap(gap) => {
      added = (after.select(@counted) & ~before.select(@counted))
        | (after.select(gap.doubles) & ~before.select(gap.doubles))
      risks = (added | (after.select(gap.after) ^ before.select(gap.after))) & days
      proof risks_are_gain(self, before, after, days, risks, 64)
      risks.count_ones()
    }
  }
}

// Returns the duties that make up the runs of a rest after a run. No other rule has any.
internal inline fn Rule.run_duties(self) -> read Selector? {
  if @test is :gap(gap) and gap.trigger is :end_of_run(_) { gap.after } else { none }
}

// Returns how many days after a roster's end have windows that need judging. A break that starts
// too late is missed whatever is planned next, though the roster's own last window may pass.
internal fn Rule.overhang(self) -> Size {
  if @test is :has_break(length) { length - 1 } else { 0 }
}

// Returns all the days of the windows that end in the stretch.
internal fn Rule.reach(self, ends: Stretch) -> Stretch {
  Stretch { from: ends.from - @window + 1, to: ends.to }
}

// Returns the last days of the windows that have any of these days, in a roster of that size.
internal fn Rule.ends_around(self, days: Stretch, roster_size: Int) -> Stretch {
  Stretch { from: days.from, to: min(days.to + @window - 1, roster_size + @overhang()) }
}

// Returns where the days at fault are, if the windows that end in the stretch are broken. For a
// gap, they're just the days that came too soon.
internal fn Rule.blamed(self, ends: Stretch) -> Stretch {
  if @test is :gap(_) { ends } else { @reach(ends) }
}

// Returns the last days of the roster's windows that reach before a person's known days.
internal fn Rule.unchecked_ends(self, known: Stretch) -> Stretch {
  Stretch { from: 0, to: min(known.from + @window - 1, known.to) }
}
