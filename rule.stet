// Work and rest limits. scanning.stet turns each into shifts, run detectors and rolling sums.
//
// A rule judges windows of a fixed length, and a window's verdict is the bit of its last day. A day
// that isn't known is in no set of duties, so a window is only broken if its known days break it.

part scanning, excerpts

import ./duty { Changes, Duty, DutySet }
import ./marks {
  Bits, Counts, Duties, Lane, MarkDetector, Marks, RunDetector, Sides, counts_of, each_lane,
  either_side, marked_lanes, sides_of,
}
import ./span { Stretch, push_runs }
import ./sums { RollingSums, WindowSums }
import ./word { Selector, Word, bits_below, word_days }

// The days in the years 0 to 9999, which are all that a Date can name.
const calendar_days = 3_652_425

type Days = Int where 1 <= it <= calendar_days

pub type Rule {
  pub readonly name: Text,
  pub readonly window: Days,
  internal readonly counted: Selector,  // A violation names the days that have these duties.
  internal readonly risks: Changes,
  test: Test,
}

type Test = total(Total) | has_break(length: Days) | gap(Gap)

// Each duty has a weight, and digits[i] is the set of those whose weight has bit i.
data Total { digits: List<Selector>, heaviest: Int, limit: Int }

// None of the rule's counted duties may come in the `length` days after a trigger. With a `run`,
// the trigger is the end of that many of the `after` duties in a row, or more. Without, it's any
// one.
data Gap { after: Selector, run: Days?, length: Days }

pub data InvalidRule { rule: Text, reason: Text }

pub InvalidRule is Shown {
  fn text(self) -> Text { "the rule \"{@rule}\" is invalid: {@reason}" }
}

fn rule_of(name: Str, window: Days, counted: DutySet, take test: Test) -> Rule {
  Rule { name, window, counted: Selector.of(counted), risks: test.risks(counted), test }
}

// No more than `limit` days of these duties in any window.
pub fn Rule.max_days(name: Str, duties: DutySet, limit: Int, window: Int) -> Rule
    fails InvalidRule {
  if limit < 0 {
    fail InvalidRule { rule: name, reason: "its limit is negative" }
  }

  test = Test.total(Total { digits: [Selector.of(duties)], heaviest: 1, limit })
  rule_of(name, days_in(name, "window", window), duties, test)
}

// No more than `limit` of working time in any window. Each of `times` says how long the duties in a
// set count for, and a duty that's in several sets counts for their sum.
pub fn Rule.max_time(name: Str, times: [(DutySet, Duration)], limit: Duration, window: Int) -> Rule
    fails InvalidRule {
  days = days_in(name, "window", window)
  if limit < 0s or times.any(((_, time)) => time < 0s) {
    fail InvalidRule { rule: name, reason: "it has a negative time" }
  }

  var micros = [0; 8]
  for (duties, time) in times {
    for duty in Duty.all.filter(duty => duties.has(duty)) {
      if time.micros() > Int.max_value() / days - micros[Int(duty)] {
        fail InvalidRule { rule: name, reason: "its times are too long to add up" }
      }

      micros[Int(duty)] += time.micros()
    }
  }

  counted = DutySet.matching(duty => micros[Int(duty)] > 0)
  rule_of(name, days, counted, :total(Total.of(micros, limit.micros())))
}

// Counts in the largest unit that divides every weight, so shifts of 8 and 12 hours take two
// digits.
fn Total.of(weights: [Int; 8], limit: Int) -> Total {
  var unit = 0
  for weight in weights { unit = unit.gcd(weight) }
  if unit == 0 {
    return Total { digits: [Selector.of(DutySet.of([]))], heaviest: 1, limit }
  }

  var heaviest = 1
  for weight in weights { heaviest = max(heaviest, weight / unit) }
  digits = List.filled_by(heaviest.bit_width(), place => {
    Selector.of(DutySet.matching(duty => ((weights[Int(duty)] / unit) >> place) & 1 == 1))
  })

  Total { digits, heaviest, limit: limit / unit }
}

// No more than `limit` days of these duties in a row.
pub fn Rule.max_run(name: Str, duties: DutySet, limit: Int) -> Rule fails InvalidRule {
  if not 0 <= limit < calendar_days {
    fail InvalidRule { rule: name, reason: "its limit must be from 0 to {calendar_days - 1} days" }
  }

  Rule.min_break(name, duties, 1, limit + 1)
}

// Every window has a break from these duties, of at least `length` days in a row.
pub fn Rule.min_break(name: Str, duties: DutySet, length: Int, window: Int) -> Rule
    fails InvalidRule {
  days = days_in(name, "window", window)
  test = Test.has_break(days_in(name, "break", length))
  if length > window {
    fail InvalidRule { rule: name, reason: "its break is longer than its window" }
  }

  rule_of(name, days, duties, test)
}

// Once a run of at least `run` of these duties has ended, the next `days` have none in `free_of`.
pub fn Rule.rest_after(name: Str, duties: DutySet, run: Int, free_of: DutySet, days: Int) -> Rule
    fails InvalidRule {
  gap = Gap {
    after: Selector.of(duties),
    run: days_in(name, "run", run),
    length: days_in(name, "rest", days),
  }

  rule_of(name, days_in(name, "window", run + days), free_of, :gap(gap))
}

// After each one of these duties, the next `days` have none in `free_of`. Unlike `rest_after`, it
// doesn't wait for a run to end, so it sees the day shift in a double that follows a night.
pub fn Rule.min_gap(name: Str, duties: DutySet, free_of: DutySet, days: Int) -> Rule
    fails InvalidRule {
  gap = Gap { after: Selector.of(duties), run: none, length: days_in(name, "gap", days) }
  rule_of(name, days_in(name, "window", days + 1), free_of, :gap(gap))
}

fn days_in(name: Str, what: Str, days: Int) -> Days fails InvalidRule {
  Days.of(days) else fail InvalidRule {
    rule: name,
    reason: "its {what} must be from 1 to {calendar_days} days",
  }
}

// Returns the changes of duty that could break a window. Any other is safe, whatever is around it.
fn Test.risks(self, counted: DutySet) -> Changes {
  Changes.matching((from, to) => {
    is_added = counted.has(to) and not counted.has(from)
    match self {
      :total(total) => total.weight(to) > total.weight(from)
      :has_break(_) => is_added

      // Taking a day out of a run is a risk too, since it ends the run sooner.
      :gap(gap) => is_added
        or (gap.after.set.has(to) != gap.after.set.has(from)
          and (gap.after.set.has(to) or gap.run is not none))
    }
  })
}

inline fn Total.gain(self, before: Word, after: Word, days: u64) -> i128 {
  // Going down from the top, the first digit that differs decides whether a day is heavier.
  var undecided = days, heavier: u64 = 0, gain: i128 = 0
  for digit in reverse @digits {
    (was, now) = (before.select(digit), after.select(digit))
    heavier |= undecided & now & ~was
    undecided &= ~(was ^ now)
    gain = 2 * gain + (now & heavier).count_ones() - (was & heavier).count_ones()
  }

  gain
}

fn Total.weight(self, duty: Duty) -> Int {
  var weight = 0
  for place, digit in @digits { weight += Int(digit.set.has(duty)) << place }
  weight
}

// Returns the most that one day can weigh.
internal inline fn Rule.heaviest(self) -> Int {
  if @test is :total(total) { total.heaviest } else { 1 }
}

// Returns the most that changing the masked days can add to a window. A rule that has no weights
// counts the days that could be a risk.
internal inline fn Rule.gain(self, before: Word, after: Word, days: u64) -> i128 {
  match @test {
    :total(total) => total.gain(before, after, days)
    :has_break(_) => (after.select(@counted) & ~before.select(@counted) & days).count_ones()
    :gap(gap) => {
      added = after.select(@counted) & ~before.select(@counted)
      ((added | (after.select(gap.after) ^ before.select(gap.after))) & days).count_ones()
    }
  }
}

// Returns how many days after a roster's end have windows that need judging. A break that starts
// too late is missed whatever is planned next, though the roster's own last window may pass.
internal fn Rule.overhang(self) -> Size {
  if @test is :has_break(length) { length - 1 } else { 0 }
}

// Returns all the days of the windows that end in the stretch.
internal fn Rule.reach(self, ends: Stretch) -> Stretch {
  Stretch { from: ends.from - @window + 1, to: ends.to }
}

// Returns the last days of the windows that have any of these days, in a roster of that size.
internal fn Rule.ends_around(self, days: Stretch, roster_size: Int) -> Stretch {
  Stretch { from: days.from, to: min(days.to + @window - 1, roster_size + @overhang()) }
}

// Returns where the days at fault are, if the windows that end in the stretch are broken. For a
// gap, they're just the days that came too soon.
internal fn Rule.blamed(self, ends: Stretch) -> Stretch {
  if @test is :gap(_) { ends } else { @reach(ends) }
}

// Returns the last days of the roster's windows that reach before a person's known days.
internal fn Rule.unchecked_ends(self, known: Stretch) -> Stretch {
  Stretch { from: 0, to: min(known.from + @window - 1, known.to) }
}
