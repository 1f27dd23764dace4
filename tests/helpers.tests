// What the tests share. They number their days from 0, as a pattern's symbols are numbered. Day 0
// is 1 March 2027, so day 4 prints as 2027-03-05.
import crewrest { Roster, Rule, Span, Swap, Verdict }
import time { Date }

pub fn date(day: Int) -> Date {
  Date { year: 2027, month: 3, day: 1 }.plus_days(day) else panic("a test's day is in the calendar")
}

pub fn days(first: Int, last: Int) -> Span { Span { first: date(first), last: date(last) } }

// Makes a roster from each person's name and pattern. A pattern begins with a ? for each day before
// the known history, and the longest one sets the roster's length.
pub fn roster_of(crew: [(Str, Str)]) -> Roster {
  var roster = Roster.new(days(0, (crew.map(((_, pattern)) => pattern.size).max() else 1) - 1))
  for (name, pattern) in crew {
    unknown = pattern.count("?")
    roster.add(name, date(unknown))
    roster.write(name, date(unknown), pattern[unknown..])
  }

  roster
}

// Returns the days of each violation, for a crew of one.
pub fn faults(rule: Rule, pattern: Str) -> List<List<Span>> {
  roster_of([("Ann", pattern)]).check([rule]).violations.map(violation => violation.days)
}

pub fn swap_of(person: Str, partner: Str, first: Int, last: Int) -> Swap {
  Swap { person, partner, days: days(first, last) }
}

// Tests a swap's verdict, and all the reasons that its report gives.
pub fn expect_swap(
  roster: Roster,
  swap: Swap,
  verdict: Verdict,
  reasons: [Str],
  rules: [Rule] = [],
) {
  report = roster.check_swap(rules, swap)
  expect roster.judge_swaps(rules, [swap]) == [verdict]
  expect report.lines().join("\n") == reasons.join("\n")
  expect report.is_clean() == (verdict is :legal)
}
