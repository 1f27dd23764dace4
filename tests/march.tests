// The tests of skills, flights and fixed days use dates in March 2027.
import crewrest { Roster, Rule, Span, Swap, Verdict }
import time { Date }

pub fn march(day: Int) -> Date { Date { year: 2027, month: 3, day } }

pub fn span(first: Int, last: Int) -> Span { Span { first: march(first), last: march(last) } }

// Each pattern covers the roster, and begins with a ? for each day before the known history.
pub fn march_roster(crew: [(Str, Str)]) -> Roster {
  var roster = Roster.new(span(1, crew[0].1.size))
  for (name, pattern) in crew {
    unknown = pattern.count("?")
    roster.add(name, march(1 + unknown))
    roster.write(name, march(1 + unknown), pattern[unknown..])
  }

  roster
}

pub fn swap_of(person: Str, partner: Str, first: Int, last: Int) -> Swap {
  Swap { person, partner, days: span(first, last) }
}

// Tests a swap's verdict, and all the reasons that its report gives.
pub fn expect_swap(
  roster: Roster,
  swap: Swap,
  verdict: Verdict,
  reasons: [Str],
  rules: [Rule] = [],
) {
  report = roster.check_swap(rules, swap)
  expect roster.judge_swaps(rules, [swap]) == [verdict]
  expect report.lines().join("\n") == reasons.join("\n")
  expect report.is_clean() == (verdict is :legal)
}
