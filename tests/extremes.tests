import crewrest { Roster, Rule, Span, Swap, nights, work }
import time { Date }
import ./calendar { days, roster_of }

test "a roster with no crew, or no rules, is clean" {
  expect Roster.new(days(0, 9)).check([Rule.max_run("run", work, 0)]).is_clean()
  expect roster_of([("Ann", "bbb")]).check([]).is_clean()
  expect roster_of([("Ann", "bbb")]).judge_swaps([], []).is_empty()
}

test "the longest windows work on a roster of the whole calendar" {
  set_time_limit(120s)
  first = Span.day(Date { year: 0, month: 1, day: 1 })
  last = Span.day(Date { year: 9999, month: 12, day: 31 })
  var roster = Roster.new(Span { first: first.first, last: last.last })
  roster.add("Ann")
  roster.add("Bo")
  roster.assign("Ann", first, :night)
  roster.assign("Bo", last, :night)
  all = roster.span.size()
  rules = [
    each(
      Rule.max_days("once", nights, 1, all),
      Rule.min_break("break", work, all - 1, all),
      Rule.min_gap("gap", nights, work, all - 1),
    ),
  ]

  swap = Swap { person: "Ann", partner: "Bo", days: last }
  expect roster.judge_swaps(rules, [swap]) == [:breaks_a_rule]
  roster.apply(swap)
  expect roster.check(rules).violations.flat_map(violation => violation.days).has(last)
}
