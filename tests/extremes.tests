import crewrest { Roster, Rule, Span, Swap, nights, work }
import time { Date }
import ./helpers { days, roster_of }

test "a roster with no crew, or no rules, is clean" {
  expect Roster.new(days(0, 9)).check([Rule.max_run("run", work, 0)]).is_clean()
  expect roster_of([("Ann", "bbb")]).check([]).is_clean()
  expect roster_of([("Ann", "bbb")]).judge_swaps([], []).is_empty()
}

test "the longest windows work on a roster of the whole calendar" {
  set_time_limit(120s)
  first = Span.day(Date { year: 0, month: 1, day: 1 })
  last = Span.day(Date { year: 9999, month: 12, day: 31 })
  var roster = Roster.new(Span { first: first.first, last: last.last })
  roster.add("Ann")
  roster.add("Bo")
  roster.assign("Ann", first, :night)
  roster.assign("Bo", last, :night)
  all = roster.span.size()
  rules = [
    each(
      Rule.max_days("once", nights, 1, all),
      Rule.min_break("break", work, all - 1, all),
      Rule.min_gap("gap", nights, work, all - 1),
    ),
  ]

  swap = Swap { person: "Ann", partner: "Bo", days: last }
  expect roster.judge_swaps(rules, [swap]) == [:breaks_a_rule]
  roster.apply(swap)
  expect roster.check(rules).violations.flat_map(violation => violation.days).has(last)
}

// The proofs only cover calls that return, and these weights come nearest to an overflow.
test "the heaviest weights that are accepted are judged in excerpts, scans and headroom" {
  window = each(2, 8, 31, 32, 64, 100)
  part = 1us * ((Int.max_value() / window - 1) / 8)
  times = List.filled(8, (work, part)) + [(nights, 1us)]
  rules = [
    Rule.max_time("heavy", times, part * each(0, 7), window),
    Rule.max_days("any", work, 1, 1),
  ]
  roster = roster_of([("Ann", "d".repeat(300)), ("Bo", "d".repeat(200) + "n" + "d".repeat(99))])
  (heavier, same) = (days(200, 200), days(199, 199))
  swaps = [heavier, same].map(span => Swap { person: "Ann", partner: "Bo", days: span })
  expect roster.judge_swaps(rules, swaps + swaps)
    == [:breaks_a_rule, :legal, :breaks_a_rule, :legal]
  expect roster.check_swap(rules, swaps[0]).violations.map(each => each.person) == ["Ann"]
  expect roster.find_swaps(rules, "Bo", heavier).refused == 1
  expect roster.check(rules).violations.map(each => each.days) == [[roster.span], [roster.span]]
}
