// A swap that adds a day to a run whose rest is already too short.
import crewrest { Roster, Rule, Span, Suggestions, Swap, day_shifts, nights, offshore, work }
import time { Date }
import ./helpers { date, days, expect_swap, roster_of, swap_of }

fn two_days_after_nights() -> List<Rule> {
  [Rule.rest_after("rest", nights, run: 2, free_of: day_shifts, days: 2)]
}

test "a run before a short rest may not grow, unless the duty that's too soon goes too" {
  var roster = roster_of([("Ann", ".......nn.d."), ("Bo", "....nnn.....")])
  (rules, joining) = (two_days_after_nights(), swap_of("Ann", "Bo", 4, 6))
  expect_swap(roster, joining, :breaks_a_rule, [`Ann breaks "rest" on 2027-03-11`], rules)
  expect_swap(roster, swap_of("Ann", "Bo", 4, 5), :legal, [], rules)
  expect_swap(roster, Swap { ..joining, in_return: days(10, 10) }, :legal, [], rules)
  expect roster.approve_swaps(rules, [joining])[0].outcome is :refused(_)
}

test "a run before a short rest may be shortened from its start" {
  roster = roster_of([("Ann", "....nnnnn.d."), ("Bo", "............")])
  expect_swap(roster, swap_of("Ann", "Bo", 4, each(4, 6)), :legal, [], two_days_after_nights())
}

test "a run may not grow before a double that's too soon, but may after it" {
  roster = roster_of([("Ann", ".....nnb....."), ("Bo", "....n...n....")])
  rules = two_days_after_nights()
  expect_swap(
    roster,
    swap_of("Ann", "Bo", 4, 4),
    :breaks_a_rule,
    [`Ann breaks "rest" on 2027-03-08`],
    rules,
  )
  expect_swap(roster, swap_of("Ann", "Bo", 8, 8), :legal, [], rules)
}

test "a run whose known days are too few is unchecked if it grows" {
  roster = roster_of([("Ann", ".n.d."), ("Bo", "n....")])
  rules = [Rule.rest_after("rest", nights, run: 3, free_of: day_shifts, days: 2)]
  expect roster.judge_swaps(rules, [swap_of("Ann", "Bo", 0, 0)]) == [:unchecked]
}

fn on(month: Int, day: Int) -> Span { Span.day(Date { year: 2027, month, day }) }

fn long_trip() -> (Roster, List<Rule>) {
  var roster = Roster.new(Span { first: date(0), last: on(12, 31).last })
  roster.add("Ann")
  roster.add("Bo")
  roster.assign("Ann", Span { first: on(4, 1).first, last: on(6, 30).last }, :offshore_day)
  roster.assign("Ann", on(7, 2), :day)
  roster.assign("Bo", on(3, 31), :offshore_day)
  (roster, [Rule.rest_after("leave", offshore, run: 7, free_of: work, days: 5)])
}

test "a trip of three months may not grow" {
  (roster, rules) = long_trip()
  expect_swap(
    roster,
    swap_of("Ann", "Bo", 30, 30),
    :breaks_a_rule,
    [`Ann breaks "leave" on 2027-07-02`],
    rules,
  )
  expect roster.find_swaps(rules, "Bo", on(3, 31))
    == Suggestions { legal: [], unchecked: [], refused: 1 }
}

// A day in April cuts the trip in two, and its first part is too short to need a rest.
test "a search finds the trades that mend a longer run, however far they are from its end" {
  (roster, rules) = long_trip()
  found = roster.find_trades(rules, "Bo", on(3, 31), roster.span)
  expect found.legal.map(swap => swap.in_return)
    == List.filled_by(6, at => some(on(4, 1 + at))) + [some(on(7, 2))]
  expect found.unchecked.is_empty() and found.refused == 91 - 6
}

test "a longer run is refused wherever it begins and ends, under short rules and long ones" {
  (day, size, rest) = (each(62..=65), each(2, 62, 63, 64, 65, 127, 200), each(2, 40))
  rules = [Rule.rest_after("rest", nights, run: 2, free_of: day_shifts, days: rest)]
  for free in [rest - 1, rest] {
    ann = ".".repeat(day + 1) + "n".repeat(size) + ".".repeat(free) + "d"
    roster = roster_of([("Ann", ann), ("Bo", ".".repeat(day) + "n")])
    swap = Swap { person: "Bo", partner: "Ann", days: days(day, day) }
    expect roster.judge_swaps(rules, [swap]) == [if free < rest { :breaks_a_rule } else { :legal }]
    expect roster.check_swap(rules, swap).violations.flat_map(each => each.days)
      == if free < rest { [days(ann.size - 1, ann.size - 1)] } else { [] }
  }
}
