import crewrest {
  InvalidNeed, Roster, Shortfall, Span, Suggestions, Swap, day_shifts, nights, offshore, onshore,
}
import time { Date }
import ./helpers { date, days, expect_swap, roster_of, swap_of }

fn electricians() -> Roster {
  var roster = roster_of([("Ann", "NN.."), ("Bo", "..NN"), ("Cy", "...."), ("Di", "....")])
  for name in ["Ann", "Bo", "Cy"] { roster.give_skill(name, "electrician", roster.span) }
  roster.add_need("power", "electrician", nights, 1)
  roster
}

fn lapsed_electricians() -> Roster {
  var roster = electricians()
  roster.withdraw_skill("Bo", "electrician", days(3, 3))
  roster.withdraw_skill("Cy", "electrician", days(1, 1))
  roster
}

fn medics(minimum: Int) -> Roster {
  var roster = roster_of([("Ann", "NNNN"), ("Di", "...."), ("Eve", "??..")])
  roster.add_need("sick bay", "medic", nights, minimum)
  for name in ["Ann", "Eve"] { roster.give_skill(name, "medic", roster.span) }
  roster
}

test "someone counts only on the days when they hold the skill" {
  expect electricians().check([]).is_clean()
  report = lapsed_electricians().check([])
  expect report.lines() == [`"power" is short on 2027-03-04, with 0`] and not report.is_clean()
}

test "a day is unchecked if unknown holders could make up the minimum, and otherwise short" {
  expect medics(2).check([]).lines() == [
    `"sick bay" is short on 2027-03-03 to 2027-03-04, with 1`,
    `"sick bay" is unchecked on 2027-03-01 to 2027-03-02`,
  ]

  expect medics(2).check([], date(1)).unchecked_needs.map(each => each.days) == [days(1, 1)]
  expect medics(each(3, Int.max_value())).check([]).lines()
    == [`"sick bay" is short on 2027-03-01 to 2027-03-04, with 1`]
}

test "an unknown day isn't counted as one of rest" {
  var roster = medics(1)
  roster.add_need("standby", "medic", onshore, 1)
  expect roster.check([]).lines() == [`"standby" is unchecked on 2027-03-01 to 2027-03-02`]
}

test "a shortfall that goes on to the check's first day is reported whole" {
  (new_year, year_end) =
    (Date { year: 2027, month: 1, day: 1 }, Date { year: 2027, month: 12, day: 31 })
  var roster = Roster.new(Span { first: new_year, last: year_end })
  roster.add("Ann")
  roster.assign("Ann", roster.span, :offshore_night)
  roster.give_skill("Ann", "medic", Span { first: Date { ..new_year, year: 2026 }, last: date(2) })
  roster.give_skill("Ann", "medic", Span { first: date(8), last: Date { ..year_end, year: 2030 } })
  roster.add_need("sick bay", "medic", nights, 1)
  expect roster.give_skill("Zed", "medic", roster.span) fails :unknown_person("Zed")
  expect roster.add_need("spare", "medic", nights, each(0, -1)) fails InvalidNeed {
    need: "spare",
    ..,
  }

  report = roster.check([])
  expect report.lines() == [`"sick bay" is short on 2027-03-04 to 2027-03-08, with 0`]
  expect roster.check([], date(7)) == report and roster.check([], date(8)).is_clean()
}

test "one person counts for several needs, which are listed as given and only on their days" {
  var roster = roster_of([("Ann", "NND.")])
  roster.give_skill("Ann", "medic", roster.span)
  roster.add_need("nights", "medic", nights, 1)
  roster.add_need("at sea", "medic", offshore, 1)
  roster.add_need("later", "medic", nights, 1, days(4, 8))
  roster.add_need("base", "cook", onshore, 1, days(1, 8))
  expect roster.check([]).shortfalls == [
    Shortfall { need: "nights", days: days(2, 3), count: 0 },
    Shortfall { need: "at sea", days: days(3, 3), count: 0 },
    Shortfall { need: "base", days: days(1, 3), count: 0 },
  ]
}

expect "{InvalidNeed { need: "spare", minimum: 0 }}"
  == `the need "spare" is invalid: its minimum of 0 is below 1`

test "a night goes only to someone who keeps the need met" {
  expect electricians().find_swaps([], "Ann", days(0, 0)) == Suggestions {
    legal: [swap_of("Ann", "Bo", 0, 0), swap_of("Ann", "Cy", 0, 0)],
    unchecked: [],
    refused: 1,
  }

  expect_swap(electricians(), swap_of("Ann", "Di", 0, 0), :breaks_a_rule, [
    `"power" is short on 2027-03-01, with 0`,
  ])
}

test "a swap is refused for just the days that it makes shorter" {
  var roster = lapsed_electricians()
  expect_swap(roster, swap_of("Ann", "Cy", 0, 1), :breaks_a_rule, [
    `"power" is short on 2027-03-02, with 0`,
  ])

  expect_swap(roster, swap_of("Bo", "Di", 3, 3), :legal, [])
  expect_swap(roster, swap_of("Bo", "Cy", 3, 3), :legal, [])
  roster.apply(swap_of("Bo", "Cy", 3, 3))
  expect roster.check([]).is_clean()
}

test "a swap that leaves a day to unknown holders is unchecked, unless it's refused as well" {
  short = `"sick bay" is short on 2027-03-03, with 0`
  unchecked = `"sick bay" is unchecked on 2027-03-02`
  expect_swap(medics(1), swap_of("Ann", "Di", 1, 1), :unchecked, [unchecked])
  expect_swap(medics(1), swap_of("Ann", "Di", 2, 2), :breaks_a_rule, [short])
  expect_swap(medics(1), swap_of("Ann", "Di", 1, 2), :breaks_a_rule, [short, unchecked])
}

test "a trade's second span has to keep needs and fixed days too" {
  var roster = roster_of([("Ann", "d...."), ("Bo", ".ddd.")])
  roster.fix("Bo", days(1, 1))
  roster.give_skill("Bo", "crane operator", roster.span)
  roster.add_need("lifts", "crane operator", day_shifts, 1, days(3, 3))
  trade = Swap { ..swap_of("Ann", "Bo", 0, 0), in_return: days(2, 2) }
  expect roster.find_trades([], "Ann", days(0, 0), roster.span)
    == Suggestions { legal: [trade], unchecked: [], refused: 2 }
}

test "a swap is judged on its own days and the next, wherever a word ends" {
  last = each(62, 63, 64, 127)
  var roster = roster_of([("Ann", ".".repeat(last) + "N."), ("Bo", ".")])
  roster.give_skill("Ann", "medic", roster.span)
  roster.add_need("sick bay", "medic", day_shifts, 1)
  swap = Swap { person: "Ann", partner: "Bo", days: days(last, last) }
  expect_swap(roster, swap, :legal, [])
  roster.set_flights([date(last)])
  expect_swap(roster, swap, :breaks_a_rule, ["Bo has no flight back on {date(last + 1)}"])
}

test "a need can span the whole calendar, and be judged with no crew or no swaps" {
  always = Span {
    first: Date { year: 0, month: 1, day: 1 },
    last: Date { year: 9999, month: 12, day: 31 },
  }

  var roster = Roster.new(days(0, 3))
  roster.add_need("sick bay", "medic", onshore, 1, always)
  expect roster.check([]).shortfalls == [Shortfall { need: "sick bay", days: days(0, 3), count: 0 }]
  expect roster.judge_swaps([], []).is_empty()
  roster.add("Ann")
  roster.give_skill("Ann", "medic", always)
  expect roster.check([]).is_clean()
}
