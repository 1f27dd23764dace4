import crewrest {
  InvalidNeed, Roster, Shortfall, Span, Suggestions, Swap, day_shifts, nights, offshore, onshore,
}
import time { Date }
import ./calendar { date, days, roster_of }
import ./march { expect_swap, march, march_roster, span, swap_of }

fn electricians() -> Roster {
  var roster = march_roster([("Ann", "NN.."), ("Bo", "..NN"), ("Cy", "...."), ("Di", "....")])
  for name in ["Ann", "Bo", "Cy"] { roster.give_skill(name, "electrician", roster.span) }
  roster.add_need("power", "electrician", nights, 1)
  roster
}

fn lapsed_electricians() -> Roster {
  var roster = electricians()
  roster.withdraw_skill("Bo", "electrician", span(4, 4))
  roster.withdraw_skill("Cy", "electrician", span(2, 2))
  roster
}

fn medics(minimum: Int) -> Roster {
  var roster = march_roster([("Ann", "NNNN"), ("Di", "...."), ("Eve", "??..")])
  roster.add_need("sick bay", "medic", nights, minimum)
  for name in ["Ann", "Eve"] { roster.give_skill(name, "medic", roster.span) }
  roster
}

test "someone counts only on the days when they hold the skill" {
  expect electricians().check([]).is_clean()
  report = lapsed_electricians().check([])
  expect report.lines() == [`"power" is short on 2027-03-04, with 0`] and not report.is_clean()
}

test "a day is unchecked if unknown holders could make up the minimum, and otherwise short" {
  expect medics(2).check([]).lines() == [
    `"sick bay" is short on 2027-03-03 to 2027-03-04, with 1`,
    `"sick bay" is unchecked on 2027-03-01 to 2027-03-02`,
  ]

  expect medics(2).check([], march(2)).unchecked_needs.map(each => each.days) == [span(2, 2)]
  expect medics(each(3, Int.max_value())).check([]).lines()
    == [`"sick bay" is short on 2027-03-01 to 2027-03-04, with 1`]
}

test "an unknown day isn't counted as one of rest" {
  var roster = medics(1)
  roster.add_need("standby", "medic", onshore, 1)
  expect roster.check([]).lines() == [`"standby" is unchecked on 2027-03-01 to 2027-03-02`]
}

test "a shortfall that goes on to the check's first day is reported whole" {
  (new_year, year_end) =
    (Date { year: 2027, month: 1, day: 1 }, Date { year: 2027, month: 12, day: 31 })
  var roster = Roster.new(Span { first: new_year, last: year_end })
  roster.add("Ann")
  roster.assign("Ann", roster.span, :offshore_night)
  roster.give_skill("Ann", "medic", Span { first: Date { ..new_year, year: 2026 }, last: march(3) })
  roster.give_skill("Ann", "medic", Span { first: march(9), last: Date { ..year_end, year: 2030 } })
  roster.add_need("sick bay", "medic", nights, 1)
  expect roster.give_skill("Zed", "medic", roster.span) fails :unknown_person("Zed")
  expect roster.add_need("spare", "medic", nights, each(0, -1)) fails InvalidNeed {
    need: "spare",
    ..,
  }

  report = roster.check([])
  expect report.lines() == [`"sick bay" is short on 2027-03-04 to 2027-03-08, with 0`]
  expect roster.check([], march(8)) == report and roster.check([], march(9)).is_clean()
}

test "one person counts for several needs, which are listed as given and only on their days" {
  var roster = march_roster([("Ann", "NND.")])
  roster.give_skill("Ann", "medic", roster.span)
  roster.add_need("nights", "medic", nights, 1)
  roster.add_need("at sea", "medic", offshore, 1)
  roster.add_need("later", "medic", nights, 1, span(5, 9))
  roster.add_need("base", "cook", onshore, 1, span(2, 9))
  expect roster.check([]).shortfalls == [
    Shortfall { need: "nights", days: span(3, 4), count: 0 },
    Shortfall { need: "at sea", days: span(4, 4), count: 0 },
    Shortfall { need: "base", days: span(2, 4), count: 0 },
  ]
}

expect "{InvalidNeed { need: "spare", minimum: 0 }}"
  == `the need "spare" is invalid: its minimum of 0 is below 1`

test "a night goes only to someone who keeps the need met" {
  expect electricians().find_swaps([], "Ann", span(1, 1)) == Suggestions {
    legal: [swap_of("Ann", "Bo", 1, 1), swap_of("Ann", "Cy", 1, 1)],
    unchecked: [],
    refused: 1,
  }

  expect_swap(electricians(), swap_of("Ann", "Di", 1, 1), :breaks_a_rule, [
    `"power" is short on 2027-03-01, with 0`,
  ])
}

test "a swap is refused for just the days that it makes shorter" {
  var roster = lapsed_electricians()
  expect_swap(roster, swap_of("Ann", "Cy", 1, 2), :breaks_a_rule, [
    `"power" is short on 2027-03-02, with 0`,
  ])

  expect_swap(roster, swap_of("Bo", "Di", 4, 4), :legal, [])
  expect_swap(roster, swap_of("Bo", "Cy", 4, 4), :legal, [])
  roster.apply(swap_of("Bo", "Cy", 4, 4))
  expect roster.check([]).is_clean()
}

test "a swap that leaves a day to unknown holders is unchecked, unless it's refused as well" {
  short = `"sick bay" is short on 2027-03-03, with 0`
  unchecked = `"sick bay" is unchecked on 2027-03-02`
  expect_swap(medics(1), swap_of("Ann", "Di", 2, 2), :unchecked, [unchecked])
  expect_swap(medics(1), swap_of("Ann", "Di", 3, 3), :breaks_a_rule, [short])
  expect_swap(medics(1), swap_of("Ann", "Di", 2, 3), :breaks_a_rule, [short, unchecked])
}

test "a trade's second span has to keep needs and fixed days too" {
  var roster = march_roster([("Ann", "d...."), ("Bo", ".ddd.")])
  roster.fix("Bo", span(2, 2))
  roster.give_skill("Bo", "crane operator", roster.span)
  roster.add_need("lifts", "crane operator", day_shifts, 1, span(4, 4))
  trade = Swap { ..swap_of("Ann", "Bo", 1, 1), in_return: span(3, 3) }
  expect roster.find_trades([], "Ann", span(1, 1), roster.span)
    == Suggestions { legal: [trade], unchecked: [], refused: 2 }
}

test "a swap is judged on its own days and the next, wherever a word ends" {
  last = each(62, 63, 64, 127)
  var roster = roster_of([("Ann", ".".repeat(last) + "N."), ("Bo", ".")])
  roster.give_skill("Ann", "medic", roster.span)
  roster.add_need("sick bay", "medic", day_shifts, 1)
  swap = Swap { person: "Ann", partner: "Bo", days: days(last, last) }
  expect_swap(roster, swap, :legal, [])
  roster.set_flights([date(last)])
  expect_swap(roster, swap, :breaks_a_rule, ["Bo has no flight back on {date(last + 1)}"])
}

test "a need can span the whole calendar, and be judged with no crew or no swaps" {
  always = Span {
    first: Date { year: 0, month: 1, day: 1 },
    last: Date { year: 9999, month: 12, day: 31 },
  }

  var roster = Roster.new(span(1, 4))
  roster.add_need("sick bay", "medic", onshore, 1, always)
  expect roster.check([]).shortfalls == [Shortfall { need: "sick bay", days: span(1, 4), count: 0 }]
  expect roster.judge_swaps([], []).is_empty()
  roster.add("Ann")
  roster.give_skill("Ann", "medic", always)
  expect roster.check([]).is_clean()
}
