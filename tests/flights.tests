import crewrest { Journey, Rule, Suggestions, Swap, UncheckedJourney, offshore }
import ./march { expect_swap, march, march_roster, span, swap_of }

test "a whole trip can be swapped between flights, but not a day of it" {
  var roster = march_roster([("Ann", ".DDD......"), ("Bo", "....DDD...")])
  roster.set_flights([1, 2, 5, 8].map(day => march(day)))
  expect roster.check([]).is_clean()
  expect_swap(roster, swap_of("Ann", "Bo", 2, 4), :legal, [])
  expect_swap(roster, swap_of("Ann", "Bo", 3, 3), :breaks_a_rule, [
    "Ann has no flight back on 2027-03-03",
    "Ann has no flight out on 2027-03-04",
    "Bo has no flight out on 2027-03-03",
    "Bo has no flight back on 2027-03-04",
  ])

  rules = [Rule.max_run("trip", offshore, 5)]
  expect_swap(
    roster,
    swap_of("Ann", "Bo", 2, 4),
    :breaks_a_rule,
    [
      `Bo breaks "trip" on 2027-03-02 to 2027-03-07`,
      `Bo is unchecked for "trip" in windows that end on 2027-03-02 to 2027-03-05`,
    ],
    rules,
  )
}

test "a first known day with no flight is unchecked, and nothing after the roster is judged" {
  var roster = march_roster([("Ann", "DD.."), ("Bo", "...."), ("Cy", "...D"), ("Di", "NN..")])
  roster.set_flights([march(3)])
  report = roster.check([])
  expect report.journeys == [Journey { person: "Cy", date: march(4), direction: :out }]
  expect report.unchecked_journeys
    == roster.names().map(person => UncheckedJourney { person, date: march(1) })
  expect roster.check([], march(2)).lines() == ["Cy has no flight out on 2027-03-04"]
  expect roster.find_swaps([], "Ann", span(1, 2)) == Suggestions {
    legal: [swap_of("Ann", "Di", 1, 2)],
    unchecked: [swap_of("Ann", "Bo", 1, 2), swap_of("Ann", "Cy", 1, 2)],
    refused: 0,
  }

  expect_swap(roster, swap_of("Cy", "Bo", 4, 4), :breaks_a_rule, [
    "Bo has no flight out on 2027-03-04",
  ])
  expect_swap(roster, swap_of("Bo", "Ann", 1, 2), :unchecked, [
    "Bo is unchecked for a journey on 2027-03-01, which has no flight",
    "Ann is unchecked for a journey on 2027-03-01, which has no flight",
  ])
}

test "an old journey doesn't stop a swap, but one the other way on the same date does" {
  var roster = march_roster([("Ann", ".D."), ("Bo", "D.."), ("Cy", ".N.")])
  roster.set_flights([march(1), march(3)])
  expect_swap(roster, swap_of("Ann", "Cy", 2, 2), :legal, [])
  expect_swap(roster, swap_of("Ann", "Bo", 1, 2), :breaks_a_rule, [
    "Ann has no flight back on 2027-03-02",
    "Bo has no flight out on 2027-03-02",
  ])
}

test "a trade is found when its second span takes away the journeys that its first adds" {
  var roster = march_roster([("Ann", ".DD.."), ("Bo", ".dd..")])
  roster.set_flights([march(1), march(2), march(4)])
  expect roster.find_swaps([], "Ann", span(2, 2)).refused == 1
  expect roster.find_trades([], "Ann", span(2, 2), roster.span).legal
    == [Swap { ..swap_of("Ann", "Bo", 2, 2), in_return: span(3, 3) }]
}

test "flights replace the earlier ones, and may be unsorted, repeated, outside the roster or none" {
  var roster = march_roster([("Ann", ".D.")])
  expect roster.check([]).is_clean()
  roster.set_flights([3, 20, 1, 3].map(day => march(day)))
  expect roster.check([]).lines() == ["Ann has no flight out on 2027-03-02"]
  roster.set_flights([march(4)][..each(0, 1)])
  expect roster.check([]).lines() == [
    "Ann has no flight out on 2027-03-02",
    "Ann has no flight back on 2027-03-03",
    "Ann is unchecked for a journey on 2027-03-01, which has no flight",
  ]
}
