import crewrest { Journey, Rule, Suggestions, Swap, UncheckedJourney, offshore }
import ./helpers { date, days, expect_swap, roster_of, swap_of }

test "a whole trip can be swapped between flights, but not a day of it" {
  var roster = roster_of([("Ann", ".DDD......"), ("Bo", "....DDD...")])
  roster.set_flights([0, 1, 4, 7].map(day => date(day)))
  expect roster.check([]).is_clean()
  expect_swap(roster, swap_of("Ann", "Bo", 1, 3), :legal, [])
  expect_swap(roster, swap_of("Ann", "Bo", 2, 2), :breaks_a_rule, [
    "Ann has no flight back on 2027-03-03",
    "Ann has no flight out on 2027-03-04",
    "Bo has no flight out on 2027-03-03",
    "Bo has no flight back on 2027-03-04",
  ])

  rules = [Rule.max_run("trip", offshore, 5)]
  expect_swap(
    roster,
    swap_of("Ann", "Bo", 1, 3),
    :breaks_a_rule,
    [
      `Bo breaks "trip" on 2027-03-02 to 2027-03-07`,
      `Bo is unchecked for "trip" in windows that end on 2027-03-02 to 2027-03-05`,
    ],
    rules,
  )
}

test "a first known day with no flight is unchecked, and nothing after the roster is judged" {
  var roster = roster_of([("Ann", "DD.."), ("Bo", "...."), ("Cy", "...D"), ("Di", "NN..")])
  roster.set_flights([date(2)])
  report = roster.check([])
  expect report.journeys == [Journey { person: "Cy", date: date(3), direction: :out }]
  expect report.unchecked_journeys
    == roster.names().map(person => UncheckedJourney { person, date: date(0) })
  expect roster.check([], date(1)).lines() == ["Cy has no flight out on 2027-03-04"]
  expect roster.find_swaps([], "Ann", days(0, 1)) == Suggestions {
    legal: [swap_of("Ann", "Di", 0, 1)],
    unchecked: [swap_of("Ann", "Bo", 0, 1), swap_of("Ann", "Cy", 0, 1)],
    refused: 0,
  }

  expect_swap(roster, swap_of("Cy", "Bo", 3, 3), :breaks_a_rule, [
    "Bo has no flight out on 2027-03-04",
  ])
  expect_swap(roster, swap_of("Bo", "Ann", 0, 1), :unchecked, [
    "Bo is unchecked for a journey on 2027-03-01, which has no flight",
    "Ann is unchecked for a journey on 2027-03-01, which has no flight",
  ])
}

test "an old journey doesn't stop a swap, but one the other way on the same date does" {
  var roster = roster_of([("Ann", ".D."), ("Bo", "D.."), ("Cy", ".N.")])
  roster.set_flights([date(0), date(2)])
  expect_swap(roster, swap_of("Ann", "Cy", 1, 1), :legal, [])
  expect_swap(roster, swap_of("Ann", "Bo", 0, 1), :breaks_a_rule, [
    "Ann has no flight back on 2027-03-02",
    "Bo has no flight out on 2027-03-02",
  ])
}

test "a trade is found when its second span takes away the journeys that its first adds" {
  var roster = roster_of([("Ann", ".DD.."), ("Bo", ".dd..")])
  roster.set_flights([date(0), date(1), date(3)])
  expect roster.find_swaps([], "Ann", days(1, 1)).refused == 1
  expect roster.find_trades([], "Ann", days(1, 1), roster.span).legal
    == [Swap { ..swap_of("Ann", "Bo", 1, 1), in_return: days(2, 2) }]
}

test "flights replace the earlier ones, and may be unsorted, repeated, outside the roster or none" {
  var roster = roster_of([("Ann", ".D.")])
  expect roster.check([]).is_clean()
  roster.set_flights([2, 19, 0, 2].map(day => date(day)))
  expect roster.check([]).lines() == ["Ann has no flight out on 2027-03-02"]
  roster.set_flights([date(3)][..each(0, 1)])
  expect roster.check([]).lines() == [
    "Ann has no flight out on 2027-03-02",
    "Ann has no flight back on 2027-03-03",
    "Ann is unchecked for a journey on 2027-03-01, which has no flight",
  ]
}
