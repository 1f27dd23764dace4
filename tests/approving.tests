import crewrest {
  FixedChange, Outcome, Problem, Report, Roster, Rule, Shortfall, Swap, UncheckedJourney, Violation,
  day_shifts, nights,
}
import ./helpers { date, days, roster_of, swap_of }

const clean = Report { violations: [], unchecked: [] }

fn usual_roster() -> Roster {
  roster_of([("Ann", "dd.."), ("Bo", "...."), ("Cy", "nn.."), ("Di", "....")])
}

fn ask(person: Str, partner: Str, day: Int) -> Swap { swap_of(person, partner, day, day) }

fn patterns(roster: Roster) -> List<Text> {
  roster.names().map(name => roster.pattern(name, roster.span))
}

fn approve(edit roster: Roster, swaps: [Swap], rules: [Rule] = []) -> List<Outcome> {
  answers = roster.approve_swaps(rules, swaps)
  expect answers.map(answer => answer.swap) == swaps
  answers.map(answer => answer.outcome)
}

fn two_nights() -> Rule { Rule.max_run("2 nights", nights, limit: 2) }

fn too_many_nights(person: Str, first: Int, last: Int) -> Outcome {
  period = days(first, last)
  :refused(Report {
    ..clean,
    violations: [Violation { person, rule: "2 nights", period, days: [period] }],
  })
}

test "an empty list changes nothing, and legal requests are made" {
  var roster = usual_roster()
  expect approve(edit roster, []).is_empty()
  expect patterns(roster) == patterns(usual_roster())
  expect approve(edit roster, [ask("Ann", "Bo", 0), ask("Cy", "Di", 1)]) == [:made, :made]
  expect patterns(roster) == [".d..", "d...", "n...", ".n.."]
}

test "a request that both people send is made once, and no day stays taken after the call" {
  var roster = usual_roster()
  expect approve(edit roster, [ask("Ann", "Bo", 0), ask("Bo", "Ann", 0)]) == [:made, :taken(0)]
  expect patterns(roster) == [".d..", "d...", "nn..", "...."]
  expect approve(edit roster, [ask("Bo", "Ann", 0)]) == [:made]
  expect patterns(roster) == patterns(usual_roster())
}

test "either span can be taken, even by a swap that changes nothing" {
  var roster = usual_roster()
  swaps = [
    ask("Ann", "Bo", 0),
    ask("Cy", "Di", 1),
    Swap { ..swap_of("Di", "Bo", 2, 3), in_return: days(0, 1) },
    ask("Ann", "Cy", 2),
    ask("Ann", "Di", 2),
  ]
  expect approve(edit roster, swaps) == [:made, :made, :taken(0), :made, :taken(3)]
  expect patterns(roster) == [".d..", "d...", "n...", ".n.."]
}

test "a trade takes both of its spans, and not the days between them" {
  var roster = usual_roster()
  trade = Swap { ..ask("Ann", "Bo", 0), in_return: days(3, 3) }
  expect approve(edit roster, [trade, ask("Cy", "Bo", 3), swap_of("Ann", "Bo", 1, 2)])
    == [:made, :taken(0), :made]
}

test "a refused request takes no days, and taken outranks refused" {
  var roster = usual_roster()
  roster.fix("Bo", days(0, 0))
  report = Report { ..clean, fixed_changes: [FixedChange { person: "Bo", days: days(0, 0) }] }
  expect approve(edit roster, [ask("Ann", "Bo", 0), ask("Ann", "Di", 0), ask("Ann", "Bo", 0)])
    == [:refused(report), :made, :taken(1)]
  expect patterns(roster) == [".d..", "....", "nn..", "d..."]
}

test "an unchecked request isn't made, and takes no days" {
  var roster = roster_of([("Ann", "D..."), ("Bo", "....")])
  roster.set_flights([date(1)])
  unchecked_journeys = ["Ann", "Bo"].map(person => UncheckedJourney { person, date: date(0) })
  times = each(1, 2)
  expect approve(edit roster, List.filled(times, ask("Ann", "Bo", 0)))
    == List.filled(times, Outcome.unchecked(Report { ..clean, unchecked_journeys }))
  expect patterns(roster) == ["D...", "...."]
}

test "a request that breaks a rest rule is refused" {
  var roster = roster_of([("Ann", "...nn."), ("Bo", ".....n"), ("Cy", "......")])
  expect approve(edit roster, [ask("Ann", "Bo", 5), ask("Bo", "Cy", 5)], [two_nights()])
    == [too_many_nights("Ann", 3, 5), :made]
  expect patterns(roster) == ["...nn.", "......", ".....n"]
}

test "requests that are legal alone aren't made if together they break a rule" {
  var roster = roster_of([("Ann", "...n.."), ("Bo", "....n."), ("Cy", ".....n")])
  swaps = [ask("Ann", "Bo", 4), ask("Ann", "Cy", 5)]
  expect roster.judge_swaps([two_nights()], swaps) == [:legal, :legal]
  expect approve(edit roster, swaps, [two_nights()]) == [:made, too_many_nights("Ann", 3, 5)]
}

test "nor if together they leave a need short, though they share nobody" {
  var roster = roster_of([("Ann", "d"), ("Bo", "."), ("Cy", "d"), ("Di", ".")])
  for name in ["Ann", "Cy"] { roster.give_skill(name, "medic", roster.span) }
  roster.add_need("day medic", "medic", day_shifts, minimum: 1)
  swaps = [ask("Ann", "Bo", 0), ask("Cy", "Di", 0)]
  shortfall = Shortfall { need: "day medic", days: days(0, 0), count: 0 }
  expect roster.judge_swaps([], swaps) == [:legal, :legal]
  expect approve(edit roster, swaps)
    == [:made, :refused(Report { ..clean, shortfalls: [shortfall] })]
}

test "a need's count follows the swaps that are made, up and down, in any word" {
  (shifts, rest) = ("d".repeat(200), ".".repeat(200))
  var roster = roster_of([
    ("Ann", shifts),
    ("Bo", rest),
    ("Cy", shifts),
    ("Di", rest),
    ("Ed", shifts),
    ("Flo", rest),
  ])
  for name in ["Ann", "Cy", "Flo"] { roster.give_skill(name, "medic", roster.span) }
  roster.add_need("day medics", "medic", day_shifts, minimum: 2)
  first = each(0, 62, 63, 64, 127, 198)
  wanted = days(first, first + 1)
  swaps = [("Ann", "Bo"), ("Ed", "Flo"), ("Ann", "Bo"), ("Cy", "Di")].map(
    ((person, partner)) => Swap { person, partner, days: wanted }
  )
  short = Report { ..clean, shortfalls: [Shortfall { need: "day medics", days: wanted, count: 1 }] }
  expect approve(edit roster, swaps) == [:refused(short), :made, :made, :refused(short)]
}

test "a request can make room for a later one, but not for an earlier one" {
  var roster = roster_of([("Ann", "...nn."), ("Bo", ".....n"), ("Cy", "......")])
  swaps = [ask("Ann", "Bo", 5), ask("Ann", "Cy", 3), ask("Ann", "Bo", 5)]
  expect approve(edit roster, swaps, [two_nights()]) == [too_many_nights("Ann", 3, 5), :made, :made]
  expect patterns(roster) == ["....nn", "......", "...n.."]
}

test "a list with a problem is refused as judging refuses it, and none of it is made" {
  crew = [("Ann", "dd.."), ("Bo", "...."), ("Cy", "??..")]
  var roster = roster_of(crew)
  (bad, problem) = each(
    (ask("Ann", "Zed", 0), Problem.unknown_person("Zed")),
    (ask("Ann", "Ann", 0), Problem.swap_with_self("Ann")),
    (swap_of("Ann", "Bo", 3, 4), Problem.outside_roster(days(3, 4))),
    (ask("Ann", "Cy", 0), Problem.before_history("Cy", days(0, 0))),
  )
  swaps: List<Swap> = each([bad], [ask("Ann", "Bo", 0), bad, ask("Yan", "Bo", 0)])
  expect roster.judge_swaps([], swaps) fails problem
  expect roster.approve_swaps([], swaps) fails problem
  expect ["Ann", "Bo"].map(name => roster.pattern(name, roster.span)) == ["dd..", "...."]
}

test "each answer prints its swap and every reason" {
  var roster = roster_of([("Ann", "D..."), ("Bo", "...."), ("Cy", "....")])
  roster.set_flights([date(1)])
  roster.fix("Cy", days(0, 0))
  trade = Swap { ..ask("Bo", "Ann", 0), in_return: days(2, 3) }
  swaps = [ask("Ann", "Bo", 0), ask("Ann", "Cy", 0), ask("Ann", "Cy", 2), trade]
  doubt = "is unchecked for a journey on 2027-03-01, which has no flight"
  expect roster.approve_swaps([], swaps).map(answer => "{answer}") == [
    "Ann and Bo swap 2027-03-01: unchecked, as Ann {doubt}; Bo {doubt}",
    "Ann and Cy swap 2027-03-01: refused, as Cy's duty is fixed on 2027-03-01; "
      + "Ann {doubt}; Cy {doubt}",
    "Ann and Cy swap 2027-03-03: made",
    "Bo and Ann swap 2027-03-01 and 2027-03-03 to 2027-03-04: taken by request 3",
  ]
}
