// Times a check, a search, batches of swaps and lists of requests on a crew with 10 skills, 30
// needs, flights and fixed days, and compares some of the verdicts and answers with those that the
// swaps get alone. Its arguments are the numbers of people and days.
import crewrest { Roster, Rule, Span, Swap, day_shifts, nights, offshore }
import random { Rng }
import ./made_up {
  CrewSize, date, made_up_roster, rest_rules, size_from_args, time_it, time_swaps, time_trades,
  verdicts_agree,
}

// Half of the crew hold each skill, until it lapses. The minimums are near the usual counts.
fn add_needs(edit rng: Rng, edit roster: Roster) {
  (names, days) = (roster.names(), roster.span.size())
  for number in 0..10 {
    skill = "skill {number}"
    for name in names.filter(_ => rng.chance(0.5)) {
      roster.give_skill(name, skill, Span { first: date(0), last: date(rng.below(20 * days)) })
    }

    for (duties, one_in) in [(day_shifts, 8), (nights.intersection(offshore), 50), (offshore, 20)] {
      roster.add_need("{skill} cover", skill, duties, minimum: names.size.ceil_div(one_in))
    }
  }
}

// The helicopter flies on five days a week, and everyone has two weeks of leave.
fn add_flights_and_leave(edit rng: Rng, edit roster: Roster) {
  days = roster.span.size()
  roster.set_flights(
    List.filled_by(days, day => day).filter(day => day % 7 < 5).map(day => date(day))
  )
  roster.fix_before(date(30))
  for name in roster.names() { roster.fix(name, random_span(edit rng, days, 14)) }
}

fn random_span(edit rng: Rng, days: Int, size: Int) -> Span {
  first = rng.between(0, days - size)
  Span { first: date(first), last: date(first + size - 1) }
}

// Swaps fall anywhere in the roster, so that every day has to be counted. Half are trades.
fn random_swap(edit rng: Rng, people: Int, days: Int) -> Swap {
  person = rng.below(people)
  size = if rng.chance(0.1) { 14 } else { rng.between(1, 3) }
  Swap {
    person: "person {person}",
    partner: "person {(person + rng.between(1, people - 1)) % people}",
    days: random_span(edit rng, days, size),
    in_return: if rng.chance(0.5) { some(random_span(edit rng, days, size)) } else { none },
  }
}

fn approve(take roster: Roster, rules: [Rule], requests: [Swap]) -> Text {
  answers = roster.approve_swaps(rules, requests)
  made = answers.count(answer => answer.outcome is :made)
  taken = answers.count(answer => answer.outcome is :taken(_))
  "{made} made and {taken} taken of {answers.size}"
}

// Whether checking and making the requests one at a time gives the same reports and duties.
fn agrees_one_at_a_time(take roster: Roster, rules: [Rule], requests: [Swap]) -> Bool {
  var approved = copy roster
  for answer in approved.approve_swaps(rules, requests) {
    alone = roster.check_swap(rules, answer.swap)
    match answer.outcome {
      :made if alone.is_clean() => roster.apply(answer.swap)
      :unchecked(report) | :refused(report) if report == alone => {}
      :taken(_) => {}
      else => return false
    }
  }

  roster.names()
    .all(name => approved.pattern(name, roster.span) == roster.pattern(name, roster.span))
}

fn main() -> u8 {
  CrewSize { people, days } = size_from_args("platform") else return 2
  var rng = random.new(1), roster = made_up_roster(edit rng, people, days)
  add_needs(edit rng, edit roster)
  add_flights_and_leave(edit rng, edit roster)
  rules = rest_rules()
  time_it("check", () => {
    report = roster.check(rules)
    "{report.shortfalls.size} shortfalls and {report.journeys.size} journeys"
  })

  time_trades(roster, rules)

  // With no rest rules, no swap is refused before it gets to the needs.
  swaps = List.filled_by(10_000, _ => random_swap(edit rng, people, days))
  time_swaps("swaps", roster, rules, swaps)
  time_swaps("swaps with no rest rules", roster, [], swaps)

  requests = swaps[..1_000]
  longest = requests.map(swap => Swap { ..swap, days: roster.span, in_return: none })
  time_it("requests", () => approve(roster, rules, requests))
  time_it("requests for every day", () => approve(roster, rules, longest))

  if not verdicts_agree(roster, rules, swaps) { return 1 }
  if not agrees_one_at_a_time(roster, rules, requests + longest[..50])
      or not agrees_one_at_a_time(roster, [], swaps[..3_000]) {
    Log.line("a list of requests is answered differently one at a time")
    return 1
  }

  0
}
