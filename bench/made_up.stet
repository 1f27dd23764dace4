// The arguments, crew, rules, timings and comparison that main.stet and platform.stet share.
import crewrest { Roster, Rule, Span, Swap, day_shifts, nights, offshore, onshore, work }
import random { Rng }
import time { Date }

const rotations = ["DDDDDDDNNNNNNN.....................", "ddnn....", "ddddd..dddd...nnn...."]

pub data CrewSize { people: Int, days: Int }

// Reads the numbers of people and days from the arguments, or says how to give them.
pub fn size_from_args(program: Str) -> CrewSize? {
  numbers = Env.args().map(arg => arg.to_int() else 0)
  if numbers is [people, days] and people >= 2 and days >= 120 { return CrewSize { people, days } }
  Log.line("usage: {program} PEOPLE DAYS, with at least 2 people and 120 days")
  none
}

pub fn date(day: Int) -> Date {
  Date { year: 2020, month: 1, day: 1 }.plus_days(day) else panic("too many days")
}

pub fn rest_rules() -> List<Rule> {
  hours = [
    (offshore, 12h),
    (day_shifts.intersection(onshore), 8h),
    (nights.intersection(onshore), 10h),
  ]
  [
    Rule.max_run("trip", offshore, limit: 14),
    Rule.max_run("night run", nights, limit: 7),
    Rule.max_days("nights", nights, limit: 10, window: 28),
    Rule.max_days("offshore year", offshore, limit: 161, window: 365),
    Rule.max_time("week", hours, limit: 84h, window: 7),
    Rule.max_time("17 weeks", hours, limit: 816h, window: 119),
    Rule.min_break("break", work, length: 2, window: 21),
    Rule.rest_after("leave", offshore, run: 7, free_of: work, days: 5),
    Rule.min_gap("turnaround", nights, free_of: day_shifts, days: 1),
  ]
}

// Everyone follows a rotation, with an extra shift about once a year.
pub fn made_up_roster(edit rng: Rng, people: Int, days: Int) -> Roster {
  var roster = Roster.new(Span { first: date(0), last: date(days - 1) })
  for at in 0..people {
    name = "person {at}"
    rotation = rotations[at % 3]
    start = rng.below(rotation.size)
    roster.add(name)
    roster.write(name, date(0), rotation.repeat(days / rotation.size + 2)[start..start + days])
    for _ in 0..days / 365 { roster.assign(name, Span.day(date(rng.below(days))), :day) }
  }

  roster
}

fn first_shift(roster: Roster, name: Str, from: Int) -> Span {
  for day in from..roster.span.size() {
    if roster.duty_on(name, date(day)) is not :rest { return Span.day(date(day)) }
  }

  panic("every rotation has a shift")
}

// Prints the best time of five, with what `run` says that it found.
pub fn time_it<E>(what: Str, run: fn() -> Text fails E) fails E {
  var best = 1h, found = ""
  for _ in 0..5 {
    start = Clock.monotonic()
    found = run()
    best = min(best, Clock.monotonic() - start)
  }

  Console.print("{what}: {found}, in {best}")
}

// Times a search of the last quarter, for trades of one person's shift.
pub fn time_trades(roster: Roster, rules: [Rule]) {
  days = roster.span.size()
  quarter = Span { first: date(days - 90), last: date(days - 1) }
  time_it("trades", () => {
    found =
      roster.find_trades(rules, "person 1", first_shift(roster, "person 1", days - 60), quarter)
    "{found.legal.size} legal of {found.legal.size + found.unchecked.size + found.refused}"
  })
}

pub fn time_swaps(what: Str, roster: Roster, rules: [Rule], swaps: [Swap]) {
  time_it(what, () => {
    "{roster.judge_swaps(rules, swaps).count(verdict => verdict is :legal)} legal of {swaps.size}"
  })
}

// Whether the first swaps of a batch are legal in it just if they are alone. It logs one that
// isn't.
pub fn verdicts_agree(roster: Roster, rules: [Rule], swaps: [Swap]) -> Bool {
  for at, verdict in roster.judge_swaps(rules, swaps)[..500] {
    if (verdict is :legal) != roster.check_swap(rules, swaps[at]).is_clean() {
      Log.line("the verdicts differ when {swaps[at]}")
      return false
    }
  }

  true
}
