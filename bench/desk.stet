// Times a planning desk's work: a crew is written in, and then comes a stream of requests. Each one
// searches for swaps and trades, judges a batch of proposals, makes a trade and checks the crew.
//
// Its arguments are the numbers of people, days and requests, which are 600, 1096 and 500 if
// they're left out. With `answers` after them, it prints every answer, so that two builds can be
// compared.
import crewrest { Report, Roster, Rule, Span, Suggestions, Swap, Verdict }
import crewrest { day_shifts, nights, offshore, onshore, work }
import random { Rng }
import time { Date }

const quarter_days = 91
const batch_size = 2_000

const rotations = [
  "DDDDDDDNNNNNNN.....................",
  "ddddd..nnnn...",
  "DDDDDDDDDDDDDD.....................",
  "ddddd..dddd...nnn....",
]

const first_names = [
  "Astrid", "Callum", "Ingrid", "Morag", "Piet", "Ewan", "Sigrid", "Jo", "Henrik",
]

const last_names = ["Halvorsen", "Reid", "de Vries", "MacLeod", "Berg", "Sinclair", "Nilsen"]

fn rest_rules() -> List<Rule> {
  hours = [
    (offshore, 12h),
    (day_shifts.intersection(onshore), 8h),
    (nights.intersection(onshore), 10h),
  ]
  [
    Rule.max_run("14 days offshore at most", offshore, limit: 14),
    Rule.max_run("7 nights in a row at most", nights, limit: 7),
    Rule.max_days("10 nights in 28 days", nights, limit: 10, window: 28),
    Rule.max_days("161 days offshore in a year", offshore, limit: 161, window: 365),
    Rule.max_time("84 hours in a week", hours, limit: 84h, window: 7),
    Rule.max_time("816 hours in 17 weeks", hours, limit: 816h, window: 119),
    Rule.min_break("2 days off in 21", work, length: 2, window: 21),
    Rule.rest_after("leave after a trip", offshore, run: 7, free_of: work, days: 5),
    Rule.rest_after("rest after nights", nights, run: 3, free_of: work, days: 2),
    Rule.min_gap("no day shift after a night", nights, free_of: day_shifts, days: 1),
  ]
}

type Step = writing | swaps | trades | proposing | judging | reports | checking

type Desk {
  roster: Roster,
  rules: List<Rule>,
  names: List<Text>,
  dates: List<Date>,
  rng: Rng,
  prints_answers: Bool,
  lap_start: MonotonicTime,
  times: [Duration; 7] = [0s; 7],
  counts: [Int; 7] = [0; 7],
}

fn Desk.new(days: Int, prints_answers: Bool) -> Desk {
  first = Date { year: 2025, month: 1, day: 1 }
  last = first.plus_days(days - 1) else panic("too many days")
  Desk {
    roster: Roster.new(Span { first, last }),
    rules: rest_rules(),
    names: [],
    dates: first.through(last),
    rng: random.new(1),
    prints_answers,
    lap_start: Clock.monotonic(),
  }
}

// Charges the time since the last lap to a step, and counts what the step produced.
fn Desk.lap(edit self, step: Step, count: Int) {
  now = Clock.monotonic()
  @times[Int(step)] += now - @lap_start
  @counts[Int(step)] += count
  @lap_start = now
}

// Everyone follows a rotation and has a few extra shifts. One in ten joins partway.
fn Desk.write_crew(edit self, people: Int) {
  days = @dates.size
  for at in 0..people {
    name = "{first_names[at % first_names.size]} {last_names[at % last_names.size]} {at}"
    joined = if at % 10 == 9 { @rng.below(days - quarter_days) } else { 0 }
    rotation = rotations[@rng.below(rotations.size)]
    phase = @rng.below(rotation.size)
    pattern = rotation.repeat(days / rotation.size + 2)
    @roster.add(name, known_from: @dates[joined])
    @roster.write(name, @dates[joined], pattern[phase + joined..phase + days])
    for _ in 0..@rng.between(3, 6) {
      day = Span.day(@dates[@rng.between(joined, days - 1)])
      @roster.assign(name, day, if @rng.chance(0.7) { :day } else { :night })
    }

    @names.push(name)
  }

  @lap(:writing, people)
}

fn Desk.span(self, first: Int, size: Int) -> Span {
  Span { first: @dates[first], last: @dates[first + size - 1] }
}

fn Desk.day_in_quarter(edit self, size: Int) -> Int {
  @rng.between(@dates.size - quarter_days, @dates.size - size)
}

// People ask to swap days that begin with one on which they work.
fn Desk.wanted_days(edit self, name: Str) -> Span {
  size = if @rng.chance(0.1) { 14 } else { @rng.between(1, 3) }
  var first = @day_in_quarter(size)
  for _ in 0..20 {
    if @roster.duty_on(name, @dates[first]) is not :rest { break }
    first = @day_in_quarter(size)
  }

  @span(first, size)
}

fn Desk.proposal(edit self) -> Swap {
  person = @rng.below(@names.size)
  other = @rng.below(@names.size - 1)
  size = @rng.between(1, 3)
  first = @day_in_quarter(size)
  Swap {
    person: @names[person],
    partner: @names[other + Int(other >= person)],
    days: @span(first, size),
  }
}

fn Desk.search(edit self, quarter: Span) -> Swap? {
  name = @names[@rng.below(@names.size)]
  days = @wanted_days(name)
  swaps = @roster.find_swaps(@rules, name, days)
  @print_suggestions(swaps)
  @lap(:swaps, swaps.legal.size)

  trades = @roster.find_trades(@rules, name, days, within: quarter)
  @print_suggestions(trades)
  @counts[Int(Step.trades)] += trades.legal.size
  @rng.choice(trades.legal)
}

fn Desk.judge_batch(edit self) {
  batch = List.filled_by(batch_size, _ => @proposal())
  @lap(:proposing, batch.size)

  verdicts = @roster.judge_swaps(@rules, batch)
  if @prints_answers {
    Console.print(verdicts.map(verdict => verdict.name).join(" "))
  }

  @lap(:judging, verdicts.count(verdict => verdict is :legal))

  for swap in batch[..10] {
    report = @roster.check_swap(@rules, swap)
    @print_report(report)
    @counts[Int(Step.reports)] += report.violations.size
  }

  @lap(:reports, 0)
}

fn Desk.check(edit self, since: Date) {
  report = @roster.check(@rules, since)
  @print_report(report)
  @counts[Int(Step.checking)] += report.violations.size
}

// A lap ends after its step's answers have been freed, so that it's charged for that too.
fn Desk.serve_request(edit self) {
  quarter = @span(@dates.size - quarter_days, quarter_days)
  chosen = @search(quarter)
  @lap(:trades, 0)
  @judge_batch()
  @lap(:proposing, 0)
  if chosen is some(trade) { @roster.apply(trade) }
  @check(quarter.first)
  @lap(:checking, 0)
}

fn Desk.print_suggestions(self, found: Suggestions) {
  if not @prints_answers { return }
  for swap in found.legal { Console.print("{swap}") }
  for swap in found.unchecked { Console.print("{swap}, unchecked") }
  Console.print("{found.refused} refused")
}

fn Desk.print_report(self, report: Report) {
  if not @prints_answers { return }
  for violation in report.violations { Console.print("{violation}, in {violation.period}") }
  for unchecked in report.unchecked { Console.print("{unchecked}") }
}

fn main() -> u8 {
  args = Env.args()
  numbers = if args.is_empty() { [600, 1096, 500] } else { args.filter_map(arg => arg.to_int()) }
  [people, days, requests] = numbers else return usage()
  if people < 2 or days <= quarter_days { return usage() }

  var desk = Desk.new(days, prints_answers: args.any(arg => arg == "answers"))
  desk.write_crew(people)
  for _ in 0..requests { desk.serve_request() }

  for step in Step.all {
    Console.print("{step.name}: {desk.counts[Int(step)]}")
    Log.line("{step.name} took {desk.times[Int(step)]}")
  }

  0
}

fn usage() -> u8 {
  Log.line("usage: desk [PEOPLE DAYS REQUESTS [answers]], with at least 2 people and 92 days")
  2
}
