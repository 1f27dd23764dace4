// What must never happen to the crew. These tests make up the history that the package doesn't
// know, and don't use its idea of a new violation.
import crewrest { Duty, DutySet, Roster }
import random { Rng }
import ./helpers { date, days }
import ./model { Limit, Member }
import ./site_model { Edit, journey_between }
import ./worlds { World, pick, random_duty }

// Returns a history that's longer than any of the world's windows.
fn made_up_history(edit rng: Rng, world: World) -> List<Duty> {
  size = world.limits.map(limit => limit.window()).max() else 0
  usual = random_duty(edit rng)
  List.filled_by(size + world.day_count, _ => if rng.chance(0.8) {
    usual
  } else {
    random_duty(edit rng)
  })
}

// Puts the history before the pattern's days. Day 0 is then at history.size - day_count.
fn with_history(history: [Duty], pattern: Str) -> Member {
  known = pattern.char_list().map(symbol => Duty.from_symbol(symbol))
  Member { name: "", duties: history[pattern.size..].map(duty => some(duty)) + known }
}

fn minutes_in(member: Member, minutes: [Int], on: [Int]) -> Int {
  on.filter_map(day => member.duty(day)).sum(duty => minutes[Int(duty)])
}

fn expect_no_worse(limit: Limit, before: Member, after: Member) {
  for last in 0..after.horizon(limit) {
    faults = after.faults(limit, last)
    if faults.is_empty() { continue }
    old_faults = before.faults(limit, last)
    expect faults.all(day => old_faults.has(day))
    expect (after.triggers(limit, last).max() else -1)
      <= (before.triggers(limit, last).max() else -1)
    old_runs = before.runs_before(limit, last)
    expect after.runs_before(limit, last).all(run => {
      old_runs.any(was => was.last() == run.last() and was.size >= run.size)
    })

    if limit is :max_time(minutes, _, _) {
      expect minutes_in(after, minutes, faults) <= minutes_in(before, minutes, old_faults)
    }
  }
}

fn expect_no_harm(edit rng: Rng, world: World, roster: Roster, swapped: Roster) {
  for day in 0..world.day_count {
    for shift in Duty.all.map(duty => DutySet.of([duty])) {
      expect swapped.head_count(date(day), shift) == roster.head_count(date(day), shift)
    }
  }

  for member in world.crew {
    known = days(member.first_known(), world.day_count - 1)
    history = made_up_history(edit rng, world)
    before = with_history(history, roster.pattern(member.name, known))
    after = with_history(history, swapped.pattern(member.name, known))
    if after == before { continue }
    for limit in world.limits { expect_no_worse(limit, before, after) }
  }
}

test "a suggested swap keeps head counts and harms nobody, whatever came before" (seed: u64) {
  var rng = random.new(seed)
  world = World.random(edit rng, people: pick(edit rng, [4, 4, 18]), rules: rng.between(1, 2))
  asker = world.crew[rng.below(world.crew.size)]
  first = rng.between(asker.first_known(), world.day_count - 1)
  wanted = days(first, min(first + pick(edit rng, [0, 0, 1, 5]), world.day_count - 1))
  (roster, rules) = (world.roster(), world.rules())
  suggested = roster.find_swaps(rules, asker.name, wanted).legal
    + roster.find_trades(rules, asker.name, wanted, roster.span).legal
  for swap in rng.sample(suggested, min(3, suggested.size)) {
    var swapped = copy roster
    swapped.apply(swap)
    expect_no_harm(edit rng, world, roster, swapped)
  }
}

test "no legal swap lengthens a run whose rest is too short, whatever came before" (seed: u64) {
  var rng = random.new(seed)
  world = World.random_with_runs(edit rng, people: 3)
  roster = world.roster()
  swaps = List.filled_by(30, _ => world.swap(world.random_exchange(edit rng)))
  for at, verdict in roster.judge_swaps(world.rules(), swaps) {
    if verdict is not :legal { continue }
    var swapped = copy roster
    swapped.apply(swaps[at])
    expect_no_harm(edit rng, world, roster, swapped)
  }
}

test "a window that's really broken never passes as clean, whatever came before" (seed: u64) {
  var rng = random.new(seed)
  world = World.random(edit rng, people: 1, rules: 3)
  roster = world.roster()
  report = roster.check(world.rules())
  history = made_up_history(edit rng, world)
  truth = with_history(
    history,
    roster.pattern("person 0", days(world.crew[0].first_known(), world.day_count - 1)),
  )
  for at, limit in world.limits {
    rule = "rule {at}"
    for day in 0..world.day_count {
      if truth.faults(limit, history.size - world.day_count + day).is_empty() { continue }
      expect report.violations.any(each => each.rule == rule and each.period.has(date(day)))
        or report.unchecked.any(each => each.rule == rule and each.window_ends.has(date(day)))
    }
  }
}

// Reads a roster's duties back, with each person's made-up one on the days before their history.
fn crew_with_past(roster: Roster, past: [Duty]) -> List<Member> {
  names = roster.names()
  List.filled_by(names.size, at => Member {
    name: names[at],
    duties: List.filled_by(roster.span.size(), day => {
      some(roster.duty_on(names[at], date(day)) catch :before_history(_, _) { past[at] })
    }),
  })
}

fn expect_workable(edit rng: Rng, world: World, roster: Roster, swapped: Roster) {
  site = world.site
  past = world.crew.map(_ => random_duty(edit rng))
  (before, after) = (crew_with_past(roster, past), crew_with_past(swapped, past))
  for day in 0..world.day_count {
    for need in site.needs.filter(need => need.applies(day)) {
      expect site.count(after, need, day) >= min(site.count(before, need, day), need.minimum)
    }

    for at, earlier in past {
      (was, now) = (before[at].duty(day), after[at].duty(day))
      expect now == was or not site.is_fixed(at, day)
      yesterday = after[at].duty(day - 1) else earlier
      journey = journey_between(yesterday, now) else continue
      if site.is_fixed(at, day) or site.unflown(yesterday, now, day) is not none {
        expect journey_between(before[at].duty(day - 1) else earlier, was) == journey
      }
    }
  }
}

test "the platform can work a suggested swap, whatever came before" (seed: u64) {
  var rng = random.new(seed)
  world = World.random_with_site(edit rng, people: 5)
  (roster, rules) = (world.roster(), world.rules())
  asked = world.swap(world.random_exchange(edit rng))
  suggested = roster.find_swaps(rules, asked.person, asked.days).legal
    + roster.find_trades(rules, asked.person, asked.days, roster.span).legal
  for swap in rng.sample(suggested, min(3, suggested.size)) {
    var swapped = copy roster
    swapped.apply(swap)
    expect_workable(edit rng, world, roster, swapped)
  }
}

test "no legal swap adds a journey on a fixed day, whatever came before" (seed: u64) {
  var rng = random.new(seed), world = World.random(edit rng, people: 2, rules: 0)
  exchange = world.random_exchange(edit rng)
  world.site.fixed = exchange.spans.map(((_, last)) => {
    Edit { person: rng.below(2), first: last + 1, last: last + rng.between(1, 3), is_on: true }
  })

  roster = world.roster()
  var swapped = copy roster
  _ = swapped.approve_swaps([], [world.swap(exchange)])
  expect_workable(edit rng, world, roster, swapped)
}

test "approved requests do no harm together, whatever came before" (seed: u64) {
  var rng = random.new(seed)
  world = if rng.chance(0.5) {
    World.random(edit rng, people: 3, rules: 1)
  } else {
    World.random_with_site(edit rng, people: 5)
  }

  roster = world.roster()
  requests = List.filled_by(60, _ => world.swap(world.random_exchange(edit rng)))
  var swapped = copy roster
  _ = swapped.approve_swaps(world.rules(), requests)
  expect_no_harm(edit rng, world, roster, swapped)
  expect_workable(edit rng, world, roster, swapped)
}
