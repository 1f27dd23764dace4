import crewrest { Answer, Duty, Outcome, Roster }
import random
import ./helpers { date, days }
import ./model { Exchange, Member, plain_apply, plain_check, plain_check_swap, verdict_of }
import ./worlds { World, pick, random_duty }

test "a check agrees with the plain version" (seed: u64) {
  var rng = random.new(seed)
  world = World.random(edit rng, people: 3, rules: 4)
  since = if rng.chance(0.5) { 0 } else { rng.below(world.day_count) }
  expect world.roster().check(world.rules(), date(since))
    == plain_check(world.crew, world.limits, since)
}

test "a crew that fills many groups is checked like a small one" {
  var rng = random.new(1), world = World.random(edit rng, people: 7, rules: 0)
  world.limits = [:max_days([:day, :night, :offshore_day], 2, 4), :min_break([:double], 2, 3)]
  world.crew = List.filled_by(530, at => Member { ..world.crew[at % 7], name: "person {at}" })
  expect world.roster().check(world.rules()) == plain_check(world.crew, world.limits, 0)
}

fn expect_duties(roster: Roster, crew: [Member]) {
  for member in crew {
    for day in member.first_known()..member.duties.size {
      expect roster.duty_on(member.name, date(day)) == member.duty(day)
    }
  }
}

test "a swap exchanges its days and changes nothing else" (seed: u64) {
  var rng = random.new(seed)
  world = World.random(edit rng, people: pick(edit rng, [3, 17, 35]), rules: 0)
  exchange = world.random_exchange(edit rng)
  var roster = world.roster()
  roster.apply(world.swap(exchange))
  expect_duties(roster, plain_apply(world.crew, exchange))
}

// Sixteen people share each word, and one clear word lies between two groups.
test "changes to a crew of several groups leave everyone else's days alone" {
  var rng = random.new(each(0..12)), world = World.random(edit rng, people: 35, rules: 2)
  var roster = world.roster()
  for _ in 0..60 {
    exchange = world.random_exchange(edit rng)
    (first, last) = exchange.spans[0]
    edit member = world.crew[exchange.person]
    match rng.below(3) {
      0 => {
        duty = random_duty(edit rng)
        roster.assign(member.name, days(first, last), duty)
        for day in first..=last { member.duties[day] = duty }
      }
      1 => {
        duties = List.filled_by(last - first + 1, _ => random_duty(edit rng))
        roster.write(member.name, date(first), Text.from_chars(duties.map(duty => duty.symbol)))
        for at, duty in duties { member.duties[first + at] = duty }
      }
      else => {
        roster.apply(world.swap(exchange))
        world.crew = plain_apply(world.crew, exchange)
      }
    }
  }

  expect_duties(roster, world.crew)

  // A check also reads the words outside the roster, which no change may touch.
  expect roster.check(world.rules()) == plain_check(world.crew, world.limits, 0)
}

test "a swap's report agrees with the plain version" (seed: u64) {
  var rng = random.new(seed)
  world = World.random(edit rng, people: pick(edit rng, [2, 2, 35]), rules: 3)
  exchange = world.random_exchange(edit rng)
  report = world.roster().check_swap(world.rules(), world.swap(exchange))
  expect report == plain_check_swap(world.crew, world.limits, exchange)
}

test "swaps that are judged together get the plain version's verdicts" (seed: u64) {
  var rng = random.new(seed)
  world = World.random(edit rng, people: pick(edit rng, [3, 3, 35]), rules: rng.between(1, 2))
  exchanges = List.filled_by(4, _ => world.random_exchange(edit rng))
  verdicts = world.roster().judge_swaps(world.rules(), exchanges.map(each => world.swap(each)))
  expect verdicts
    == exchanges.map(each => verdict_of(plain_check_swap(world.crew, world.limits, each)))
}

test "so do checks, reports and verdicts where rests after runs are often too short" (seed: u64) {
  var rng = random.new(seed)
  world = World.random_with_runs(edit rng, people: 3)
  (roster, rules, since) = (world.roster(), world.rules(), rng.below(world.day_count))
  expect roster.check(rules, date(since)) == plain_check(world.crew, world.limits, since)

  exchanges = List.filled_by(8, _ => world.random_exchange(edit rng))
  expected = exchanges.map(each => plain_check_swap(world.crew, world.limits, each))
  swaps = exchanges.map(each => world.swap(each))
  expect swaps.map(swap => roster.check_swap(rules, swap)) == expected
  expect roster.judge_swaps(rules, swaps) == expected.map(report => verdict_of(report))
}

// The plain version is too slow for these, so they're compared with `check_swap`, which is compared
// with it above, and which scans every rule, with no excerpts or headroom.
test "swaps that fill many lanes get the verdicts that they get alone" {
  var rng = random.new(each(0..24))
  world = World.random(edit rng, people: 8, rules: rng.between(1, 3))
  swaps = List.filled_by(700, _ => world.swap(world.random_exchange(edit rng)))
  (roster, rules) = (world.roster(), world.rules())
  expect roster.judge_swaps(rules, swaps)
    == swaps.map(swap => verdict_of(roster.check_swap(rules, swap)))
}

// A batch skips the sides that have enough headroom, so the limits here are close to what's worked.
test "swaps near a long window's limit get the verdicts that they get alone" (seed: u64) {
  var rng = random.new(seed), world = World.random(edit rng, people: 3, rules: 0)
  window = pick(edit rng, [32, 64, 65, 100])
  minutes = Duty.all.map(_ => rng.below(4))
  worked = world.crew[0].duties.last_items(window).filter_map(duty => duty)
  world.limits = [
    :max_time(minutes, worked.sum(duty => minutes[Int(duty)]) + rng.below(12), window),
  ]
  swaps = List.filled_by(40, _ => world.swap(world.random_exchange(edit rng)))
  (roster, rules) = (world.roster(), world.rules())
  expect roster.judge_swaps(rules, swaps)
    == swaps.map(swap => verdict_of(roster.check_swap(rules, swap)))
}

test "a check of needs and flights agrees with the plain version" (seed: u64) {
  var rng = random.new(seed)
  world = World.random_with_site(edit rng, people: pick(edit rng, [1, 3, 3, 18]))
  since = if rng.chance(0.5) { 0 } else { rng.below(world.day_count) }
  report = world.roster().check(world.rules(), date(since))
  expect report == world.site.check(world.crew, since, plain_check(world.crew, world.limits, since))
  expect report.is_clean() == (verdict_of(report) is :legal)
}

test "so do swaps' reports and verdicts, with needs, flights and fixed days" (seed: u64) {
  var rng = random.new(seed)
  world = World.random_with_site(edit rng, people: pick(edit rng, [2, 4, 4, 18]))
  exchanges = List.filled_by(6, _ => world.random_exchange(edit rng))
  expected = exchanges.map(each => {
    world.site.check_swap(world.crew, each, plain_check_swap(world.crew, world.limits, each))
  })

  (roster, rules, swaps) = (world.roster(), world.rules(), exchanges.map(each => world.swap(each)))
  expect swaps.map(swap => roster.check_swap(rules, swap)) == expected
  expect roster.judge_swaps(rules, swaps) == expected.map(report => verdict_of(report))
}

// Keeps the position of the request that took each person's day.
fn plain_approve(edit world: World, requests: [Exchange]) -> List<Answer> {
  var answers = List<Answer>(), taken_by = Map<(Int, Int), Int>()
  for at, request in requests {
    var wanted = List<(Int, Int)>()
    for (first, last) in request.spans {
      for day in first..=last {
        wanted.extend([(request.person, day), (request.partner, day)])
      }
    }

    swap = world.swap(request)
    if wanted.filter_map(each => taken_by.get(each)).min() is some(earliest) {
      answers.push(Answer { swap, outcome: :taken(earliest) })
      continue
    }

    report = world.site.check_swap(
      world.crew,
      request,
      plain_check_swap(world.crew, world.limits, request),
    )
    outcome: Outcome = match verdict_of(report) {
      :legal => :made
      :unchecked => :unchecked(report)
      :breaks_a_rule => :refused(report)
    }

    if outcome is :made {
      world.crew = plain_apply(world.crew, request)
      for each in wanted { taken_by[each] = at }
    }

    answers.push(Answer { swap, outcome })
  }

  answers
}

test "a list of requests gets the plain version's answers and roster" (seed: u64) {
  var rng = random.new(seed)
  var world = World.random_with_site(edit rng, people: pick(edit rng, [2, 4, 4, 18]))
  var roster = world.roster()
  requests = List.filled_by(8, _ => world.random_exchange(edit rng))
  answers = roster.approve_swaps(world.rules(), requests.map(each => world.swap(each)))
  expect answers == plain_approve(edit world, requests)
  expect_duties(roster, world.crew)
}
