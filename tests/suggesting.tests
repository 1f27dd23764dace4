import crewrest { Duty, Rule, Suggestions, Swap, nights }
import random { Rng }
import ./helpers { days, roster_of }
import ./model { Exchange, Member, plain_apply, verdict_of }
import ./worlds { World, pick }

test "only people who would change something are asked to cover" {
  roster = roster_of([
    ("Ann", ".....n..."),
    ("Same", ".....n..."),
    ("Free", "........."),
    ("Tired", "...nn...."),
    ("New", "????....."),
    ("Newer", "??????..."),
  ])

  found = roster.find_swaps([Rule.max_run("run", nights, 2)], "Ann", days(5, 5))
  expect found.legal == [Swap { person: "Ann", partner: "Free", days: days(5, 5) }]
  expect found.unchecked.map(swap => swap.partner) == ["New"] and found.refused == 1
  expect roster.find_swaps([], "Newer", days(5, 6)) fails :before_history("Newer", _)
}

test "a trade gives back as many days as it takes" {
  roster = roster_of([("Ann", "...n.n.d."), ("Bo", "....n.dnn")])
  found = roster.find_trades([Rule.max_run("run", nights, 1)], "Ann", days(3, 3), roster.span)
  expect found.legal.map(swap => swap.in_return).is_empty() and found.refused == 3
  expect roster.find_trades([], "Ann", days(3, 3), days(0, 7)).legal.map(swap => swap.in_return)
    == [days(4, 4), days(6, 6)]
  expect roster.find_trades([], "Ann", days(3, 3), days(0, 9)) fails :outside_roster(_)
}

// What's given back goes from the least that it can be to the most, as fast as it can.
test "a whole trip is traded for the next one, even in a period that it only just fits" {
  size = each(1..=70)
  (trip, leave) = ("D".repeat(size), ".".repeat(size))
  roster = roster_of([("Ann", trip + leave + trip), ("Bo", leave + trip + leave)])
  (hers, his) = (days(0, size - 1), days(size, 2 * size - 1))
  trade = Swap { person: "Ann", partner: "Bo", days: hers, in_return: his }
  expect roster.find_trades([], "Ann", hers, each(roster.span, his))
    == Suggestions { legal: [trade], unchecked: [], refused: 0 }
}

test "a span is offered in return if any one of its days differs, however long it is" {
  size = each(1, 2, 14, 63, 64, 65, 130)
  roster =
    roster_of([("Ann", "d".repeat(500)), ("Bo", "n" + "d".repeat(299) + "n" + "d".repeat(199))])

  found = roster.find_trades([], "Ann", days(0, size - 1), roster.span)
  expect found.legal.map(swap => swap.in_return)
    == List.filled_by(size, at => some(days(301 - size + at, 300 + at)))
}

// Says whether two members have different duties on days that both know.
fn is_useful(world: World, person: Int, partner: Int, first: Int, last: Int) -> Bool {
  ours = world.crew[person].duties[first..=last]
  theirs = world.crew[partner].duties[first..=last]
  ours != theirs and ours[0] is not none and theirs[0] is not none
}

fn days_worked(member: Member) -> Int {
  member.duties.count(each => each is some(duty) and duty is not :rest)
}

fn sorted_by_verdict(world: World, exchanges: [Exchange]) -> Suggestions {
  (roster, rules) = (world.roster(), world.rules())
  var found = Suggestions { legal: [], unchecked: [], refused: 0 }
  for swap in exchanges.map(each => world.swap(each)) {
    report = roster.check_swap(rules, swap)
    if report.is_clean() {
      found.legal.push(swap)
    } else if verdict_of(report) is :unchecked {
      found.unchecked.push(swap)
    } else {
      found.refused += 1
    }
  }

  found
}

// Compares both searches, for anyone in the crew, with trying every partner, and every day from
// `earliest` to `latest`.
fn expect_complete_search(edit rng: Rng, world: World, earliest: Int, latest: Int) {
  person = rng.below(world.crew.size)
  member = world.crew[person]
  first = rng.between(member.first_known(), world.day_count - 1)
  last = min(first + pick(edit rng, [0, 0, 2, 66]), world.day_count - 1)
  var swaps = List<Exchange>(), trades = List<Exchange>()
  for partner in 0..world.crew.size {
    if not is_useful(world, person, partner, first, last) { continue }
    swaps.push(Exchange { person, partner, spans: [(first, last)] })
    for start in earliest..=latest - (last - first) {
      end = start + last - first
      if (start <= last and first <= end) or not is_useful(world, person, partner, start, end) {
        continue
      }

      trade = Exchange { person, partner, spans: [(first, last), (start, end)] }
      if days_worked(plain_apply(world.crew, trade)[person]) == days_worked(member) {
        trades.push(trade)
      }
    }
  }

  (roster, rules) = (world.roster(), world.rules())
  expect roster.find_swaps(rules, member.name, days(first, last)) == sorted_by_verdict(world, swaps)
  expect roster.find_trades(rules, member.name, days(first, last), days(earliest, latest))
    == sorted_by_verdict(world, trades)
}

test "a search finds what trying every partner and every day finds" (seed: u64) {
  var rng = random.new(seed)
  world = World.random(edit rng, people: 4, rules: 2)
  expect_complete_search(edit rng, world, 0, world.day_count - 1)
}

test "so does a search of several groups, within part of the roster" {
  var rng = random.new(each(0..24))
  world = World.random(edit rng, people: 35, rules: 2)
  earliest = rng.below(world.day_count)
  expect_complete_search(edit rng, world, earliest, rng.between(earliest, world.day_count - 1))
}

test "so does a search where rests after runs are often too short" (seed: u64) {
  var rng = random.new(seed)
  world = World.random_with_runs(edit rng, people: 3)
  expect_complete_search(edit rng, world, 0, world.day_count - 1)
}

test "so does a search with needs, flights and fixed days" (seed: u64) {
  var rng = random.new(seed)
  world = World.random_with_site(edit rng, people: pick(edit rng, [4, 4, 4, 18]))
  earliest = pick(edit rng, [0, rng.below(world.day_count)])
  expect_complete_search(edit rng, world, earliest, world.day_count - 1)
}

// With a tight limit on short rows, a second span often just reaches, or just misses, the window
// that the first span broke.
test "a trade is legal only if its second span mends every window that the first one breaks" {
  var rng = random.new(each(0..100))
  crew = List.filled_by(6, at => Member {
    name: "person {at}",
    duties: List.filled_by(24, _ => some(if rng.chance(0.4) { Duty.day } else { Duty.rest })),
  })

  window = rng.between(2, 6)
  world = World {
    crew,
    limits: [:max_days([:day], rng.between(1, window - 1), window)],
    day_count: 24,
  }

  expect_complete_search(edit rng, world, 0, 23)
}
