// Makes random crews and limits for the plain version, and the same ones for the package.
import crewrest { Duty, DutySet, Roster, Rule, Swap, UnknownSkill }
import random { Rng }
import ./helpers { date, days }
import ./model { Exchange, Limit, Member }
import ./site_model { Edit, PlainNeed, Site }

pub data World { crew: List<Member>, limits: List<Limit>, day_count: Int, site: Site = Site {} }

pub fn World.random(edit rng: Rng, people: Int, rules: Int) -> World {
  day_count = pick(edit rng, [rng.between(1, 20), 63, 64, 65, 128, rng.between(66, 200)])
  crew = List.filled_by(people, at => random_member(edit rng, "person {at}", day_count))
  World { crew, limits: List.filled_by(rules, _ => random_limit(edit rng)), day_count }
}

pub fn pick(edit rng: Rng, choices: [Int]) -> Int { choices[rng.below(choices.size)] }

pub fn random_duty(edit rng: Rng) -> Duty {
  if rng.chance(0.35) { :rest } else { Duty.all[rng.below(8)] }
}

// Duties come in runs, as they do in real rosters.
fn random_member(edit rng: Rng, name: Str, day_count: Int) -> Member {
  var duties = List<Duty?>()
  if rng.chance(0.3) { duties.grow_by(rng.below(day_count), none) }
  longest = pick(edit rng, [1, 3, 8, 70])
  while duties.size < day_count {
    duties.grow_by(1 + rng.below(longest), random_duty(edit rng))
  }

  duties.truncate(day_count)
  Member { name, duties }
}

fn random_duties(edit rng: Rng) -> List<Duty> {
  Duty.all.filter(duty => rng.chance(if duty is :rest { 0.15 } else { 0.6 }))
}

// Most lengths are short, and the others are around a word or two.
fn random_length(edit rng: Rng) -> Int {
  if rng.chance(0.7) { 1 + rng.below(9) } else { pick(edit rng, [14, 28, 32, 33, 63, 64, 65, 129]) }
}

fn random_limit(edit rng: Rng) -> Limit {
  duties = random_duties(edit rng)
  length = random_length(edit rng)
  match rng.below(6) {
    0 => :max_days(duties, rng.below(length + 1), length)
    1 => {
      unit = pick(edit rng, [1, 30, 240])
      minutes = Duty.all.map(duty => if duties.has(duty) { unit * rng.below(9) } else { 0 })
      :max_time(minutes, rng.below(5 * unit * length), length)
    }
    2 => :max_run(duties, length - 1)
    3 => :min_break(duties, length, length + random_length(edit rng) - 1)
    4 => :rest_after(
      duties,
      pick(edit rng, [1, 2, 3, length]),
      random_duties(edit rng),
      random_length(edit rng),
    )
    else => :min_gap(duties, random_duties(edit rng), length)
  }
}

// Has one rest after a run, and a crew who often break it. Half of their runs are of the rule's own
// duties, which are mixed so that doubles fall anywhere, and some go on for more than a word.
pub fn World.random_with_runs(edit rng: Rng, people: Int) -> World {
  duties =
    Duty.all.filter(duty => rng.chance(if duty is :double | :offshore_double { 0.8 } else { 0.4 }))
  run = pick(edit rng, [1, 2, 2, 3, 7, 33])
  limit = Limit.rest_after(duties, run, random_duties(edit rng), pick(edit rng, [1, 2, 5, 5, 40]))
  day_count = pick(edit rng, [12, 30, 64, 130, 200])
  crew = List.filled_by(people, at => {
    var row = List<Duty?>()
    if rng.chance(0.2) { row.grow_by(rng.below(day_count), none) }
    while row.size < day_count {
      for _ in 0..rng.below(pick(edit rng, [4, 4, 2 * run, 100])) {
        row.push(rng.choice(duties) else Duty.rest)
      }

      for _ in 0..rng.between(1, 3) { row.push(random_duty(edit rng)) }
    }

    row.truncate(day_count)
    Member { name: "person {at}", duties: row }
  })

  World { crew, limits: [limit], day_count }
}

// Each of needs, flights and the two kinds of fixed day may be left out, so that it hides no other.
pub fn World.random_with_site(edit rng: Rng, people: Int) -> World {
  rules = pick(edit rng, [0, 0, 1])
  var world = World.random(edit rng, people, rules), site = Site {}
  site.skills = List.filled_by(2, _ => world.random_edits(edit rng, 2 * people))
  site.needs = List.filled_by(rng.below(4), at => PlainNeed {
    name: "need {at}",
    skill: rng.below(2),
    duties: Duty.all.filter(_ => rng.chance(0.5)),
    minimum: rng.between(1, 1 + people / 3),
    days: if rng.chance(0.3) { some(world.random_days(edit rng)) } else { none },
  })

  if rng.chance(0.5) {
    tenths = pick(edit rng, [0, 3, 9])
    site.flights =
      List.filled_by(world.day_count + 4, at => at - 2).filter(_ => rng.below(10) < tenths)
  }

  if rng.chance(0.3) { site.fixed = world.random_edits(edit rng, people) }
  if rng.chance(0.3) { site.fixed_before = world.random_days(edit rng).0 }
  world.site = site
  world
}

// These may reach past either end of the roster, or be wholly outside it.
fn World.random_days(self, edit rng: Rng) -> (Int, Int) {
  first = if rng.chance(0.3) { -3 } else { rng.below(@day_count + 3) }
  (first, first + pick(edit rng, [0, 5, 64, 300]))
}

fn World.random_edits(self, edit rng: Rng, count: Int) -> List<Edit> {
  List.filled_by(count, _ => {
    (first, last) = @random_days(edit rng)
    Edit { person: rng.below(@crew.size), first, last, is_on: rng.chance(0.8) }
  })
}

// The second span, if there is one, may be anywhere, even on top of the first.
pub fn World.random_exchange(self, edit rng: Rng) -> Exchange {
  person = rng.below(@crew.size)
  partner = (person + rng.between(1, @crew.size - 1)) % @crew.size
  known = max(@crew[person].first_known(), @crew[partner].first_known())
  spans = List.filled_by(rng.between(1, 2), _ => {
    first = rng.between(known, @day_count - 1)
    (first, min(first + pick(edit rng, [0, 0, 0, 1, 2, 13, 70]), @day_count - 1))
  })

  Exchange { person, partner, spans }
}

pub fn World.swap(self, exchange: Exchange) -> Swap {
  spans = exchange.spans.map(((first, last)) => days(first, last))
  Swap {
    person: @crew[exchange.person].name,
    partner: @crew[exchange.partner].name,
    days: spans[0],
    in_return: spans.get(1),
  }
}

pub fn World.roster(self) -> Roster {
  var roster = Roster.new(days(0, @day_count - 1))
  for member in @crew {
    roster.add(member.name, date(member.first_known()))
    for day, each in member.duties {
      if each is some(duty) { roster.assign(member.name, days(day, day), duty) }
    }
  }

  set_up(@site, edit roster)
  roster
}

fn set_up(site: Site, edit roster: Roster) {
  names = roster.names()
  for skill, edits in site.skills {
    for at, each in edits {
      (name, span) = (names[each.person], days(each.first, each.last))
      if each.is_on {
        roster.give_skill(name, "skill {skill}", span)
      } else if edits[..at].any(earlier => earlier.is_on) {
        roster.withdraw_skill(name, "skill {skill}", span)
      } else {
        expect roster.withdraw_skill(name, "skill {skill}", span) fails UnknownSkill { .. }
      }
    }
  }

  for need in site.needs {
    span = need.days.map(((first, last)) => days(first, last))
    roster.add_need(need.name, "skill {need.skill}", DutySet.of(need.duties), need.minimum, span)
  }

  for each in site.fixed {
    (name, span) = (names[each.person], days(each.first, each.last))
    if each.is_on { roster.fix(name, span) } else { roster.release(name, span) }
  }

  if site.fixed_before is some(day) { roster.fix_before(date(day)) }
  if site.flights is some(flights) { roster.set_flights(flights.map(day => date(day))) }
}

pub fn World.rules(self) -> List<Rule> {
  List.filled_by(@limits.size, at => rule_for("rule {at}", @limits[at]))
}

fn rule_for(name: Str, limit: Limit) -> Rule {
  match limit {
    :max_days(duties, most, window) => Rule.max_days(name, DutySet.of(duties), most, window)
    :max_time(minutes, most, window) => {
      times = Duty.all.map(duty => (DutySet.of([duty]), 1m * minutes[Int(duty)]))
      Rule.max_time(name, times, 1m * most, window)
    }
    :max_run(duties, most) => Rule.max_run(name, DutySet.of(duties), most)
    :min_break(duties, length, window) => Rule.min_break(name, DutySet.of(duties), length, window)
    :rest_after(duties, run, free_of, length) =>
      Rule.rest_after(name, DutySet.of(duties), run, DutySet.of(free_of), length)
    :min_gap(duties, free_of, length) =>
      Rule.min_gap(name, DutySet.of(duties), DutySet.of(free_of), length)
  }
}
