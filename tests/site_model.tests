// The plain version of skills, needs, flights and fixed days. It keeps what the planner said as it
// was said, and works out one day at a time.
import crewrest {
  Direction, Duty, FixedChange, Journey, Report, Shortfall, UncheckedJourney, UncheckedNeed,
}
import ./helpers { date }
import ./model { Exchange, Member, plain_apply, spans_of }

// Turns a skill, or being fixed, on or off for someone's days. Those may be outside the roster.
pub data Edit { person: Int, first: Int, last: Int, is_on: Bool }

pub data PlainNeed { name: Text, skill: Int, duties: List<Duty>, minimum: Int, days: (Int, Int)? }

pub data Site {
  skills: List<List<Edit>> = [],
  needs: List<PlainNeed> = [],
  flights: List<Int>? = none,
  fixed: List<Edit> = [],
  fixed_before: Int? = none,
}

pub fn is_on(edits: [Edit], person: Int, day: Int) -> Bool {
  edits.last_where(each => each.person == person and each.first <= day <= each.last)?.is_on == true
}

pub fn Site.is_fixed(self, person: Int, day: Int) -> Bool {
  is_on(@fixed, person, day) or (@fixed_before is some(limit) and day < limit)
}

fn Site.flies(self, day: Int) -> Bool {
  if @flights is some(days) { days.has(day) } else { true }
}

pub fn PlainNeed.applies(self, day: Int) -> Bool {
  if @days is some((first, last)) { first <= day <= last } else { true }
}

fn Site.holders_with(
  self,
  crew: [Member],
  skill: Int,
  day: Int,
  is_wanted: fn(Duty?) -> Bool,
) -> Int {
  var count = 0
  for person, member in crew {
    if is_wanted(member.duty(day)) and is_on(@skills[skill], person, day) { count += 1 }
  }

  count
}

pub fn Site.count(self, crew: [Member], need: PlainNeed, day: Int) -> Int {
  @holders_with(crew, need.skill, day, each => each is some(duty) and need.duties.has(duty))
}

fn is_offshore(duty: Duty?) -> Bool? { (try duty).symbol is 'O' | 'D' | 'N' | 'B' }

// Returns the journey that two duties in a row call for.
pub fn journey_between(yesterday: Duty?, today: Duty?) -> Direction? {
  match (try is_offshore(yesterday), try is_offshore(today)) {
    (false, true) => Direction.out
    (true, false) => Direction.back
    else => none
  }
}

pub fn Site.unflown(self, yesterday: Duty?, today: Duty?, day: Int) -> Direction? {
  if @flies(day) { none } else { journey_between(yesterday, today) }
}

fn all_days(crew: [Member]) -> List<Int> { List.filled_by(crew[0].duties.size, day => day) }

fn Site.journeys(self, member: Member) -> List<Journey> {
  all_days([member]).filter_map(day => {
    direction = try @unflown(member.duty(day - 1), member.duty(day), day)
    some(Journey { person: member.name, date: date(day), direction })
  })
}

// Adds what's short or unchecked on the judged days.
fn Site.report_need(self, crew: [Member], need: PlainNeed, judged: [Int], edit report: Report) {
  var short = Map<Int, List<Int>>(), unchecked = List<Int>()
  for day in judged.filter(day => need.applies(day)) {
    count = @count(crew, need, day)
    if count >= need.minimum { continue }
    if @holders_with(crew, need.skill, day, duty => duty is none) >= need.minimum - count {
      unchecked.push(day)
    } else {
      short.get_or_insert(count, []).push(day)
    }
  }

  var shortfalls = List<Shortfall>()
  for count, on in short {
    for days in spans_of(on) { shortfalls.push(Shortfall { need: need.name, days, count }) }
  }

  report.shortfalls.append(shortfalls.sorted_by(each => each.days.first))
  for days in spans_of(unchecked) {
    report.unchecked_needs.push(UncheckedNeed { need: need.name, days })
  }
}

// Adds the site's part to a check of the rest rules.
pub fn Site.check(self, crew: [Member], since: Int, take report: Report) -> Report {
  for need in @needs { @report_need(crew, need, all_days(crew), edit report) }
  report.shortfalls.retain(each => each.days.last >= date(since))
  report.unchecked_needs.retain(each => each.days.last >= date(since))
  for edit each in report.unchecked_needs { each.days.first = max(each.days.first, date(since)) }

  for member in crew {
    report.journeys.append(@journeys(member).filter(each => each.date >= date(since)))
    first = member.first_known()
    if first >= since and not @flies(first) {
      report.unchecked_journeys.push(UncheckedJourney { person: member.name, date: date(first) })
    }
  }

  report
}

// Adds the site's part to a swap's report on the rest rules.
pub fn Site.check_swap(self, crew: [Member], exchange: Exchange, take report: Report) -> Report {
  swapped = plain_apply(crew, exchange)
  for need in @needs {
    lowered = all_days(crew).filter(day => @count(swapped, need, day) < @count(crew, need, day))
    @report_need(swapped, need, lowered, edit report)
  }

  for position in [exchange.person, exchange.partner] {
    (before, after, person) = (crew[position], swapped[position], crew[position].name)
    had = @journeys(before)
    report.journeys.append(@journeys(after).filter(each => not had.has(each)))

    first = before.first_known()
    if not @flies(first) and is_offshore(before.duty(first)) != is_offshore(after.duty(first)) {
      report.unchecked_journeys.push(UncheckedJourney { person, date: date(first) })
    }

    changed = all_days(crew).filter(day => {
      journey = journey_between(after.duty(day - 1), after.duty(day))
      before.duty(day) != after.duty(day)
        or (journey is not none
          and journey != journey_between(before.duty(day - 1), before.duty(day)))
    })

    for days in spans_of(changed.filter(day => @is_fixed(position, day))) {
      report.fixed_changes.push(FixedChange { person, days })
    }
  }

  report
}
