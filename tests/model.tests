// The plain version. It looks at one window at a time, a day at a time, and shares no code with the
// package's bit rows.
import crewrest { Duty, Report, Span, Unchecked, Verdict, Violation }
import ./helpers { days }

pub type Limit =
  | max_days(duties: List<Duty>, limit: Int, window: Int)
  | max_time(minutes: List<Int>, limit: Int, window: Int)  // It has a time for each duty.
  | max_run(duties: List<Duty>, limit: Int)
  | min_break(duties: List<Duty>, length: Int, window: Int)
  | rest_after(duties: List<Duty>, run: Int, free_of: List<Duty>, length: Int)
  | min_gap(duties: List<Duty>, free_of: List<Duty>, length: Int)

// A day before the known history has no duty.
pub data Member { name: Text, duties: List<Duty?> }

pub fn Limit.window(self) -> Int {
  match self {
    :max_days(_, _, window) | :max_time(_, _, window) | :min_break(_, _, window) => window
    :max_run(_, limit) => limit + 1
    :rest_after(_, run, _, length) => run + length
    :min_gap(_, _, length) => length + 1
  }
}

pub fn Member.duty(self, day: Int) -> Duty? {
  if 0 <= day < @duties.size { @duties[day] } else { none }
}

pub fn Member.first_known(self) -> Int { @duties.count(duty => duty is none) }

fn Member.has(self, day: Int, duties: [Duty]) -> Bool {
  @duty(day) is some(duty) and duties.has(duty)
}

fn Member.days_with(self, duties: [Duty], first: Int, last: Int) -> List<Int> {
  var found = List<Int>()
  for day in first..=last {
    if @has(day, duties) { found.push(day) }
  }

  found
}

// Returns the days after which this one should have been free.
pub fn Member.triggers(self, limit: Limit, day: Int) -> List<Int> {
  match limit {
    :min_gap(duties, _, length) => @days_with(duties, day - length, day - 1)
    :rest_after(duties, run, _, length) => @days_with(duties, day - length, day - 1).filter(end => {
      not @has(end + 1, duties) and @days_with(duties, end - run + 1, end).size == run
    })
    else => []
  }
}

// Says whether a double carries on a run, where its day shift alone would have ended the run and
// come too soon.
fn Member.has_early_double(self, limit: Limit, day: Int) -> Bool {
  :rest_after(duties, _, free_of, _) = limit else return false
  alone: Duty = match @duty(day) {
    some(:double) => :day
    some(:offshore_double) => :offshore_day
    else => return false
  }

  var instead = copy self
  instead.duties[day] = alone
  @has(day, duties) and free_of.has(alone) and instead.triggers(limit, day).has(day - 1)
}

// Returns the days of each run that the day's duty comes too soon after, up to that day.
pub fn Member.runs_before(self, limit: Limit, day: Int) -> List<List<Int>> {
  :rest_after(duties, _, _, _) = limit else return []
  var ends = @triggers(limit, day)
  if @has_early_double(limit, day) { ends.push(day - 1) }
  ends.map(end => {
    var first = end
    while @has(first - 1, duties) { first -= 1 }
    @days_with(duties, first, end)
  })
}

// Returns the days at fault in the window that ends on `last`. It's empty if the window is fine.
pub fn Member.faults(self, limit: Limit, last: Int) -> List<Int> {
  first = last - limit.window() + 1
  match limit {
    :max_days(duties, most, _) | :max_run(duties, most) => {
      counted = @days_with(duties, first, last)
      if counted.size > most { counted } else { [] }
    }
    :max_time(minutes, most, _) => {
      counted = @days_with(Duty.all.filter(duty => minutes[Int(duty)] > 0), first, last)
      total = counted.filter_map(day => @duty(day)).sum(duty => minutes[Int(duty)])
      if total > most { counted } else { [] }
    }
    :min_break(duties, length, _) => {
      var free = 0
      for day in first..=last {
        free = if @has(day, duties) { 0 } else { free + 1 }
        if free == length { return [] }
      }

      @days_with(duties, first, last)
    }
    :rest_after(_, _, free_of, _) | :min_gap(_, free_of, _) => {
      if not @has(last, free_of) { return [] }
      if @triggers(limit, last).is_empty() and not @has_early_double(limit, last) {
        []
      } else {
        [last]
      }
    }
  }
}

// Returns the day after the last one on which a window that has a day of the roster ends.
pub fn Member.horizon(self, limit: Limit) -> Int { @duties.size + limit.window() - 1 }

// Makes a violation of each run of windows for which `is_wanted` is true.
pub fn Member.violations(
  self,
  rule: Str,
  limit: Limit,
  is_wanted: fn(Int) -> Bool,
) -> List<(Int, Violation)> {
  ends = List.filled_by(@horizon(limit), last => last).filter(last => is_wanted(last))
  runs_of(ends).map(((first_end, last_end)) => {
    var at_fault = Set<Int>()
    for last in first_end..=last_end { at_fault.extend(@faults(limit, last)) }
    period =
      days(max(first_end - limit.window() + 1, @first_known()), min(last_end, @duties.size - 1))
    (last_end, Violation { person: @name, rule, period, days: spans_of(at_fault.keys().sorted()) })
  })
}

fn runs_of(sorted: [Int]) -> List<(Int, Int)> {
  var runs = List<(Int, Int)>()
  for day in sorted {
    if runs.last()?.1 == day - 1 { runs[runs.size - 1].1 = day } else { runs.push((day, day)) }
  }

  runs
}

pub fn spans_of(sorted: [Int]) -> List<Span> {
  runs_of(sorted).map(((first, last)) => days(first, last))
}

// Two members, by position, and the first and last days of each span that they exchange.
pub data Exchange { person: Int, partner: Int, spans: List<(Int, Int)> }

pub fn plain_apply(crew: [Member], exchange: Exchange) -> List<Member> {
  var after = copy crew
  for (first, last) in exchange.spans {
    for day in first..=last {
      after[exchange.person].duties[day] = crew[exchange.partner].duties[day]
      after[exchange.partner].duties[day] = crew[exchange.person].duties[day]
    }
  }

  after
}

pub fn plain_check(crew: [Member], limits: [Limit], since: Int) -> Report {
  var report = Report { violations: [], unchecked: [] }
  for member in crew {
    for at, limit in limits {
      rule = "rule {at}"
      found = member.violations(rule, limit, last => not member.faults(limit, last).is_empty())
      for (last_end, violation) in found {
        if last_end >= since { report.violations.push(violation) }
      }

      ends = List.filled_by(member.duties.size - since, offset => since + offset)
      for window_ends in spans_of(
        ends.filter(last => member.duty(last - limit.window() + 1) is none)
      ) {
        report.unchecked.push(Unchecked { person: member.name, rule, window_ends })
      }
    }
  }

  report
}

// Says whether a member's new duty on the day counts for more than their old one.
fn counts_more(limit: Limit, before: Member, after: Member, day: Int) -> Bool {
  match limit {
    :max_time(minutes, _, _) => {
      before.duty(day) is some(was)
        and after.duty(day) is some(now)
        and minutes[Int(now)] > minutes[Int(was)]
    }
    :max_days(duties, _, _)
        | :max_run(duties, _)
        | :min_break(duties, _, _)
        | :rest_after(_, _, duties, _)
        | :min_gap(_, duties, _) => {
      after.has(day, duties) and not before.has(day, duties)
    }
  }
}

fn is_newly_broken(limit: Limit, before: Member, after: Member, last: Int) -> Bool {
  faults = after.faults(limit, last)
  if faults.is_empty() { return false }
  old_triggers = before.triggers(limit, last)
  faults.any(day => counts_more(limit, before, after, day))
    or after.triggers(limit, last).any(day => not old_triggers.has(day))
    or (after.has_early_double(limit, last)
      and not (before.has_early_double(limit, last) or old_triggers.has(last - 1)))
    or (limit is :rest_after(duties, _, _, _)
      and after.runs_before(limit, last).any(run => run.any(day => not before.has(day, duties))))
}

// Says whether the day's duty would come too soon, if a long enough run came straight before it.
fn Member.may_not_follow_run(self, limit: Limit, day: Int) -> Bool {
  :rest_after(duties, _, free_of, _) = limit else return false
  in_run = duties.first() else return false
  trial = Member { name: @name, duties: [in_run, @duty(day)] }
  not trial.faults(:rest_after(duties, 1, free_of, 1), 1).is_empty()
}

fn is_risk(limit: Limit, before: Member, after: Member, day: Int) -> Bool {
  counts_more(limit, before, after, day) or match limit {
    :rest_after(duties, _, _, _) => after.has(day, duties) != before.has(day, duties)
      or (after.may_not_follow_run(limit, day) and not before.may_not_follow_run(limit, day))
    :min_gap(duties, _, _) => after.has(day, duties) and not before.has(day, duties)
    else => false
  }
}

pub fn plain_check_swap(crew: [Member], limits: [Limit], exchange: Exchange) -> Report {
  swapped = plain_apply(crew, exchange)
  var report = Report { violations: [], unchecked: [] }
  for position in [exchange.person, exchange.partner] {
    before = crew[position]
    after = swapped[position]
    for at, limit in limits {
      rule = "rule {at}"
      found = after.violations(rule, limit, last => is_newly_broken(limit, before, after, last))
      for (_, violation) in found { report.violations.push(violation) }

      risky = List
        .filled_by(after.duties.size, day => day)
        .filter(day => is_risk(limit, before, after, day))
      ends = List.filled_by(after.duties.size, last => last).filter(last => {
        first = last - limit.window() + 1
        after.duty(first) is none and risky.any(day => first <= day <= last)
      })

      for window_ends in spans_of(ends) {
        report.unchecked.push(Unchecked { person: after.name, rule, window_ends })
      }
    }
  }

  report
}

pub fn verdict_of(report: Report) -> Verdict {
  faults = report.violations.size
    + report.shortfalls.size
    + report.journeys.size
    + report.fixed_changes.size
  doubts = report.unchecked.size + report.unchecked_needs.size + report.unchecked_journeys.size
  if faults > 0 { :breaks_a_rule } else if doubts > 0 { :unchecked } else { :legal }
}
