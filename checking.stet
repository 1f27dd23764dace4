// Finds a roster's violations, and the windows that can't be checked.
part of crewrest

// Broken windows that end on consecutive days make one violation. `period` is the known days that
// those windows cover, and `days` is exactly the days at fault in it, in order.
pub data Violation { person: Text, rule: Text, period: Span, days: List<Span> }

pub Violation is Shown {
  fn text(self) -> Text {
    "{@person} breaks \"{@rule}\" on {@days.map(days => "{days}").join(", ")}"
  }
}

// The rule's windows that end on these days reach before the person's known history.
pub data Unchecked { person: Text, rule: Text, window_ends: Span }

pub Unchecked is Shown {
  fn text(self) -> Text {
    "{@person} is unchecked for \"{@rule}\" in windows that end on {@window_ends}"
  }
}

// `violations` and `unchecked` are about the rest rules, in order of person, then rule, then date.
// The other lists are in order of need or person, then date. Only a swap has `fixed_changes`.
pub data Report {
  violations: List<Violation>,
  unchecked: List<Unchecked>,
  shortfalls: List<Shortfall> = [],
  unchecked_needs: List<UncheckedNeed> = [],
  journeys: List<Journey> = [],
  unchecked_journeys: List<UncheckedJourney> = [],
  fixed_changes: List<FixedChange> = [],
}

pub fn Report.is_clean(self) -> Bool { not @has_fault() and not @has_doubt() }

// Whether anything in it is wrong, and not just unchecked.
fn Report.has_fault(self) -> Bool {
  not (@violations.is_empty()
    and @shortfalls.is_empty()
    and @journeys.is_empty()
    and @fixed_changes.is_empty())
}

fn Report.has_doubt(self) -> Bool {
  not (@unchecked.is_empty() and @unchecked_needs.is_empty() and @unchecked_journeys.is_empty())
}

// Returns a sentence for everything in the report: first what's wrong, and then what's unchecked.
pub fn Report.lines(self) -> List<Text> {
  lines_of(@violations)
    + lines_of(@shortfalls)
    + lines_of(@journeys)
    + lines_of(@fixed_changes)
    + lines_of(@unchecked)
    + lines_of(@unchecked_needs)
    + lines_of(@unchecked_journeys)
}

fn lines_of<T: Shown>(items: [T]) -> List<Text> { items.map(item => "{item}") }

// The day after the last on which a rule's windows are judged.
spec fn Roster.end_for(self, limit: Rule) -> Int { @crew.days + limit.overhang() }

// Whether the windows that end on those days are all broken, and the ones on either side aren't.
spec fn Roster.is_breach(self, person: Int, limit: Rule, ends: Stretch) -> Bool {
  history = @crew.history(person)
  ends.from < ends.to
    and (every last in ends.from..ends.to { limit.breaks(history, last) })
    and not limit.breaks(history, ends.from - 1)
    and (ends.to >= @end_for(limit) or not limit.breaks(history, ends.to))
}

// Whether a violation names the person, the rule, the known days of the windows that end in the
// stretch, and exactly the days at fault in them.
spec fn Roster.describes(
  self,
  found: Violation,
  person: Int,
  history: History,
  limit: Rule,
  ends: Stretch,
) -> Bool {
  opaque
  runs = found.days.map(span => @days_of(span))
  @people.texts.get(person) == found.person
    and found.rule == limit.name
    and @days_of(found.period).from == max(ends.from - limit.window + 1, history.first)
    and @days_of(found.period).to == min(ends.to, @crew.days)
    and are_runs(runs, @crew.days)
    and every day: Int { covers(runs, day) == limit.is_at_fault(history, ends, day) }
}

// Whether it's the violation of a whole run of broken windows, of which one ends on `last`.
spec fn Roster.reports(self, found: Violation, person: Int, limit: Rule, last: Int) -> Bool {
  any ends: Stretch {
    ends.has(last)
      and @is_breach(person, limit, ends)
      and @describes(found, person, @crew.history(person), limit, ends)
  }
}

// Whether each of someone's broken windows from that day on is in a violation.
spec fn Roster.reports_all(
  self,
  violations: [Violation],
  person: Int,
  limit: Rule,
  since: Int,
) -> Bool {
  every last in since..@end_for(limit) {
    if limit.breaks(@crew.history(person), last) {
      any found in violations { @reports(found, person, limit, last) }
    }
  }
}

// Whether someone really breaks one of the rules as it says, on that day or later.
spec fn Roster.is_real(self, found: Violation, rules: [Rule], since: Int) -> Bool {
  any person in 0..@crew.size {
    any limit in rules {
      any last: Day { last >= since and @reports(found, person, limit, last) }
    }
  }
}

// Whether it names the person, the rule and the roster's windows that reach before their history,
// from that day on.
spec fn Roster.is_unchecked(self, found: Unchecked, person: Int, limit: Rule, since: Int) -> Bool {
  @people.texts.get(person) == found.person and found.rule == limit.name and every last: Day {
    @days_of(found.window_ends).has(last)
      == (since <= last < @crew.days and last - limit.window + 1 < @crew.first_known(person))
  }
}

spec fn Roster.marks_unchecked(
  self,
  unchecked: [Unchecked],
  person: Int,
  limit: Rule,
  since: Int,
) -> Bool {
  since - limit.window + 1 >= @crew.first_known(person)
    or any found in unchecked { @is_unchecked(found, person, limit, since) }
}

// Tests every rule, need and journey on every day. With `since`, it leaves out what ends before
// that day, though a violation or a shortfall that goes on to that day is still reported whole.
pub fn Roster.check(self, rules: [Rule], since: Date? = none) -> Report fails Problem {
  spec first = @span.day_of(since else @span.first)
  claim terminates
  claim succeeds == @span.has(since else @span.first)

  // No broken rule goes unreported, and each violation is real and names its exact days.
  claim if succeeds {
    every person in 0..@crew.size {
      every limit in rules { @reports_all(result.violations, person, limit, first) }
    }
  }

  claim if succeeds {
    every each in result.violations { @is_real(each, rules, first) }
  }

  // The windows that reach before someone's history are marked unchecked, and no others are.
  claim if succeeds {
    every person in 0..@crew.size {
      every limit in rules { @marks_unchecked(result.unchecked, person, limit, first) }
    }
  }

  claim if succeeds {
    every each in result.unchecked {
      any person in 0..@crew.size {
        any limit in rules { @is_unchecked(each, person, limit, first) }
      }
    }
  }

  // No short or unchecked day of a need goes unreported, and none is invented.
  claim if succeeds { @lists_unmet_days(result.on_needs(), none, first) }

  // It lists exactly the journeys without a flight, and the first known days that have none.
  claim if succeeds {
    every each: Journey { result.journeys.has(each) == @is_unflown(each, first) }
  }

  claim if succeeds {
    every each: UncheckedJourney {
      result.unchecked_journeys.has(each) == @is_unchecked_journey(each, first)
    }
  }

  claim if succeeds { result.fixed_changes.is_empty() }

  wanted = Stretch { from: @day_of(since else @span.first), to: @span.size() }
  var violations = List<Violation>(), scan = Scan.new(), found = List<Breach>()
  for group in 0..@crew.group_count() {
    invariant every person in 0..group * lanes {
      every limit in rules { @reports_all(violations, person, limit, first) }
    }

    found.clear()
    for at, each in rules {
      invariant every breach in found { @is_found(breach, group, rules, first) }
      invariant every done in 0..at { @has_found_all(found, group, rules[done], done, first) }

      @find_breaches(group, each, at, wanted.from, edit scan, edit found)
    }

    found.sort_by(breach => breach.lane)
    prove every done in 0..rules.size { @has_found_all(found, group, rules[done], done, first) }
    @add_violations(group, rules, found, proof_only(first), edit violations)
  }

  staffing = @check_needs(wanted.from)
  Report {
    violations,
    unchecked: @unchecked(rules, wanted),
    shortfalls: staffing.shortfalls,
    unchecked_needs: staffing.unchecked,
    journeys: @journeys(wanted.from),
    unchecked_journeys: @unchecked_journeys(wanted.from),
  }
}

spec fn Roster.is_found(self, breach: Breach, group: Int, rules: [Rule], since: Int) -> Bool {
  rules.get(breach.rule) is some(limit)
    and breach.ends.to > since
    and @is_breach(group * lanes + breach.lane, limit, breach.ends)
}

spec fn Roster.has_found_all(
  self,
  found: [Breach],
  group: Int,
  limit: Rule,
  position: Int,
  since: Int,
) -> Bool {
  every lane in 0..lanes {
    every last in since..@end_for(limit) {
      if limit.breaks(@crew.history(group * lanes + lane), last) {
        has_breach(found, lane, position, last)
      }
    }
  }
}

inline fn Roster.add_violations(
  self,
  group: Size,
  rules: [Rule],
  found: [Breach],
  since: ProofOnly<Int>,
  edit violations: List<Violation>,
) {
  proved require every breach in found { @is_found(breach, group, rules, since) }
  proved require every at in 0..rules.size { @has_found_all(found, group, rules[at], at, since) }
  spec earlier = old violations.size
  claim (old violations).is_prefix_of(violations)
  claim every each in violations[earlier..] { @is_real(each, rules, since) }
  claim every person in group * lanes..group * lanes + lanes {
    every limit in rules { @reports_all(violations, person, limit, since) }
  }

  for done, breach in found {
    invariant (old violations).is_prefix_of(violations) and violations.size == earlier + done
    invariant every at in 0..done {
      @describes(
        violations[earlier + at],
        group * lanes + found[at].lane,
        @crew.history(group * lanes + found[at].lane),
        rules[found[at].rule],
        found[at].ends,
      )
    }

    (person, limit) = (group * lanes + breach.lane, rules[breach.rule])
    proof breaks_are_known(limit, @crew.history(person), breach.ends.from)
    violation = @violation(Side.alone(person), limit, breach.ends)
    prove @reports(violation, person, limit, breach.ends.to - 1) and person < @crew.size
    violations.push(violation)
  }

  prove every at, breach in found {
    every last in breach.ends.from..breach.ends.to {
      @reports(violations[earlier + at], group * lanes + breach.lane, rules[breach.rule], last)
    }
  }

  prove every lane in 0..lanes {
    every at in 0..rules.size {
      @reports_all(violations, group * lanes + lane, rules[at], since)
    }
  }
}

// Adds the group's breaches of a rule that go on to `since`. It reads only the days that those
// windows need, and goes further back if a breach may have begun before them.
simd fn Roster.find_breaches(
  self,
  group: Size,
  limit: Rule,
  position: Size,
  since: Int,
  edit scan: Scan,
  edit found: List<Breach>,
) {
  proved require 0 <= since < @crew.days
  claim (old found).is_prefix_of(found)
  claim every each in found[old found.size..] {
    each.rule == position
      and each.ends.to > since
      and @is_breach(group * lanes + each.lane, limit, each.ends)
  }

  claim @has_found_all(found, group, limit, position, since)

  end = @crew.days + limit.overhang()
  earlier = found.size
  var words = (end - since + limit.lead() + 1).ceil_div(word_days)
  loop {
    invariant found == old found and words * word_days > end - since + limit.lead()
    decreases max(end - words * word_days, 0)

    start = max(end - words * word_days, 0)
    scan.mark_broken(
      limit,
      start,
      (end - start).ceil_div(word_days),
      day => @crew.duties_from(group, day),
      proof_only(@crew.readings(group)),
    )

    scan.add_breaches(position, start, since, edit found)
    if start == 0 or found[earlier..].all(each => each.ends.from > start + limit.lead()) {
      prove every each in found[earlier..] {
        @is_breach(group * lanes + each.lane, limit, each.ends)
      } by {
        run_is_breach(
          self,
          group * lanes + each.lane,
          limit,
          scan.marks,
          each.lane,
          start,
          each.ends,
        )
      }

      prove every lane in 0..lanes {
        every last in since..end {
          if limit.breaks(@crew.history(group * lanes + lane), last) {
            has_mark(scan.marks, lane, last - start)
          }
        }
      }

      return
    }

    found.truncate(earlier)
    words *= 2
  }
}

proof fn run_is_breach(
  roster: Roster,
  person: Int,
  limit: Rule,
  marks: [Marks],
  lane: Int,
  start: Int,
  ends: Stretch,
) {
  spec history = roster.crew.history(person)

  require limit.is_marked_in(marks, lane, history, start), is_marked_run(marks, lane, start, ends)
  require start + marks.size * word_days >= roster.end_for(limit),
    start == 0 or ends.from > start + limit.lead()

  claim roster.is_breach(person, limit, ends)

  breaks_are_known(limit, history, ends.from - 1)
  prove has_mark(marks, lane, ends.from - start) and has_mark(marks, lane, ends.to - 1 - start)
}

fn Roster.violation(self, side: Side, broken: Rule, ends: Stretch) -> Violation {
  spec history = @crew.history_after(side)
  claim if ends.from < ends.to and broken.breaks(history, ends.from) {
    @describes(result, side.taker, history, broken, ends)
  } by {
    breaks_are_known(broken, history, ends.from)
  }

  period = broken.reach(ends).overlap(@crew.known(side.taker))
  runs = @crew.runs(side, broken.counted, broken.blamed(ends).overlap(period))
  days = runs.map(run => @span_of(run))
  prove if ends.from < ends.to and broken.breaks(history, ends.from) {
    @crew.knows(side.taker, broken.blamed(ends).overlap(period))
  } by {
    breaks_are_known(broken, history, ends.from)
  }

  prove if ends.from < ends.to and broken.breaks(history, ends.from) {
    every run in runs { covers(runs, run.from) and run.from >= 0 }
  }

  prove if ends.from < ends.to and broken.breaks(history, ends.from) {
    days.map(span => @days_of(span)) == runs
  }

  Violation { person: @people.texts[side.taker], rule: broken.name, period: @span_of(period), days }
}

fn Roster.unchecked(self, rules: [Rule], wanted: Stretch) -> List<Unchecked> {
  proved require 0 <= wanted.from < wanted.to and wanted.to == @crew.days
  claim every person in 0..@crew.size {
    every limit in rules { @marks_unchecked(result, person, limit, wanted.from) }
  }

  claim every each in result {
    any person in 0..@crew.size {
      any limit in rules { @is_unchecked(each, person, limit, wanted.from) }
    }
  }

  var found = List<Unchecked>()
  longest = rules.max_by(each => each.window) else return found
  for person, name in @people.texts {
    invariant every other in 0..person {
      every limit in rules { @marks_unchecked(found, other, limit, wanted.from) }
    }

    invariant every each in found {
      any other in 0..@crew.size {
        any limit in rules { @is_unchecked(each, other, limit, wanted.from) }
      }
    }

    if longest.unchecked_ends(@crew.known(person)).to <= wanted.from { continue }
    spec so_far = found
    for done, each in rules {
      invariant so_far.is_prefix_of(found)
      invariant every limit in rules[..done] { @marks_unchecked(found, person, limit, wanted.from) }

      ends = each.unchecked_ends(@crew.known(person)).overlap(wanted)
      if ends.is_empty() { continue }
      found.push(Unchecked { person: name, rule: each.name, window_ends: @span_of(ends) })
      prove @is_unchecked(found[found.size - 1], person, each, wanted.from)
    }
  }

  found
}
