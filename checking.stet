// Finds a roster's violations, and the windows that can't be checked.
part of crewrest

// Broken windows that end on consecutive days make one violation. `period` is the known days that
// those windows cover, and `days` is exactly the days at fault in it, in order.
pub data Violation { person: Text, rule: Text, period: Span, days: List<Span> }

pub Violation is Shown {
  fn text(self) -> Text {
    "{@person} breaks \"{@rule}\" on {@days.map(days => "{days}").join(", ")}"
  }
}

// The rule's windows that end on these days reach before the person's known history.
pub data Unchecked { person: Text, rule: Text, window_ends: Span }

pub Unchecked is Shown {
  fn text(self) -> Text {
    "{@person} is unchecked for \"{@rule}\" in windows that end on {@window_ends}"
  }
}

// Both lists are in order of person, then rule, then date.
pub data Report { violations: List<Violation>, unchecked: List<Unchecked> }

pub fn Report.is_clean(self) -> Bool { @violations.is_empty() and @unchecked.is_empty() }

// Tests every rule on every day for everyone. With `since`, it leaves out windows that end before
// that day, though a violation that goes on to that day is still reported whole.
pub fn Roster.check(self, rules: [Rule], since: Date? = none) -> Report fails Problem {
  wanted = Stretch { from: @day_of(since else @span.first), to: @span.size() }
  var violations = List<Violation>(), scan = Scan.new(), found = List<Breach>()
  for group in 0..@crew.group_count() {
    found.clear()
    for at, each in rules {
      @find_breaches(group, each, at, wanted.from, edit scan, edit found)
    }

    found.sort_by(breach => breach.lane)
    for breach in found {
      violations.push(
        @violation(Side.alone(group * lanes + breach.lane), rules[breach.rule], breach.ends)
      )
    }
  }

  Report { violations, unchecked: @unchecked(rules, wanted) }
}

// Adds the group's breaches of a rule that go on to `since`. It reads only the days that those
// windows need, and goes further back if a breach may have begun before them.
simd fn Roster.find_breaches(
  self,
  group: Size,
  limit: Rule,
  position: Size,
  since: Int,
  edit scan: Scan,
  edit found: List<Breach>,
) {
  end = @crew.days + limit.overhang()
  earlier = found.size
  var words = (end - since + limit.lead() + 1).ceil_div(word_days)
  loop {
    start = max(end - words * word_days, 0)
    scan.mark_broken(
      limit,
      start,
      (end - start).ceil_div(word_days),
      day => @crew.duties_from(group, day),
      proof_only(@crew.readings(group)),
    )

    scan.add_breaches(position, start, since, edit found)
    if start == 0 or found[earlier..].all(each => each.ends.from > start + limit.lead()) { return }
    found.truncate(earlier)
    words *= 2
  }
}

fn Roster.violation(self, side: Side, broken: Rule, ends: Stretch) -> Violation {
  period = broken.reach(ends).overlap(@crew.known(side.taker))
  days =
    @crew.runs(side, broken.counted, broken.blamed(ends).overlap(period)).map(run => @span_of(run))
  Violation { person: @people.texts[side.taker], rule: broken.name, period: @span_of(period), days }
}

fn Roster.unchecked(self, rules: [Rule], wanted: Stretch) -> List<Unchecked> {
  var found = List<Unchecked>()
  longest = rules.max_by(each => each.window) else return found
  for person, name in @people.texts {
    if longest.unchecked_ends(@crew.known(person)).to <= wanted.from { continue }
    for each in rules {
      ends = each.unchecked_ends(@crew.known(person)).overlap(wanted)
      if ends.is_empty() { continue }
      found.push(Unchecked { person: name, rule: each.name, window_ends: @span_of(ends) })
    }
  }

  found
}
