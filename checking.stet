// Finds a roster's violations, and the windows that can't be checked.
part of crewrest

// Broken windows that end on consecutive days make one violation. `period` is the known days that
// those windows cover, and `days` is exactly the days at fault in it, in order.
pub data Violation { person: Text, rule: Text, period: Span, days: List<Span> }

pub Violation is Shown {
  fn text(self) -> Text {
    "{@person} breaks \"{@rule}\" on {@days.map(days => "{days}").join(", ")}"
  }
}

// The rule's windows that end on these days reach before the person's known history.
pub data Unchecked { person: Text, rule: Text, window_ends: Span }

pub Unchecked is Shown {
  fn text(self) -> Text {
    "{@person} is unchecked for \"{@rule}\" in windows that end on {@window_ends}"
  }
}

// Both lists are in order of person, then rule, then date.
pub data Report { violations: List<Violation>, unchecked: List<Unchecked> }

pub fn Report.is_clean(self) -> Bool { @violations.is_empty() and @unchecked.is_empty() }

// Tests every rule on every day for everyone. With `since`, it leaves out windows that end before
// that day, though a violation that goes on to that day is still reported whole.
pub fn Roster.check(self, rules: [Rule], since: Date? = none) -> Report fails Problem {
  wanted = Stretch { from: @day_of(since else @span.first), to: @span.size() }
  row_words = @row_words(rules)
  var violations = List<Violation>()
  for batch in @people.chunks(lanes_for(row_words)) {
    duties = side_by_side(batch, row_words)
    broken = rules.map(each => each.broken(duties))
    for lane, worker in batch {
      for at, each in rules {
        for ends in broken[at].runs(lane) {
          if ends.to > wanted.from { violations.push(@violation(worker, each, ends)) }
        }
      }
    }
  }

  Report { violations, unchecked: @unchecked(rules, wanted) }
}

// Returns how many words a row needs to have a bit for every window that the rules judge.
fn Roster.row_words(self, rules: [Rule]) -> Int {
  (@span.size() + (rules.map(each => each.overhang()).max() else 0)).ceil_div(word_days)
}

fn side_by_side(people: [Person], row_words: Int) -> Duties {
  var duties = Duties { lanes: people.size, words: [] }
  duties.words.reserve(people.size * row_words)
  for at in 0..row_words {
    for worker in people { duties.words.push(worker.word(at)) }
  }

  duties
}

fn Roster.violation(self, worker: Person, broken: Rule, ends: Stretch) -> Violation {
  period = broken.reach(ends).overlap(worker.known)
  days = worker.runs(broken.counted, broken.blamed(ends).overlap(period)).map(run => @span_of(run))
  Violation { person: worker.name, rule: broken.name, period: @span_of(period), days }
}

fn Roster.unchecked(self, rules: [Rule], wanted: Stretch) -> List<Unchecked> {
  var found = List<Unchecked>()
  for worker in @people {
    for each in rules {
      ends = each.unchecked_ends(worker.known).overlap(wanted)
      if ends.is_empty() { continue }
      found.push(Unchecked { person: worker.name, rule: each.name, window_ends: @span_of(ends) })
    }
  }

  found
}
