// What a swap is, and how one is made or checked.
part of crewrest

// Two people exchange their duties on `days`, and on `in_return` too if there is one. Whole days
// change hands, so every shift keeps its head count.
pub data Swap { person: Text, partner: Text, days: Span, in_return: Span? = none }

pub Swap is Shown {
  fn text(self) -> Text {
    first = "{@person} and {@partner} swap {@days}"
    if @in_return is some(second) { "{first} and {second}" } else { first }
  }
}

spec fn Swap.has(self, date: Date) -> Bool {
  @days.has(date) or (@in_return is some(second) and second.has(date))
}

// Whether it has two people, whose duties are known on all of its days.
spec fn Roster.can_make(self, swap: Swap) -> Bool {
  swap.person != swap.partner
    and @knows(swap.person, swap.days)
    and @knows(swap.partner, swap.days)
    and if swap.in_return is some(days) {
      @knows(swap.person, days) and @knows(swap.partner, days)
    } else {
      true
    }
}

spec fn Roster.swap_days(self, swap: Swap) -> SwapDays {
  SwapDays {
    first: @days_of(swap.days),
    second: if swap.in_return is some(days) { @days_of(days) } else { no_days },
  }
}

spec fn Roster.candidate_for(self, swap: Swap) -> Candidate {
  Candidate {
    person: max(@position(swap.person), 0),
    partner: max(@position(swap.partner), 0),
    days: @swap_days(swap),
  }
}

// What a swap's verdict should be.
spec fn Roster.verdict(self, rules: [Rule], swap: Swap) -> Verdict {
  @candidate_for(swap).verdict(@crew, rules)
}

inline fn Roster.candidate(self, swap: Swap) -> Candidate fails Problem {
  claim succeeds == @can_make(swap)
  claim if succeeds {
    result == @candidate_for(swap) and @crew.can_swap(result.person, result.partner, result.days)
  }

  person = @position_of(swap.person)
  partner = @position_of(swap.partner)
  if person == partner { fail :swap_with_self(swap.person) }

  newer = if @crew.known(person).from >= @crew.known(partner).from { person } else { partner }
  first = @known_stretch(newer, swap.days)
  second = if swap.in_return is some(days) { @known_stretch(newer, days) } else { no_days }
  Candidate { person, partner, days: SwapDays { first, second } }
}

// Makes the swap, whether or not it keeps the rules.
pub fn Roster.apply(edit self, swap: Swap) fails Problem {
  claim if fails { identical(self, old self) }
  claim @span == old @span
  claim succeeds == (old self).can_make(swap)

  // The two have each other's duties on just the swap's days, and nothing else changes.
  claim if succeeds {
    every name: Text {
      every date: Date {
        @known_duty(name, date)
          == if swap.has(date) and name == swap.person {
            (old self).known_duty(swap.partner, date)
          } else if swap.has(date) and name == swap.partner {
            (old self).known_duty(swap.person, date)
          } else {
            (old self).known_duty(name, date)
          }
      }
    }
  }

  // Every shift on every day keeps its head count.
  claim every day: Int {
    every duties: DutySet { @heads(day, duties) == (old self).heads(day, duties) }
  }

  Candidate { person, partner, days } = @candidate(swap)
  @crew.exchange(person, partner, days)
}

// Reports what a swap would do, without making it. The violations are the windows that it would
// break or make worse, and the unchecked windows are those that it might. It's legal if the report
// is clean.
pub fn Roster.check_swap(self, rules: [Rule], swap: Swap) -> Report fails Problem {
  candidate = @candidate(swap)
  sides = candidate.sides()
  handovers = sides.map(side => Handover { side, days: candidate.days.hull() })
  var scan = Scan.new(), found = List<Breach>()
  for at, each in rules {
    if not sides.any(side => is_risk(@crew, each, side)) { continue }
    scan_handovers(@crew, each, handovers, edit scan)
    scan.add_breaches(at, handovers[0].start(each), 0, edit found)
  }

  found.sort_by(breach => breach.lane)
  violations = found.map(breach => @violation(sides[breach.lane], rules[breach.rule], breach.ends))
  var unchecked = List<Unchecked>()
  for side in sides {
    for each in rules {
      from = first_unseen_risk(@crew, each, side) else continue
      window_ends = @span_of(Stretch { from, to: each.unchecked_ends(@crew.known(side.taker)).to })
      unchecked.push(Unchecked { person: @people.texts[side.taker], rule: each.name, window_ends })
    }
  }

  Report { violations, unchecked }
}

// Judges each swap by itself, against the roster as it stands. `check_swap` gives the reasons.
pub fn Roster.judge_swaps(self, rules: [Rule], swaps: [Swap]) -> List<Verdict> fails Problem {
  claim terminates
  claim succeeds == every swap in swaps { @can_make(swap) }
  claim if succeeds {
    result.size == swaps.size and every at, swap in swaps { result[at] == @verdict(rules, swap) }
  }

  candidates = swaps.map(swap => @candidate(swap))
  var changed = Stretch { from: @crew.days, to: 0 }
  for done, each in candidates {
    invariant every earlier in candidates[..done] { earlier.days.is_within(changed) }

    changed = changed.hull(each.days.hull())
  }

  var scratch = Scratch.new()
  Judge.new(@crew, rules, changed, candidates.size).verdicts(candidates, :both_spans, edit scratch)
}
