// Searches the crew for swaps.
part of crewrest

// Both lists are in order of partner, and then of the days given in return. Each swap is judged by
// itself, so search again after making one. `refused` counts those that would break a rule.
pub data Suggestions { legal: List<Swap>, unchecked: List<Swap>, refused: Int }

// Finds who could exchange duties with someone on those days.
pub fn Roster.find_swaps(self, rules: [Rule], name: Str, days: Span) -> Suggestions fails Problem {
  person = @position_of(name)
  first = @known_stretch(person, days)
  @suggest(rules, @partners(person, first)
    .map(partner => Candidate { person, partner, days: SwapDays { first, second: no_days } }))
}

// Finds who could exchange duties with someone on those days, and on another span of the same
// length `within` a period, so that both of them work as many days as before.
pub fn Roster.find_trades(self, rules: [Rule], name: Str, days: Span, within: Span) -> Suggestions
    fails Problem {
  person = @position_of(name)
  first = @known_stretch(person, days)
  asker = @people[person]
  period = @stretch_of(within).overlap(asker.known)
  var candidates = List<Candidate>()
  for partner in @partners(person, first) {
    other = @people[partner]
    owed = asker.count(work, first) - other.count(work, first)
    shared = period.overlap(other.known)
    for from in shared.from..=shared.to - first.size() {
      second = Stretch { from, to: from + first.size() }
      if not second.overlap(first).is_empty() or not asker.differs(other, second) { continue }
      if other.count(work, second) - asker.count(work, second) != owed { continue }
      candidates.push(Candidate { person, partner, days: SwapDays { first, second } })
    }
  }

  @suggest(rules, candidates)
}

// Returns everyone whose duties on the days are known, and aren't the same as the person's.
fn Roster.partners(self, person: Size, days: Stretch) -> List<Size> {
  var partners = List<Size>()
  for at, other in @people {
    if other.known.from <= days.from and other.differs(@people[person], days) { partners.push(at) }
  }

  partners
}

fn Roster.suggest(self, rules: [Rule], candidates: [Candidate]) -> Suggestions {
  var found = Suggestions { legal: [], unchecked: [], refused: 0 }
  for at, verdict in @judge(rules, candidates) {
    match verdict {
      :legal => found.legal.push(@swap_of(candidates[at]))
      :unchecked => found.unchecked.push(@swap_of(candidates[at]))
      :breaks_a_rule => found.refused += 1
    }
  }

  found
}

fn Roster.swap_of(self, candidate: Candidate) -> Swap {
  SwapDays { first, second } = candidate.days
  Swap {
    person: @people[candidate.person].name,
    partner: @people[candidate.partner].name,
    days: @span_of(first),
    in_return: if second.is_empty() { none } else { @span_of(second) },
  }
}
