// Searches the crew for swaps.
part of crewrest

// Both lists are in order of partner, and then of the days given in return. Each swap is judged by
// itself, so search again after making one. `refused` counts those that would break a rule.
pub data Suggestions { legal: List<Swap>, unchecked: List<Swap>, refused: Int }

// Finds who could exchange duties with someone on those days.
pub fn Roster.find_swaps(self, rules: [Rule], name: Str, days: Span) -> Suggestions fails Problem {
  person = @position_of(name)
  first = @known_stretch(person, days)
  @suggest(rules, @partners(person, first)
    .map(partner => Candidate { person, partner, days: SwapDays { first, second: no_days } }))
}

// Finds who could exchange duties with someone on those days, and on another span of the same
// length `within` a period, so that both of them work as many days as before.
pub fn Roster.find_trades(self, rules: [Rule], name: Str, days: Span, within: Span) -> Suggestions
    fails Problem {
  person = @position_of(name)
  first = @known_stretch(person, days)
  period = @stretch_of(within).overlap(@crew.known(person))
  var candidates = List<Candidate>()
  for partner in @partners(person, first) {
    owed = @crew.count(person, work, first) - @crew.count(partner, work, first)
    shared = period.overlap(@crew.known(partner))
    for from in shared.from..=shared.to - first.size() {
      second = Stretch { from, to: from + first.size() }
      if not second.overlap(first).is_empty() or not @crew.differs(person, partner, second) {
        continue
      }

      if @crew.count(partner, work, second) - @crew.count(person, work, second) != owed { continue }
      candidates.push(Candidate { person, partner, days: SwapDays { first, second } })
    }
  }

  @suggest(rules, candidates)
}

// Returns everyone whose duties on the days are known, and aren't the same as the person's.
fn Roster.partners(self, person: Size, days: Stretch) -> List<Size> {
  var partners = List<Size>()
  for at in 0..@crew.size {
    if @crew.known(at).from <= days.from and @crew.differs(at, person, days) { partners.push(at) }
  }

  partners
}

fn Roster.suggest(self, rules: [Rule], candidates: [Candidate]) -> Suggestions {
  var found = Suggestions { legal: [], unchecked: [], refused: 0 }
  for at, verdict in @judge(rules, candidates) {
    match verdict {
      :legal => found.legal.push(@swap_of(candidates[at]))
      :unchecked => found.unchecked.push(@swap_of(candidates[at]))
      :breaks_a_rule => found.refused += 1
    }
  }

  found
}

fn Roster.swap_of(self, candidate: Candidate) -> Swap {
  SwapDays { first, second } = candidate.days
  Swap {
    person: @people[candidate.person],
    partner: @people[candidate.partner],
    days: @span_of(first),
    in_return: if second.is_empty() { none } else { @span_of(second) },
  }
}
