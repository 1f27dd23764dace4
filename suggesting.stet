// Searches the crew for swaps.
part of crewrest

// Both lists are in order of partner, and then of the days given in return. Each swap is judged by
// itself, so search again after making one. `refused` counts those that would break a rule.
pub data Suggestions { legal: List<Swap>, unchecked: List<Swap>, refused: Int }

// Finds who could exchange duties with someone on those days.
pub fn Roster.find_swaps(self, rules: [Rule], name: Str, days: Span) -> Suggestions fails Problem {
  person = @position_of(name)
  first = @known_stretch(person, days)
  var candidates = List<Candidate>()
  for group in 0..@crew.group_count() {
    _ = add_swaps(@crew, person, first, group, edit candidates)
  }

  var found = Suggestions { legal: [], unchecked: [], refused: 0 }
  judge = Judge.new(@crew, rules, first, candidates.size)
  var scratch = Scratch.new()
  found.add(candidates, judge.verdicts(candidates, :both_spans, edit scratch), each => {
    Swap { person: name, partner: @people.texts[each.partner], days }
  })

  found
}

// Finds who could exchange duties with someone on those days, and on another span of the same
// length `within` a period, so that both of them work as many days as before.
pub fn Roster.find_trades(self, rules: [Rule], name: Str, days: Span, within: Span) -> Suggestions
    fails Problem {
  person = @position_of(name)
  first = @known_stretch(person, days)
  period = @stretch_of(within).overlap(@crew.known(person))
  var found = Suggestions { legal: [], unchecked: [], refused: 0 }
  if period.size() < first.size() { return found }

  spans = List.filled_by(period.size() - first.size() + 1, at => {
    @span_of(Stretch { from: period.from + at, to: period.from + at + first.size() })
  })

  var search = TradeSearch.new(@crew, person, first, period)
  judge = Judge.new(@crew, rules, first.hull(period), @crew.size * spans.size / 8)
  var candidates = List<Candidate>(), scratch = Scratch.new()
  for group in 0..@crew.group_count() {
    found.refused += search.add_trades(group, judge, edit scratch, edit candidates)
    if candidates.size < 256 and group + 1 < @crew.group_count() { continue }
    found.add(candidates, judge.verdicts(candidates, :second_span, edit scratch), each => {
      in_return = spans[each.days.second.from - period.from]
      Swap { person: name, partner: @people.texts[each.partner], days, in_return }
    })

    candidates.clear()
  }

  found
}

inline fn Suggestions.add(
  edit self,
  candidates: [Candidate],
  verdicts: [Verdict],
  swap_of: fn(Candidate) -> Swap,
) {
  for at, verdict in verdicts {
    match verdict {
      :legal => @legal.push(swap_of(candidates[at]))
      :unchecked => @unchecked.push(swap_of(candidates[at]))
      :breaks_a_rule => @refused += 1
    }
  }
}
