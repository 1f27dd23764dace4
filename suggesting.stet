// Searches the crew for swaps.
part of crewrest

// Both lists are in order of partner, and then of the days given in return. Each swap is judged by
// itself, so search again after making one. `refused` counts those that would break a rule.
pub data Suggestions { legal: List<Swap>, unchecked: List<Swap>, refused: Int }

// Trades are judged once there are this many, while they're still in the cache.
const batch_size = 256

// Finds who could exchange duties with someone on those days.
pub fn Roster.find_swaps(self, rules: [Rule], name: Str, days: Span) -> Suggestions fails Problem {
  person = @position_of(name)
  first = @known_stretch(person, days)
  var candidates = List<Candidate>(), scratch = Scratch.new(), offers = Offers {}
  for group in 0..@crew.group_count() {
    _ = add_swaps(@crew, person, first, group, edit candidates)
  }

  judge = Judge.new(@crew, rules, first, candidates.size)
  offers.add(candidates, judge.verdicts(candidates, :both_spans, edit scratch))
  offers.suggestions(offer => Swap { person: name, partner: @people.texts[offer.partner], days })
}

// Finds who could exchange duties with someone on those days, and on another span of the same
// length `within` a period, so that both of them work as many days as before.
pub fn Roster.find_trades(self, rules: [Rule], name: Str, days: Span, within: Span) -> Suggestions
    fails Problem {
  person = @position_of(name)
  first = @known_stretch(person, days)
  period = @stretch_of(within).overlap(@crew.known(person))
  if period.size() < first.size() { return Suggestions { legal: [], unchecked: [], refused: 0 } }

  spans = List.filled_by(period.size() - first.size() + 1, at => {
    @span_of(Stretch { from: period.from + at, to: period.from + at + first.size() })
  })

  judge = Judge.new(@crew, rules, first.hull(period), @crew.size * spans.size / 8)
  var search = TradeSearch.new(@crew, person, first, period)
  var candidates = List<Candidate>(), scratch = Scratch.new(), offers = Offers {}
  for group in 0..@crew.group_count() {
    offers.refused += search.add_trades(group, judge, edit scratch, edit candidates)
    if candidates.size < batch_size and group + 1 < @crew.group_count() { continue }
    offers.add(candidates, judge.verdicts(candidates, :second_span, edit scratch))
    candidates.clear()
  }

  offers.suggestions(offer => {
    in_return = spans[offer.second_from - period.from]
    Swap { person: name, partner: @people.texts[offer.partner], days, in_return }
  })
}

// What tells one of a search's swaps from the others. It's a tenth of the size of a Swap.
data Offer { partner: Size, second_from: Int }

data Offers { legal: List<Offer> = [], unchecked: List<Offer> = [], refused: Int = 0 }

fn Offers.add(edit self, candidates: [Candidate], verdicts: [Verdict]) {
  // A branch on legal or not would be hard to predict, so every offer is stored, and some are kept.
  var kept = @legal.size, refused = 0
  @legal.grow_by(candidates.size, Offer { partner: 0, second_from: 0 })
  for at, verdict in verdicts {
    offer = Offer { partner: candidates[at].partner, second_from: candidates[at].days.second.from }
    @legal[kept] = offer
    kept += Int(verdict is :legal)
    refused += Int(verdict is :breaks_a_rule)
    if verdict is :unchecked { @unchecked.push(offer) }
  }

  @legal.truncate(kept)
  @refused += refused
}

inline fn Offers.suggestions(self, swap_of: fn(Offer) -> Swap) -> Suggestions {
  Suggestions {
    legal: @legal.map(offer => swap_of(offer)),
    unchecked: @unchecked.map(offer => swap_of(offer)),
    refused: @refused,
  }
}
