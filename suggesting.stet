// Searches the crew for swaps.
part of crewrest

// Both lists are in order of partner, and then of the days given in return. Each swap is judged by
// itself, so search again after making one. `refused` counts those that a rest rule, a need, the
// flights or a fixed day rules out.
pub data Suggestions { legal: List<Swap>, unchecked: List<Swap>, refused: Int }

// Trades are judged once there are this many, while they're still in the cache.
const batch_size = 256

// A judge is made before the trades are found, so it's given a guess at how many there will be.
// Most pairs of a partner and a span change nothing or aren't even, and about one in this many is
// left. Only speed depends on this.
const pairs_per_trade = 8

// Whether the swaps are of someone's days, can be made, and have that verdict. With a period, each
// gives as many days from it in return. Without, it gives none.
spec fn Roster.are_all(
  self,
  swaps: [Swap],
  verdict: Verdict,
  rules: [Rule],
  name: Str,
  days: Span,
  within: Span?,
) -> Bool {
  every swap in swaps {
    swap.person == name
      and swap.days == days
      and @can_make(swap)
      and @verdict(rules, swap) == verdict
      and if within is some(period) {
        swap.in_return is some(second)
          and second.size() == days.size()
          and period.has(second.first)
          and period.has(second.last)
      } else {
        swap.in_return is none
      }
  }
}

// Finds who could exchange duties with someone on those days.
pub fn Roster.find_swaps(self, rules: [Rule], name: Str, days: Span) -> Suggestions fails Problem {
  claim terminates
  claim succeeds == @knows(name, days)
  claim if succeeds {
    @are_all(result.legal, :legal, rules, name, days, none)
      and @are_all(result.unchecked, :unchecked, rules, name, days, none)
  }

  // No legal swap that would change anything is missed.
  claim if succeeds {
    every at, partner in @people.texts {
      if is_useful(@crew, @position(name), at, @days_of(days))
          and @verdict(rules, Swap { person: name, partner, days }) is :legal {
        result.legal.has(Swap { person: name, partner, days })
      }
    }
  }

  person = @position_of(name)
  first = @known_stretch(person, days)
  var candidates = List<Candidate>(), scratch = Scratch.new(), offers = Offers {}
  for group in 0..@crew.group_count() {
    invariant every each in candidates { is_swap_of(each, @crew, person, first) }
    invariant every partner in 0..group * lanes {
      if is_useful(@crew, person, partner, first) { has_partner(candidates, partner) }
    }

    _ = add_swaps(@crew, person, first, group, edit candidates)
  }

  judge = PlatformJudge.new(@platform, @crew, rules, first, candidates.size)
  offers.add(candidates, judge.verdicts(candidates, :both_spans, edit scratch))
  prove offers.are_right(@platform, @crew, rules, person, first, none)
  offers.suggestions(offer => Swap { person: name, partner: @people.texts[offer.partner], days })
}

// Finds who could exchange duties with someone on those days, and on another span of the same
// length `within` a period, so that both of them work as many days as before.
pub fn Roster.find_trades(self, rules: [Rule], name: Str, days: Span, within: Span) -> Suggestions
    fails Problem {
  claim terminates
  claim succeeds == (@knows(name, days) and @span.has(within.first) and @span.has(within.last))
  claim if succeeds {
    @are_all(result.legal, :legal, rules, name, days, within)
      and @are_all(result.unchecked, :unchecked, rules, name, days, within)
  }

  person = @position_of(name)
  first = @known_stretch(person, days)
  period = @stretch_of(within).overlap(@crew.known(person))
  if period.size() < first.size() { return Suggestions { legal: [], unchecked: [], refused: 0 } }

  spans = List.filled_by(period.size() - first.size() + 1, at => {
    @span_of(Stretch { from: period.from + at, to: period.from + at + first.size() })
  })

  expected = @crew.size * spans.size / pairs_per_trade
  judge = PlatformJudge.new(@platform, @crew, rules, first.hull(period), expected)
  var search = TradeSearch.new(@crew, person, first, period)
  var candidates = List<Candidate>(), scratch = Scratch.new(), offers = Offers {}
  for group in 0..@crew.group_count() {
    invariant identical(search.crew, @crew)
      and search.person == person
      and search.first == first
      and search.period == period
    invariant every each in candidates { search.is_hopeful(each, rules) }
    invariant offers.are_right(@platform, @crew, rules, person, first, period)

    offers.refused += search.add_trades(group, judge.rule_judge, edit scratch, edit candidates)
    if candidates.size < batch_size and group + 1 < @crew.group_count() { continue }
    offers.add(candidates, judge.verdicts(candidates, :second_span, edit scratch))
    candidates.clear()
  }

  offers.suggestions(offer => {
    in_return = spans[offer.second_from - period.from]
    Swap { person: name, partner: @people.texts[offer.partner], days, in_return }
  })
}

// What tells one of a search's swaps from the others. It's a tenth of the size of a Swap.
data Offer { partner: Size, second_from: Int }

data Offers { legal: List<Offer> = [], unchecked: List<Offer> = [], refused: Int = 0 }

spec fn Offer.is_for(self, each: Candidate) -> Bool {
  @partner == each.partner and @second_from == each.days.second.from
}

// Whether it stands for a swap with that verdict, or if there's a period, for a trade in it.
spec fn Offer.is_right(
  self,
  verdict: Verdict,
  platform: Platform,
  crew: Crew,
  rules: [Rule],
  person: Int,
  first: Stretch,
  period: Stretch?,
) -> Bool {
  any each: Candidate {
    @is_for(each)
      and platform.verdict(crew, rules, each) == verdict
      and if period is some(days) {
        is_trade_of(each, crew, person, first, days)
      } else {
        is_swap_of(each, crew, person, first)
      }
  }
}

spec fn Offers.are_right(
  self,
  platform: Platform,
  crew: Crew,
  rules: [Rule],
  person: Int,
  first: Stretch,
  period: Stretch?,
) -> Bool {
  (every offer in @legal {
    offer.is_right(:legal, platform, crew, rules, person, first, period)
  })
    and every offer in @unchecked {
      offer.is_right(:unchecked, platform, crew, rules, person, first, period)
    }
}

// Whether each offer was there before, or is for a candidate with that verdict.
spec fn come_from(
  offers: [Offer],
  before: [Offer],
  wanted: Verdict,
  candidates: [Candidate],
  verdicts: [Verdict],
) -> Bool {
  every offer in offers {
    before.has(offer)
      or any at, each in candidates { verdicts.get(at) == wanted and offer.is_for(each) }
  }
}

fn Offers.add(edit self, candidates: [Candidate], verdicts: [Verdict]) {
  claim every at, verdict in verdicts {
    verdict is not :legal or any offer in @legal { offer.is_for(candidates[at]) }
  }

  claim come_from(@legal, old @legal, :legal, candidates, verdicts)
  claim come_from(@unchecked, old @unchecked, :unchecked, candidates, verdicts)

  // A branch on legal or not would be hard to predict, so every offer is stored, and some are kept.
  var kept = @legal.size, refused = 0
  @legal.grow_by(candidates.size, Offer { partner: 0, second_from: 0 })
  for at, verdict in verdicts {
    offer = Offer { partner: candidates[at].partner, second_from: candidates[at].days.second.from }
    @legal[kept] = offer
    kept += Int(verdict is :legal)
    refused += Int(verdict is :breaks_a_rule)
    if verdict is :unchecked { @unchecked.push(offer) }
  }

  @legal.truncate(kept)
  @refused += refused
}

inline fn Offers.suggestions(self, swap_of: fn(Offer) -> Swap) -> Suggestions {
  Suggestions {
    legal: @legal.map(offer => swap_of(offer)),
    unchecked: @unchecked.map(offer => swap_of(offer)),
    refused: @refused,
  }
}
