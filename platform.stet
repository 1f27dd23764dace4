// What the platform asks of a swap besides the rest rules, and the judge that applies both.
import ./crew { Crew, Side }
import ./fixed_days { FixedDays }
import ./flights { Flights }
import ./judging { Candidate, Judge, Scratch, Untested, Verdict }
import ./needs { Cover, Margin, Margins, Need, Tallies }
import ./rule { Rule }
import ./skills { Skills }
import ./span { Stretch }
import ./travel { travel_days }
import ./word { word_days }

internal data Platform {
  skills: Skills = Skills.new(),
  needs: List<Need> = [],
  flights: Flights = Flights.every_day(),
  fixed: FixedDays = FixedDays {},
}

internal spec fn Platform.fits(self, crew: Crew) -> Bool {
  every need in @needs { need.fits(crew) }
}

internal spec fn Platform.cover_after(
  self,
  crew: Crew,
  need: Need,
  swap: Candidate,
  day: Int,
) -> Cover {
  need.cover_after(crew, @skills.holders(need.skill), swap, day)
}

// Whether the day gives a reason to refuse the swap.
internal spec fn Platform.refuses(self, crew: Crew, swap: Candidate, day: Int) -> Bool {
  [ours, theirs] = swap.sides()
  @refuses_side(crew, ours, day)
    or @refuses_side(crew, theirs, day)
    or any need in @needs { @cover_after(crew, need, swap, day) is :short(_) }
}

internal spec fn Platform.refuses_side(self, crew: Crew, side: Side, day: Int) -> Bool {
  @flights.newly_unflown(crew, side, day) is not none or @fixed.is_changed(crew, side, day)
}

// Whether it gives a reason to call the swap unchecked.
internal spec fn Platform.doubts(self, crew: Crew, swap: Candidate, day: Int) -> Bool {
  [ours, theirs] = swap.sides()
  @flights.is_risked(crew, ours, day)
    or @flights.is_risked(crew, theirs, day)
    or any need in @needs { @cover_after(crew, need, swap, day) is :unchecked }
}

// What a swap's verdict should be if there were no rest rules.
internal spec fn Platform.own_verdict(self, crew: Crew, swap: Candidate) -> Verdict {
  opaque
  if any day in 0..crew.days { @refuses(crew, swap, day) } {
    :breaks_a_rule
  } else if any day in 0..crew.days { @doubts(crew, swap, day) } {
    :unchecked
  } else {
    :legal
  }
}

// What it should be with them, which is the worse of the two.
internal spec fn Platform.verdict(self, crew: Crew, rules: [Rule], swap: Candidate) -> Verdict {
  opaque
  (by_rules, own) = (swap.verdict(crew, rules), @own_verdict(crew, swap))
  if by_rules is :breaks_a_rule or own is :legal { by_rules } else { own }
}

internal fn Platform.is_unused(self) -> Bool {
  @needs.is_empty() and @flights.is_unused() and @fixed.is_unused()
}

// Only a swap's own days, and the day after them, can count against it.
proof fn objections_are_near(platform: Platform, crew: Crew, swap: Candidate, day: Int) {
  require swap.person < crew.size, swap.partner < crew.size

  claim if platform.refuses(crew, swap, day) or platform.doubts(crew, swap, day) {
    day < crew.days and not platform.is_unused() and (swap.days.has(day) or swap.days.has(day - 1))
  }
}

proof fn unused_platform_allows(platform: Platform, crew: Crew, swap: Candidate) {
  require swap.person < crew.size, swap.partner < crew.size

  claim if platform.is_unused() { platform.own_verdict(crew, swap) is :legal }
}

// Returns the days in one word of the roster on which the taker can't do as the swap asks.
inline fn Platform.refused_in(self, crew: Crew, side: Side, at: Size) -> u64 {
  proved require crew.allows(side) and at * word_days < crew.days
  claim every bit in 0..64 {
    has_bit(result, bit) == @refuses_side(crew, side, at * word_days + bit)
  }

  @flights.newly_unflown_in(crew, side, at).days() | @fixed.changed_in(crew, side, at)
}

// Whether each need has its tallies, and they're up to date.
internal spec fn Platform.has_tallies(self, crew: Crew, kept: [Tallies]) -> Bool {
  kept.size == @needs.size
    and every at, need in @needs { kept[at].are_right(need, crew, @skills.holders(need.skill)) }
}

// Counts the crew for each need, on at least those days.
internal fn Platform.tallies(self, crew: Crew, days: Stretch) -> List<Tallies> {
  proved require days.to <= crew.days
  claim @has_tallies(crew, result)

  @needs.map(need => Tallies.of(need, crew, @skills.holders(need.skill), days))
}

// Brings each need's tallies up to date with a swap that has just been made.
internal fn Platform.follow(
  self,
  crew: Crew,
  swap: Candidate,
  before: ProofOnly<Crew>,
  edit kept: List<Tallies>,
) {
  proved require @has_tallies(before, kept) and swap.turns(before, crew)
  claim @has_tallies(crew, kept)

  for at, need in @needs {
    kept[at].follow(need, crew, @skills.holders(need.skill), swap, before)
  }
}

internal type PlatformJudge {
  internal readonly platform: read Platform,
  internal readonly rule_judge: Judge,
  margins: List<Margins>,
}
  claim @margins.size == @platform.needs.size and every at, each in @margins {
    identical(each.need, @platform.needs[at])
      and identical(each.holders, @platform.skills.holders(each.need.skill))
      and each.are_right(@rule_judge.crew)
  }

// Gets ready for about that many candidates, whose days are all within `changed`.
internal fn PlatformJudge.new(
  platform: Platform,
  crew: Crew,
  rules: [Rule],
  changed: Stretch,
  candidates: Int,
) -> PlatformJudge {
  proved require platform.fits(crew)
  claim identical(result.platform, platform) and identical(result.rule_judge.crew, crew)
  claim result.rule_judge.rules == rules and result.rule_judge.changed == changed

  margins =
    platform.needs.map(need => Margins.of(need, crew, platform.skills.holders(need.skill), changed))
  PlatformJudge { platform, rule_judge: Judge.new(crew, rules, changed, candidates), margins }
}

// Tests the rest rules first, and then the platform's limits on the swaps that those don't refuse.
internal fn PlatformJudge.verdicts(
  self,
  candidates: [Candidate],
  untested: Untested,
  edit scratch: Scratch,
) -> List<Verdict> {
  proved require @rule_judge.is_ready_for(candidates)
  proved require untested is :both_spans
    or every each in candidates { each.needs_only_second(@rule_judge.crew, @rule_judge.rules) }
  claim result.size == candidates.size
  claim every at, each in candidates {
    result[at] == @platform.verdict(@rule_judge.crew, @rule_judge.rules, each)
  }

  var verdicts = @rule_judge.verdicts(candidates, untested, edit scratch)
  prove every each in candidates {
    if @platform.is_unused() { @platform.own_verdict(@rule_judge.crew, each) is :legal }
  } by {
    unused_platform_allows(@platform, @rule_judge.crew, each)
  }

  if @platform.is_unused() { return verdicts }
  for at, each in candidates {
    invariant verdicts.size == candidates.size and every other, swap in candidates {
      verdicts[other]
        == if other < at {
          @platform.verdict(@rule_judge.crew, @rule_judge.rules, swap)
        } else {
          swap.verdict(@rule_judge.crew, @rule_judge.rules)
        }
    }

    if verdicts[at] is :breaks_a_rule { continue }
    verdict = @verdict(each)
    if verdict is not :legal { verdicts[at] = verdict }
  }

  verdicts
}

// Returns the verdict that a swap would get if there were no rest rules.
fn PlatformJudge.verdict(self, swap: Candidate) -> Verdict {
  proved require @rule_judge.crew.can_swap(swap.person, swap.partner, swap.days)
  claim result == @platform.own_verdict(@rule_judge.crew, swap)

  crew = @rule_judge.crew
  days = travel_days(crew, swap.days)
  prove every day in 0..crew.days {
    days.has(day) or not (@platform.refuses(crew, swap, day) or @platform.doubts(crew, swap, day))
  } by {
    objections_are_near(@platform, crew, swap, day)
  }

  var verdict = Verdict.legal
  for at in days.first_word()..days.end_word() {
    invariant every day in 0..min(at * word_days, crew.days) {
      not @platform.refuses(crew, swap, day)
        and (verdict is :unchecked or not @platform.doubts(crew, swap, day))
    }

    invariant verdict is :legal
      or (verdict is :unchecked and any day in 0..crew.days { @platform.doubts(crew, swap, day) })

    (refused, doubted) = @objections_in(swap, at)
    prove refused == 0 or @platform.refuses(crew, swap, at * word_days + refused.trailing_zeros())
    prove doubted == 0 or @platform.doubts(crew, swap, at * word_days + doubted.trailing_zeros())
    proof {
      objections_are_near(@platform, crew, swap, at * word_days + refused.trailing_zeros())
    }

    if refused != 0 { return :breaks_a_rule }
    if doubted != 0 { verdict = :unchecked }
  }

  verdict
}

// Returns the days in one word that refuse a swap, and those that put it in doubt.
inline fn PlatformJudge.objections_in(self, swap: Candidate, at: Size) -> (u64, u64) {
  proved require @rule_judge.crew.can_swap(swap.person, swap.partner, swap.days)
    and at * word_days < @rule_judge.crew.days
  claim every bit in 0..64 {
    has_bit(result.0, bit) == @platform.refuses(@rule_judge.crew, swap, at * word_days + bit)
  }

  claim every bit in 0..64 {
    has_bit(result.1, bit) == @platform.doubts(@rule_judge.crew, swap, at * word_days + bit)
  }

  crew = @rule_judge.crew
  [ours, theirs] = swap.sides()
  refused = @platform.refused_in(crew, ours, at) | @platform.refused_in(crew, theirs, at)
  doubted =
    @platform.flights.risked_in(crew, ours, at) | @platform.flights.risked_in(crew, theirs, at)
  crossed = @crossed_in(swap, at)
  (refused | crossed.short, doubted | crossed.unchecked)
}

// Returns the days in one word on which a swap takes any need past its margin.
inline fn PlatformJudge.crossed_in(self, swap: Candidate, at: Size) -> Margin {
  proved require @rule_judge.crew.can_swap(swap.person, swap.partner, swap.days)
    and at * word_days < @rule_judge.crew.days
  claim @marks_crossings(result, swap, at, @margins.size)

  // A word that has only the day after the swap may have no margins.
  if swap.days.mask_from(at * word_days) == 0 { return Margin { short: 0, unchecked: 0 } }

  var short: u64 = 0, unchecked: u64 = 0
  for done, margins in @margins {
    invariant @marks_crossings(Margin { short, unchecked }, swap, at, done)

    crossed = margins.crossed_in(@rule_judge.crew, swap, at)
    short |= crossed.short
    unchecked |= crossed.unchecked
  }

  Margin { short, unchecked }
}

// Whether it marks just the days that the swap leaves short or unchecked, for the first `needs`.
spec fn PlatformJudge.marks_crossings(
  self,
  crossed: Margin,
  swap: Candidate,
  at: Int,
  needs: Int,
) -> Bool {
  every bit in 0..64 {
    day = at * word_days + bit
    has_bit(crossed.short, bit) == (any number, need in @platform.needs {
      number < needs and @platform.cover_after(@rule_judge.crew, need, swap, day) is :short(_)
    })
      and has_bit(crossed.unchecked, bit) == (any number, need in @platform.needs {
        number < needs and @platform.cover_after(@rule_judge.crew, need, swap, day) is :unchecked
      })
  }
}
