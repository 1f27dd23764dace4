// What the platform asks of a swap besides the rest rules, and the judge that applies both.
import ./crew { Crew, Side }
import ./fixed_days { FixedDays }
import ./flights { Flights, travel_days }
import ./judging { Candidate, Judge, Scratch, Untested, Verdict }
import ./needs { Cover, Margin, Margins, Need }
import ./rule { Rule }
import ./skills { Skills }
import ./span { Stretch }
import ./word { word_days }

internal data Platform {
  skills: Skills = Skills.new(),
  needs: List<Need> = [],
  flights: Flights = Flights.every_day(),
  fixed: FixedDays = FixedDays {},
}

internal spec fn Platform.cover(self, crew: Crew, need: Need, day: Int) -> Cover {
  need.cover(crew, @skills.holders(need.skill), day)
}

internal spec fn Platform.cover_after(
  self,
  crew: Crew,
  need: Need,
  swap: Candidate,
  day: Int,
) -> Cover {
  need.cover_after(crew, @skills.holders(need.skill), swap, day)
}

// Whether the day gives a reason to refuse the swap.
internal spec fn Platform.refuses(self, crew: Crew, swap: Candidate, day: Int) -> Bool {
  [ours, theirs] = swap.sides()
  @refuses_side(crew, ours, day)
    or @refuses_side(crew, theirs, day)
    or any need in @needs { @cover_after(crew, need, swap, day) is :short(_) }
}

internal spec fn Platform.refuses_side(self, crew: Crew, side: Side, day: Int) -> Bool {
  @flights.newly_unflown(crew, side, day) is not none or @fixed.is_changed(crew, side, day)
}

// Whether it gives a reason to call the swap unchecked.
internal spec fn Platform.doubts(self, crew: Crew, swap: Candidate, day: Int) -> Bool {
  [ours, theirs] = swap.sides()
  @flights.is_risked(crew, ours, day)
    or @flights.is_risked(crew, theirs, day)
    or any need in @needs { @cover_after(crew, need, swap, day) is :unchecked }
}

// What a swap's verdict should be, with everything taken into account.
internal spec fn Platform.verdict(self, crew: Crew, rules: [Rule], swap: Candidate) -> Verdict {
  by_rules = swap.verdict(crew, rules)
  if by_rules is :breaks_a_rule or any day in 0..crew.days { @refuses(crew, swap, day) } {
    :breaks_a_rule
  } else if any day in 0..crew.days { @doubts(crew, swap, day) } {
    :unchecked
  } else {
    by_rules
  }
}

internal fn Platform.is_unused(self) -> Bool {
  @needs.is_empty() and @flights.is_unused() and @fixed.is_unused()
}

// Returns the days in one word of the roster on which the taker can't do as the swap asks.
inline fn Platform.refused_in(self, crew: Crew, side: Side, at: Size) -> u64 {
  @flights.newly_unflown_in(crew, side, at).days() | @fixed.changed_in(crew, side, at)
}

internal type PlatformJudge {
  internal readonly platform: read Platform,
  internal readonly rest: Judge,
  margins: List<Margins>,
}

// Gets ready for about that many candidates, whose days are all within `changed`.
internal fn PlatformJudge.new(
  platform: Platform,
  crew: Crew,
  rules: [Rule],
  changed: Stretch,
  candidates: Int,
) -> PlatformJudge {
  margins =
    platform.needs.map(need => Margins.of(need, crew, platform.skills.holders(need.skill), changed))
  PlatformJudge { platform, rest: Judge.new(crew, rules, changed, candidates), margins }
}

// Tests the rest rules first, and then the platform's limits on the swaps that those don't refuse.
internal fn PlatformJudge.verdicts(
  self,
  candidates: [Candidate],
  untested: Untested,
  edit scratch: Scratch,
) -> List<Verdict> {
  var verdicts = @rest.verdicts(candidates, untested, edit scratch)
  if @platform.is_unused() { return verdicts }
  for at, each in candidates {
    if verdicts[at] is :breaks_a_rule { continue }
    verdict = @verdict(each)
    if verdict is not :legal { verdicts[at] = verdict }
  }

  verdicts
}

// Returns the verdict that a swap would get if there were no rest rules.
fn PlatformJudge.verdict(self, swap: Candidate) -> Verdict {
  crew = @rest.crew
  [ours, theirs] = swap.sides()
  days = travel_days(crew, ours)
  var verdict = Verdict.legal
  for at in days.from / word_days..days.to.ceil_div(word_days) {
    refused = @platform.refused_in(crew, ours, at) | @platform.refused_in(crew, theirs, at)
    doubted =
      @platform.flights.risked_in(crew, ours, at) | @platform.flights.risked_in(crew, theirs, at)
    crossed = @crossed_in(swap, at)
    if refused | crossed.short != 0 { return :breaks_a_rule }
    if doubted | crossed.unchecked != 0 { verdict = :unchecked }
  }

  verdict
}

// Returns the days in one word on which a swap takes any need past its margin.
inline fn PlatformJudge.crossed_in(self, swap: Candidate, at: Size) -> Margin {
  // A word that has only the day after the swap may have no margins.
  if swap.days.mask_from(at * word_days) == 0 { return Margin { short: 0, unchecked: 0 } }

  var short: u64 = 0, unchecked: u64 = 0
  for margins in @margins {
    crossed = margins.crossed_in(@rest.crew, swap, at)
    short |= crossed.short
    unchecked |= crossed.unchecked
  }

  Margin { short, unchecked }
}
