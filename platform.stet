// What the platform asks of a swap besides the rest rules, and the judge that applies both.
import ./crew { Crew }
import ./fixed_days { FixedDays }
import ./judging { Candidate, Judge, Scratch, Untested, Verdict }
import ./rule { Rule }
import ./span { Stretch }
import ./word { word_days }

internal data Platform { fixed: FixedDays = FixedDays {} }

// Whether the day gives a reason to refuse the swap.
internal spec fn Platform.refuses(self, crew: Crew, swap: Candidate, day: Int) -> Bool {
  [ours, theirs] = swap.sides()
  @fixed.is_changed(crew, ours, day) or @fixed.is_changed(crew, theirs, day)
}

// What a swap's verdict should be, with everything taken into account.
internal spec fn Platform.verdict(self, crew: Crew, rules: [Rule], swap: Candidate) -> Verdict {
  if any day in 0..crew.days { @refuses(crew, swap, day) } {
    :breaks_a_rule
  } else {
    swap.verdict(crew, rules)
  }
}

fn Platform.is_unused(self) -> Bool { @fixed.is_unused() }

internal type PlatformJudge {
  internal readonly platform: read Platform,
  internal readonly rest: Judge,
}

// Gets ready for about that many candidates, whose days are all within `changed`.
internal fn PlatformJudge.new(
  platform: Platform,
  crew: Crew,
  rules: [Rule],
  changed: Stretch,
  candidates: Int,
) -> PlatformJudge {
  PlatformJudge { platform, rest: Judge.new(crew, rules, changed, candidates) }
}

// Tests the rest rules first, and then the platform's limits on the swaps that those don't refuse.
internal fn PlatformJudge.verdicts(
  self,
  candidates: [Candidate],
  untested: Untested,
  edit scratch: Scratch,
) -> List<Verdict> {
  var verdicts = @rest.verdicts(candidates, untested, edit scratch)
  if @platform.is_unused() { return verdicts }
  for at, each in candidates {
    if verdicts[at] is :breaks_a_rule { continue }
    verdict = @verdict(each)
    if verdict is not :legal { verdicts[at] = verdict }
  }

  verdicts
}

// Returns the verdict that a swap would get if there were no rest rules.
fn PlatformJudge.verdict(self, swap: Candidate) -> Verdict {
  crew = @rest.crew
  [ours, theirs] = swap.sides()
  days = swap.days.hull()
  for at in days.from / word_days..days.to.ceil_div(word_days) {
    refused =
      @platform.fixed.changed_in(crew, ours, at) | @platform.fixed.changed_in(crew, theirs, at)
    if refused != 0 { return :breaks_a_rule }
  }

  :legal
}
