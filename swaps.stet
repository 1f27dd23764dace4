// What a swap is, and how one is made or checked.
part of crewrest

// Two people exchange their duties on `days`, and on `in_return` too if there is one. Whole days
// change hands, so every shift keeps its head count.
pub data Swap { person: Text, partner: Text, days: Span, in_return: Span? = none }

pub Swap is Shown {
  fn text(self) -> Text {
    first = "{@person} and {@partner} swap {@days}"
    if @in_return is some(second) { "{first} and {second}" } else { first }
  }
}

spec fn Swap.has(self, date: Date) -> Bool {
  @days.has(date) or (@in_return is some(second) and second.has(date))
}

// Whether it has two people, whose duties are known on all of its days.
spec fn Roster.can_make(self, swap: Swap) -> Bool {
  swap.person != swap.partner
    and @knows(swap.person, swap.days)
    and @knows(swap.partner, swap.days)
    and if swap.in_return is some(days) {
      @knows(swap.person, days) and @knows(swap.partner, days)
    } else {
      true
    }
}

spec fn Roster.swap_days(self, swap: Swap) -> SwapDays {
  SwapDays {
    first: @days_of(swap.days),
    second: if swap.in_return is some(days) { @days_of(days) } else { no_days },
  }
}

spec fn Roster.candidate_for(self, swap: Swap) -> Candidate {
  Candidate {
    person: max(@position(swap.person), 0),
    partner: max(@position(swap.partner), 0),
    days: @swap_days(swap),
  }
}

// What a swap's verdict should be.
spec fn Roster.verdict(self, rules: [Rule], swap: Swap) -> Verdict {
  @platform.verdict(@crew, rules, @candidate_for(swap))
}

// The history that someone would have after the swap.
spec fn Roster.history_after(self, swap: Swap, person: Int) -> History {
  [ours, theirs] = @candidate_for(swap).sides()
  if person == ours.taker {
    @crew.history_after(ours)
  } else if person == theirs.taker {
    @crew.history_after(theirs)
  } else {
    @crew.history(person)
  }
}

// A swap that's called legal leaves nobody worse off in any window of any rule, whatever they
// worked before their known history.
pub proof fn legal_swap_harms_nobody(
  roster: Roster,
  rules: [Rule],
  swap: Swap,
  person: Int,
  past: [Duty],
  last: Int,
) {
  require roster.verdict(rules, swap) is :legal

  spec before = roster.crew.history(person)
  spec after = roster.history_after(swap, person)
  claim every each in rules {
    each.is_no_worse(before.with_past(past), after.with_past(past), last)
  } by {
    prove each.is_kept(before, after) and not each.is_unseen_risk(before, after) by {
      harmless_swap_keeps(roster.crew, rules, roster.candidate_for(swap))
      no_change_is_safe(each, before)
    }

    safe_change_harms_nobody(each, before, after, past, last)
  }
}

// Nor does it give anyone a journey without a flight, or change their duty or add a journey on a
// fixed day.
pub proof fn legal_swap_keeps_flights_and_fixed_days(
  roster: Roster,
  rules: [Rule],
  swap: Swap,
  person: Int,
  past: [Duty],
  day: Int,
) {
  require roster.can_make(swap), roster.verdict(rules, swap) is :legal, 0 <= day < roster.crew.days

  spec before = roster.crew.history(person).with_past(past)
  spec after = roster.history_after(swap, person).with_past(past)
  claim if journey_on(after, day) is some(direction) {
    roster.platform.flights.has(day) or journey_on(before, day) == direction
  }

  claim if roster.platform.fixed.has(person, day) {
    after.duty(day) == before.duty(day)
      and (journey_on(after, day) is none or journey_on(after, day) == journey_on(before, day))
  }

  legal_swap_has_no_objections(roster, rules, swap, day)
}

// Counts those of the first `people` who really meet a need, given what each of them worked before
// their known history. With a swap, it's the count once that's made.
spec fn Roster.true_count(
  self,
  need: Need,
  swap: Swap?,
  pasts: [List<Duty>],
  people: Int,
  day: Int,
) -> Int {
  if people <= 0 { return 0 }
  person = people - 1
  known = if swap is some(made) { @history_after(made, person) } else { @crew.history(person) }
  history = if pasts.get(person) is some(past) { known.with_past(past) } else { known }
  @true_count(need, swap, pasts, people - 1, day) + Int(
    @platform.skills.holders(need.skill).has(person, day) and history.has(need.duties.set, day)
  )
}

// A swap that's called legal never leaves a need short or shorter, whatever anyone worked before
// their known history.
pub proof fn legal_swap_keeps_needs(
  roster: Roster,
  rules: [Rule],
  swap: Swap,
  pasts: [List<Duty>],
  day: Int,
) {
  require roster.can_make(swap), roster.verdict(rules, swap) is :legal

  claim every need in roster.platform.needs {
    if need.days.has(day) {
      roster.true_count(need, swap, pasts, roster.crew.size, day)
        >= min(need.minimum, roster.true_count(need, none, pasts, roster.crew.size, day))
    }
  } by {
    legal_swap_has_no_objections(roster, rules, swap, day)
    past_adds_the_same(roster, need, swap, pasts, roster.crew.size, day)
  }
}

inline fn Roster.candidate(self, swap: Swap) -> Candidate fails Problem {
  claim succeeds == @can_make(swap)
  claim if succeeds {
    result == @candidate_for(swap) and @crew.can_swap(result.person, result.partner, result.days)
  }

  person = @position_of(swap.person)
  partner = @position_of(swap.partner)
  if person == partner { fail :swap_with_self(swap.person) }

  newer = if @crew.known(person).from >= @crew.known(partner).from { person } else { partner }
  first = @known_stretch(newer, swap.days)
  second = if swap.in_return is some(days) { @known_stretch(newer, days) } else { no_days }
  Candidate { person, partner, days: SwapDays { first, second } }
}

// Fails with the problem of the first swap that has one.
inline fn Roster.candidates(self, swaps: [Swap]) -> List<Candidate> fails Problem {
  claim succeeds == every swap in swaps { @can_make(swap) }
  claim if succeeds {
    result.size == swaps.size
      and are_allowed(@crew, result)
      and every at, swap in swaps { result[at] == @candidate_for(swap) }
  }

  swaps.map(swap => @candidate(swap))
}

// Makes the swap, whether or not it's legal.
pub fn Roster.apply(edit self, swap: Swap) fails Problem {
  claim terminates
  claim if fails { identical(self, old self) }
  claim identical(@platform, old @platform)
  claim @span == old @span
  claim succeeds == (old self).can_make(swap)

  // The two have each other's duties on just the swap's days, and nothing else changes.
  claim if succeeds {
    every name: Text {
      every date: Date {
        @known_duty(name, date)
          == if swap.has(date) and name == swap.person {
            (old self).known_duty(swap.partner, date)
          } else if swap.has(date) and name == swap.partner {
            (old self).known_duty(swap.person, date)
          } else {
            (old self).known_duty(name, date)
          }
      }
    }
  }

  // That's the change which a verdict is about.
  claim if succeeds {
    every person in 0..@crew.size {
      @crew.history(person) == (old self).history_after(swap, person)
    }
  }

  // Every shift on every day keeps its head count.
  claim every day: Int {
    every duties: DutySet { @heads(day, duties) == (old self).heads(day, duties) }
  }

  Candidate { person, partner, days } = @candidate(swap)
  @crew.exchange(person, partner, days)
  prove every each in 0..@crew.size {
    @crew.history(each) == (old self).history_after(swap, each)
  } by {
    same_days_are_one_history(@crew.history(each), (old self).history_after(swap, each))
  }
}

// Reports what a swap would do, without making it. The violations are the windows that it would
// break or make worse, and the unchecked windows are those that it might. The other lists
// likewise have just the days that it worsens or risks. It's legal if the report is clean. No swap
// is judged against the next roster.
pub fn Roster.check_swap(self, rules: [Rule], swap: Swap) -> Report fails Problem {
  claim terminates
  claim succeeds == @can_make(swap)
  claim if succeeds { result.is_clean() == (@verdict(rules, swap) is :legal) }
  claim if succeeds { @is_report_on(result, rules, @candidate_for(swap)) }

  @swap_report(rules, @candidate(swap), kept: none)
}

// Whether it lists all that the swap breaks or risks, for both of its people, and nothing else.
spec fn Roster.is_report_on(self, report: Report, rules: [Rule], swap: Candidate) -> Bool {
  opaque
  report.violations.is_empty() != swap.is_harmful(@crew, rules)
    and report.unchecked.is_empty() != swap.is_unchecked(@crew, rules)
    and (every side in swap.sides() {
      every limit in rules {
        @lists_worsened(report.violations, side, limit)
          and @lists_risk(report.unchecked, side, limit)
      }
    })
    and (every each in report.violations {
      any side in swap.sides() {
        any limit in rules { @is_made_by(each, side, limit) }
      }
    })
    and (every each in report.unchecked {
      any side in swap.sides() {
        any limit in rules { @is_risked_by(each, side, limit) }
      }
    })
    and @lists_objections(report, swap)
}

// A caller that reports on many swaps can pass each need's tallies, to save counting the crew.
fn Roster.swap_report(self, rules: [Rule], swap: Candidate, kept: [Tallies]?) -> Report {
  proved require @crew.can_swap(swap.person, swap.partner, swap.days)
  proved require if kept is some(tallies) { @platform.has_tallies(@crew, tallies) }
  claim @is_report_on(result, rules, swap)
  claim result.is_clean() == (@platform.verdict(@crew, rules, swap) is :legal)
  claim result.has_fault() == (@platform.verdict(@crew, rules, swap) is :breaks_a_rule)

  var report = @objections(swap, kept)
  report.violations = @swap_violations(rules, swap)
  report.unchecked = @swap_unchecked(rules, swap)
  report
}

// Whether it lists exactly the days that the swap leaves short or unchecked by lowering them, the
// journeys that it adds or risks, and the fixed days that it changes.
spec fn Roster.lists_objections(self, report: Report, swap: Candidate) -> Bool {
  opaque
  [ours, theirs] = swap.sides()
  @lists_unmet_days(report.on_needs(), swap, 0)
    and @lists_both_fixed(report.fixed_changes, swap)
    and (every each: Journey {
      report.journeys.has(each)
        == (@is_newly_unflown(each, ours) or @is_newly_unflown(each, theirs))
    })
    and every each: UncheckedJourney {
      report.unchecked_journeys.has(each)
        == (@is_risked_journey(each, ours) or @is_risked_journey(each, theirs))
    }
}

// Returns the report that a swap would get if there were no rest rules.
fn Roster.objections(self, swap: Candidate, kept: [Tallies]?) -> Report {
  proved require @crew.can_swap(swap.person, swap.partner, swap.days)
  proved require if kept is some(tallies) { @platform.has_tallies(@crew, tallies) }
  claim @lists_objections(result, swap)
    and result.violations.is_empty()
    and result.unchecked.is_empty()
  claim result.is_clean() == (@platform.own_verdict(@crew, swap) is :legal)
  claim result.has_fault() == (@platform.own_verdict(@crew, swap) is :breaks_a_rule)

  if @platform.is_unused() {
    proof unused_platform_has_no_objections(self, swap)
    return Report { violations: [], unchecked: [] }
  }

  [ours, theirs] = swap.sides()
  staffing = @check_needs_after(swap, kept)
  proof unmet_days_are_listed_if_any(self, staffing, swap)
  proof shortfalls_are_listed_if_any(self, staffing, swap)
  Report {
    violations: [],
    unchecked: [],
    shortfalls: staffing.shortfalls,
    unchecked_needs: staffing.unchecked,
    journeys: @new_journeys(ours) + @new_journeys(theirs),
    unchecked_journeys: @risked_journeys(ours) + @risked_journeys(theirs),
    fixed_changes: @swap_fixed_changes(swap),
  }
}

spec fn Roster.worsens(self, side: Side, limit: Rule, last: Int) -> Bool {
  limit.worsens(@crew.history(side.taker), @crew.history_after(side), last)
}

// Whether the side worsens each window that ends in the stretch, and not a judged one next to it.
spec fn Roster.worsens_just(self, side: Side, limit: Rule, ends: Stretch) -> Bool {
  ends.from < ends.to
    and (every last in ends.from..ends.to { @worsens(side, limit, last) })
    and (ends.from > @end_for(limit) or not @worsens(side, limit, ends.from - 1))
    and (ends.to >= @end_for(limit) or not @worsens(side, limit, ends.to))
}

// Whether it names the taker, the rule and the exact days of a whole run of windows that the side
// worsens, of which one ends on `last`.
spec fn Roster.blames(self, found: Violation, side: Side, limit: Rule, last: Int) -> Bool {
  any ends: Stretch {
    ends.has(last)
      and @worsens_just(side, limit, ends)
      and @describes(found, side.taker, @crew.history_after(side), limit, ends)
  }
}

spec fn Roster.is_made_by(self, found: Violation, side: Side, limit: Rule) -> Bool {
  any last: Day { @blames(found, side, limit, last) }
}

// Whether each window that the side worsens is in a violation.
spec fn Roster.lists_worsened(self, violations: [Violation], side: Side, limit: Rule) -> Bool {
  every last in 0..@end_for(limit) {
    if @worsens(side, limit, last) {
      any found in violations { @blames(found, side, limit, last) }
    }
  }
}

// Whether it names the taker, the rule and the unchecked windows from the side's first risk on.
spec fn Roster.is_risked_by(self, found: Unchecked, side: Side, limit: Rule) -> Bool {
  from = @days_of(found.window_ends).from
  @is_unchecked(found, side.taker, limit, from)
    and is_risk_on(@crew, limit, side, from)
    and every day in 0..from { not is_risk_on(@crew, limit, side, day) }
}

spec fn Roster.lists_risk(self, unchecked: [Unchecked], side: Side, limit: Rule) -> Bool {
  not is_unseen_risk(@crew, limit, side)
    or any found in unchecked { @is_risked_by(found, side, limit) }
}

// Whether each window that either side worsens is in a breach, in that side's lane.
spec fn Roster.has_found_worsened(
  self,
  found: [Breach],
  sides: [Side; 2],
  limit: Rule,
  position: Int,
) -> Bool {
  every lane in 0..2 {
    every last in 0..@end_for(limit) {
      if @worsens(sides[lane], limit, last) { has_breach(found, lane, position, last) }
    }
  }
}

fn Roster.swap_violations(self, rules: [Rule], candidate: Candidate) -> List<Violation> {
  proved require @crew.can_swap(candidate.person, candidate.partner, candidate.days)
  claim result.is_empty() == not candidate.is_harmful(@crew, rules)
  claim every each in result {
    any side in candidate.sides() {
      any limit in rules { @is_made_by(each, side, limit) }
    }
  }

  claim every side in candidate.sides() {
    every limit in rules { @lists_worsened(result, side, limit) }
  }

  sides = candidate.sides()
  handovers = sides.map(side => Handover { side, days: candidate.days.hull() })
  var scan = Scan.new(), found = List<Breach>()
  for at, each in rules {
    invariant every breach in found {
      breach.rule < rules.size
        and (breach.lane >= 2 or @worsens_just(sides[breach.lane], rules[breach.rule], breach.ends))
    }

    invariant every done in 0..at { @has_found_worsened(found, sides, rules[done], done) }

    proof {
      kept_unless_found(@crew, each, sides[0])
      kept_unless_found(@crew, each, sides[1])
    }

    if not sides.any(side => is_risk(@crew, each, side)) {
      prove every lane in 0..2 {
        every last: Int { not @worsens(sides[lane], each, last) }
      } by {
        judged_windows_are_enough(
          each,
          @crew.history(sides[lane].taker),
          @crew.history_after(sides[lane]),
          last,
        )
      }

      continue
    }

    scan_handovers(@crew, each, handovers, edit scan)
    proof {
      worse_windows_are_marked(@crew, each, sides[0], scan.marks, 0)
      worse_windows_are_marked(@crew, each, sides[1], scan.marks, 1)
    }

    start = handovers[0].start(each)
    spec earlier = found.size
    scan.add_breaches(at, start, 0, edit found)
    prove every breach in found[earlier..] {
      breach.lane >= 2 or @worsens_just(sides[breach.lane], each, breach.ends)
    }

    prove every lane in 0..2 {
      every last in 0..@end_for(each) {
        if @worsens(sides[lane], each, last) { has_breach(found[earlier..], lane, at, last) }
      }
    } by {
      prove has_mark(scan.marks, lane, last - start)
    }

    prove @has_found_worsened(found, sides, each, at)
  }

  found.sort_by(breach => breach.lane)
  prove every done in 0..rules.size { @has_found_worsened(found, sides, rules[done], done) }
  var violations = List<Violation>()
  for done, breach in found {
    invariant violations.size == done
    invariant every at in 0..done {
      found[at].lane < 2
        and @describes(
          violations[at],
          sides[found[at].lane].taker,
          @crew.history_after(sides[found[at].lane]),
          rules[found[at].rule],
          found[at].ends,
        )
    }

    (side, limit) = (sides[breach.lane], rules[breach.rule])
    violation = @violation(side, limit, breach.ends)
    prove candidate.worsens(@crew, limit, breach.ends.from)
      and @blames(violation, side, limit, breach.ends.from)
    violations.push(violation)
  }

  prove every at, breach in found {
    every last in breach.ends.from..breach.ends.to {
      @blames(violations[at], sides[breach.lane], rules[breach.rule], last)
    }
  }

  prove every lane in 0..2 {
    every at in 0..rules.size { @lists_worsened(violations, sides[lane], rules[at]) }
  } by {
    // Each window is in a breach, and each breach became a violation.
    prove @has_found_worsened(found, sides, rules[at], at)
    prove every last: Int {
      if has_breach(found, lane, at, last) {
        any each in violations { @blames(each, sides[lane], rules[at], last) }
      }
    }
  }

  proof if found.is_empty() { keeping_is_harmless(@crew, rules, candidate) }
  violations
}

fn Roster.swap_unchecked(self, rules: [Rule], candidate: Candidate) -> List<Unchecked> {
  proved require @crew.can_swap(candidate.person, candidate.partner, candidate.days)
  claim result.is_empty() == not candidate.is_unchecked(@crew, rules)
  claim every each in result {
    any side in candidate.sides() {
      any limit in rules { @is_risked_by(each, side, limit) }
    }
  }

  claim every side in candidate.sides() {
    every limit in rules { @lists_risk(result, side, limit) }
  }

  var unchecked = List<Unchecked>()
  sides = candidate.sides()
  for half, side in sides {
    invariant every earlier in sides[..half] {
      every limit in rules { @lists_risk(unchecked, earlier, limit) }
    }

    spec so_far = unchecked
    for done, each in rules {
      invariant every one in unchecked {
        any either in sides {
          any limit in rules { @is_risked_by(one, either, limit) }
        }
      }

      invariant unchecked.is_empty() or candidate.is_unchecked(@crew, rules)
      invariant so_far.is_prefix_of(unchecked)
      invariant every limit in rules[..done] { @lists_risk(unchecked, side, limit) }

      from = first_unseen_risk(@crew, each, side) else continue
      window_ends = @span_of(Stretch { from, to: each.unchecked_ends(@crew.known(side.taker)).to })
      unchecked.push(Unchecked { person: @people.texts[side.taker], rule: each.name, window_ends })
      prove @is_risked_by(unchecked[unchecked.size - 1], side, each)
    }
  }

  unchecked
}

// Judges each swap by itself, against the roster as it stands. `check_swap` gives the reasons.
pub fn Roster.judge_swaps(self, rules: [Rule], swaps: [Swap]) -> List<Verdict> fails Problem {
  claim terminates
  claim succeeds == every swap in swaps { @can_make(swap) }
  claim if succeeds {
    result.size == swaps.size and every at, swap in swaps { result[at] == @verdict(rules, swap) }
  }

  candidates = @candidates(swaps)
  changed = changed_days(@crew, candidates)
  var scratch = Scratch.new()
  judge = PlatformJudge.new(@platform, @crew, rules, changed, candidates.size)
  judge.verdicts(candidates, :both_spans, edit scratch)
}
