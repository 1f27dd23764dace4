// Judges thousands of swaps at once. Rules with short windows are tested together, on a word of
// days around each swap. That can't show a long window, or a run that grows from further back, so
// the swaps that might worsen either are then scanned.

part short_windows, long_windows, long_runs, handovers, proofs/judging

import ./crew { Crew, Gathered, LaneDays, Side, SwapDays, SwapLanes, giver_to, mask_of }
import ./duty { DutySet }
import ./history { Switch }
import ./marks { Counts, Duties, Lane, Marks, has_mark, lanes, marked_lanes }
import ./rule {
  BeforeAfter, WorsenedMarks, Excerpts, Pair, Rule, Scan, differ_only_on, gain_goes_on,
  judged_windows_are_enough, joins_run, longer_run_is_joined, risk_is_a_gain, shows_switches,
  worse_window_has_risk, worse_window_lacks_room, worsening_has_cause,
}
import ./span { Day, Stretch }
import ./sums { WindowSums }
import ./word { Selector, bits_between, word_days }

// An unchecked swap breaks nothing that's known, but might, given what came before someone's
// history. Needs, flights and fixed days count as rules here.
pub type Verdict = legal | unchecked | breaks_a_rule

// A swap whose people are on the roster, and whose days are known for both.
internal data Candidate { person: Size, partner: Size, days: SwapDays }

internal inline fn Candidate.sides(self) -> [Side; 2] {
  [
    Side { taker: @person, giver: @partner, swapped: @days },
    Side { taker: @partner, giver: @person, swapped: @days },
  ]
}

// Whether making the swap, and nothing else, turns one crew into the other.
internal spec fn Candidate.turns(self, before: Crew, after: Crew) -> Bool {
  before.can_swap(@person, @partner, @days) and after.has_people_of(before) and every taker: Int {
    every day: Int {
      after.stored_duty(taker, day) == before.stored_duty(
        if @days.has(day) { giver_to(taker, @person, @partner) } else { taker },
        day,
      )
    }
  }
}

// Whether the swap breaks the window that ends on that day, or makes it worse, for either of them.
internal spec fn Candidate.worsens(self, crew: Crew, rule: Rule, last: Int) -> Bool {
  any side in @sides() {
    rule.worsens(crew.history(side.taker), crew.history_after(side), last)
  }
}

// The same, going by the window's own days, which is all that an excerpt shows.
internal spec fn Candidate.worsens_window(self, crew: Crew, rule: Rule, last: Int) -> Bool {
  any side in @sides() {
    rule.worsens_window(crew.history(side.taker), crew.history_after(side), last)
  }
}

spec fn Candidate.keeps_windows(self, crew: Crew, rule: Rule) -> Bool {
  every last in 0..crew.days + rule.overhang() { not @worsens_window(crew, rule, last) }
}

spec fn Candidate.keeps_short_windows(self, crew: Crew, rules: [Rule]) -> Bool {
  every rule in rules { not rule.is_short() or @keeps_windows(crew, rule) }
}

internal spec fn Candidate.is_harmful(self, crew: Crew, rules: [Rule]) -> Bool {
  any rule in rules {
    any last: Int { @worsens(crew, rule, last) }
  }
}

// Whether the side worsens none of the rule's windows.
internal spec fn keeps(crew: Crew, rule: Rule, side: Side) -> Bool {
  rule.is_kept(crew.history(side.taker), crew.history_after(side))
}

internal spec fn Candidate.keeps(self, crew: Crew, rule: Rule) -> Bool {
  keeps(crew, rule, @sides()[0]) and keeps(crew, rule, @sides()[1])
}

internal spec fn is_unseen_risk(crew: Crew, rule: Rule, side: Side) -> Bool {
  rule.is_unseen_risk(crew.history(side.taker), crew.history_after(side))
}

internal spec fn Candidate.is_unchecked(self, crew: Crew, rules: [Rule]) -> Bool {
  any rule in rules {
    is_unseen_risk(crew, rule, @sides()[0]) or is_unseen_risk(crew, rule, @sides()[1])
  }
}

// What a swap's verdict should be, by the rest rules alone.
internal spec fn Candidate.verdict(self, crew: Crew, rules: [Rule]) -> Verdict {
  if @is_harmful(crew, rules) {
    :breaks_a_rule
  } else if @is_unchecked(crew, rules) {
    :unchecked
  } else {
    :legal
  }
}

// Whether every short window that the swap worsens by its own days has a day of its second span.
internal spec fn Candidate.needs_only_second(self, crew: Crew, rules: [Rule]) -> Bool {
  not @days.second.is_empty() and every rule in rules {
    every last in 0..crew.days + rule.overhang() {
      if rule.is_short() and @worsens_window(crew, rule, last) {
        @days.second.from <= last < @days.second.to + rule.window - 1
      }
    }
  }
}

internal spec fn are_allowed(crew: Crew, candidates: [Candidate]) -> Bool {
  every each in candidates { crew.can_swap(each.person, each.partner, each.days) }
}

// Returns the shortest stretch that has all of the swaps' days.
internal inline fn changed_days(crew: Crew, candidates: [Candidate]) -> Stretch {
  claim every each in candidates { each.days.is_within(result) }
  claim if are_allowed(crew, candidates) { result.to <= crew.days }

  var changed = Stretch { from: crew.days, to: 0 }
  for each in candidates { changed = changed.hull(each.days.hull()) }

  changed
}

// Which of each candidate's spans have short windows that still need testing.
internal type Untested = both_spans | second_span

// `headroom` and `short_rests` each let some swaps skip a scan. They take a pass over the whole
// crew, so they're none if there are too few candidates for that to pay.
internal type Judge {
  internal readonly crew: read Crew,
  internal readonly rules: [Rule],
  internal readonly changed: ProofOnly<Stretch>,
  headroom: Headroom?,
  short_rests: List<Bool>?,
}
  claim if @headroom is some(headroom) { headroom.is_safe(@crew, @rules, @changed) }
  claim if @short_rests is some(flags) {
    flags.size >= @crew.size and flags_short_rests(flags, @crew, @rules, @changed.from)
  }

// Whether the swaps can be made, and have only the days that the judge was made for.
internal spec fn Judge.is_ready_for(self, candidates: [Candidate]) -> Bool {
  are_allowed(@crew, candidates) and every each in candidates { each.days.is_within(@changed) }
}

// The room that a judge works in.
internal type Scratch { scan: Scan, sums: WindowSums }

internal fn Scratch.new() -> Scratch { Scratch { scan: Scan.new(), sums: WindowSums.new() } }

// Gets ready for about that many candidates, whose days are all within `changed`.
internal fn Judge.new(crew: Crew, rules: [Rule], changed: Stretch, candidates: Int) -> Judge {
  claim identical(result.crew, crew) and result.rules == rules and result.changed == changed

  headroom = if is_headroom_worthwhile(crew, rules, changed, candidates) {
    some(Headroom.of(crew, rules, changed))
  } else {
    none
  }

  short_rests = if are_short_rests_worthwhile(crew, changed.from, candidates) {
    some(find_short_rests(crew, rules, changed.from))
  } else {
    none
  }

  Judge { crew, rules, changed: proof_only(changed), headroom, short_rests }
}

// The short windows are the cheapest to test, so the other steps get only the swaps that those
// leave.
internal fn Judge.verdicts(
  self,
  candidates: [Candidate],
  untested: Untested,
  edit scratch: Scratch,
) -> List<Verdict> {
  spec is_ready = @is_ready_for(candidates)
    and (untested is :both_spans
      or every each in candidates { each.needs_only_second(@crew, @rules) })
  claim result.size == candidates.size
  claim if is_ready {
    every at, each in candidates { result[at] == each.verdict(@crew, @rules) }
  }

  var verdicts = @short_window_verdicts(candidates, untested, edit scratch)
  if @rules.is_empty() { return verdicts }

  left = legal_positions(verdicts)
  @refuse_by_long_windows(candidates, left, edit scratch.scan, edit verdicts)
  @refuse_longer_runs(candidates, left, edit scratch.scan, edit verdicts)

  prove every at, each in candidates {
    if is_ready and verdicts[at] is not :breaks_a_rule { not each.is_harmful(@crew, @rules) }
  } by {
    keeping_is_harmless(@crew, @rules, each)
  }

  @mark_unchecked(candidates, left, edit verdicts)
  verdicts
}

// These are picked out with no branch, since it would be hard to predict.
inline fn legal_positions(verdicts: [Verdict]) -> List<Size> {
  claim every at in result { verdicts.get(at) == :legal }
  claim every at, verdict in verdicts { verdict is not :legal or result.has(at) }

  var left = List.filled(verdicts.size, Size(0)), count = 0
  for at, verdict in verdicts {
    // Every position is stored, and the next one overwrites it unless it was legal.
    invariant every each in left[..count] { verdicts.get(each) == :legal }

    left[count] = at
    count += Int(verdict is :legal)
  }

  left.truncate(count)
  left
}

// Filters positions in the same way, with no branch.
inline fn pick(positions: [Size], is_wanted: fn(Size) -> Bool) -> List<Size> {
  claim every at in result { positions.has(at) }
  claim every at in positions { result.has(at) or not is_wanted(at) }

  var picked = List.filled(positions.size, Size(0)), count = 0
  for done, at in positions {
    invariant every each in positions[..done] { picked[..count].has(each) or not is_wanted(each) }

    picked[count] = at
    count += Int(is_wanted(at))
  }

  picked.truncate(count)
  picked
}

// Marks the candidates at some positions that are legal so far, but are a risk to an unchecked
// window.
fn Judge.mark_unchecked(
  self,
  candidates: [Candidate],
  positions: [Size],
  edit verdicts: [Verdict],
) {
  spec is_ready = are_allowed(@crew, candidates) and verdicts.size == candidates.size
  claim if is_ready {
    @has_marked_unchecked(old verdicts, verdicts, candidates, positions)
  }

  longest = @rules.max_by(rule => rule.window) else return
  for done, at in positions {
    invariant if is_ready {
      @has_marked_unchecked(old verdicts, verdicts, candidates, positions[..done])
    }

    swap = candidates[at]
    newer = max(@crew.known(swap.person).from, @crew.known(swap.partner).from)
    if swap.days.hull().from >= newer + longest.window - 1 { continue }
    if verdicts[at] is :legal and @is_unchecked(swap) { verdicts[at] = :unchecked }
  }
}

spec fn Judge.has_marked_unchecked(
  self,
  before: [Verdict],
  after: [Verdict],
  candidates: [Candidate],
  positions: [Size],
) -> Bool {
  after.size == before.size and before.size == candidates.size and every at, verdict in after {
    if before[at] is :legal and positions.has(at) and candidates[at].is_unchecked(@crew, @rules) {
      verdict is :unchecked
    } else {
      verdict == before[at]
    }
  }
}

fn Judge.is_unchecked(self, candidate: Candidate) -> Bool {
  spec is_allowed = @crew.can_swap(candidate.person, candidate.partner, candidate.days)
  claim if is_allowed { result == candidate.is_unchecked(@crew, @rules) }

  first = candidate.days.hull().from
  for half, side in candidate.sides() {
    invariant if is_allowed {
      every earlier in candidate.sides()[..half] {
        every rule in @rules { not is_unseen_risk(@crew, rule, earlier) }
      }
    }

    known = @crew.known(side.taker)
    for done, rule in @rules {
      invariant if is_allowed {
        every each in @rules[..done] { not is_unseen_risk(@crew, each, side) }
      }

      if first < rule.unchecked_ends(known).to
          and first_unseen_risk(@crew, rule, side) is not none {
        return true
      }
    }
  }

  false
}

// Returns the first day on which taking the giver's duty is a risk to an unchecked window.
internal fn first_unseen_risk(crew: Crew, rule: Rule, side: Side) -> Int? {
  claim if crew.allows(side) { (result is not none) == is_unseen_risk(crew, rule, side) }
  claim if crew.allows(side) and result is some(day) {
    is_risk_on(crew, rule, side, day)
      and day < crew.first_known(side.taker) + rule.window - 1
      and every earlier in 0..day { not is_risk_on(crew, rule, side, earlier) }
  }

  end = rule.unchecked_ends(crew.known(side.taker)).to
  SwapDays { first, second } = side.swapped
  in_first = first_risk(crew, rule, side, first, end)
  first_risk(crew, rule, side, second, in_first else end) else in_first
}

// Returns the first day of one of the swap's spans that's a risk, and comes before `end`.
inline fn first_risk(crew: Crew, rule: Rule, side: Side, days: Stretch, end: Int) -> Int? {
  spec is_swapped =
    crew.allows(side) and (days == side.swapped.first or days == side.swapped.second)
  claim if is_swapped and result is some(day) {
    days.has(day) and day < end and is_risk_on(crew, rule, side, day)
  }

  claim if is_swapped {
    every day in days.from..min(days.to, result else end) { not is_risk_on(crew, rule, side, day) }
  }

  for day in days.from..min(days.to, end) {
    invariant if is_swapped {
      every earlier in days.from..day { not is_risk_on(crew, rule, side, earlier) }
    }

    if rule.risks.has(crew.duty(side.taker, day), crew.duty(side.giver, day)) { return day }
  }

  none
}

internal spec fn is_risk_on(crew: Crew, rule: Rule, side: Side, day: Int) -> Bool {
  claim not result or (side.swapped.has(day) and crew.is_known(side.taker, day))

  rule.is_risk_on(crew.history(side.taker), crew.history_after(side), day)
}
