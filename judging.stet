// Judges thousands of swaps at once. Rules with short windows are tested together, on a word of
// days around each swap. The others are scanned, for just the people who might break them.

part short_windows, long_windows

import ./crew { Crew, Gathered, LaneDays, Side, SwapDays, SwapLanes, mask_of }
import ./history { Switch }
import ./marks { Counts, Duties, Lane, Marks, has_mark, lanes, marked_lanes }
import ./rule {
  Breaches, Excerpts, Pair, Rule, Scan, differ_only_on, gain_goes_on, risk_is_a_gain,
  shows_switches, worse_window_has_risk, worse_window_lacks_room,
}
import ./span { Day, Stretch }
import ./sums { WindowSums }
import ./word { bits_between, word_days }

// An unchecked swap breaks nothing that's known, but is a risk to a window that reaches before
// someone's history.
pub type Verdict = legal | unchecked | breaks_a_rule

// A swap whose people are on the roster, and whose days are known for both.
internal data Candidate { person: Size, partner: Size, days: SwapDays }

internal inline fn Candidate.sides(self) -> [Side; 2] {
  [
    Side { taker: @person, giver: @partner, swapped: @days },
    Side { taker: @partner, giver: @person, swapped: @days },
  ]
}

// Whether the swap breaks the window that ends on that day, or makes it worse, for either of them.
internal spec fn Candidate.worsens(self, crew: Crew, rule: Rule, last: Int) -> Bool {
  any side in @sides() {
    rule.worsens(crew.history(side.taker), crew.history_after(side), last)
  }
}

internal spec fn Candidate.is_harmful(self, crew: Crew, rules: [Rule]) -> Bool {
  any rule in rules {
    any last: Int { @worsens(crew, rule, last) }
  }
}

// Whether the side worsens none of the rule's windows.
internal spec fn keeps(crew: Crew, rule: Rule, side: Side) -> Bool {
  rule.is_kept(crew.history(side.taker), crew.history_after(side))
}

internal spec fn Candidate.keeps(self, crew: Crew, rule: Rule) -> Bool {
  keeps(crew, rule, @sides()[0]) and keeps(crew, rule, @sides()[1])
}

internal spec fn are_allowed(crew: Crew, candidates: [Candidate]) -> Bool {
  every each in candidates { crew.can_swap(each.person, each.partner, each.days) }
}

// Which of each candidate's spans have short windows that still need testing.
internal type Untested = both_spans | second_span

internal type Judge {
  internal readonly crew: read Crew,
  internal readonly rules: [Rule],
  internal readonly changed: ProofOnly<Stretch>,
  headroom: Headroom,
}
  claim @headroom.is_safe(@crew, @rules, @changed)

// Whether the swaps can be made, and have only the days that the judge was made for.
internal spec fn Judge.is_ready_for(self, candidates: [Candidate]) -> Bool {
  are_allowed(@crew, candidates) and every each in candidates { each.days.is_within(@changed) }
}

// The room that a judge works in.
internal type Scratch { scan: Scan, sums: WindowSums }

internal fn Scratch.new() -> Scratch { Scratch { scan: Scan.new(), sums: WindowSums.new() } }

// Gets ready for about that many candidates, whose days are all within `changed`.
internal fn Judge.new(crew: Crew, rules: [Rule], changed: Stretch, candidates: Int) -> Judge {
  claim identical(result.crew, crew) and result.rules == rules and result.changed == changed

  var headroom = Headroom { weights: List.filled(rules.size, List<Int>()), days: [] }

  // Headroom takes a scan of the whole crew, which only pays if it saves scanning many candidates.
  var for_crew = 0, for_each = 0
  for rule in rules {
    if rule.is_short() { continue }
    for_crew += rule.ends_around(changed, crew.days).size() + rule.window
    for_each += 8 * rule.window
  }

  if i128(crew.size) * for_crew < i128(candidates) * for_each {
    headroom = Headroom.of(crew, rules, changed)
  }

  Judge { crew, rules, changed: proof_only(changed), headroom }
}

internal fn Judge.verdicts(
  self,
  candidates: [Candidate],
  untested: Untested,
  edit scratch: Scratch,
) -> List<Verdict> {
  var verdicts = @short_breaches(candidates, untested, edit scratch)
    .map(broken => if broken.is_any() { Verdict.breaks_a_rule } else { :legal })

  // Those that are left are picked out with no branch, since it would be hard to predict.
  longest = @rules.max_by(rule => rule.window) else return verdicts
  var left = List.filled(candidates.size, Size(0)), count = 0
  for at, verdict in verdicts {
    left[count] = at
    count += Int(verdict is :legal)
  }

  var heavy = List<Size>()
  safe_days = @headroom.days[..]
  for at in left[..count] {
    Candidate { person, partner, days } = candidates[at]
    safe = min(safe_days.get(person) else 0, safe_days.get(partner) else 0)
    if days.first.size() + days.second.size() > safe { heavy.push(at) }

    newer = max(@crew.known(person).from, @crew.known(partner).from)
    if days.hull().from < newer + longest.window - 1 and @is_unchecked(candidates[at]) {
      verdicts[at] = :unchecked
    }
  }

  if not longest.is_short() {
    @refuse_long_breaches(candidates, heavy, edit scratch.scan, edit verdicts)
  }

  verdicts
}

fn Judge.is_unchecked(self, candidate: Candidate) -> Bool {
  first = candidate.days.hull().from
  for side in candidate.sides() {
    known = @crew.known(side.taker)
    for rule in @rules {
      if first < rule.unchecked_ends(known).to
          and first_unseen_risk(@crew, rule, side) is not none {
        return true
      }
    }
  }

  false
}

// Returns the first day on which taking the giver's duty is a risk to an unchecked window.
internal fn first_unseen_risk(crew: Crew, rule: Rule, side: Side) -> Int? {
  unchecked = rule.unchecked_ends(crew.known(side.taker))
  var first: Int? = none
  for days in [side.swapped.first, side.swapped.second] {
    for day in days.from..min(min(days.to, unchecked.to), first else days.to) {
      if rule.risks.has(crew.duty(side.taker, day), crew.duty(side.giver, day)) {
        first = day
        break
      }
    }
  }

  first
}
