// Judges thousands of swaps at once. For each rule, it cuts out just the days around each change
// that's a risk to that rule, and tests those excerpts side by side.
part of crewrest

// An unchecked swap breaks nothing that's known, but is a risk to a window that reaches before
// someone's history.
pub type Verdict = legal | unchecked | breaks_a_rule

// Judges each swap by itself, against the roster as it stands. `check_swap` gives the reasons.
pub fn Roster.judge_swaps(self, rules: [Rule], swaps: [Swap]) -> List<Verdict> fails Problem {
  @judge(rules, swaps.map(swap => @candidate(swap)))
}

// One person's side of one span of a candidate.
data Handover { candidate: Size, taker: Size, giver: Size, days: Stretch, changes: Changes }

fn Roster.judge(self, rules: [Rule], candidates: [Candidate]) -> List<Verdict> {
  var verdicts = List.filled(candidates.size, Verdict.legal)
  handovers = @handovers(candidates)
  var at_risk = List<Handover>()

  // Short windows are the cheapest, and what they refuse needs no more testing.
  for each in rules.sorted_by(each => each.window) {
    risks = each.risks()
    at_risk.clear()
    for handover in handovers {
      if not handover.changes.has_any(risks) or verdicts[handover.candidate] is :breaks_a_rule {
        continue
      }

      at_risk.push(handover)
      if first_unseen_risk(
        @people[handover.taker],
        @people[handover.giver],
        handover.days,
        each,
        risks,
      ) is not none {
        verdicts[handover.candidate] = :unchecked
      }
    }

    @refuse_breaches(each, candidates, at_risk, edit verdicts)
  }

  verdicts
}

fn Roster.handovers(self, candidates: [Candidate]) -> List<Handover> {
  var handovers = List<Handover>()
  for candidate, each in candidates {
    for days in [each.days.first, each.days.second] {
      if days.is_empty() { continue }
      var ours = no_changes, theirs = no_changes
      for day in days.from..days.to {
        our_duty = @people[each.person].duty(day)
        their_duty = @people[each.partner].duty(day)
        ours.add(our_duty, their_duty)
        theirs.add(their_duty, our_duty)
      }

      handovers.push(Handover {
        candidate,
        taker: each.person,
        giver: each.partner,
        days,
        changes: ours,
      })

      handovers.push(Handover {
        candidate,
        taker: each.partner,
        giver: each.person,
        days,
        changes: theirs,
      })
    }
  }

  handovers
}

// Tests the handovers a sheet at a time, and refuses the candidate of each that breaks the rule.
fn Roster.refuse_breaches(
  self,
  limit: Rule,
  candidates: [Candidate],
  handovers: [Handover],
  edit verdicts: [Verdict],
) {
  judged = Stretch { from: 0, to: @span.size() + limit.overhang() }
  var left = handovers
  while not left.is_empty() {
    decreases left.size

    (lanes, row_words) = next_sheet_size(left, limit, judged)
    var before = Duties { lanes, words: List.filled(lanes * row_words, Word {}) }
    var after = copy before
    for lane, handover in left[..lanes] {
      start = limit.around(handover.days).overlap(judged).from
      for at in 0..row_words {
        day = start + at * word_days
        own = @people[handover.taker].word_from(day)
        given = @people[handover.giver].word_from(day)
        before.words[at * lanes + lane] = own

        // The mask has both spans, since the other one may be in the same windows.
        after.words[at * lanes + lane] =
          own.taking(given, candidates[handover.candidate].days.mask_from(day))
      }
    }

    // An excerpt's first windows are cut short. That can hide a breach but never invent one, and
    // the windows that have any of the handover's days are all whole.
    broken = limit.newly_broken(before, after)
    for lane, handover in left[..lanes] {
      if broken.has_marks(lane) { verdicts[handover.candidate] = :breaks_a_rule }
    }

    left = left[lanes..]
  }
}

// Returns how many of the first handovers fit in one sheet, and the words in their longest excerpt.
fn next_sheet_size(handovers: [Handover], limit: Rule, judged: Stretch) -> (Int, Int) {
  require not handovers.is_empty()
  claim 1 <= result.0 <= handovers.size

  var row_words = 1, room = lanes_for(1)
  for lanes, handover in handovers {
    if lanes == room { return (lanes, row_words) }
    needed = limit.around(handover.days).overlap(judged).size().ceil_div(word_days)
    if needed > row_words {
      room = lanes_for(needed)
      if lanes >= room { return (lanes, row_words) }
      row_words = needed
    }
  }

  (handovers.size, row_words)
}
