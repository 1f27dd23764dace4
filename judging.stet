// Judges thousands of swaps at once. For each rule, it cuts out just the days around each change
// that's a risk to that rule, and tests those excerpts side by side.
part of crewrest

// An unchecked swap breaks nothing that's known, but is a risk to a window that reaches before
// someone's history.
pub type Verdict = legal | unchecked | breaks_a_rule

// Judges each swap by itself, against the roster as it stands. `check_swap` gives the reasons.
pub fn Roster.judge_swaps(self, rules: [Rule], swaps: [Swap]) -> List<Verdict> fails Problem {
  @judge(rules, swaps.map(swap => @candidate(swap)))
}

// One person's side of a swap. The windows to be tested are those that have any of `days`, which
// may be just one of the swap's spans.
data Handover { side: Side, days: Stretch }

// Returns the first day that has to be read to test a rule.
inline fn Handover.start(self, limit: Rule) -> Int { max(@days.from - limit.lead(), 0) }

fn Roster.judge(self, rules: [Rule], candidates: [Candidate]) -> List<Verdict> {
  var verdicts = List.filled(candidates.size, Verdict.legal), scan = Scan.new()
  var handovers = List<(Size, Handover, Changes)>()
  for at, each in candidates {
    for days in [each.days.first, each.days.second] {
      if days.is_empty() { continue }
      for (taker, giver) in [(each.person, each.partner), (each.partner, each.person)] {
        handover = Handover { side: Side { taker, giver, swapped: each.days }, days }
        handovers.push((at, handover, @changes(handover)))
      }
    }
  }

  // Short windows are the cheapest, and what they refuse needs no more testing.
  var at_risk = List<Handover>(), owners = List<Size>()
  for each in rules.sorted_by(each => each.window) {
    at_risk.clear()
    owners.clear()
    for (at, handover, changes) in handovers {
      if not changes.has_any(each.risks) or verdicts[at] is :breaks_a_rule { continue }
      at_risk.push(handover)
      owners.push(at)
      if @first_unseen_risk(handover.side, each) is not none { verdicts[at] = :unchecked }
    }

    for first in 0..at_risk.size by lanes {
      @scan_handovers(each, at_risk[first..].first_items(lanes), edit scan)
      scan.each_marked_lane(lane => { verdicts[owners[first + lane]] = :breaks_a_rule })
    }
  }

  verdicts
}

fn Roster.changes(self, handover: Handover) -> Changes {
  var changes = no_changes
  for day in handover.days.from..handover.days.to {
    changes.add(@crew.duty(handover.side.taker, day), @crew.duty(handover.side.giver, day))
  }

  changes
}

// Marks the windows that each handover breaks or makes worse, in a lane that begins on its `start`.
simd fn Roster.scan_handovers(self, limit: Rule, handovers: [Handover], edit scan: Scan) {
  require handovers.size <= lanes

  size = @crew.days
  var days = 0
  for each in handovers {
    days = max(days, limit.ends_around(each.days, size).to - each.start(limit))
  }

  scan.mark_newly_broken(limit, days.ceil_div(word_days), offset => {
    var before = Duties {}, after = Duties {}
    for lane, each in handovers {
      day = each.start(limit) + offset
      own = @crew.word_from(each.side.taker, day)
      before.set_word(lane, own)
      before.known.words[lane] = bits_between(@crew.known(each.side.taker).from - day, size - day)

      // The mask has both spans, since the other one may be in the same windows.
      swapped = each.side.swapped.mask_from(day)
      after.set_word(
        lane,
        if swapped == 0 { own } else { own.taking(@crew.word_from(each.side.giver, day), swapped) },
      )
    }

    (before, Duties { ..after, known: before.known })
  })
}
