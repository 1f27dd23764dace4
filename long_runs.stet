// A run can be longer than any window, so a swap can add to its start and worsen a window that's
// far off. That takes a rest that was too short already. This picks out the swaps that might.
part of judging

// Whether none of the person's duties, from that day on, comes too soon after a run. Only the rules
// with short windows count.
spec fn is_rested(crew: Crew, rules: [Rule], person: Int, from: Int) -> Bool {
  every rule in rules {
    every last in from..crew.days {
      if rule.is_short() and rule.run_duties() is not none {
        not rule.breaks(crew.history(person), last)
      }
    }
  }
}

// Whether it's right about those that it calls rested. It may leave anyone out.
spec fn are_rested(rested: [Bool], crew: Crew, rules: [Rule], from: Int) -> Bool {
  every person, each in rested { not each or is_rested(crew, rules, person, from) }
}

simd fn find_rested(crew: Crew, rules: [Rule], from: Day) -> List<Bool> {
  claim are_rested(result, crew, rules, from)

  var rested = List<Bool>(), scan = Scan.new()
  for group in 0..crew.group_count() {
    var broken: u64 = 0
    for rule in rules {
      if not rule.is_short() or rule.run_duties() is none { continue }
      start = max(from - rule.lead(), 0)
      scan.mark_broken(
        rule,
        start,
        (crew.days - start).ceil_div(word_days),
        day => crew.duties_from(group, day),
        proof_only(crew.readings(group)),
      )
      broken |= scan.marked_lanes()
    }

    for lane in 0..lanes { rested.push((broken >> lane) & 1 == 0) }
  }

  rested
}

// Whether the taker gains one of the duties on that day, and already has one on the next.
spec fn joins_run(crew: Crew, duties: DutySet, side: Side, day: Int) -> Bool {
  before = crew.history(side.taker)
  crew.history_after(side).has(duties, day)
    and not before.has(duties, day)
    and before.has(duties, day + 1)
}

// Says whether one of a swap's spans might add to the start of either person's run. A word's last
// day is taken to have a run after it.
inline fn may_join_run(crew: Crew, duties: Selector, swap: Candidate, days: Stretch) -> Bool {
  claim if crew.can_swap(swap.person, swap.partner, swap.days) and not result {
    every side in swap.sides() {
      every day in days.from..days.to { not joins_run(crew, duties.set, side, day) }
    }
  }

  for at in days.from / word_days..days.to.ceil_div(word_days) {
    (ours, theirs) =
      (crew.word(swap.person, at).select(duties), crew.word(swap.partner, at).select(duties))
    if ((theirs & before_runs(ours)) | (ours & before_runs(theirs))) & mask_of(days, at) != 0 {
      return true
    }
  }

  false
}

// Returns the clear bits that have a set one next, or the word's end.
inline fn before_runs(word: u64) -> u64 {
  claim every bit in 0..64 {
    has_bit(result, bit) == (not has_bit(word, bit) and (bit == 63 or has_bit(word, bit + 1)))
  }

  ~(word | (~word >> 1))
}
