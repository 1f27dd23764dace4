// A run can be longer than any window, so a swap can add to its start and worsen a window that's
// far off. That takes a rest that was too short already. This picks out the swaps that might.
part of judging

// Refuses those of the candidates at some positions that lengthen a run whose rest is too short,
// under a rule with a short window. Those candidates worsen no short window by its own days.
fn Judge.refuse_longer_runs(
  self,
  candidates: [Candidate],
  positions: [Size],
  edit scan: Scan,
  edit verdicts: [Verdict],
) {
  spec is_ready = @is_ready_for(candidates)
    and verdicts.size == candidates.size
    and every at in positions {
      candidates.get(at) is some(each) and each.keeps_short_windows(@crew, @rules)
    }

  claim if is_ready { @only_refuses(old verdicts, verdicts, candidates) }
  claim if is_ready {
    every at in positions {
      every rule in @rules {
        not rule.is_short() or is_settled(verdicts, @crew, rule, candidates, at)
      }
    }
  }

  suspects = pick(positions, at => @may_have_short_rest(candidates[at]))
  for done, rule in @rules {
    invariant if is_ready {
      every at in positions {
        every each in @rules[..done] {
          not each.is_short() or is_settled(verdicts, @crew, each, candidates, at)
        }
      }
    }

    if not rule.is_short() { continue }
    prove every at in positions {
      if is_ready {
        candidates[at].keeps(@crew, rule)
          or (suspects.has(at) and candidates[at].joins_run(@crew, rule))
      }
    } by {
      short_rule_is_kept(self, rule, candidates[at])
    }

    duties = rule.run_duties() else continue
    to_scan = suspects.filter(at => {
      swap = candidates[at]
      may_join_run(@crew, duties, swap, swap.days.first)
        or may_join_run(@crew, duties, swap, swap.days.second)
    })

    @refuse_by_scan(rule, room: none, candidates, to_scan, edit scan, edit verdicts)
  }
}

// Whether none of the person's duties, from that day on, comes too soon after a run. Only the rules
// with short windows count.
spec fn keeps_rests(crew: Crew, rules: [Rule], person: Int, from: Int) -> Bool {
  every rule in rules {
    every last in from..crew.days {
      if rule.is_short() and rule.run_duties() is not none {
        not rule.breaks(crew.history(person), last)
      }
    }
  }
}

// Whether each person who has a duty that comes too soon is flagged.
spec fn flags_short_rests(flags: [Bool], crew: Crew, rules: [Rule], from: Int) -> Bool {
  every person, is_flagged in flags { is_flagged or keeps_rests(crew, rules, person, from) }
}

// Roughly what looking for a joined run in one candidate costs, in words of one person's days.
const words_per_candidate = 4

// Whether scanning the whole crew once costs less than looking at that many candidates.
fn are_short_rests_worthwhile(crew: Crew, from: Day, candidates: Int) -> Bool {
  i128(crew.size) * (crew.days - from + word_days)
    < i128(candidates) * words_per_candidate * word_days
}

// Says for each person whether a duty of theirs, from that day on, comes too soon after a run.
simd fn find_short_rests(crew: Crew, rules: [Rule], from: Day) -> List<Bool> {
  claim result.size >= crew.size and flags_short_rests(result, crew, rules, from)

  var flags = List<Bool>(), scan = Scan.new()
  for group in 0..crew.group_count() {
    invariant flags.size == group * lanes and flags_short_rests(flags, crew, rules, from)

    var broken: u64 = 0
    for done, rule in rules {
      invariant every lane in 0..lanes {
        has_bit(broken, lane) or keeps_rests(crew, rules[..done], group * lanes + lane, from)
      }

      if not rule.is_short() or rule.run_duties() is none { continue }
      start = max(from - rule.lead(), 0)
      scan.mark_broken(
        rule,
        start,
        (crew.days - start).ceil_div(word_days),
        day => crew.duties_from(group, day),
        proof_only(crew.readings(group)),
      )
      prove every lane in 0..lanes {
        every last in from..crew.days {
          if rule.breaks(crew.history(group * lanes + lane), last) {
            last >= start and has_mark(scan.marks, lane, last - start)
          }
        }
      }

      broken |= scan.marked_lanes()
    }

    for lane in 0..lanes { flags.push((broken >> lane) & 1 == 1) }
  }

  flags
}

// Anyone may have one, if the crew wasn't scanned for them.
inline fn Judge.may_have_short_rest(self, swap: Candidate) -> Bool {
  flags = @short_rests else return true
  (ours, theirs) = (flags[swap.person], flags[swap.partner])
  ours or theirs
}

// Whether either of them gains one of the duties on one of the days, and already has one on the
// next.
spec fn Candidate.joins_run_in(self, crew: Crew, duties: DutySet, days: Stretch) -> Bool {
  any side in @sides() {
    any day in days.from..days.to {
      joins_run(crew.history(side.taker), crew.history_after(side), duties, day)
    }
  }
}

spec fn Candidate.joins_run(self, crew: Crew, rule: Rule) -> Bool {
  rule.run_duties() is some(duties)
    and (@joins_run_in(crew, duties.set, @days.first)
      or @joins_run_in(crew, duties.set, @days.second))
}

// Says whether one of a swap's spans might add to the start of either person's run. A word's last
// day is taken to have a run after it.
inline fn may_join_run(crew: Crew, duties: Selector, swap: Candidate, days: Stretch) -> Bool {
  spec is_swapped = crew.can_swap(swap.person, swap.partner, swap.days)
    and (days == swap.days.first or days == swap.days.second)
  claim if is_swapped and not result { not swap.joins_run_in(crew, duties.set, days) }

  for at in days.first_word()..days.end_word() {
    invariant if is_swapped {
      every side in swap.sides() {
        every day in days.from..min(days.to, at * word_days) {
          not joins_run(crew.history(side.taker), crew.history_after(side), duties.set, day)
        }
      }
    }

    (ours, theirs) =
      (crew.word(swap.person, at).select(duties), crew.word(swap.partner, at).select(duties))
    joined = ((theirs & before_runs(ours)) | (ours & before_runs(theirs))) & mask_of(days, at)
    if joined != 0 { return true }
    prove every side in swap.sides() {
      every day in max(days.from, at * word_days)..min(days.to, at * word_days + 64) {
        if is_swapped {
          not joins_run(crew.history(side.taker), crew.history_after(side), duties.set, day)
        }
      }
    } by {
      prove not has_bit(joined, day - at * word_days)
    }
  }

  false
}

// Returns the clear bits that have a set one next, or the word's end.
inline fn before_runs(word: u64) -> u64 {
  claim every bit in 0..64 {
    has_bit(result, bit) == (not has_bit(word, bit) and (bit == 63 or has_bit(word, bit + 1)))
  }

  ~(word | (~word >> 1))
}
