// Judges thousands of swaps at once. For each rule, it cuts out just the days around each change
// that's a risk to that rule, and tests those excerpts side by side.
part of crewrest

// An unchecked swap breaks nothing that's known, but is a risk to a window that reaches before
// someone's history.
pub type Verdict = legal | unchecked | breaks_a_rule

// Judges each swap by itself, against the roster as it stands. `check_swap` gives the reasons.
pub fn Roster.judge_swaps(self, rules: [Rule], swaps: [Swap]) -> List<Verdict> fails Problem {
  @judge(rules, swaps.map(swap => @candidate(swap)))
}

// One person's side of a swap. The windows to be tested are those that have any of `days`, which
// may be just one of the swap's spans.
data Handover { side: Side, days: Stretch }

// Returns the first day that has to be read to test a rule.
inline fn Handover.start(self, limit: Rule) -> Int { max(@days.from - limit.lead(), 0) }

fn Roster.judge(self, rules: [Rule], candidates: [Candidate]) -> List<Verdict> {
  var verdicts = List.filled(candidates.size, Verdict.legal)
  @each_short_breach(rules, candidates, (at, _, _, _) => { verdicts[at] = :breaks_a_rule })
  var changed = Stretch { from: @crew.days, to: 0 }, scan = Scan.new()
  for each in candidates { changed = changed.hull(each.days.hull()) }
  for limit in rules {
    if limit.is_short() { continue }
    headroom = @headroom(limit, changed, candidates.size, edit scan)
    @refuse_long_breaches(limit, headroom, candidates, edit scan, edit verdicts)
  }

  @mark_unchecked(rules, candidates, edit verdicts)
  verdicts
}

// Cuts out the days around each span of the candidates, and tests the rules with short windows on
// them. For each excerpt with a breach, `visit` gets its candidate's position, its first day, and
// the last and first days of the broken windows.
simd fn Roster.each_short_breach(
  self,
  rules: [Rule],
  candidates: [Candidate],
  visit: fn(Size, Int, u64, u64),
) {
  var lead = -1, end = 0
  for each in rules {
    if not each.is_short() { continue }
    lead = max(lead, each.window - 1)
    end = max(end, @crew.days + each.overhang())
  }

  if lead < 0 { return }
  var sums = WindowSums.new()
  var excerpts = Excerpts { ours: Duties {}, theirs: Duties {}, swapped: Marks {} }
  var owners = counts_of(_ => 0), starts = counts_of(_ => 0)
  var our_first = counts_of(_ => 0), their_first = counts_of(_ => 0)
  var next = 0, is_second = false, start = 0, is_continued = false
  while next < candidates.size {
    var count = 0
    while count < lanes and next < candidates.size {
      each = candidates[next]
      days = if is_second { each.days.second } else { each.days.first }
      if not is_continued { start = max(days.from - lead, 0) }
      excerpts.ours.set_word(count, @crew.word_from(each.person, start))
      excerpts.theirs.set_word(count, @crew.word_from(each.partner, start))
      excerpts.swapped.words[count] = each.days.mask_from(start)
      our_first[count] = @crew.known(each.person).from
      their_first[count] = @crew.known(each.partner).from
      owners[count] = next
      starts[count] = start
      count += 1

      is_continued = start + word_days < min(days.to + lead, end)
      if is_continued {
        start += word_days - lead
      } else if is_second or each.days.second.is_empty() {
        (next, is_second) = (next + 1, false)
      } else {
        is_second = true
      }
    }

    excerpts.ours.known =
      Marks.of(k => bits_between(our_first[k] - starts[k], @crew.days - starts[k]))
    excerpts.theirs.known =
      Marks.of(k => bits_between(their_first[k] - starts[k], @crew.days - starts[k]))
    Breaches { last_days, first_days } = excerpts.breaches(rules, edit sums)
    each_lane(last_days.marked_lanes() & bits_between(0, count), lane => {
      visit(owners[lane], starts[lane], last_days.words[lane], first_days.words[lane])
    })
  }
}

// Returns how much weight each person could gain on the changed days, and be sure to keep the rule.
// That takes a scan of the whole crew, so with only a few candidates, it gives everyone none.
simd fn Roster.headroom(
  self,
  limit: Rule,
  changed: Stretch,
  candidates: Int,
  edit scan: Scan,
) -> List<Counts> {
  ends = limit.ends_around(changed, @crew.days)
  if @crew.size * (ends.size() + limit.window) > 8 * candidates * limit.window {
    return List.filled(@crew.group_count(), counts_of(_ => 0))
  }

  List.filled_by(
    @crew.group_count(),
    group => scan.headroom(limit, ends, day => @crew.duties_from(group, day)),
  )
}

// Scans just the sides of the candidates that gain more than the taker's headroom.
simd fn Roster.refuse_long_breaches(
  self,
  limit: Rule,
  headroom: [Counts],
  candidates: [Candidate],
  edit scan: Scan,
  edit verdicts: [Verdict],
) {
  var at_risk = List<Handover>(), owners = List<Size>()
  heaviest = limit.heaviest()
  for at, each in candidates {
    most = min(each.days.first.size() + each.days.second.size(), limit.window) * heaviest
    for (taker, giver) in [(each.person, each.partner), (each.partner, each.person)] {
      room = headroom[taker / lanes][taker % lanes]
      if most <= room or verdicts[at] is :breaks_a_rule { continue }
      side = Side { taker, giver, swapped: each.days }
      SwapDays { first, second } = each.days
      spans = [(first, @gain(limit, side, first)), (second, @gain(limit, side, second))]
      if spans[0].1 + spans[1].1 <= room { continue }
      for (days, gain) in spans {
        if gain == 0 { continue }
        at_risk.push(Handover { side, days })
        owners.push(at)
      }
    }
  }

  for from in 0..at_risk.size by lanes {
    @scan_handovers(limit, at_risk[from..].first_items(lanes), edit scan)
    scan.each_marked_lane(lane => { verdicts[owners[from + lane]] = :breaks_a_rule })
  }
}

inline fn Roster.gain(self, limit: Rule, side: Side, days: Stretch) -> i128 {
  var gain: i128 = 0
  @crew.each_word(side.taker, side.giver, days, (own, given, mask) => {
    gain += limit.gain(own, given, mask)
  })

  gain
}

fn Roster.mark_unchecked(self, rules: [Rule], candidates: [Candidate], edit verdicts: [Verdict]) {
  longest = rules.max_by(each => each.window) else return
  for at, each in candidates {
    if verdicts[at] is :breaks_a_rule { continue }
    first = each.days.hull().from
    for (taker, giver) in [(each.person, each.partner), (each.partner, each.person)] {
      if first >= longest.unchecked_ends(@crew.known(taker)).to { continue }
      side = Side { taker, giver, swapped: each.days }
      if rules.any(limit => @first_unseen_risk(side, limit) is not none) {
        verdicts[at] = :unchecked
      }
    }
  }
}

// Marks the windows that each handover breaks or makes worse, in a lane that begins on its `start`.
simd fn Roster.scan_handovers(self, limit: Rule, handovers: [Handover], edit scan: Scan) {
  require handovers.size <= lanes

  size = @crew.days
  var days = 0
  for each in handovers {
    days = max(days, limit.ends_around(each.days, size).to - each.start(limit))
  }

  scan.mark_newly_broken(limit, days.ceil_div(word_days), offset => {
    var before = Duties {}, after = Duties {}
    for lane, each in handovers {
      day = each.start(limit) + offset
      own = @crew.word_from(each.side.taker, day)
      before.set_word(lane, own)
      before.known.words[lane] = bits_between(@crew.known(each.side.taker).from - day, size - day)

      // The mask has both spans, since the other one may be in the same windows.
      swapped = each.side.swapped.mask_from(day)
      after.set_word(
        lane,
        if swapped == 0 { own } else { own.taking(@crew.word_from(each.side.giver, day), swapped) },
      )
    }

    (before, Duties { ..after, known: before.known })
  })
}
