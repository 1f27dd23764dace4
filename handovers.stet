// Scans the days that people take in swaps, sixteen sides at a time. This works for any rule, and
// finds longer runs too, so it's what long windows, longer runs and a swap's report all end in.
part of judging

// Whether it's one of the judge's rules, and any room that's given for it is really there.
spec fn Judge.has_room(self, rule: Rule, room: [Int]?) -> Bool {
  @rules.has(rule)
    and if room is some(spare) { is_room(spare, @crew, rule, @changed) } else { true }
}

// Whether the verdicts are as they were, but for some that rightly refuse a swap.
spec fn Judge.only_refuses(
  self,
  before: [Verdict],
  after: [Verdict],
  candidates: [Candidate],
) -> Bool {
  after.size == before.size and before.size == candidates.size and every at, verdict in after {
    verdict == before[at]
      or (verdict is :breaks_a_rule and candidates[at].is_harmful(@crew, @rules))
  }
}

// Tests a rule on the candidates at some positions. It scans the sides that gain anything, or if
// it's given each person's `room`, just those that gain more than that.
simd fn Judge.refuse_by_scan(
  self,
  rule: Rule,
  room: [Int]?,
  candidates: [Candidate],
  positions: [Size],
  edit scan: Scan,
  edit verdicts: [Verdict],
) {
  proved require @has_room(rule, room)
  spec is_ready = @is_ready_for(candidates) and verdicts.size == candidates.size
  claim if is_ready { @only_refuses(old verdicts, verdicts, candidates) }
  claim if is_ready {
    every at in positions { is_settled(verdicts, @crew, rule, candidates, at) }
  }

  var at_risk = List<Handover>(), owners = List<Size>()
  for done, at in positions {
    invariant are_sides_of(at_risk, owners, candidates)
    invariant if is_ready {
      every each in positions[..done] {
        is_settled(verdicts, @crew, rule, candidates, each)
          or will_be_found(at_risk, owners, @crew, rule, each)
      }
    }

    if verdicts[at] is :breaks_a_rule { continue }
    for side in candidates[at].sides() {
      @add_handovers(rule, room, side, at, proof_only(candidates), edit at_risk, edit owners)
    }
  }

  spec before = verdicts
  for from in 0..at_risk.size by lanes {
    invariant if is_ready { @only_refuses(before, verdicts, candidates) }
    invariant if is_ready {
      every each in 0..min(from, at_risk.size) {
        if at_risk[each].finds(@crew, rule) { verdicts.get(owners[each]) == :breaks_a_rule }
      }
    }

    handovers = at_risk[from..].first_items(lanes)
    worsened = worsened_lanes(@crew, rule, handovers, edit scan)
    for lane in 0..handovers.size {
      invariant if is_ready { @only_refuses(before, verdicts, candidates) }
      invariant if is_ready {
        every each in 0..from + lane {
          if at_risk[each].finds(@crew, rule) { verdicts.get(owners[each]) == :breaks_a_rule }
        }
      }

      if (worsened >> lane) & 1 == 1 { verdicts[owners[from + lane]] = :breaks_a_rule }
    }
  }
}

// Whether a candidate is refused already, or keeps the rule.
spec fn is_settled(
  verdicts: [Verdict],
  crew: Crew,
  rule: Rule,
  candidates: [Candidate],
  at: Int,
) -> Bool {
  verdicts.get(at) == :breaks_a_rule
    or (candidates.get(at) is some(each) and each.keeps(crew, rule))
}

spec fn are_sides_of(handovers: [Handover], owners: [Size], candidates: [Candidate]) -> Bool {
  handovers.size == owners.size and every at, each in handovers {
    candidates.get(owners[at]) is some(owner) and owner.sides().has(each.side)
  }
}

spec fn will_be_found(
  handovers: [Handover],
  owners: [Size],
  crew: Crew,
  rule: Rule,
  owner: Int,
) -> Bool {
  any at, each in handovers { owners.get(at) == owner and each.finds(crew, rule) }
}

// Adds the spans that need a scan, for one rule, on one side of a candidate.
inline fn Judge.add_handovers(
  self,
  rule: Rule,
  room: [Int]?,
  side: Side,
  owner: Size,
  candidates: ProofOnly<List<Candidate>>,
  edit at_risk: List<Handover>,
  edit owners: List<Size>,
) {
  proved require are_sides_of(at_risk, owners, candidates)
    and candidates.get(owner) is some(each)
    and each.sides().has(side)
  proved require @has_room(rule, room)
  claim are_sides_of(at_risk, owners, candidates)
    and (old at_risk).is_prefix_of(at_risk)
    and (old owners).is_prefix_of(owners)
  claim if @is_ready_for(candidates) {
    keeps(@crew, rule, side) or will_be_found(at_risk, owners, @crew, rule, owner)
  }

  SwapDays { first, second } = side.swapped
  spare = if room is some(weights) { weights[side.taker] } else { 0 }
  proof if @is_ready_for(candidates) { kept_unless_scanned(@crew, rule, side, @changed, spare) }
  if min(first.size() + second.size(), rule.window) * rule.heaviest() <= spare { return }
  (by_first, by_second) = (gain(@crew, rule, side, first), gain(@crew, rule, side, second))
  if by_first + by_second <= spare { return }
  if by_first > 0 {
    at_risk.push(Handover { side, days: first })
    owners.push(owner)
  }

  if by_second > 0 {
    at_risk.push(Handover { side, days: second })
    owners.push(owner)
  }
}

// A side that worsens a window gains more than its room, and a span that gains has a part in it.
proof fn kept_unless_scanned(crew: Crew, rule: Rule, side: Side, changed: Stretch, room: Int) {
  spec first = side.swapped.first
  spec second = side.swapped.second
  spec by_first = gained(crew, rule, side, first.from, first.to)
  spec by_second = gained(crew, rule, side, second.from, second.to)

  require crew.allows(side), side.swapped.is_within(changed)
  require rule.can_take(
    crew.history(side.taker),
    room,
    changed.from,
    rule.end_around(changed, crew.days),
  )

  spec is_scanned = by_first + by_second > room
    and (first.size() + second.size()) * rule.heaviest() > room
    and rule.window * rule.heaviest() > room
    and ((by_first > 0 and Handover { side, days: first }.finds(crew, rule))
      or (by_second > 0 and Handover { side, days: second }.finds(crew, rule)))
  claim keeps(crew, rule, side) or is_scanned

  spec before = crew.history(side.taker)
  spec after = crew.history_after(side)
  prove every last in before.first..crew.days + rule.overhang() {
    if rule.worsens(before, after, last) { is_scanned }
  } by {
    worsening_has_cause(rule, before, after, last)
    prove every day in before.first..last + 1 {
      if rule.is_worsened_by(before, after, day, last) and rule.is_risk_on(before, after, day) {
        is_scanned
      }
    } by {
      risk_is_a_gain(rule, before, after, if first.has(day) { first } else { second }, day)
      worse_window_lacks_room(rule, before, after, first, second, room, last)
    }
  }
}

// Returns a bit for each handover that worsens a window.
inline fn worsened_lanes(crew: Crew, rule: Rule, handovers: [Handover], edit scan: Scan) -> u64 {
  spec is_allowed = every each in handovers { crew.allows(each.side) }
  claim if is_allowed {
    every lane, each in handovers {
      if has_bit(result, lane) {
        any last: Int {
          rule.worsens(crew.history(each.side.taker), crew.history_after(each.side), last)
        }
      } else {
        not each.finds(crew, rule)
      }
    }
  }

  scan_handovers(crew, rule, handovers, edit scan)
  scan.marked_lanes()
}

internal spec fn gains_any(crew: Crew, rule: Rule, side: Side) -> Bool {
  SwapDays { first, second } = side.swapped
  gained(crew, rule, side, first.from, first.to) + gained(crew, rule, side, second.from, second.to)
    > 0
}

// Says whether any change on this side could break the rule.
internal fn is_risk(crew: Crew, rule: Rule, side: Side) -> Bool {
  claim if crew.allows(side) { result == gains_any(crew, rule, side) }

  gain(crew, rule, side, side.swapped.first) + gain(crew, rule, side, side.swapped.second) > 0
}

inline fn gain(crew: Crew, rule: Rule, side: Side, days: Stretch) -> i128 {
  spec is_swapped =
    crew.allows(side) and (days == side.swapped.first or days == side.swapped.second)
  claim if is_swapped { result == gained(crew, rule, side, days.from, days.to) }

  var total: i128 = 0
  for at in days.first_word()..days.end_word() {
    invariant if is_swapped {
      total == gained(crew, rule, side, days.from, min(days.to, at * word_days))
    }

    (own, given, mask) = (crew.word(side.taker, at), crew.word(side.giver, at), mask_of(days, at))
    proof if is_swapped {
      gain_goes_on(
        rule,
        crew.history(side.taker),
        crew.history_after(side),
        days,
        own,
        given,
        mask,
        at * word_days,
        64,
      )
    }

    total += rule.gain(own, given, mask)
  }

  total
}

spec fn gained(crew: Crew, rule: Rule, side: Side, from: Int, to: Int) -> Int {
  rule.gained(crew.history(side.taker), crew.history_after(side), from, to)
}

// One person's side of a swap. The windows to be tested are those that `days` could worsen, which
// may be just one of the swap's spans.
internal data Handover { side: Side, days: Stretch }

// Returns the first day that has to be read to test a rule.
internal inline fn Handover.start(self, rule: Rule) -> Int { max(@days.from - rule.lead(), 0) }

// Returns the day after the last that ends such a window. A run that goes on past these days is
// followed to its end.
inline fn Handover.end(self, crew: Crew, rule: Rule) -> Int {
  claim @is_over_by(result, crew, rule)

  to = if rule.run_duties() is some(duties) {
    crew.run_end(@side, duties, @days.to)
  } else {
    @days.to
  }

  rule.ends_around(Stretch { ..@days, to }, crew.days).to
}

// Whether the swap worsens the window that ends on `last`, and one of these days has a part in
// that.
internal spec fn Handover.finds_at(self, crew: Crew, rule: Rule, last: Int) -> Bool {
  any day in @days.from..@days.to {
    rule.is_worsened_by(crew.history(@side.taker), crew.history_after(@side), day, last)
  }
}

internal spec fn Handover.finds(self, crew: Crew, rule: Rule) -> Bool {
  any last in @days.from..crew.days + rule.overhang() { @finds_at(crew, rule, last) }
}

spec fn Handover.is_over_by(self, end: Int, crew: Crew, rule: Rule) -> Bool {
  every last in end..crew.days + rule.overhang() { not @finds_at(crew, rule, last) }
}

// A side of a swap, for a scan that begins on that day.
internal spec fn switch_of(crew: Crew, side: Side, origin: Int) -> Switch {
  Switch { before: crew.history(side.taker), after: crew.history_after(side), origin }
}

// Whether a lane marks only the windows that the side worsens, and all that the handover finds.
internal spec fn Handover.is_marked_in(
  self,
  marks: [Marks],
  lane: Int,
  crew: Crew,
  rule: Rule,
) -> Bool {
  (every at in 0..marks.size * word_days {
    if has_mark(marks, lane, at) {
      rule.worsens(crew.history(@side.taker), crew.history_after(@side), @start(rule) + at)
    }
  })
    and every last in @days.from..crew.days + rule.overhang() {
      if @finds_at(crew, rule, last) { has_mark(marks, lane, last - @start(rule)) }
    }
}

// Marks the windows that each handover breaks or makes worse, in a lane that begins on its `start`.
internal simd fn scan_handovers(crew: Crew, rule: Rule, handovers: [Handover], edit scan: Scan) {
  require handovers.size <= lanes
  spec is_allowed = every each in handovers { crew.allows(each.side) }
  claim if is_allowed {
    every lane, each in handovers { each.is_marked_in(scan.marks, lane, crew, rule) }
  }

  var swapped = SwapLanes.new(), starts: LaneDays = [0; lanes], longest = 0
  for lane, each in handovers {
    invariant every done in 0..lane {
      swapped.days(done) == handovers[done].side.swapped
        and starts[done] == handovers[done].start(rule)
        and handovers[done].is_over_by(starts[done] + longest, crew, rule)
    }

    // The mask has both spans, since the other one may be in the same windows.
    swapped.set(lane, each.side.swapped)
    starts[lane] = each.start(rule)
    longest = max(longest, each.end(crew, rule) - starts[lane])
  }

  scan.mark_newly_broken(
    rule,
    longest.ceil_div(word_days),
    offset => read_handovers(crew, handovers, swapped, starts, offset),
    proof_only(if is_allowed { switches_of(crew, handovers, starts) } else { [] }),
  )

  prove every lane, each in handovers {
    if is_allowed { each.is_marked_in(scan.marks, lane, crew, rule) }
  } by {
    scan_finds(crew, rule, each, scan.marks, lane)
  }
}

spec fn switches_of(crew: Crew, handovers: [Handover], starts: LaneDays) -> List<Switch> {
  opaque

  claim result.size == handovers.size
  claim every lane, each in result {
    each == switch_of(crew, handovers[lane].side, starts.get(lane) else 0)
  }

  range_list(0, handovers.size)
    .map(lane => switch_of(crew, handovers[lane].side, starts.get(lane) else 0))
}

// Returns each taker's duties before and after the swap, from that many days after their start.
inline fn read_handovers(
  crew: Crew,
  handovers: [Handover],
  swapped: SwapLanes,
  starts: LaneDays,
  offset: Int,
) -> BeforeAfter<Duties> {
  claim if handovers.size <= lanes
      and (every lane, each in handovers {
        crew.allows(each.side) and swapped.days(lane) == each.side.swapped
      }) {
    shows_switches(result, switches_of(crew, handovers, starts), offset)
  }

  var takers = Gathered.new(), givers = Gathered.new(), days: LaneDays = [0; lanes]
  from = Day(offset)
  for k in 0..lanes { days[k] = starts[k] + from }
  for lane, each in handovers {
    invariant lane <= lanes and every done in 0..lane {
      takers.holds(done, crew, handovers[done].side.taker, days[done])
    }

    takers.set(lane, crew, each.side.taker, days[lane])
  }

  before = takers.duties(crew, days)
  mask = swapped.masks_from(days)
  if marked_lanes(mask) == 0 { return BeforeAfter { before, after: before } }
  for lane, each in handovers {
    invariant lane <= lanes and every done in 0..lane {
      givers.holds(done, crew, handovers[done].side.giver, days[done])
    }

    givers.set(lane, crew, each.side.giver, days[lane])
  }

  given = givers.duties(crew, days)
  prove every lane, each in handovers {
    if crew.allows(each.side) and swapped.days(lane) == each.side.swapped {
      before.taking(given, mask).shows(lane, crew.history_after(each.side), days[lane])
    }
  } by {
    taking_shows_swap(crew, each.side, before, given, mask, lane, days[lane])
  }

  BeforeAfter { before, after: before.taking(given, mask) }
}

proof fn taking_shows_swap(
  crew: Crew,
  side: Side,
  own: Duties,
  given: Duties,
  mask: Marks,
  lane: Int,
  start: Int,
) {
  require crew.allows(side),
    own.shows(lane, crew.history(side.taker), start),
    given.shows(lane, crew.history(side.giver), start)
  require every bit in 0..64 { mask.has(lane, bit) == side.swapped.has(start + bit) }
  claim own.taking(given, mask).shows(lane, crew.history_after(side), start)
}

proof fn scan_finds(crew: Crew, rule: Rule, handover: Handover, marks: [Marks], lane: Int) {
  spec start = handover.start(rule)

  require rule.is_worse_in(marks, lane, switch_of(crew, handover.side, start))
  require handover.is_over_by(start + marks.size * word_days, crew, rule)

  claim handover.is_marked_in(marks, lane, crew, rule)
}
