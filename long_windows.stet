// Scans the rules with long windows, for just the people who gain more than they have to spare.
part of judging

// What people can take without a closer look at the long windows. For each long rule in order,
// `weights` has what each person could gain on the days that may change, and be sure to keep it. No
// swap of up to `days` days can gain more than that. Each list has everyone, or else nobody.
data Headroom { weights: List<List<Int>>, days: List<Int> }

simd fn Headroom.of(crew: Crew, rules: [Rule], changed: Stretch) -> Headroom {
  var weights = List<List<Int>>(), days = List.filled(crew.size, Int.max_value()), scan = Scan.new()
  for rule in rules {
    if rule.is_short() { continue }
    ends = rule.ends_around(changed, crew.days)
    var room = List<Int>()
    room.reserve(crew.group_count() * lanes)
    for group in 0..crew.group_count() {
      room.extend(
        scan.headroom(
          rule,
          ends,
          day => crew.duties_from(group, day),
          proof_only(crew.readings(group)),
        )
      )
    }

    heaviest = rule.heaviest()
    for person, edit safe in days {
      safe = min(safe, if heaviest == 1 { room[person] } else { room[person] / heaviest })
    }

    weights.push(room)
  }

  Headroom { weights, days }
}

// Tests the long windows of the candidates at some positions. It scans just the sides that gain
// more than the taker's headroom.
simd fn Judge.refuse_long_breaches(
  self,
  candidates: [Candidate],
  positions: [Size],
  edit scan: Scan,
  edit verdicts: [Verdict],
) {
  var at_risk = List<Handover>(), owners = List<Size>(), long_rule = 0
  for rule in @rules {
    if rule.is_short() { continue }
    at_risk.clear()
    owners.clear()
    for at in positions {
      if verdicts[at] is :breaks_a_rule { continue }
      SwapDays { first, second } = candidates[at].days
      most = min(first.size() + second.size(), rule.window) * rule.heaviest()
      for side in candidates[at].sides() {
        room = @headroom.weights[long_rule].get(side.taker) else 0
        if most <= room { continue }
        spans = [(first, gain(@crew, rule, side, first)), (second, gain(@crew, rule, side, second))]
        if spans[0].1 + spans[1].1 <= room { continue }
        for (days, gained) in spans {
          if gained == 0 { continue }
          at_risk.push(Handover { side, days })
          owners.push(at)
        }
      }
    }

    for from in 0..at_risk.size by lanes {
      scan_handovers(@crew, rule, at_risk[from..].first_items(lanes), edit scan)
      scan.each_marked_lane(lane => { verdicts[owners[from + lane]] = :breaks_a_rule })
    }

    long_rule += 1
  }
}

// Says whether any change on this side could break the rule.
internal fn is_risk(crew: Crew, rule: Rule, side: Side) -> Bool {
  gain(crew, rule, side, side.swapped.first) + gain(crew, rule, side, side.swapped.second) > 0
}

inline fn gain(crew: Crew, rule: Rule, side: Side, days: Stretch) -> i128 {
  spec is_swapped =
    crew.allows(side) and (days == side.swapped.first or days == side.swapped.second)
  claim if is_swapped { result == gained(crew, rule, side, days.from, days.to) }

  var total: i128 = 0
  for at in days.from / word_days..days.to.ceil_div(word_days) {
    invariant if is_swapped {
      total == gained(crew, rule, side, days.from, min(days.to, at * word_days))
    }

    (own, given, mask) = (crew.word(side.taker, at), crew.word(side.giver, at), mask_of(days, at))
    proof if is_swapped {
      gain_goes_on(
        rule,
        crew.history(side.taker),
        crew.history_after(side),
        days,
        own,
        given,
        mask,
        at * word_days,
        64,
      )
    }

    total += rule.gain(own, given, mask)
  }

  total
}

spec fn gained(crew: Crew, rule: Rule, side: Side, from: Int, to: Int) -> Int {
  rule.gained(crew.history(side.taker), crew.history_after(side), from, to)
}

// One person's side of a swap. The windows to be tested are those that have any of `days`, which
// may be just one of the swap's spans.
internal data Handover { side: Side, days: Stretch }

// Returns the first day that has to be read to test a rule.
internal inline fn Handover.start(self, rule: Rule) -> Int { max(@days.from - rule.lead(), 0) }

// A side of a swap, for a scan that begins on that day.
internal spec fn switch_of(crew: Crew, side: Side, origin: Int) -> Switch {
  Switch { before: crew.history(side.taker), after: crew.history_after(side), origin }
}

// Marks the windows that each handover breaks or makes worse, in a lane that begins on its `start`.
internal simd fn scan_handovers(crew: Crew, rule: Rule, handovers: [Handover], edit scan: Scan) {
  require handovers.size <= lanes
  spec is_allowed = every each in handovers { crew.allows(each.side) }
  claim if is_allowed {
    every lane, each in handovers {
      rule.is_worse_in(scan.marks, lane, switch_of(crew, each.side, each.start(rule)))
        and each.start(rule) + scan.marks.size * word_days
          >= rule.ends_around(each.days, crew.days).to
    }
  }

  var swapped = SwapLanes.new(), starts: LaneDays = [0; lanes], longest = 0
  for lane, each in handovers {
    invariant every done in 0..lane {
      swapped.days(done) == handovers[done].side.swapped
        and starts[done] == handovers[done].start(rule)
        and starts[done] + longest >= rule.ends_around(handovers[done].days, crew.days).to
    }

    // The mask has both spans, since the other one may be in the same windows.
    swapped.set(lane, each.side.swapped)
    starts[lane] = each.start(rule)
    longest = max(longest, rule.ends_around(each.days, crew.days).to - starts[lane])
  }

  scan.mark_newly_broken(
    rule,
    longest.ceil_div(word_days),
    offset => read_handovers(crew, handovers, swapped, starts, offset),
    proof_only(if is_allowed { switches_of(crew, handovers, starts) } else { [] }),
  )
}

spec fn switches_of(crew: Crew, handovers: [Handover], starts: LaneDays) -> List<Switch> {
  opaque

  claim result.size == handovers.size
  claim every lane, each in result {
    each == switch_of(crew, handovers[lane].side, starts.get(lane) else 0)
  }

  range_list(0, handovers.size)
    .map(lane => switch_of(crew, handovers[lane].side, starts.get(lane) else 0))
}

// Returns each taker's duties before and after the swap, from that many days after their start.
inline fn read_handovers(
  crew: Crew,
  handovers: [Handover],
  swapped: SwapLanes,
  starts: LaneDays,
  offset: Int,
) -> (Duties, Duties) {
  claim if handovers.size <= lanes
      and (every lane, each in handovers {
        crew.allows(each.side) and swapped.days(lane) == each.side.swapped
      }) {
    shows_switches(result, switches_of(crew, handovers, starts), offset)
  }

  var takers = Gathered.new(), givers = Gathered.new(), days: LaneDays = [0; lanes]
  from = Day(offset)
  for k in 0..lanes { days[k] = starts[k] + from }
  for lane, each in handovers {
    invariant lane <= lanes and every done in 0..lane {
      takers.holds(done, crew, handovers[done].side.taker, days[done])
    }

    takers.set(lane, crew, each.side.taker, days[lane])
  }

  before = takers.duties(crew, days)
  mask = swapped.masks_from(days)
  if marked_lanes(mask) == 0 { return (before, before) }
  for lane, each in handovers {
    invariant lane <= lanes and every done in 0..lane {
      givers.holds(done, crew, handovers[done].side.giver, days[done])
    }

    givers.set(lane, crew, each.side.giver, days[lane])
  }

  given = givers.duties(crew, days)
  prove every lane, each in handovers {
    if crew.allows(each.side) and swapped.days(lane) == each.side.swapped {
      before.taking(given, mask).shows(lane, crew.history_after(each.side), days[lane])
    }
  } by {
    taking_shows_swap(crew, each.side, before, given, mask, lane, days[lane])
  }

  (before, before.taking(given, mask))
}

proof fn taking_shows_swap(
  crew: Crew,
  side: Side,
  own: Duties,
  given: Duties,
  mask: Marks,
  lane: Int,
  start: Int,
) {
  require crew.allows(side),
    own.shows(lane, crew.history(side.taker), start),
    given.shows(lane, crew.history(side.giver), start)
  require every bit in 0..64 { mask.has(lane, bit) == side.swapped.has(start + bit) }
  claim own.taking(given, mask).shows(lane, crew.history_after(side), start)
}
