// Lemmas that put the tests of short windows, long windows and longer runs together.
part of judging

// A window that a swap worsens by its own days has one of the swapped days. One that's worse only
// because its run grew may be any distance away.
internal proof fn worse_window_is_near(crew: Crew, rule: Rule, candidate: Candidate, last: Int) {
  require candidate.worsens_window(crew, rule, last)
  claim any day in last - rule.window + 1..last + 1 { candidate.days.has(day) }

  prove every side in candidate.sides() {
    if rule.worsens_window(crew.history(side.taker), crew.history_after(side), last) {
      any day in last - rule.window + 1..last + 1 { candidate.days.has(day) }
    }
  } by {
    worse_window_has_risk(rule, crew.history(side.taker), crew.history_after(side), last)
  }
}

proof fn keeps_short_rule(
  crew: Crew,
  rules: [Rule],
  rule: Rule,
  candidate: Candidate,
  worsened: WorsenedBounds,
) {
  require rules.has(rule),
    rule.is_short(),
    not worsened.is_any(),
    worsened.has_all(crew, rules, candidate, candidate.days.second)
  require worsened.has_all(crew, rules, candidate, candidate.days.first)
    or candidate.needs_only_second(crew, rules)
  claim candidate.keeps_windows(crew, rule)

  prove every last in 0..crew.days + rule.overhang() {
    if candidate.worsens_window(crew, rule, last) { worsened.has(rule, last) }
  } by {
    worse_window_is_near(crew, rule, candidate, last)
  }
}

// With no worse window, a side keeps a short rule unless it joins a run, and the taker already
// has a rest that's too short.
proof fn kept_unless_joined(crew: Crew, rule: Rule, side: Side, from: Int) {
  spec before = crew.history(side.taker)
  spec after = crew.history_after(side)

  require crew.allows(side), every day in 0..from { not side.swapped.has(day) }
  require every last in 0..crew.days + rule.overhang() {
    not rule.worsens_window(before, after, last)
  }

  claim keeps(crew, rule, side)
    or (rule.run_duties() is some(duties)
      and (any last in from..crew.days { rule.breaks(before, last) })
      and any day in 0..crew.days {
        side.swapped.has(day) and joins_run(before, after, duties.set, day)
      })

  prove every last in before.first..crew.days + rule.overhang() {
    if rule.worsens(before, after, last) {
      from <= last < crew.days
        and rule.breaks(before, last)
        and rule.run_duties() is some(duties)
        and any day in 0..crew.days {
          side.swapped.has(day) and joins_run(before, after, duties.set, day)
        }
    }
  } by {
    longer_run_is_joined(rule, before, after, last)
  }
}

proof fn short_rule_is_kept(judge: Judge, rule: Rule, swap: Candidate) {
  require judge.rules.has(rule), rule.is_short(), swap.keeps_windows(judge.crew, rule)
  require judge.crew.can_swap(swap.person, swap.partner, swap.days),
    swap.days.is_within(judge.changed)
  claim swap.keeps(judge.crew, rule)
    or (judge.may_have_short_rest(swap) and swap.joins_run(judge.crew, rule))

  kept_unless_joined(judge.crew, rule, swap.sides()[0], judge.changed.from)
  kept_unless_joined(judge.crew, rule, swap.sides()[1], judge.changed.from)
}

proof fn side_within_headroom_keeps(judge: Judge, number: Int, side: Side) {
  require 0 <= number < judge.rules.size,
    not judge.rules[number].is_short(),
    judge.crew.allows(side),
    side.swapped.is_within(judge.changed)
  require judge.headroom is some(headroom)
    and side.swapped.first.size() + side.swapped.second.size()
      <= (headroom.days.get(side.taker) else 0)
  claim keeps(judge.crew, judge.rules[number], side)

  if judge.headroom is some(headroom) and headroom.weights[number] is some(room) {
    kept_unless_scanned(
      judge.crew,
      judge.rules[number],
      side,
      judge.changed,
      room.get(side.taker) else 0,
    )
  }
}

internal proof fn keeping_is_harmless(crew: Crew, rules: [Rule], candidate: Candidate) {
  require every rule in rules { candidate.keeps(crew, rule) }
  claim not candidate.is_harmful(crew, rules)

  prove every rule in rules {
    every side in candidate.sides() {
      every last: Int {
        not rule.worsens(crew.history(side.taker), crew.history_after(side), last)
      }
    }
  } by {
    judged_windows_are_enough(rule, crew.history(side.taker), crew.history_after(side), last)
  }
}

internal proof fn harmless_swap_keeps(crew: Crew, rules: [Rule], candidate: Candidate) {
  require not candidate.is_harmful(crew, rules)
  claim every rule in rules { candidate.keeps(crew, rule) }
}

// A side that gains nothing keeps the rule, and any other is found out by a scan of all its days.
internal proof fn kept_unless_found(crew: Crew, rule: Rule, side: Side) {
  require crew.allows(side), not side.swapped.first.is_empty()
  claim keeps(crew, rule, side)
    or (gains_any(crew, rule, side)
      and Handover { side, days: side.swapped.hull() }.finds(crew, rule))

  kept_unless_scanned(crew, rule, side, side.swapped.hull(), 0)
}

// A scan of all of a side's days marks every window that it worsens.
internal proof fn worse_windows_are_marked(
  crew: Crew,
  rule: Rule,
  side: Side,
  marks: [Marks],
  lane: Int,
) {
  spec handover = Handover { side, days: side.swapped.hull() }
  spec before = crew.history(side.taker)
  spec after = crew.history_after(side)

  require crew.allows(side), not side.swapped.first.is_empty()
  require handover.is_marked_in(marks, lane, crew, rule)

  claim every last: Int {
    if last < crew.days + rule.overhang() and rule.worsens(before, after, last) {
      last >= 0 and has_mark(marks, lane, last - handover.start(rule))
    }
  } by {
    worsening_has_cause(rule, before, after, last)
  }
}
