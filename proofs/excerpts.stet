// Lemmas that tie the one word of an excerpt to the days of a history. A pair's sides are its
// halves 0 and 1, and are `lanes` apart.
part of rule

spec fn is_broken_in_word(rule: Rule, broken: Sides, lane: Int, side: Switch, bit: Int) -> Bool {
  agrees(
    broken.has(lane, bit),
    rule.breaks(side.after, side.origin + bit),
    rule.fits_in_word(side.origin, bit),
  )
}

spec fn is_worse_in_word(rule: Rule, worse: Sides, lane: Int, side: Switch, bit: Int) -> Bool {
  agrees(
    worse.has(lane, bit),
    rule.worsens_window(side.before, side.after, side.origin + bit),
    rule.fits_in_word(side.origin, bit),
  )
}

spec fn marks_heavier(marks: Sides, lane: Int, digits: [Selector], side: Switch) -> Bool {
  every bit in 0..64 {
    marks.has(lane, bit)
      == (weight_on(digits, side.after, side.origin + bit)
        > weight_on(digits, side.before, side.origin + bit))
  }
}

spec fn weight_on(digits: [Selector], history: History, day: Int) -> Int {
  if history.duty(day) is some(duty) { weight_in(digits, duty) } else { 0 }
}

spec fn Gap.starts_in(self, leading: Sides, lane: Int, bit: Int) -> Bool {
  if @trigger is :end_of_run(run) {
    leading.has_all(lane, bit - run, bit) and not leading.has(lane, bit)
  } else {
    leading.has(lane, bit - 1)
  }
}

proof fn excerpts_pick(excerpts: Excerpts, selector: Selector, lane: Int, pair: Pair, half: Int) {
  require excerpts.shows(lane, pair), 0 <= half < 2

  spec side = pair.side(half)
  claim excerpts.before(selector).picks(lane + lanes * half, side.before, selector.set, side.origin)
  claim excerpts.after(selector).picks(lane + lanes * half, side.after, selector.set, side.origin)

  prove excerpts.ours.select(selector).picks(lane, pair.person.before, selector.set, side.origin)
  prove excerpts.theirs.select(selector).picks(lane, pair.partner.before, selector.set, side.origin)
}

proof fn none_is_worse(rule: Rule, broken: Sides, pairs: [Pair]) {
  require pairs.size <= lanes,
    marked_lanes(either_side(broken)) == 0,
    every pair in pairs { pair.partner.origin == pair.person.origin }
  require every lane, pair in pairs {
    every half in 0..2 {
      every bit in 0..64 {
        is_broken_in_word(rule, broken, lane + lanes * half, pair.side(half), bit)
      }
    }
  }

  claim marks_worse(Marks {}, rule, pairs)

  prove every lane, pair in pairs {
    every bit in 0..64 {
      is_broken_in_word(rule, broken, lane + lanes * 0, pair.side(0), bit)
        and is_broken_in_word(rule, broken, lane + lanes * 1, pair.side(1), bit)
        and not either_side(broken).has(lane, bit)
    }
  }
}

proof fn either_is_worse(rule: Rule, worse: Sides, pairs: [Pair]) {
  require pairs.size <= lanes, every pair in pairs { pair.partner.origin == pair.person.origin }
  require every lane, pair in pairs {
    every half in 0..2 {
      every bit in 0..64 {
        is_worse_in_word(rule, worse, lane + lanes * half, pair.side(half), bit)
      }
    }
  }

  claim marks_worse(either_side(worse), rule, pairs)

  prove every lane, pair in pairs {
    every bit in 0..64 {
      is_worse_in_word(rule, worse, lane + lanes * 0, pair.side(0), bit)
        and is_worse_in_word(rule, worse, lane + lanes * 1, pair.side(1), bit)
    }
  }
}

proof fn running_is_total(
  total: Total,
  daily: [Sides],
  lane: Int,
  history: History,
  start: Int,
  days: Int,
) {
  require spells(daily, total.digits, lane, history, start), 0 <= days <= 64
  claim running(daily, lane, days) == total.of_days(history, start, start + days)

  if days > 0 {
    running_is_total(total, daily, lane, history, start, days - 1)
    number_is_weight(daily, total.digits, lane, history, start, days - 1)
  }
}

proof fn word_total_breaks(
  rule: Rule,
  total: Total,
  daily: [Sides],
  lane: Int,
  side: Switch,
  bit: Int,
) {
  spec start = side.origin

  require rule.test == :total(total),
    spells(daily, total.digits, lane, side.after, start),
    0 <= bit < 64,
    side.after.first >= 0

  claim is_at_most(daily, lane, total.heaviest)
  claim agrees(
    window_total(daily, lane, bit, rule.window) > total.limit,
    rule.breaks(side.after, start + bit),
    rule.fits_in_word(start, bit),
  )

  prove every at in 0..64 { number(daily, lane, at) <= total.heaviest } by {
    number_is_weight(daily, total.digits, lane, side.after, start, at)
  }

  spec from = bit + 1 - rule.window
  running_is_total(total, daily, lane, side.after, start, bit + 1)
  if from >= 0 {
    running_is_total(total, daily, lane, side.after, start, from)
  } else {
    unknown_days_weigh_nothing(total, side.after, start + from, start)
  }
}

proof fn word_has_risks(rule: Rule, risks: Sides, lane: Int, side: Switch, bit: Int) {
  spec start = side.origin

  require 0 <= bit < 64,
    side.after.first >= 0,
    every at in 0..64 {
      risks.has(lane, at) == rule.is_risk_on(side.before, side.after, start + at)
    }

  claim agrees(
    risks.has_any(lane, bit - rule.window + 1, bit + 1),
    any day in start + bit - rule.window + 1..start + bit + 1 {
      rule.is_risk_on(side.before, side.after, day)
    },
    rule.fits_in_word(start, bit),
  )
}

proof fn word_has_days(
  marks: Sides,
  lane: Int,
  history: History,
  duties: DutySet,
  start: Int,
  from: Int,
  to: Int,
) {
  require marks.picks(lane, history, duties, start), to <= 64

  spec is_whole = from >= 0 or start <= history.first
  claim agrees(
    marks.has_any(lane, from, to),
    history.has_any(duties, start + from, start + to),
    is_whole,
  )
  claim agrees(
    marks.has_all(lane, from, to),
    history.has_all(duties, start + from, start + to),
    is_whole,
  )

  prove every day in start + from..start + to {
    agrees(marks.has(lane, day - start), history.has(duties, day), is_whole)
  }
}

proof fn word_lacks_break(
  on_duty: Sides,
  lane: Int,
  history: History,
  duties: DutySet,
  start: Int,
  length: Int,
  window: Int,
  bit: Int,
) {
  require on_duty.picks(lane, history, duties, start),
    0 <= bit < 64,
    0 <= lane < side_lanes,
    1 <= length <= window < 64

  spec is_whole = bit >= window - 1 or start <= history.first
  spec busy = on_duty.any_in(length)
  claim agrees(
    busy.has_all(lane, bit - window + length, bit + 1),
    lacks_break(history, duties, length, start + bit - window + 1, start + bit + 1),
    is_whole,
  )

  prove every at in bit - window + length..bit + 1 {
    agrees(
      busy.has(lane, at),
      history.has_any(duties, start + at + 1 - length, start + at + 1),
      is_whole,
    )
  }
}

proof fn word_starts_rest(
  gap: Gap,
  leading: Sides,
  lane: Int,
  history: History,
  start: Int,
  at: Int,
) {
  require leading.picks(lane, history, gap.after.set, start), at < 64
  claim agrees(
    gap.starts_in(leading, lane, at),
    gap.starts_on(history, start + at),
    at >= gap.shortest_run() or start <= history.first,
  )
  claim if gap.starts_in(leading, lane, at) { at >= gap.shortest_run() }

  word_has_days(leading, lane, history, gap.after.set, start, at - gap.shortest_run(), at)
}

proof fn word_has_triggers(
  excerpts: Excerpts,
  gap: Gap,
  lane: Int,
  pair: Pair,
  half: Int,
  bit: Int,
) {
  require excerpts.shows(lane, pair), 0 <= half < 2, 0 <= bit < 64, gap.shortest_run() < 64

  spec side = pair.side(half)
  spec start = side.origin
  spec row = lane + lanes * half
  spec before = excerpts.before(gap.after)
  spec after = excerpts.after(gap.after)
  spec is_whole = bit >= gap.shortest_run() + gap.length - 1 or start <= side.after.first
  spec was = gap.starts_in_word(before, excerpts.before(gap.doubles))
  spec now = gap.starts_in_word(after, excerpts.after(gap.doubles))
  spec new_starts = now.rests.without(was.rests)
  claim agrees(
    now.rests.has_any(row, bit - gap.length + 1, bit + 1),
    gap.has_trigger(side.after, start + bit),
    is_whole,
  )
  claim agrees(
    new_starts.has_any(row, bit - gap.length + 1, bit + 1),
    gap.has_new_trigger(side.before, side.after, start + bit),
    is_whole,
  )
  claim agrees(
    now.early_doubles.has(row, bit),
    gap.has_early_double(side.after, start + bit),
    is_whole,
  )
  claim if now.early_doubles.has(row, bit) {
    (was.rests.has(row, bit) or was.early_doubles.has(row, bit))
      == gap.is_too_soon(side.before, start + bit, start + bit)
  }

  excerpts_pick(excerpts, gap.after, lane, pair, half)
  excerpts_pick(excerpts, gap.doubles, lane, pair, half)
  word_has_days(before, row, side.before, gap.after.set, start, bit - gap.shortest_run(), bit)
  word_has_days(after, row, side.after, gap.after.set, start, bit - gap.shortest_run(), bit)
  prove every at in bit - gap.length + 1..bit + 1 {
    agrees(now.rests.has(row, at), gap.starts_on(side.after, start + at), is_whole)
      and agrees(
        new_starts.has(row, at),
        gap.starts_on(side.after, start + at) and not gap.starts_on(side.before, start + at),
        is_whole,
      )
  } by {
    word_starts_rest(gap, before, row, side.before, start, at)
    word_starts_rest(gap, after, row, side.after, start, at)
  }
}
