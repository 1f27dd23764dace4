// Tests a rule on sixteen rows at once, a word of days at a time. What each kind of rule carries
// from word to word is in totals.stet, breaks.stet and gaps.stet.
//
// A scan may begin on any day. The windows that end in its first `lead` days are then cut short,
// which can hide a breach but never invent one.
part of rule

// What a scan found, and the room that it works in.
internal type Scan { internal readonly marks: List<Marks>, runs: List<Stretch>, sums: RollingSums }

internal fn Scan.new() -> Scan { Scan { marks: [], runs: [], sums: RollingSums.new() } }

// A rolling sum needs no lead, since the days before its first word are simply counted.
internal inline fn Rule.lead(self) -> Size {
  if @test is :total(_) { 0 } else { @window - 1 }
}

// Whether a row that begins on `start` has all the known days that a window needs.
internal spec fn Rule.is_whole(self, history: History, start: Int, last: Int) -> Bool {
  last - start >= @lead() or start <= history.first
}

// Whether a row marks only broken windows, and all of the broken ones that are whole.
internal spec fn Rule.is_marked_in(
  self,
  marks: [Marks],
  lane: Int,
  history: History,
  start: Int,
) -> Bool {
  every at in 0..marks.size * word_days {
    agrees(
      has_mark(marks, lane, at),
      @breaks(history, start + at),
      @is_whole(history, start, start + at),
    )
  }
}

spec fn agrees(is_marked: Bool, is_broken: Bool, is_whole: Bool) -> Bool {
  if is_marked { is_broken } else { not (is_broken and is_whole) }
}

// Whether a row marks just the days with those duties.
spec fn is_row_of(
  marks: [Marks],
  lane: Int,
  history: History,
  duties: DutySet,
  start: Int,
) -> Bool {
  every at in 0..marks.size * word_days {
    has_mark(marks, lane, at) == history.has(duties, start + at)
  }
}

// Marks the last day of each window that breaks the rule, in that many words from `start`. `read`
// gives the 64 days from any day on.
internal inline fn Scan.mark_broken(
  edit self,
  rule: Rule,
  start: Int,
  words: Int,
  read: fn(Int) -> Duties,
  readings: ProofOnly<List<Reading>>,
) {
  proved require readings.size <= lanes
  proved require every day: Int {
    if read(day) returns duties { duties.shows_each(readings, day) }
  }

  claim @marks.size == max(words, 0)
  claim every lane, each in readings {
    rule.is_marked_in(@marks, lane, each.history, each.origin + start)
  }

  @marks.clear()
  match rule.test {
    :total(total) => {
      @sums.restart(total.before(start, rule.window, read, readings))
      for day in start..start + words * word_days by word_days {
        invariant every lane, each in readings {
          rule.is_marked_in(@marks, lane, each.history, each.origin + start)
        }

        invariant every lane, each in readings {
          @sums.total_on(lane, 63) == total.of_window(each, day, rule.window)
        }

        total.roll(
          edit @sums,
          rule.window,
          read(day),
          read(day - rule.window),
          readings,
          proof_only(day),
        )
        broken = @sums.over(counts_of(_ => total.limit))

        prove every lane, each in readings {
          rule.is_marked_in(@marks + [broken], lane, each.history, each.origin + start)
        } by {
          marks_go_on(rule, @marks, broken, lane, each.history, each.origin + start)
        }

        @marks.push(broken)
      }
    }
    :has_break(length) => {
      var breaks = BreakDetector {}
      for day in start..start + words * word_days by word_days {
        invariant day == start + @marks.size * word_days and @marks.size <= max(words, 0)
        invariant every lane, each in readings {
          rule.is_marked_in(@marks, lane, each.history, each.origin + start)
        }

        invariant breaks.is_for(length) and breaks.busy.seen.size == @marks.size
        invariant every lane, each in readings {
          is_row_of(breaks.busy.seen, lane, each.history, rule.counted.set, each.origin + start)
        }

        on_duty = read(day).select(rule.counted)
        prove every lane, each in readings {
          is_row_of(
            breaks.busy.seen + [on_duty],
            lane,
            each.history,
            rule.counted.set,
            each.origin + start,
          )
        } by {
          row_goes_on(
            breaks.busy.seen,
            on_duty,
            lane,
            each.history,
            rule.counted.set,
            each.origin + start,
          )
        }

        broken = breaks.broken(on_duty, length, rule.window)
        prove every lane, each in readings {
          every bit in 0..64 {
            agrees(
              broken.has(lane, bit),
              rule.breaks(each.history, each.origin + day + bit),
              rule.is_whole(each.history, each.origin + start, each.origin + day + bit),
            )
          }
        } by {
          marks_lack_break(
            breaks.busy.seen,
            lane,
            each.history,
            rule.counted.set,
            each.origin + start,
            length,
            rule.window,
            day - start + bit,
          )
        }

        prove every lane, each in readings {
          rule.is_marked_in(@marks + [broken], lane, each.history, each.origin + start)
        }

        @marks.push(broken)
      }
    }
    :gap(gap) => {
      var gaps = GapDetector {}
      for day in start..start + words * word_days by word_days {
        invariant day == start + @marks.size * word_days and @marks.size <= max(words, 0)

        // As for the other kinds of rule, the words so far are marked right.
        invariant every lane, each in readings {
          rule.is_marked_in(@marks, lane, each.history, each.origin + start)
        }

        invariant gaps.is_for(gap) and gaps.runs.seen.size == @marks.size
        invariant every lane, each in readings {
          is_row_of(gaps.runs.seen, lane, each.history, gap.after.set, each.origin + start)
        }

        duties = read(day)
        (leading, on_duty) = (duties.select(gap.after), duties.select(rule.counted))
        doubles = duties.select(gap.doubles)
        prove every lane, each in readings {
          is_row_of(
            gaps.runs.seen + [leading],
            lane,
            each.history,
            gap.after.set,
            each.origin + start,
          )
        } by {
          row_goes_on(
            gaps.runs.seen,
            leading,
            lane,
            each.history,
            gap.after.set,
            each.origin + start,
          )
        }

        prove every lane, each in readings {
          on_duty.picks(lane, each.history, rule.counted.set, each.origin + day)
            and doubles.picks(lane, each.history, gap.doubles.set, each.origin + day)
        }

        broken = gaps.broken(gap, leading, on_duty, doubles)
        prove every lane, each in readings {
          every bit in 0..64 {
            agrees(
              broken.has(lane, bit),
              rule.breaks(each.history, each.origin + day + bit),
              rule.is_whole(each.history, each.origin + start, each.origin + day + bit),
            )
          }
        } by {
          marks_have_trigger(
            gap,
            gaps.runs.seen,
            lane,
            each.history,
            each.origin + start,
            day - start + bit,
          )
        }

        @marks.push(broken)
      }
    }
  }
}

// Whether a mark is right, that many days into a scan. It's only there if the window is worsened,
// and it is there if a day of the scan has a part in that, and the scan has all that it needs.
spec fn Rule.is_judged(self, is_marked: Bool, switch: Switch, at: Int) -> Bool {
  last = switch.origin + at
  agrees(
    is_marked,
    @worsens(switch.before, switch.after, last),
    @is_whole(switch.after, switch.origin, last) and any day in switch.origin..last + 1 {
      @is_worsened_by(switch.before, switch.after, day, last)
    },
  )
}

internal spec fn Rule.is_worse_in(self, marks: [Marks], lane: Int, switch: Switch) -> Bool {
  every at in 0..marks.size * word_days { @is_judged(has_mark(marks, lane, at), switch, at) }
}

// Duties, marks or one day's answer, on both sides of a change.
internal data BeforeAfter<T> { before: T, after: T }

// Marks the days that have one of a set of duties.
inline fn select_both(duties: BeforeAfter<Duties>, set: Selector) -> BeforeAfter<Marks> {
  BeforeAfter { before: duties.before.select(set), after: duties.after.select(set) }
}

inline fn added_days(marks: BeforeAfter<Marks>) -> Marks { marks.after.without(marks.before) }

spec fn marked_at(marks: BeforeAfter<Marks>, lane: Int, bit: Int) -> BeforeAfter<Bool> {
  BeforeAfter { before: marks.before.has(lane, bit), after: marks.after.has(lane, bit) }
}

internal spec fn shows_switches(duties: BeforeAfter<Duties>, switches: [Switch], day: Int) -> Bool {
  every lane, each in switches {
    duties.before.shows(lane, each.before, each.origin + day)
      and duties.after.shows(lane, each.after, each.origin + day)
  }
}

// Whether a row marks just the days whose change is a risk.
spec fn Rule.has_risks_in(self, marks: [Marks], lane: Int, switch: Switch) -> Bool {
  every at in 0..marks.size * word_days {
    has_mark(marks, lane, at) == @is_risk_on(switch.before, switch.after, switch.origin + at)
  }
}

// Marks the last day of each window that a change breaks, or makes worse. That's a broken window
// with a day that counts for more than it did, or for a gap, a trigger and a day at fault that
// weren't both there before, or whose run has grown. `read` gives the duties before and after the
// change, for the 64 days that begin any number of days from the scan's start.
internal inline fn Scan.mark_newly_broken(
  edit self,
  rule: Rule,
  words: Int,
  read: fn(Int) -> BeforeAfter<Duties>,
  switches: ProofOnly<List<Switch>>,
) {
  proved require switches.size <= lanes
    and every each in switches { each.before.has_days_of(each.after) }
  proved require every day: Int {
    if read(day) returns duties { shows_switches(duties, switches, day) }
  }

  claim @marks.size == max(words, 0)
  claim every lane, each in switches { rule.is_worse_in(@marks, lane, each) }

  @marks.clear()
  match rule.test {
    :total(total) => {
      var heavier = MarkDetector.new()
      readings: ProofOnly<List<Reading>> = proof_only(readings_after(switches))
      @sums.restart(total.before(0, rule.window, day => read(day).after, readings))
      for day in 0..words * word_days by word_days {
        invariant day == @marks.size * word_days and @marks.size <= max(words, 0)
        invariant every lane, each in switches { rule.is_worse_in(@marks, lane, each) }
        invariant every lane, each in readings {
          @sums.total_on(lane, 63) == total.of_window(each, day, rule.window)
        }

        invariant heavier.is_for(rule.window) and heavier.seen.size == @marks.size
        invariant every lane, each in switches { rule.has_risks_in(heavier.seen, lane, each) }

        duties = read(day)
        total.roll(
          edit @sums,
          rule.window,
          duties.after,
          read(day - rule.window).after,
          readings,
          proof_only(day),
        )
        risks = total.heavier(duties)
        prove every lane, each in switches {
          every bit in 0..64 {
            risks.has(lane, bit)
              == rule.is_risk_on(each.before, each.after, each.origin + day + bit)
          }
        }

        prove every lane, each in switches { rule.has_risks_in(heavier.seen + [risks], lane, each) }
        worse = heavier.any_in(risks, rule.window)
        broken = @sums.over(counts_of(_ => total.limit)).both(worse)
        prove every lane, each in switches {
          every bit in 0..64 { rule.is_judged(broken.has(lane, bit), each, day + bit) }
        } by {
          marks_are_risks(rule, heavier.seen, lane, each, day + bit)
        }

        prove every lane, each in switches { rule.is_worse_in(@marks + [broken], lane, each) }
        @marks.push(broken)
      }
    }
    :has_break(length) => {
      var breaks = BreakDetector {}
      for day in 0..words * word_days by word_days {
        invariant day == @marks.size * word_days and @marks.size <= max(words, 0)
        invariant every lane, each in switches { rule.is_worse_in(@marks, lane, each) }
        invariant breaks.is_for(length) and breaks.added.is_for(rule.window)
        invariant breaks.busy.seen.size == @marks.size and breaks.added.seen.size == @marks.size
        invariant every lane, each in switches {
          is_row_of(breaks.busy.seen, lane, each.after, rule.counted.set, each.origin)
            and rule.has_risks_in(breaks.added.seen, lane, each)
        }

        on_duty = select_both(read(day), rule.counted)
        prove every lane, each in switches {
          is_row_of(
            breaks.busy.seen + [on_duty.after],
            lane,
            each.after,
            rule.counted.set,
            each.origin,
          )
        } by {
          row_goes_on(
            breaks.busy.seen, on_duty.after, lane, each.after, rule.counted.set, each.origin,
          )
        }

        prove every lane, each in switches {
          every bit in 0..64 {
            added_days(on_duty).has(lane, bit)
              == rule.is_risk_on(each.before, each.after, each.origin + day + bit)
          }
        }

        prove every lane, each in switches {
          rule.has_risks_in(breaks.added.seen + [added_days(on_duty)], lane, each)
        }

        broken = breaks.newly_broken(on_duty, length, rule.window)
        prove every lane, each in switches {
          every bit in 0..64 { rule.is_judged(broken.has(lane, bit), each, day + bit) }
        } by {
          marks_are_risks(rule, breaks.added.seen, lane, each, day + bit)
          marks_lack_break(
            breaks.busy.seen,
            lane,
            each.after,
            rule.counted.set,
            each.origin,
            length,
            rule.window,
            day + bit,
          )
        }

        prove every lane, each in switches { rule.is_worse_in(@marks + [broken], lane, each) }
        @marks.push(broken)
      }
    }
    :gap(gap) => {
      var gaps = GapDetector {}
      for day in 0..words * word_days by word_days {
        invariant day == @marks.size * word_days and @marks.size <= max(words, 0)
        invariant every lane, each in switches { rule.is_worse_in(@marks, lane, each) }
        invariant gaps.is_for(gap)
          and gaps.is_for_changes(gap)
          and gaps.runs.seen.size == @marks.size
        invariant every lane, each in switches {
          is_row_of(gaps.runs.seen, lane, each.after, gap.after.set, each.origin)
            and is_row_of(gaps.old_runs.seen, lane, each.before, gap.after.set, each.origin)
        }

        duties = read(day)
        (leading, on_duty) = (select_both(duties, gap.after), select_both(duties, rule.counted))
        doubles = select_both(duties, gap.doubles)
        prove every lane, each in switches {
          is_row_of(gaps.runs.seen + [leading.after], lane, each.after, gap.after.set, each.origin)
        } by {
          row_goes_on(gaps.runs.seen, leading.after, lane, each.after, gap.after.set, each.origin)
        }

        prove every lane, each in switches {
          is_row_of(
            gaps.old_runs.seen + [leading.before],
            lane,
            each.before,
            gap.after.set,
            each.origin,
          )
        } by {
          row_goes_on(
            gaps.old_runs.seen, leading.before, lane, each.before, gap.after.set, each.origin,
          )
        }

        prove every lane, each in switches {
          on_duty.before.picks(lane, each.before, rule.counted.set, each.origin + day)
            and on_duty.after.picks(lane, each.after, rule.counted.set, each.origin + day)
        }

        prove every lane, each in switches {
          doubles.before.picks(lane, each.before, gap.doubles.set, each.origin + day)
            and doubles.after.picks(lane, each.after, gap.doubles.set, each.origin + day)
        }

        broken = gaps.newly_broken(gap, leading, on_duty, doubles)
        prove every lane, each in switches {
          every bit in 0..64 { rule.is_judged(broken.has(lane, bit), each, day + bit) }
        } by {
          marks_are_worse(
            rule,
            gap,
            gaps.old_runs.seen,
            gaps.runs.seen,
            lane,
            each,
            day + bit,
            marked_at(on_duty, lane, bit),
            marked_at(doubles, lane, bit),
          )
        }

        prove every lane, each in switches { rule.is_worse_in(@marks + [broken], lane, each) }
        @marks.push(broken)
      }
    }
  }
}

internal inline fn Scan.marked_lanes(self) -> u64 {
  claim every lane in 0..64 {
    has_bit(result, lane) == (lane < lanes and any marks in @marks { marks.words[lane] != 0 })
  }

  claim every lane in 0..lanes {
    has_bit(result, lane) == any at in 0..@marks.size * word_days { has_mark(@marks, lane, at) }
  }

  var all = Marks {}
  for done, marks in @marks {
    invariant every lane in 0..lanes {
      (all.words[lane] != 0) == any each in @marks[..done] { each.words[lane] != 0 }
    }

    all = all.either(marks)
  }

  prove every lane in 0..lanes {
    every at, marks in @marks {
      marks.words[lane] == 0
        or has_mark(@marks, lane, at * word_days + marks.words[lane].trailing_zeros())
    }
  }

  marked_lanes(all)
}
