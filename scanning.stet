// Tests a rule on sixteen rows at once, a word of days at a time.
//
// A scan may begin on any day. The windows that end in its first `lead` days are then cut short,
// which can hide a breach but never invent one.
part of rule

// What a scan found, and the room that it works in.
internal type Scan { internal readonly marks: List<Marks>, runs: List<Stretch>, sums: RollingSums }

internal fn Scan.new() -> Scan { Scan { marks: [], runs: [], sums: RollingSums.new() } }

// A rolling sum needs no lead, since the days before its first word are simply counted.
internal inline fn Rule.lead(self) -> Size {
  if @test is :total(_) { 0 } else { @window - 1 }
}

// Whether a row that begins on `start` has all the known days that a window needs.
internal spec fn Rule.is_whole(self, history: History, start: Int, last: Int) -> Bool {
  last - start >= @lead() or start <= history.first
}

// Whether a row marks only broken windows, and all of the broken ones that are whole.
internal spec fn Rule.is_marked_in(
  self,
  marks: [Marks],
  lane: Int,
  history: History,
  start: Int,
) -> Bool {
  every at in 0..marks.size * word_days {
    agrees(
      has_mark(marks, lane, at),
      @breaks(history, start + at),
      @is_whole(history, start, start + at),
    )
  }
}

spec fn agrees(is_marked: Bool, is_broken: Bool, is_whole: Bool) -> Bool {
  if is_marked { is_broken } else { not (is_broken and is_whole) }
}

// Whether a row marks just the days with those duties.
spec fn is_row_of(
  marks: [Marks],
  lane: Int,
  history: History,
  duties: DutySet,
  start: Int,
) -> Bool {
  every at in 0..marks.size * word_days {
    has_mark(marks, lane, at) == history.has(duties, start + at)
  }
}

// Marks the last day of each window that breaks the rule, in that many words from `start`. `read`
// gives the 64 days from any day on.
internal inline fn Scan.mark_broken(
  edit self,
  rule: Rule,
  start: Int,
  words: Int,
  read: fn(Int) -> Duties,
  readings: ProofOnly<List<Reading>>,
) {
  proved require readings.size <= lanes
  proved require every day: Int {
    if read(day) returns duties { duties.shows_each(readings, day) }
  }

  claim @marks.size == max(words, 0)
  claim every lane, each in readings {
    rule.is_marked_in(@marks, lane, each.history, each.origin + start)
  }

  @marks.clear()
  match rule.test {
    :total(total) => {
      @sums.restart(total.before(start, rule.window, read, readings))
      for day in start..start + words * word_days by word_days {
        invariant every lane, each in readings {
          rule.is_marked_in(@marks, lane, each.history, each.origin + start)
        }

        invariant every lane, each in readings {
          @sums.total_on(lane, 63) == total.of_window(each, day, rule.window)
        }

        total.roll(
          edit @sums,
          rule.window,
          read(day),
          read(day - rule.window),
          readings,
          proof_only(day),
        )
        broken = @sums.over(counts_of(_ => total.limit))

        prove every lane, each in readings {
          rule.is_marked_in(@marks + [broken], lane, each.history, each.origin + start)
        } by {
          marks_go_on(rule, @marks, broken, lane, each.history, each.origin + start)
        }

        @marks.push(broken)
      }
    }
    :has_break(length) => {
      var breaks = BreakDetector {}
      for day in start..start + words * word_days by word_days {
        invariant day == start + @marks.size * word_days and @marks.size <= max(words, 0)
        invariant every lane, each in readings {
          rule.is_marked_in(@marks, lane, each.history, each.origin + start)
        }

        invariant breaks.is_for(length) and breaks.busy.seen.size == @marks.size
        invariant every lane, each in readings {
          is_row_of(breaks.busy.seen, lane, each.history, rule.counted.set, each.origin + start)
        }

        on_duty = read(day).select(rule.counted)
        prove every lane, each in readings {
          is_row_of(
            breaks.busy.seen + [on_duty],
            lane,
            each.history,
            rule.counted.set,
            each.origin + start,
          )
        } by {
          row_goes_on(
            breaks.busy.seen,
            on_duty,
            lane,
            each.history,
            rule.counted.set,
            each.origin + start,
          )
        }

        broken = breaks.broken(on_duty, length, rule.window)
        prove every lane, each in readings {
          every bit in 0..64 {
            agrees(
              broken.has(lane, bit),
              rule.breaks(each.history, each.origin + day + bit),
              rule.is_whole(each.history, each.origin + start, each.origin + day + bit),
            )
          }
        } by {
          marks_lack_break(
            breaks.busy.seen,
            lane,
            each.history,
            rule.counted.set,
            each.origin + start,
            length,
            rule.window,
            day - start + bit,
          )
        }

        prove every lane, each in readings {
          rule.is_marked_in(@marks + [broken], lane, each.history, each.origin + start)
        }

        @marks.push(broken)
      }
    }
    :gap(gap) => {
      var gaps = GapDetector {}
      for day in start..start + words * word_days by word_days {
        invariant day == start + @marks.size * word_days and @marks.size <= max(words, 0)

        // As for the other kinds of rule, the words so far are marked right.
        invariant every lane, each in readings {
          rule.is_marked_in(@marks, lane, each.history, each.origin + start)
        }

        invariant gaps.is_for(gap) and gaps.runs.seen.size == @marks.size
        invariant every lane, each in readings {
          is_row_of(gaps.runs.seen, lane, each.history, gap.after.set, each.origin + start)
        }

        duties = read(day)
        (leading, on_duty) = (duties.select(gap.after), duties.select(rule.counted))
        doubles = duties.select(gap.doubles)
        prove every lane, each in readings {
          is_row_of(
            gaps.runs.seen + [leading],
            lane,
            each.history,
            gap.after.set,
            each.origin + start,
          )
        } by {
          row_goes_on(
            gaps.runs.seen,
            leading,
            lane,
            each.history,
            gap.after.set,
            each.origin + start,
          )
        }

        prove every lane, each in readings {
          on_duty.picks(lane, each.history, rule.counted.set, each.origin + day)
            and doubles.picks(lane, each.history, gap.doubles.set, each.origin + day)
        }

        broken = gaps.broken(gap, leading, on_duty, doubles)
        prove every lane, each in readings {
          every bit in 0..64 {
            agrees(
              broken.has(lane, bit),
              rule.breaks(each.history, each.origin + day + bit),
              rule.is_whole(each.history, each.origin + start, each.origin + day + bit),
            )
          }
        } by {
          marks_have_trigger(
            gap,
            gaps.runs.seen,
            lane,
            each.history,
            each.origin + start,
            day - start + bit,
          )
        }

        @marks.push(broken)
      }
    }
  }
}

// Whether a mark is right, that many days into a scan. It's only there if the window is worsened,
// and it is there if a day of the scan has a part in that, and the scan has all that it needs.
spec fn Rule.is_judged(self, is_marked: Bool, switch: Switch, at: Int) -> Bool {
  last = switch.origin + at
  agrees(
    is_marked,
    @worsens(switch.before, switch.after, last),
    @is_whole(switch.after, switch.origin, last) and any day in switch.origin..last + 1 {
      @is_worsened_by(switch.before, switch.after, day, last)
    },
  )
}

internal spec fn Rule.is_worse_in(self, marks: [Marks], lane: Int, switch: Switch) -> Bool {
  every at in 0..marks.size * word_days { @is_judged(has_mark(marks, lane, at), switch, at) }
}

internal spec fn shows_switches(duties: (Duties, Duties), switches: [Switch], day: Int) -> Bool {
  every lane, each in switches {
    duties.0.shows(lane, each.before, each.origin + day)
      and duties.1.shows(lane, each.after, each.origin + day)
  }
}

// Whether a row marks just the days whose change is a risk.
spec fn Rule.has_risks_in(self, marks: [Marks], lane: Int, switch: Switch) -> Bool {
  every at in 0..marks.size * word_days {
    has_mark(marks, lane, at) == @is_risk_on(switch.before, switch.after, switch.origin + at)
  }
}

// Marks the last day of each window that a change breaks, or makes worse. That's a broken window
// with a day that counts for more than it did, or for a gap, a trigger and a day at fault that
// weren't both there before, or whose run has grown. `read` gives the duties before and after the
// change, for the 64 days that begin any number of days from the scan's start.
internal inline fn Scan.mark_newly_broken(
  edit self,
  rule: Rule,
  words: Int,
  read: fn(Int) -> (Duties, Duties),
  switches: ProofOnly<List<Switch>>,
) {
  proved require switches.size <= lanes
    and every each in switches { each.before.has_days_of(each.after) }
  proved require every day: Int {
    if read(day) returns duties { shows_switches(duties, switches, day) }
  }

  claim @marks.size == max(words, 0)
  claim every lane, each in switches { rule.is_worse_in(@marks, lane, each) }

  @marks.clear()
  match rule.test {
    :total(total) => {
      var heavier = MarkDetector.new()
      readings: ProofOnly<List<Reading>> = proof_only(readings_after(switches))
      @sums.restart(total.before(0, rule.window, day => read(day).1, readings))
      for day in 0..words * word_days by word_days {
        invariant day == @marks.size * word_days and @marks.size <= max(words, 0)
        invariant every lane, each in switches { rule.is_worse_in(@marks, lane, each) }
        invariant every lane, each in readings {
          @sums.total_on(lane, 63) == total.of_window(each, day, rule.window)
        }

        invariant heavier.is_for(rule.window) and heavier.seen.size == @marks.size
        invariant every lane, each in switches { rule.has_risks_in(heavier.seen, lane, each) }

        duties = read(day)
        total.roll(
          edit @sums,
          rule.window,
          duties.1,
          read(day - rule.window).1,
          readings,
          proof_only(day),
        )
        risks = total.heavier(duties)
        prove every lane, each in switches {
          every bit in 0..64 {
            risks.has(lane, bit)
              == rule.is_risk_on(each.before, each.after, each.origin + day + bit)
          }
        }

        prove every lane, each in switches { rule.has_risks_in(heavier.seen + [risks], lane, each) }
        worse = heavier.any_in(risks, rule.window)
        broken = @sums.over(counts_of(_ => total.limit)).both(worse)
        prove every lane, each in switches {
          every bit in 0..64 { rule.is_judged(broken.has(lane, bit), each, day + bit) }
        } by {
          marks_are_risks(rule, heavier.seen, lane, each, day + bit)
        }

        prove every lane, each in switches { rule.is_worse_in(@marks + [broken], lane, each) }
        @marks.push(broken)
      }
    }
    :has_break(length) => {
      var breaks = BreakDetector {}
      for day in 0..words * word_days by word_days {
        invariant day == @marks.size * word_days and @marks.size <= max(words, 0)
        invariant every lane, each in switches { rule.is_worse_in(@marks, lane, each) }
        invariant breaks.is_for(length) and breaks.added.is_for(rule.window)
        invariant breaks.busy.seen.size == @marks.size and breaks.added.seen.size == @marks.size
        invariant every lane, each in switches {
          is_row_of(breaks.busy.seen, lane, each.after, rule.counted.set, each.origin)
            and rule.has_risks_in(breaks.added.seen, lane, each)
        }

        on_duty = Change.of(read(day), rule.counted)
        prove every lane, each in switches {
          is_row_of(
            breaks.busy.seen + [on_duty.after],
            lane,
            each.after,
            rule.counted.set,
            each.origin,
          )
        } by {
          row_goes_on(
            breaks.busy.seen, on_duty.after, lane, each.after, rule.counted.set, each.origin,
          )
        }

        prove every lane, each in switches {
          every bit in 0..64 {
            on_duty.added().has(lane, bit)
              == rule.is_risk_on(each.before, each.after, each.origin + day + bit)
          }
        }

        prove every lane, each in switches {
          rule.has_risks_in(breaks.added.seen + [on_duty.added()], lane, each)
        }

        broken = breaks.newly_broken(on_duty, length, rule.window)
        prove every lane, each in switches {
          every bit in 0..64 { rule.is_judged(broken.has(lane, bit), each, day + bit) }
        } by {
          marks_are_risks(rule, breaks.added.seen, lane, each, day + bit)
          marks_lack_break(
            breaks.busy.seen,
            lane,
            each.after,
            rule.counted.set,
            each.origin,
            length,
            rule.window,
            day + bit,
          )
        }

        prove every lane, each in switches { rule.is_worse_in(@marks + [broken], lane, each) }
        @marks.push(broken)
      }
    }
    :gap(gap) => {
      var gaps = GapDetector {}
      for day in 0..words * word_days by word_days {
        invariant day == @marks.size * word_days and @marks.size <= max(words, 0)
        invariant every lane, each in switches { rule.is_worse_in(@marks, lane, each) }
        invariant gaps.is_for(gap)
          and gaps.is_for_changes(gap)
          and gaps.runs.seen.size == @marks.size
        invariant every lane, each in switches {
          is_row_of(gaps.runs.seen, lane, each.after, gap.after.set, each.origin)
            and is_row_of(gaps.old_runs.seen, lane, each.before, gap.after.set, each.origin)
        }

        duties = read(day)
        (leading, on_duty) = (Change.of(duties, gap.after), Change.of(duties, rule.counted))
        doubles = Change.of(duties, gap.doubles)
        prove every lane, each in switches {
          is_row_of(gaps.runs.seen + [leading.after], lane, each.after, gap.after.set, each.origin)
        } by {
          row_goes_on(gaps.runs.seen, leading.after, lane, each.after, gap.after.set, each.origin)
        }

        prove every lane, each in switches {
          is_row_of(
            gaps.old_runs.seen + [leading.before],
            lane,
            each.before,
            gap.after.set,
            each.origin,
          )
        } by {
          row_goes_on(
            gaps.old_runs.seen, leading.before, lane, each.before, gap.after.set, each.origin,
          )
        }

        prove every lane, each in switches {
          on_duty.before.picks(lane, each.before, rule.counted.set, each.origin + day)
            and on_duty.after.picks(lane, each.after, rule.counted.set, each.origin + day)
        }

        prove every lane, each in switches {
          doubles.before.picks(lane, each.before, gap.doubles.set, each.origin + day)
            and doubles.after.picks(lane, each.after, gap.doubles.set, each.origin + day)
        }

        broken = gaps.newly_broken(gap, leading, on_duty, doubles)
        prove every lane, each in switches {
          every bit in 0..64 { rule.is_judged(broken.has(lane, bit), each, day + bit) }
        } by {
          marks_are_worse(
            rule,
            gap,
            gaps.old_runs.seen,
            gaps.runs.seen,
            lane,
            each,
            day + bit,
            on_duty.at(lane, bit),
            doubles.at(lane, bit),
          )
        }

        prove every lane, each in switches { rule.is_worse_in(@marks + [broken], lane, each) }
        @marks.push(broken)
      }
    }
  }
}

// Returns how much each lane's days could gain in weight without breaking a window that ends in the
// stretch. Only a limit on a total has any headroom.
internal inline fn Scan.headroom(
  edit self,
  rule: Rule,
  ends: Stretch,
  read: fn(Int) -> Duties,
  readings: ProofOnly<List<Reading>>,
) -> Counts {
  proved require readings.size <= lanes
  proved require every day: Int {
    if read(day) returns duties { duties.shows_each(readings, day) }
  }

  claim every lane, each in readings {
    rule.can_take(each.history, result[lane], each.origin + ends.from, each.origin + ends.to)
  }

  :total(total) = rule.test else return counts_of(_ => 0)
  var highest = counts_of(_ => 0)
  @sums.restart(total.before(ends.from, rule.window, read, readings))
  for day in ends.from..ends.to by word_days {
    invariant every lane, each in readings {
      @sums.total_on(lane, 63) == total.of_window(each, day, rule.window)
    }

    invariant every lane, each in readings {
      every last in each.origin + ends.from..each.origin + day {
        total.of_days(each.history, last - rule.window + 1, last + 1) <= highest[lane]
      }
    }

    total.roll(
      edit @sums,
      rule.window,
      read(day),
      read(day - rule.window),
      readings,
      proof_only(day),
    )
    in_word = @sums.highest()

    highest = counts_of(k => max(highest[k], in_word[k]))
  }

  counts_of(k => max(total.limit - highest[k], 0))
}

// A run of broken windows, for the person in a lane and the rule at a position.
internal data Breach { lane: Lane, rule: Size, ends: Stretch }

// Whether the days are a whole run of marks, in a row that begins on `start`.
internal spec fn is_marked_run(marks: [Marks], lane: Int, start: Int, days: Stretch) -> Bool {
  days.from < days.to
    and (every day in days.from..days.to { has_mark(marks, lane, day - start) })
    and not has_mark(marks, lane, days.from - 1 - start)
    and not has_mark(marks, lane, days.to - start)
}

internal spec fn has_breach(found: [Breach], lane: Int, rule: Int, last: Int) -> Bool {
  any each in found {
    each.lane == lane and each.rule == rule and each.ends.has(last)
  }
}

// Adds each lane's runs of marked days in order, given the day on which the scan began. It leaves
// out those that are over before `since`.
internal inline fn Scan.add_breaches(
  edit self,
  rule: Size,
  start: Int,
  since: Int,
  edit found: List<Breach>,
) {
  spec earlier = old found.size
  claim @marks == old @marks and (old found).is_prefix_of(found)
  claim every each in found[earlier..] {
    each.rule == rule
      and each.ends.to > since
      and is_marked_run(@marks, each.lane, start, each.ends)
  }

  claim every lane in 0..lanes {
    every day: Day {
      if day >= since and has_mark(@marks, lane, day - start) {
        has_breach(found[earlier..], lane, rule, day)
      }
    }
  }

  var left = @marked_lanes()
  while left != 0 {
    invariant @marks == old @marks and (old found).is_prefix_of(found)
    invariant every each in found[earlier..] {
      each.rule == rule
        and each.ends.to > since
        and is_marked_run(@marks, each.lane, start, each.ends)
    }

    invariant every lane in 0..lanes {
      every day: Day {
        if day >= since and has_mark(@marks, lane, day - start) {
          has_bit(left, lane) or has_breach(found[earlier..], lane, rule, day)
        }
      }
    }

    decreases left

    lane = Lane(left.trailing_zeros())
    list_runs(@marks, lane, start, edit @runs)
    spec so_far = found[earlier..]
    for done, ends in @runs {
      invariant (old found).is_prefix_of(found) and so_far.is_prefix_of(found[earlier..])
      invariant every each in found[earlier..] {
        each.rule == rule
          and each.ends.to > since
          and is_marked_run(@marks, each.lane, start, each.ends)
      }

      invariant every run in @runs[..done] {
        run.to <= since or found[earlier..].has(Breach { lane, rule, ends: run })
      }

      if ends.to > since { found.push(Breach { lane, rule, ends }) }
    }

    left &= left - 1
  }
}

inline fn list_runs(row: [Marks], lane: Lane, start: Int, edit runs: List<Stretch>) {
  claim every run in runs { is_marked_run(row, lane, start, run) }
  claim every day: Int { covers(runs, day) == has_mark(row, lane, day - start) }

  runs.clear()
  for at, marks in row {
    invariant are_runs(runs, start + at * word_days)
    invariant every day: Int {
      covers(runs, day) == (day < start + at * word_days and has_mark(row, lane, day - start))
    }

    push_runs(edit runs, marks.words[lane], start + at * word_days)
  }
}

internal inline fn Scan.marked_lanes(self) -> u64 {
  claim every lane in 0..64 {
    has_bit(result, lane) == (lane < lanes and any marks in @marks { marks.words[lane] != 0 })
  }

  claim every lane in 0..lanes {
    has_bit(result, lane) == any at in 0..@marks.size * word_days { has_mark(@marks, lane, at) }
  }

  var all = Marks {}
  for done, marks in @marks {
    invariant every lane in 0..lanes {
      (all.words[lane] != 0) == any each in @marks[..done] { each.words[lane] != 0 }
    }

    all = all.either(marks)
  }

  prove every lane in 0..lanes {
    every at, marks in @marks {
      marks.words[lane] == 0
        or has_mark(@marks, lane, at * word_days + marks.words[lane].trailing_zeros())
    }
  }

  marked_lanes(all)
}

// The days that have one of a set of duties, before and after a change.
data Change { before: Marks, after: Marks }

inline fn Change.of(duties: (Duties, Duties), set: Selector) -> Change {
  Change { before: duties.0.select(set), after: duties.1.select(set) }
}

spec fn Change.at(self, lane: Int, bit: Int) -> (Bool, Bool) {
  (@before.has(lane, bit), @after.has(lane, bit))
}

inline fn Change.added(self) -> Marks { @after.without(@before) }

// Marks the days that count for more than they did, given the change in one digit and the answer
// for the digits below it. The highest digit that differs decides.
inline fn heavier_by<n>(before: Bits<n>, after: Bits<n>, by_lower_digits: Bits<n>) -> Bits<n> {
  claim every lane in 0..n {
    every bit in 0..64 {
      result.has(lane, bit)
        == if before.has(lane, bit) == after.has(lane, bit) {
          by_lower_digits.has(lane, bit)
        } else {
          after.has(lane, bit)
        }
    }
  }

  by_lower_digits.taking(after, Bits<n>.of(k => before.words[k] ^ after.words[k]))
}

// Returns the total of the window that ends just before the day.
inline fn Total.before(
  self,
  end: Int,
  window: Days,
  read: fn(Int) -> Duties,
  readings: ProofOnly<List<Reading>>,
) -> Counts {
  proved require readings.size <= lanes
  proved require every day: Int {
    if read(day) returns duties { duties.shows_each(readings, day) }
  }

  claim every lane, each in readings { result[lane] == @of_window(each, end, window) }

  var totals = counts_of(_ => 0)
  for day in end - window..end by word_days {
    invariant every lane, each in readings {
      totals[lane]
        == @of_days(each.history, each.origin + end - window, each.origin + min(day, end))
    }

    @count(edit totals, read(day), min(end - day, word_days), readings, proof_only(day))
  }

  totals
}

// Adds that many of a word's first days to the totals.
inline fn Total.count(
  self,
  edit totals: Counts,
  duties: Duties,
  days: Int,
  readings: ProofOnly<List<Reading>>,
  day: ProofOnly<Int>,
) {
  proved require readings.size <= lanes and 0 <= days <= 64 and duties.shows_each(readings, day)
  claim every lane, each in readings {
    totals[lane]
      == (old totals)[lane] + @of_days(each.history, each.origin + day, each.origin + day + days)
  } by {
    digits_add_up(self, each.history, each.origin + day, each.origin + day + days)
  }

  in_window = bits_below(days)
  for place, set in @digits {
    invariant every lane, each in readings {
      totals[lane]
        == (old totals)[lane]
          + by_digits(@digits[..place], each.history, each.origin + day, each.origin + day + days)
    }

    digit = duties.select(set)
    prove every lane, each in readings {
      (digit.words[lane] & in_window).count_ones()
        == each.history.count(set.set, each.origin + day, each.origin + day + days)
    } by {
      bits_count_days(digit.words[lane], each.history, set.set, each.origin + day, days)
    }

    totals = counts_of(k => totals[k] + ((digit.words[k] & in_window).count_ones() << place))
  }
}

// Moves the sums on by a word, given its days and those that are a window before them.
inline fn Total.roll(
  self,
  edit sums: RollingSums,
  window: Days,
  entering: Duties,
  leaving: Duties,
  readings: ProofOnly<List<Reading>>,
  day: ProofOnly<Int>,
) {
  proved require readings.size <= lanes
    and entering.shows_each(readings, day)
    and leaving.shows_each(readings, day - window)
  proved require every lane, each in readings {
    sums.total_on(lane, 63) == @of_window(each, day, window)
  }

  claim every lane, each in readings {
    sums.has_room(lane) and every bit in 0..64 {
      sums.total_on(lane, bit) == @of_window(each, day + bit + 1, window)
    }
  }

  spec added = range_list(0, @digits.size).map(place => entering.select(@digits[place]))
  spec dropped = range_list(0, @digits.size).map(place => leaving.select(@digits[place]))
  prove every lane, each in readings {
    spells(added, @digits, lane, each.history, each.origin + day)
      and spells(dropped, @digits, lane, each.history, each.origin + day - window)
  }

  prove every lane, each in readings {
    stays_within(added, dropped, lane, @heaviest * min(window, 64)) and every bit in 0..64 {
      net(added, dropped, lane, bit + 1)
        == @of_window(each, day + bit + 1, window) - @of_window(each, day, window)
    }
  } by {
    word_rolls(self, added, dropped, lane, each.history, each.origin + day, window)
  }

  sums.advance(@digits.size, @heaviest * min(window, word_days), place => {
    (entering.select(@digits[place]), leaving.select(@digits[place]))
  })
}

// The total of a lane's window that ends just before the day.
spec fn Total.of_window(self, lane: Reading, end: Int, window: Int) -> Int {
  @of_days(lane.history, lane.origin + end - window, lane.origin + end)
}

inline fn Total.heavier(self, duties: (Duties, Duties)) -> Marks {
  claim every lane in 0..lanes {
    every bit in 0..64 {
      if duties.0.is_clear(lane, bit) and duties.1.is_clear(lane, bit) {
        result.has(lane, bit)
          == (weight_at(@digits, duties.1, lane, bit) > weight_at(@digits, duties.0, lane, bit))
      }
    }
  }

  var heavier = Marks {}
  for place, digit in @digits {
    invariant every lane in 0..lanes {
      every bit in 0..64 {
        if duties.0.is_clear(lane, bit) and duties.1.is_clear(lane, bit) {
          heavier.has(lane, bit)
            == (weight_at(@digits[..place], duties.1, lane, bit)
              > weight_at(@digits[..place], duties.0, lane, bit))
        }
      }
    }

    heavier = heavier_by(duties.0.select(digit), duties.1.select(digit), heavier)
  }

  heavier
}

spec fn weight_at(digits: [Selector], duties: Duties, lane: Lane, bit: Bit) -> Int {
  if duties.known.has(lane, bit) { weight_in(digits, duties.word(lane).duty(bit)) } else { 0 }
}

type BreakDetector {
  busy: MarkDetector = MarkDetector.new(),
  lacking: RunDetector = RunDetector.new(),
  added: MarkDetector = MarkDetector.new(),
}

// Whether `lacking` has seen the places for a break that `busy` has ruled out.
spec fn BreakDetector.is_for(self, length: Int) -> Bool {
  @busy.is_for(length) and @lacking.seen.size == @busy.seen.size and every lane in 0..lanes {
    every at in 0..@busy.seen.size * word_days {
      has_mark(@lacking.seen, lane, at) == has_any_mark(@busy.seen, lane, at - length + 1, at + 1)
    }
  }
}

spec fn has_no_break(row: [Marks], lane: Int, length: Int, window: Int, last: Int) -> Bool {
  every at in last - window + length..last + 1 { has_any_mark(row, lane, at - length + 1, at + 1) }
}

// A window lacks a break if each place where one could be has a day of duty in it.
inline fn BreakDetector.broken(edit self, on_duty: Marks, length: Days, window: Days) -> Marks {
  proved require @is_for(length) and length <= window
  spec start = old @busy.seen.size * word_days
  claim @is_for(length) and @busy.seen == old @busy.seen + [on_duty] and @added == old @added
  claim every lane in 0..lanes {
    every bit in 0..64 {
      result.has(lane, bit) == has_no_break(@busy.seen, lane, length, window, start + bit)
    }
  }

  @lacking.all_in(@busy.any_in(on_duty, length), window - length + 1)
}

inline fn BreakDetector.newly_broken(
  edit self,
  on_duty: Change,
  length: Days,
  window: Days,
) -> Marks {
  proved require @is_for(length)
    and length <= window
    and @added.is_for(window)
    and @added.seen.size == @busy.seen.size
  spec start = old @busy.seen.size * word_days
  claim @is_for(length) and @added.is_for(window)
  claim @busy.seen == old @busy.seen + [on_duty.after]
    and @added.seen == old @added.seen + [on_duty.added()]
  claim every lane in 0..lanes {
    every bit in 0..64 {
      result.has(lane, bit)
        == (has_no_break(@busy.seen, lane, length, window, start + bit)
          and has_any_mark(@added.seen, lane, start + bit - window + 1, start + bit + 1))
    }
  }

  @broken(on_duty.after, length, window).both(@added.any_in(on_duty.added(), window))
}

type GapDetector {
  runs: RunDetector = RunDetector.new(),
  old_runs: RunDetector = RunDetector.new(),
  gaps: MarkDetector = MarkDetector.new(),
  new_gaps: MarkDetector = MarkDetector.new(),
}

// Whether `gaps` has seen the starts of the rests that follow what `runs` has seen.
spec fn GapDetector.is_for(self, gap: Gap) -> Bool {
  @gaps.is_for(gap.length) and @gaps.seen.size == @runs.seen.size and every lane in 0..lanes {
    every at in 0..@runs.seen.size * word_days {
      has_mark(@gaps.seen, lane, at) == gap.starts_at(@runs.seen, lane, at)
    }
  }
}

// Whether `new_gaps` has seen the starts that don't also follow what `old_runs` has seen, or that
// follow a shorter run there.
spec fn GapDetector.is_for_changes(self, gap: Gap) -> Bool {
  @new_gaps.is_for(gap.length)
    and @new_gaps.seen.size == @runs.seen.size
    and @old_runs.seen.size == @runs.seen.size
    and every lane in 0..lanes {
      every at in 0..@runs.seen.size * word_days {
        has_mark(@new_gaps.seen, lane, at)
          == gap.newly_starts_at(@old_runs.seen, @runs.seen, lane, at)
      }
    }
}

spec fn Gap.newly_starts_at(self, before: [Marks], after: [Marks], lane: Int, at: Int) -> Bool {
  @starts_at(after, lane, at)
    and (not @starts_at(before, lane, at) or @has_grown_at(before, after, lane, at))
}

spec fn Gap.has_grown_at(self, before: [Marks], after: [Marks], lane: Int, at: Int) -> Bool {
  @run is not none and is_longer_run(after, before, lane, at)
}

spec fn Gap.newly_rests_at(self, before: [Marks], after: [Marks], lane: Int, last: Int) -> Bool {
  any at in last - @length + 1..last + 1 { @newly_starts_at(before, after, lane, at) }
}

// `on_duty` and `double` say whether the day has such a duty, before the change and after it.
spec fn Gap.is_worse_at(
  self,
  before: [Marks],
  after: [Marks],
  lane: Int,
  at: Int,
  on_duty: (Bool, Bool),
  double: (Bool, Bool),
) -> Bool {
  is_early = double.1 and @follows_run_at(after, lane, at)
  was_too_soon = @starts_at(before, lane, at) or (double.0 and @follows_run_at(before, lane, at))
  on_duty.1
    and (@newly_rests_at(before, after, lane, at)
      or (is_early and (not was_too_soon or @has_grown_at(before, after, lane, at)))
      or (not on_duty.0 and (is_early or @rests_at(after, lane, at))))
}

spec fn Gap.starts_at(self, row: [Marks], lane: Int, at: Int) -> Bool {
  if @run is some(run) {
    has_all_marks(row, lane, at - run, at) and not has_mark(row, lane, at)
  } else {
    has_mark(row, lane, at - 1)
  }
}

spec fn Gap.rests_at(self, row: [Marks], lane: Int, last: Int) -> Bool {
  any at in last - @length + 1..last + 1 { @starts_at(row, lane, at) }
}

spec fn Gap.follows_run_at(self, row: [Marks], lane: Int, at: Int) -> Bool {
  has_all_marks(row, lane, at - (@run else 1), at)
}

// Marks the day after each trigger, and the doubles that come straight after a long enough run.
inline fn Gap.starts(
  self,
  edit runs: RunDetector,
  leading: Marks,
  doubles: Marks,
) -> (Marks, Marks) {
  spec start = old runs.seen.size * word_days
  claim runs.seen == old runs.seen + [leading]
  claim every lane in 0..lanes {
    every bit in 0..64 {
      result.0.has(lane, bit) == @starts_at(runs.seen, lane, start + bit)
        and result.1.has(lane, bit)
          == (doubles.has(lane, bit) and @follows_run_at(runs.seen, lane, start + bit))
    }
  }

  claim every lane in 0..lanes {
    every at in 0..start {
      @starts_at(runs.seen, lane, at) == @starts_at(old runs.seen, lane, at)
    }
  }

  following = runs.days_after(leading, @run else 1)
  (if @run is none { following } else { following.without(leading) }, following.both(doubles))
}

// `leading` has the days with the gap's `after` duties, `on_duty` those that it must be free of,
// and `doubles` those with its doubles.
inline fn GapDetector.broken(
  edit self,
  gap: Gap,
  leading: Marks,
  on_duty: Marks,
  doubles: Marks,
) -> Marks {
  proved require @is_for(gap)
  spec start = old @runs.seen.size * word_days
  claim @is_for(gap) and @runs.seen == old @runs.seen + [leading]
  claim every lane in 0..lanes {
    every bit in 0..64 {
      result.has(lane, bit)
        == (on_duty.has(lane, bit)
          and (gap.rests_at(@runs.seen, lane, start + bit)
            or (doubles.has(lane, bit) and gap.follows_run_at(@runs.seen, lane, start + bit))))
    }
  }

  (starts, early) = gap.starts(edit @runs, leading, doubles)
  @gaps.any_in(starts, gap.length).either(early).both(on_duty)
}

inline fn GapDetector.newly_broken(
  edit self,
  gap: Gap,
  leading: Change,
  on_duty: Change,
  doubles: Change,
) -> Marks {
  proved require @is_for(gap) and @is_for_changes(gap)
  spec start = old @runs.seen.size * word_days
  claim @is_for(gap) and @is_for_changes(gap)
  claim @runs.seen == old @runs.seen + [leading.after]
    and @old_runs.seen == old @old_runs.seen + [leading.before]
  claim every lane in 0..lanes {
    every bit in 0..64 {
      result.has(lane, bit) == gap.is_worse_at(
        @old_runs.seen,
        @runs.seen,
        lane,
        start + bit,
        on_duty.at(lane, bit),
        doubles.at(lane, bit),
      )
    }
  }

  grown = if gap.run is none {
    Marks {}
  } else {
    @runs.outruns(leading.after, @old_runs, leading.before)
  }

  (starts, early) = gap.starts(edit @runs, leading.after, doubles.after)
  (old_starts, old_early) = gap.starts(edit @old_runs, leading.before, doubles.before)
  new_starts = starts.without(old_starts.without(grown))
  prove every lane in 0..lanes {
    every bit in 0..64 {
      grown.has(lane, bit) == gap.has_grown_at(@old_runs.seen, @runs.seen, lane, start + bit)
    }
  }

  prove every lane in 0..lanes {
    every at in 0..start + word_days {
      has_mark(@new_gaps.seen + [new_starts], lane, at)
        == gap.newly_starts_at(@old_runs.seen, @runs.seen, lane, at)
    }
  } by {
    if at < start {
      longer_run_stays(old @runs.seen, leading.after, old @old_runs.seen, leading.before, lane, at)
    } else {
      prove new_starts.has(lane, at - start)
        == gap.newly_starts_at(@old_runs.seen, @runs.seen, lane, at)
    }
  }

  by_new_trigger = @new_gaps.any_in(new_starts, gap.length)
  by_new_double = early.without(old_starts.either(old_early).without(grown))
  resting = @gaps.any_in(starts, gap.length)
  by_new_duty = resting.either(early).without(on_duty.before)
  prove every lane in 0..lanes {
    every bit in 0..64 {
      by_new_trigger.has(lane, bit)
        == gap.newly_rests_at(@old_runs.seen, @runs.seen, lane, start + bit)
    }
  }

  prove every lane in 0..lanes {
    every bit in 0..64 {
      resting.has(lane, bit) == gap.rests_at(@runs.seen, lane, start + bit)
    }
  }

  by_new_trigger.either(by_new_double).either(by_new_duty).both(on_duty.after)
}
