// Turns the marks that a scan leaves into runs of broken windows.
part of rule

// A run of broken windows, for the person in a lane and the rule at a position.
internal data Breach { lane: Lane, rule: Size, ends: Stretch }

// Whether the days are a whole run of marks, in a row that begins on `start`.
internal spec fn is_marked_run(marks: [Marks], lane: Int, start: Int, days: Stretch) -> Bool {
  days.from < days.to
    and (every day in days.from..days.to { has_mark(marks, lane, day - start) })
    and not has_mark(marks, lane, days.from - 1 - start)
    and not has_mark(marks, lane, days.to - start)
}

internal spec fn has_breach(found: [Breach], lane: Int, rule: Int, last: Int) -> Bool {
  any each in found {
    each.lane == lane and each.rule == rule and each.ends.has(last)
  }
}

// Adds each lane's runs of marked days in order, given the day on which the scan began. It leaves
// out those that are over before `since`.
internal inline fn Scan.add_breaches(
  edit self,
  rule: Size,
  start: Int,
  since: Int,
  edit found: List<Breach>,
) {
  spec earlier = old found.size
  claim @marks == old @marks and (old found).is_prefix_of(found)
  claim every each in found[earlier..] {
    each.rule == rule
      and each.ends.to > since
      and is_marked_run(@marks, each.lane, start, each.ends)
  }

  claim every lane in 0..lanes {
    every day: Day {
      if day >= since and has_mark(@marks, lane, day - start) {
        has_breach(found[earlier..], lane, rule, day)
      }
    }
  }

  var left = @marked_lanes()
  while left != 0 {
    invariant @marks == old @marks and (old found).is_prefix_of(found)
    invariant every each in found[earlier..] {
      each.rule == rule
        and each.ends.to > since
        and is_marked_run(@marks, each.lane, start, each.ends)
    }

    invariant every lane in 0..lanes {
      every day: Day {
        if day >= since and has_mark(@marks, lane, day - start) {
          has_bit(left, lane) or has_breach(found[earlier..], lane, rule, day)
        }
      }
    }

    decreases left

    lane = Lane(left.trailing_zeros())
    list_runs(@marks, lane, start, edit @runs)
    spec so_far = found[earlier..]
    for done, ends in @runs {
      invariant (old found).is_prefix_of(found) and so_far.is_prefix_of(found[earlier..])
      invariant every each in found[earlier..] {
        each.rule == rule
          and each.ends.to > since
          and is_marked_run(@marks, each.lane, start, each.ends)
      }

      invariant every run in @runs[..done] {
        run.to <= since or found[earlier..].has(Breach { lane, rule, ends: run })
      }

      if ends.to > since { found.push(Breach { lane, rule, ends }) }
    }

    left &= left - 1
  }
}

inline fn list_runs(row: [Marks], lane: Lane, start: Int, edit runs: List<Stretch>) {
  claim every run in runs { is_marked_run(row, lane, start, run) }
  claim every day: Int { covers(runs, day) == has_mark(row, lane, day - start) }

  runs.clear()
  for at, marks in row {
    invariant are_runs(runs, start + at * word_days)
    invariant every day: Int {
      covers(runs, day) == (day < start + at * word_days and has_mark(row, lane, day - start))
    }

    push_runs(edit runs, marks.words[lane], start + at * word_days)
  }
}
