// Finds the duties in a scan that come too soon, for `rest_after` and `min_gap`.
part of rule

// `runs` follows the runs of the gap's `after` duties, and `gaps` the rests that they call for.
// With a change, `old_runs` follows the runs as they were, and `new_gaps` the rests that it adds or
// worsens.
type GapDetector {
  runs: RunDetector = RunDetector.new(),
  old_runs: RunDetector = RunDetector.new(),
  gaps: MarkDetector = MarkDetector.new(),
  new_gaps: MarkDetector = MarkDetector.new(),
}

// Whether `gaps` has seen the starts of the rests that follow what `runs` has seen.
spec fn GapDetector.is_for(self, gap: Gap) -> Bool {
  @gaps.is_for(gap.length) and @gaps.seen.size == @runs.seen.size and every lane in 0..lanes {
    every at in 0..@runs.seen.size * word_days {
      has_mark(@gaps.seen, lane, at) == gap.starts_at(@runs.seen, lane, at)
    }
  }
}

// Whether `new_gaps` has seen the starts that don't also follow what `old_runs` has seen, or that
// follow a shorter run there.
spec fn GapDetector.is_for_changes(self, gap: Gap) -> Bool {
  @new_gaps.is_for(gap.length)
    and @new_gaps.seen.size == @runs.seen.size
    and @old_runs.seen.size == @runs.seen.size
    and every lane in 0..lanes {
      every at in 0..@runs.seen.size * word_days {
        has_mark(@new_gaps.seen, lane, at)
          == gap.newly_starts_at(@old_runs.seen, @runs.seen, lane, at)
      }
    }
}

spec fn Gap.newly_starts_at(self, before: [Marks], after: [Marks], lane: Int, at: Int) -> Bool {
  @starts_at(after, lane, at)
    and (not @starts_at(before, lane, at) or @has_grown_at(before, after, lane, at))
}

spec fn Gap.has_grown_at(self, before: [Marks], after: [Marks], lane: Int, at: Int) -> Bool {
  @trigger is :end_of_run(_) and is_longer_run(after, before, lane, at)
}

spec fn Gap.newly_rests_at(self, before: [Marks], after: [Marks], lane: Int, last: Int) -> Bool {
  any at in last - @length + 1..last + 1 { @newly_starts_at(before, after, lane, at) }
}

// `on_duty` and `double` say whether the day has such a duty.
spec fn Gap.is_worse_at(
  self,
  before: [Marks],
  after: [Marks],
  lane: Int,
  at: Int,
  on_duty: BeforeAfter<Bool>,
  double: BeforeAfter<Bool>,
) -> Bool {
  is_early = double.after and @follows_run_at(after, lane, at)
  was_too_soon =
    @starts_at(before, lane, at) or (double.before and @follows_run_at(before, lane, at))
  on_duty.after
    and (@newly_rests_at(before, after, lane, at)
      or (is_early and (not was_too_soon or @has_grown_at(before, after, lane, at)))
      or (not on_duty.before and (is_early or @rests_at(after, lane, at))))
}

spec fn Gap.starts_at(self, row: [Marks], lane: Int, at: Int) -> Bool {
  if @trigger is :end_of_run(run) {
    has_all_marks(row, lane, at - run, at) and not has_mark(row, lane, at)
  } else {
    has_mark(row, lane, at - 1)
  }
}

spec fn Gap.rests_at(self, row: [Marks], lane: Int, last: Int) -> Bool {
  any at in last - @length + 1..last + 1 { @starts_at(row, lane, at) }
}

spec fn Gap.follows_run_at(self, row: [Marks], lane: Int, at: Int) -> Bool {
  has_all_marks(row, lane, at - @shortest_run(), at)
}

// The first day of each rest that a trigger calls for, and the doubles that come too soon by
// carrying on a long enough run.
data Starts<n> { rests: Bits<n>, early_doubles: Bits<n> }

// `following` has the days that come straight after enough of the `leading` ones in a row.
inline fn Starts.of<n>(
  trigger: Trigger,
  following: Bits<n>,
  leading: Bits<n>,
  doubles: Bits<n>,
) -> Starts<n> {
  rests = match trigger {
    :each_day => following
    :end_of_run(_) => following.without(leading)
  }

  Starts { rests, early_doubles: following.both(doubles) }
}

// Marks the days on which a duty would come too soon after the run that leads right up to it.
inline fn Starts.too_soon<n>(self) -> Bits<n> { @rests.either(@early_doubles) }

inline fn Gap.starts(
  self,
  edit runs: RunDetector,
  leading: Marks,
  doubles: Marks,
) -> Starts<lanes> {
  spec start = old runs.seen.size * word_days
  claim runs.seen == old runs.seen + [leading]
  claim every lane in 0..lanes {
    every bit in 0..64 {
      result.rests.has(lane, bit) == @starts_at(runs.seen, lane, start + bit)
        and result.early_doubles.has(lane, bit)
          == (doubles.has(lane, bit) and @follows_run_at(runs.seen, lane, start + bit))
    }
  }

  claim every lane in 0..lanes {
    every at in 0..start {
      @starts_at(runs.seen, lane, at) == @starts_at(old runs.seen, lane, at)
    }
  }

  Starts.of(@trigger, runs.days_after(leading, @trigger.days()), leading, doubles)
}

// `leading` has the days with the gap's `after` duties, `on_duty` those that it must be free of,
// and `doubles` those with its doubles.
inline fn GapDetector.broken(
  edit self,
  gap: Gap,
  leading: Marks,
  on_duty: Marks,
  doubles: Marks,
) -> Marks {
  proved require @is_for(gap)
  spec start = old @runs.seen.size * word_days
  claim @is_for(gap) and @runs.seen == old @runs.seen + [leading]
  claim every lane in 0..lanes {
    every bit in 0..64 {
      result.has(lane, bit)
        == (on_duty.has(lane, bit)
          and (gap.rests_at(@runs.seen, lane, start + bit)
            or (doubles.has(lane, bit) and gap.follows_run_at(@runs.seen, lane, start + bit))))
    }
  }

  starts = gap.starts(edit @runs, leading, doubles)
  @gaps.any_in(starts.rests, gap.length).either(starts.early_doubles).both(on_duty)
}

// Marks the duties that come too soon after a change, and are worse for it in one of three ways:
// - By a new trigger: the duty is in a rest that didn't begin on that day before, or whose run has
//   grown.
// - By a new double: it's an early double, and the day wasn't too soon after that run before, or
//   the run has grown.
// - By a new duty: the day had none of the duties that the rest must be free of.
inline fn GapDetector.newly_broken(
  edit self,
  gap: Gap,
  leading: BeforeAfter<Marks>,
  on_duty: BeforeAfter<Marks>,
  doubles: BeforeAfter<Marks>,
) -> Marks {
  proved require @is_for(gap) and @is_for_changes(gap)
  spec start = old @runs.seen.size * word_days
  claim @is_for(gap) and @is_for_changes(gap)
  claim @runs.seen == old @runs.seen + [leading.after]
    and @old_runs.seen == old @old_runs.seen + [leading.before]
  claim every lane in 0..lanes {
    every bit in 0..64 {
      result.has(lane, bit) == gap.is_worse_at(
        @old_runs.seen,
        @runs.seen,
        lane,
        start + bit,
        marked_at(on_duty, lane, bit),
        marked_at(doubles, lane, bit),
      )
    }
  }

  grown = if gap.trigger is :each_day {
    Marks {}
  } else {
    @runs.outruns(leading.after, @old_runs, leading.before)
  }

  starts = gap.starts(edit @runs, leading.after, doubles.after)
  old_starts = gap.starts(edit @old_runs, leading.before, doubles.before)
  new_rests = starts.rests.without(old_starts.rests.without(grown))
  prove every lane in 0..lanes {
    every bit in 0..64 {
      grown.has(lane, bit) == gap.has_grown_at(@old_runs.seen, @runs.seen, lane, start + bit)
    }
  }

  prove every lane in 0..lanes {
    every at in 0..start + word_days {
      has_mark(@new_gaps.seen + [new_rests], lane, at)
        == gap.newly_starts_at(@old_runs.seen, @runs.seen, lane, at)
    }
  } by {
    if at < start {
      longer_run_stays(old @runs.seen, leading.after, old @old_runs.seen, leading.before, lane, at)
    } else {
      prove new_rests.has(lane, at - start)
        == gap.newly_starts_at(@old_runs.seen, @runs.seen, lane, at)
    }
  }

  by_new_trigger = @new_gaps.any_in(new_rests, gap.length)
  by_new_double = starts.early_doubles.without(old_starts.too_soon().without(grown))
  resting = @gaps.any_in(starts.rests, gap.length)
  by_new_duty = resting.either(starts.early_doubles).without(on_duty.before)
  prove every lane in 0..lanes {
    every bit in 0..64 {
      by_new_trigger.has(lane, bit)
        == gap.newly_rests_at(@old_runs.seen, @runs.seen, lane, start + bit)
    }
  }

  prove every lane in 0..lanes {
    every bit in 0..64 {
      resting.has(lane, bit) == gap.rests_at(@runs.seen, lane, start + bit)
    }
  }

  prove every lane in 0..lanes {
    every bit in 0..64 {
      (at, double) = (start + bit, marked_at(doubles, lane, bit))
      starts.early_doubles.has(lane, bit)
          == (double.after and gap.follows_run_at(@runs.seen, lane, at))
        and old_starts.too_soon().has(lane, bit)
          == (gap.starts_at(@old_runs.seen, lane, at)
            or (double.before and gap.follows_run_at(@old_runs.seen, lane, at)))
    }
  }

  by_new_trigger.either(by_new_double).either(by_new_duty).both(on_duty.after)
}
