// Finds the windows of a scan that lack a break, for `min_break` and `max_run`.
part of rule

// `busy` rules out the places for a break that have a day of duty, and `lacking` finds the windows
// in which all of them are ruled out. With a change, `added` finds the windows that gain a day of
// duty.
type BreakDetector {
  busy: MarkDetector = MarkDetector.new(),
  lacking: RunDetector = RunDetector.new(),
  added: MarkDetector = MarkDetector.new(),
}

// Whether `lacking` has seen the places for a break that `busy` has ruled out.
spec fn BreakDetector.is_for(self, length: Int) -> Bool {
  @busy.is_for(length) and @lacking.seen.size == @busy.seen.size and every lane in 0..lanes {
    every at in 0..@busy.seen.size * word_days {
      has_mark(@lacking.seen, lane, at) == has_any_mark(@busy.seen, lane, at - length + 1, at + 1)
    }
  }
}

spec fn has_no_break(row: [Marks], lane: Int, length: Int, window: Int, last: Int) -> Bool {
  every at in last - window + length..last + 1 { has_any_mark(row, lane, at - length + 1, at + 1) }
}

// A window lacks a break if each place where one could be has a day of duty in it.
inline fn BreakDetector.broken(edit self, on_duty: Marks, length: Days, window: Days) -> Marks {
  proved require @is_for(length) and length <= window
  spec start = old @busy.seen.size * word_days
  claim @is_for(length) and @busy.seen == old @busy.seen + [on_duty] and @added == old @added
  claim every lane in 0..lanes {
    every bit in 0..64 {
      result.has(lane, bit) == has_no_break(@busy.seen, lane, length, window, start + bit)
    }
  }

  @lacking.all_in(@busy.any_in(on_duty, length), window - length + 1)
}

inline fn BreakDetector.newly_broken(
  edit self,
  on_duty: BeforeAfter<Marks>,
  length: Days,
  window: Days,
) -> Marks {
  proved require @is_for(length)
    and length <= window
    and @added.is_for(window)
    and @added.seen.size == @busy.seen.size
  spec start = old @busy.seen.size * word_days
  claim @is_for(length) and @added.is_for(window)
  claim @busy.seen == old @busy.seen + [on_duty.after]
    and @added.seen == old @added.seen + [added_days(on_duty)]
  claim every lane in 0..lanes {
    every bit in 0..64 {
      result.has(lane, bit)
        == (has_no_break(@busy.seen, lane, length, window, start + bit)
          and has_any_mark(@added.seen, lane, start + bit - window + 1, start + bit + 1))
    }
  }

  @broken(on_duty.after, length, window).both(@added.any_in(added_days(on_duty), window))
}
