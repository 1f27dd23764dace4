// Tests the rules with short windows on both sides of sixteen swaps at once. Each lane has the 64
// days around one swap, so nothing is carried from word to word.
part of rule

// A word has room for this window on both sides of a swap of a few days.
const longest_short_window = 31

internal inline fn Rule.is_short(self) -> Bool { @window <= longest_short_window }

// Two people's duties in each lane, and the days that they exchange.
internal data Excerpts { ours: Duties, theirs: Duties, swapped: Marks }

// The windows that the swaps break or make worse, marked on their last days and on their first.
internal data Breaches { last_days: Marks, first_days: Marks }

internal inline fn Excerpts.breaches(self, rules: [Rule], edit sums: WindowSums) -> Breaches {
  var last_days = Marks {}, first_days = Marks {}
  for rule in rules {
    if not rule.is_short() { continue }
    broken = @newly_broken(rule, edit sums)
    last_days = last_days.either(broken)
    first_days = first_days.either(broken.earlier(rule.window - 1))
  }

  Breaches { last_days, first_days }
}

inline fn Excerpts.newly_broken(self, rule: Rule, edit sums: WindowSums) -> Marks {
  match rule.test {
    :total(total) => @newly_exceeded(total, rule.window, edit sums)
    :has_break(length) => {
      (ours, theirs) = @changes(rule.counted)
      var our_breaks = BreakDetector {}, their_breaks = BreakDetector {}
      our_breaks.newly_broken(ours, length, rule.window)
        .either(their_breaks.newly_broken(theirs, length, rule.window))
    }
    :gap(gap) => {
      (our_leading, their_leading) = @changes(gap.after)
      (ours, theirs) = @changes(rule.counted)
      var our_gaps = GapDetector {}, their_gaps = GapDetector {}
      our_gaps.newly_broken(gap, our_leading, ours)
        .either(their_gaps.newly_broken(gap, their_leading, theirs))
    }
  }
}

inline fn Excerpts.changes(self, set: Selector) -> (Change, Change) {
  (ours, theirs) = (@ours.select(set), @theirs.select(set))
  (
    Change { before: ours, after: ours.taking(theirs, @swapped) },
    Change { before: theirs, after: theirs.taking(ours, @swapped) },
  )
}

inline fn Excerpts.newly_exceeded(
  self,
  total: Total,
  window: Days,
  edit sums: WindowSums,
) -> Marks {
  var our_heavier = Marks {}, their_heavier = Marks {}
  sums.fill(total.digits.size, window, total.heaviest, place => {
    (ours, theirs) = @changes(total.digits[place])
    our_heavier = ours.heavier(our_heavier)
    their_heavier = theirs.heavier(their_heavier)
    [ours.after, theirs.after]
  })

  [ours, theirs] = sums.over(total.limit)
  ours.both(our_heavier.any_in(window)).either(theirs.both(their_heavier.any_in(window)))
}
