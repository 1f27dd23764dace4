// Tests the rules with short windows on both sides of sixteen swaps at once. Each lane has the 64
// days around one swap, so nothing is carried from word to word.
part of rule

// A word has room for this window on both sides of a swap of a few days.
const longest_short_window = 31

internal inline fn Rule.is_short(self) -> Bool { @window <= longest_short_window }

// Two people's duties in each lane, and the days that they exchange.
internal data Excerpts { ours: Duties, theirs: Duties, swapped: Marks }

// The windows that the swaps break or make worse, marked on their last days and on their first.
internal data Breaches { last_days: Marks, first_days: Marks }

internal inline fn Excerpts.breaches(self, rules: [Rule], edit sums: WindowSums) -> Breaches {
  var last_days = Marks {}, first_days = Marks {}
  for rule in rules {
    if not rule.is_short() { continue }
    broken = @newly_broken(rule, edit sums)
    last_days = last_days.either(broken)
    first_days = first_days.either(broken.earlier(rule.window - 1))
  }

  Breaches { last_days, first_days }
}

// These are `Scan.mark_newly_broken`'s tests, with nothing before the word. Most rules are seldom
// broken, so it only asks what has changed once it has found a broken window.
inline fn Excerpts.newly_broken(self, rule: Rule, edit sums: WindowSums) -> Marks {
  match rule.test {
    :total(total) => {
      sums.fill(
        total.digits.size,
        rule.window,
        total.heaviest,
        place => @after(total.digits[place]),
      )
      broken = sums.over(total.limit)
      if marked_lanes(either_side(broken)) == 0 { return Marks {} }

      var heavier = Sides {}
      for digit in total.digits { heavier = heavier_by(@before(digit), @after(digit), heavier) }
      either_side(broken.both(heavier.any_in(rule.window)))
    }
    :has_break(length) => {
      on_duty = @after(rule.counted)
      broken = on_duty.any_in(length).all_in(rule.window - length + 1)
      if marked_lanes(either_side(broken)) == 0 { return Marks {} }

      either_side(broken.both(on_duty.without(@before(rule.counted)).any_in(rule.window)))
    }
    :gap(gap) => {
      starts = gap.starts_in_word(@after(gap.after))
      on_duty = @after(rule.counted)
      broken = starts.any_in(gap.length).both(on_duty)
      if marked_lanes(either_side(broken)) == 0 { return Marks {} }

      by_new_duty = broken.without(@before(rule.counted))
      new_starts = starts.without(gap.starts_in_word(@before(gap.after)))
      either_side(new_starts.any_in(gap.length).both(broken).either(by_new_duty))
    }
  }
}

inline fn Gap.starts_in_word(self, leading: Sides) -> Sides {
  if @run is some(run) { leading.all_in(run).later(1).without(leading) } else { leading.later(1) }
}

inline fn Excerpts.before(self, set: Selector) -> Sides {
  sides_of(@ours.select(set), @theirs.select(set))
}

inline fn Excerpts.after(self, set: Selector) -> Sides {
  (ours, theirs) = (@ours.select(set), @theirs.select(set))
  sides_of(ours.taking(theirs, @swapped), theirs.taking(ours, @swapped))
}
