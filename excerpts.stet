// Tests the rules with short windows on both sides of sixteen swaps at once. Each lane has the 64
// days around one swap, so nothing is carried from word to word.
part of rule

// A word has room for this window on both sides of a swap of a few days.
const longest_short_window = 31

internal inline fn Rule.is_short(self) -> Bool { @window <= longest_short_window }

// Two people's duties in each lane, and the days that they exchange.
internal data Excerpts { ours: Duties, theirs: Duties, swapped: Marks }

// Both sides of one swap. Their origin is the same.
internal spec data Pair { person: Switch, partner: Switch }

spec fn Pair.side(self, half: Int) -> Switch {
  if half == 0 { @person } else { @partner }
}

// Whether it worsens the window that ends on that day by its own days, for either of them.
internal spec fn Pair.worsens_window(self, rule: Rule, last: Int) -> Bool {
  rule.worsens_window(@person.before, @person.after, last)
    or rule.worsens_window(@partner.before, @partner.after, last)
}

// Whether a lane has the pair's 64 days from their origin.
internal spec fn Excerpts.shows(self, lane: Int, pair: Pair) -> Bool {
  Pair { person, partner } = pair
  start = person.origin
  partner.origin == start
    and @ours.shows(lane, person.before, start)
    and @theirs.shows(lane, partner.before, start)
    and person.before.has_days_of(person.after)
    and partner.before.has_days_of(partner.after)
    and person.after.first >= 0
    and partner.after.first >= 0
    and every bit in 0..64 {
      (ours, theirs) = (person.before.duty(start + bit), partner.before.duty(start + bit))
      person.after.duty(start + bit) == (if @swapped.has(lane, bit) { theirs } else { ours })
        and partner.after.duty(start + bit) == if @swapped.has(lane, bit) { ours } else { theirs }
    }
}

// Whether an excerpt that begins on `start` has all the known days of the window that ends on a
// bit.
internal spec fn Rule.fits_in_word(self, start: Int, bit: Int) -> Bool {
  bit >= @window - 1 or start <= 0
}

// The windows that the swaps break or make worse, marked on their last days and on their first.
internal data WorsenedMarks { last_days: Marks, first_days: Marks }

// Whether a lane marks only windows that the pair's swap worsens.
internal spec fn WorsenedMarks.are_real(self, lane: Int, pair: Pair, rules: [Rule]) -> Bool {
  every bit in 0..64 {
    if @last_days.has(lane, bit) {
      any rule in rules { pair.worsens_window(rule, pair.person.origin + bit) }
    }
  }
}

// Whether a lane marks each of a rule's windows that the swap worsens, and that fits in the word.
internal spec fn WorsenedMarks.are_complete(self, lane: Int, pair: Pair, rule: Rule) -> Bool {
  start = pair.person.origin
  every bit in 0..64 {
    if rule.is_short()
        and rule.fits_in_word(start, bit)
        and pair.worsens_window(rule, start + bit) {
      @last_days.has(lane, bit)
        and (bit < rule.window - 1 or @first_days.has(lane, bit - rule.window + 1))
    }
  }
}

internal inline fn Excerpts.worsened(
  self,
  rules: [Rule],
  edit sums: WindowSums,
  pairs: ProofOnly<List<Pair>>,
) -> WorsenedMarks {
  proved require every lane, pair in pairs { @shows(lane, pair) }
  claim every lane, pair in pairs {
    result.are_real(lane, pair, rules)
      and every rule in rules { result.are_complete(lane, pair, rule) }
  }

  var last_days = Marks {}, first_days = Marks {}
  for done, rule in rules {
    invariant every lane, pair in pairs {
      WorsenedMarks { last_days, first_days }.are_real(lane, pair, rules)
    }

    invariant every lane, pair in pairs {
      every each in rules[..done] {
        WorsenedMarks { last_days, first_days }.are_complete(lane, pair, each)
      }
    }

    if not rule.is_short() { continue }
    broken = @newly_broken(rule, edit sums, pairs) else continue
    last_days = last_days.either(broken)
    first_days = first_days.either(broken.earlier(rule.window - 1))
  }

  WorsenedMarks { last_days, first_days }
}

// Whether each lane marks only the windows that its swap worsens, and all of those that fit.
spec fn marks_worse(marks: Marks, rule: Rule, pairs: [Pair]) -> Bool {
  every lane, pair in pairs {
    every bit in 0..64 {
      agrees(
        marks.has(lane, bit),
        pair.worsens_window(rule, pair.person.origin + bit),
        rule.fits_in_word(pair.person.origin, bit),
      )
    }
  }
}

// Marks the windows that the swaps break or make worse by their own days. Unlike
// `Scan.mark_newly_broken`, it sees nothing before the word, and doesn't look for longer runs. Most
// rules are seldom broken, so it returns none if no window is, and only otherwise asks what has
// changed.
inline fn Excerpts.newly_broken(
  self,
  rule: Rule,
  edit sums: WindowSums,
  pairs: ProofOnly<List<Pair>>,
) -> Marks? {
  proved require rule.is_short() and every lane, pair in pairs { @shows(lane, pair) }
  claim marks_worse(result else Marks {}, rule, pairs)

  match rule.test {
    :total(total) => {
      sums.fill(
        total.digits.size,
        rule.window,
        total.heaviest,
        place => @after(total.digits[place]),
      )
      broken = sums.over(total.limit)
      spec daily = range_list(0, total.digits.size).map(place => @after(total.digits[place]))
      prove every lane, pair in pairs {
        every half in 0..2 {
          every place, digit in total.digits {
            daily[place].picks(
              lane + lanes * half,
              pair.side(half).after,
              digit.set,
              pair.person.origin,
            )
          }
        }
      } by {
        excerpts_pick(self, digit, lane, pair, half)
      }

      prove every lane, pair in pairs {
        every half in 0..2 {
          every bit in 0..64 {
            is_broken_in_word(rule, broken, lane + lanes * half, pair.side(half), bit)
          }
        }
      } by {
        word_total_breaks(rule, total, daily, lane + lanes * half, pair.side(half), bit)
      }

      if marked_lanes(either_side(broken)) == 0 {
        proof none_is_worse(rule, broken, pairs)
        return none
      }

      heavier = @heavier(total, pairs)
      worse = broken.both(heavier.any_in(rule.window))
      prove every lane, pair in pairs {
        every half in 0..2 {
          every bit in 0..64 {
            is_worse_in_word(rule, worse, lane + lanes * half, pair.side(half), bit)
          }
        }
      } by {
        word_has_risks(rule, heavier, lane + lanes * half, pair.side(half), bit)
      }

      proof either_is_worse(rule, worse, pairs)
      either_side(worse)
    }
    :has_break(length) => {
      on_duty = @after(rule.counted)
      broken = on_duty.any_in(length).all_in(rule.window - length + 1)
      prove every lane, pair in pairs {
        every half in 0..2 {
          every bit in 0..64 {
            is_broken_in_word(rule, broken, lane + lanes * half, pair.side(half), bit)
          }
        }
      } by {
        excerpts_pick(self, rule.counted, lane, pair, half)
        word_lacks_break(
          on_duty,
          lane + lanes * half,
          pair.side(half).after,
          rule.counted.set,
          pair.person.origin,
          length,
          rule.window,
          bit,
        )
      }

      if marked_lanes(either_side(broken)) == 0 {
        proof none_is_worse(rule, broken, pairs)
        return none
      }

      added = on_duty.without(@before(rule.counted))
      worse = broken.both(added.any_in(rule.window))
      prove every lane, pair in pairs {
        every half in 0..2 {
          every bit in 0..64 {
            is_worse_in_word(rule, worse, lane + lanes * half, pair.side(half), bit)
          }
        }
      } by {
        excerpts_pick(self, rule.counted, lane, pair, half)
        word_has_risks(rule, added, lane + lanes * half, pair.side(half), bit)
      }

      proof either_is_worse(rule, worse, pairs)
      either_side(worse)
    }
    :gap(gap) => {
      starts = gap.starts_in_word(@after(gap.after), @after(gap.doubles))
      on_duty = @after(rule.counted)
      broken = starts.rests.any_in(gap.length).either(starts.early_doubles).both(on_duty)
      prove every lane, pair in pairs {
        every half in 0..2 {
          every bit in 0..64 {
            is_broken_in_word(rule, broken, lane + lanes * half, pair.side(half), bit)
          }
        }
      } by {
        excerpts_pick(self, rule.counted, lane, pair, half)
        word_has_triggers(self, gap, lane, pair, half, bit)
      }

      if marked_lanes(either_side(broken)) == 0 {
        proof none_is_worse(rule, broken, pairs)
        return none
      }

      by_new_duty = broken.without(@before(rule.counted))
      old_starts = gap.starts_in_word(@before(gap.after), @before(gap.doubles))
      by_new_trigger = starts.rests.without(old_starts.rests).any_in(gap.length)
      by_new_double = starts.early_doubles.without(old_starts.too_soon())
      worse = by_new_trigger.either(by_new_double).both(broken).either(by_new_duty)
      prove every lane, pair in pairs {
        every half in 0..2 {
          every bit in 0..64 {
            is_worse_in_word(rule, worse, lane + lanes * half, pair.side(half), bit)
          }
        }
      } by {
        excerpts_pick(self, rule.counted, lane, pair, half)
        word_has_triggers(self, gap, lane, pair, half, bit)
      }

      proof either_is_worse(rule, worse, pairs)
      either_side(worse)
    }
  }
}

// Marks the days that weigh more than they did.
inline fn Excerpts.heavier(self, total: Total, pairs: ProofOnly<List<Pair>>) -> Sides {
  proved require every lane, pair in pairs { @shows(lane, pair) }
  claim every lane, pair in pairs {
    every half in 0..2 {
      marks_heavier(result, lane + lanes * half, total.digits, pair.side(half))
    }
  }

  var heavier = Sides {}
  for place, digit in total.digits {
    spec lower = heavier
    heavier = heavier_by(@before(digit), @after(digit), heavier)
    prove every lane, pair in pairs {
      every half in 0..2 {
        marks_heavier(heavier, lane + lanes * half, total.digits[..place + 1], pair.side(half))
      }
    } by {
      excerpts_pick(self, digit, lane, pair, half)
    }
  }

  heavier
}

// The same as `Gap.starts`, with nothing before the word.
inline fn Gap.starts_in_word(self, leading: Sides, doubles: Sides) -> Starts<side_lanes> {
  claim every lane in 0..side_lanes {
    every bit in 0..64 {
      result.rests.has(lane, bit) == @starts_in(leading, lane, bit)
        and result.early_doubles.has(lane, bit)
          == (doubles.has(lane, bit) and leading.has_all(lane, bit - @shortest_run(), bit))
    }
  }

  Starts.of(@trigger, leading.all_in(@trigger.days()).later(1), leading, doubles)
}

inline fn Excerpts.before(self, set: Selector) -> Sides {
  sides_of(@ours.select(set), @theirs.select(set))
}

inline fn Excerpts.after(self, set: Selector) -> Sides {
  (ours, theirs) = (@ours.select(set), @theirs.select(set))
  sides_of(ours.taking(theirs, @swapped), theirs.taking(ours, @swapped))
}
