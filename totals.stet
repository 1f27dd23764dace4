// Keeps a scan's rolling totals, for `max_days` and `max_time`.
part of rule

// Returns the total of the window that ends just before the day.
inline fn Total.before(
  self,
  end: Int,
  window: Days,
  read: fn(Int) -> Duties,
  readings: ProofOnly<List<Reading>>,
) -> Counts {
  proved require readings.size <= lanes
  proved require every day: Int {
    if read(day) returns duties { duties.shows_each(readings, day) }
  }

  claim every lane, each in readings { result[lane] == @of_window(each, end, window) }

  var totals = counts_of(_ => 0)
  for day in end - window..end by word_days {
    invariant every lane, each in readings {
      totals[lane]
        == @of_days(each.history, each.origin + end - window, each.origin + min(day, end))
    }

    @count(edit totals, read(day), min(end - day, word_days), readings, proof_only(day))
  }

  totals
}

// Adds that many of a word's first days to the totals.
inline fn Total.count(
  self,
  edit totals: Counts,
  duties: Duties,
  days: Int,
  readings: ProofOnly<List<Reading>>,
  day: ProofOnly<Int>,
) {
  proved require readings.size <= lanes and 0 <= days <= 64 and duties.shows_each(readings, day)
  claim every lane, each in readings {
    totals[lane]
      == (old totals)[lane] + @of_days(each.history, each.origin + day, each.origin + day + days)
  } by {
    digits_add_up(self, each.history, each.origin + day, each.origin + day + days)
  }

  in_window = bits_below(days)
  for place, set in @digits {
    invariant every lane, each in readings {
      totals[lane]
        == (old totals)[lane]
          + by_digits(@digits[..place], each.history, each.origin + day, each.origin + day + days)
    }

    digit = duties.select(set)
    prove every lane, each in readings {
      (digit.words[lane] & in_window).count_ones()
        == each.history.count(set.set, each.origin + day, each.origin + day + days)
    } by {
      bits_count_days(digit.words[lane], each.history, set.set, each.origin + day, days)
    }

    totals = counts_of(k => totals[k] + ((digit.words[k] & in_window).count_ones() << place))
  }
}

// Moves the sums on by a word, given its days and those that are a window before them.
inline fn Total.roll(
  self,
  edit sums: RollingSums,
  window: Days,
  entering: Duties,
  leaving: Duties,
  readings: ProofOnly<List<Reading>>,
  day: ProofOnly<Int>,
) {
  proved require readings.size <= lanes
    and entering.shows_each(readings, day)
    and leaving.shows_each(readings, day - window)
  proved require every lane, each in readings {
    sums.total_on(lane, 63) == @of_window(each, day, window)
  }

  claim every lane, each in readings {
    sums.has_room(lane) and every bit in 0..64 {
      sums.total_on(lane, bit) == @of_window(each, day + bit + 1, window)
    }
  }

  spec added = range_list(0, @digits.size).map(place => entering.select(@digits[place]))
  spec dropped = range_list(0, @digits.size).map(place => leaving.select(@digits[place]))
  prove every lane, each in readings {
    spells(added, @digits, lane, each.history, each.origin + day)
      and spells(dropped, @digits, lane, each.history, each.origin + day - window)
  }

  prove every lane, each in readings {
    stays_within(added, dropped, lane, @heaviest * min(window, 64)) and every bit in 0..64 {
      net(added, dropped, lane, bit + 1)
        == @of_window(each, day + bit + 1, window) - @of_window(each, day, window)
    }
  } by {
    word_rolls(self, added, dropped, lane, each.history, each.origin + day, window)
  }

  sums.advance(@digits.size, @heaviest * min(window, word_days), place => {
    (entering.select(@digits[place]), leaving.select(@digits[place]))
  })
}

// The total of a lane's window that ends just before the day.
spec fn Total.of_window(self, lane: Reading, end: Int, window: Int) -> Int {
  @of_days(lane.history, lane.origin + end - window, lane.origin + end)
}

// Returns how much each lane's days could gain in weight without breaking a window that ends in the
// stretch. Only a limit on a total has any headroom.
internal inline fn Scan.headroom(
  edit self,
  rule: Rule,
  ends: Stretch,
  read: fn(Int) -> Duties,
  readings: ProofOnly<List<Reading>>,
) -> Counts {
  proved require readings.size <= lanes
  proved require every day: Int {
    if read(day) returns duties { duties.shows_each(readings, day) }
  }

  claim every lane, each in readings {
    rule.can_take(each.history, result[lane], each.origin + ends.from, each.origin + ends.to)
  }

  :total(total) = rule.test else return counts_of(_ => 0)
  var highest = counts_of(_ => 0)
  @sums.restart(total.before(ends.from, rule.window, read, readings))
  for day in ends.from..ends.to by word_days {
    invariant every lane, each in readings {
      @sums.total_on(lane, 63) == total.of_window(each, day, rule.window)
    }

    invariant every lane, each in readings {
      every last in each.origin + ends.from..each.origin + day {
        total.of_days(each.history, last - rule.window + 1, last + 1) <= highest[lane]
      }
    }

    total.roll(
      edit @sums,
      rule.window,
      read(day),
      read(day - rule.window),
      readings,
      proof_only(day),
    )
    in_word = @sums.highest()

    highest = counts_of(k => max(highest[k], in_word[k]))
  }

  counts_of(k => max(total.limit - highest[k], 0))
}

// Marks the days that count for more than they did, given the change in one digit and the answer
// for the digits below it. The highest digit that differs decides.
inline fn heavier_by<n>(before: Bits<n>, after: Bits<n>, by_lower_digits: Bits<n>) -> Bits<n> {
  claim every lane in 0..n {
    every bit in 0..64 {
      result.has(lane, bit)
        == if before.has(lane, bit) == after.has(lane, bit) {
          by_lower_digits.has(lane, bit)
        } else {
          after.has(lane, bit)
        }
    }
  }

  by_lower_digits.taking(after, Bits<n>.of(k => before.words[k] ^ after.words[k]))
}

// Marks the days that weigh more than they did.
inline fn Total.heavier(self, duties: BeforeAfter<Duties>) -> Marks {
  claim every lane in 0..lanes {
    every bit in 0..64 {
      if duties.before.is_clear(lane, bit) and duties.after.is_clear(lane, bit) {
        result.has(lane, bit)
          == (weight_at(@digits, duties.after, lane, bit)
            > weight_at(@digits, duties.before, lane, bit))
      }
    }
  }

  var heavier = Marks {}
  for place, digit in @digits {
    invariant every lane in 0..lanes {
      every bit in 0..64 {
        if duties.before.is_clear(lane, bit) and duties.after.is_clear(lane, bit) {
          heavier.has(lane, bit)
            == (weight_at(@digits[..place], duties.after, lane, bit)
              > weight_at(@digits[..place], duties.before, lane, bit))
        }
      }
    }

    heavier = heavier_by(duties.before.select(digit), duties.after.select(digit), heavier)
  }

  heavier
}

spec fn weight_at(digits: [Selector], duties: Duties, lane: Lane, bit: Bit) -> Int {
  if duties.known.has(lane, bit) { weight_in(digits, duties.word(lane).duty(bit)) } else { 0 }
}
