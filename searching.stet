// Finds the candidates for a person's days, a group of partners at a time.
import ./crew { Crew, SwapDays, known_person_is_in_crew }
import ./judging { WorsenedBounds, Candidate, Judge, Scratch, worse_window_is_near }
import ./marks { Counts, MarkDetector, Marks, counts_of, lanes, marked_lanes }
import ./rule { Rule, worsens_is_local }
import ./span { Stretch, no_days }
import ./sums { RollingSums }
import ./word { bits_below, bits_between, word_days }

// Whether it's a swap that can be made, of just those days of the person's.
internal spec fn is_swap_of(each: Candidate, crew: Crew, person: Int, days: Stretch) -> Bool {
  each.person == person
    and each.days == SwapDays { first: days, second: no_days }
    and crew.can_swap(person, each.partner, each.days)
}

// Whether the partner's duties on the days are known, and aren't the same as the person's.
internal spec fn is_useful(crew: Crew, person: Int, partner: Int, days: Stretch) -> Bool {
  crew.knows(partner, days) and differ(crew, person, partner, days.from, days.to)
}

spec fn differ(crew: Crew, person: Int, partner: Int, from: Int, to: Int) -> Bool {
  any day in from..to {
    crew.stored_duty(person, day) != crew.stored_duty(partner, day)
  }
}

internal spec fn has_partner(candidates: [Candidate], partner: Int) -> Bool {
  any each in candidates { each.partner == partner }
}

// Adds a swap with everyone in the group whose duties on the days are known, and aren't the same as
// the person's. Returns how many more of the days the person works than each lane does.
internal simd fn add_swaps(
  crew: Crew,
  person: Size,
  days: Stretch,
  group: Size,
  edit candidates: List<Candidate>,
) -> Counts {
  proved require crew.knows(person, days)
  claim (old candidates).is_prefix_of(candidates)
  claim every each in candidates[old candidates.size..] {
    is_swap_of(each, crew, person, days) and each.partner / lanes == group
  }

  claim every partner in group * lanes..group * lanes + lanes {
    if is_useful(crew, person, partner, days) { has_partner(candidates, partner) }
  }

  var differences = Marks {}, unknown = Marks {}, owed = counts_of(_ => 0)
  for day in days.from..days.to by word_days {
    invariant every lane in 0..lanes {
      if crew.knows(group * lanes + lane, days) {
        unknown.words[lane] == 0
          and (differences.words[lane] != 0
            or not differ(crew, person, group * lanes + lane, days.from, min(day, days.to)))
      }
    }

    invariant every lane in 0..lanes {
      differences.words[lane] == 0
        or (group * lanes + lane != person
          and (unknown.words[lane] != 0 or crew.is_known(group * lanes + lane, days.from)))
    }

    invariant day == days.from or every lane in 0..lanes {
      unknown.words[lane] != 0 or crew.is_known(group * lanes + lane, days.from)
    }

    (ours, theirs) = (crew.word_from(person, day), crew.duties_from(group, day))
    wanted = bits_below(days.to - day)
    prove every lane in 0..lanes {
      if group * lanes + lane == person {
        every bit in 0..64 { not has_bit(theirs.word(lane).differences(ours), bit) }
      }
    }

    prove every lane in 0..lanes {
      has_bit(~theirs.known.words[lane] & wanted, 0) or crew.is_known(group * lanes + lane, day)
    }

    prove every lane in 0..lanes {
      every bit in 0..64 {
        if crew.knows(group * lanes + lane, days) {
          not has_bit(~theirs.known.words[lane] & wanted, bit)
        }
      }
    }

    prove every lane in 0..lanes {
      every each in day..min(day + 64, days.to) {
        if crew.knows(group * lanes + lane, days) {
          has_bit(theirs.word(lane).differences(ours) & wanted, each - day)
            == (crew.stored_duty(person, each) != crew.stored_duty(group * lanes + lane, each))
        }
      }
    }

    differences = Marks.of(k => differences.words[k] | (theirs.word(k).differences(ours) & wanted))
    unknown = Marks.of(k => unknown.words[k] | (~theirs.known.words[k] & wanted))
    worked = (ours.worked() & wanted).count_ones()
    owed = counts_of(k => owed[k] + worked - (theirs.word(k).worked() & wanted).count_ones())
  }

  prove every lane in 0..lanes {
    differences.words[lane] == 0
      or unknown.words[lane] != 0
      or (group * lanes + lane != person and crew.knows(group * lanes + lane, days))
  } by {
    known_person_is_in_crew(crew, group * lanes + lane, days.from)
  }

  var left = marked_lanes(differences) & ~marked_lanes(unknown)
  prove every lane in 0..lanes {
    has_bit(left, lane) == (differences.words[lane] != 0 and unknown.words[lane] == 0)
  }

  prove every lane in 0..lanes {
    if is_useful(crew, person, group * lanes + lane, days) {
      differences.words[lane] != 0 and unknown.words[lane] == 0
    }
  }

  while left != 0 {
    invariant every lane in 0..64 {
      if has_bit(left, lane) {
        lane < lanes
          and crew.can_swap(person, group * lanes + lane, SwapDays { first: days, second: no_days })
      }
    }

    invariant every lane in 0..lanes {
      if is_useful(crew, person, group * lanes + lane, days) {
        has_bit(left, lane) or has_partner(candidates, group * lanes + lane)
      }
    }

    invariant (old candidates).is_prefix_of(candidates)
    invariant every each in candidates[old candidates.size..] {
      is_swap_of(each, crew, person, days) and each.partner / lanes == group
    }

    decreases left

    partner = group * lanes + left.trailing_zeros()
    candidates.push(Candidate { person, partner, days: SwapDays { first: days, second: no_days } })
    left &= left - 1
  }

  owed
}

// A search for trades of the person's `first` days, for as many others in the period.
internal type TradeSearch {
  internal readonly crew: read Crew,
  internal readonly person: Size,
  internal readonly first: Stretch,
  internal readonly period: Stretch,
  halves: List<Candidate>,  // The swaps of the first span alone, with the current group.
  last_days: List<Marks>,   // The last day of each trade's second span, from the period's start.
  sums: RollingSums,
}
  claim @crew.knows(@person, @first) and @crew.knows(@person, @period)

internal fn TradeSearch.new(
  crew: Crew,
  person: Size,
  first: Stretch,
  period: Stretch,
) -> TradeSearch {
  proved require crew.knows(person, first) and crew.knows(person, period)

  TradeSearch { crew, person, first, period, halves: [], last_days: [], sums: RollingSums.new() }
}

// Whether it's a trade that can be made, of the person's first days for as many in the period.
internal spec fn is_trade_of(
  each: Candidate,
  crew: Crew,
  person: Int,
  first: Stretch,
  period: Stretch,
) -> Bool {
  second = each.days.second
  each.person == person
    and each.days.first == first
    and crew.can_swap(person, each.partner, each.days)
    and period.from <= second.from
    and second.to == second.from + first.size()
    and second.to <= period.to
}

// Adds the trades with a group's people, apart from those that the first span rules out, and
// returns how many those were. In what it adds, only the second span's short windows still need
// testing.
internal simd fn TradeSearch.add_trades(
  edit self,
  group: Size,
  judge: Judge,
  edit scratch: Scratch,
  edit candidates: List<Candidate>,
) -> Int {
  proved require identical(judge.crew, @crew)
  proved require every each in candidates { @is_hopeful(each, judge.rules) }
  claim every each in candidates { @is_hopeful(each, judge.rules) }

  size = @first.size()
  @halves.clear()
  owed = add_swaps(@crew, @person, @first, group, edit @halves)
  @mark_even_trades(group, owed)

  // A window that the first span breaks stays broken, unless the second span has one of its days.
  worsened = judge.worsened_short_windows(@halves, :both_spans, edit scratch)
  var ruled_out = 0
  for number, half in @halves {
    lane = half.partner % lanes
    (from, end) = (worsened[number].latest_start, worsened[number].earliest_end + size)
    for at, marks in @last_days {
      start = @period.from + at * word_days
      var left = marks.words[lane] & bits_between(from - start, end - start)
      ruled_out += (marks.words[lane] & ~left).count_ones()
      while left != 0 {
        invariant every each in candidates { @is_hopeful(each, judge.rules) }
        invariant every bit in 0..64 {
          if has_bit(left, bit) {
            from <= start + bit < end and @fits(half.partner, start + bit)
          }
        }

        decreases left

        to = start + left.trailing_zeros() + 1
        second = Stretch { from: to - size, to }
        proof early_drop_is_enough(@crew, judge.rules, half, worsened[number], second)
        candidates.push(Candidate { ..half, days: SwapDays { first: @first, second } })
        left &= left - 1
      }
    }
  }

  ruled_out
}

internal spec fn TradeSearch.is_hopeful(self, each: Candidate, rules: [Rule]) -> Bool {
  is_trade_of(each, @crew, @person, @first, @period) and each.needs_only_second(@crew, rules)
}

// Whether a second span that ends on that day is in the period, and known for the partner.
spec fn TradeSearch.fits(self, partner: Int, last: Int) -> Bool {
  from = last - @first.size() + 1
  from >= @period.from and last < @period.to and @crew.is_known(partner, from)
}

// A short window that a trade worsens by its own days has a day of its second span. If it had none,
// the first span would worsen it alone, and the trade would have been dropped.
proof fn early_drop_is_enough(
  crew: Crew,
  rules: [Rule],
  half: Candidate,
  worsened: WorsenedBounds,
  second: Stretch,
) {
  spec trade = Candidate { ..half, days: SwapDays { first: half.days.first, second } }

  require half.days.second == no_days,
    not second.is_empty(),
    worsened.has_all(crew, rules, half, half.days.first)
  require worsened.latest_start < second.to, second.from <= worsened.earliest_end

  claim trade.needs_only_second(crew, rules)

  prove every rule in rules {
    every last in 0..crew.days + rule.overhang() {
      if rule.is_short()
          and trade.worsens_window(crew, rule, last)
          and not second.from <= last < second.to + rule.window - 1 {
        worsened.has(rule, last)
      }
    }
  } by {
    prove every side in 0..2 {
      rule.worsens_window(
        crew.history(trade.sides()[side].taker),
        crew.history_after(trade.sides()[side]),
        last,
      )
        == rule.worsens_window(
          crew.history(half.sides()[side].taker),
          crew.history_after(half.sides()[side]),
          last,
        )
    } by {
      worsens_is_local(
        rule,
        crew.history(trade.sides()[side].taker),
        crew.history_after(trade.sides()[side]),
        crew.history(half.sides()[side].taker),
        crew.history_after(half.sides()[side]),
        last,
      )
    }

    worse_window_is_near(crew, rule, half, last)
  }
}

// Marks the spans that are known for both, change something, and give back what's owed. It's a
// rolling sum in which a day counts 1 if the partner works and 1 if the person doesn't.
inline fn TradeSearch.mark_even_trades(edit self, group: Size, owed: Counts) {
  claim every at, marks in @last_days {
    every lane in 0..lanes {
      every bit in 0..64 {
        if marks.has(lane, bit) {
          @fits(group * lanes + lane, @period.from + at * word_days + bit)
        }
      }
    }
  }

  size = @first.size()
  even = counts_of(k => size + owed[k])
  var differing = MarkDetector.new()
  @last_days.clear()
  @sums.restart(counts_of(_ => 0))
  for day in @period.from..@period.to by word_days {
    invariant day == @period.from + @last_days.size * word_days
    invariant every at, marks in @last_days {
      every lane in 0..lanes {
        every bit in 0..64 {
          if marks.has(lane, bit) {
            @fits(group * lanes + lane, @period.from + at * word_days + bit)
          }
        }
      }
    }

    (entering, leaving) = (@balance(group, day), @balance(group, day - size))
    @sums.advance(2, 2 * min(size, word_days), place => (entering[place], leaving[place]))
    is_even = @sums.over(counts_of(k => even[k] - 1)).without(@sums.over(even))

    (ours, theirs) = (@crew.word_from(@person, day), @crew.duties_from(group, day))
    changes = differing.any_in(Marks.of(k => theirs.word(k).differences(ours)), size)
    starts_known = @crew.duties_from(group, day - size + 1).known
    fits = bits_between(@period.from + size - 1 - day, @period.to - day)
      & ~bits_between(@first.from - day, @first.to + size - 1 - day)
    @last_days.push(is_even.both(changes).both(starts_known).both(Marks.of(_ => fits)))
  }
}

// Returns the two digits of what each of 64 days counts. Days before the period count nothing.
inline fn TradeSearch.balance(self, group: Size, day: Int) -> [Marks; 2] {
  counted = ~bits_below(@period.from - day)
  free = ~@crew.word_from(@person, day).worked()
  theirs = @crew.duties_from(group, day)
  [
    Marks.of(k => (theirs.word(k).worked() ^ free) & counted),
    Marks.of(k => theirs.word(k).worked() & free & counted),
  ]
}
