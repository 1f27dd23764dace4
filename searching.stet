// Finds the candidates for a person's days, a group of partners at a time.
import ./crew { Crew, SwapDays }
import ./judging { Candidate, Judge, Scratch }
import ./marks { Counts, MarkDetector, Marks, counts_of, each_lane, lanes, marked_lanes }
import ./span { Stretch, no_days }
import ./sums { RollingSums }
import ./word { bits_below, bits_between, word_days }

// Adds a swap with everyone in the group whose duties on the days are known, and aren't the same as
// the person's. Returns how many more of the days the person works than each lane does.
internal simd fn add_swaps(
  crew: Crew,
  person: Size,
  days: Stretch,
  group: Size,
  edit candidates: List<Candidate>,
) -> Counts {
  var differences = Marks {}, unknown = Marks {}, owed = counts_of(_ => 0)
  for day in days.from..days.to by word_days {
    (ours, theirs) = (crew.word_from(person, day), crew.duties_from(group, day))
    wanted = bits_below(days.to - day)
    differences = Marks.of(k => differences.words[k] | (theirs.word(k).differences(ours) & wanted))
    unknown = Marks.of(k => unknown.words[k] | (~theirs.known.words[k] & wanted))
    worked = (ours.worked() & wanted).count_ones()
    owed = counts_of(k => owed[k] + worked - (theirs.word(k).worked() & wanted).count_ones())
  }

  each_lane(marked_lanes(differences) & ~marked_lanes(unknown), lane => {
    partner = group * lanes + lane
    candidates.push(Candidate { person, partner, days: SwapDays { first: days, second: no_days } })
  })

  owed
}

// A search for trades of the person's `first` days, for as many others in the period.
internal type TradeSearch {
  crew: read Crew,
  person: Size,
  first: Stretch,
  period: Stretch,
  halves: List<Candidate>,  // The swaps of the first span alone, with the current group.
  last_days: List<Marks>,   // The last day of each trade's second span, from the period's start.
  sums: RollingSums,
}

internal fn TradeSearch.new(
  crew: Crew,
  person: Size,
  first: Stretch,
  period: Stretch,
) -> TradeSearch {
  TradeSearch { crew, person, first, period, halves: [], last_days: [], sums: RollingSums.new() }
}

// Adds the trades with a group's people, apart from those that the first span rules out, and
// returns how many those were. In what it adds, only the second span's short windows still need
// testing.
internal simd fn TradeSearch.add_trades(
  edit self,
  group: Size,
  judge: Judge,
  edit scratch: Scratch,
  edit candidates: List<Candidate>,
) -> Int {
  size = @first.size()
  @halves.clear()
  owed = add_swaps(@crew, @person, @first, group, edit @halves)
  @mark_even_trades(group, owed)

  // A window that the first span breaks stays broken, unless the second span has one of its days.
  broken = judge.short_breaches(@halves, :both_spans, edit scratch)
  var ruled_out = 0
  for number, half in @halves {
    lane = half.partner % lanes
    (from, end) = (broken[number].latest_start, broken[number].earliest_end + size)
    for at, marks in @last_days {
      start = @period.from + at * word_days
      var left = marks.words[lane] & bits_between(from - start, end - start)
      ruled_out += (marks.words[lane] & ~left).count_ones()
      while left != 0 {
        decreases left

        to = start + left.trailing_zeros() + 1
        second = Stretch { from: to - size, to }
        candidates.push(Candidate { ..half, days: SwapDays { first: @first, second } })
        left &= left - 1
      }
    }
  }

  ruled_out
}

// Marks the spans that are known for both, change something, and give back what's owed. It's a
// rolling sum in which a day counts 1 if the partner works and 1 if the person doesn't.
inline fn TradeSearch.mark_even_trades(edit self, group: Size, owed: Counts) {
  size = @first.size()
  even = counts_of(k => size + owed[k])
  var differing = MarkDetector.new()
  @last_days.clear()
  @sums.restart(counts_of(_ => 0))
  for day in @period.from..@period.to by word_days {
    (entering, leaving) = (@balance(group, day), @balance(group, day - size))
    @sums.advance(2, 2 * min(size, word_days), place => (entering[place], leaving[place]))
    is_even = @sums.over(counts_of(k => even[k] - 1)).without(@sums.over(even))

    (ours, theirs) = (@crew.word_from(@person, day), @crew.duties_from(group, day))
    changes = differing.any_in(Marks.of(k => theirs.word(k).differences(ours)), size)
    starts_known = @crew.duties_from(group, day - size + 1).known
    fits = bits_between(@period.from + size - 1 - day, @period.to - day)
      & ~bits_between(@first.from - day, @first.to + size - 1 - day)
    @last_days.push(is_even.both(changes).both(starts_known).both(Marks.of(_ => fits)))
  }
}

// Returns the two digits of what each of 64 days counts. Days before the period count nothing.
inline fn TradeSearch.balance(self, group: Size, day: Int) -> [Marks; 2] {
  counted = ~bits_below(@period.from - day)
  free = ~@crew.word_from(@person, day).worked()
  theirs = @crew.duties_from(group, day)
  [
    Marks.of(k => (theirs.word(k).worked() ^ free) & counted),
    Marks.of(k => theirs.word(k).worked() & free & counted),
  ]
}
