// Counts the people who meet a need, and finds the days that have too few.
import ./crew { Crew, Side, giver_to, mask_of }
import ./day_set { CrewDays }
import ./judging { Candidate }
import ./span { Stretch }
import ./word { Selector, bits_below, word_days }

internal data Need { name: Text, skill: Text, duties: Selector, minimum: Int, days: Stretch }

// Whether it has only days of the roster.
internal spec fn Need.fits(self, crew: Crew) -> Bool { @days.from >= 0 and @days.to <= crew.days }

// How a need stands on one day. A short day has its count.
internal type Cover = enough | unchecked | short(Int)

// Counts those of the first `people` who hold the skill, and are known to have one of the duties.
internal spec fn Need.count(self, crew: Crew, holders: CrewDays, people: Int, day: Int) -> Int {
  claim 0 <= result <= max(people, 0)

  if people <= 0 { return 0 }
  @count(crew, holders, people - 1, day)
    + Int(holders.has(people - 1, day) and crew.is_on(people - 1, day, @duties.set))
}

// Counts those of the first `people` who hold the skill, and whose day is before their history.
internal spec fn unknown_holders(crew: Crew, holders: CrewDays, people: Int, day: Int) -> Int {
  claim 0 <= result <= max(people, 0)

  if people <= 0 { return 0 }
  unknown_holders(crew, holders, people - 1, day)
    + Int(holders.has(people - 1, day) and day < crew.first_known(people - 1))
}

// A margin takes one person from every day's count, even if that's 0.
type Count = Int where it >= -1

// How the need would stand on one of its days, if that many were counted.
spec fn Need.cover_with(self, count: Count, crew: Crew, holders: CrewDays, day: Int) -> Cover {
  if count >= @minimum {
    :enough
  } else if count + unknown_holders(crew, holders, crew.size, day) >= @minimum {
    :unchecked
  } else {
    :short(count)
  }
}

// How the need stands on any day.
internal spec fn Need.cover(self, crew: Crew, holders: CrewDays, day: Int) -> Cover {
  if not @days.has(day) { return :enough }
  @cover_with(@count(crew, holders, crew.size, day), crew, holders, day)
}

// How it would stand with one person fewer.
spec fn Need.cover_less_one(self, crew: Crew, holders: CrewDays, day: Int) -> Cover {
  if not @days.has(day) { return :enough }
  @cover_with(@count(crew, holders, crew.size, day) - 1, crew, holders, day)
}

// The count once a swap is made. Duties change hands, and skills don't.
internal spec fn Need.count_after(
  self,
  crew: Crew,
  holders: CrewDays,
  swap: Candidate,
  people: Int,
  day: Int,
) -> Int {
  claim 0 <= result <= max(people, 0)

  if people <= 0 { return 0 }
  taker = people - 1
  giver = if swap.days.has(day) { giver_to(taker, swap.person, swap.partner) } else { taker }
  @count_after(crew, holders, swap, people - 1, day)
    + Int(holders.has(taker, day) and crew.is_on(giver, day, @duties.set))
}

// Whether it's one of the need's days, and the swap takes one from its count.
spec fn Need.is_lowered(self, crew: Crew, holders: CrewDays, swap: Candidate, day: Int) -> Bool {
  @days.has(day)
    and @gain(crew, holders, swap.sides()[0], day) + @gain(crew, holders, swap.sides()[1], day) < 0
}

// What a swap adds to the count, for one of its two people.
spec fn Need.gain(self, crew: Crew, holders: CrewDays, side: Side, day: Int) -> Int {
  if not side.swapped.has(day) or not holders.has(side.taker, day) { return 0 }
  Int(crew.is_on(side.giver, day, @duties.set)) - Int(crew.is_on(side.taker, day, @duties.set))
}

proof fn only_two_counts_change(
  need: Need,
  crew: Crew,
  holders: CrewDays,
  swap: Candidate,
  people: Int,
  day: Int,
) {
  claim need.count_after(crew, holders, swap, people, day)
    == need.count(crew, holders, people, day)
      + (if swap.person < people { need.gain(crew, holders, swap.sides()[0], day) } else { 0 })
      + (if swap.partner < people { need.gain(crew, holders, swap.sides()[1], day) } else { 0 })

  if people > 0 {
    only_two_counts_change(need, crew, holders, swap, people - 1, day)
  }
}

// A swap takes at most one person from a count, and only on its own days.
internal proof fn swap_costs_one(
  need: Need,
  crew: Crew,
  holders: CrewDays,
  swap: Candidate,
  day: Int,
) {
  about need.cover_after(crew, holders, swap, day)

  require swap.person < crew.size, swap.partner < crew.size

  claim need.cover_after(crew, holders, swap, day)
    == if need.is_lowered(crew, holders, swap, day) {
      need.cover_less_one(crew, holders, day)
    } else {
      Cover.enough
    }

  only_two_counts_change(need, crew, holders, swap, crew.size, day)
}

// How a swap leaves the need on a day whose count it lowers. Any other day is taken to have enough.
internal spec fn Need.cover_after(
  self,
  crew: Crew,
  holders: CrewDays,
  swap: Candidate,
  day: Int,
) -> Cover {
  left = @count_after(crew, holders, swap, crew.size, day)
  if not @days.has(day) or left >= @count(crew, holders, crew.size, day) { return :enough }
  @cover_with(left, crew, holders, day)
}

// A number for each day of a word.
type DayCounts = [Int; word_days]

// The holders who are counted on each day of a word, and those whose day is unknown.
data Tally { counted: DayCounts, unknown: DayCounts }

// Whether it counts the first `people`, on the roster's days of the 64 from `start`.
spec fn Tally.is_of(
  self,
  need: Need,
  crew: Crew,
  holders: CrewDays,
  people: Int,
  start: Int,
) -> Bool {
  every bit in 0..min(64, crew.days - start) {
    @counted[bit] == need.count(crew, holders, people, start + bit)
      and @unknown[bit] == unknown_holders(crew, holders, people, start + bit)
  }
}

simd fn Need.tally(self, crew: Crew, holders: CrewDays, at: Size) -> Tally {
  proved require at * word_days < crew.days
  claim result.is_of(self, crew, holders, crew.size, at * word_days)

  var counted = [0; word_days], unknown = [0; word_days]
  for person in 0..crew.size {
    invariant Tally { counted, unknown }.is_of(self, crew, holders, person, at * word_days)

    held = holders.word(person, at)

    // These days are stored as rest, which may be one of the need's duties.
    before_history = bits_below(crew.known(person).from - at * word_days)
    add_one(edit counted, held & ~before_history & crew.word(person, at).select(@duties))
    add_one(edit unknown, held & before_history)
  }

  Tally { counted, unknown }
}

inline fn add_one(edit counts: DayCounts, days: u64) {
  claim every bit in 0..64 { counts[bit] == (old counts)[bit] + Int(has_bit(days, bit)) }

  if days == 0 { return }
  for bit in 0..word_days { counts[bit] += Int((days >> bit) & 1) }
}

inline fn Need.judge(self, count: Int, unknown: Int) -> Cover {
  if count + unknown < @minimum { return :short(count) }
  if count < @minimum { :unchecked } else { :enough }
}

// A whole run of days that are unchecked, or that are short with the same count.
internal data Gap { days: Stretch, cover: Cover }

// What a report says of a day: how the need stands, or with a swap, how that leaves it.
internal spec fn Need.reported(
  self,
  crew: Crew,
  holders: CrewDays,
  swap: Candidate?,
  day: Int,
) -> Cover {
  opaque

  claim result is :enough or @days.has(day)

  if swap is some(made) {
    @cover_after(crew, holders, made, day)
  } else {
    @cover(crew, holders, day)
  }
}

// Whether each is a whole run of days that stand alike, and every day without enough is in one.
internal spec fn Need.has_gaps(
  self,
  gaps: [Gap],
  crew: Crew,
  holders: CrewDays,
  swap: Candidate?,
) -> Bool {
  (every gap in gaps { @has_gap(gap, crew, holders, swap) }) and every day in 0..crew.days {
    @reported(crew, holders, swap, day) is :enough or any gap in gaps { gap.days.has(day) }
  }
}

internal spec fn Need.has_gap(
  self,
  gap: Gap,
  crew: Crew,
  holders: CrewDays,
  swap: Candidate?,
) -> Bool {
  Stretch { from, to } = gap.days
  0 <= from < to <= crew.days
    and gap.cover is not :enough
    and (every day in from..to { @reported(crew, holders, swap, day) == gap.cover })
    and @reported(crew, holders, swap, from - 1) != gap.cover
    and @reported(crew, holders, swap, to) != gap.cover
}

// Whether they're what's reported of each day from `start` on.
spec fn Need.has_covers(
  self,
  covers: [Cover],
  start: Int,
  crew: Crew,
  holders: CrewDays,
  swap: Candidate?,
) -> Bool {
  every day in start..start + covers.size {
    covers[day - start] == @reported(crew, holders, swap, day)
  }
}

// Returns the need's gaps, in order.
internal fn Need.gaps(self, crew: Crew, holders: CrewDays) -> List<Gap> {
  proved require @fits(crew)
  claim @has_gaps(result, crew, holders, none)

  first = @days.from / word_days
  var covers = List<Cover>()
  for at in first..@days.to.ceil_div(word_days) {
    invariant covers.size == (at - first) * word_days
    invariant @has_covers(covers, first * word_days, crew, holders, none)

    covers.append(@covers_in(crew, holders, at, mask_of(@days, at), lost: 0))
  }

  gaps_in(covers, first * word_days)
}

// Returns the gaps that a swap leaves on the days whose count it lowers, in order.
internal fn Need.gaps_after(self, crew: Crew, holders: CrewDays, swap: Candidate) -> List<Gap> {
  proved require @fits(crew) and crew.can_swap(swap.person, swap.partner, swap.days)
  claim @has_gaps(result, crew, holders, swap)

  days = swap.days.hull()
  first = days.from / word_days
  var covers = List<Cover>()
  for at in first..days.to.ceil_div(word_days) {
    invariant covers.size == (at - first) * word_days
    invariant @has_covers(covers, first * word_days, crew, holders, swap)

    covers.append(@covers_in(crew, holders, at, @lowered_in(crew, holders, swap, at), lost: 1))
  }

  prove every day: Int {
    cover_on(covers, first * word_days, day) == @reported(crew, holders, swap, day)
  }

  gaps_in(covers, first * word_days)
}

// Returns the need's days in one word whose count a swap lowers. That's by one, and only where a
// holder gives one of the duties to someone without the skill, and gets none of them back.
inline fn Need.lowered_in(self, crew: Crew, holders: CrewDays, swap: Candidate, at: Size) -> u64 {
  proved require crew.can_swap(swap.person, swap.partner, swap.days) and at * word_days < crew.days
  claim every bit in 0..64 {
    has_bit(result, bit) == @is_lowered(crew, holders, swap, at * word_days + bit)
  }

  (we_hold, they_hold) = (holders.word(swap.person, at), holders.word(swap.partner, at))
  ours = crew.word(swap.person, at).select(@duties)
  theirs = crew.word(swap.partner, at).select(@duties)
  lost = (we_hold & ours & ~they_hold & ~theirs) | (they_hold & theirs & ~we_hold & ~ours)
  lost & swap.days.mask_from(at * word_days) & mask_of(@days, at)
}

// Returns how each day of a word would stand with `lost` fewer people. Any day that isn't `judged`
// is taken to have enough.
fn Need.covers_in(
  self,
  crew: Crew,
  holders: CrewDays,
  at: Size,
  judged: u64,
  lost: Int,
) -> List<Cover> {
  proved require 0 <= lost <= 1
  proved require every bit in 0..64 { not has_bit(judged, bit) or at * word_days + bit < crew.days }
  claim result.size == word_days
  claim every bit, cover in result {
    cover
      == if has_bit(judged, bit) {
        day = at * word_days + bit
        @cover_with(@count(crew, holders, crew.size, day) - lost, crew, holders, day)
      } else {
        Cover.enough
      }
  }

  if judged == 0 { return List.filled(word_days, Cover.enough) }
  Tally { counted, unknown } = @tally(crew, holders, at)
  List.filled_by(word_days, bit => {
    if (judged >> bit) & 1 == 1 { @judge(counted[bit] - lost, unknown[bit]) } else { :enough }
  })
}

spec fn cover_on(covers: [Cover], start: Int, day: Int) -> Cover {
  covers.get(day - start) else :enough
}

spec fn is_gap_in(covers: [Cover], start: Int, gap: Gap) -> Bool {
  Stretch { from, to } = gap.days
  from < to
    and gap.cover is not :enough
    and cover_on(covers, start, from) == gap.cover
    and cover_on(covers, start, to - 1) == gap.cover
    and (every day in from..to { cover_on(covers, start, day) == gap.cover })
    and cover_on(covers, start, from - 1) != gap.cover
    and cover_on(covers, start, to) != gap.cover
}

// Finds the gaps, given how each day from `start` on stands.
fn gaps_in(covers: [Cover], start: Int) -> List<Gap> {
  claim every gap in result { is_gap_in(covers, start, gap) }
  claim every day: Int {
    cover_on(covers, start, day) is :enough or any gap in result { gap.days.has(day) }
  }

  var gaps = List<Gap>(), from = 0
  for at, cover in covers {
    // The current run began at `from`, and every gap before it has been added.
    invariant 0 <= from <= at and (from == at or at < covers.size)
    invariant every each in from..at { covers.get(each) == covers.get(at) }
    invariant from == 0 or covers.get(from - 1) != covers.get(at)
    invariant every day in start..start + from {
      cover_on(covers, start, day) is :enough or any gap in gaps { gap.days.has(day) }
    }

    if covers.get(at + 1) == cover { continue }
    if cover is not :enough {
      gaps.push(Gap { days: Stretch { from: start + from, to: start + at + 1 }, cover })
    }

    from = at + 1
  }

  gaps
}

// The days of a word that would be short, or unchecked, with one person fewer.
internal data Margin { short: u64, unchecked: u64 }

internal spec fn Margin.shows(self, bit: Int, cover: Cover) -> Bool {
  has_bit(@short, bit) == (cover is :short(_)) and has_bit(@unchecked, bit) == (cover is :unchecked)
}

// A need's margins in the words from `first` on. The crew is counted once, and a swap is then
// judged by reading just its two people.
internal type Margins {
  internal readonly need: read Need,
  internal readonly holders: read CrewDays,
  first: Size,
  words: List<Margin>,
}

internal spec fn Margins.are_right(self, crew: Crew) -> Bool {
  opaque
  every at, margin in @words {
    every bit in 0..64 {
      margin.shows(bit, @need.cover_less_one(crew, @holders, (@first + at) * word_days + bit))
    }
  }
}

internal fn Margins.of(need: Need, crew: Crew, holders: CrewDays, days: Stretch) -> Margins {
  proved require need.fits(crew)
  claim identical(result.need, need)
    and identical(result.holders, holders)
    and result.are_right(crew)

  first = days.from / word_days
  var words = List<Margin>()
  for at in first..days.to.ceil_div(word_days) {
    invariant words.size == at - first
    invariant every done, margin in words {
      every bit in 0..64 {
        margin.shows(bit, need.cover_less_one(crew, holders, (first + done) * word_days + bit))
      }
    }

    words.push(Margin.of(need.covers_in(crew, holders, at, mask_of(need.days, at), lost: 1)))
  }

  Margins { need, holders, first, words }
}

fn Margin.of(covers: [Cover]) -> Margin {
  proved require covers.size == word_days
  claim every bit, cover in covers { result.shows(bit, cover) }

  var short: u64 = 0, unchecked: u64 = 0
  for bit in 0..word_days {
    if covers[bit] is :short(_) { short |= u64(1) << bit }
    if covers[bit] is :unchecked { unchecked |= u64(1) << bit }
  }

  Margin { short, unchecked }
}

// Returns the days in one word that a swap lowers, and leaves short or unchecked.
internal inline fn Margins.crossed_in(self, crew: Crew, swap: Candidate, at: Size) -> Margin {
  proved require crew.can_swap(swap.person, swap.partner, swap.days) and at * word_days < crew.days
  claim if @are_right(crew) {
    every bit in 0..64 {
      result.shows(bit, @need.cover_after(crew, @holders, swap, at * word_days + bit))
    }
  }

  margin = @words[at - @first]
  lowered = @need.lowered_in(crew, @holders, swap, at)
  Margin { short: margin.short & lowered, unchecked: margin.unchecked & lowered }
}
