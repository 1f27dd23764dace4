// Counts the people who meet a need, and finds the days that have too few.

part need_meaning, margins, tallies, proofs/needs

import ./crew { Crew, Side, giver_to, mask_of }
import ./day_set { CrewDays }
import ./judging { Candidate }
import ./span { Day, Stretch }
import ./word { Selector, bits_below, word_days }

internal data Need { name: Text, skill: Text, duties: Selector, minimum: Int, days: Stretch }

// Whether it has only days of the roster.
internal spec fn Need.fits(self, crew: Crew) -> Bool { @days.from >= 0 and @days.to <= crew.days }

// How a need stands on one day. A short day has its count.
internal type Cover = enough | unchecked | short(Int)

// A number for each day of a word.
type DayCounts = [Int; word_days]

// The holders who are counted on each day of a word, and those whose day is unknown.
data Tally { counted: DayCounts, unknown: DayCounts }

// Whether it counts the first `people`, on the roster's days of the 64 from `start`.
spec fn Tally.is_of(
  self,
  need: Need,
  crew: Crew,
  holders: CrewDays,
  people: Int,
  start: Int,
) -> Bool {
  every bit in 0..min(64, crew.days - start) {
    @counted[bit] == need.count(crew, holders, people, start + bit)
      and @unknown[bit] == unknown_holders(crew, holders, people, start + bit)
  }
}

simd fn Need.tally(self, crew: Crew, holders: CrewDays, at: Size) -> Tally {
  proved require at * word_days < crew.days
  claim result.is_of(self, crew, holders, crew.size, at * word_days)

  var counted = [0; word_days], unknown = [0; word_days]
  for person in 0..crew.size {
    invariant Tally { counted, unknown }.is_of(self, crew, holders, person, at * word_days)

    held = holders.word(person, at)

    // These days are stored as rest, which may be one of the need's duties.
    before_history = bits_below(crew.known(person).from - at * word_days)
    add_on(edit counted, held & ~before_history & crew.word(person, at).select(@duties), 1)
    add_on(edit unknown, held & before_history, 1)
  }

  Tally { counted, unknown }
}

inline fn add_on(edit counts: DayCounts, days: u64, change: Int) {
  claim every bit in 0..64 {
    counts[bit] == (old counts)[bit] + if has_bit(days, bit) { change } else { 0 }
  }

  if days == 0 { return }
  for bit in 0..word_days { counts[bit] += change * Int((days >> bit) & 1) }
}

inline fn Need.judge(self, count: Int, unknown: Int) -> Cover {
  if count + unknown < @minimum { return :short(count) }
  if count < @minimum { :unchecked } else { :enough }
}

// A whole run of days on which a need isn't known to be met. They're all unchecked, or else all
// short with the same count.
internal data UnmetRun { days: Stretch, cover: Cover }

// Returns what a check from that day on reports of the run. A shortfall that goes on to that day is
// kept whole, while unchecked days are cut off there.
internal fn UnmetRun.since(self, day: Day) -> UnmetRun? {
  if @days.to <= day { return none }
  if @cover is :short(_) { return self }
  UnmetRun { ..self, days: Stretch { ..@days, from: max(@days.from, day) } }
}

// Returns the need's unmet runs, in order.
internal fn Need.unmet_runs(self, crew: Crew, holders: CrewDays) -> List<UnmetRun> {
  proved require @fits(crew)
  claim @has_unmet_runs(result, crew, holders, none)

  first = @days.first_word()
  var covers = List<Cover>()
  for at in first..@days.end_word() {
    invariant covers.size == (at - first) * word_days
    invariant @has_covers(covers, first * word_days, crew, holders, none)

    covers.append(@covers_in(crew, holders, at, lost: 0))
  }

  unmet_runs_in(covers, first * word_days)
}

// Returns the unmet runs that a swap leaves on the days whose count it lowers, in order. Unless the
// need's tallies were kept, it counts the crew for each word that has such a day.
internal fn Need.unmet_runs_after(
  self,
  crew: Crew,
  holders: CrewDays,
  swap: Candidate,
  kept: read Tallies?,
) -> List<UnmetRun> {
  proved require @fits(crew) and crew.can_swap(swap.person, swap.partner, swap.days)
  proved require if kept is some(tallies) { tallies.are_right(self, crew, holders) }
  claim @has_unmet_runs(result, crew, holders, swap)

  days = swap.days.hull()
  first = days.first_word()
  var covers = List<Cover>()
  for at in first..days.end_word() {
    invariant covers.size == (at - first) * word_days
    invariant @has_covers(covers, first * word_days, crew, holders, swap)

    lowered = @lowered_in(crew, holders, swap, at)
    if lowered == 0 {
      covers.grow_by(word_days, Cover.enough)
      continue
    }

    tally = if kept is some(tallies) { tallies.word(at) } else { @tally(crew, holders, at) }
    covers.append(@covers_by(tally, lowered, lost: 1))
  }

  prove every day: Int {
    cover_on(covers, first * word_days, day) == @reported(crew, holders, swap, day)
  }

  unmet_runs_in(covers, first * word_days)
}

// Returns the need's days in one word whose count a swap lowers. That's by one, and only where a
// holder gives one of the duties to someone without the skill, and gets none of them back.
inline fn Need.lowered_in(self, crew: Crew, holders: CrewDays, swap: Candidate, at: Size) -> u64 {
  proved require crew.can_swap(swap.person, swap.partner, swap.days) and at * word_days < crew.days
  claim every bit in 0..64 {
    has_bit(result, bit) == @is_lowered(crew, holders, swap, at * word_days + bit)
  }

  (we_hold, they_hold) = (holders.word(swap.person, at), holders.word(swap.partner, at))
  ours = crew.word(swap.person, at).select(@duties)
  theirs = crew.word(swap.partner, at).select(@duties)
  lost = (we_hold & ours & ~they_hold & ~theirs) | (they_hold & theirs & ~we_hold & ~ours)
  lost & swap.days.mask_from(at * word_days) & mask_of(@days, at)
}

// Counts the crew, and returns how each day of a word would stand with `lost` fewer people.
fn Need.covers_in(self, crew: Crew, holders: CrewDays, at: Size, lost: Int) -> List<Cover> {
  proved require 0 <= lost <= 1 and @fits(crew)
  claim result.size == word_days
  claim every bit, cover in result {
    day = at * word_days + bit
    cover
      == if @days.has(day) {
        @cover_with(@count(crew, holders, crew.size, day) - lost, crew, holders, day)
      } else {
        Cover.enough
      }
  }

  judged = mask_of(@days, at)
  if judged == 0 { return List.filled(word_days, Cover.enough) }
  @covers_by(@tally(crew, holders, at), judged, lost)
}

// Returns how each day of a tally would stand with `lost` fewer people. Any day that isn't `judged`
// is taken to have enough.
inline fn Need.covers_by(self, tally: Tally, judged: u64, lost: Int) -> List<Cover> {
  List.filled_by(word_days, bit => {
    if (judged >> bit) & 1 == 1 {
      @judge(tally.counted[bit] - lost, tally.unknown[bit])
    } else {
      :enough
    }
  })
}

// Finds the unmet runs, given how each day from `start` on stands.
fn unmet_runs_in(covers: [Cover], start: Int) -> List<UnmetRun> {
  claim every run in result { is_unmet_run_in(covers, start, run) }
  claim every day: Int {
    cover_on(covers, start, day) is :enough or any run in result { run.days.has(day) }
  }

  var runs = List<UnmetRun>(), from = 0
  for at, cover in covers {
    // The current run began at `from`, and every unmet run before it has been added.
    invariant 0 <= from <= at and (from == at or at < covers.size)
    invariant every each in from..at { covers.get(each) == covers.get(at) }
    invariant from == 0 or covers.get(from - 1) != covers.get(at)
    invariant every day in start..start + from {
      cover_on(covers, start, day) is :enough or any run in runs { run.days.has(day) }
    }

    if covers.get(at + 1) == cover { continue }
    if cover is not :enough {
      runs.push(UnmetRun { days: Stretch { from: start + from, to: start + at + 1 }, cover })
    }

    from = at + 1
  }

  runs
}
