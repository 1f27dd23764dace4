// Counts the people who meet a need, and finds the days that have too few.
import ./crew { Crew, mask_of }
import ./day_set { CrewDays }
import ./span { Stretch }
import ./word { Selector, bits_below, word_days }

internal data Need { name: Text, skill: Text, duties: Selector, minimum: Int, days: Stretch }

// How a need stands on one day. A short day has its count.
internal type Cover = enough | unchecked | short(Int)

// Counts those of the first `people` who hold the skill, and are known to have one of the duties.
internal spec fn Need.count(self, crew: Crew, holders: CrewDays, people: Int, day: Int) -> Int {
  claim 0 <= result <= max(people, 0)

  if people <= 0 { return 0 }
  @count(crew, holders, people - 1, day)
    + Int(holders.has(people - 1, day) and crew.is_on(people - 1, day, @duties.set))
}

// Counts those of the first `people` who hold the skill, and whose day is before their history.
internal spec fn unknown_holders(crew: Crew, holders: CrewDays, people: Int, day: Int) -> Int {
  claim 0 <= result <= max(people, 0)

  if people <= 0 { return 0 }
  unknown_holders(crew, holders, people - 1, day)
    + Int(holders.has(people - 1, day) and day < crew.first_known(people - 1))
}

// How the need would stand on one of its days, if that many were counted.
spec fn Need.cover_with(self, count: Size, crew: Crew, holders: CrewDays, day: Int) -> Cover {
  if count >= @minimum {
    :enough
  } else if count + unknown_holders(crew, holders, crew.size, day) >= @minimum {
    :unchecked
  } else {
    :short(count)
  }
}

// How the need stands on any day.
internal spec fn Need.cover(self, crew: Crew, holders: CrewDays, day: Int) -> Cover {
  if not @days.has(day) { return :enough }
  @cover_with(@count(crew, holders, crew.size, day), crew, holders, day)
}

// A number for each day of a word.
type DayCounts = [Int; word_days]

// The holders who are counted on each day of a word, and those whose day is unknown.
data Tally { counted: DayCounts, unknown: DayCounts }

simd fn Need.tally(self, crew: Crew, holders: CrewDays, at: Size) -> Tally {
  var counted = [0; word_days], unknown = [0; word_days]
  for person in 0..crew.size {
    held = holders.word(person, at)
    add_one(edit counted, held & crew.word(person, at).select(@duties))
    add_one(edit unknown, held & bits_below(crew.known(person).from - at * word_days))
  }

  Tally { counted, unknown }
}

inline fn add_one(edit counts: DayCounts, days: u64) {
  if days == 0 { return }
  for bit in 0..word_days { counts[bit] += Int((days >> bit) & 1) }
}

inline fn Need.judge(self, count: Int, unknown: Int) -> Cover {
  if count + unknown < @minimum { return :short(count) }
  if count < @minimum { :unchecked } else { :enough }
}

// A whole run of days that are unchecked, or that are short with the same count.
internal data Gap { days: Stretch, cover: Cover }

// Returns the need's gaps, in order.
internal fn Need.gaps(self, crew: Crew, holders: CrewDays) -> List<Gap> {
  first = @days.from / word_days
  var covers = List<Cover>()
  for at in first..@days.to.ceil_div(word_days) {
    covers.append(@covers_in(crew, holders, at, mask_of(@days, at)))
  }

  gaps_in(covers, first * word_days)
}

// Returns how each day of a word stands. Any that isn't `judged` has enough.
fn Need.covers_in(self, crew: Crew, holders: CrewDays, at: Size, judged: u64) -> List<Cover> {
  tally = @tally(crew, holders, at)
  List.filled_by(word_days, bit => {
    if (judged >> bit) & 1 == 1 { @judge(tally.counted[bit], tally.unknown[bit]) } else { :enough }
  })
}

// Finds the gaps, given how each day from `start` on stands.
fn gaps_in(covers: [Cover], start: Int) -> List<Gap> {
  var gaps = List<Gap>(), from = 0
  for at, cover in covers {
    if covers.get(at + 1) == cover { continue }
    if cover is not :enough {
      gaps.push(Gap { days: Stretch { from: start + from, to: start + at + 1 }, cover })
    }

    from = at + 1
  }

  gaps
}
