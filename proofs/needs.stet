// Terms and lemmas that tie a need's words and unmet runs to what it means.
part of needs

// How the need would stand with one person fewer.
spec fn Need.cover_less_one(self, crew: Crew, holders: CrewDays, day: Int) -> Cover {
  if not @days.has(day) { return :enough }
  @cover_with(@count(crew, holders, crew.size, day) - 1, crew, holders, day)
}

// Whether it's one of the need's days, and the swap takes one from its count.
spec fn Need.is_lowered(self, crew: Crew, holders: CrewDays, swap: Candidate, day: Int) -> Bool {
  @days.has(day)
    and @gain(crew, holders, swap.sides()[0], day) + @gain(crew, holders, swap.sides()[1], day) < 0
}

// What a swap adds to the count, for one of its two people.
spec fn Need.gain(self, crew: Crew, holders: CrewDays, side: Side, day: Int) -> Int {
  if not side.swapped.has(day) or not holders.has(side.taker, day) { return 0 }
  Int(crew.is_on(side.giver, day, @duties.set)) - Int(crew.is_on(side.taker, day, @duties.set))
}

proof fn only_two_counts_change(
  need: Need,
  crew: Crew,
  holders: CrewDays,
  swap: Candidate,
  people: Int,
  day: Int,
) {
  claim need.count_after(crew, holders, swap, people, day)
    == need.count(crew, holders, people, day)
      + (if swap.person < people { need.gain(crew, holders, swap.sides()[0], day) } else { 0 })
      + (if swap.partner < people { need.gain(crew, holders, swap.sides()[1], day) } else { 0 })

  if people > 0 {
    only_two_counts_change(need, crew, holders, swap, people - 1, day)
  }
}

// Whether a count has lost just what it would gain if the swap were undone.
spec fn Need.is_recounted(
  self,
  before: Crew,
  after: Crew,
  holders: CrewDays,
  swap: Candidate,
  people: Int,
  day: Int,
) -> Bool {
  unknown_holders(after, holders, people, day) == unknown_holders(before, holders, people, day)
    and @count(after, holders, people, day)
      == @count(before, holders, people, day)
        - (if swap.person < people { @gain(after, holders, swap.sides()[0], day) } else { 0 })
        - (if swap.partner < people { @gain(after, holders, swap.sides()[1], day) } else { 0 })
}

proof fn swap_recounts(
  need: Need,
  before: Crew,
  after: Crew,
  holders: CrewDays,
  swap: Candidate,
  people: Int,
  day: Int,
) {
  require swap.turns(before, after)
  claim need.is_recounted(before, after, holders, swap, people, day)

  if people > 0 {
    swap_recounts(need, before, after, holders, swap, people - 1, day)
  }
}

// A swap takes at most one person from a count, and only on its own days.
internal proof fn swap_costs_one(
  need: Need,
  crew: Crew,
  holders: CrewDays,
  swap: Candidate,
  day: Int,
) {
  about need.cover_after(crew, holders, swap, day)

  require swap.person < crew.size, swap.partner < crew.size

  claim need.cover_after(crew, holders, swap, day)
    == if need.is_lowered(crew, holders, swap, day) {
      need.cover_less_one(crew, holders, day)
    } else {
      Cover.enough
    }

  only_two_counts_change(need, crew, holders, swap, crew.size, day)
}

// Whether they're what's reported of each day from `start` on.
spec fn Need.has_covers(
  self,
  covers: [Cover],
  start: Int,
  crew: Crew,
  holders: CrewDays,
  swap: Candidate?,
) -> Bool {
  every day in start..start + covers.size {
    covers[day - start] == @reported(crew, holders, swap, day)
  }
}

spec fn cover_on(covers: [Cover], start: Int, day: Int) -> Cover {
  covers.get(day - start) else :enough
}

spec fn is_unmet_run_in(covers: [Cover], start: Int, run: UnmetRun) -> Bool {
  Stretch { from, to } = run.days
  from < to
    and run.cover is not :enough
    and cover_on(covers, start, from) == run.cover
    and cover_on(covers, start, to - 1) == run.cover
    and (every day in from..to { cover_on(covers, start, day) == run.cover })
    and cover_on(covers, start, from - 1) != run.cover
    and cover_on(covers, start, to) != run.cover
}
