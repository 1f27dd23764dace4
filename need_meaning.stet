// What a need means, a day and a person at a time. None of this is built.
part of needs

// Counts those of the first `people` who hold the skill, and are known to have one of the duties.
internal spec fn Need.count(self, crew: Crew, holders: CrewDays, people: Int, day: Int) -> Int {
  claim 0 <= result <= max(people, 0)

  if people <= 0 { return 0 }
  @count(crew, holders, people - 1, day)
    + Int(holders.has(people - 1, day) and crew.is_on(people - 1, day, @duties.set))
}

// The count once a swap is made. Duties change hands, and skills don't.
internal spec fn Need.count_after(
  self,
  crew: Crew,
  holders: CrewDays,
  swap: Candidate,
  people: Int,
  day: Int,
) -> Int {
  claim 0 <= result <= max(people, 0)

  if people <= 0 { return 0 }
  taker = people - 1
  giver = if swap.days.has(day) { giver_to(taker, swap.person, swap.partner) } else { taker }
  @count_after(crew, holders, swap, people - 1, day)
    + Int(holders.has(taker, day) and crew.is_on(giver, day, @duties.set))
}

// Counts those of the first `people` who hold the skill, and whose day is before their history.
internal spec fn unknown_holders(crew: Crew, holders: CrewDays, people: Int, day: Int) -> Int {
  claim 0 <= result <= max(people, 0)

  if people <= 0 { return 0 }
  unknown_holders(crew, holders, people - 1, day)
    + Int(holders.has(people - 1, day) and day < crew.first_known(people - 1))
}

// A margin takes one person from every day's count, even if that's 0.
type Count = Int where it >= -1

// How the need would stand on one of its days, if that many were counted.
spec fn Need.cover_with(self, count: Count, crew: Crew, holders: CrewDays, day: Int) -> Cover {
  if count >= @minimum {
    :enough
  } else if count + unknown_holders(crew, holders, crew.size, day) >= @minimum {
    :unchecked
  } else {
    :short(count)
  }
}

// How the need stands on any day.
internal spec fn Need.cover(self, crew: Crew, holders: CrewDays, day: Int) -> Cover {
  if not @days.has(day) { return :enough }
  @cover_with(@count(crew, holders, crew.size, day), crew, holders, day)
}

// How a swap leaves the need on a day whose count it lowers. Any other day is taken to have enough.
internal spec fn Need.cover_after(
  self,
  crew: Crew,
  holders: CrewDays,
  swap: Candidate,
  day: Int,
) -> Cover {
  left = @count_after(crew, holders, swap, crew.size, day)
  if not @days.has(day) or left >= @count(crew, holders, crew.size, day) { return :enough }
  @cover_with(left, crew, holders, day)
}

// What a report says of a day: how the need stands, or with a swap, how that leaves it.
internal spec fn Need.reported(
  self,
  crew: Crew,
  holders: CrewDays,
  swap: Candidate?,
  day: Int,
) -> Cover {
  opaque

  claim result is :enough or @days.has(day)

  if swap is some(made) {
    @cover_after(crew, holders, made, day)
  } else {
    @cover(crew, holders, day)
  }
}

internal spec fn Need.has_unmet_run(
  self,
  run: UnmetRun,
  crew: Crew,
  holders: CrewDays,
  swap: Candidate?,
) -> Bool {
  Stretch { from, to } = run.days
  0 <= from < to <= crew.days
    and run.cover is not :enough
    and (every day in from..to { @reported(crew, holders, swap, day) == run.cover })
    and @reported(crew, holders, swap, from - 1) != run.cover
    and @reported(crew, holders, swap, to) != run.cover
}

// Whether each is a whole run of days that stand alike, and every day without enough is in one.
internal spec fn Need.has_unmet_runs(
  self,
  runs: [UnmetRun],
  crew: Crew,
  holders: CrewDays,
  swap: Candidate?,
) -> Bool {
  (every run in runs { @has_unmet_run(run, crew, holders, swap) }) and every day in 0..crew.days {
    @reported(crew, holders, swap, day) is :enough or any run in runs { run.days.has(day) }
  }
}
