// Terms and lemmas that tie a need's unmet runs to what a report says of it.
part of crewrest

spec fn Roster.is_shortfall_of(self, found: Shortfall, need: Need, run: UnmetRun) -> Bool {
  found.need == need.name and @days_of(found.days) == run.days and run.cover == :short(found.count)
}

spec fn Roster.is_unchecked_need_of(self, found: UncheckedNeed, need: Need, run: UnmetRun) -> Bool {
  found.need == need.name and @days_of(found.days) == run.days and run.cover is :unchecked
}

// Whether one report is the other, with an item for each of the runs and nothing else.
spec fn Roster.adds_runs(
  self,
  before: NeedReport,
  after: NeedReport,
  need: Need,
  runs: [UnmetRun],
) -> Bool {
  before.shortfalls.is_prefix_of(after.shortfalls)
    and before.unchecked.is_prefix_of(after.unchecked)
    and (every found in after.shortfalls[before.shortfalls.size..] {
      any run in runs { @is_shortfall_of(found, need, run) }
    })
    and (every found in after.unchecked[before.unchecked.size..] {
      any run in runs { @is_unchecked_need_of(found, need, run) }
    })
    and every run in runs {
      (any found in after.shortfalls { @is_shortfall_of(found, need, run) })
        or any found in after.unchecked { @is_unchecked_need_of(found, need, run) }
    }
}

// `wanted` is what's left of the need's runs from `since` on.
proof fn runs_are_listed(
  roster: Roster,
  need: Need,
  swap: Candidate?,
  since: Day,
  runs: [UnmetRun],
  wanted: [UnmetRun],
  before: NeedReport,
  after: NeedReport,
) {
  require since >= 0,
    need.has_unmet_runs(runs, roster.crew, roster.platform.skills.holders(need.skill), swap)
  require every each in wanted {
    any run in runs { run.since(since) == each }
  }

  require every run in runs {
    if run.since(since) is some(each) { wanted.has(each) }
  }

  require roster.adds_runs(before, after, need, wanted)

  claim every found in after.shortfalls[before.shortfalls.size..] {
    roster.days_of(found.days).to > since and roster.is_shortfall(found, need, swap)
  }

  claim every found in after.unchecked[before.unchecked.size..] {
    roster.is_unchecked_need(found, need, swap, since)
  }

  claim roster.misses_no_unmet_day(after, need, swap, since)
}
