// Gives people skills, says how many with each are needed, and reports the days that have too few.
part of crewrest

// A whole run of days on which a need is short, and has the same count of people.
pub data Shortfall { need: Text, days: Span, count: Int }

pub Shortfall is Shown {
  fn text(self) -> Text { "\"{@need}\" is short on {@days}, with {@count}" }
}

// A need is met on these days only if people whose duties are unknown made up its minimum.
pub data UncheckedNeed { need: Text, days: Span }

pub UncheckedNeed is Shown {
  fn text(self) -> Text { "\"{@need}\" is unchecked on {@days}" }
}

// This isn't a case of Problem, since that would break every program that matches all of those.
pub data InvalidNeed { need: Text, minimum: Int }

pub InvalidNeed is Shown {
  fn text(self) -> Text {
    "the need \"{@need}\" is invalid: its minimum of {@minimum} is below 1"
  }
}

// Nobody on the roster was ever given the skill. Like InvalidNeed, it's kept out of Problem.
pub data UnknownSkill { skill: Text }

pub UnknownSkill is Shown {
  fn text(self) -> Text { "nobody on the roster was ever given the skill \"{@skill}\"" }
}

// Whether all that has changed is that someone holds a skill, or doesn't, on the roster's part of
// the days. If they do, it has now been given.
spec fn Roster.has_set_skill(
  self,
  before: Roster,
  name: Str,
  skill: Str,
  days: Span,
  is_held: Bool,
) -> Bool {
  @has_duties_of(before)
    and identical(@platform, Platform { ..before.platform, skills: @platform.skills })
    and (every each: Text {
      @platform.skills.was_given(each)
        == (before.platform.skills.was_given(each) or (is_held and each == skill))
    })
    and every each: Text {
      every person: Int {
        every day in 0..@crew.days {
          @platform.skills.holders(each).has(person, day)
            == if each == skill and person == @position(name) and @days_of(days).has(day) {
              is_held
            } else {
              before.platform.skills.holders(each).has(person, day)
            }
        }
      }
    }
}

// Gives someone a skill on those days. Dates outside the roster are ignored.
pub fn Roster.give_skill(edit self, name: Str, skill: Str, days: Span) fails Problem {
  claim terminates
  claim succeeds == (@position(name) >= 0)
  claim if fails { identical(self, old self) }
  claim if succeeds { @has_set_skill(old self, name, skill, days, true) }

  @platform.skills.set(@position_of(name), skill, @part_in_roster(days), true)
}

// Takes a skill from someone on those days, if they hold it. Dates outside the roster are ignored.
// A skill that nobody was ever given is refused, since it's likely to be misspelled.
pub fn Roster.withdraw_skill(edit self, name: Str, skill: Str, days: Span)
    fails Problem | UnknownSkill {
  claim terminates
  claim succeeds == (@position(name) >= 0 and (old self).platform.skills.was_given(skill))
  claim if fails { identical(self, old self) }
  claim if succeeds { @has_set_skill(old self, name, skill, days, false) }

  person = @position_of(name)
  if not @platform.skills.was_given(skill) { fail UnknownSkill { skill } }
  @platform.skills.set(person, skill, @part_in_roster(days), false)
}

// Whether someone holds a skill on one of the roster's days. Any other date is refused.
pub fn Roster.has_skill(self, name: Str, skill: Str, date: Date) -> Bool fails Problem {
  claim terminates
  claim succeeds == (@position(name) >= 0 and @span.has(date))
  claim if succeeds {
    result == @platform.skills.holders(skill).has(@position(name), @span.day_of(date))
  }

  @platform.skills.holders(skill).contains(@position_of(name), @day_of(date))
}

// Asks for at least `minimum` holders of a skill to have one of the duties, on each of the days or
// else throughout. Dates outside the roster are ignored.
pub fn Roster.add_need(
  edit self,
  name: Str,
  skill: Str,
  duties: DutySet,
  minimum: Int,
  days: Span? = none,
) fails InvalidNeed {
  claim terminates
  claim succeeds == (minimum >= 1)
  claim if fails { identical(self, old self) }
  claim @has_duties_of(old self)
  claim identical(@platform, Platform { ..old @platform, needs: @platform.needs })
  claim if succeeds {
    @platform.needs.last() is some(need)
      and @platform.needs == old @platform.needs + [need]
      and need.name == name
      and need.skill == skill
      and need.duties.set == duties
      and need.minimum == minimum
      and every date: Date {
        need.days.has(@span.day_of(date)) == (@span.has(date) and (days else @span).has(date))
      }
  }

  if minimum < 1 { fail InvalidNeed { need: name, minimum } }
  @platform.needs.push(Need {
    name,
    skill,
    duties: Selector.of(duties),
    minimum,
    days: @part_in_roster(days else @span),
  })
}

// The part of a report that's about needs.
data NeedReport { shortfalls: List<Shortfall> = [], unchecked: List<UncheckedNeed> = [] }

// How a need stands on a day, or with a swap, how that leaves it if it lowers the count.
spec fn Roster.cover(self, need: Need, swap: Candidate?, day: Int) -> Cover {
  need.reported(@crew, @platform.skills.holders(need.skill), swap, day)
}

// Whether it names the need, and a whole run of days that are short with its count.
spec fn Roster.is_shortfall(self, found: Shortfall, need: Need, swap: Candidate?) -> Bool {
  run = UnmetRun { days: @days_of(found.days), cover: :short(found.count) }
  found.need == need.name
    and need.has_unmet_run(run, @crew, @platform.skills.holders(need.skill), swap)
}

// Whether it names the need, and all of a run of unchecked days that's on or after `since`.
spec fn Roster.is_unchecked_need(
  self,
  found: UncheckedNeed,
  need: Need,
  swap: Candidate?,
  since: Int,
) -> Bool {
  Stretch { from, to } = @days_of(found.days)
  found.need == need.name
    and since <= from < to <= @crew.days
    and (every day in from..to { @cover(need, swap, day) is :unchecked })
    and (from == since or @cover(need, swap, from - 1) is not :unchecked)
    and @cover(need, swap, to) is not :unchecked
}

// Whether each of the need's short or unchecked days from `since` on is in the report.
spec fn Roster.misses_no_unmet_day(
  self,
  report: NeedReport,
  need: Need,
  swap: Candidate?,
  since: Int,
) -> Bool {
  every day in since..@crew.days { @lists_day(report, need, swap, since, day) }
}

spec fn Roster.lists_day(
  self,
  report: NeedReport,
  need: Need,
  swap: Candidate?,
  since: Int,
  day: Int,
) -> Bool {
  match @cover(need, swap, day) {
    :enough => true
    :short(_) => any found in report.shortfalls {
      @days_of(found.days).has(day) and @is_shortfall(found, need, swap)
    }
    :unchecked => any found in report.unchecked {
      @days_of(found.days).has(day) and @is_unchecked_need(found, need, swap, since)
    }
  }
}

// Whether everything in the report is true of one of the needs, and goes on to `since`.
spec fn Roster.invents_no_unmet_day(
  self,
  report: NeedReport,
  swap: Candidate?,
  since: Int,
) -> Bool {
  (every found in report.shortfalls {
    @days_of(found.days).to > since
      and any need in @platform.needs { @is_shortfall(found, need, swap) }
  })
    and every found in report.unchecked {
      any need in @platform.needs { @is_unchecked_need(found, need, swap, since) }
    }
}

spec fn Roster.lists_unmet_days(self, report: NeedReport, swap: Candidate?, since: Int) -> Bool {
  opaque
  @invents_no_unmet_day(report, swap, since)
    and every need in @platform.needs { @misses_no_unmet_day(report, need, swap, since) }
}

spec fn Report.on_needs(self) -> NeedReport {
  NeedReport { shortfalls: @shortfalls, unchecked: @unchecked_needs }
}

// Reports on the needs as they stand, from that day on.
fn Roster.check_needs(self, since: Day) -> NeedReport {
  proved require since >= 0
  claim @lists_unmet_days(result, none, since)

  var report = NeedReport {}
  for done, need in @platform.needs {
    invariant @invents_no_unmet_day(report, none, since)
    invariant every each in @platform.needs[..done] {
      @misses_no_unmet_day(report, each, none, since)
    }

    runs = need.unmet_runs(@crew, @platform.skills.holders(need.skill))
    wanted = runs.filter_map(run => run.since(since))
    spec before = report
    @add_unmet_runs(need, wanted, edit report)
    proof runs_are_listed(self, need, none, since, runs, wanted, before, report)
  }

  report
}

// Reports on the needs as a swap would leave them, on just the days whose count it lowers.
fn Roster.check_needs_after(self, swap: Candidate, kept: [Tallies]?) -> NeedReport {
  proved require @crew.can_swap(swap.person, swap.partner, swap.days)
  proved require if kept is some(tallies) { @platform.has_tallies(@crew, tallies) }
  claim @lists_unmet_days(result, swap, 0)

  var report = NeedReport {}
  for done, need in @platform.needs {
    invariant @invents_no_unmet_day(report, swap, 0)
    invariant every each in @platform.needs[..done] { @misses_no_unmet_day(report, each, swap, 0) }

    holders = @platform.skills.holders(need.skill)
    runs =
      need.unmet_runs_after(@crew, holders, swap, if kept is some(all) { all[done] } else { none })
    spec before = report
    @add_unmet_runs(need, runs, edit report)
    proof runs_are_listed(self, need, swap, 0, runs, runs, before, report)
  }

  report
}

fn Roster.add_unmet_runs(self, need: Need, runs: [UnmetRun], edit report: NeedReport) {
  proved require every run in runs {
    0 <= run.days.from < run.days.to <= @crew.days and run.cover is not :enough
  }

  claim @adds_runs(old report, report, need, runs)

  for done, run in runs {
    invariant @adds_runs(old report, report, need, runs[..done])

    days = @span_of(run.days)
    if run.cover is :short(count) {
      report.shortfalls.push(Shortfall { need: need.name, days, count })
    } else {
      report.unchecked.push(UncheckedNeed { need: need.name, days })
    }
  }
}
