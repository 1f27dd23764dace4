// Gives people skills, says how many with each are needed, and reports the days that have too few.
part of crewrest

// A whole run of days on which a need is short, and has the same count of people.
pub data Shortfall { need: Text, days: Span, count: Int }

pub Shortfall is Shown {
  fn text(self) -> Text { "\"{@need}\" is short on {@days}, with {@count}" }
}

// A need is met on these days only if people whose duties are unknown made up its minimum.
pub data UncheckedNeed { need: Text, days: Span }

pub UncheckedNeed is Shown {
  fn text(self) -> Text { "\"{@need}\" is unchecked on {@days}" }
}

// This isn't a case of Problem, since that would break every program that matches all of those.
pub data InvalidNeed { need: Text, minimum: Int }

pub InvalidNeed is Shown {
  fn text(self) -> Text {
    "the need \"{@need}\" is invalid: its minimum of {@minimum} is below 1"
  }
}

// Whether all that has changed is that someone holds a skill, or doesn't, on the roster's part of
// the days.
spec fn Roster.has_set_skill(
  self,
  before: Roster,
  name: Str,
  skill: Str,
  days: Span,
  is_held: Bool,
) -> Bool {
  @has_duties_of(before)
    and identical(@platform, Platform { ..before.platform, skills: @platform.skills })
    and every each: Text {
      every person: Int {
        every day in 0..@crew.days {
          @platform.skills.holders(each).has(person, day)
            == if each == skill and person == @position(name) and @days_of(days).has(day) {
              is_held
            } else {
              before.platform.skills.holders(each).has(person, day)
            }
        }
      }
    }
}

// Gives someone a skill on those days. Dates outside the roster are ignored.
pub fn Roster.give_skill(edit self, name: Str, skill: Str, days: Span) fails Problem {
  claim terminates
  claim succeeds == (@position(name) >= 0)
  claim if fails { identical(self, old self) }
  claim if succeeds { @has_set_skill(old self, name, skill, days, true) }

  @platform.skills.set(@position_of(name), skill, @part_in_roster(days), true)
}

// Takes a skill from someone on those days, if they hold it. Dates outside the roster are ignored.
pub fn Roster.withdraw_skill(edit self, name: Str, skill: Str, days: Span) fails Problem {
  claim terminates
  claim succeeds == (@position(name) >= 0)
  claim if fails { identical(self, old self) }
  claim if succeeds { @has_set_skill(old self, name, skill, days, false) }

  @platform.skills.set(@position_of(name), skill, @part_in_roster(days), false)
}

// Whether someone holds a skill on one of the roster's days. Any other date is refused.
pub fn Roster.has_skill(self, name: Str, skill: Str, date: Date) -> Bool fails Problem {
  claim terminates
  claim succeeds == (@position(name) >= 0 and @span.has(date))
  claim if succeeds {
    result == @platform.skills.holders(skill).has(@position(name), @span.day_of(date))
  }

  @platform.skills.holders(skill).contains(@position_of(name), @day_of(date))
}

// Asks for at least `minimum` holders of a skill to have one of the duties, on each of the days or
// else throughout. Dates outside the roster are ignored.
pub fn Roster.add_need(
  edit self,
  name: Str,
  skill: Str,
  duties: DutySet,
  minimum: Int,
  days: Span? = none,
) fails InvalidNeed {
  claim terminates
  claim succeeds == (minimum >= 1)
  claim if fails { identical(self, old self) }
  claim @has_duties_of(old self)
  claim identical(@platform, Platform { ..old @platform, needs: @platform.needs })
  claim if succeeds {
    @platform.needs.last() is some(need)
      and @platform.needs == old @platform.needs + [need]
      and need.name == name
      and need.skill == skill
      and need.duties.set == duties
      and need.minimum == minimum
      and every date: Date {
        need.days.has(@span.day_of(date)) == (@span.has(date) and (days else @span).has(date))
      }
  }

  if minimum < 1 { fail InvalidNeed { need: name, minimum } }
  @platform.needs.push(Need {
    name,
    skill,
    duties: Selector.of(duties),
    minimum,
    days: @part_in_roster(days else @span),
  })
}

// The part of a report that's about needs.
data NeedReport { shortfalls: List<Shortfall> = [], unchecked: List<UncheckedNeed> = [] }

fn Roster.check_needs(self, since: Int) -> NeedReport {
  var report = NeedReport {}
  for need in @platform.needs {
    @add_gaps(need, need.gaps(@crew, @platform.skills.holders(need.skill)), since, edit report)
  }

  report
}

fn Roster.swap_needs(self, swap: Candidate) -> NeedReport {
  proved require @crew.can_swap(swap.person, swap.partner, swap.days)

  var report = NeedReport {}
  for need in @platform.needs {
    gaps = need.gaps_after(@crew, @platform.skills.holders(need.skill), swap)
    @add_gaps(need, gaps, 0, edit report)
  }

  report
}

// A shortfall that goes on to `since` is added whole, while unchecked days are cut off there.
fn Roster.add_gaps(self, need: Need, gaps: [Gap], since: Int, edit report: NeedReport) {
  for gap in gaps {
    if gap.days.to <= since { continue }
    if gap.cover is :short(count) {
      report.shortfalls.push(Shortfall { need: need.name, days: @span_of(gap.days), count })
    } else {
      days = @span_of(Stretch { ..gap.days, from: max(gap.days.from, since) })
      report.unchecked.push(UncheckedNeed { need: need.name, days })
    }
  }
}
