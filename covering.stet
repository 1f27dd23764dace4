// Gives people skills.
part of crewrest

// Gives someone a skill on those days. Dates outside the roster are ignored.
pub fn Roster.give_skill(edit self, name: Str, skill: Str, days: Span) fails Problem {
  @platform.skills.set(@position_of(name), skill, @part_in_roster(days), true)
}

// Takes a skill from someone on those days, if they hold it. Dates outside the roster are ignored.
pub fn Roster.withdraw_skill(edit self, name: Str, skill: Str, days: Span) fails Problem {
  @platform.skills.set(@position_of(name), skill, @part_in_roster(days), false)
}

// Whether someone holds a skill on one of the roster's days. Any other date is refused.
pub fn Roster.has_skill(self, name: Str, skill: Str, date: Date) -> Bool fails Problem {
  @platform.skills.holders(skill).contains(@position_of(name), @day_of(date))
}
