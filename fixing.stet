// Fixes days against swaps, and reports the ones that a swap would change.
part of crewrest

// A whole run of someone's fixed days, on each of which a swap changes their duty.
pub data FixedChange { person: Text, days: Span }

pub FixedChange is Shown {
  fn text(self) -> Text { "{@person}'s duty is fixed on {@days}" }
}

// Fixes someone's days, as for leave or a course, so that a swap that changes them is refused.
// `write`, `assign` and `apply` still go ahead. Dates outside the roster are ignored.
pub fn Roster.fix(edit self, name: Str, days: Span) fails Problem {
  @platform.fixed.own.set(@position_of(name), @part_in_roster(days), true)
}

// Undoes `fix` on those days. Any that `fix_before` covers stay fixed.
pub fn Roster.release(edit self, name: Str, days: Span) fails Problem {
  @platform.fixed.own.set(@position_of(name), @part_in_roster(days), false)
}

// Fixes everyone's days before a date, in place of the date that was last given here.
pub fn Roster.fix_before(edit self, date: Date) {
  @platform.fixed.all_before = date.day_number() - @span.first.day_number()
}

fn Roster.fixed_changes(self, side: Side) -> List<FixedChange> {
  runs = @platform.fixed.changed_runs(@crew, side)
  runs.map(run => FixedChange { person: @people.texts[side.taker], days: @span_of(run) })
}
