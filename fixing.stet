// Fixes days against swaps, and reports the ones that a swap would change.
part of crewrest

// A whole run of someone's fixed days, on each of which a swap changes their duty or adds a
// journey.
pub data FixedChange { person: Text, days: Span }

pub FixedChange is Shown {
  fn text(self) -> Text { "{@person}'s duty is fixed on {@days}" }
}

// Whether all that has changed is that the roster's part of the days are someone's own fixed days,
// or aren't.
spec fn Roster.has_set_fixed(self, before: Roster, name: Str, days: Span, is_fixed: Bool) -> Bool {
  @has_duties_of(before)
    and identical(@platform, Platform { ..before.platform, fixed: @platform.fixed })
    and @platform.fixed.all_before == before.platform.fixed.all_before
    and every person: Int {
      every day in 0..@crew.days {
        @platform.fixed.own.has(person, day)
          == if person == @position(name) and @days_of(days).has(day) {
            is_fixed
          } else {
            before.platform.fixed.own.has(person, day)
          }
      }
    }
}

// Fixes someone's days, as for leave or a course, so that a swap that changes them is refused.
// `write`, `assign` and `apply` still go ahead. Dates outside the roster are ignored.
pub fn Roster.fix(edit self, name: Str, days: Span) fails Problem {
  claim terminates
  claim succeeds == (@position(name) >= 0)
  claim if fails { identical(self, old self) }
  claim if succeeds { @has_set_fixed(old self, name, days, true) }

  @platform.fixed.own.set(@position_of(name), @part_in_roster(days), true)
}

// Undoes `fix` on those days. Any that `fix_before` covers stay fixed.
pub fn Roster.release(edit self, name: Str, days: Span) fails Problem {
  claim terminates
  claim succeeds == (@position(name) >= 0)
  claim if fails { identical(self, old self) }
  claim if succeeds { @has_set_fixed(old self, name, days, false) }

  @platform.fixed.own.set(@position_of(name), @part_in_roster(days), false)
}

// Fixes everyone's days before a date, in place of the date that was last given here.
pub fn Roster.fix_before(edit self, date: Date) {
  claim terminates
  claim @has_duties_of(old self)
  claim identical(@platform, Platform { ..old @platform, fixed: @platform.fixed })
  claim identical(@platform.fixed.own, old @platform.fixed.own)
  claim every each: Date {
    (@span.day_of(each) < @platform.fixed.all_before) == (each < date)
  }

  @platform.fixed.all_before = date.day_number() - @span.first.day_number()
}

// Whether they name the taker, and exactly the fixed days that the swap changes, as whole runs.
spec fn Roster.lists_fixed(self, changes: [FixedChange], side: Side) -> Bool {
  opaque
  runs = changes.map(each => @days_of(each.days))
  (every each in changes { @people.texts.get(side.taker) == each.person })
    and are_runs(runs, @crew.days)
    and every day: Int {
      covers(runs, day) == @platform.fixed.is_changed(@crew, side, day)
    }
}

fn Roster.fixed_changes(self, side: Side) -> List<FixedChange> {
  proved require @crew.allows(side)
  claim @lists_fixed(result, side)
  claim result.is_empty()
    == every day in 0..@crew.days { not @platform.fixed.is_changed(@crew, side, day) }

  runs = @platform.fixed.changed_runs(@crew, side)
  changes = runs.map(run => FixedChange { person: @people.texts[side.taker], days: @span_of(run) })
  prove changes.map(each => @days_of(each.days)) == runs
  prove runs.is_empty() or covers(runs, runs[0].from)
  changes
}

// Whether they're the person's, followed by the partner's.
spec fn Roster.lists_both_fixed(self, changes: [FixedChange], swap: Candidate) -> Bool {
  any split in 0..=changes.size {
    @lists_fixed(changes[..split], swap.sides()[0])
      and @lists_fixed(changes[split..], swap.sides()[1])
  }
}

fn Roster.swap_fixed_changes(self, swap: Candidate) -> List<FixedChange> {
  proved require @crew.can_swap(swap.person, swap.partner, swap.days)
  claim @lists_both_fixed(result, swap)
  claim result.is_empty() == every day in 0..@crew.days {
    not @platform.fixed.is_changed(@crew, swap.sides()[0], day)
      and not @platform.fixed.is_changed(@crew, swap.sides()[1], day)
  }

  (ours, theirs) = (@fixed_changes(swap.sides()[0]), @fixed_changes(swap.sides()[1]))
  prove (ours + theirs)[..ours.size] == ours and (ours + theirs)[ours.size..] == theirs
  ours + theirs
}
