// The days that no swap may change.
import ./crew { Crew, Side }
import ./day_set { CrewDays }
import ./span { Day, Stretch, are_runs, covers, push_runs }
import ./travel { new_journey_on, new_journeys_in, travel_days }
import ./word { bits_below, word_days }

// The two are kept apart, so that moving the date leaves each person's own days as they were.
internal data FixedDays { all_before: Day = 0, own: CrewDays = CrewDays.new() }

internal spec fn FixedDays.has(self, person: Int, day: Int) -> Bool {
  day < @all_before or @own.has(person, day)
}

// Whether the day is fixed for the taker, and the swap changes their duty or adds a journey on it.
internal spec fn FixedDays.is_changed(self, crew: Crew, side: Side, day: Int) -> Bool {
  @has(side.taker, day)
    and (crew.history_after(side).duty(day) != crew.history(side.taker).duty(day)
      or new_journey_on(crew, side, day) is not none)
}

internal fn FixedDays.is_unused(self) -> Bool {
  claim if result {
    every person: Int {
      every day: Size { not @has(person, day) }
    }
  }

  @all_before <= 0 and @own.is_unused()
}

// Returns the taker's fixed days that the swap changes, in one word of the roster.
internal inline fn FixedDays.changed_in(self, crew: Crew, side: Side, at: Size) -> u64 {
  proved require crew.allows(side) and at * word_days < crew.days
  claim every bit in 0..64 {
    has_bit(result, bit) == @is_changed(crew, side, at * word_days + bit)
  }

  fixed = bits_below(@all_before - at * word_days) | @own.word(side.taker, at)
  if fixed == 0 { return 0 }
  differing = crew.word(side.taker, at).differences(crew.word(side.giver, at))
  new_duties = differing & side.swapped.mask_from(at * word_days)
  fixed & (new_duties | new_journeys_in(crew, side, at).days())
}

internal fn FixedDays.changed_runs(self, crew: Crew, side: Side) -> List<Stretch> {
  proved require crew.allows(side)
  claim are_runs(result, crew.days) and every run in result { run.from >= 0 }
  claim every day: Int { covers(result, day) == @is_changed(crew, side, day) }

  days = travel_days(crew, side.swapped)
  var runs = List<Stretch>()
  for at in days.first_word()..days.end_word() {
    invariant are_runs(runs, at * word_days)
    invariant every day: Int {
      covers(runs, day) == (day < at * word_days and @is_changed(crew, side, day))
    }

    push_runs(edit runs, @changed_in(crew, side, at), at * word_days)
  }

  prove every run in runs { covers(runs, run.from) and covers(runs, run.to - 1) }
  runs
}
