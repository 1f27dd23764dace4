// One person's duties as a plain list, which is how claims see them. None of this is built.
import ./duty { Duty, DutySet }

// The duties begin on the first day. Nothing is known of any other day.
internal spec data History { first: Int, duties: List<Duty> }

internal spec fn History.duty(self, day: Int) -> Duty? { @duties.get(day - @first) }

// Whether the day is known to have one of the duties.
internal spec fn History.has(self, duties: DutySet, day: Int) -> Bool {
  @duty(day) is some(duty) and duties.has(duty)
}
