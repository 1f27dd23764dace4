// One person's duties as a plain list, which is how claims see them. None of this is built.
import ./duty { Duty, DutySet }

// The duties begin on the first day. Nothing is known of any other day.
internal spec data History { first: Int, duties: List<Duty> }

internal spec fn History.duty(self, day: Int) -> Duty? { @duties.get(day - @first) }

// Whether the day is known to have one of the duties.
internal spec fn History.has(self, duties: DutySet, day: Int) -> Bool {
  @duty(day) is some(duty) and duties.has(duty)
}

internal spec fn History.has_any(self, duties: DutySet, from: Int, to: Int) -> Bool {
  any day in from..to { @has(duties, day) }
}

internal spec fn History.has_all(self, duties: DutySet, from: Int, to: Int) -> Bool {
  every day in from..to { @has(duties, day) }
}

internal spec fn History.count(self, duties: DutySet, from: Int, to: Int) -> Int {
  decreases to - from

  if to <= from { 0 } else { @count(duties, from, to - 1) + Int(@has(duties, to - 1)) }
}

// Adds up the known days in from..to, given a weight for each duty.
internal spec fn History.weigh(self, weights: [Int], from: Int, to: Int) -> Int {
  decreases to - from

  if to <= from { return 0 }
  @weigh(weights, from, to - 1)
    + if @duty(to - 1) is some(duty) { weights.get(Int(duty)) else 0 } else { 0 }
}

// Whether the two have the same known days, whatever their duties.
internal spec fn History.has_days_of(self, other: History) -> Bool {
  @first == other.first and @duties.size == other.duties.size
}

internal spec fn History.agrees_with(self, other: History, from: Int, to: Int) -> Bool {
  every day in from..to { @duty(day) == other.duty(day) }
}

// The same history, with more of its past known.
internal spec fn History.with_past(self, past: [Duty]) -> History {
  History { first: @first - past.size, duties: past + @duties }
}

// Whose days a lane has. The day that a scan counts from is `origin` in their history.
internal spec data Reading { history: History, origin: Int }

// The same for one side of a swap, before and after it.
internal spec data Switch { before: History, after: History, origin: Int }

internal spec fn readings_after(switches: [Switch]) -> List<Reading> {
  opaque

  claim result.size == switches.size
  claim every lane, each in switches {
    result[lane] == Reading { history: each.after, origin: each.origin }
  }

  switches.map(each => Reading { history: each.after, origin: each.origin })
}

internal proof fn same_days_are_one_history(one: History, other: History) {
  require one.has_days_of(other), one.agrees_with(other, one.first, one.first + one.duties.size)
  claim one == other
}
