// Tests number their days from 1 January 2027, which is day 0 of each roster.
import crewrest { Roster, Span }
import time { Date }

pub fn date(day: Int) -> Date {
  Date { year: 2027, month: 1, day: 1 }.plus_days(day) else panic("a test's day is in the calendar")
}

pub fn days(first: Int, last: Int) -> Span { Span { first: date(first), last: date(last) } }

// Makes a roster from each person's name and pattern. A pattern begins with a ? for each day before
// the known history, and the longest one sets the roster's length.
pub fn roster_of(crew: [(Str, Str)]) -> Roster {
  var roster = Roster.new(days(0, (crew.map(((_, pattern)) => pattern.size).max() else 1) - 1))
  for (name, pattern) in crew {
    unknown = pattern.count("?")
    roster.add(name, date(unknown))
    roster.write(name, date(unknown), pattern[unknown..])
  }

  roster
}
