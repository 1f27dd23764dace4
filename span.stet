// Stretches of days: as dates for callers, and as positions in a roster for the code inside.
import time { Date }

// The days from `first` to `last`, including both.
pub data Span { first: Date, last: Date } where first <= last

pub fn Span.day(date: Date) -> Span { Span { first: date, last: date } }

// Returns none if the dates are the wrong way round.
pub fn Span.between(first: Date, last: Date) -> Span? {
  if first <= last { Span { first, last } } else { none }
}

pub fn Span.size(self) -> Int { @last.day_number() - @first.day_number() + 1 }

pub fn Span.has(self, date: Date) -> Bool { @first <= date <= @last }

pub Span is Shown {
  fn text(self) -> Text {
    if @first == @last { "{@first}" } else { "{@first} to {@last}" }
  }
}

// The days in from..to, counted from the roster's first. It's empty unless from < to.
internal data Stretch { from: Int, to: Int }

internal fn Stretch.size(self) -> Int { max(@to - @from, 0) }

internal fn Stretch.is_empty(self) -> Bool { @to <= @from }

internal fn Stretch.overlap(self, other: Stretch) -> Stretch {
  Stretch { from: max(@from, other.from), to: min(@to, other.to) }
}
