// Stretches of days: as dates for callers, and as positions in a roster for the code inside.
import time { Date }
import ./word { word_days }

// The days from `first` to `last`, including both.
pub data Span { first: Date, last: Date } where first <= last

pub fn Span.day(date: Date) -> Span { Span { first: date, last: date } }

// Returns none if the dates are the wrong way round.
pub fn Span.between(first: Date, last: Date) -> Span? {
  if first <= last { Span { first, last } } else { none }
}

pub fn Span.size(self) -> Int { @last.day_number() - @first.day_number() + 1 }

pub fn Span.has(self, date: Date) -> Bool { @first <= date <= @last }

pub Span is Shown {
  fn text(self) -> Text {
    if @first == @last { "{@first}" } else { "{@first} to {@last}" }
  }
}

// A day that's counted from the roster's first. A window or a scan can reach past either end of the
// roster, but only by a few times the length of the calendar.
internal type Day = Int where -(1 << 30) <= it <= 1 << 30

// The days in from..to, counted from the roster's first. It's empty unless from < to.
internal data Stretch { from: Day, to: Day }

internal const no_days: Stretch = Stretch { from: 0, to: 0 }

internal spec fn Stretch.has(self, day: Int) -> Bool { @from <= day < @to }

internal fn Stretch.size(self) -> Int { max(@to - @from, 0) }

internal fn Stretch.is_empty(self) -> Bool { @to <= @from }

internal fn Stretch.overlap(self, other: Stretch) -> Stretch {
  Stretch { from: max(@from, other.from), to: min(@to, other.to) }
}

internal fn Stretch.hull(self, other: Stretch) -> Stretch {
  Stretch { from: min(@from, other.from), to: max(@to, other.to) }
}

// The words of a row that have the stretch's days are those in first_word()..end_word().
internal inline fn Stretch.first_word(self) -> Int { @from / word_days }

internal inline fn Stretch.end_word(self) -> Int { @to.ceil_div(word_days) }

// Turns dates into a roster's days and back, by looking up the day on which each month starts.
// That's quicker than working out a day number.
internal type Months { internal readonly span: ProofOnly<Span>, first_year: Int, starts: List<Day> }
  claim @first_year == @span.first.year and @starts.size == 12 * (@span.last.year - @first_year + 1)
  claim every at, start in @starts {
    start == @span.day_of(Date { year: @first_year + at / 12, month: at % 12 + 1, day: 1 })
  }

// Counts the days from the span's first to a date.
internal spec fn Span.day_of(self, date: Date) -> Int { date.day_number() - @first.day_number() }

// Covers the whole of each year that the span has a day of.
internal fn Months.of(span: Span) -> Months {
  claim result.span == span

  origin = span.first.day_number()
  starts = List.filled_by(12 * (span.last.year - span.first.year + 1), at => {
    Day(Date { year: span.first.year + at / 12, month: at % 12 + 1, day: 1 }.day_number() - origin)
  })

  Months { span: proof_only(span), first_year: span.first.year, starts }
}

internal inline fn Months.day(self, date: Date) -> Int? {
  claim if result is some(day) { day == @span.day_of(date) } else { not @span.has(date) }

  start = try @starts.get(12 * (date.year - @first_year) + date.month - 1)
  start + date.day - 1
}

internal inline fn Months.date(self, day: Day) -> Date {
  claim if 0 <= day < @span.size() { @span.day_of(result) == day }

  // There are 4,800 months in 146,097 days, and that guess is never out by more than one.
  var at = min((day - @starts[0]) * 4_800 / 146_097 + 1, @starts.size - 1)
  while @starts[at] > day {
    decreases at

    at -= 1
  }

  Date { year: @first_year + at / 12, month: at % 12 + 1, day: day - @starts[at] + 1 }
}

// Whether the runs are in order, with a day or more between any two, and are over by `end`.
internal spec fn are_runs(runs: [Stretch], end: Int) -> Bool {
  every later, run in runs {
    run.from < run.to <= end and every at in 0..later { runs[at].to < run.from }
  }
}

internal spec fn covers(runs: [Stretch], day: Int) -> Bool {
  any run in runs { run.has(day) }
}

proof fn lowest_run(word: u64) {
  require word != 0

  spec carried = word +% (word & (0 -% word))
  spec from = word.trailing_zeros()
  spec to = carried.trailing_zeros()
  claim from < to
  claim every bit in 0..64 {
    if bit < to { has_bit(word, bit) == (bit >= from) }
  }

  claim every bit in 0..64 {
    has_bit(word & carried, bit) == (bit >= to and has_bit(word, bit))
  }
}

// Adds the runs of set bits in a word whose lowest bit is `first_day`. A run that goes on from the
// word before is joined to it.
internal fn push_runs(edit runs: List<Stretch>, word: u64, first_day: Int) {
  proved require are_runs(runs, first_day)
  claim terminates
  claim are_runs(runs, first_day + 64)
  claim every day: Int {
    covers(runs, day) == (covers(old runs, day) or has_bit(word, day - first_day))
  }

  var left = word
  spec var done = 0
  while left != 0 {
    invariant every bit in 0..64 { has_bit(left, bit) == (bit >= done and has_bit(word, bit)) }
    invariant every day: Int {
      covers(runs, day)
        == (covers(old runs, day) or (day < first_day + done and has_bit(word, day - first_day)))
    }

    decreases left

    // Adding a run's lowest bit clears the run, and carries into the bit above it.
    carried = left +% (left & (0 -% left))
    from = first_day + left.trailing_zeros()
    to = first_day + carried.trailing_zeros()
    proof lowest_run(left)
    push_run(edit runs, Stretch { from, to })
    spec done = to - first_day
    left &= carried
  }
}

inline fn push_run(edit runs: List<Stretch>, run: Stretch) {
  proved require are_runs(runs, run.from) and run.from < run.to
  claim are_runs(runs, run.to)
  claim every day: Int { covers(runs, day) == (covers(old runs, day) or run.has(day)) }

  if runs.last()?.to == run.from { runs[runs.size - 1].to = run.to } else { runs.push(run) }
}
