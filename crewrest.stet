// Checks a crew's roster against rolling work and rest limits, and finds the swaps that keep them.

pub module

part checking, swaps, suggesting, approving, covering, flying, fixing
part proofs/covering, proofs/objections, proofs/requests

import time { Date }
import ./crew { Crew, Side, SwapDays, giver_to, mask_of }
import ./duty
import ./flights { Flights }
import ./history { History, same_days_are_one_history }
import ./judging {
  Candidate, Handover, Scratch, are_allowed, changed_days, first_unseen_risk, harmless_swap_keeps,
  is_risk, is_risk_on, is_unseen_risk, keeping_is_harmless, keeps, kept_unless_found,
  scan_handovers, worse_windows_are_marked,
}
import ./marks { Marks, has_mark, lanes }
import ./names { Names }
import ./needs { Cover, UnmetRun, Need, Tallies }
import ./pattern { Pattern, is_symbol }
import ./platform { Platform, PlatformJudge }
import ./rule {
  Breach, Scan, breaks_are_known, has_breach, is_marked_run, judged_windows_are_enough,
  no_change_is_safe, safe_change_harms_nobody,
}
import ./searching { TradeSearch, add_swaps, has_partner, is_swap_of, is_trade_of, is_useful }
import ./span { Day, Months, Stretch, are_runs, covers, no_days }
import ./travel { Journeys, journey_on, travel_days }
import ./word { Selector, Word, word_days }

pub type Direction = travel.Direction
pub type Duty = duty.Duty
pub type DutySet = duty.DutySet
pub type InvalidRule = rule.InvalidRule
pub type Rule = rule.Rule
pub type Span = span.Span
pub type Verdict = judging.Verdict

// The usual sets of duties. Shifts count whether they're onshore or offshore.
pub const day_shifts: DutySet = duty.day_shifts
pub const nights: DutySet = duty.nights
pub const offshore: DutySet = duty.offshore
pub const onshore: DutySet = offshore.complement()

// Any day but one of rest. A day offshore is work even if it has no shift.
pub const work: DutySet = duty.work

// The other claims take a set's members as given, so these are spelled out.
claim every each: Duty {
  day_shifts.has(each) == (each is :day | :double | :offshore_day | :offshore_double)
    and nights.has(each) == (each is :night | :double | :offshore_night | :offshore_double)
    and onshore.has(each) == (each is :rest | :day | :night | :double)
    and offshore.has(each) != onshore.has(each)
    and work.has(each) == (each is not :rest)
}

// Why a roster refused a call. A call that's refused changes nothing.
pub type Problem =
  | duplicate_person(Text)
  | unknown_person(Text)
  | outside_roster(Span)
  | before_history(person: Text, days: Span)
  | unknown_symbol(Char)
  | swap_with_self(Text)

pub Problem is Shown {
  fn text(self) -> Text {
    match self {
      :duplicate_person(name) => "{name} is already on the roster"
      :unknown_person(name) => "{name} isn't on the roster"
      :outside_roster(days) => "the roster doesn't cover {days}"
      :before_history(name, days) => "the known history of {name} doesn't cover {days}"
      :unknown_symbol(symbol) => "'{symbol}' isn't the symbol of a duty"
      :swap_with_self(name) => "a swap needs two people, and both are {name}"
    }
  }
}

// A crew's duties over a span of days, both those already worked and those planned.
pub type Roster {
  pub readonly span: Span,
  crew: Crew,
  people: Names,
  months: Months,
  platform: Platform,
} where crew.days == span.size()
  claim @people.texts.size == @crew.size and @months.span == @span
  claim @platform.fits(@crew)

// Someone's position in the crew, or -1.
spec fn Roster.position(self, name: Str) -> Int { @people.texts.find(name) else -1 }

// Someone's duty on a date, if it's known. The claims on changes are in terms of this.
spec fn Roster.known_duty(self, name: Str, date: Date) -> Duty? {
  @crew.known_duty(@position(name), @span.day_of(date))
}

// Whether someone is on the roster, and all of the days are known for them.
spec fn Roster.knows(self, name: Str, days: Span) -> Bool {
  @crew.knows(@position(name), @days_of(days))
}

// Whether the two have the same days, people and duties.
spec fn Roster.has_duties_of(self, other: Roster) -> Bool {
  @span == other.span and identical(@crew, other.crew) and identical(@people, other.people)
}

spec fn Roster.days_of(self, days: Span) -> Stretch {
  Stretch { from: @span.day_of(days.first), to: @span.day_of(days.last) + 1 }
}

pub fn Roster.new(days: Span) -> Roster {
  claim terminates
  claim result.span == days and result.people.texts.is_empty()
  claim result.platform.needs.is_empty()
  claim every skill: Text { not result.platform.skills.was_given(skill) }
  claim every day in 0..days.size() {
    result.platform.flights.has(day) and every person: Int {
      not result.platform.fixed.has(person, day)
        and every skill: Text { not result.platform.skills.holders(skill).has(person, day) }
    }
  }

  Roster {
    span: days,
    crew: Crew.new(days.size()),
    people: Names.new(),
    months: Months.of(days),
    platform: Platform {},
  }
}

// Adds someone who rests until they're given duties. If you don't know what they did at the start
// of the roster, pass the first day that you do know, or those days will count as rest.
pub fn Roster.add(edit self, name: Str, known_from: Date? = none) fails Problem {
  claim terminates
  claim if fails { identical(self, old self) }
  claim identical(@platform, old @platform)

  claim fails == ((old self).position(name) >= 0 or not @span.has(known_from else @span.first))
  claim if succeeds { @people.texts == old @people.texts + [name] }
  claim if succeeds {
    every other: Text {
      every date: Date {
        @known_duty(other, date)
          == if other == name and (known_from else @span.first) <= date <= @span.last {
            some(Duty.rest)
          } else {
            (old self).known_duty(other, date)
          }
      }
    }
  }

  if @people.position(name) is not none { fail :duplicate_person(name) }
  first = @day_of(known_from else @span.first)
  @people.add(name)
  @crew.add(first)
}

// Returns the crew's names, in the order that they were added.
pub fn Roster.names(self) -> List<Text> { @people.texts }

// Gives someone the same duty on each of the days, in place of what they had.
pub fn Roster.assign(edit self, name: Str, days: Span, new_duty: Duty) fails Problem {
  claim terminates
  claim if fails { identical(self, old self) }
  claim identical(@platform, old @platform)

  claim succeeds == (old self).knows(name, days)
  claim if succeeds {
    every other: Text {
      every date: Date {
        @known_duty(other, date)
          == if other == name and days.has(date) {
            some(new_duty)
          } else {
            (old self).known_duty(other, date)
          }
      }
    }
  }

  at = @position_of(name)
  known = @known_stretch(at, days)
  @crew.write(at, known, _ => Word.of(new_duty))
}

// Sets someone's duties from a pattern that has a duty's symbol for each day, as in "ddnn..DDDD".
pub fn Roster.write(edit self, name: Str, first: Date, pattern: Str) fails Problem {
  claim terminates
  claim if fails { identical(self, old self) }
  claim identical(@platform, old @platform)
  claim succeeds
    == ((old self).position(name) >= 0
      and (every byte in pattern.bytes { is_symbol(byte) })
      and (pattern.is_empty()
        or ((old self).known_duty(name, first) is not none
          and @span.day_of(first) + pattern.size <= @span.size())))
  claim if succeeds {
    every other: Text {
      every date: Date {
        if other == name
            and pattern.bytes.get(date.day_number() - first.day_number()) is some(byte) {
          @known_duty(other, date) is some(written) and Int(written.symbol) == byte
        } else {
          @known_duty(other, date) == (old self).known_duty(other, date)
        }
      }
    }
  }

  at = @position_of(name)
  duties = Pattern.parse(pattern) catch e { fail :unknown_symbol(e.symbol) }
  if pattern.is_empty() { return }
  last = first.plus_days(pattern.size - 1) else fail :outside_roster(Span.day(first))
  known = @known_stretch(at, Span { first, last })
  @crew.write(at, known, word => duties.word_from(word * word_days - known.from))
}

// Returns someone's duties on the days, in the form that `write` reads.
pub fn Roster.pattern(self, name: Str, days: Span) -> Text fails Problem {
  claim terminates
  claim succeeds == @knows(name, days)
  claim if succeeds {
    result.size == days.size() and every date: Date {
      if days.has(date) {
        @known_duty(name, date) is some(held)
          and Int(held.symbol) == result.bytes[days.day_of(date)]
      }
    }
  }

  at = @position_of(name)
  known = @known_stretch(at, days)
  var symbols = ""
  for day in known.from..known.to {
    invariant symbols.size == day - known.from
    invariant every done, byte in symbols.bytes {
      Int(@crew.stored_duty(at, known.from + done).symbol) == byte
    }

    symbols.push_char(@crew.duty(at, day).symbol)
  }

  symbols
}

pub fn Roster.duty_on(self, name: Str, date: Date) -> Duty fails Problem {
  claim terminates
  claim @known_duty(name, date) == if succeeds { some(result) } else { none }

  at = @position_of(name)
  @crew.duty(at, @known_stretch(at, Span.day(date)).from)
}

// Counts the people who are known to have one of the duties on that day.
pub fn Roster.head_count(self, date: Date, duties: DutySet) -> Int fails Problem {
  claim terminates
  claim succeeds == @span.has(date)
  claim if succeeds { result == @heads(@span.day_of(date), duties) }

  day = @day_of(date)
  var count = 0
  for person in 0..@crew.size {
    invariant count == @crew.heads(person, day, duties)

    count += Int(day >= @crew.known(person).from and duties.has(@crew.duty(person, day)))
  }

  count
}

spec fn Roster.heads(self, day: Int, duties: DutySet) -> Int {
  @crew.heads(@crew.size, day, duties)
}

inline fn Roster.position_of(self, name: Str) -> Size fails Problem {
  claim @position(name) == if succeeds { result } else { -1 }

  @people.position(name) else fail :unknown_person(name)
}

fn Roster.day_of(self, date: Date) -> Int fails Problem {
  claim succeeds == @span.has(date)
  claim if succeeds { result == @span.day_of(date) and 0 <= result < @crew.days }

  if not @span.has(date) { fail :outside_roster(Span.day(date)) }
  date.day_number() - @span.first.day_number()
}

inline fn Roster.stretch_of(self, days: Span) -> Stretch fails Problem {
  claim succeeds == (@days_of(days).from >= 0 and @days_of(days).to <= @crew.days)
  claim if succeeds { result == @days_of(days) and result.from < result.to }

  from = @months.day(days.first) else fail :outside_roster(days)
  last = @months.day(days.last) else fail :outside_roster(days)
  if from < 0 or last >= @crew.days { fail :outside_roster(days) }
  Stretch { from, to: last + 1 }
}

// Returns those of the days that the roster covers, which may be none.
fn Roster.part_in_roster(self, days: Span) -> Stretch {
  claim result.from == max(@days_of(days).from, 0)
    and result.to == min(@days_of(days).to, @crew.days)

  origin = @span.first.day_number()
  all = Stretch { from: days.first.day_number() - origin, to: days.last.day_number() - origin + 1 }
  all.overlap(Stretch { from: 0, to: @crew.days })
}

inline fn Roster.known_stretch(self, at: Size, days: Span) -> Stretch fails Problem {
  proved require at < @crew.size
  claim succeeds == @crew.knows(at, @days_of(days))
  claim if succeeds { result == @days_of(days) }

  stretch = @stretch_of(days)
  if stretch.from < @crew.known(at).from { fail :before_history(@people.texts[at], days) }
  stretch
}

fn Roster.span_of(self, days: Stretch) -> Span {
  claim if 0 <= days.from < days.to <= @crew.days { @days_of(result) == days }

  Span { first: @months.date(days.from), last: @months.date(days.to - 1) }
}
