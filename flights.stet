// The days with no flight, and which journeys fall on them.
import ./crew { Crew, Side, mask_of }
import ./day_set { DaySet }
import ./duty { offshore }
import ./history { History }
import ./span { Day, Stretch }
import ./travel { Direction, Journeys, journey_on, journeys_in, new_journey_on, new_journeys_in }
import ./word { word_days }

internal type Flights { grounded: DaySet }

internal spec fn Flights.has(self, day: Int) -> Bool { not @grounded.has(day) }

// The journey that someone makes on a day with no flight.
internal spec fn Flights.unflown(self, history: History, day: Int) -> Direction? {
  if @has(day) { none } else { journey_on(history, day) }
}

// The journey that a swap adds on such a day.
internal spec fn Flights.newly_unflown(self, crew: Crew, side: Side, day: Int) -> Direction? {
  if @has(day) { none } else { new_journey_on(crew, side, day) }
}

// Whether it's the taker's first known day, has no flight, and the swap changes whether they're
// offshore on it.
internal spec fn Flights.is_risked(self, crew: Crew, side: Side, day: Int) -> Bool {
  day == crew.first_known(side.taker)
    and not @has(day)
    and crew.history_after(side).has(offshore, day) != crew.history(side.taker).has(offshore, day)
}

internal fn Flights.every_day() -> Flights { Flights { grounded: DaySet.new() } }

// Has no flight on any of a roster's days, until some are added.
internal fn Flights.none_in(days: Day) -> Flights {
  var grounded = DaySet.new()
  grounded.set(Stretch { from: 0, to: days }, true)
  Flights { grounded }
}

internal fn Flights.add(edit self, days: Stretch) {
  proved require days.from >= 0

  @grounded.set(days, false)
}

internal fn Flights.is_unused(self) -> Bool { @grounded.is_unused() }

// Whether someone's first known day has no flight. Nobody knows if they travel on it.
internal fn Flights.is_unchecked(self, crew: Crew, person: Size) -> Bool {
  @grounded.contains(crew.known(person).from)
}

// Returns the journeys without a flight that the taker would have.
internal inline fn Flights.unflown_in(self, crew: Crew, side: Side, at: Size) -> Journeys {
  proved require crew.allows(side)
  claim every bit in 0..64 {
    result.shows(bit, @unflown(crew.history_after(side), at * word_days + bit))
  }

  claim result.out & result.back == 0

  journeys_in(crew, side, at).on(@grounded.word(at))
}

internal inline fn Flights.newly_unflown_in(self, crew: Crew, side: Side, at: Size) -> Journeys {
  proved require crew.allows(side)
  claim every bit in 0..64 {
    result.shows(bit, @newly_unflown(crew, side, at * word_days + bit))
  }

  claim result.out & result.back == 0

  new_journeys_in(crew, side, at).on(@grounded.word(at))
}

// Marks the taker's first known day, if it's in this word and the swap is a risk to it.
internal inline fn Flights.risked_in(self, crew: Crew, side: Side, at: Size) -> u64 {
  proved require crew.allows(side) and at * word_days < crew.days
  claim every bit in 0..64 {
    has_bit(result, bit) == @is_risked(crew, side, at * word_days + bit)
  }

  first = crew.known(side.taker).from
  differing = crew.word(side.taker, at).offshore ^ crew.word(side.giver, at).offshore
  unchecked = @grounded.word(at) & mask_of(Stretch { from: first, to: first + 1 }, at)
  prove every bit in 0..64 {
    day = at * word_days + bit
    has_bit(differing, bit)
      == (offshore.has(crew.stored_duty(side.taker, day))
        != offshore.has(crew.stored_duty(side.giver, day)))
  }

  prove every bit in 0..64 {
    has_bit(unchecked, bit) == (at * word_days + bit == first and not @has(at * word_days + bit))
  }

  unchecked & differing & side.swapped.mask_from(at * word_days)
}
