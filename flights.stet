// The days with no flight, and the journeys that people would make on them.
import ./crew { Crew, Side, SwapDays, mask_of }
import ./day_set { DaySet }
import ./duty { offshore }
import ./history { History }
import ./span { Day, Stretch }
import ./word { blend, word_days }

pub type Direction = out | back

// The journey that someone makes on a day, if that day and the one before are both known.
internal spec fn journey_on(history: History, day: Int) -> Direction? {
  was = try history.duty(day - 1)
  now = try history.duty(day)
  if offshore.has(now) == offshore.has(was) { return none }
  if offshore.has(now) { Direction.out } else { Direction.back }
}

// The same after a swap, unless the taker already had it, in that direction on that day.
internal spec fn new_journey_on(crew: Crew, side: Side, day: Int) -> Direction? {
  after = journey_on(crew.history_after(side), day)
  if after == journey_on(crew.history(side.taker), day) { none } else { after }
}

internal type Flights { grounded: DaySet }

internal spec fn Flights.has(self, day: Int) -> Bool { not @grounded.has(day) }

// The journey that someone makes on a day with no flight.
internal spec fn Flights.unflown(self, history: History, day: Int) -> Direction? {
  if @has(day) { none } else { journey_on(history, day) }
}

// The journey that a swap adds on such a day.
internal spec fn Flights.newly_unflown(self, crew: Crew, side: Side, day: Int) -> Direction? {
  if @has(day) { none } else { new_journey_on(crew, side, day) }
}

// Whether it's the taker's first known day, has no flight, and the swap changes whether they're
// offshore on it.
internal spec fn Flights.is_risked(self, crew: Crew, side: Side, day: Int) -> Bool {
  day == crew.first_known(side.taker)
    and not @has(day)
    and crew.history_after(side).has(offshore, day) != crew.history(side.taker).has(offshore, day)
}

internal fn Flights.every_day() -> Flights { Flights { grounded: DaySet.new() } }

// Has no flight on any of a roster's days, until some are added.
internal fn Flights.none_in(days: Day) -> Flights {
  var grounded = DaySet.new()
  grounded.set(Stretch { from: 0, to: days }, true)
  Flights { grounded }
}

internal fn Flights.add(edit self, days: Stretch) {
  proved require days.from >= 0

  @grounded.set(days, false)
}

internal fn Flights.is_unused(self) -> Bool { @grounded.is_unused() }

// Whether someone's first known day has no flight. Nobody knows if they travel on it.
internal fn Flights.is_unchecked(self, crew: Crew, person: Size) -> Bool {
  @grounded.contains(crew.known(person).from)
}

// Someone's journeys in one word of the roster. No day has both.
internal data Journeys { out: u64, back: u64 }

internal spec fn Journeys.shows(self, bit: Int, journey: Direction?) -> Bool {
  has_bit(@out, bit) == (journey == :out) and has_bit(@back, bit) == (journey == :back)
}

internal spec fn Journeys.has(self, bit: Int, direction: Direction) -> Bool {
  has_bit(if direction is :out { @out } else { @back }, bit)
}

internal inline fn Journeys.days(self) -> u64 { @out | @back }

inline fn Journeys.on(self, days: u64) -> Journeys {
  Journeys { out: @out & days, back: @back & days }
}

// Returns the journeys that the taker would have.
inline fn journeys_in(crew: Crew, side: Side, at: Size) -> Journeys {
  proved require crew.allows(side)
  claim every bit in 0..64 {
    result.shows(bit, journey_on(crew.history_after(side), at * word_days + bit))
  }

  claim result.out & result.back == 0

  now = offshore_from(crew, side, at * word_days)
  was = offshore_from(crew, side, at * word_days - 1)
  known = crew.known(side.taker)
  judged = mask_of(Stretch { ..known, from: known.from + 1 }, at)
  Journeys { out: now & ~was & judged, back: was & ~now & judged }
}

internal inline fn new_journeys_in(crew: Crew, side: Side, at: Size) -> Journeys {
  proved require crew.allows(side)
  claim every bit in 0..64 {
    result.shows(bit, new_journey_on(crew, side, at * word_days + bit))
  }

  claim result.out & result.back == 0

  (before, after) = (journeys_in(crew, Side.alone(side.taker), at), journeys_in(crew, side, at))
  Journeys { out: after.out & ~before.out, back: after.back & ~before.back }
}

// Returns the journeys without a flight that the taker would have.
internal inline fn Flights.unflown_in(self, crew: Crew, side: Side, at: Size) -> Journeys {
  proved require crew.allows(side)
  claim every bit in 0..64 {
    result.shows(bit, @unflown(crew.history_after(side), at * word_days + bit))
  }

  claim result.out & result.back == 0

  journeys_in(crew, side, at).on(@grounded.word(at))
}

// Returns which of the 64 days from `start` the taker would be offshore on.
inline fn offshore_from(crew: Crew, side: Side, start: Int) -> u64 {
  proved require crew.allows(side)
  claim every bit in 0..64 {
    if crew.is_known(side.taker, start + bit) {
      has_bit(result, bit) == crew.history_after(side).has(offshore, start + bit)
    }
  }

  (ours, theirs) = (crew.word_from(side.taker, start), crew.word_from(side.giver, start))
  blend(side.swapped.mask_from(start), theirs.offshore, ours.offshore)
}

internal inline fn Flights.newly_unflown_in(self, crew: Crew, side: Side, at: Size) -> Journeys {
  proved require crew.allows(side)
  claim every bit in 0..64 {
    result.shows(bit, @newly_unflown(crew, side, at * word_days + bit))
  }

  claim result.out & result.back == 0

  new_journeys_in(crew, side, at).on(@grounded.word(at))
}

// Marks the taker's first known day, if it's in this word and the swap is a risk to it.
internal inline fn Flights.risked_in(self, crew: Crew, side: Side, at: Size) -> u64 {
  proved require crew.allows(side) and at * word_days < crew.days
  claim every bit in 0..64 {
    has_bit(result, bit) == @is_risked(crew, side, at * word_days + bit)
  }

  first = crew.known(side.taker).from
  differing = crew.word(side.taker, at).offshore ^ crew.word(side.giver, at).offshore
  unchecked = @grounded.word(at) & mask_of(Stretch { from: first, to: first + 1 }, at)
  prove every bit in 0..64 {
    day = at * word_days + bit
    has_bit(differing, bit)
      == (offshore.has(crew.stored_duty(side.taker, day))
        != offshore.has(crew.stored_duty(side.giver, day)))
  }

  prove every bit in 0..64 {
    has_bit(unchecked, bit) == (at * word_days + bit == first and not @has(at * word_days + bit))
  }

  unchecked & differing & side.swapped.mask_from(at * word_days)
}

// Returns a stretch with every day on which a swap could change a journey. That includes the day
// after it, unless the roster has ended.
internal fn travel_days(crew: Crew, swapped: SwapDays) -> Stretch {
  days = swapped.hull()
  Stretch { ..days, to: min(days.to + 1, crew.days) }
}
