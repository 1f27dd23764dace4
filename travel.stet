// The journeys that people's duties call for, whether or not there's a flight. A journey is where
// the offshore row differs from itself shifted by a day.
import ./crew { Crew, Side, SwapDays, mask_of }
import ./duty { offshore }
import ./history { History }
import ./span { Stretch }
import ./word { blend, word_days }

pub type Direction = out | back

// The journey that someone makes on a day, if that day and the one before are both known.
internal spec fn journey_on(history: History, day: Int) -> Direction? {
  was = try history.duty(day - 1)
  now = try history.duty(day)
  if offshore.has(now) == offshore.has(was) { return none }
  if offshore.has(now) { Direction.out } else { Direction.back }
}

// The same after a swap, unless the taker already had it, in that direction on that day.
internal spec fn new_journey_on(crew: Crew, side: Side, day: Int) -> Direction? {
  after = journey_on(crew.history_after(side), day)
  if after == journey_on(crew.history(side.taker), day) { none } else { after }
}

// Someone's journeys in one word of the roster. No day has both.
internal data Journeys { out: u64, back: u64 }

internal spec fn Journeys.shows(self, bit: Int, journey: Direction?) -> Bool {
  has_bit(@out, bit) == (journey == :out) and has_bit(@back, bit) == (journey == :back)
}

internal spec fn Journeys.has(self, bit: Int, direction: Direction) -> Bool {
  has_bit(if direction is :out { @out } else { @back }, bit)
}

internal inline fn Journeys.days(self) -> u64 { @out | @back }

internal inline fn Journeys.on(self, days: u64) -> Journeys {
  Journeys { out: @out & days, back: @back & days }
}

// Returns the journeys that the taker would have.
internal inline fn journeys_in(crew: Crew, side: Side, at: Size) -> Journeys {
  proved require crew.allows(side)
  claim every bit in 0..64 {
    result.shows(bit, journey_on(crew.history_after(side), at * word_days + bit))
  }

  claim result.out & result.back == 0

  now = offshore_from(crew, side, at * word_days)
  was = offshore_from(crew, side, at * word_days - 1)
  known = crew.known(side.taker)
  judged = mask_of(Stretch { ..known, from: known.from + 1 }, at)
  Journeys { out: now & ~was & judged, back: was & ~now & judged }
}

internal inline fn new_journeys_in(crew: Crew, side: Side, at: Size) -> Journeys {
  proved require crew.allows(side)
  claim every bit in 0..64 {
    result.shows(bit, new_journey_on(crew, side, at * word_days + bit))
  }

  claim result.out & result.back == 0

  (before, after) = (journeys_in(crew, Side.alone(side.taker), at), journeys_in(crew, side, at))
  Journeys { out: after.out & ~before.out, back: after.back & ~before.back }
}

// Returns which of the 64 days from `start` the taker would be offshore on.
inline fn offshore_from(crew: Crew, side: Side, start: Int) -> u64 {
  proved require crew.allows(side)
  claim every bit in 0..64 {
    if crew.is_known(side.taker, start + bit) {
      has_bit(result, bit) == crew.history_after(side).has(offshore, start + bit)
    }
  }

  (ours, theirs) = (crew.word_from(side.taker, start), crew.word_from(side.giver, start))
  blend(side.swapped.mask_from(start), theirs.offshore, ours.offshore)
}

// Returns a stretch with every day on which a swap could change a journey. That includes the day
// after it, unless the roster has ended.
internal fn travel_days(crew: Crew, swapped: SwapDays) -> Stretch {
  days = swapped.hull()
  Stretch { ..days, to: min(days.to + 1, crew.days) }
}
