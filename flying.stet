// Sets the flights, and reports the journeys that have none.
part of crewrest

// Someone goes offshore or comes back on a date that has no flight. That's their first day
// offshore, or their first day ashore again.
pub data Journey { person: Text, date: Date, direction: Direction }

pub Journey is Shown {
  fn text(self) -> Text { "{@person} has no flight {@direction.name} on {@date}" }
}

// Someone's first known day has no flight, and it isn't known where they were the day before.
pub data UncheckedJourney { person: Text, date: Date }

pub UncheckedJourney is Shown {
  fn text(self) -> Text {
    "{@person} is unchecked for a journey on {@date}, which has no flight"
  }
}

// Sets all the dates on which the helicopter flies, in any order, in place of the earlier ones.
// Until then, every date has a flight. Dates outside the roster are ignored.
pub fn Roster.set_flights(edit self, dates: [Date]) {
  claim terminates
  claim @has_duties_of(old self)
  claim identical(@platform, Platform { ..old @platform, flights: @platform.flights })
  claim every day in 0..@crew.days {
    @platform.flights.has(day) == any date in dates { @span.day_of(date) == day }
  }

  var timetable = Flights.none_in(@crew.days)
  for done, date in dates {
    invariant every day in 0..@crew.days {
      timetable.has(day) == any each in dates[..done] { @span.day_of(each) == day }
    }

    timetable.add(@part_in_roster(Span.day(date)))
  }

  @platform.flights = timetable
}

// Whether someone on the roster makes that journey without a flight, on that day or later.
spec fn Roster.is_unflown(self, journey: Journey, since: Int) -> Bool {
  (person, day) = (@position(journey.person), @span.day_of(journey.date))
  person >= 0
    and day >= since
    and @platform.flights.unflown(@crew.history(person), day) == journey.direction
}

fn Roster.journeys(self, since: Size) -> List<Journey> {
  claim every each: Journey { result.has(each) == @is_unflown(each, since) }

  var found = List<Journey>()
  if @platform.flights.is_unused() { return found }
  days = Stretch { from: since, to: @crew.days }
  for person in 0..@crew.size {
    for at in days.first_word()..days.end_word() {
      invariant every each: Journey {
        found.has(each)
          == (@is_unflown(each, since)
            and (@position(each.person) < person
              or (@position(each.person) == person and @span.day_of(each.date) < at * word_days)))
      }

      journeys = @platform.flights.unflown_in(@crew, Side.alone(person), at)
      @add_journeys(person, days, at, journeys, edit found)
    }
  }

  found
}

// Whether the swap gives the taker that journey without a flight, and they didn't have it.
spec fn Roster.is_newly_unflown(self, journey: Journey, side: Side) -> Bool {
  @position(journey.person) == side.taker
    and @platform.flights.newly_unflown(@crew, side, @span.day_of(journey.date))
      == journey.direction
}

fn Roster.new_journeys(self, side: Side) -> List<Journey> {
  proved require @crew.can_swap(side.taker, side.giver, side.swapped)
  claim every each: Journey { result.has(each) == @is_newly_unflown(each, side) }
  claim result.is_empty()
    == every day in 0..@crew.days { @platform.flights.newly_unflown(@crew, side, day) is none }

  var found = List<Journey>()
  days = travel_days(@crew, side.swapped)
  for at in days.first_word()..days.end_word() {
    invariant every each: Journey {
      found.has(each)
        == (@is_newly_unflown(each, side) and @span.day_of(each.date) < at * word_days)
    }

    invariant not found.is_empty() or every day in 0..at * word_days {
      @platform.flights.newly_unflown(@crew, side, day) is none
    }

    journeys = @platform.flights.newly_unflown_in(@crew, side, at)
    @add_journeys(side.taker, days, at, journeys, edit found)
  }

  prove found.is_empty() or @is_newly_unflown(found[0], side)
  found
}

// Adds those of someone's journeys, in one word of the roster, that are on the days.
fn Roster.add_journeys(
  self,
  person: Size,
  days: Stretch,
  at: Size,
  journeys: Journeys,
  edit found: List<Journey>,
) {
  proved require 0 <= days.from and days.to <= @crew.days and journeys.out & journeys.back == 0
  claim every each: Journey {
    day = @span.day_of(each.date)
    found.has(each)
      == ((old found).has(each)
        or (@position(each.person) == person
          and days.has(day)
          and journeys.has(day - at * word_days, each.direction)))
  }

  claim found.is_empty() == ((old found).is_empty() and journeys.days() & mask_of(days, at) == 0)

  var left = journeys.days() & mask_of(days, at)
  spec all = left
  while left != 0 {
    invariant every bit in 0..64 { not has_bit(left, bit) or has_bit(all, bit) }
    invariant found.is_empty() == ((old found).is_empty() and left == all) and left <= all
    invariant every each: Journey {
      bit = @span.day_of(each.date) - at * word_days
      found.has(each)
        == ((old found).has(each)
          or (@position(each.person) == person
            and has_bit(all, bit)
            and not has_bit(left, bit)
            and journeys.has(bit, each.direction)))
    }

    decreases left

    first = left.trailing_zeros()
    date = @months.date(at * word_days + first)
    direction: Direction = if (journeys.out >> first) & 1 == 1 { :out } else { :back }
    prove every other: Direction { journeys.has(first, other) == (other == direction) }
    prove every name: Text {
      (@position(name) == person) == (@people.texts.get(person) == name)
    }

    prove every bit in 0..64 {
      has_bit(left & (left - 1), bit) == (has_bit(left, bit) and bit != first)
    }

    found.push(Journey { person: @people.texts[person], date, direction })
    left &= left - 1
  }
}

// Whether it names someone's first known day, which has no flight and is that day or later.
spec fn Roster.is_unchecked_journey(self, journey: UncheckedJourney, since: Int) -> Bool {
  (person, day) = (@position(journey.person), @span.day_of(journey.date))
  person >= 0
    and day >= since
    and day == @crew.first_known(person)
    and not @platform.flights.has(day)
}

fn Roster.unchecked_journeys(self, since: Size) -> List<UncheckedJourney> {
  claim every each: UncheckedJourney { result.has(each) == @is_unchecked_journey(each, since) }

  var found = List<UncheckedJourney>()
  if @platform.flights.is_unused() { return found }
  for person in 0..@crew.size {
    invariant every each: UncheckedJourney {
      found.has(each) == (@is_unchecked_journey(each, since) and @position(each.person) < person)
    }

    if @crew.known(person).from >= since and @platform.flights.is_unchecked(@crew, person) {
      found.push(@unchecked_journey(person))
    }
  }

  found
}

spec fn Roster.is_risked_journey(self, journey: UncheckedJourney, side: Side) -> Bool {
  @position(journey.person) == side.taker
    and @platform.flights.is_risked(@crew, side, @span.day_of(journey.date))
}

fn Roster.risked_journeys(self, side: Side) -> List<UncheckedJourney> {
  proved require @crew.allows(side)
  claim every each: UncheckedJourney { result.has(each) == @is_risked_journey(each, side) }
  claim result.is_empty()
    == every day in 0..@crew.days { not @platform.flights.is_risked(@crew, side, day) }

  first = @crew.known(side.taker).from
  risked = @platform.flights.risked_in(@crew, side, first / word_days)
  if risked == 0 { [] } else { [@unchecked_journey(side.taker)] }
}

fn Roster.unchecked_journey(self, person: Size) -> UncheckedJourney {
  claim every each: UncheckedJourney {
    (each == result)
      == (@position(each.person) == person and @span.day_of(each.date) == @crew.first_known(person))
  }

  UncheckedJourney { person: @people.texts[person], date: @months.date(@crew.known(person).from) }
}
