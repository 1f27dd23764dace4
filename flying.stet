// Sets the flights, and reports the journeys that have none.
part of crewrest

// Someone goes offshore or comes back on a date that has no flight. That's their first day
// offshore, or their first day ashore again.
pub data Journey { person: Text, date: Date, direction: Direction }

pub Journey is Shown {
  fn text(self) -> Text { "{@person} has no flight {@direction.name} on {@date}" }
}

// Someone's first known day has no flight, and it isn't known where they were the day before.
pub data UncheckedJourney { person: Text, date: Date }

pub UncheckedJourney is Shown {
  fn text(self) -> Text {
    "{@person} is unchecked for a journey on {@date}, which has no flight"
  }
}

// Sets all the dates on which the helicopter flies, in any order, in place of the earlier ones.
// Until then, every date has a flight. Dates outside the roster are ignored.
pub fn Roster.set_flights(edit self, dates: [Date]) {
  claim terminates
  claim @has_duties_of(old self)
  claim identical(@platform, Platform { ..old @platform, flights: @platform.flights })
  claim every day in 0..@crew.days {
    @platform.flights.has(day) == any date in dates { @span.day_of(date) == day }
  }

  var timetable = Flights.none_in(@crew.days)
  for done, date in dates {
    invariant every day in 0..@crew.days {
      timetable.has(day) == any each in dates[..done] { @span.day_of(each) == day }
    }

    timetable.add(@part_in_roster(Span.day(date)))
  }

  @platform.flights = timetable
}

fn Roster.journeys(self, since: Size) -> List<Journey> {
  var found = List<Journey>()
  if @platform.flights.is_unused() { return found }
  wanted = Stretch { from: since, to: @crew.days }
  for person in 0..@crew.size {
    side = Side.alone(person)
    found.append(@journeys_in(person, wanted, at => @platform.flights.unflown_in(@crew, side, at)))
  }

  found
}

fn Roster.new_journeys(self, side: Side) -> List<Journey> {
  proved require @crew.allows(side)

  days = travel_days(@crew, side.swapped)
  @journeys_in(side.taker, days, at => @platform.flights.newly_unflown_in(@crew, side, at))
}

// Lists someone's journeys on the days, given those in each word of the roster.
inline fn Roster.journeys_in(
  self,
  person: Size,
  days: Stretch,
  word: fn(Size) -> Journeys,
) -> List<Journey> {
  var found = List<Journey>()
  for at in days.from / word_days..days.to.ceil_div(word_days) {
    journeys = word(at)
    var left = journeys.days() & mask_of(days, at)
    while left != 0 {
      decreases left

      bit = left.trailing_zeros()
      date = @months.date(at * word_days + bit)
      direction: Direction = if (journeys.out >> bit) & 1 == 1 { :out } else { :back }
      found.push(Journey { person: @people.texts[person], date, direction })
      left &= left - 1
    }
  }

  found
}

fn Roster.unchecked_journeys(self, since: Size) -> List<UncheckedJourney> {
  var found = List<UncheckedJourney>()
  if @platform.flights.is_unused() { return found }
  for person in 0..@crew.size {
    if @crew.known(person).from >= since and @platform.flights.is_unchecked(@crew, person) {
      found.push(@unchecked_journey(person))
    }
  }

  found
}

fn Roster.risked_journeys(self, side: Side) -> List<UncheckedJourney> {
  proved require @crew.allows(side)

  at = @crew.known(side.taker).from / word_days
  if @platform.flights.risked_in(@crew, side, at) == 0 { return [] }
  [@unchecked_journey(side.taker)]
}

fn Roster.unchecked_journey(self, person: Size) -> UncheckedJourney {
  UncheckedJourney { person: @people.texts[person], date: @months.date(@crew.known(person).from) }
}
