// What a swap is, and how one is made.
part of crewrest

// Two people exchange their duties on `days`, and on `in_return` too if there is one. Whole days
// change hands, so every shift keeps its head count.
pub data Swap { person: Text, partner: Text, days: Span, in_return: Span? = none }

pub Swap is Shown {
  fn text(self) -> Text {
    first = "{@person} and {@partner} swap {@days}"
    if @in_return is some(second) { "{first} and {second}" } else { first }
  }
}

// A swap whose people are on the roster, and whose days are known for both.
data Candidate { person: Size, partner: Size, days: SwapDays }

fn Roster.candidate(self, swap: Swap) -> Candidate fails Problem {
  person = @position_of(swap.person)
  partner = @position_of(swap.partner)
  if person == partner { fail :swap_with_self(swap.person) }

  newer = if @people[person].known.from >= @people[partner].known.from { person } else { partner }
  first = @known_stretch(newer, swap.days)
  second = if swap.in_return is some(days) { @known_stretch(newer, days) } else { no_days }
  Candidate { person, partner, days: SwapDays { first, second } }
}

// Makes the swap, whether or not it keeps the rules.
pub fn Roster.apply(edit self, swap: Swap) fails Problem {
  claim if fails { identical(self, old self) }

  Candidate { person, partner, days } = @candidate(swap)
  one = @people[person].taking(@people[partner], days)
  other = @people[partner].taking(@people[person], days)
  @people[person] = one
  @people[partner] = other
}
