// What a swap is, and how one is made or checked.
part of crewrest

// Two people exchange their duties on `days`, and on `in_return` too if there is one. Whole days
// change hands, so every shift keeps its head count.
pub data Swap { person: Text, partner: Text, days: Span, in_return: Span? = none }

pub Swap is Shown {
  fn text(self) -> Text {
    first = "{@person} and {@partner} swap {@days}"
    if @in_return is some(second) { "{first} and {second}" } else { first }
  }
}

// A swap whose people are on the roster, and whose days are known for both.
data Candidate { person: Size, partner: Size, days: SwapDays }

fn Roster.candidate(self, swap: Swap) -> Candidate fails Problem {
  person = @position_of(swap.person)
  partner = @position_of(swap.partner)
  if person == partner { fail :swap_with_self(swap.person) }

  newer = if @crew.known(person).from >= @crew.known(partner).from { person } else { partner }
  first = @known_stretch(newer, swap.days)
  second = if swap.in_return is some(days) { @known_stretch(newer, days) } else { no_days }
  Candidate { person, partner, days: SwapDays { first, second } }
}

// Makes the swap, whether or not it keeps the rules.
pub fn Roster.apply(edit self, swap: Swap) fails Problem {
  claim if fails { identical(self, old self) }
  claim @span == old @span
  tested claim every day: Int {
    every duties: DutySet { @heads(day, duties) == (old self).heads(day, duties) }
  }

  Candidate { person, partner, days } = @candidate(swap)
  @crew.exchange(person, partner, days)
}

// Reports what a swap would do, without making it. The violations are the windows that it would
// break or make worse, and the unchecked windows are those that it might. It's legal if the report
// is clean.
pub fn Roster.check_swap(self, rules: [Rule], swap: Swap) -> Report fails Problem {
  Candidate { person, partner, days } = @candidate(swap)
  var report = Report { violations: [], unchecked: [] }, scan = Scan.new()
  for (taker, giver) in [(person, partner), (partner, person)] {
    side = Side { taker, giver, swapped: days }
    handover = Handover { side, days: days.hull() }
    for each in rules {
      @scan_handovers(each, [handover], edit scan)
      scan.each_run(handover.start(each), (_, ends) => {
        report.violations.push(@violation(side, each, ends))
      })

      if @first_unseen_risk(side, each) is some(from) {
        window_ends = @span_of(Stretch { from, to: each.unchecked_ends(@crew.known(taker)).to })
        report.unchecked.push(Unchecked { person: @people[taker], rule: each.name, window_ends })
      }
    }
  }

  report
}

// Returns the first day on which taking the giver's duty is a risk to an unchecked window.
fn Roster.first_unseen_risk(self, side: Side, limit: Rule) -> Int? {
  unchecked = limit.unchecked_ends(@crew.known(side.taker))
  var first: Int? = none
  for days in [side.swapped.first, side.swapped.second] {
    for day in days.from..min(min(days.to, unchecked.to), first else days.to) {
      if limit.risks.has(@crew.duty(side.taker, day), @crew.duty(side.giver, day)) {
        first = day
        break
      }
    }
  }

  first
}
