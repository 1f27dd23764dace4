// What a swap is, and how one is made or checked.
part of crewrest

// Two people exchange their duties on `days`, and on `in_return` too if there is one. Whole days
// change hands, so every shift keeps its head count.
pub data Swap { person: Text, partner: Text, days: Span, in_return: Span? = none }

pub Swap is Shown {
  fn text(self) -> Text {
    first = "{@person} and {@partner} swap {@days}"
    if @in_return is some(second) { "{first} and {second}" } else { first }
  }
}

// A swap whose people are on the roster, and whose days are known for both.
data Candidate { person: Size, partner: Size, days: SwapDays }

fn Roster.candidate(self, swap: Swap) -> Candidate fails Problem {
  person = @position_of(swap.person)
  partner = @position_of(swap.partner)
  if person == partner { fail :swap_with_self(swap.person) }

  newer = if @people[person].known.from >= @people[partner].known.from { person } else { partner }
  first = @known_stretch(newer, swap.days)
  second = if swap.in_return is some(days) { @known_stretch(newer, days) } else { no_days }
  Candidate { person, partner, days: SwapDays { first, second } }
}

// Makes the swap, whether or not it keeps the rules.
pub fn Roster.apply(edit self, swap: Swap) fails Problem {
  claim if fails { identical(self, old self) }
  claim @span == old @span
  claim every day: Int {
    every duties: DutySet { @heads(day, duties) == (old self).heads(day, duties) }
  }

  Candidate { person, partner, days } = @candidate(swap)
  one = @people[person].taking(@people[partner], days)
  other = @people[partner].taking(@people[person], days)
  @people[person] = one
  @people[partner] = other
}

// Reports what a swap would do, without making it. The violations are the windows that it would
// break or make worse, and the unchecked windows are those that it might. It's legal if the report
// is clean.
pub fn Roster.check_swap(self, rules: [Rule], swap: Swap) -> Report fails Problem {
  Candidate { person, partner, days } = @candidate(swap)
  before = [@people[person], @people[partner]]
  after = [before[0].taking(before[1], days), before[1].taking(before[0], days)]
  changed = days.hull()
  var report = Report { violations: [], unchecked: [] }, scan = Scan.new()
  for lane, (taker, giver) in [(person, partner), (partner, person)] {
    worker = after[lane]
    for each in rules {
      handover = Handover { taker, giver, swapped: days, days: changed }
      @scan_handovers(each, [handover], edit scan)
      scan.each_run(handover.start(each), (_, ends) => {
        report.violations.push(@violation(worker, each, ends))
      })

      starts = [days.first, days.second].filter_map(
        part => first_unseen_risk(before[lane], worker, part, each)
      )
      if starts.min() is some(from) {
        window_ends = @span_of(Stretch { from, to: each.unchecked_ends(worker.known).to })
        report.unchecked.push(Unchecked { person: worker.name, rule: each.name, window_ends })
      }
    }
  }

  report
}

// Returns the first of the days on which taking the giver's duty is a risk to an unchecked window.
fn first_unseen_risk(taker: Person, giver: Person, days: Stretch, limit: Rule) -> Int? {
  early = days.overlap(limit.unchecked_ends(taker.known))
  for day in early.from..early.to {
    if limit.risks.has(taker.duty(day), giver.duty(day)) { return day }
  }

  none
}
