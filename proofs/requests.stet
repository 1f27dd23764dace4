// Lemmas that tie a request's positions and days to its names and dates.
part of crewrest

proof fn clashing_swap_blocks(roster: Roster, earlier: Answer, swap: Swap) {
  require roster.can_make(earlier.swap), roster.can_make(swap)
  claim earlier.blocks(swap)
    == (earlier.outcome is :made
      and clash(roster.candidate_for(earlier.swap), roster.candidate_for(swap)))

  // If two spans overlap, one of them begins on a day that they share.
  spec starts = [
    swap.days.first,
    (swap.in_return else swap.days).first,
    earlier.swap.days.first,
    (earlier.swap.in_return else earlier.swap.days).first,
  ]
  prove if earlier.outcome is :made
      and clash(roster.candidate_for(earlier.swap), roster.candidate_for(swap)) {
    any name in [swap.person, swap.partner] {
      any date in starts { earlier.takes(name, date) and swap.takes(name, date) }
    }
  }
}

proof fn one_more_turn(
  start: Roster,
  before: Roster,
  after: Roster,
  rules: [Rule],
  earlier: [Answer],
  answer: Answer,
) {
  require before.is_changed_by(start, earlier), before.can_make(answer.swap)
  require before.is_turn(rules, before.candidate_for(answer.swap), answer.outcome, after)
  require answer.outcome is not :made or every each in earlier { not each.blocks(answer.swap) }
  require start.leads_to(before, rules, earlier)
  claim start.leads_to(after, rules, earlier + [answer])
  claim after.is_changed_by(start, earlier + [answer])

  prove (earlier + [answer])[..earlier.size] == earlier
  prove every name: Text {
    every date: Date {
      giver = if name == answer.swap.person { answer.swap.partner } else { answer.swap.person }
      after.known_duty(name, date)
        == before.known_duty(if answer.takes(name, date) { giver } else { name }, date)
    }
  }

  prove every name: Text {
    every date: Date {
      if answer.takes(name, date) {
        before.known_duty(name, date) == start.known_duty(name, date)
          and every each in earlier { not each.takes(name, date) }
      }
    }
  }
}
