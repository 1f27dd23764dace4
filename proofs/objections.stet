// Lemmas that tie a swap's report on needs, flights and fixed days to its verdict.
part of crewrest

proof fn unused_platform_has_no_objections(roster: Roster, swap: Candidate) {
  require roster.platform.is_unused(), roster.crew.can_swap(swap.person, swap.partner, swap.days)
  claim roster.lists_objections(Report { violations: [], unchecked: [] }, swap)
  claim roster.platform.own_verdict(roster.crew, swap) is :legal
}

proof fn unmet_days_are_listed_if_any(roster: Roster, report: NeedReport, swap: Candidate) {
  require roster.lists_unmet_days(report, swap, 0)
  claim (report.shortfalls.is_empty() and report.unchecked.is_empty())
    == every day in 0..roster.crew.days {
      every need in roster.platform.needs {
        roster.platform.cover_after(roster.crew, need, swap, day) is :enough
      }
    }

  prove every day in 0..roster.crew.days {
    every need in roster.platform.needs {
      roster.platform.cover_after(roster.crew, need, swap, day) == roster.cover(need, swap, day)
    }
  }

  prove every found in report.shortfalls {
    day = roster.days_of(found.days).from
    0 <= day < roster.crew.days
      and any need in roster.platform.needs { roster.cover(need, swap, day) is not :enough }
  }

  prove every found in report.unchecked {
    day = roster.days_of(found.days).from
    0 <= day < roster.crew.days
      and any need in roster.platform.needs { roster.cover(need, swap, day) is not :enough }
  }
}

proof fn shortfalls_are_listed_if_any(roster: Roster, report: NeedReport, swap: Candidate) {
  require roster.lists_unmet_days(report, swap, 0)
  claim report.shortfalls.is_empty() == every day in 0..roster.crew.days {
    every need in roster.platform.needs {
      roster.platform.cover_after(roster.crew, need, swap, day) is not :short(_)
    }
  }

  prove every day in 0..roster.crew.days {
    every need in roster.platform.needs {
      roster.platform.cover_after(roster.crew, need, swap, day) == roster.cover(need, swap, day)
    }
  }

  prove every found in report.shortfalls {
    day = roster.days_of(found.days).from
    0 <= day < roster.crew.days
      and any need in roster.platform.needs { roster.cover(need, swap, day) is :short(_) }
  }
}

proof fn legal_swap_has_no_objections(roster: Roster, rules: [Rule], swap: Swap, day: Int) {
  require roster.verdict(rules, swap) is :legal, 0 <= day < roster.crew.days
  claim not roster.platform.refuses(roster.crew, roster.candidate_for(swap), day)
  claim not roster.platform.doubts(roster.crew, roster.candidate_for(swap), day)

  prove roster.platform.own_verdict(roster.crew, roster.candidate_for(swap)) is :legal
}

proof fn swap_moves_known_days(roster: Roster, swap: Swap, person: Int, day: Int) {
  require roster.can_make(swap)

  spec made = roster.candidate_for(swap)
  spec giver = if made.days.has(day) { giver_to(person, made.person, made.partner) } else { person }
  claim roster.history_after(swap, person).has_days_of(roster.crew.history(person))
  claim roster.history_after(swap, person).duty(day) == roster.crew.known_duty(giver, day)
}

// The unknown days add as many to a count after a swap as they did before it.
proof fn past_adds_the_same(
  roster: Roster,
  need: Need,
  swap: Swap,
  pasts: [List<Duty>],
  people: Int,
  day: Int,
) {
  require roster.can_make(swap)

  spec holders = roster.platform.skills.holders(need.skill)
  spec unseen = roster.true_count(need, none, pasts, people, day)
    - need.count(roster.crew, holders, people, day)
  claim unseen >= 0
  claim roster.true_count(need, swap, pasts, people, day)
    == need.count_after(roster.crew, holders, roster.candidate_for(swap), people, day) + unseen

  if people > 0 {
    past_adds_the_same(roster, need, swap, pasts, people - 1, day)
    swap_moves_known_days(roster, swap, people - 1, day)
  }
}
