// Answers a list of swap requests in order, and makes the legal ones.
part of crewrest

// A report is of the roster as it stood at that request's turn. A taken request has the position,
// from 0, of the earliest one that was made and shares a person and a day with it.
pub type Outcome = made | unchecked(Report) | refused(Report) | taken(Int)

pub data Answer { swap: Swap, outcome: Outcome }

// People read this, so it counts requests from 1.
pub Answer is Shown {
  fn text(self) -> Text {
    match @outcome {
      :made => "{@swap}: made"
      :unchecked(report) => "{@swap}: unchecked, as {report.lines().join("; ")}"
      :refused(report) => "{@swap}: refused, as {report.lines().join("; ")}"
      :taken(earlier) => "{@swap}: taken by request {earlier + 1}"
    }
  }
}

// Whether the two differ in nothing but who has which duty.
spec fn Roster.has_all_but_duties_of(self, other: Roster) -> Bool {
  @span == other.span
    and identical(@people, other.people)
    and identical(@platform, other.platform)
    and @crew.has_people_of(other.crew)
}

// Whether it's one of the swap's people, and one of its dates.
spec fn Swap.takes(self, name: Str, date: Date) -> Bool {
  (name == @person or name == @partner) and @has(date)
}

spec fn Answer.takes(self, name: Str, date: Date) -> Bool {
  @outcome is :made and @swap.takes(name, date)
}

// Whether an earlier request was made, and shares both a person and a day with the swap.
spec fn Answer.blocks(self, swap: Swap) -> Bool {
  opaque
  any name: Text {
    any date: Date { @takes(name, date) and swap.takes(name, date) }
  }
}

// Whether a request is taken just if an earlier one blocks it, and then names the earliest.
spec fn is_served_in_order(answers: [Answer], at: Int) -> Bool {
  answer = answers.get(at) else return false
  if answer.outcome is :taken(first) {
    0 <= first < at
      and answers[first].blocks(answer.swap)
      and every earlier in 0..first { not answers[earlier].blocks(answer.swap) }
  } else {
    every earlier in 0..at { not answers[earlier].blocks(answer.swap) }
  }
}

// Whether the outcome follows the swap's verdict on this roster, unless it's taken, and `next` is
// the roster that it leaves.
spec fn Roster.is_turn(
  self,
  rules: [Rule],
  swap: Candidate,
  outcome: Outcome,
  next: Roster,
) -> Bool {
  opaque

  claim if result {
    next.has_all_but_duties_of(self)
      and if outcome is :made { swap.turns(@crew, next.crew) } else { identical(next, self) }
  }

  verdict = @platform.verdict(@crew, rules, swap)
  (outcome is :made or identical(next, self)) and match outcome {
    :made => verdict is :legal and next.has_all_but_duties_of(self) and swap.turns(@crew, next.crew)
    :unchecked(report) => verdict is :unchecked and @is_report_on(report, rules, swap)
    :refused(report) => verdict is :breaks_a_rule and @is_report_on(report, rules, swap)
    :taken(_) => true
  }
}

// Whether the answers, each in its turn, lead from one roster to the other.
spec fn Roster.leads_to(self, last: Roster, rules: [Rule], answers: [Answer]) -> Bool {
  answer = answers.last() else return identical(last, self)
  any before: Roster {
    @leads_to(before, rules, answers[..answers.size - 1])
      and before.is_turn(rules, before.candidate_for(answer.swap), answer.outcome, last)
  }
}

// Whether the two people of each swap that was made have each other's earlier duties on its dates,
// and every other duty is as it was.
spec fn Roster.is_changed_by(self, before: Roster, answers: [Answer]) -> Bool {
  opaque
  every name: Text {
    every date: Date {
      (every each in answers {
        giver = if name == each.swap.person { each.swap.partner } else { each.swap.person }
        not each.takes(name, date) or @known_duty(name, date) == before.known_duty(giver, date)
      })
        and (@known_duty(name, date) == before.known_duty(name, date)
          or any each in answers { each.takes(name, date) })
    }
  }
}

// Answers each request, first come, first served, and makes the legal ones. Each is judged against
// the roster as the earlier ones left it, since swaps that are legal alone may not be together.
pub fn Roster.approve_swaps(edit self, rules: [Rule], swaps: [Swap]) -> List<Answer> fails Problem {
  claim terminates
  claim succeeds == every swap in swaps { (old self).can_make(swap) }
  claim if fails { identical(self, old self) }
  claim if succeeds {
    result.size == swaps.size
      and every at, swap in swaps { result[at].swap == swap and is_served_in_order(result, at) }
  }

  // Each verdict and report is right for the roster as it stood at that request's turn.
  claim if succeeds { (old self).leads_to(self, rules, result) }

  // The roster changes by exactly the swaps that are answered as made.
  claim if succeeds {
    @is_changed_by(old self, result) and @has_all_but_duties_of(old self)
  }

  // Nobody's day changes hands twice.
  claim if succeeds {
    every at, answer in result {
      every earlier in 0..at {
        every name: Text {
          every date: Date {
            not (answer.takes(name, date) and result[earlier].takes(name, date))
          }
        }
      }
    }
  }

  // Any problem is found here, before a swap is made.
  candidates = @candidates(swaps)
  var kept = @platform.tallies(@crew, changed_days(@crew, candidates))
  var answers = List<Answer>()
  for at, swap in swaps {
    invariant answers.size == at and every done in 0..at {
      answers[done].swap == swaps[done] and is_served_in_order(answers, done)
    }

    invariant (old self).leads_to(self, rules, answers)
    invariant @is_changed_by(old self, answers)

    prove every earlier in 0..at {
      answers[earlier].blocks(swap)
        == (answers[earlier].outcome is :made and clash(candidates[earlier], candidates[at]))
    } by {
      clashing_swap_blocks(old self, answers[earlier], swap)
    }

    spec before = self
    outcome = if first_blocker(candidates, answers, candidates[at]) is some(earlier) {
      Outcome.taken(earlier)
    } else {
      @make_if_legal(rules, candidates[at], edit kept)
    }

    proof one_more_turn(old self, before, self, rules, answers, Answer { swap, outcome })

    answers.push(Answer { swap, outcome })
  }

  answers
}

fn Roster.make_if_legal(
  edit self,
  rules: [Rule],
  swap: Candidate,
  edit kept: List<Tallies>,
) -> Outcome {
  proved require @crew.can_swap(swap.person, swap.partner, swap.days)
  proved require @platform.has_tallies(@crew, kept)
  claim (old self).is_turn(rules, swap, result, self) and result is not :taken(_)
  claim @platform.has_tallies(@crew, kept)

  report = @swap_report(rules, swap, kept)
  if report.has_fault() { return :refused(report) }
  if report.has_doubt() { return :unchecked(report) }
  spec before = @crew
  @crew.exchange(swap.person, swap.partner, swap.days)
  @platform.follow(@crew, swap, proof_only(before), edit kept)
  :made
}

// Returns the position of the first request that was made, and clashes with the swap.
fn first_blocker(requests: [Candidate], answers: [Answer], swap: Candidate) -> Int? {
  proved require answers.size <= requests.size
  claim if result is some(at) {
    answers.get(at)?.outcome == :made and clash(requests[at], swap)
  }

  claim every at, answer in answers {
    if at < (result else answers.size) {
      not (answer.outcome is :made and clash(requests[at], swap))
    }
  }

  for at, answer in answers {
    if clash(requests[at], swap) and answer.outcome is :made { return at }
  }

  none
}

// Whether two swaps share both a person and a day.
fn clash(one: Candidate, other: Candidate) -> Bool {
  people = [other.person, other.partner]
  (people.has(one.person) or people.has(one.partner)) and one.days.overlaps(other.days)
}
