// Answers a list of swap requests in order, and makes the legal ones.
part of crewrest

// A report is of the roster as it stood at that request's turn. A taken request has the position,
// from 0, of the earliest one that was made and shares a person and a day with it.
pub type Outcome = made | unchecked(Report) | refused(Report) | taken(Int)

pub data Answer { swap: Swap, outcome: Outcome }

// People read this, so it counts requests from 1.
pub Answer is Shown {
  fn text(self) -> Text {
    match @outcome {
      :made => "{@swap}: made"
      :unchecked(report) => "{@swap}: unchecked, as {report.lines().join("; ")}"
      :refused(report) => "{@swap}: refused, as {report.lines().join("; ")}"
      :taken(earlier) => "{@swap}: taken by request {earlier + 1}"
    }
  }
}

// Whether anything in it is wrong, and not just unchecked.
fn Report.has_fault(self) -> Bool {
  not (@violations.is_empty()
    and @shortfalls.is_empty()
    and @journeys.is_empty()
    and @fixed_changes.is_empty())
}

// Whether the two differ in nothing but who has which duty.
spec fn Roster.has_all_but_duties_of(self, other: Roster) -> Bool {
  @span == other.span
    and identical(@people, other.people)
    and identical(@platform, other.platform)
    and @crew.has_people_of(other.crew)
}

// Answers each request, first come, first served, and makes the legal ones. Each is judged against
// the roster as the earlier ones left it, since swaps that are legal alone may not be together.
pub fn Roster.approve_swaps(edit self, rules: [Rule], swaps: [Swap]) -> List<Answer> fails Problem {
  // Any problem is found here, before a swap is made.
  candidates = swaps.map(swap => @candidate(swap))
  var kept = @platform.tallies(@crew, changed_days(@crew, candidates))
  var answers = List<Answer>(), made = List<Size>()
  for at, swap in swaps {
    invariant @platform.has_tallies(@crew, kept) and @has_all_but_duties_of(old self)

    rival = made.first_where(earlier => clash(candidates[earlier], candidates[at]))
    outcome = if rival is some(earlier) {
      Outcome.taken(earlier)
    } else {
      @make_if_legal(rules, candidates[at], edit kept)
    }

    if outcome is :made { made.push(at) }
    answers.push(Answer { swap, outcome })
  }

  answers
}

fn Roster.make_if_legal(
  edit self,
  rules: [Rule],
  swap: Candidate,
  edit kept: List<Tallies>,
) -> Outcome {
  proved require @crew.can_swap(swap.person, swap.partner, swap.days)
  proved require @platform.has_tallies(@crew, kept)
  claim @platform.has_tallies(@crew, kept) and @has_all_but_duties_of(old self)

  report = @swap_report(rules, swap, kept)
  if report.has_fault() { return :refused(report) }
  if not report.is_clean() { return :unchecked(report) }
  spec before = @crew
  @crew.exchange(swap.person, swap.partner, swap.days)
  @platform.follow(@crew, swap, proof_only(before), edit kept)
  :made
}

// Whether two swaps share both a person and a day.
fn clash(one: Candidate, other: Candidate) -> Bool {
  [one.person, one.partner].any(each => each == other.person or each == other.partner)
    and one.days.overlaps(other.days)
}
